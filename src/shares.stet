// Applies a case's sharing rules, to say what each company is asked for.
import ./bills { Bill }
import ./cases { Case, Company, Liability }
import ./money { Money }

// Whether a company has to make up what others don't pay.
fn is_jointly_liable(company: Company, liability: Liability) -> Bool {
  match liability {
    :joint_and_several => true
    :several => false
    :joint_from_fault(threshold) => company.fault >= threshold
  }
}

pub spec fn is_severally_liable(company: Company, liability: Liability) -> Bool {
  liability is :several or (liability is :joint_from_fault(threshold) and company.fault < threshold)
}

pub data Judgment {
  fault_shares: List<Money>,
  credits: List<Money>,
  bill: Bill,  // the damages that are left after the credits
}

pub fn judgment(case: Case) -> Judgment {
  claim result.credits.size == case.companies.size
  claim result.credits.sum() + result.bill.amount == case.damages

  // A company that isn't liable for a shortfall is asked for nothing more than these.
  claim every i, company in case.companies {
    share = result.bill.shares[i]
    is_spared = result.bill.shortfall_weights[i] == 0
    (if company.settlement is not none { share == 0 and is_spared })
      and (if is_severally_liable(company, case.rules.liability) {
        share <= result.fault_shares[i] and is_spared
      })
  }

  companies = case.companies
  fault_shares = money.split(case.damages, companies.map(company => company.fault.units))
  credits = settlement_credits(case, fault_shares)
  owed = case.damages - credits.sum()
  unreleased = List.filled_by(companies.size, i => {
    if companies[i].has_settled() { Money(0) } else { fault_shares[i] }
  })

  // Credits above the settlers' shares lower everyone else's. Credits below them leave a shortfall,
  // which only reaches those that are jointly liable.
  bill = Bill {
    amount: owed,
    shares: money.scale_down(unreleased, owed),
    shortfall_weights: companies.map(company => {
      is_liable = is_jointly_liable(company, case.rules.liability) and not company.has_settled()
      if is_liable { company.fault.units } else { 0 }
    }),
  }

  Judgment { fault_shares, credits, bill }
}

fn settlement_credits(case: Case, fault_shares: [Money]) -> List<Money> {
  match case.rules.settlement_credit {
    :dollar_for_dollar => {
      money.scale_down(case.companies.map(company => company.paid_to_settle()), case.damages)
    }
    :fault_share => List.filled_by(case.companies.size, i => {
      if case.companies[i].has_settled() { fault_shares[i] } else { Money(0) }
    })
  }
}

pub fn defense(case: Case) -> Bill {
  weights = case.defense_weights()
  Bill {
    amount: case.defense_costs,
    shares: money.split(case.defense_costs, weights),
    shortfall_weights: List.filled_by(weights.size, i => {
      if is_jointly_liable(case.companies[i], case.rules.liability) { weights[i] } else { 0 }
    }),
  }
}
