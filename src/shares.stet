// Applies a case's sharing rules, to say what each company is asked for.
import ./bills { Bill }
import ../cases { Case, Company, Liability, all_fault }
import ./guarantees { cents_after_credits, is_severally_liable }
import ../money { Money, is_in_proportion }

// Whether a company has to make up what others don't pay.
fn is_jointly_liable(company: Company, liability: Liability) -> Bool {
  match liability {
    :joint_and_several => true
    :several => false
    :joint_from_fault(threshold) => company.fault >= threshold
  }
}

pub data Judgment {
  claimant_share: Money,
  fault_shares: List<Money>,
  credits: List<Money>,
  bill: Bill,  // the damages that are left after the claimant's share and the credits
}

pub spec fn Judgment.unreleased_total(self, case: Case) -> Money {
  require @fault_shares.size == case.companies.size

  range_list(0, @fault_shares.size)
    .sum(i => if case.companies[i].settlement is none { @fault_shares[i] } else { Money(0) })
}

pub fn judgment(case: Case) -> Judgment {
  proved require case.has_consistent_amounts()
  claim never panics
  claim result.credits.size == result.fault_shares.size == case.companies.size
  claim result.credits.sum() + result.bill.amount == result.fault_shares.sum()
  claim 0 <= result.claimant_share == case.damages - result.fault_shares.sum()
  claim is_in_proportion(
    result.claimant_share, case.damages, case.claimant_fault.units, all_fault.units,
  )
  claim result.bill.amount <= case.damages and result.bill.is_for(case.companies.size)
  claim every i, company in case.companies {
    share = result.fault_shares[i]
    is_in_proportion(share, case.damages, company.fault.units, all_fault.units)
  }

  claim are_credits_for(result.credits, case, result.fault_shares)

  // A company that isn't liable for a shortfall is asked for nothing more than these.
  claim every i, company in case.companies {
    share = result.bill.shares[i]
    is_spared = result.bill.shortfall_weights[i] == 0
    (if company.settlement is not none or company.fault == 0 { share == 0 and is_spared })
      and (if is_severally_liable(company, case.rules.liability) {
        share <= result.fault_shares[i] and is_spared
      })
  }

  // Nobody is let off what they're liable for.
  claim every i, company in case.companies {
    if company.settlement is none {
      least = cents_after_credits(
        result.fault_shares[i],
        result.unreleased_total(case),
        result.bill.amount,
      )
      result.bill.shares[i].units >= least
        and (is_severally_liable(company, case.rules.liability)
          or result.bill.shortfall_weights[i] == company.fault.units)
    }
  }

  companies = case.companies
  faults = companies.map(company => company.fault.units) + [case.claimant_fault.units]
  var fault_shares = money.split(case.damages, faults)
  claimant_share = fault_shares.pop() else panic("the claimant is listed last")
  credits = settlement_credits(case, fault_shares)
  owed = fault_shares.sum() - credits.sum()
  unreleased = List.filled_by(companies.size, i => {
    if companies[i].has_settled() { Money(0) } else { fault_shares[i] }
  })

  prove unreleased.sum() <= fault_shares.sum()

  // Credits above the settlers' shares lower everyone else's. Credits below them leave a shortfall,
  // which only reaches those that are jointly liable.
  bill = Bill {
    amount: owed,
    shares: money.scale_down(unreleased, owed),
    shortfall_weights: companies.map(company => {
      is_liable = is_jointly_liable(company, case.rules.liability) and not company.has_settled()
      if is_liable { company.fault.units } else { 0 }
    }),
  }

  prove every i, share in bill.shares {
    share.units >= cents_after_credits(unreleased[i], unreleased.sum(), owed)
  } by {
    scaling_down_only_rounds(share, unreleased[i], unreleased.sum(), owed)
  }

  Judgment { claimant_share, fault_shares, credits, bill }
}

proof fn scaling_down_only_rounds(part: Money, share: Money, unreleased: Money, owed: Money) {
  require 0 <= share <= unreleased and owed >= 0
  require is_in_proportion(part, min(unreleased, owed), share.units, unreleased.units)
  claim part.units >= cents_after_credits(share, unreleased, owed)
}

spec fn are_credits_for(credits: [Money], case: Case, fault_shares: [Money]) -> Bool {
  credits.size == fault_shares.size == case.companies.size and every i, company in case.companies {
    guarantees.is_credit_for(
      credits[i],
      company.settlement,
      fault_shares[i],
      fault_shares.sum(),
      case,
    )
  }
}

fn settlement_credits(case: Case, fault_shares: [Money]) -> List<Money> {
  proved require case.has_consistent_amounts() and fault_shares.size == case.companies.size
  proved require fault_shares.all(share => share >= 0) and fault_shares.sum() <= case.damages
  claim never panics
  claim result.all(credit => credit >= 0) and result.sum() <= fault_shares.sum()
  claim are_credits_for(result, case, fault_shares)

  match case.rules.settlement_credit {
    :dollar_for_dollar => {
      money.scale_down(case.companies.map(company => company.paid_to_settle()), fault_shares.sum())
    }
    :fault_share => List.filled_by(case.companies.size, i => {
      if case.companies[i].has_settled() { fault_shares[i] } else { Money(0) }
    })
  }
}

pub fn defense(case: Case) -> Bill {
  spec split = case.rules.defense_split
  spec all_weights = case.companies.sum(company => company.defense_weight(split))

  proved require case.has_consistent_amounts()
  claim never panics
  claim result.is_for(case.companies.size)
  claim result.shares.sum() == result.amount == case.defense_costs
  claim every i, company in case.companies {
    weight = company.defense_weight(split)
    is_spared = is_severally_liable(company, case.rules.liability)
    is_in_proportion(result.shares[i], case.defense_costs, weight, all_weights)
      and result.shares[i] >= 0
      and (weight > 0 or result.shares[i] == 0)
      and result.shortfall_weights[i] == if is_spared { 0 } else { weight }
  }

  weights = case.defense_weights()
  Bill {
    amount: case.defense_costs,
    shares: money.split(case.defense_costs, weights),
    shortfall_weights: List.filled_by(weights.size, i => {
      if is_jointly_liable(case.companies[i], case.rules.liability) { weights[i] } else { 0 }
    }),
  }
}
