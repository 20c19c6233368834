// The library's entry point: `divide` takes a case, and works out who pays whom.
import json { Json }
import ./cases { Case, Company, Fault, Indemnity, Name }
import ./chains { Link }
import ./circles { SetOff }
import ./ledger { Ledger, Purse }
import ./money { Money }
import ./shares

// What the case means for one company.
pub data Account {
  name: Name,
  fault: Fault,
  damages_share: Money,  // its own share, before settlements and shortfalls
  defense_share: Money,
  settlement: Money?,
  settlement_credit: Money,
  to_claimant: Money,
  to_counsel: Money,
  indemnity_paid: Money,
  indemnity_received: Money,
  total_cost: Money,  // what it really pays, including its settlement
}

pub type Payee = claimant | defense_counsel | company(Name)

pub data Payment { from: Name, to: Payee, amount: Money }

pub data IndemnityResult { terms: Indemnity, is_circular: Bool, paid: Money }

// Indemnities that were set off against each other.
pub data Circle {
  companies: List<Name>,  // each covers the next, and the last covers the first
  set_off: Money?,  // what came off each cap, or none if they had no caps and canceled out entirely
}

pub data Outcome {
  total: Money,             // the damages and the defense costs
  accounts: List<Account>,  // in the order of the case's companies
  payments: List<Payment>,
  indemnities: List<IndemnityResult>,  // in priority order
  circles: List<Circle>,
  uncollected_damages: Money,
  uncollected_defense_costs: Money,
}

Outcome is Json

// Fails with a cases.Refusal if the parts of the case don't fit together.
pub fn divide(case: Case) -> Outcome {
  claim terminates

  // Every valid case is accepted, and no other is.
  claim succeeds == case.is_valid()

  // Payments, settlement credits and the uncollected remainder equal the total.
  claim if succeeds {
    result.total == case.damages + case.defense_costs
      and result.uncollected_damages >= 0
      and result.uncollected_defense_costs >= 0
      and result.total
        == paid_to_creditors(result.payments)
          + result.accounts.sum(account => account.settlement_credit)
          + result.uncollected_damages
          + result.uncollected_defense_costs
  }

  // Nobody pays beyond their means, and nobody gets back more than they paid.
  claim if succeeds {
    result.accounts.size == case.companies.size and every i, company in case.companies {
      net = result.accounts[i].net_payment()
      (if company.means is some(means) { net <= means })
        and 0 <= net + (company.settlement else 0) == result.accounts[i].total_cost
    }
  }

  // No indemnity pays beyond its cap.
  claim if succeeds {
    is_permutation(result.indemnities.map(each => each.terms), case.indemnities)
      and every each in result.indemnities {
        each.paid >= 0 and if each.terms.cap is some(cap) { each.paid <= cap }
      }
  }

  // A settler pays the claimant nothing more, and several liability stops at a company's own share.
  claim if succeeds {
    every i, company in case.companies {
      account = result.accounts[i]
      (if company.settlement is not none { account.to_claimant == 0 })
        and if shares.is_severally_liable(company, case.rules.liability) {
          account.to_claimant <= account.damages_share
        }
    }
  }

  case.validate()
  indemnities = case.indemnities.sorted_by(indemnity => indemnity.priority)
  var links = indemnities.map(indemnity => link_for(case, indemnity))
  is_circular = circles.on_circle(links, case.companies.size)
  set_offs = circles.set_off(edit links, case.companies.size)

  var ledger = Ledger(case.companies.map(purse_for), links)
  judgment = shares.judgment(case)
  defense = shares.defense(case)

  // The order decides who goes without when means are short.
  damages = judgment.bill.collect(edit ledger)
  defense_costs = defense.collect(edit ledger)
  ledger.repay()

  accounts = List.filled_by(case.companies.size, i => {
    company = case.companies[i]
    Account {
      name: company.name,
      fault: company.fault,
      damages_share: judgment.fault_shares[i],
      defense_share: defense.shares[i],
      settlement: company.settlement,
      settlement_credit: judgment.credits[i],
      to_claimant: damages.paid[i],
      to_counsel: defense_costs.paid[i],
      indemnity_paid: ledger.indemnity_paid_by(i),
      indemnity_received: ledger.indemnity_received_by(i),
      total_cost: ledger.purses[i].cost,
    }
  })

  results = List.filled_by(indemnities.size, i => {
    IndemnityResult {
      terms: indemnities[i],
      is_circular: is_circular[i],
      paid: ledger.links[i].paid,
    }
  })

  prove results.map(each => each.terms) == indemnities

  Outcome {
    total: case.damages + case.defense_costs,
    payments: payments(accounts, results),
    accounts,
    indemnities: results,
    circles: set_offs.map(set_off => circle_for(set_off, indemnities)),
    uncollected_damages: damages.uncollected,
    uncollected_defense_costs: defense_costs.uncollected,
  }
}

spec fn paid_to_creditors(payments: [Payment]) -> Money {
  payments.sum(payment => if payment.to is :company(_) { Money(0) } else { payment.amount })
}

spec fn Account.net_payment(self) -> Money {
  @to_claimant + @to_counsel + @indemnity_paid - @indemnity_received
}

fn purse_for(company: Company) -> Purse {
  settlement = company.paid_to_settle()
  Purse { limit: settlement + (company.means else money.unlimited), cost: settlement }
}

fn link_for(case: Case, indemnity: Indemnity) -> Link {
  Link {
    covered: case.position_of(indemnity.covers),
    indemnitor: case.position_of(indemnity.indemnitor),
    cap: indemnity.cap else money.unlimited,
  }
}

fn circle_for(set_off: SetOff, indemnities: [Indemnity]) -> Circle {
  Circle {
    companies: set_off.steps.reversed().map(step => indemnities[step].indemnitor),
    set_off: if set_off.amount == money.unlimited { none } else { set_off.amount },
  }
}

fn payments(accounts: [Account], indemnities: [IndemnityResult]) -> List<Payment> {
  claim paid_to_creditors(result)
    == accounts.sum(account => account.to_claimant) + accounts.sum(account => account.to_counsel)

  to_claimant = accounts.map(account => {
    Payment { from: account.name, to: :claimant, amount: account.to_claimant }
  })

  to_counsel = accounts.map(account => {
    Payment { from: account.name, to: :defense_counsel, amount: account.to_counsel }
  })

  to_companies = indemnities.map(each => {
    Payment { from: each.terms.indemnitor, to: :company(each.terms.covers), amount: each.paid }
  })

  prove paid_to_creditors(to_claimant) == accounts.sum(account => account.to_claimant)
  prove paid_to_creditors(to_counsel) == accounts.sum(account => account.to_counsel)
  prove paid_to_creditors(to_companies) == 0
  listed = to_claimant + to_counsel + to_companies
  prove paid_to_creditors(listed.filter(payment => payment.amount != 0))
    == paid_to_creditors(listed)
  listed.filter(payment => payment.amount != 0)
}
