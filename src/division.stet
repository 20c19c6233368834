// The library's entry point: `divide` takes a case, and works out who pays whom.
import json { Json }
import ./cases { Case, Company, Fault, Indemnity, Name }
import ./chains { Link }
import ./circles { SetOff }
import ./ledger { Ledger, Purse }
import ./money { Money }
import ./shares

// What the case means for one company.
pub data Account {
  name: Name,
  fault: Fault,
  damages_share: Money,  // its own share, before settlements and shortfalls
  defense_share: Money,
  settlement: Money?,
  settlement_credit: Money,
  to_claimant: Money,
  to_counsel: Money,
  indemnity_paid: Money,
  indemnity_received: Money,
  total_cost: Money,  // what it really pays, including its settlement
}

pub type Payee = claimant | defense_counsel | company(Name)

pub data Payment { from: Name, to: Payee, amount: Money }

pub data IndemnityResult { terms: Indemnity, is_circular: Bool, paid: Money }

// Indemnities that were set off against each other.
pub data Circle {
  companies: List<Name>,  // each covers the next, and the last covers the first
  set_off: Money?,  // what came off each cap, or none if they had no caps and canceled out entirely
}

pub data Outcome {
  total: Money,             // the damages and the defense costs
  accounts: List<Account>,  // in the order of the case's companies
  payments: List<Payment>,
  indemnities: List<IndemnityResult>,  // in priority order
  circles: List<Circle>,
  uncollected_damages: Money,
  uncollected_defense_costs: Money,
}

Outcome is Json

// Fails with a cases.Refusal if the parts of the case don't fit together.
pub fn divide(case: Case) -> Outcome {
  case.validate()
  indemnities = case.indemnities.sorted_by(indemnity => indemnity.priority)
  var links = indemnities.map(indemnity => link_for(case, indemnity))
  is_circular = circles.on_circle(links, case.companies.size)
  set_offs = circles.set_off(edit links, case.companies.size)

  var ledger = Ledger(case.companies.map(purse_for), links)
  judgment = shares.judgment(case)
  defense = shares.defense(case)

  // The order decides who goes without when means are short.
  damages = judgment.bill.collect(edit ledger)
  defense_costs = defense.collect(edit ledger)
  ledger.repay()

  accounts = List.filled_by(case.companies.size, i => {
    company = case.companies[i]
    Account {
      name: company.name,
      fault: company.fault,
      damages_share: judgment.fault_shares[i],
      defense_share: defense.shares[i],
      settlement: company.settlement,
      settlement_credit: judgment.credits[i],
      to_claimant: damages.paid[i],
      to_counsel: defense_costs.paid[i],
      indemnity_paid: ledger.links.sum(link => if link.indemnitor == i {
        link.paid
      } else {
        Money(0)
      }),
      indemnity_received: ledger.links.sum(link => if link.covered == i {
        link.paid
      } else {
        Money(0)
      }),
      total_cost: ledger.purses[i].cost,
    }
  })

  results = List.filled_by(indemnities.size, i => {
    IndemnityResult {
      terms: indemnities[i],
      is_circular: is_circular[i],
      paid: ledger.links[i].paid,
    }
  })

  Outcome {
    total: case.damages + case.defense_costs,
    payments: payments(accounts, results),
    accounts,
    indemnities: results,
    circles: set_offs.map(set_off => circle_for(set_off, indemnities)),
    uncollected_damages: damages.uncollected,
    uncollected_defense_costs: defense_costs.uncollected,
  }
}

fn purse_for(company: Company) -> Purse {
  settlement = company.paid_to_settle()
  Purse { limit: settlement + (company.means else money.unlimited), cost: settlement }
}

fn link_for(case: Case, indemnity: Indemnity) -> Link {
  Link {
    covered: case.position_of(indemnity.covers),
    indemnitor: case.position_of(indemnity.indemnitor),
    cap: indemnity.cap else money.unlimited,
  }
}

fn circle_for(set_off: SetOff, indemnities: [Indemnity]) -> Circle {
  Circle {
    companies: set_off.steps.reversed().map(step => indemnities[step].indemnitor),
    set_off: if set_off.amount == money.unlimited { none } else { set_off.amount },
  }
}

fn payments(accounts: [Account], indemnities: [IndemnityResult]) -> List<Payment> {
  to_claimant = accounts.map(account => {
    Payment { from: account.name, to: :claimant, amount: account.to_claimant }
  })

  to_counsel = accounts.map(account => {
    Payment { from: account.name, to: :defense_counsel, amount: account.to_counsel }
  })

  to_companies = indemnities.map(each => {
    Payment { from: each.terms.indemnitor, to: :company(each.terms.covers), amount: each.paid }
  })

  (to_claimant + to_counsel + to_companies).filter(payment => payment.amount > 0)
}
