// The library's entry point: `divide` takes a case, and works out who pays whom.
import json { Json }
import ./cases { Case, Fault, Name }
import ./ledger { Ledger, Purse }
import ./money { Money }
import ./shares

// What the case means for one company.
pub data Account {
  name: Name,
  fault: Fault,
  damages_share: Money,  // its own share, before settlements and shortfalls
  defense_share: Money,
  settlement: Money?,
  settlement_credit: Money,
  to_claimant: Money,
  to_counsel: Money,
  total_cost: Money,  // what it really pays, including its settlement
}

pub type Payee = claimant | defense_counsel

pub data Payment { from: Name, to: Payee, amount: Money }

pub data Outcome {
  total: Money,             // the damages and the defense costs
  accounts: List<Account>,  // in the order of the case's companies
  payments: List<Payment>,
  uncollected_damages: Money,
  uncollected_defense_costs: Money,
}

Outcome is Json

// Fails with a cases.Refusal if the parts of the case don't fit together.
pub fn divide(case: Case) -> Outcome {
  case.validate()
  var ledger = Ledger(case.companies.map(company => {
    settlement = company.paid_to_settle()
    Purse { limit: settlement + (company.means else money.unlimited), cost: settlement }
  }))

  judgment = shares.judgment(case)
  defense = shares.defense(case)

  // The order decides who goes without when means are short.
  damages = judgment.bill.collect(edit ledger)
  defense_costs = defense.collect(edit ledger)

  accounts = List.filled_by(case.companies.size, i => {
    company = case.companies[i]
    Account {
      name: company.name,
      fault: company.fault,
      damages_share: judgment.fault_shares[i],
      defense_share: defense.shares[i],
      settlement: company.settlement,
      settlement_credit: judgment.credits[i],
      to_claimant: damages.paid[i],
      to_counsel: defense_costs.paid[i],
      total_cost: ledger.purses[i].cost,
    }
  })

  Outcome {
    total: case.damages + case.defense_costs,
    payments: payments(accounts),
    accounts,
    uncollected_damages: damages.uncollected,
    uncollected_defense_costs: defense_costs.uncollected,
  }
}

fn payments(accounts: [Account]) -> List<Payment> {
  to_claimant = accounts.map(account => {
    Payment { from: account.name, to: :claimant, amount: account.to_claimant }
  })

  to_counsel = accounts.map(account => {
    Payment { from: account.name, to: :defense_counsel, amount: account.to_counsel }
  })

  (to_claimant + to_counsel).filter(payment => payment.amount > 0)
}
