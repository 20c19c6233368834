// The library's entry point: `divide` takes a case, and works out who pays whom.
import json { Json }
import ./cases { Case, Fault, Name }
import ./money { Money }

// What the case means for one company.
pub data Account { name: Name, fault: Fault, to_claimant: Money }

pub type Payee = claimant

pub data Payment { from: Name, to: Payee, amount: Money }

pub data Outcome {
  total: Money,
  accounts: List<Account>,  // in the order of the case's companies
  payments: List<Payment>,
}

Outcome is Json

// Fails with a cases.Refusal if the parts of the case don't fit together.
pub fn divide(case: Case) -> Outcome {
  case.validate()
  shares = money.split(case.damages, case.companies.map(company => company.fault.units))
  accounts = List.filled_by(case.companies.size, i => {
    company = case.companies[i]
    Account { name: company.name, fault: company.fault, to_claimant: shares[i] }
  })

  Outcome { total: case.damages, payments: payments(accounts), accounts }
}

fn payments(accounts: [Account]) -> List<Payment> {
  accounts
    .map(account => Payment { from: account.name, to: :claimant, amount: account.to_claimant })
    .filter(payment => payment.amount > 0)
}
