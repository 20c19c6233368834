import ./cases { Company }

fn company(name: Name, fault: Fault) -> Company { Company { name, fault } }

fn Outcome.to_claimant(self) -> List<Money> { @accounts.map(account => account.to_claimant) }

test "damages follow fault, and the odd cent isn't lost" {
  companies: List<Company> = [company("A", 33.3333), company("B", 33.3334), company("C", 33.3333)]
  expect divide(Case { damages: 100, companies }).to_claimant() == [33.33, 33.34, 33.33]
}

test "a company that pays nothing has no payment" {
  outcome = divide(Case { damages: 100, companies: [company("A", 0), company("B", 100)] })
  expect outcome.payments == [Payment { from: "B", to: :claimant, amount: 100 }]
}

test "a case that doesn't fit together is refused" {
  expect divide(Case { damages: 100, companies: [company("A", 60)] }) fails :faults_total(60)
}
