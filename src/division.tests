import ./cases { Company, Liability, Rules }
import ./money { Amount }

fn company(name: Name, fault: Fault, means: Amount? = none) -> Company {
  Company { name, fault, means }
}

// A case with damages of 100, so that each company's share is its percentage.
fn case_of(companies: List<Company>, liability: Liability = :joint_and_several) -> Case {
  Case { damages: 100, rules: Rules { liability }, companies }
}

fn Outcome.to_claimant(self) -> List<Money> { @accounts.map(account => account.to_claimant) }

test "damages follow fault, and the odd cent isn't lost" {
  case = case_of([company("A", 33.3333), company("B", 33.3334), company("C", 33.3333)])
  expect divide(case).to_claimant() == [33.33, 33.34, 33.33]
}

test "a company that pays nothing has no payment" {
  outcome = divide(case_of([company("A", 0), company("B", 100)]))
  expect outcome.payments == [Payment { from: "B", to: :claimant, amount: 100 }]
}

test "a case that doesn't fit together is refused" {
  expect divide(case_of([company("A", 60)])) fails :faults_total(60)
}

test "a shortfall goes to the others by fault" {
  outcome = divide(case_of([company("A", 60, means: 20), company("B", 30), company("C", 10)]))
  expect outcome.to_claimant() == [20, 60, 20] and outcome.uncollected_damages == 0
}

test "a shortfall that exhausts a second company moves on again" {
  case = case_of([company("A", 60, means: 20), company("B", 30, means: 45), company("C", 10)])
  expect divide(case).to_claimant() == [20, 45, 35]
}

test "what nobody at fault can pay is uncollected" {
  case = case_of([company("A", 60, means: 20), company("B", 40, means: 45), company("C", 0)])
  expect divide(case).to_claimant() == [20, 45, 0] and divide(case).uncollected_damages == 35
}

test "under several liability, the claimant bears a shortfall" {
  outcome = divide(case_of([company("A", 60, means: 20), company("B", 40)], :several))
  expect outcome.to_claimant() == [20, 40] and outcome.uncollected_damages == 40
}

test "a company that's exactly at the threshold is jointly liable" {
  companies: List<Company> = [company("A", 30, means: 0), company("B", 50), company("C", 20)]
  expect divide(case_of(companies, :joint_from_fault(50))).to_claimant() == [0, 80, 20]
  expect divide(case_of(companies, :joint_from_fault(50.0001))).to_claimant() == [0, 50, 20]
}
