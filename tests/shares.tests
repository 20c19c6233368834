// Shares of the damages, and who makes up a shortfall.
import ../joint_bill { Payment, divide }
import ./helpers { case_of, company, to_claimant }

test "damages follow fault, and the odd cent isn't lost" {
  case = case_of(100, [company("A", 33.3333), company("B", 33.3334), company("C", 33.3333)])
  expect to_claimant(divide(case)) == [33.33, 33.34, 33.33]
}

test "a company that pays nothing has no payment" {
  outcome = divide(case_of(100, [company("A", 0), company("B", 100)]))
  expect outcome.payments == [Payment { from: "B", to: :claimant, amount: 100 }]
}

test "a case that doesn't fit together is refused" {
  expect divide(case_of(100, [company("A", 60)])) fails :faults_total(60)
}

test "a shortfall goes to the others by fault" {
  outcome = divide(case_of(100, [company("A", 60, means: 20), company("B", 30), company("C", 10)]))
  expect to_claimant(outcome) == [20, 60, 20] and outcome.uncollected_damages == 0
}

test "a shortfall is rounded again, so the same company can get a second odd cent" {
  outcome = divide(case_of(100.02, [
    company("A", 25, means: 0),
    company("B", 25),
    company("C", 25),
    company("D", 25),
  ]))

  expect outcome.accounts.map(it => it.damages_share) == [25.01, 25.01, 25, 25]
  expect to_claimant(outcome) == [0, 33.35, 33.34, 33.33] and not outcome.is_approximate
}

test "a shortfall that exhausts a second company moves on again" {
  case = case_of(100, [company("A", 60, means: 20), company("B", 30, means: 45), company("C", 10)])
  expect to_claimant(divide(case)) == [20, 45, 35]
}

test "what nobody at fault can pay is uncollected" {
  case = case_of(100, [company("A", 60, means: 20), company("B", 40, means: 45), company("C", 0)])
  expect to_claimant(divide(case)) == [20, 45, 0] and divide(case).uncollected_damages == 35
}

test "under several liability, the claimant bears a shortfall" {
  outcome =
    divide(case_of(100, [company("A", 60, means: 20), company("B", 40)], liability: :several))
  expect to_claimant(outcome) == [20, 40] and outcome.uncollected_damages == 40
}

test "a company that's exactly at the threshold is jointly liable" {
  var case = case_of(100, [company("A", 30, means: 0), company("B", 50), company("C", 20)])
  case.rules.liability = :joint_from_fault(50)
  expect to_claimant(divide(case)) == [0, 80, 20]

  case.rules.liability = :joint_from_fault(50.0001)
  expect to_claimant(divide(case)) == [0, 50, 20]
}
