// What a settlement is credited, and what that leaves the others to pay.
import ../joint_bill { divide }
import ./helpers {
  case_of, company, costs, credits, indemnities_paid, promise, settler, to_claimant,
}

test "dollar for dollar, the others make up a low settlement and gain from a high one" {
  low = divide(case_of(100, [settler("A", 60, 20), company("B", 30), company("C", 10)]))
  expect credits(low) == [20, 0, 0] and to_claimant(low) == [0, 60, 20]

  high = divide(case_of(100, [settler("A", 60, 80), company("B", 30), company("C", 10)]))
  expect to_claimant(high) == [0, 15, 5] and costs(high) == [80, 15, 5]
}

test "by fault share, a settlement's size doesn't matter to the others" {
  case = case_of(100, [settler("A", 60, each(0, 20, 500)), company("B", 40)], credit: :fault_share)
  expect credits(divide(case)) == [60, 0] and to_claimant(divide(case)) == [0, 40]
}

test "a severally liable company doesn't make up a low settlement" {
  outcome = divide(case_of(100, [settler("A", 60, 20), company("B", 40)], liability: :several))
  expect to_claimant(outcome) == [0, 40] and outcome.uncollected_damages == 40
}

test "a severally liable company keeps its gain from a high settlement when another can't pay" {
  var case = case_of(100, [settler("A", 60, 80), company("B", 20), company("C", 20, means: 0)])

  case.rules.liability = :several
  expect to_claimant(divide(case)) == [0, 10, 0] and divide(case).uncollected_damages == 10
}

test "credits stop at the damages" {
  outcome = divide(case_of(100, [settler("A", 50, 150), settler("B", 30, 50), company("C", 20)]))
  expect credits(outcome) == [75, 25, 0] and outcome.payments.is_empty()
}

test "a settler takes no part of a shortfall" {
  outcome = divide(case_of(100, [settler("A", 60, 10), company("B", 40, means: 5)]))
  expect to_claimant(outcome) == [0, 5] and outcome.uncollected_damages == 85
}

test "a settlement of zero is a release" {
  outcome = divide(case_of(100, [settler("A", 60, 0), company("B", 40)]))
  expect to_claimant(outcome) == [0, 100]
}

test "a company that settled is still bound by the indemnities that it gave" {
  var case = case_of(1_000, [settler("Maker", 60, 400), company("Shop", 40)])
  case.companies[0].means = 250
  promise(edit case, "Maker", covers: "Shop")
  outcome = divide(case)
  expect to_claimant(outcome) == [0, 600] and indemnities_paid(outcome) == [250]
  expect costs(outcome) == [650, 350] and not outcome.is_approximate
}

test "an insurer's own settlement doesn't use up its cap" {
  var case = case_of(1_000, [company("Maker", 100), settler("Insurer", 0, 500)])
  promise(edit case, "Insurer", covers: "Maker", cap: 500)
  by_dollar = divide(case)
  expect credits(by_dollar) == [0, 500] and indemnities_paid(by_dollar) == [500]
  expect costs(by_dollar) == [0, 1_000] and not by_dollar.is_approximate

  case.rules.settlement_credit = :fault_share
  by_fault = divide(case)
  expect credits(by_fault) == [0, 0]
  expect costs(by_fault) == [500, 1_000] and not by_fault.is_approximate
}
