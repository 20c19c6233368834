// Who shares the defense costs, and how they wait for the damages.
import ../joint_bill { divide }
import ./helpers {
  case_of, company, costs_by_bill, paid_by_bill, promise, settler, to_claimant, to_counsel,
}

test "defense costs are shared by those at fault who haven't settled, unless the case says" {
  var case =
    case_of(100, [settler("A", 60, 60), company("B", 30), company("C", 10), company("D", 0)])
  case.defense_costs = 12
  expect to_counsel(divide(case)) == [0, 9, 3, 0] and divide(case).total == 112

  case.rules.defense_split = :equally
  expect to_counsel(divide(case)) == [0, 6, 6, 0]

  case.companies[0].shares_defense_costs = true
  case.companies[1].shares_defense_costs = false
  case.companies[3].shares_defense_costs = true
  expect to_counsel(divide(case)) == [4, 0, 4, 4]
}

test "the claimant is paid before counsel, whose shortfall follows the same rule" {
  var case = case_of(100, [company("A", 50, means: 52), company("B", 50)])
  case.defense_costs = 20
  expect to_claimant(divide(case)) == [50, 50] and to_counsel(divide(case)) == [2, 18]

  case.rules.liability = :several
  expect to_counsel(divide(case)) == [2, 10] and divide(case).uncollected_defense_costs == 8
}

test "the damages are repaid before counsel is paid" {
  var case =
    case_of(1_000, [company("Maker", 50, means: 600), company("Shop", 50)], defense_costs: 200)
  case.rules.liability = :several
  promise(edit case, "Maker", covers: "Shop")
  outcome = divide(case)
  expect paid_by_bill(outcome) == [(100, 0)] and costs_by_bill(outcome) == [(600, 0), (400, 100)]
  expect to_counsel(outcome) == [0, 100] and outcome.uncollected_defense_costs == 100
}
