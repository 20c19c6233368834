// The claimant's own share of the fault.
import ../joint_bill { divide }
import ./helpers { case_of, company, costs, credits, settler, to_claimant, to_counsel }

test "the claimant bears its share of the damages, and none of the defense costs" {
  var case = case_of(1_000, [company("Maker", 50), company("Shop", 30)], claimant_fault: 20)
  case.defense_costs = 400
  outcome = divide(case)
  expect outcome.claimant_share == 200 and outcome.total == 1_200
  expect to_claimant(outcome) == [500, 300] and to_counsel(outcome) == [250, 150]
  expect outcome.uncollected_damages == 0 and outcome.uncollected_defense_costs == 0
}

test "the claimant's share takes no part of a shortfall" {
  var case =
    case_of(1_000, [company("Maker", 50, means: 100), company("Shop", 30)], claimant_fault: 20)
  joint = divide(case)
  expect to_claimant(joint) == [100, 700] and joint.uncollected_damages == 0

  case.rules.liability = :several
  several = divide(case)
  expect to_claimant(several) == [100, 300] and several.uncollected_damages == 400
  expect joint.total == several.total == 800
}

test "the threshold for joint liability goes by the percentages as entered" {
  var case =
    case_of(1_000, [company("Maker", 45), company("Shop", 35, means: 0)], claimant_fault: 20)
  case.rules.liability = :joint_from_fault(50)
  expect to_claimant(divide(case)) == [450, 0] and divide(case).uncollected_damages == 350
}

test "a settlement is credited against what the claimant's share leaves" {
  var case = case_of(1_000, [company("Maker", 50), settler("Shop", 30, 100)], claimant_fault: 20)
  expect credits(divide(case)) == [0, 100] and to_claimant(divide(case)) == [700, 0]

  case.rules.settlement_credit = :fault_share
  expect credits(divide(case)) == [0, 300] and to_claimant(divide(case)) == [500, 0]
}

test "credits stop at what the claimant's share leaves" {
  outcome =
    divide(case_of(1_000, [company("Maker", 50), settler("Shop", 30, 900)], claimant_fault: 20))
  expect credits(outcome) == [0, 800] and costs(outcome) == [0, 900]
  expect outcome.claimant_share == 200 and outcome.total == 800
}

test "for an odd cent, the claimant counts as listed last" {
  tied = divide(case_of(1_000.01, [company("Maker", 50)], claimant_fault: 50))
  expect tied.claimant_share == 500 and to_claimant(tied) == [500.01]

  ahead = divide(case_of(1_000.01, [company("Maker", 40)], claimant_fault: 60))
  expect ahead.claimant_share == 600.01 and to_claimant(ahead) == [400]
}

test "the claimant's fault counts toward the 100%" {
  case = case_of(1_000, [company("Maker", 100)], claimant_fault: 10)
  expect divide(case) fails :faults_total(110)
}

test "no level of fault bars the claim" {
  case = case_of(1_000, [company("Maker", 0.001)], claimant_fault: 99.999)
  expect to_claimant(divide(case)) == [0.01]
}

test "if the claimant has all the fault, defense costs still need someone to share them" {
  var case = case_of(1_000, [company("Maker", 0)], claimant_fault: 100)
  expect divide(case).claimant_share == 1_000 and divide(case).total == 0

  case.defense_costs = 400
  case.companies[0].shares_defense_costs = true
  expect divide(case) fails :nobody_shares_defense_costs

  case.rules.defense_split = :equally
  expect costs(divide(case)) == [400]
}
