// Indemnities that apply to one bill only, or have a retention.
import ../cases { Company }
import ../joint_bill { divide }
import ../money { Amount }
import ./helpers {
  case_of, company, costs, costs_by_bill, despite_set_off, indemnities_paid, paid_by_bill, promise,
  settler, to_claimant, to_counsel,
}

test "cover for the damages frees a company's means for counsel, and no more" {
  var case =
    case_of(1_000, [company("Sub", 100, means: 400), company("Insurer", 0)], defense_costs: 500)
  promise(edit case, "Insurer", covers: "Sub", applies_to: :damages)
  outcome = divide(case)
  expect paid_by_bill(outcome) == [(1_000, 0)] and outcome.uncollected_defense_costs == 100
  expect costs_by_bill(outcome) == [(0, 400), (1_000, 0)]
}

test "a cost stays damages or defense costs along a whole chain" {
  var case =
    case_of(1_000, [company("Shop", 100), company("Maker", 0, means: 0), company("Insurer", 0)])

  case.defense_costs = 200
  promise(edit case, "Maker", covers: "Shop")
  promise(edit case, "Insurer", covers: "Maker", applies_to: :defense_costs)
  expect paid_by_bill(divide(case)) == [(0, 200), (0, 200)]
  expect costs_by_bill(divide(case)) == [(1_000, 0), (0, 0), (0, 200)]
}

test "a policy pays damages above its retention, and defense costs outside its limit" {
  var case = case_of(1_000, [company("Maker", 100), company("Insurer", 0)], defense_costs: 300)
  promise(edit case, "Insurer", covers: "Maker", cap: 800, applies_to: :damages, retention: 250)
  promise(edit case, "Insurer", covers: "Maker", applies_to: :defense_costs)
  expect paid_by_bill(divide(case)) == [(750, 0), (0, 300)]
  expect costs_by_bill(divide(case)) == [(250, 0), (750, 300)]

  case.damages = 2_000
  expect paid_by_bill(divide(case)) == [(800, 0), (0, 300)]
  expect costs_by_bill(divide(case)) == [(1_200, 0), (800, 300)]
}

test "an excess layer doesn't drop down when the primary can't pay" {
  var case =
    case_of(1_000, [company("Maker", 100), company("Primary", 0, means: 200), company("Excess", 0)])
  promise(edit case, "Primary", covers: "Maker", cap: 500, retention: 100)
  promise(edit case, "Excess", covers: "Maker", retention: 600)
  expect indemnities_paid(divide(case)) == [200, 400] and costs(divide(case)) == [400, 200, 400]
}

test "a settlement and defense costs count toward the same retention" {
  shop = Company { ..settler("Shop", 20, 150), shares_defense_costs: true }
  var case = case_of(1_000, [shop, company("Maker", 80), company("Insurer", 0)], defense_costs: 500)
  promise(edit case, "Insurer", covers: "Shop", retention: 180)
  outcome = divide(case)
  expect to_counsel(outcome) == [100, 400, 0] and paid_by_bill(outcome) == [(0, 70)]
  expect costs_by_bill(outcome) == [(150, 30), (850, 400), (0, 70)]
  expect outcome.indemnities[0].retention_unmet == 0
}

test "a retention has to be paid, and the higher priority takes over once it is" {
  var case = case_of(1_000, [company("Sub", 100, means: 40), company("Insurer", 0)])
  promise(edit case, "Insurer", covers: "Sub", retention: 100)
  outcome = divide(case)
  expect to_claimant(outcome) == [40, 0] and outcome.uncollected_damages == 960
  expect outcome.indemnities[0].retention_unmet == 60

  case.companies.push(company("Parent", 0))
  promise(edit case, "Parent", covers: "Sub")
  expect divide(case).uncollected_damages == 0 and costs(divide(case)) == [0, 900, 100]

  promise(edit case, "Sub", covers: "Parent")
  expect costs(divide(case)) == [40, 900, 60] and despite_set_off(divide(case)) == [0, 60, 0]
}

test "a repayment that passes through a company reaches its retention too" {
  middle = company("X", 0, each<Amount?>(none, 0, 0.01, 100))
  var case = case_of(1_000_000_000_000, [
    company("A", 100),
    middle,
    company("Insurer", 0),
    company("Parent", 0),
  ])

  promise(edit case, "X", covers: "A")
  promise(edit case, "Insurer", covers: "X", retention: 100)
  promise(edit case, "Parent", covers: "X")
  case.indemnities[0].priority = each(1, 4)
  expect costs(divide(case)) == [0, 0, case.damages - 100, 100]
}

test "a company that has paid just its retention passes the rest on, and isn't repaid" {
  var case = case_of(1_000, [company("A", 100), company("X", 0, means: 100), company("Insurer", 0)])
  promise(edit case, "X", covers: "A")
  promise(edit case, "Insurer", covers: "X", retention: 100)
  case.indemnities[0].priority = each(1, 3)
  expect costs(divide(case)) == [0, 100, 900]
}

test "each retention is measured against the whole outlay, whoever has repaid it" {
  var case = case_of(1_000, [company("A", 100), company("X", 0), company("Y", 0)])
  promise(edit case, "X", covers: "A", retention: 600)
  promise(edit case, "Y", covers: "A", retention: 600)
  expect costs(divide(case)) == [200, 400, 400]
}

test "an indemnity that's entered twice counts twice, and can pay the retention" {
  var case = case_of(1_000, [company("Maker", 100), company("Insurer", 0)])
  promise(edit case, "Insurer", covers: "Maker", cap: 500, retention: 250)
  expect costs(divide(case)) == [500, 500] and not divide(case).is_approximate

  case.indemnities.push(case.indemnities[0])
  outcome = divide(case)
  expect indemnities_paid(outcome) == [500, 500]
  expect costs(outcome) == [0, 1_000] and not outcome.is_approximate
}
