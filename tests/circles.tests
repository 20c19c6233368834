// Circles of indemnities: how they're set off, and what's still paid despite that.
import ../joint_bill { Circle, Payment, divide }
import ./helpers {
  add_circle, case_of, company, costs, costs_by_bill, despite_set_off, indemnities_paid,
  paid_by_bill, promise, to_claimant,
}

test "a circle with no caps is reported, and leaves everyone with their own bill" {
  var case = case_of(100, [company("A", 50), company("B", 30), company("C", 20)])
  promise(edit case, "A", covers: "B")
  promise(edit case, "B", covers: "C")
  promise(edit case, "C", covers: "A")
  outcome = divide(case)
  expect outcome.circles == [Circle { companies: ["A", "B", "C"], set_off: none }]
  expect costs(outcome) == [50, 30, 20] and outcome.indemnities.all(each => each.is_circular)
}

test "what's left of a circle's larger cap still applies" {
  var case = case_of(100, [company("A", 50), company("B", 50)])
  promise(edit case, "A", covers: "B", cap: 10)
  promise(edit case, "B", covers: "A", cap: 35)
  expect divide(case).circles == [Circle { companies: ["A", "B"], set_off: 10 }]
  expect costs(divide(case)) == [25, 75]
}

test "a promise with no cap outlasts one whose cap is never reached, and loses nothing" {
  var case = case_of(1_000, [company("Sub", 100), company("Parent", 0)])
  add_circle(edit case, "Sub")
  expect costs(divide(case)) == [1_000, 0] and not divide(case).is_approximate

  case.indemnities[1].cap = 1_000_000
  outcome = divide(case)
  expect despite_set_off(outcome) == [0, 0]
  expect costs(outcome) == [0, 1_000] and not outcome.is_approximate
}

test "a company's indemnity to itself is a circle" {
  var case = case_of(1_000, [company("Maker", 100)])
  promise(edit case, "Maker", covers: "Maker")
  outcome = divide(case)
  expect outcome.indemnities[0].is_circular and indemnities_paid(outcome) == [0]
  expect costs(outcome) == [1_000] and not outcome.is_approximate

  case.indemnities[0].retention = 100
  expect divide(case) fails :restricted_on_circle("Maker", "Maker")
}

test "a circle with nothing to set off is marked, but isn't listed" {
  var case = case_of(100, [company("A", 50), company("B", 50)])
  promise(edit case, "A", covers: "B", cap: 0)
  promise(edit case, "B", covers: "A", cap: 35)
  outcome = divide(case)
  expect outcome.circles.is_empty() and outcome.indemnities.all(each => each.is_circular)
  expect costs(outcome) == [15, 85]
}

test "promises for different bills make no circle" {
  var case = case_of(1_000, [company("Maker", 60), company("Shop", 40)], defense_costs: 200)
  promise(edit case, "Maker", covers: "Shop", applies_to: :damages)
  promise(edit case, "Shop", covers: "Maker", applies_to: :defense_costs)
  outcome = divide(case)
  expect outcome.circles.is_empty() and not outcome.indemnities.any(each => each.is_circular)
  expect paid_by_bill(outcome) == [(400, 0), (0, 120)]
  expect costs_by_bill(outcome) == [(1_000, 0), (0, 200)]

  case.indemnities[0].applies_to = :both
  expect divide(case) fails :restricted_on_circle("Shop", "Maker")
}

test "a circular indemnity can't have a retention, and the first by priority is named" {
  var case = case_of(1_000, [company("Sub", 100), company("Parent", 0)])
  add_circle(edit case, "Sub", cap: 0)
  for edit terms in case.indemnities { terms.retention = 0.01 }
  expect divide(case) fails :restricted_on_circle("Parent", "Sub")

  case.indemnities[0].priority = 3
  expect divide(case) fails :restricted_on_circle("Sub", "Parent")
}

test "companies that can't pay don't raise money by covering each other" {
  var case = case_of(100, [company("A", 50, means: 0), company("B", 50, means: 5)])
  promise(edit case, "A", covers: "B")
  promise(edit case, "B", covers: "A")
  expect to_claimant(divide(case)) == [0, 5] and divide(case).uncollected_damages == 95
}

test "a promise in return doesn't leave the claimant unpaid" {
  var case = case_of(1_000, [company("Sub", 100, means: 0), company("Parent", 0)])
  promise(edit case, "Parent", covers: "Sub")
  expect divide(case).uncollected_damages == 0

  promise(edit case, "Sub", covers: "Parent")
  outcome = divide(case)
  expect outcome.uncollected_damages == 0 and despite_set_off(outcome) == [1_000, 0]
  expect outcome.circles == [Circle { companies: ["Parent", "Sub"], set_off: none }]
  expect outcome.payments == [
    Payment { from: "Sub", to: :claimant, amount: 1_000 },
    Payment { from: "Parent", to: :company("Sub"), amount: 1_000 },
  ]
}

test "an indemnity's two parts are one payment, which stops at its cap" {
  var case = case_of(1_000, [company("Sub", 100, means: 600), company("Parent", 0)])
  add_circle(edit case, "Sub", cap: 500, cap_in_return: 200)
  case.defense_costs = 250
  outcome = divide(case)
  expect outcome.circles == [Circle { companies: ["Parent", "Sub"], set_off: 200 }]
  expect outcome.payments == [
    Payment { from: "Sub", to: :claimant, amount: 1_000 },
    Payment { from: "Sub", to: :defense_counsel, amount: 100 },
    Payment { from: "Parent", to: :company("Sub"), amount: 500 },
  ]
  expect despite_set_off(outcome) == [200, 0] and outcome.uncollected_defense_costs == 150
  expect costs(outcome) == [600, 500]
}

test "what was set off is used before a share falls on the others" {
  var case =
    case_of(1_000, [company("Sub", 60, means: 100), company("Shop", 40), company("Parent", 0)])
  add_circle(edit case, "Sub")
  outcome = divide(case)
  expect indemnities_paid(outcome) == [500, 0] and despite_set_off(outcome) == [500, 0]
  expect costs(outcome) == [100, 400, 500]
}

test "what was set off covers a company's part of a shortfall too" {
  var case = case_of(1_000, [
    company("Sub", 50, means: 500),
    company("Gone", 50, means: 0),
    company("Parent", 0),
  ])

  add_circle(edit case, "Sub", cap: 300, cap_in_return: 300)
  outcome = divide(case)
  expect indemnities_paid(outcome) == [300, 0] and despite_set_off(outcome) == [300, 0]
  expect to_claimant(outcome) == [800, 0, 0] and outcome.uncollected_damages == 200
}

test "what was set off ranks below a lower priority that wasn't" {
  var case =
    case_of(1_000, [company("Sub", 100, means: 0), company("Insurer", 0), company("Parent", 0)])
  add_circle(edit case, "Sub")
  promise(edit case, "Insurer", covers: "Sub", cap: 700)
  outcome = divide(case)
  expect indemnities_paid(outcome) == [300, 0, 700] and despite_set_off(outcome) == [300, 0, 0]
  expect to_claimant(outcome) == [1_000, 0, 0]
}

test "what was set off stays a last resort, even if another company then goes short" {
  var case = case_of(1_000, [
    company("Sub", 50, means: 0),
    company("Shop", 50, means: 0),
    company("Insurer", 0, means: 500),
    company("Parent", 0),
  ])

  case.rules.liability = :several
  add_circle(edit case, "Sub")
  promise(edit case, "Insurer", covers: "Sub")
  promise(edit case, "Insurer", covers: "Shop")
  expect indemnities_paid(divide(case)) == [0, 0, 500, 0]
  expect divide(case).uncollected_damages == 500

  case.indemnities.retain(terms => terms.indemnitor != "Sub")
  expect divide(case).uncollected_damages == 0
}

test "an indemnitor's own cover repays what it pays despite a set-off" {
  var case =
    case_of(1_000, [company("Sub", 100, means: 400), company("Insurer", 0), company("Parent", 0)])
  add_circle(edit case, "Sub")
  promise(edit case, "Insurer", covers: "Parent", cap: 250)
  outcome = divide(case)
  expect indemnities_paid(outcome) == [600, 0, 250] and despite_set_off(outcome) == [600, 0, 0]
  expect costs(outcome) == [400, 250, 350]
}

test "parts that were set off form a chain, and repay nobody on it" {
  var case =
    case_of(1_000, [company("A", 100, means: 0), company("B", 0, means: 300), company("C", 0)])
  promise(edit case, "B", covers: "A")
  promise(edit case, "C", covers: "B")
  promise(edit case, "A", covers: "C")
  outcome = divide(case)
  expect indemnities_paid(outcome) == [1_000, 700, 0]
    and despite_set_off(outcome) == [1_000, 700, 0]
  expect costs(outcome) == [0, 300, 700]
}
