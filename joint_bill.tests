import ./cases { Rules }
import ./tests/helpers {
  add_circle, add_insured_circle, case_of, company, costs, costs_by_bill, credits, despite_set_off,
  indemnities_paid, paid_by_bill, promise, settler, to_claimant, to_counsel,
}

test "a circle with no caps is reported, and leaves everyone with their own bill" {
  var case = case_of(100, [company("A", 50), company("B", 30), company("C", 20)])
  promise(edit case, "A", covers: "B")
  promise(edit case, "B", covers: "C")
  promise(edit case, "C", covers: "A")
  outcome = divide(case)
  expect outcome.circles == [Circle { companies: ["A", "B", "C"], set_off: none }]
  expect costs(outcome) == [50, 30, 20] and outcome.indemnities.all(each => each.is_circular)
}

test "what's left of a circle's larger cap still applies" {
  var case = case_of(100, [company("A", 50), company("B", 50)])
  promise(edit case, "A", covers: "B", cap: 10)
  promise(edit case, "B", covers: "A", cap: 35)
  expect divide(case).circles == [Circle { companies: ["A", "B"], set_off: 10 }]
  expect costs(divide(case)) == [25, 75]
}

test "companies that can't pay don't raise money by covering each other" {
  var case = case_of(100, [company("A", 50, means: 0), company("B", 50, means: 5)])
  promise(edit case, "A", covers: "B")
  promise(edit case, "B", covers: "A")
  expect to_claimant(divide(case)) == [0, 5] and divide(case).uncollected_damages == 95
}

test "a promise in return doesn't leave the claimant unpaid" {
  var case = case_of(1_000, [company("Sub", 100, means: 0), company("Parent", 0)])
  promise(edit case, "Parent", covers: "Sub")
  expect divide(case).uncollected_damages == 0

  promise(edit case, "Sub", covers: "Parent")
  outcome = divide(case)
  expect outcome.uncollected_damages == 0 and despite_set_off(outcome) == [1_000, 0]
  expect outcome.circles == [Circle { companies: ["Parent", "Sub"], set_off: none }]
  expect outcome.payments == [
    Payment { from: "Sub", to: :claimant, amount: 1_000 },
    Payment { from: "Parent", to: :company("Sub"), amount: 1_000 },
  ]
}

test "an indemnity's two parts are one payment, which stops at its cap" {
  var case = case_of(1_000, [company("Sub", 100, means: 600), company("Parent", 0)])
  add_circle(edit case, "Sub", cap: 500, cap_in_return: 200)
  case.defense_costs = 250
  outcome = divide(case)
  expect outcome.circles == [Circle { companies: ["Parent", "Sub"], set_off: 200 }]
  expect outcome.payments == [
    Payment { from: "Sub", to: :claimant, amount: 1_000 },
    Payment { from: "Sub", to: :defense_counsel, amount: 100 },
    Payment { from: "Parent", to: :company("Sub"), amount: 500 },
  ]
  expect despite_set_off(outcome) == [200, 0] and outcome.uncollected_defense_costs == 150
  expect costs(outcome) == [600, 500]
}

test "what was set off is used before a share falls on the others" {
  var case =
    case_of(1_000, [company("Sub", 60, means: 100), company("Shop", 40), company("Parent", 0)])
  add_circle(edit case, "Sub")
  outcome = divide(case)
  expect indemnities_paid(outcome) == [500, 0] and despite_set_off(outcome) == [500, 0]
  expect costs(outcome) == [100, 400, 500]
}

test "what was set off ranks below a lower priority that wasn't" {
  var case =
    case_of(1_000, [company("Sub", 100, means: 0), company("Insurer", 0), company("Parent", 0)])
  add_circle(edit case, "Sub")
  promise(edit case, "Insurer", covers: "Sub", cap: 700)
  outcome = divide(case)
  expect indemnities_paid(outcome) == [300, 0, 700] and despite_set_off(outcome) == [300, 0, 0]
  expect to_claimant(outcome) == [1_000, 0, 0]
}

test "an indemnitor's own cover repays what it pays despite a set-off" {
  var case =
    case_of(1_000, [company("Sub", 100, means: 400), company("Insurer", 0), company("Parent", 0)])
  add_circle(edit case, "Sub")
  promise(edit case, "Insurer", covers: "Parent", cap: 250)
  outcome = divide(case)
  expect indemnities_paid(outcome) == [600, 0, 250] and despite_set_off(outcome) == [600, 0, 0]
  expect costs(outcome) == [400, 250, 350]
}

test "parts that were set off form a chain, and repay nobody on it" {
  var case =
    case_of(1_000, [company("A", 100, means: 0), company("B", 0, means: 300), company("C", 0)])
  promise(edit case, "B", covers: "A")
  promise(edit case, "C", covers: "B")
  promise(edit case, "A", covers: "C")
  outcome = divide(case)
  expect indemnities_paid(outcome) == [1_000, 700, 0]
    and despite_set_off(outcome) == [1_000, 700, 0]
  expect costs(outcome) == [0, 300, 700]
}

test "what was set off covers a company's part of a shortfall too" {
  var case = case_of(1_000, [
    company("Sub", 50, means: 500),
    company("Gone", 50, means: 0),
    company("Parent", 0),
  ])

  add_circle(edit case, "Sub", cap: 300, cap_in_return: 300)
  outcome = divide(case)
  expect indemnities_paid(outcome) == [300, 0] and despite_set_off(outcome) == [300, 0]
  expect to_claimant(outcome) == [800, 0, 0] and outcome.uncollected_damages == 200
}

test "what was set off stays a last resort, even if another company then goes short" {
  var case = case_of(1_000, [
    company("Sub", 50, means: 0),
    company("Shop", 50, means: 0),
    company("Insurer", 0, means: 500),
    company("Parent", 0),
  ])

  case.rules.liability = :several
  add_circle(edit case, "Sub")
  promise(edit case, "Insurer", covers: "Sub")
  promise(edit case, "Insurer", covers: "Shop")
  expect indemnities_paid(divide(case)) == [0, 0, 500, 0]
  expect divide(case).uncollected_damages == 500

  case.indemnities.retain(terms => terms.indemnitor != "Sub")
  expect divide(case).uncollected_damages == 0
}

test "a circle with nothing to set off is marked, but isn't listed" {
  var case = case_of(100, [company("A", 50), company("B", 50)])
  promise(edit case, "A", covers: "B", cap: 0)
  promise(edit case, "B", covers: "A", cap: 35)
  outcome = divide(case)
  expect outcome.circles.is_empty() and outcome.indemnities.all(each => each.is_circular)
  expect costs(outcome) == [15, 85]
}

test "promises for different bills make no circle" {
  var case = case_of(1_000, [company("Maker", 60), company("Shop", 40)], defense_costs: 200)
  promise(edit case, "Maker", covers: "Shop", applies_to: :damages)
  promise(edit case, "Shop", covers: "Maker", applies_to: :defense_costs)
  outcome = divide(case)
  expect outcome.circles.is_empty() and not outcome.indemnities.any(each => each.is_circular)
  expect paid_by_bill(outcome) == [(400, 0), (0, 120)]
  expect costs_by_bill(outcome) == [(1_000, 0), (0, 200)]

  case.indemnities[0].applies_to = :both
  expect divide(case) fails :restricted_on_circle("Shop", "Maker")
}

test "a circular indemnity can't have a retention, and the first by priority is named" {
  var case = case_of(1_000, [company("Sub", 100), company("Parent", 0)])
  add_circle(edit case, "Sub", cap: 0)
  for edit terms in case.indemnities { terms.retention = 0.01 }
  expect divide(case) fails :restricted_on_circle("Parent", "Sub")

  case.indemnities[0].priority = 3
  expect divide(case) fails :restricted_on_circle("Sub", "Parent")
}

test "what was paid despite a set-off doesn't come back to an insurer" {
  var case =
    case_of(1_000, [company("Sub", 100, means: 0), company("Parent", 0), company("Insurer", 0)])
  add_insured_circle(edit case, "Sub", retention: 100)
  expect indemnities_paid(divide(case)) == [900, 100, 0] and costs(divide(case)) == [0, 100, 900]

  case.damages = 100
  expect indemnities_paid(divide(case)) == [0, 100, 0]
}

test "a company is repaid around a circle, down to what was paid despite the set-off" {
  var case =
    case_of(1_000, [company("Sub", 50, means: 0), company("Parent", 50), company("Insurer", 0)])
  add_insured_circle(edit case, "Sub", retention: 100)
  outcome = divide(case)
  expect indemnities_paid(outcome) == [900, 100, 500] and costs(outcome) == [0, 100, 900]
}

test "money that was paid despite a set-off counts along the rest of its chain" {
  var case = case_of(1_000, [
    company("A", 100, means: 0),
    company("B", 0, means: 0),
    company("C", 0),
    company("Insurer", 0),
  ])

  promise(edit case, "Insurer", covers: "A", retention: 300)
  promise(edit case, "B", covers: "A")
  promise(edit case, "C", covers: "B", cap: 300)
  promise(edit case, "A", covers: "C")
  expect indemnities_paid(divide(case)) == [700, 300, 300, 0]
  expect costs(divide(case)) == [0, 0, 300, 700]
}

test "damages that were paid despite a set-off hold back no defense costs" {
  var case =
    case_of(1_000, [company("Sub", 50, means: 0), company("Parent", 50), company("Insurer", 0)])
  add_insured_circle(edit case, "Sub", retention: 100)
  case.defense_costs = 80
  expect costs_by_bill(divide(case)) == [(0, 0), (100, 0), (900, 80)]
}

test "a repayment is only held back if it passes through a circular indemnity" {
  var case = case_of(1_000, [
    company("Sub", 70, means: 0),
    company("Parent", 0, means: 100),
    company("Shop", 30),
    company("Insurer", 0),
  ])

  add_insured_circle(edit case, "Sub", retention: 100)
  promise(edit case, "Parent", covers: "Shop")
  expect costs(divide(case)) == [0, 100, 100, 800]

  promise(edit case, "Sub", covers: "Shop")
  expect costs(divide(case)) == [0, 100, 0, 900]
}

// Parent can repay Shop a cent, and then be repaid it, again and again.
test "a company with a cent above what's held back passes a large cost on, in good time" {
  held: Amount = each(1, 1_000_000_000_000)
  var case = case_of(2 * held, [
    company("Sub", 50, means: 0),
    company("Parent", 0, means: held + 0.01),
    company("Shop", 50),
    company("Insurer", 0),
  ])

  add_insured_circle(edit case, "Sub", retention: held)
  promise(edit case, "Parent", covers: "Shop")
  case.indemnities[3].priority = each(0, 4)
  expect costs(divide(case)) == [0, held, 0, held]
}

test "a repayment is held back, however little a company on another chain has to spare" {
  (means, carrier_bears): (Amount, Money) =
    each((100_100, 0), (100_000.01, 0), (100_300, 0), (100_000, 100_000))
  var case = case_of(2_500_000, [
    company("Sub", 78, means: 0),
    company("Parent", 0, means: 100_000),
    company("Maker", 8, means: 200_000),
    company("Shop", 4),
    company("Agent", 4, means: means),
    company("Carrier", 6),
    company("Insurer", 0),
  ])

  add_insured_circle(edit case, "Sub", retention: 100_000)
  promise(edit case, "Parent", covers: "Maker", retention: 200_000)
  promise(edit case, "Maker", covers: "Shop")
  promise(edit case, "Parent", covers: "Agent")
  promise(edit case, "Agent", covers: "Carrier")
  outcome = divide(case)
  expect costs(outcome)
    == [0, 100_000, 200_000, 100_000, 100_000, carrier_bears, 2_000_000 - carrier_bears]
  expect indemnities_paid(outcome)[3..5] == [0, 0] and not outcome.is_approximate
}

test "a guarantor pays all that a company with little to spare can't pass on in that turn" {
  spare: Amount = each(100, 0.01, 201)
  var case = case_of(1_000_000, [
    company("Sub", 60, means: 0),
    company("Parent", 0, means: 100_000),
    company("Holding", 20, means: 100_000 + spare),
    company("Insurer", 0),
    company("Guarantor", 0),
    company("Shop", 20),
  ])

  promise(edit case, "Insurer", covers: "Sub", retention: 100_000)
  promise(edit case, "Parent", covers: "Sub", cap: 100_000)
  promise(edit case, "Holding", covers: "Parent")
  promise(edit case, "Sub", covers: "Holding")
  promise(edit case, "Guarantor", covers: "Parent")
  promise(edit case, "Parent", covers: "Shop")
  outcome = divide(case)
  expect costs(outcome) == [0, 0, 100_000, 800_000 + spare, 100_000 - spare, 0]
  expect not outcome.is_approximate
}

test "a cost that's passed on little by little keeps to priority order" {
  (means, parent_bears): (Amount, Money) = each(
    (100_050, 100_000),
    (100_000.01, 100_000),
    (100_100, 100_000),
    (100_030, 99_990),
    (107_000, 94_000),
  )

  var case = case_of(1_000_000, [
    company("Sub", 90, means: 0),
    company("Shop", 10),
    company("Parent", 0, means: means),
    company("Excess", 0),
    company("Insurer", 0),
  ])

  add_insured_circle(edit case, "Sub", retention: 100_000)
  promise(edit case, "Excess", covers: "Parent", retention: 150_000)
  promise(edit case, "Parent", covers: "Shop")
  outcome = divide(case)
  expect costs(outcome) == [0, 0, parent_bears, 50_000, 950_000 - parent_bears]
  expect not outcome.is_approximate
}

// Under priority 6, half of each of Holding's and Shop's costs goes ahead of the floor. That meets
// Guarantor's retention, and the same turn sends it both of the other halves.
test "a company's own cost doesn't wait because another's has passed through it" {
  var case = case_of(1_000_000, [
    company("Sub", 60, means: 0),
    company("Parent", 0, means: 150_000),
    company("Holding", 20, means: 200_000),
    company("Shop", 20),
    company("Guarantor", 0),
    company("Insurer", 0),
  ])

  add_insured_circle(edit case, "Sub", retention: 100_000)
  promise(edit case, "Holding", covers: "Shop")
  promise(edit case, "Guarantor", covers: "Parent", retention: 300_000)
  promise(edit case, "Parent", covers: "Holding")
  expect costs(divide(case)) == [0, 100_000, 0, 0, 200_000, 700_000]
}

test "no indemnity carries a cost twice" {
  damages: Amount = each(100, money.max_amount)
  var case = case_of(damages, [
    company("Shop", 100, means: 0),
    company("Sub", 0, means: 0),
    company("Parent", 0),
    company("Insurer", 0),
  ])

  promise(edit case, "Sub", covers: "Shop")
  promise(edit case, "Parent", covers: "Sub", cap: case.damages)
  promise(edit case, "Shop", covers: "Parent")
  promise(edit case, "Insurer", covers: "Sub", retention: case.damages)
  expect costs(divide(case)) == [0, 0, case.damages, 0]
  expect divide(case).indemnities[0].paid == case.damages
}

test "the README's example of the library" {
  case = Case {
    damages: 100,
    rules: Rules { liability: :several, settlement_credit: :fault_share },
    companies: [Company { name: "A", fault: 60, means: 20 }, Company { name: "B", fault: 40 }],
  }

  outcome = divide(case)
  expect outcome.accounts[0].total_cost == 20 and outcome.uncollected_damages == 40
}
