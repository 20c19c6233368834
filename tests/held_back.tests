// Repayments that are held back, so that a cost doesn't come back around a circle.
import ../joint_bill { Circle, divide }
import ../money { Amount, Money }
import ./helpers {
  add_insured_circle, case_of, company, costs, costs_by_bill, despite_set_off, indemnities_paid,
  promise,
}

test "what was paid despite a set-off doesn't come back to an insurer" {
  var case =
    case_of(1_000, [company("Sub", 100, means: 0), company("Parent", 0), company("Insurer", 0)])
  add_insured_circle(edit case, "Sub", retention: 100)
  expect indemnities_paid(divide(case)) == [900, 100, 0] and costs(divide(case)) == [0, 100, 900]

  case.damages = 100
  expect indemnities_paid(divide(case)) == [0, 100, 0]
}

test "a company is repaid around a circle, down to what was paid despite the set-off" {
  var case =
    case_of(1_000, [company("Sub", 50, means: 0), company("Parent", 50), company("Insurer", 0)])
  add_insured_circle(edit case, "Sub", retention: 100)
  outcome = divide(case)
  expect indemnities_paid(outcome) == [900, 100, 500] and costs(outcome) == [0, 100, 900]
}

test "money that was paid despite a set-off counts along the rest of its chain" {
  var case = case_of(1_000, [
    company("A", 100, means: 0),
    company("B", 0, means: 0),
    company("C", 0),
    company("Insurer", 0),
  ])

  promise(edit case, "Insurer", covers: "A", retention: 300)
  promise(edit case, "B", covers: "A")
  promise(edit case, "C", covers: "B", cap: 300)
  promise(edit case, "A", covers: "C")
  expect indemnities_paid(divide(case)) == [700, 300, 300, 0]
  expect costs(divide(case)) == [0, 0, 300, 700]
}

test "damages that were paid despite a set-off hold back no defense costs" {
  var case =
    case_of(1_000, [company("Sub", 50, means: 0), company("Parent", 50), company("Insurer", 0)])
  add_insured_circle(edit case, "Sub", retention: 100)
  case.defense_costs = 80
  expect costs_by_bill(divide(case)) == [(0, 0), (100, 0), (900, 80)]
}

test "a repayment is only held back if it passes through a circular indemnity" {
  var case = case_of(1_000, [
    company("Sub", 70, means: 0),
    company("Parent", 0, means: 100),
    company("Shop", 30),
    company("Insurer", 0),
  ])

  add_insured_circle(edit case, "Sub", retention: 100)
  promise(edit case, "Parent", covers: "Shop")
  expect costs(divide(case)) == [0, 100, 100, 800]

  promise(edit case, "Sub", covers: "Shop")
  expect costs(divide(case)) == [0, 100, 0, 900]
}

test "a promise with a cap of 0 can make another one circular, and so hold a repayment back" {
  var case = case_of(1_000, [
    company("Sub", 50, means: 0),
    company("Shop", 50),
    company("Parent", 0),
    company("Insurer", 0),
  ])

  add_insured_circle(edit case, "Sub", retention: 100)
  promise(edit case, "Sub", covers: "Shop")
  expect costs(divide(case)) == [0, 0, 100, 900] and not divide(case).is_approximate

  promise(edit case, "Shop", covers: "Sub", cap: 0)
  outcome = divide(case)
  expect costs(outcome) == [0, 100, 100, 800] and not outcome.is_approximate
  expect outcome.indemnities.map(it => it.is_circular) == [false, true, true, true, true]
  expect outcome.circles == [Circle { companies: ["Parent", "Sub"], set_off: 100 }]
}

test "a group bears one retention, however many of its companies have one" {
  var case = case_of(2_000, [
    company("East", 50, means: 0),
    company("West", 50, means: 0),
    company("Parent", 0),
    company("Insurer", 0),
  ])

  add_insured_circle(edit case, "East", retention: 100)
  add_insured_circle(edit case, "West", retention: 100)
  outcome = divide(case)
  expect despite_set_off(outcome) == [0, 100, 0, 0, 100, 0]
  expect indemnities_paid(outcome) == [1_000, 100, 100, 900, 100, 0]
  expect costs(outcome) == [0, 0, 100, 1_900] and not outcome.is_approximate
}

test "no indemnity carries a cost twice" {
  damages: Amount = each(100, money.max_amount)
  var case = case_of(damages, [
    company("Shop", 100, means: 0),
    company("Sub", 0, means: 0),
    company("Parent", 0),
    company("Insurer", 0),
  ])

  promise(edit case, "Sub", covers: "Shop")
  promise(edit case, "Parent", covers: "Sub", cap: case.damages)
  promise(edit case, "Shop", covers: "Parent")
  promise(edit case, "Insurer", covers: "Sub", retention: case.damages)
  expect costs(divide(case)) == [0, 0, case.damages, 0]
  expect divide(case).indemnities[0].paid == case.damages
}

// Under priority 6, half of each of Holding's and Shop's costs goes ahead of the floor. That meets
// Guarantor's retention, and the same turn sends it both of the other halves.
test "a company's own cost doesn't wait because another's has passed through it" {
  var case = case_of(1_000_000, [
    company("Sub", 60, means: 0),
    company("Parent", 0, means: 150_000),
    company("Holding", 20, means: 200_000),
    company("Shop", 20),
    company("Guarantor", 0),
    company("Insurer", 0),
  ])

  add_insured_circle(edit case, "Sub", retention: 100_000)
  promise(edit case, "Holding", covers: "Shop")
  promise(edit case, "Guarantor", covers: "Parent", retention: 300_000)
  promise(edit case, "Parent", covers: "Holding")
  expect costs(divide(case)) == [0, 100_000, 0, 0, 200_000, 700_000]
}

// Parent can repay Shop a cent, and then be repaid it, again and again.
test "a company with a cent above what's held back passes a large cost on, in good time" {
  held: Amount = each(1, 1_000_000_000_000)
  var case = case_of(2 * held, [
    company("Sub", 50, means: 0),
    company("Parent", 0, means: held + 0.01),
    company("Shop", 50),
    company("Insurer", 0),
  ])

  add_insured_circle(edit case, "Sub", retention: held)
  promise(edit case, "Parent", covers: "Shop")
  case.indemnities[3].priority = each(0, 4)
  expect costs(divide(case)) == [0, held, 0, held]
}

test "a repayment is held back, however little a company on another chain has to spare" {
  (means, carrier_bears): (Amount, Money) =
    each((100_100, 0), (100_000.01, 0), (100_300, 0), (100_000, 100_000))
  var case = case_of(2_500_000, [
    company("Sub", 78, means: 0),
    company("Parent", 0, means: 100_000),
    company("Maker", 8, means: 200_000),
    company("Shop", 4),
    company("Agent", 4, means: means),
    company("Carrier", 6),
    company("Insurer", 0),
  ])

  add_insured_circle(edit case, "Sub", retention: 100_000)
  promise(edit case, "Parent", covers: "Maker", retention: 200_000)
  promise(edit case, "Maker", covers: "Shop")
  promise(edit case, "Parent", covers: "Agent")
  promise(edit case, "Agent", covers: "Carrier")
  outcome = divide(case)
  expect costs(outcome)
    == [0, 100_000, 200_000, 100_000, 100_000, carrier_bears, 2_000_000 - carrier_bears]
  expect indemnities_paid(outcome)[3..5] == [0, 0] and not outcome.is_approximate
}

test "a guarantor pays all that a company with little to spare can't pass on in that turn" {
  spare: Amount = each(100, 0.01, 201)
  var case = case_of(1_000_000, [
    company("Sub", 60, means: 0),
    company("Parent", 0, means: 100_000),
    company("Holding", 20, means: 100_000 + spare),
    company("Insurer", 0),
    company("Guarantor", 0),
    company("Shop", 20),
  ])

  promise(edit case, "Insurer", covers: "Sub", retention: 100_000)
  promise(edit case, "Parent", covers: "Sub", cap: 100_000)
  promise(edit case, "Holding", covers: "Parent")
  promise(edit case, "Sub", covers: "Holding")
  promise(edit case, "Guarantor", covers: "Parent")
  promise(edit case, "Parent", covers: "Shop")
  outcome = divide(case)
  expect costs(outcome) == [0, 0, 100_000, 800_000 + spare, 100_000 - spare, 0]
  expect not outcome.is_approximate
}

test "a cost that's passed on little by little keeps to priority order" {
  (means, parent_bears): (Amount, Money) = each(
    (100_050, 100_000),
    (100_000.01, 100_000),
    (100_100, 100_000),
    (100_030, 99_990),
    (107_000, 94_000),
  )

  var case = case_of(1_000_000, [
    company("Sub", 90, means: 0),
    company("Shop", 10),
    company("Parent", 0, means: means),
    company("Excess", 0),
    company("Insurer", 0),
  ])

  add_insured_circle(edit case, "Sub", retention: 100_000)
  promise(edit case, "Excess", covers: "Parent", retention: 150_000)
  promise(edit case, "Parent", covers: "Shop")
  outcome = divide(case)
  expect costs(outcome) == [0, 0, parent_bears, 50_000, 950_000 - parent_bears]
  expect not outcome.is_approximate
}
