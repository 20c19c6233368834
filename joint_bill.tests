import ./cases { Rules }
import ./tests/helpers {
  add_circle, add_insured_circle, case_of, company, costs, costs_by_bill, credits, despite_set_off,
  indemnities_paid, paid_by_bill, promise, settler, to_claimant, to_counsel,
}

test "an indemnity repays a settlement and defense costs, up to its cap" {
  var case =
    case_of(100, [Company { ..settler("A", 40, 40), shares_defense_costs: true }, company("B", 60)])
  case.defense_costs = 10
  promise(edit case, "B", covers: "A")
  expect costs(divide(case)) == [0, 110]
  expect divide(case).payments.last() == Payment { from: "B", to: :company("A"), amount: 44 }

  case.indemnities[0].cap = 15
  expect costs(divide(case)) == [29, 81]
}

test "an indemnity has to name the case's companies" {
  var case = case_of(100, [company("A", 100)])
  promise(edit case, "A", covers: "Z")
  expect divide(case) fails :unknown_company("Z")
}

test "a second indemnity takes over where the first one's cap or means end" {
  var case =
    case_of(100, [company("A", 100), company("X", 0), company("Y", 0, means: 20), company("Z", 0)])
  promise(edit case, "X", covers: "A", cap: 30)
  promise(edit case, "Y", covers: "A")
  promise(edit case, "Z", covers: "A")
  expect costs(divide(case)) == [0, 30, 20, 50]
}

test "an indemnitor's means go to the lowest priority number, and then to the first listed" {
  var case = case_of(100, [company("A", 50), company("B", 50), company("X", 0, means: 60)])
  promise(edit case, "X", covers: "A")
  promise(edit case, "X", covers: "B")
  case.indemnities[0].priority = 3
  expect costs(divide(case)) == [40, 0, 60]

  case.indemnities[0].priority = 2
  expect costs(divide(case)) == [0, 40, 60]
}

test "a bill passes along a chain, whatever its order and the means of those in between" {
  var case = case_of(1_000_000_000_000, [
    company("A", 100),
    company("X", 0, each<Amount?>(none, 0, 0.01)),
    company("Y", 0),
  ])

  promise(edit case, "X", covers: "A")
  promise(edit case, "Y", covers: "X")
  case.indemnities[0].priority = each(1, 3)
  expect costs(divide(case)) == [0, 0, case.damages]
}

test "a bill that's passed on keeps its place ahead of a lower priority" {
  var case =
    case_of(100, [company("A", 50), company("B", 50), company("X", 0), company("Y", 0, means: 60)])
  promise(edit case, "X", covers: "A")
  promise(edit case, "Y", covers: "X")
  promise(edit case, "Y", covers: "B")
  expect indemnities_paid(divide(case)) == [50, 50, 10]
}

test "a bill that's passed on twice keeps its place too" {
  var case =
    case_of(100, [company("A", 100), company("X", 0), company("Y", 0), company("Z", 0, means: 30)])
  promise(edit case, "Z", covers: "Y")
  promise(edit case, "Y", covers: "X", cap: 20)
  promise(edit case, "Z", covers: "X")
  promise(edit case, "X", covers: "A")
  expect indemnities_paid(divide(case)) == [20, 20, 10, 100]
}

test "a bill that's passed on doesn't jump ahead of a higher priority" {
  var case = case_of(100, [
    company("A", 40),
    company("B", 10, means: 10),
    company("X", 50, means: 50),
    company("Y", 0, means: 30),
  ])

  promise(edit case, "X", covers: "B", cap: 10)
  promise(edit case, "B", covers: "A")
  promise(edit case, "X", covers: "A")
  promise(edit case, "X", covers: "B")
  promise(edit case, "Y", covers: "X")
  expect indemnities_paid(divide(case)) == [10, 10, 20, 0, 30]
}

fn ever_richer_line(length: Int) -> Case {
  var case = case_of(1_000_000_000_000, [company("C0", 100)])
  for i in 1..length {
    case.companies.push(company("C{i}", 0, means: Amount(2.pow(i - 1))))
    promise(edit case, "C{i}", covers: "C{i - 1}")
  }

  case
}

test "a long line of ever richer indemnitors is settled" {
  case = ever_richer_line(40)

  // Between them they can't cover the whole bill, so each pays all that it has.
  costs = costs(divide(case))
  expect costs[1..] == case.companies[1..].filter_map(company => company.means)
  expect costs[0] == case.damages - costs[1..].sum()
}

test "a long list of indemnities alone doesn't bend the order" {
  var case = case_of(100, [company("A", 100), company("X", 0), company("Y", 0)])
  for _ in 0..1_100 { promise(edit case, "Y", covers: "X", cap: 0.01) }
  promise(edit case, "X", covers: "A")
  outcome = divide(case)
  expect costs(outcome) == [0, 89, 11] and not outcome.is_approximate
}

test "a line of a dozen ever richer indemnitors is approximate, in either bill" {
  length = each(11, 12)
  var case = ever_richer_line(length)
  if each(false, true) { swap(edit case.damages, edit case.defense_costs) }
  expect divide(case).is_approximate == (length == 12)
}

test "nobody is repaid with money that the claimant is owed" {
  var case = case_of(100, [settler("A", 50, 20), company("B", 50, means: 70)])
  promise(edit case, "B", covers: "A")
  expect to_claimant(divide(case)) == [0, 70] and indemnities_paid(divide(case)) == [0]
}

test "a circle with no caps is reported, and leaves everyone with their own bill" {
  var case = case_of(100, [company("A", 50), company("B", 30), company("C", 20)])
  promise(edit case, "A", covers: "B")
  promise(edit case, "B", covers: "C")
  promise(edit case, "C", covers: "A")
  outcome = divide(case)
  expect outcome.circles == [Circle { companies: ["A", "B", "C"], set_off: none }]
  expect costs(outcome) == [50, 30, 20] and outcome.indemnities.all(each => each.is_circular)
}

test "what's left of a circle's larger cap still applies" {
  var case = case_of(100, [company("A", 50), company("B", 50)])
  promise(edit case, "A", covers: "B", cap: 10)
  promise(edit case, "B", covers: "A", cap: 35)
  expect divide(case).circles == [Circle { companies: ["A", "B"], set_off: 10 }]
  expect costs(divide(case)) == [25, 75]
}

test "a share that an indemnitor covers doesn't fall on the others" {
  var case = case_of(100, [company("A", 60, means: 10), company("B", 40), company("Parent", 0)])
  promise(edit case, "Parent", covers: "A", cap: 35)
  expect to_claimant(divide(case)) == [45, 55, 0] and costs(divide(case)) == [10, 55, 35]

  case.indemnities[0].cap = none
  expect to_claimant(divide(case)) == [60, 40, 0] and costs(divide(case)) == [0, 40, 60]
}

test "an indemnity covers a company's part of a shortfall too" {
  var case = case_of(100, [company("A", 60, means: 0), company("B", 40, means: 0), company("X", 0)])
  promise(edit case, "X", covers: "B", cap: 90)
  expect to_claimant(divide(case)) == [0, 90, 0] and divide(case).uncollected_damages == 10
}

test "an indemnitor pays its own share before anyone else's" {
  var case =
    case_of(100, [company("A", 50, means: 0), company("B", 50, means: 60)], liability: :several)
  promise(edit case, "B", covers: "A")
  expect to_claimant(divide(case)) == [10, 50]
}

test "an indemnity that pays the claimant goes ahead of one that only repays a company" {
  var case =
    case_of(100, [company("A", 50), company("B", 50, means: 0), company("X", 0, means: 60)])
  promise(edit case, "X", covers: "A")
  promise(edit case, "X", covers: "B")
  expect indemnities_paid(divide(case)) == [10, 50]
}

test "companies that can't pay don't raise money by covering each other" {
  var case = case_of(100, [company("A", 50, means: 0), company("B", 50, means: 5)])
  promise(edit case, "A", covers: "B")
  promise(edit case, "B", covers: "A")
  expect to_claimant(divide(case)) == [0, 5] and divide(case).uncollected_damages == 95
}

test "a company keeps its first claim on an indemnitor, even if the claimant goes short" {
  var case = case_of(100, [
    company("A", 50, means: 0),
    company("B", 50, means: 0),
    company("X", 0, means: 50),
    company("Y", 0),
  ])

  case.rules.liability = :several
  promise(edit case, "X", covers: "A")
  promise(edit case, "X", covers: "B")
  promise(edit case, "Y", covers: "A")
  expect indemnities_paid(divide(case)) == [50, 0, 0] and divide(case).uncollected_damages == 50
}

test "a promise in return doesn't leave the claimant unpaid" {
  var case = case_of(1_000, [company("Sub", 100, means: 0), company("Parent", 0)])
  promise(edit case, "Parent", covers: "Sub")
  expect divide(case).uncollected_damages == 0

  promise(edit case, "Sub", covers: "Parent")
  outcome = divide(case)
  expect outcome.uncollected_damages == 0 and despite_set_off(outcome) == [1_000, 0]
  expect outcome.circles == [Circle { companies: ["Parent", "Sub"], set_off: none }]
  expect outcome.payments == [
    Payment { from: "Sub", to: :claimant, amount: 1_000 },
    Payment { from: "Parent", to: :company("Sub"), amount: 1_000 },
  ]
}

test "an indemnity's two parts are one payment, which stops at its cap" {
  var case = case_of(1_000, [company("Sub", 100, means: 600), company("Parent", 0)])
  add_circle(edit case, "Sub", cap: 500, cap_in_return: 200)
  case.defense_costs = 250
  outcome = divide(case)
  expect outcome.circles == [Circle { companies: ["Parent", "Sub"], set_off: 200 }]
  expect outcome.payments == [
    Payment { from: "Sub", to: :claimant, amount: 1_000 },
    Payment { from: "Sub", to: :defense_counsel, amount: 100 },
    Payment { from: "Parent", to: :company("Sub"), amount: 500 },
  ]
  expect despite_set_off(outcome) == [200, 0] and outcome.uncollected_defense_costs == 150
  expect costs(outcome) == [600, 500]
}

test "what was set off is used before a share falls on the others" {
  var case =
    case_of(1_000, [company("Sub", 60, means: 100), company("Shop", 40), company("Parent", 0)])
  add_circle(edit case, "Sub")
  outcome = divide(case)
  expect indemnities_paid(outcome) == [500, 0] and despite_set_off(outcome) == [500, 0]
  expect costs(outcome) == [100, 400, 500]
}

test "what was set off ranks below a lower priority that wasn't" {
  var case =
    case_of(1_000, [company("Sub", 100, means: 0), company("Insurer", 0), company("Parent", 0)])
  add_circle(edit case, "Sub")
  promise(edit case, "Insurer", covers: "Sub", cap: 700)
  outcome = divide(case)
  expect indemnities_paid(outcome) == [300, 0, 700] and despite_set_off(outcome) == [300, 0, 0]
  expect to_claimant(outcome) == [1_000, 0, 0]
}

test "an indemnitor's own cover repays what it pays despite a set-off" {
  var case =
    case_of(1_000, [company("Sub", 100, means: 400), company("Insurer", 0), company("Parent", 0)])
  add_circle(edit case, "Sub")
  promise(edit case, "Insurer", covers: "Parent", cap: 250)
  outcome = divide(case)
  expect indemnities_paid(outcome) == [600, 0, 250] and despite_set_off(outcome) == [600, 0, 0]
  expect costs(outcome) == [400, 250, 350]
}

test "parts that were set off form a chain, and repay nobody on it" {
  var case =
    case_of(1_000, [company("A", 100, means: 0), company("B", 0, means: 300), company("C", 0)])
  promise(edit case, "B", covers: "A")
  promise(edit case, "C", covers: "B")
  promise(edit case, "A", covers: "C")
  outcome = divide(case)
  expect indemnities_paid(outcome) == [1_000, 700, 0]
    and despite_set_off(outcome) == [1_000, 700, 0]
  expect costs(outcome) == [0, 300, 700]
}

test "what was set off covers a company's part of a shortfall too" {
  var case = case_of(1_000, [
    company("Sub", 50, means: 500),
    company("Gone", 50, means: 0),
    company("Parent", 0),
  ])

  add_circle(edit case, "Sub", cap: 300, cap_in_return: 300)
  outcome = divide(case)
  expect indemnities_paid(outcome) == [300, 0] and despite_set_off(outcome) == [300, 0]
  expect to_claimant(outcome) == [800, 0, 0] and outcome.uncollected_damages == 200
}

test "what was set off stays a last resort, even if another company then goes short" {
  var case = case_of(1_000, [
    company("Sub", 50, means: 0),
    company("Shop", 50, means: 0),
    company("Insurer", 0, means: 500),
    company("Parent", 0),
  ])

  case.rules.liability = :several
  add_circle(edit case, "Sub")
  promise(edit case, "Insurer", covers: "Sub")
  promise(edit case, "Insurer", covers: "Shop")
  expect indemnities_paid(divide(case)) == [0, 0, 500, 0]
  expect divide(case).uncollected_damages == 500

  case.indemnities.retain(terms => terms.indemnitor != "Sub")
  expect divide(case).uncollected_damages == 0
}

test "a lower priority that pays a share goes first, even if the claimant would be paid anyway" {
  var case = case_of(100, [
    company("A", 40),
    company("B", 40, means: 0),
    company("C", 20),
    company("X", 0, means: 40),
  ])

  promise(edit case, "X", covers: "A")
  promise(edit case, "X", covers: "B")
  expect indemnities_paid(divide(case)) == [0, 40] and costs(divide(case)) == [40, 0, 20, 40]
}

test "a lower priority that pays an own share goes ahead of one that pays a shortfall" {
  var case = case_of(100, [
    company("A", 30, means: 0),
    company("B", 30, means: 0),
    company("C", 40, means: 0),
    company("X", 0, means: 60),
  ])

  promise(edit case, "X", covers: "A")
  promise(edit case, "X", covers: "B")
  expect indemnities_paid(divide(case)) == [30, 30]
}

test "a circle with nothing to set off is marked, but isn't listed" {
  var case = case_of(100, [company("A", 50), company("B", 50)])
  promise(edit case, "A", covers: "B", cap: 0)
  promise(edit case, "B", covers: "A", cap: 35)
  outcome = divide(case)
  expect outcome.circles.is_empty() and outcome.indemnities.all(each => each.is_circular)
  expect costs(outcome) == [15, 85]
}

test "cover for the damages frees a company's means for counsel, and no more" {
  var case =
    case_of(1_000, [company("Sub", 100, means: 400), company("Insurer", 0)], defense_costs: 500)
  promise(edit case, "Insurer", covers: "Sub", applies_to: :damages)
  outcome = divide(case)
  expect paid_by_bill(outcome) == [(1_000, 0)] and outcome.uncollected_defense_costs == 100
  expect costs_by_bill(outcome) == [(0, 400), (1_000, 0)]
}

test "a cost stays damages or defense costs along a whole chain" {
  var case =
    case_of(1_000, [company("Shop", 100), company("Maker", 0, means: 0), company("Insurer", 0)])

  case.defense_costs = 200
  promise(edit case, "Maker", covers: "Shop")
  promise(edit case, "Insurer", covers: "Maker", applies_to: :defense_costs)
  expect paid_by_bill(divide(case)) == [(0, 200), (0, 200)]
  expect costs_by_bill(divide(case)) == [(1_000, 0), (0, 0), (0, 200)]
}

test "promises for different bills make no circle" {
  var case = case_of(1_000, [company("Maker", 60), company("Shop", 40)], defense_costs: 200)
  promise(edit case, "Maker", covers: "Shop", applies_to: :damages)
  promise(edit case, "Shop", covers: "Maker", applies_to: :defense_costs)
  outcome = divide(case)
  expect outcome.circles.is_empty() and not outcome.indemnities.any(each => each.is_circular)
  expect paid_by_bill(outcome) == [(400, 0), (0, 120)]
  expect costs_by_bill(outcome) == [(1_000, 0), (0, 200)]

  case.indemnities[0].applies_to = :both
  expect divide(case) fails :restricted_on_circle("Shop", "Maker")
}

test "a policy pays damages above its retention, and defense costs outside its limit" {
  var case = case_of(1_000, [company("Maker", 100), company("Insurer", 0)], defense_costs: 300)
  promise(edit case, "Insurer", covers: "Maker", cap: 800, applies_to: :damages, retention: 250)
  promise(edit case, "Insurer", covers: "Maker", applies_to: :defense_costs)
  expect paid_by_bill(divide(case)) == [(750, 0), (0, 300)]
  expect costs_by_bill(divide(case)) == [(250, 0), (750, 300)]

  case.damages = 2_000
  expect paid_by_bill(divide(case)) == [(800, 0), (0, 300)]
  expect costs_by_bill(divide(case)) == [(1_200, 0), (800, 300)]
}

test "an excess layer doesn't drop down when the primary can't pay" {
  var case =
    case_of(1_000, [company("Maker", 100), company("Primary", 0, means: 200), company("Excess", 0)])
  promise(edit case, "Primary", covers: "Maker", cap: 500, retention: 100)
  promise(edit case, "Excess", covers: "Maker", retention: 600)
  expect indemnities_paid(divide(case)) == [200, 400] and costs(divide(case)) == [400, 200, 400]
}

test "a settlement and defense costs count toward the same retention" {
  shop = Company { ..settler("Shop", 20, 150), shares_defense_costs: true }
  var case = case_of(1_000, [shop, company("Maker", 80), company("Insurer", 0)], defense_costs: 500)
  promise(edit case, "Insurer", covers: "Shop", retention: 180)
  outcome = divide(case)
  expect to_counsel(outcome) == [100, 400, 0] and paid_by_bill(outcome) == [(0, 70)]
  expect costs_by_bill(outcome) == [(150, 30), (850, 400), (0, 70)]
  expect outcome.indemnities[0].retention_unmet == 0
}

test "a retention has to be paid, and the higher priority takes over once it is" {
  var case = case_of(1_000, [company("Sub", 100, means: 40), company("Insurer", 0)])
  promise(edit case, "Insurer", covers: "Sub", retention: 100)
  outcome = divide(case)
  expect to_claimant(outcome) == [40, 0] and outcome.uncollected_damages == 960
  expect outcome.indemnities[0].retention_unmet == 60

  case.companies.push(company("Parent", 0))
  promise(edit case, "Parent", covers: "Sub")
  expect divide(case).uncollected_damages == 0 and costs(divide(case)) == [0, 900, 100]

  promise(edit case, "Sub", covers: "Parent")
  expect costs(divide(case)) == [40, 900, 60] and despite_set_off(divide(case)) == [0, 60, 0]
}

test "a repayment that passes through a company reaches its retention too" {
  middle = company("X", 0, each<Amount?>(none, 0, 0.01, 100))
  var case = case_of(1_000_000_000_000, [
    company("A", 100),
    middle,
    company("Insurer", 0),
    company("Parent", 0),
  ])

  promise(edit case, "X", covers: "A")
  promise(edit case, "Insurer", covers: "X", retention: 100)
  promise(edit case, "Parent", covers: "X")
  case.indemnities[0].priority = each(1, 4)
  expect costs(divide(case)) == [0, 0, case.damages - 100, 100]
}

test "a company that has paid just its retention passes the rest on, and isn't repaid" {
  var case = case_of(1_000, [company("A", 100), company("X", 0, means: 100), company("Insurer", 0)])
  promise(edit case, "X", covers: "A")
  promise(edit case, "Insurer", covers: "X", retention: 100)
  case.indemnities[0].priority = each(1, 3)
  expect costs(divide(case)) == [0, 100, 900]
}

test "each retention is measured against the whole outlay, whoever has repaid it" {
  var case = case_of(1_000, [company("A", 100), company("X", 0), company("Y", 0)])
  promise(edit case, "X", covers: "A", retention: 600)
  promise(edit case, "Y", covers: "A", retention: 600)
  expect costs(divide(case)) == [200, 400, 400]
}

test "a circular indemnity can't have a retention, and the first by priority is named" {
  var case = case_of(1_000, [company("Sub", 100), company("Parent", 0)])
  add_circle(edit case, "Sub", cap: 0)
  for edit terms in case.indemnities { terms.retention = 0.01 }
  expect divide(case) fails :restricted_on_circle("Parent", "Sub")

  case.indemnities[0].priority = 3
  expect divide(case) fails :restricted_on_circle("Sub", "Parent")
}

test "what was paid despite a set-off doesn't come back to an insurer" {
  var case =
    case_of(1_000, [company("Sub", 100, means: 0), company("Parent", 0), company("Insurer", 0)])
  add_insured_circle(edit case, "Sub", retention: 100)
  expect indemnities_paid(divide(case)) == [900, 100, 0] and costs(divide(case)) == [0, 100, 900]

  case.damages = 100
  expect indemnities_paid(divide(case)) == [0, 100, 0]
}

test "a company is repaid around a circle, down to what was paid despite the set-off" {
  var case =
    case_of(1_000, [company("Sub", 50, means: 0), company("Parent", 50), company("Insurer", 0)])
  add_insured_circle(edit case, "Sub", retention: 100)
  outcome = divide(case)
  expect indemnities_paid(outcome) == [900, 100, 500] and costs(outcome) == [0, 100, 900]
}

test "money that was paid despite a set-off counts along the rest of its chain" {
  var case = case_of(1_000, [
    company("A", 100, means: 0),
    company("B", 0, means: 0),
    company("C", 0),
    company("Insurer", 0),
  ])

  promise(edit case, "Insurer", covers: "A", retention: 300)
  promise(edit case, "B", covers: "A")
  promise(edit case, "C", covers: "B", cap: 300)
  promise(edit case, "A", covers: "C")
  expect indemnities_paid(divide(case)) == [700, 300, 300, 0]
  expect costs(divide(case)) == [0, 0, 300, 700]
}

test "damages that were paid despite a set-off hold back no defense costs" {
  var case =
    case_of(1_000, [company("Sub", 50, means: 0), company("Parent", 50), company("Insurer", 0)])
  add_insured_circle(edit case, "Sub", retention: 100)
  case.defense_costs = 80
  expect costs_by_bill(divide(case)) == [(0, 0), (100, 0), (900, 80)]
}

test "a repayment is only held back if it passes through a circular indemnity" {
  var case = case_of(1_000, [
    company("Sub", 70, means: 0),
    company("Parent", 0, means: 100),
    company("Shop", 30),
    company("Insurer", 0),
  ])

  add_insured_circle(edit case, "Sub", retention: 100)
  promise(edit case, "Parent", covers: "Shop")
  expect costs(divide(case)) == [0, 100, 100, 800]

  promise(edit case, "Sub", covers: "Shop")
  expect costs(divide(case)) == [0, 100, 0, 900]
}

// Parent can repay Shop a cent, and then be repaid it, again and again.
test "a company with a cent above what's held back passes a large cost on, in good time" {
  held: Amount = each(1, 1_000_000_000_000)
  var case = case_of(2 * held, [
    company("Sub", 50, means: 0),
    company("Parent", 0, means: held + 0.01),
    company("Shop", 50),
    company("Insurer", 0),
  ])

  add_insured_circle(edit case, "Sub", retention: held)
  promise(edit case, "Parent", covers: "Shop")
  case.indemnities[3].priority = each(0, 4)
  expect costs(divide(case)) == [0, held, 0, held]
}

test "a repayment is held back, however little a company on another chain has to spare" {
  (means, carrier_bears): (Amount, Money) =
    each((100_100, 0), (100_000.01, 0), (100_300, 0), (100_000, 100_000))
  var case = case_of(2_500_000, [
    company("Sub", 78, means: 0),
    company("Parent", 0, means: 100_000),
    company("Maker", 8, means: 200_000),
    company("Shop", 4),
    company("Agent", 4, means: means),
    company("Carrier", 6),
    company("Insurer", 0),
  ])

  add_insured_circle(edit case, "Sub", retention: 100_000)
  promise(edit case, "Parent", covers: "Maker", retention: 200_000)
  promise(edit case, "Maker", covers: "Shop")
  promise(edit case, "Parent", covers: "Agent")
  promise(edit case, "Agent", covers: "Carrier")
  outcome = divide(case)
  expect costs(outcome)
    == [0, 100_000, 200_000, 100_000, 100_000, carrier_bears, 2_000_000 - carrier_bears]
  expect indemnities_paid(outcome)[3..5] == [0, 0] and not outcome.is_approximate
}

test "a guarantor pays all that a company with little to spare can't pass on in that turn" {
  spare: Amount = each(100, 0.01, 201)
  var case = case_of(1_000_000, [
    company("Sub", 60, means: 0),
    company("Parent", 0, means: 100_000),
    company("Holding", 20, means: 100_000 + spare),
    company("Insurer", 0),
    company("Guarantor", 0),
    company("Shop", 20),
  ])

  promise(edit case, "Insurer", covers: "Sub", retention: 100_000)
  promise(edit case, "Parent", covers: "Sub", cap: 100_000)
  promise(edit case, "Holding", covers: "Parent")
  promise(edit case, "Sub", covers: "Holding")
  promise(edit case, "Guarantor", covers: "Parent")
  promise(edit case, "Parent", covers: "Shop")
  outcome = divide(case)
  expect costs(outcome) == [0, 0, 100_000, 800_000 + spare, 100_000 - spare, 0]
  expect not outcome.is_approximate
}

test "a cost that's passed on little by little keeps to priority order" {
  (means, parent_bears): (Amount, Money) = each(
    (100_050, 100_000),
    (100_000.01, 100_000),
    (100_100, 100_000),
    (100_030, 99_990),
    (107_000, 94_000),
  )

  var case = case_of(1_000_000, [
    company("Sub", 90, means: 0),
    company("Shop", 10),
    company("Parent", 0, means: means),
    company("Excess", 0),
    company("Insurer", 0),
  ])

  add_insured_circle(edit case, "Sub", retention: 100_000)
  promise(edit case, "Excess", covers: "Parent", retention: 150_000)
  promise(edit case, "Parent", covers: "Shop")
  outcome = divide(case)
  expect costs(outcome) == [0, 0, parent_bears, 50_000, 950_000 - parent_bears]
  expect not outcome.is_approximate
}

// Under priority 6, half of each of Holding's and Shop's costs goes ahead of the floor. That meets
// Guarantor's retention, and the same turn sends it both of the other halves.
test "a company's own cost doesn't wait because another's has passed through it" {
  var case = case_of(1_000_000, [
    company("Sub", 60, means: 0),
    company("Parent", 0, means: 150_000),
    company("Holding", 20, means: 200_000),
    company("Shop", 20),
    company("Guarantor", 0),
    company("Insurer", 0),
  ])

  add_insured_circle(edit case, "Sub", retention: 100_000)
  promise(edit case, "Holding", covers: "Shop")
  promise(edit case, "Guarantor", covers: "Parent", retention: 300_000)
  promise(edit case, "Parent", covers: "Holding")
  expect costs(divide(case)) == [0, 100_000, 0, 0, 200_000, 700_000]
}

test "no indemnity carries a cost twice" {
  damages: Amount = each(100, money.max_amount)
  var case = case_of(damages, [
    company("Shop", 100, means: 0),
    company("Sub", 0, means: 0),
    company("Parent", 0),
    company("Insurer", 0),
  ])

  promise(edit case, "Sub", covers: "Shop")
  promise(edit case, "Parent", covers: "Sub", cap: case.damages)
  promise(edit case, "Shop", covers: "Parent")
  promise(edit case, "Insurer", covers: "Sub", retention: case.damages)
  expect costs(divide(case)) == [0, 0, case.damages, 0]
  expect divide(case).indemnities[0].paid == case.damages
}

test "the README's example of the library" {
  case = Case {
    damages: 100,
    rules: Rules { liability: :several, settlement_credit: :fault_share },
    companies: [Company { name: "A", fault: 60, means: 20 }, Company { name: "B", fault: 40 }],
  }

  outcome = divide(case)
  expect outcome.accounts[0].total_cost == 20 and outcome.uncollected_damages == 40
}
