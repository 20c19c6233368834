import ./cases { AppliesTo, Liability, Rules, SettlementCredit }
import ./money { Amount }

fn company(name: Name, fault: Fault, means: Amount? = none) -> Company {
  Company { name, fault, means }
}

fn settler(name: Name, fault: Fault, settlement: Amount) -> Company {
  Company { name, fault, settlement }
}

// A case with damages of 100, so that each company's share is its percentage.
fn case_of(
  companies: List<Company>,
  liability: Liability = :joint_and_several,
  credit: SettlementCredit = :dollar_for_dollar,
) -> Case {
  Case { damages: 100, rules: Rules { liability, settlement_credit: credit }, companies }
}

// Adds an indemnity whose priority is below those that the case already has.
fn Case.promise(
  edit self,
  indemnitor: Name,
  covers: Name,
  cap: Amount? = none,
  applies_to: AppliesTo = :both,
  retention: Amount = 0,
) {
  priority = @indemnities.size + 1
  @indemnities.push(Indemnity { indemnitor, covers, priority, cap, applies_to, retention })
}

fn Outcome.indemnities_paid(self) -> List<Money> { @indemnities.map(indemnity => indemnity.paid) }
fn Outcome.despite(self) -> List<Money> { @indemnities.map(each => each.paid_despite_set_off) }
fn Outcome.to_claimant(self) -> List<Money> { @accounts.map(account => account.to_claimant) }

fn Outcome.to_counsel(self) -> List<Money> { @accounts.map(account => account.to_counsel) }
fn Outcome.credits(self) -> List<Money> { @accounts.map(account => account.settlement_credit) }
fn Outcome.costs(self) -> List<Money> { @accounts.map(account => account.total_cost) }

// Each pair is for the damages, and then for the defense costs.
fn Outcome.costs_by_bill(self) -> List<(Money, Money)> {
  @accounts.map(account => (account.damages_cost, account.defense_cost))
}

fn Outcome.paid_by_bill(self) -> List<(Money, Money)> {
  @indemnities.map(each => (each.paid_for_damages, each.paid_for_defense))
}

test "damages follow fault, and the odd cent isn't lost" {
  case = case_of([company("A", 33.3333), company("B", 33.3334), company("C", 33.3333)])
  expect divide(case).to_claimant() == [33.33, 33.34, 33.33]
}

test "a company that pays nothing has no payment" {
  outcome = divide(case_of([company("A", 0), company("B", 100)]))
  expect outcome.payments == [Payment { from: "B", to: :claimant, amount: 100 }]
}

test "a case that doesn't fit together is refused" {
  expect divide(case_of([company("A", 60)])) fails :faults_total(60)
}

test "a shortfall goes to the others by fault" {
  outcome = divide(case_of([company("A", 60, means: 20), company("B", 30), company("C", 10)]))
  expect outcome.to_claimant() == [20, 60, 20] and outcome.uncollected_damages == 0
}

test "a shortfall that exhausts a second company moves on again" {
  case = case_of([company("A", 60, means: 20), company("B", 30, means: 45), company("C", 10)])
  expect divide(case).to_claimant() == [20, 45, 35]
}

test "what nobody at fault can pay is uncollected" {
  case = case_of([company("A", 60, means: 20), company("B", 40, means: 45), company("C", 0)])
  expect divide(case).to_claimant() == [20, 45, 0] and divide(case).uncollected_damages == 35
}

test "under several liability, the claimant bears a shortfall" {
  outcome = divide(case_of([company("A", 60, means: 20), company("B", 40)], :several))
  expect outcome.to_claimant() == [20, 40] and outcome.uncollected_damages == 40
}

test "a company that's exactly at the threshold is jointly liable" {
  companies: List<Company> = [company("A", 30, means: 0), company("B", 50), company("C", 20)]
  expect divide(case_of(companies, :joint_from_fault(50))).to_claimant() == [0, 80, 20]
  expect divide(case_of(companies, :joint_from_fault(50.0001))).to_claimant() == [0, 50, 20]
}

test "dollar for dollar, the others make up a low settlement and gain from a high one" {
  low = divide(case_of([settler("A", 60, 20), company("B", 30), company("C", 10)]))
  expect low.credits() == [20, 0, 0] and low.to_claimant() == [0, 60, 20]

  high = divide(case_of([settler("A", 60, 80), company("B", 30), company("C", 10)]))
  expect high.to_claimant() == [0, 15, 5] and high.costs() == [80, 15, 5]
}

test "by fault share, a settlement's size doesn't matter to the others" {
  case = case_of([settler("A", 60, each(0, 20, 500)), company("B", 40)], credit: :fault_share)
  expect divide(case).credits() == [60, 0] and divide(case).to_claimant() == [0, 40]
}

test "a severally liable company doesn't make up a low settlement" {
  outcome = divide(case_of([settler("A", 60, 20), company("B", 40)], :several))
  expect outcome.to_claimant() == [0, 40] and outcome.uncollected_damages == 40
}

test "credits stop at the damages" {
  outcome = divide(case_of([settler("A", 50, 150), settler("B", 30, 50), company("C", 20)]))
  expect outcome.credits() == [75, 25, 0] and outcome.payments.is_empty()
}

test "a settler takes no part of a shortfall" {
  outcome = divide(case_of([settler("A", 60, 10), company("B", 40, means: 5)]))
  expect outcome.to_claimant() == [0, 5] and outcome.uncollected_damages == 85
}

test "defense costs are shared by those at fault who haven't settled, unless the case says" {
  var case = case_of([settler("A", 60, 60), company("B", 30), company("C", 10), company("D", 0)])
  case.defense_costs = 12
  expect divide(case).to_counsel() == [0, 9, 3, 0] and divide(case).total == 112

  case.rules.defense_split = :equally
  expect divide(case).to_counsel() == [0, 6, 6, 0]

  case.companies[0].shares_defense_costs = true
  case.companies[1].shares_defense_costs = false
  case.companies[3].shares_defense_costs = true
  expect divide(case).to_counsel() == [4, 0, 4, 4]
}

test "the claimant is paid before counsel, whose shortfall follows the same rule" {
  var case = case_of([company("A", 50, means: 52), company("B", 50)])
  case.defense_costs = 20
  expect divide(case).to_claimant() == [50, 50] and divide(case).to_counsel() == [2, 18]

  case.rules.liability = :several
  expect divide(case).to_counsel() == [2, 10] and divide(case).uncollected_defense_costs == 8
}

test "an indemnity repays a settlement and defense costs, up to its cap" {
  var case =
    case_of([Company { ..settler("A", 40, 40), shares_defense_costs: true }, company("B", 60)])
  case.defense_costs = 10
  case.promise("B", covers: "A")
  expect divide(case).costs() == [0, 110]
  expect divide(case).payments.last() == Payment { from: "B", to: :company("A"), amount: 44 }

  case.indemnities[0].cap = 15
  expect divide(case).costs() == [29, 81]
}

test "an indemnity has to name the case's companies" {
  var case = case_of([company("A", 100)])
  case.promise("A", covers: "Z")
  expect divide(case) fails :unknown_company("Z")
}

test "a second indemnity takes over where the first one's cap or means end" {
  var case =
    case_of([company("A", 100), company("X", 0), company("Y", 0, means: 20), company("Z", 0)])
  case.promise("X", covers: "A", cap: 30)
  case.promise("Y", covers: "A")
  case.promise("Z", covers: "A")
  expect divide(case).costs() == [0, 30, 20, 50]
}

test "an indemnitor's means go to the lowest priority number, and then to the first listed" {
  var case = case_of([company("A", 50), company("B", 50), company("X", 0, means: 60)])
  case.promise("X", covers: "A")
  case.promise("X", covers: "B")
  case.indemnities[0].priority = 3
  expect divide(case).costs() == [40, 0, 60]

  case.indemnities[0].priority = 2
  expect divide(case).costs() == [0, 40, 60]
}

test "a bill passes along a chain, whatever its order and the means of those in between" {
  var case =
    case_of([company("A", 100), company("X", 0, each<Amount?>(none, 0, 0.01)), company("Y", 0)])
  case.damages = 1_000_000_000_000
  case.promise("X", covers: "A")
  case.promise("Y", covers: "X")
  case.indemnities[0].priority = each(1, 3)
  expect divide(case).costs() == [0, 0, case.damages]
}

test "a bill that's passed on keeps its place ahead of a lower priority" {
  var case =
    case_of([company("A", 50), company("B", 50), company("X", 0), company("Y", 0, means: 60)])
  case.promise("X", covers: "A")
  case.promise("Y", covers: "X")
  case.promise("Y", covers: "B")
  expect divide(case).indemnities_paid() == [50, 50, 10]
}

test "a bill that's passed on twice keeps its place too" {
  var case =
    case_of([company("A", 100), company("X", 0), company("Y", 0), company("Z", 0, means: 30)])
  case.promise("Z", covers: "Y")
  case.promise("Y", covers: "X", cap: 20)
  case.promise("Z", covers: "X")
  case.promise("X", covers: "A")
  expect divide(case).indemnities_paid() == [20, 20, 10, 100]
}

test "a bill that's passed on doesn't jump ahead of a higher priority" {
  var case = case_of([
    company("A", 40),
    company("B", 10, means: 10),
    company("X", 50, means: 50),
    company("Y", 0, means: 30),
  ])

  case.promise("X", covers: "B", cap: 10)
  case.promise("B", covers: "A")
  case.promise("X", covers: "A")
  case.promise("X", covers: "B")
  case.promise("Y", covers: "X")
  expect divide(case).indemnities_paid() == [10, 10, 20, 0, 30]
}

fn ever_richer_line(length: Int) -> Case {
  var case = case_of([company("C0", 100)])
  case.damages = 1_000_000_000_000
  for i in 1..length {
    case.companies.push(company("C{i}", 0, means: Amount(2.pow(i - 1))))
    case.promise("C{i}", covers: "C{i - 1}")
  }

  case
}

test "a long line of ever richer indemnitors is settled" {
  case = ever_richer_line(40)

  // Between them they can't cover the whole bill, so each pays all that it has.
  costs = divide(case).costs()
  expect costs[1..] == case.companies[1..].filter_map(company => company.means)
  expect costs[0] == case.damages - costs[1..].sum()
}

test "a long list of indemnities alone doesn't bend the order" {
  var case = case_of([company("A", 100), company("X", 0), company("Y", 0)])
  for _ in 0..1_100 { case.promise("Y", covers: "X", cap: 0.01) }
  case.promise("X", covers: "A")
  outcome = divide(case)
  expect outcome.costs() == [0, 89, 11] and not outcome.is_approximate
}

test "a line of a dozen ever richer indemnitors is approximate, in either bill" {
  length = each(11, 12)
  var case = ever_richer_line(length)
  if each(false, true) { swap(edit case.damages, edit case.defense_costs) }
  expect divide(case).is_approximate == (length == 12)
}

test "nobody is repaid with money that the claimant is owed" {
  var case = case_of([settler("A", 50, 20), company("B", 50, means: 70)])
  case.promise("B", covers: "A")
  expect divide(case).to_claimant() == [0, 70] and divide(case).indemnities_paid() == [0]
}

test "a circle with no caps is reported, and leaves everyone with their own bill" {
  var case = case_of([company("A", 50), company("B", 30), company("C", 20)])
  case.promise("A", covers: "B")
  case.promise("B", covers: "C")
  case.promise("C", covers: "A")
  outcome = divide(case)
  expect outcome.circles == [Circle { companies: ["A", "B", "C"], set_off: none }]
  expect outcome.costs() == [50, 30, 20] and outcome.indemnities.all(each => each.is_circular)
}

test "what's left of a circle's larger cap still applies" {
  var case = case_of([company("A", 50), company("B", 50)])
  case.promise("A", covers: "B", cap: 10)
  case.promise("B", covers: "A", cap: 35)
  expect divide(case).circles == [Circle { companies: ["A", "B"], set_off: 10 }]
  expect divide(case).costs() == [25, 75]
}

test "a share that an indemnitor covers doesn't fall on the others" {
  var case = case_of([company("A", 60, means: 10), company("B", 40), company("Parent", 0)])
  case.promise("Parent", covers: "A", cap: 35)
  expect divide(case).to_claimant() == [45, 55, 0] and divide(case).costs() == [10, 55, 35]

  case.indemnities[0].cap = none
  expect divide(case).to_claimant() == [60, 40, 0] and divide(case).costs() == [0, 40, 60]
}

test "an indemnity covers a company's part of a shortfall too" {
  var case = case_of([company("A", 60, means: 0), company("B", 40, means: 0), company("X", 0)])
  case.promise("X", covers: "B", cap: 90)
  expect divide(case).to_claimant() == [0, 90, 0] and divide(case).uncollected_damages == 10
}

test "an indemnitor pays its own share before anyone else's" {
  var case = case_of([company("A", 50, means: 0), company("B", 50, means: 60)], :several)
  case.promise("B", covers: "A")
  expect divide(case).to_claimant() == [10, 50]
}

test "an indemnity that pays the claimant goes ahead of one that only repays a company" {
  var case = case_of([company("A", 50), company("B", 50, means: 0), company("X", 0, means: 60)])
  case.promise("X", covers: "A")
  case.promise("X", covers: "B")
  expect divide(case).indemnities_paid() == [10, 50]
}

test "companies that can't pay don't raise money by covering each other" {
  var case = case_of([company("A", 50, means: 0), company("B", 50, means: 5)])
  case.promise("A", covers: "B")
  case.promise("B", covers: "A")
  expect divide(case).to_claimant() == [0, 5] and divide(case).uncollected_damages == 95
}

test "a severally liable company keeps its gain from a high settlement when another can't pay" {
  case = case_of([settler("A", 60, 80), company("B", 20), company("C", 20, means: 0)], :several)
  expect divide(case).to_claimant() == [0, 10, 0] and divide(case).uncollected_damages == 10
}

test "a company keeps its first claim on an indemnitor, even if the claimant goes short" {
  var case = case_of(
    [
      company("A", 50, means: 0),
      company("B", 50, means: 0),
      company("X", 0, means: 50),
      company("Y", 0),
    ],
    :several,
  )
  case.promise("X", covers: "A")
  case.promise("X", covers: "B")
  case.promise("Y", covers: "A")
  expect divide(case).indemnities_paid() == [50, 0, 0] and divide(case).uncollected_damages == 50
}

test "a promise in return doesn't leave the claimant unpaid" {
  var case = case_of([company("Sub", 100, means: 0), company("Parent", 0)])
  case.damages = 1_000
  case.promise("Parent", covers: "Sub")
  expect divide(case).uncollected_damages == 0

  case.promise("Sub", covers: "Parent")
  outcome = divide(case)
  expect outcome.uncollected_damages == 0 and outcome.despite() == [1_000, 0]
  expect outcome.circles == [Circle { companies: ["Parent", "Sub"], set_off: none }]
  expect outcome.payments == [
    Payment { from: "Sub", to: :claimant, amount: 1_000 },
    Payment { from: "Parent", to: :company("Sub"), amount: 1_000 },
  ]
}

// Damages of 1,000. Parent comes after the given companies and covers Sub, which covers Parent.
fn with_parent(
  companies: List<Company>,
  cap: Amount? = none,
  cap_in_return: Amount? = none,
) -> Case {
  var case = case_of(companies + [company("Parent", 0)])
  case.damages = 1_000
  case.promise("Parent", covers: "Sub", cap: cap)
  case.promise("Sub", covers: "Parent", cap: cap_in_return)
  case
}

test "an indemnity's two parts are one payment, which stops at its cap" {
  var case = with_parent([company("Sub", 100, means: 600)], cap: 500, cap_in_return: 200)
  case.defense_costs = 250
  outcome = divide(case)
  expect outcome.circles == [Circle { companies: ["Parent", "Sub"], set_off: 200 }]
  expect outcome.payments == [
    Payment { from: "Sub", to: :claimant, amount: 1_000 },
    Payment { from: "Sub", to: :defense_counsel, amount: 100 },
    Payment { from: "Parent", to: :company("Sub"), amount: 500 },
  ]
  expect outcome.despite() == [200, 0] and outcome.uncollected_defense_costs == 150
  expect outcome.costs() == [600, 500]
}

test "what was set off is used before a share falls on the others" {
  outcome = divide(with_parent([company("Sub", 60, means: 100), company("Shop", 40)]))
  expect outcome.indemnities_paid() == [500, 0] and outcome.despite() == [500, 0]
  expect outcome.costs() == [100, 400, 500]
}

test "what was set off ranks below a lower priority that wasn't" {
  var case = with_parent([company("Sub", 100, means: 0), company("Insurer", 0)])
  case.promise("Insurer", covers: "Sub", cap: 700)
  outcome = divide(case)
  expect outcome.indemnities_paid() == [300, 0, 700] and outcome.despite() == [300, 0, 0]
  expect outcome.to_claimant() == [1_000, 0, 0]
}

test "an indemnitor's own cover repays what it pays despite a set-off" {
  var case = with_parent([company("Sub", 100, means: 400), company("Insurer", 0)])
  case.promise("Insurer", covers: "Parent", cap: 250)
  outcome = divide(case)
  expect outcome.indemnities_paid() == [600, 0, 250] and outcome.despite() == [600, 0, 0]
  expect outcome.costs() == [400, 250, 350]
}

test "parts that were set off form a chain, and repay nobody on it" {
  var case = case_of([company("A", 100, means: 0), company("B", 0, means: 300), company("C", 0)])
  case.damages = 1_000
  case.promise("B", covers: "A")
  case.promise("C", covers: "B")
  case.promise("A", covers: "C")
  outcome = divide(case)
  expect outcome.indemnities_paid() == [1_000, 700, 0] and outcome.despite() == [1_000, 700, 0]
  expect outcome.costs() == [0, 300, 700]
}

test "what was set off covers a company's part of a shortfall too" {
  companies: List<Company> = [company("Sub", 50, means: 500), company("Gone", 50, means: 0)]
  outcome = divide(with_parent(companies, cap: 300, cap_in_return: 300))
  expect outcome.indemnities_paid() == [300, 0] and outcome.despite() == [300, 0]
  expect outcome.to_claimant() == [800, 0, 0] and outcome.uncollected_damages == 200
}

test "what was set off stays a last resort, even if another company then goes short" {
  var case = with_parent([
    company("Sub", 50, means: 0),
    company("Shop", 50, means: 0),
    company("Insurer", 0, means: 500),
  ])

  case.rules.liability = :several
  case.promise("Insurer", covers: "Sub")
  case.promise("Insurer", covers: "Shop")
  expect divide(case).indemnities_paid() == [0, 0, 500, 0]
  expect divide(case).uncollected_damages == 500

  case.indemnities.retain(terms => terms.indemnitor != "Sub")
  expect divide(case).uncollected_damages == 0
}

test "a lower priority that pays a share goes first, even if the claimant would be paid anyway" {
  var case = case_of([
    company("A", 40),
    company("B", 40, means: 0),
    company("C", 20),
    company("X", 0, means: 40),
  ])

  case.promise("X", covers: "A")
  case.promise("X", covers: "B")
  expect divide(case).indemnities_paid() == [0, 40] and divide(case).costs() == [40, 0, 20, 40]
}

test "a lower priority that pays an own share goes ahead of one that pays a shortfall" {
  var case = case_of([
    company("A", 30, means: 0),
    company("B", 30, means: 0),
    company("C", 40, means: 0),
    company("X", 0, means: 60),
  ])

  case.promise("X", covers: "A")
  case.promise("X", covers: "B")
  expect divide(case).indemnities_paid() == [30, 30]
}

test "a settlement of zero is a release" {
  outcome = divide(case_of([settler("A", 60, 0), company("B", 40)]))
  expect outcome.to_claimant() == [0, 100]
}

test "a circle with nothing to set off is marked, but isn't listed" {
  var case = case_of([company("A", 50), company("B", 50)])
  case.promise("A", covers: "B", cap: 0)
  case.promise("B", covers: "A", cap: 35)
  outcome = divide(case)
  expect outcome.circles.is_empty() and outcome.indemnities.all(each => each.is_circular)
  expect outcome.costs() == [15, 85]
}

// A case with damages of 1,000.
fn with_defense(defense_costs: Amount, companies: List<Company>) -> Case {
  Case { ..case_of(companies), damages: 1_000, defense_costs }
}

test "the damages are repaid before counsel is paid" {
  var case = with_defense(200, [company("Maker", 50, means: 600), company("Shop", 50)])
  case.rules.liability = :several
  case.promise("Maker", covers: "Shop")
  outcome = divide(case)
  expect outcome.paid_by_bill() == [(100, 0)] and outcome.costs_by_bill() == [(600, 0), (400, 100)]
  expect outcome.to_counsel() == [0, 100] and outcome.uncollected_defense_costs == 100
}

test "cover for the damages frees a company's means for counsel, and no more" {
  var case = with_defense(500, [company("Sub", 100, means: 400), company("Insurer", 0)])
  case.promise("Insurer", covers: "Sub", applies_to: :damages)
  outcome = divide(case)
  expect outcome.paid_by_bill() == [(1_000, 0)] and outcome.uncollected_defense_costs == 100
  expect outcome.costs_by_bill() == [(0, 400), (1_000, 0)]
}

test "a cost stays damages or defense costs along a whole chain" {
  var case =
    with_defense(200, [company("Shop", 100), company("Maker", 0, means: 0), company("Insurer", 0)])
  case.promise("Maker", covers: "Shop")
  case.promise("Insurer", covers: "Maker", applies_to: :defense_costs)
  expect divide(case).paid_by_bill() == [(0, 200), (0, 200)]
  expect divide(case).costs_by_bill() == [(1_000, 0), (0, 0), (0, 200)]
}

test "promises for different bills make no circle" {
  var case = with_defense(200, [company("Maker", 60), company("Shop", 40)])
  case.promise("Maker", covers: "Shop", applies_to: :damages)
  case.promise("Shop", covers: "Maker", applies_to: :defense_costs)
  outcome = divide(case)
  expect outcome.circles.is_empty() and not outcome.indemnities.any(each => each.is_circular)
  expect outcome.paid_by_bill() == [(400, 0), (0, 120)]
  expect outcome.costs_by_bill() == [(1_000, 0), (0, 200)]

  case.indemnities[0].applies_to = :both
  expect divide(case) fails :restricted_on_circle("Shop", "Maker")
}

test "a policy pays damages above its retention, and defense costs outside its limit" {
  var case = with_defense(300, [company("Maker", 100), company("Insurer", 0)])
  case.promise("Insurer", covers: "Maker", cap: 800, applies_to: :damages, retention: 250)
  case.promise("Insurer", covers: "Maker", applies_to: :defense_costs)
  expect divide(case).paid_by_bill() == [(750, 0), (0, 300)]
  expect divide(case).costs_by_bill() == [(250, 0), (750, 300)]

  case.damages = 2_000
  expect divide(case).paid_by_bill() == [(800, 0), (0, 300)]
  expect divide(case).costs_by_bill() == [(1_200, 0), (800, 300)]
}

test "an excess layer doesn't drop down when the primary can't pay" {
  var case = with_defense(0, [
    company("Maker", 100),
    company("Primary", 0, means: 200),
    company("Excess", 0),
  ])
  case.promise("Primary", covers: "Maker", cap: 500, retention: 100)
  case.promise("Excess", covers: "Maker", retention: 600)
  expect divide(case).indemnities_paid() == [200, 400] and divide(case).costs() == [400, 200, 400]
}

test "a settlement and defense costs count toward the same retention" {
  shop = Company { ..settler("Shop", 20, 150), shares_defense_costs: true }
  var case = with_defense(500, [shop, company("Maker", 80), company("Insurer", 0)])
  case.promise("Insurer", covers: "Shop", retention: 180)
  outcome = divide(case)
  expect outcome.to_counsel() == [100, 400, 0] and outcome.paid_by_bill() == [(0, 70)]
  expect outcome.costs_by_bill() == [(150, 30), (850, 400), (0, 70)]
  expect outcome.indemnities[0].retention_unmet == 0
}

test "a retention has to be paid, and the higher priority takes over once it is" {
  var case = with_defense(0, [company("Sub", 100, means: 40), company("Insurer", 0)])
  case.promise("Insurer", covers: "Sub", retention: 100)
  outcome = divide(case)
  expect outcome.to_claimant() == [40, 0] and outcome.uncollected_damages == 960
  expect outcome.indemnities[0].retention_unmet == 60

  case.companies.push(company("Parent", 0))
  case.promise("Parent", covers: "Sub")
  expect divide(case).uncollected_damages == 0 and divide(case).costs() == [0, 900, 100]

  case.promise("Sub", covers: "Parent")
  expect divide(case).costs() == [40, 900, 60] and divide(case).despite() == [0, 60, 0]
}

test "a repayment that passes through a company reaches its retention too" {
  middle = company("X", 0, each<Amount?>(none, 0, 0.01, 100))
  var case = case_of([company("A", 100), middle, company("Insurer", 0), company("Parent", 0)])
  case.damages = 1_000_000_000_000
  case.promise("X", covers: "A")
  case.promise("Insurer", covers: "X", retention: 100)
  case.promise("Parent", covers: "X")
  case.indemnities[0].priority = each(1, 4)
  expect divide(case).costs() == [0, 0, case.damages - 100, 100]
}

test "a company that has paid just its retention passes the rest on, and isn't repaid" {
  var case =
    with_defense(0, [company("A", 100), company("X", 0, means: 100), company("Insurer", 0)])
  case.promise("X", covers: "A")
  case.promise("Insurer", covers: "X", retention: 100)
  case.indemnities[0].priority = each(1, 3)
  expect divide(case).costs() == [0, 100, 900]
}

test "each retention is measured against the whole outlay, whoever has repaid it" {
  var case = with_defense(0, [company("A", 100), company("X", 0), company("Y", 0)])
  case.promise("X", covers: "A", retention: 600)
  case.promise("Y", covers: "A", retention: 600)
  expect divide(case).costs() == [200, 400, 400]
}

test "a circular indemnity can't have a retention, and the first by priority is named" {
  var case = with_parent([company("Sub", 100)], cap: 0)
  for edit terms in case.indemnities { terms.retention = 0.01 }
  expect divide(case) fails :restricted_on_circle("Parent", "Sub")

  case.indemnities[0].priority = 3
  expect divide(case) fails :restricted_on_circle("Sub", "Parent")
}

// Parent pays 100 despite a set-off, which meets the retention of Sub's insurer.
fn with_insured_sub(companies: List<Company>) -> Case {
  var case = with_defense(0, companies + [company("Insurer", 0)])
  case.promise("Insurer", covers: "Sub", retention: 100)
  case.promise("Parent", covers: "Sub", cap: 100)
  case.promise("Sub", covers: "Parent")
  case
}

test "what was paid despite a set-off doesn't come back to an insurer" {
  var case = with_insured_sub([company("Sub", 100, means: 0), company("Parent", 0)])
  expect divide(case).indemnities_paid() == [900, 100, 0] and divide(case).costs() == [0, 100, 900]

  case.damages = 100
  expect divide(case).indemnities_paid() == [0, 100, 0]
}

test "a company is repaid around a circle, down to what was paid despite the set-off" {
  outcome = divide(with_insured_sub([company("Sub", 50, means: 0), company("Parent", 50)]))
  expect outcome.indemnities_paid() == [900, 100, 500] and outcome.costs() == [0, 100, 900]
}

test "money that was paid despite a set-off counts along the rest of its chain" {
  var case = with_defense(0, [
    company("A", 100, means: 0),
    company("B", 0, means: 0),
    company("C", 0),
    company("Insurer", 0),
  ])

  case.promise("Insurer", covers: "A", retention: 300)
  case.promise("B", covers: "A")
  case.promise("C", covers: "B", cap: 300)
  case.promise("A", covers: "C")
  expect divide(case).indemnities_paid() == [700, 300, 300, 0]
  expect divide(case).costs() == [0, 0, 300, 700]
}

test "damages that were paid despite a set-off hold back no defense costs" {
  var case = with_insured_sub([company("Sub", 50, means: 0), company("Parent", 50)])
  case.defense_costs = 80
  expect divide(case).costs_by_bill() == [(0, 0), (100, 0), (900, 80)]
}

test "a repayment is only held back if it passes through a circular indemnity" {
  var case = with_insured_sub([
    company("Sub", 70, means: 0),
    company("Parent", 0, means: 100),
    company("Shop", 30),
  ])

  case.promise("Parent", covers: "Shop")
  expect divide(case).costs() == [0, 100, 100, 800]

  case.promise("Sub", covers: "Shop")
  expect divide(case).costs() == [0, 100, 0, 900]
}

// Parent can repay Shop a cent, and then be repaid it, again and again.
test "a company with a cent above what's held back passes a large cost on, in good time" {
  held: Amount = each(1, 1_000_000_000_000)
  var case = with_insured_sub([
    company("Sub", 50, means: 0),
    company("Parent", 0, means: held + 0.01),
    company("Shop", 50),
  ])

  case.damages = 2 * held
  case.indemnities[0].retention = held
  case.indemnities[1].cap = held
  case.promise("Parent", covers: "Shop")
  case.indemnities[3].priority = each(0, 4)
  expect divide(case).costs() == [0, held, 0, held]
}

// Parent pays 100,000 despite a set-off, which meets the retention of Sub's insurer.
fn with_three_promises(damages: Amount, companies: List<Company>) -> Case {
  var case = Case { ..case_of(companies + [company("Insurer", 0)]), damages }
  case.promise("Insurer", covers: "Sub", retention: 100_000)
  case.promise("Parent", covers: "Sub", cap: 100_000)
  case.promise("Sub", covers: "Parent")
  case
}

test "a repayment is held back, however little a company on another chain has to spare" {
  (means, carrier_bears): (Amount, Money) =
    each((100_100, 0), (100_000.01, 0), (100_300, 0), (100_000, 100_000))
  var case = with_three_promises(2_500_000, [
    company("Sub", 78, means: 0),
    company("Parent", 0, means: 100_000),
    company("Maker", 8, means: 200_000),
    company("Shop", 4),
    company("Agent", 4, means: means),
    company("Carrier", 6),
  ])

  case.promise("Parent", covers: "Maker", retention: 200_000)
  case.promise("Maker", covers: "Shop")
  case.promise("Parent", covers: "Agent")
  case.promise("Agent", covers: "Carrier")
  outcome = divide(case)
  expect outcome.costs()
    == [0, 100_000, 200_000, 100_000, 100_000, carrier_bears, 2_000_000 - carrier_bears]
  expect outcome.indemnities_paid()[3..5] == [0, 0] and not outcome.is_approximate
}

test "a guarantor pays all that a company with little to spare can't pass on in that turn" {
  spare: Amount = each(100, 0.01, 201)
  var case = case_of([
    company("Sub", 60, means: 0),
    company("Parent", 0, means: 100_000),
    company("Holding", 20, means: 100_000 + spare),
    company("Insurer", 0),
    company("Guarantor", 0),
    company("Shop", 20),
  ])

  case.damages = 1_000_000
  case.promise("Insurer", covers: "Sub", retention: 100_000)
  case.promise("Parent", covers: "Sub", cap: 100_000)
  case.promise("Holding", covers: "Parent")
  case.promise("Sub", covers: "Holding")
  case.promise("Guarantor", covers: "Parent")
  case.promise("Parent", covers: "Shop")
  outcome = divide(case)
  expect outcome.costs() == [0, 0, 100_000, 800_000 + spare, 100_000 - spare, 0]
  expect not outcome.is_approximate
}

test "a cost that's passed on little by little keeps to priority order" {
  (means, parent_bears): (Amount, Money) = each(
    (100_050, 100_000),
    (100_000.01, 100_000),
    (100_100, 100_000),
    (100_030, 99_990),
    (107_000, 94_000),
  )

  var case = with_three_promises(1_000_000, [
    company("Sub", 90, means: 0),
    company("Shop", 10),
    company("Parent", 0, means: means),
    company("Excess", 0),
  ])

  case.promise("Excess", covers: "Parent", retention: 150_000)
  case.promise("Parent", covers: "Shop")
  outcome = divide(case)
  expect outcome.costs() == [0, 0, parent_bears, 50_000, 950_000 - parent_bears]
  expect not outcome.is_approximate
}

// Under priority 6, half of each of Holding's and Shop's costs goes ahead of the floor. That meets
// Guarantor's retention, and the same turn sends it both of the other halves.
test "a company's own cost doesn't wait because another's has passed through it" {
  var case = with_three_promises(1_000_000, [
    company("Sub", 60, means: 0),
    company("Parent", 0, means: 150_000),
    company("Holding", 20, means: 200_000),
    company("Shop", 20),
    company("Guarantor", 0),
  ])

  case.promise("Holding", covers: "Shop")
  case.promise("Guarantor", covers: "Parent", retention: 300_000)
  case.promise("Parent", covers: "Holding")
  expect divide(case).costs() == [0, 100_000, 0, 0, 200_000, 700_000]
}

test "no indemnity carries a cost twice" {
  var case = case_of([
    company("Shop", 100, means: 0),
    company("Sub", 0, means: 0),
    company("Parent", 0),
    company("Insurer", 0),
  ])

  case.damages = each(100, money.max_amount)
  case.promise("Sub", covers: "Shop")
  case.promise("Parent", covers: "Sub", cap: case.damages)
  case.promise("Shop", covers: "Parent")
  case.promise("Insurer", covers: "Sub", retention: case.damages)
  expect divide(case).costs() == [0, 0, case.damages, 0]
  expect divide(case).indemnities[0].paid == case.damages
}

// A case with damages of 1,000.
fn with_claimant(claimant_fault: Fault, companies: List<Company>) -> Case {
  Case { ..case_of(companies), damages: 1_000, claimant_fault }
}

test "the claimant bears its share of the damages, and none of the defense costs" {
  var case = with_claimant(20, [company("Maker", 50), company("Shop", 30)])
  case.defense_costs = 400
  outcome = divide(case)
  expect outcome.claimant_share == 200 and outcome.total == 1_200
  expect outcome.to_claimant() == [500, 300] and outcome.to_counsel() == [250, 150]
  expect outcome.uncollected_damages == 0 and outcome.uncollected_defense_costs == 0
}

test "the claimant's share takes no part of a shortfall" {
  var case = with_claimant(20, [company("Maker", 50, means: 100), company("Shop", 30)])
  joint = divide(case)
  expect joint.to_claimant() == [100, 700] and joint.uncollected_damages == 0

  case.rules.liability = :several
  several = divide(case)
  expect several.to_claimant() == [100, 300] and several.uncollected_damages == 400
  expect joint.total == several.total == 800
}

test "the threshold for joint liability goes by the percentages as entered" {
  var case = with_claimant(20, [company("Maker", 45), company("Shop", 35, means: 0)])
  case.rules.liability = :joint_from_fault(50)
  expect divide(case).to_claimant() == [450, 0] and divide(case).uncollected_damages == 350
}

test "a settlement is credited against what the claimant's share leaves" {
  var case = with_claimant(20, [company("Maker", 50), settler("Shop", 30, 100)])
  expect divide(case).credits() == [0, 100] and divide(case).to_claimant() == [700, 0]

  case.rules.settlement_credit = :fault_share
  expect divide(case).credits() == [0, 300] and divide(case).to_claimant() == [500, 0]
}

test "credits stop at what the claimant's share leaves" {
  outcome = divide(with_claimant(20, [company("Maker", 50), settler("Shop", 30, 900)]))
  expect outcome.credits() == [0, 800] and outcome.costs() == [0, 900]
  expect outcome.claimant_share == 200 and outcome.total == 800
}

test "for an odd cent, the claimant counts as listed last" {
  tied = divide(Case { ..with_claimant(50, [company("Maker", 50)]), damages: 1_000.01 })
  expect tied.claimant_share == 500 and tied.to_claimant() == [500.01]

  ahead = divide(Case { ..with_claimant(60, [company("Maker", 40)]), damages: 1_000.01 })
  expect ahead.claimant_share == 600.01 and ahead.to_claimant() == [400]
}

test "the claimant's fault counts toward the 100%" {
  expect divide(with_claimant(10, [company("Maker", 100)])) fails :faults_total(110)
}

test "no level of fault bars the claim" {
  expect divide(with_claimant(99.999, [company("Maker", 0.001)])).to_claimant() == [0.01]
}

test "if the claimant has all the fault, defense costs still need someone to share them" {
  var case = with_claimant(100, [company("Maker", 0)])
  expect divide(case).claimant_share == 1_000 and divide(case).total == 0

  case.defense_costs = 400
  case.companies[0].shares_defense_costs = true
  expect divide(case) fails :nobody_shares_defense_costs

  case.rules.defense_split = :equally
  expect divide(case).costs() == [400]
}

test "the README's example of the library" {
  case = Case {
    damages: 100,
    rules: Rules { liability: :several, settlement_credit: :fault_share },
    companies: [Company { name: "A", fault: 60, means: 20 }, Company { name: "B", fault: 40 }],
  }

  outcome = divide(case)
  expect outcome.accounts[0].total_cost == 20 and outcome.uncollected_damages == 40
}
