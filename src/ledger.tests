import random
import ../cases { Case }
import ./cover { Cover }
import ./samples
import ./shares

test "a company pays until its means run out" {
  var ledger = Ledger([Purse { limit: 50, cost: 0 }, Purse { limit: 50, cost: 0 }], [])
  expect ledger.pay([30, 10]) == [0, 0]
  expect ledger.pay([30, 10]) == [10, 0]
  expect ledger.purses.map(purse => purse.cost) == [50, 20]
}

// Company 1 repays 100 to company 0, and passes that on. Company 3 has only 30, which should go
// first through company 2, and only then straight to company 1.
const fork: List<Link> = [
  Link { covered: 2, indemnitor: 3, cap: 100 },
  Link { covered: 1, indemnitor: 2, cap: 20 },
  Link { covered: 1, indemnitor: 3, cap: 100 },
  Link { covered: 0, indemnitor: 1, cap: 100 },
]

// Each of these takes a turn to repay company 1 a cent.
fn one_cent_links(count: Size) -> List<Link> {
  List.filled(count, Link { covered: 1, indemnitor: 4, cap: 0.01 })
}

// What the fork's links pay, when these come ahead of them.
fn repaid_at_the_fork(ahead: List<Link>, has_extra_turns: Bool) -> (List<Money>, Order) {
  purses: List<Purse> = [
    Purse { limit: 200, cost: 200 },
    Purse { limit: 200, cost: 0 },
    Purse { limit: 200, cost: 0 },
    Purse { limit: 30, cost: 0 },
    Purse { limit: 200, cost: 0 },
  ]

  var ledger = Ledger(purses, ahead + fork)
  order = if has_extra_turns {
    ledger.repay()
  } else {
    ledger.repay_within(TurnLimit(per_link: turns_per_link, extra: 0))
  }

  (ledger.links[ahead.size..].map(link => link.paid), order)
}

test "with no extra turns, a new cost waits for the end of a pass only after 1,000 turns" {
  expect repaid_at_the_fork(one_cent_links(997), has_extra_turns: false)
    == ([20, 20, 10, 100], :exact)

  // The fork takes three turns. Here the last two are passes, which turn out to change nothing.
  expect repaid_at_the_fork(one_cent_links(999), has_extra_turns: false)
    == ([20, 20, 10, 100], :approximate)
  expect repaid_at_the_fork(one_cent_links(1_000), has_extra_turns: false)
    == ([0, 20, 30, 100], :approximate)
}

test "with a bill's extra turns, a new cost doesn't wait after 1,000 turns" {
  expect repaid_at_the_fork(one_cent_links(1_000), has_extra_turns: true)
    == ([20, 20, 10, 100], :exact)
}

test "the turns that one indemnity leads to don't count against the next" {
  ahead = one_cent_links(1_000) + [Link { covered: 0, indemnitor: 1, cap: 10 }]
  expect repaid_at_the_fork(ahead, has_extra_turns: false) == ([20, 20, 10, 100], :exact)
}

type Company = Int where 0 <= it < 6

// With no circles, since a link always leads to a later company.
test "passes never let a lower priority in early" (
  amounts: [(u8, u8); 7],
  promises: List<(Company, Company, u8)>,
) {
  purses = amounts.map(((cost, spare)) => {
    Purse { limit: Money(cost) + Money(spare), cost: Money(cost) }
  })

  links = promises.map(((a, b, cap)) => {
    Link { covered: min(a, b), indemnitor: max(a, b) + 1, cap: Money(cap) }
  })

  var all = Ledger(purses, links), first_half = Ledger(purses, links[..links.size / 2])
  _ = all.repay_within(TurnLimit(per_link: 0, extra: 0))
  _ = first_half.repay_within(TurnLimit(per_link: 0, extra: 0))
  for i, link in first_half.links { expect all.links[i].paid >= link.paid }
}

// The ledger once the damages have been collected. The indemnities have to apply to them.
fn before_repayments(case: Case) -> Ledger {
  funds = Cover.of(case).funds
  var ledger = Ledger(funds.purses, funds.standing, funds.set_off)
  _ = shares.judgment(case).bill.collect(edit ledger)
  ledger
}

// This is priority order itself, however long it takes. model.tests checks the turns.
fn repaid_turn_by_turn(take ledger: Ledger) -> Ledger {
  loop {
    var costs = ledger.purses.map(purse => purse.cost)
    if ledger.take_turn(edit costs, :to_be_repaid, :single_turn) is none { return ledger }
  }
}

// The amounts are large enough that a cost often takes thousands of turns to pass on.
test "however little a company has to spare, repayments keep to priority order" (seed: u64) {
  var rng = random.new(seed)
  for _ in 0..10 {
    var ledger = before_repayments(samples.case_with_little_to_spare(edit rng, 6))
    expected = repaid_turn_by_turn(ledger)
    expect ledger.repay() == :exact and ledger == expected
  }
}

test "however soon the passes begin, an order that's called exact is" (seed: u64) {
  var rng = random.new(seed)
  for _ in 0..20 {
    var ledger = before_repayments(samples.case_with_little_to_spare(edit rng, 0.05))
    expected = repaid_turn_by_turn(ledger)
    order = ledger.repay_within(TurnLimit(per_link: rng.below(4), extra: rng.below(4)))
    expect ledger == expected or order == :approximate
  }
}

// No round is skipped here, so this would never end if companies didn't relay.
test "passes settle large held-back costs, in good time" (seed: u64) {
  var rng = random.new(seed)
  for _ in 0..10 {
    var ledger = before_repayments(samples.case_with_little_to_spare(edit rng, 1_000_000_000_000))
    _ = ledger.repay_within(TurnLimit(per_link: 0, extra: 0))
    expect repaid_turn_by_turn(ledger) == ledger
  }
}
