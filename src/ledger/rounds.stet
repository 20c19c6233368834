// Skips rounds of repayments that would only repeat the last one. A company with little to spare
// above a floor can pay that little and be repaid it, round after round.
//
// Who pays whom in a turn, and how much, depends only on some gaps: from each company's cost to
// nothing, to its limit and to each floor, and from what each link has paid to its cap and to the
// outlay above its retention. So a round comes again as long as each gap is either back where the
// round found it, or too wide for the round to close.
part of ledger

// The ledger at the end of a turn. The repayments since then are a round.
data Mark {
  open: Size,         // how many links were open to the turn
  paid: List<Money>,  // by each of the links that have been opened
}

// A round may give the same link several turns.
const marks_per_link = 3

// The marks are of this ledger's past, and of its first `opened` links.
spec fn Ledger.has_passed(self, marks: [Mark], opened: Int) -> Bool {
  opened <= @standing_count and every mark in marks {
    mark.paid.size == opened and every i, amount in mark.paid { 0 <= amount <= @links[i].paid }
  }
}

// A turn has just ended, to which `open` links were open. If a round has ended with it, this makes
// all the repayments of the rounds that would repeat it. Every turn since the marks were made has
// to have been a single one, among the first `opened` links.
fn Ledger.skip_rounds(edit self, edit marks: List<Mark>, open: Size, opened: Size) {
  proved require @has_passed(marks, opened)
  claim terminates
  claim never panics
  claim @only_repays_since(old self) and @has_passed(marks, opened)

  for mark in reverse marks {
    if mark.open != open { continue }
    round = List.filled_by(opened, i => @links[i].paid - mark.paid[i])
    count = @repeats_of(round)
    if count > 0 and @after_repaying(round.map(amount => amount * count)) is some(later) {
      self = later
      break
    }
  }

  if marks.count(mark => mark.open == open) == marks_per_link
      and marks.find_where(mark => mark.open == open) is some(oldest) {
    _ = marks.remove(oldest)
  }

  marks.push(Mark { open, paid: @links[..opened].map(link => link.paid) })
}

// The cents that a company pays and receives under indemnities.
data Flow { pays: i128 = 0, receives: i128 = 0 }

spec fn Flow.is_in_range(self) -> Bool { 0 <= @pays <= most_cents and 0 <= @receives <= most_cents }

// Each company's flow, if the links from the top pay these amounts.
fn Ledger.flows(self, amounts: [Money]) -> List<Flow> {
  proved require amounts.size <= @links.size and every amount in amounts { amount >= 0 }
  claim never panics
  claim result.size == @purses.size and every flow in result { flow.is_in_range() }

  var flows = List.filled(@purses.size, Flow {})
  for at, amount in amounts {
    invariant flows.size == @purses.size and every flow in flows {
      0 <= flow.pays <= at * (1 << 63) and 0 <= flow.receives <= at * (1 << 63)
    }

    flows[@links[at].indemnitor].pays += amount.units
    flows[@links[at].covered].receives += amount.units
  }

  flows
}

// How many more times the round that has just ended is sure to come, exactly as it was.
fn Ledger.repeats_of(self, round: [Money]) -> Int {
  proved require round.size <= @links.size and every amount in round { amount >= 0 }
  claim never panics
  claim every i, amount in round { amount.units * result <= @links[i].room().units }

  flows = @flows(round)
  heights = Set.of(@link_floors()[..round.size] + [0]).keys()
  var count = Int.max_value()
  for i, purse in @purses {
    Flow { pays, receives } = flows[i]
    if pays == receives { continue }
    count = repeats_within(purse.spare().units, receives, pays, count)
    for height in heights {
      count = repeats_within(purse.cost.units - height, pays, receives, count)
    }

    if count == 0 { return 0 }
  }

  outlays = @outlays()
  for at, amount in round {
    link = @links[at]
    owing = cents_above_retention(link, outlays) - link.paid.units
    count = repeats_within(owing, flows[link.covered].pays, amount.units, count)
    count = repeats_within(link.room().units, 0, amount.units, count)
  }

  count
}

// A round has raised a signed gap and lowered it by these totals, in any order. Returns how many
// more can do so, up to `most`, without the gap making a difference to them.
fn repeats_within(gap: i128, rise: i128, fall: i128, most: Int) -> Int {
  proved require 0 <= rise <= most_cents and 0 <= fall <= most_cents and most >= 0
  proved require -2 * most_cents <= gap <= 2 * most_cents
  claim never panics
  claim 0 <= result <= most
  claim if gap >= 0 and rise == 0 { result * fall <= gap }

  if rise == fall { return most }
  (width, wider, narrower) = if gap > 0 { (gap, rise, fall) } else { (-gap, fall, rise) }
  if width <= wider { return 0 }
  if wider > narrower { return most }
  Int(min(most, (width - wider - 1) / (narrower - wider)))
}

// The ledger once the links from the top have paid these amounts more. They go along whole chains,
// through the companies that would pay and be repaid, so they're proved to keep it sound as any
// repayment is. This is none if the floors allow no such chains at this point in the round.
fn Ledger.after_repaying(self, take amounts: List<Money>) -> Ledger? {
  proved require amounts.size <= @standing_count and every amount in amounts { amount >= 0 }
  claim terminates
  claim never panics
  claim if result is some(later) { later.only_repays_since(self) }

  var later = copy self
  while amounts.any(amount => amount > 0) {
    decreases cents_of_room(later.links)
    invariant later.only_repays_since(self)
    invariant amounts.size <= @standing_count and every amount in amounts { amount >= 0 }

    Route { chain, room } = try later.route_within(amounts)
    later.transfer(chain, room, :to_be_repaid)
    for step in chain.steps { amounts[step] -= room }
  }

  later
}

// Finds a part of the amounts that goes from a company that they repay to one that they cost. The
// companies between those may relay it. That stays exact, since the amounts are already settled.
fn Ledger.route_within(self, amounts: [Money]) -> Route? {
  proved require amounts.size <= @standing_count and every amount in amounts { amount >= 0 }
  claim terminates
  claim never panics
  claim if result is some(Route { chain, room }) {
    @may_transfer(chain, room, :to_be_repaid)
      and every step in chain.steps { step < amounts.size and room <= amounts[step] }
  }

  gains = @flows(amounts).map(flow => flow.receives - flow.pays)
  wanted = List.filled_by(gains.size, i => if gains[i] > 0 { @purses[i].cost } else { Money(0) })
  is_wanting = wanted.map(amount => amount > 0)
  is_end = List.filled_by(gains.size, i => gains[i] < 0 and @purses[i].spare() > 0)
  links = List.filled_by(amounts.size, i => @links[i].with_room_for(amounts[i]))
  limits = @limits_for(:to_be_repaid, wanted, may_relay: true)
  route = try limits.find_route(links, is_wanting, is_end)

  chain = route.chain
  most = min(route.room, min(wanted[chain.start], @purses[chain.end].spare()))
  amount = Money.units(Int(min(most.units, min(gains[chain.start], -gains[chain.end]))))
  prove 0 < amount <= most
  prove @may_use(chain, :to_be_repaid)
  prove @may_repay(chain, amount)
  proof route_keeps_to_the_floors(self, route, amount, :to_be_repaid, links, limits, wanted)
  Route { chain, room: amount }
}

// A gap of 10 that narrows by 3 a round is still open after three more.
expect repeats_within(10, 0, 3, most: 99) == 3 and repeats_within(9, 0, 3, most: 99) == 2
expect repeats_within(-10, 3, 0, most: 99) == 3 and repeats_within(10, 0, 3, most: 2) == 2

// The fall may come first, or may have come first in the last round.
expect repeats_within(10, 4, 5, most: 99) == 5 and repeats_within(4, 4, 0, most: 99) == 0
expect repeats_within(5, 4, 0, most: 99) == 99 and repeats_within(0, 4, 4, most: 99) == 99
