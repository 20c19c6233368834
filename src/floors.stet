// Finds the repayments that bring no cost back around a circle. Each link has a floor, and a
// repayment only passes through it while the repaid company's cost is above that. So the links that
// a chain may use depend on its start, which `chains.find` can't allow for.
import ./chains { Chain, Link, Route }
import ../money { Money }

// Floors are only needed where something was paid despite a set-off, and there's a retention. With
// no retentions, a company that was paid despite a set-off never comes by more money.
pub fn may_hold_back(links: [Link]) -> Bool {
  links.any(link => link.set_off_money > 0) and links.any(link => link.retention > 0)
}

pub data Floors {
  of_links: List<i128>,  // in cents
  wanted: List<Money>,   // how much of each company's cost is still to be repaid
  // A company on the way may be able to pay a cent itself and be repaid it, again and again. A
  // chain does all of that at once, for the floors that are below the company's entry here. It's
  // only for making many turns at once, in a pass or in rounds that repeat, and is otherwise 0.
  relays: List<Money>,
}

pub spec fn Floors.are_for(self, links: [Link], company_count: Int) -> Bool {
  links.size <= @of_links.size
    and @wanted.size == @relays.size == company_count
    and every floor in @of_links { floor >= 0 }
}

// One of the companies that the chain comes to in its first steps relays past this floor.
pub spec fn Floors.is_relayed(
  self,
  floor: Int,
  chain: Chain,
  links: [Link],
  steps_taken: Int,
) -> Bool {
  any i in 0..steps_taken {
    floor < (@relays.get(chain.company_at(links, i + 1)) else 0).units
  }
}

pub spec fn Floors.allow(self, chain: Chain, amount: Money, links: [Link]) -> Bool {
  left = (@wanted.get(chain.start) else 0) - amount
  every at, step in chain.steps {
    @of_links.get(step) is some(floor)
      and (floor <= left.units or @is_relayed(floor, chain, links, at))
  }
}

// A chain that hasn't come to a payer yet.
data Trail {
  chain: Chain,
  room: Money,               // the most that its floors let it repay
  lowest_first: List<Size>,  // its steps, from the lowest priority to the highest
  relay: Money,              // the highest relay of the companies that it has come to
}

spec fn Trail.is_within(self, floors: Floors, links: [Link]) -> Bool {
  opaque
  @chain.runs_along(links)
    and @chain.start < floors.wanted.size
    and @chain.end < floors.wanted.size
    and 0 < @room <= floors.wanted[@chain.start]
    and floors.allow(@chain, @room, links)
    and (@relay == 0 or floors.is_relayed(@relay.units - 1, @chain, links, @chain.steps.size))
}

pub spec fn only_takes(steps: [Size], is_usable: [Bool], may_come_first: [Bool]) -> Bool {
  every at, step in steps {
    is_usable.get(step) == true and (at > 0 or may_come_first.get(step) == true)
  }
}

fn is_better(trail: Trail, other: Trail) -> Bool { trail.lowest_first < other.lowest_first }

// Finds a chain that the floors allow, from a company that wants money to an end. It's the one
// whose lowest priority is highest, then its next lowest, and so on. The room is just what the
// floors allow.
pub fn Floors.find_route(
  self,
  links: [Link],
  is_usable: [Bool],
  may_come_first: [Bool],
  is_end: [Bool],
) -> Route? {
  proved require @are_for(links, is_end.size) and chains.are_among(links, is_end.size)
  proved require is_usable.size == may_come_first.size == links.size
  proved require every i, link in links {
    if is_usable[i] { link.paid < link.cap }
  }

  claim terminates
  claim never panics
  claim if result is some(Route { chain, room }) {
    chain.runs_along(links)
      and chain.steps.size > 0
      and only_takes(chain.steps, is_usable, may_come_first)
      and is_end.get(chain.end) == true
      and 0 < room <= (@wanted.get(chain.start) else 0)
      and @allow(chain, room, links)
  }

  var steps_from = List.filled(is_end.size, List<Size>())
  for step, link in links {
    invariant steps_from.size == is_end.size and every company, steps in steps_from, i in steps {
      i < links.size and is_usable[i] and links[i].covered == company
    }

    if is_usable[step] { steps_from[link.covered].push(step) }
  }

  var trails = Heap<Trail>()
  for company, room in @wanted {
    if room <= 0 { continue }
    chain = Chain { start: company, end: company, steps: [] }
    trails.push(Trail { chain, room, lowest_first: [], relay: 0 }, is_better)
  }

  // A worse trail only goes on from a company if it clears more floors than those before it.
  heights = Set.of(@of_links).keys()
  var cleared = List.filled(is_end.size, -1)
  while trails.pop(is_better) is some(trail) {
    decreases (
      cleared.sum(count => heights.size - count)
        + trails.items().count(it => it.chain.steps.size == 0),
      trails.size,
    )
    invariant cleared.size == is_end.size and every count in cleared { count <= heights.size }
    invariant every it in trails.items() {
      it.is_within(self, links) and only_takes(it.chain.steps, is_usable, may_come_first)
    }

    company = trail.chain.end
    is_at_start = trail.chain.steps.is_empty()
    if not is_at_start {
      if is_end[company] { return Route { chain: trail.chain, room: trail.room } }
      cents = max(@wanted[trail.chain.start], trail.relay).units
      clearance = heights.count(floor => floor < cents)
      if clearance <= cleared[company] { continue }
      cleared[company] = clearance
    }

    spec starts_left = trails.items().count(it => it.chain.steps.size == 0)
    for step in steps_from[company] {
      invariant trails.items().count(it => it.chain.steps.size == 0) == starts_left

      if is_at_start and not may_come_first[step] { continue }
      if @extend(trail, step, links) is some(longer) { trails.push(longer, is_better) }
    }
  }

  none
}

// This is none if the link's floor stops the trail.
fn Floors.extend(self, trail: Trail, step: Size, links: [Link]) -> Trail? {
  proved require @are_for(links, @wanted.size) and chains.are_among(links, @wanted.size)
  proved require trail.is_within(self, links) and step < links.size
  proved require links[step].covered == trail.chain.end and links[step].paid < links[step].cap
  claim never panics
  claim if result is some(longer) {
    longer.is_within(self, links) and longer.chain.steps == trail.chain.steps + [step]
  }

  link = links[step]
  chain = trail.chain
  floor = @of_links[step]
  var cents = i128(trail.room.units)
  if floor >= trail.relay.units { cents = min(cents, @wanted[chain.start].units - floor) }
  if cents <= 0 or chain.steps.has(step) { return none }
  relay = max(trail.relay, @relays[link.indemnitor])
  var lowest_first = copy trail.lowest_first
  lowest_first.insert(lowest_first.count(other => other > step), step)
  Trail {
    chain: Chain { start: chain.start, end: link.indemnitor, steps: chain.steps + [step] },
    room: Money.units(Int(cents)),
    lowest_first,
    relay,
  }
}
