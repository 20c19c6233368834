// Finds the repayments that bring no cost back around a circle. Each link has a floor, and a
// repayment only passes through it while the repaid company's cost is above that. So the links that
// a chain may use depend on its start, which `chains.find` can't allow for.
import ./chains { Chain, Link, Route }
import ../money { Money }

pub data Floors {
  of_links: List<i128>,  // in cents
  wanted: List<Money>,   // how much of each company's cost is still to be repaid
  // A company on the way may be able to pay a cent itself and be repaid it, again and again. A
  // chain does all of that at once, for the floors that are below the company's entry here.
  relays: List<Money>,
}

// A chain that hasn't come to a payer yet.
data Trail {
  chain: Chain,
  room: Money,               // the most that its floors let it repay
  lowest_first: List<Size>,  // its steps, from the lowest priority to the highest
  relay: Money,              // the highest relay of the companies that it has come to
}

fn is_better(trail: Trail, other: Trail) -> Bool { trail.lowest_first < other.lowest_first }

// Finds a chain that the floors allow, from a company that wants money to an end. It's the one
// whose lowest priority is highest, then its next lowest, and so on. The room is just what the
// floors allow.
pub fn Floors.find_route(
  self,
  links: [Link],
  is_usable: [Bool],
  may_come_first: [Bool],
  is_end: [Bool],
) -> Route? {
  var steps_from = List.filled(is_end.size, List<Size>())
  for step, link in links {
    if is_usable[step] { steps_from[link.covered].push(step) }
  }

  var trails = Heap<Trail>()
  for company, room in @wanted {
    if room <= 0 { continue }
    chain = Chain { start: company, end: company, steps: [] }
    trails.push(Trail { chain, room, lowest_first: [], relay: 0 }, is_better)
  }

  // A worse trail only goes on from a company if it clears more floors than those before it.
  heights = Set.of(@of_links).keys()
  var cleared = List.filled(is_end.size, -1)
  while trails.pop(is_better) is some(trail) {
    company = trail.chain.end
    is_at_start = trail.chain.steps.is_empty()
    if not is_at_start {
      if is_end[company] { return Route { chain: trail.chain, room: trail.room } }
      cents = max(@wanted[trail.chain.start], trail.relay).units
      clearance = heights.count(floor => floor < cents)
      if clearance <= cleared[company] { continue }
      cleared[company] = clearance
    }

    for step in steps_from[company] {
      if is_at_start and not may_come_first[step] { continue }
      if @extend(trail, step, links[step]) is some(longer) { trails.push(longer, is_better) }
    }
  }

  none
}

// This is none if the link's floor stops the trail.
fn Floors.extend(self, trail: Trail, step: Size, link: Link) -> Trail? {
  chain = trail.chain
  floor = @of_links[step]
  var cents = i128(trail.room.units)
  if floor >= trail.relay.units { cents = min(cents, @wanted[chain.start].units - floor) }
  if cents <= 0 or chain.steps.has(step) { return none }
  relay = max(trail.relay, @relays[link.indemnitor])
  var lowest_first = copy trail.lowest_first
  lowest_first.insert(lowest_first.count(other => other > step), step)
  Trail {
    chain: Chain { start: chain.start, end: link.indemnitor, steps: chain.steps + [step] },
    room: Money.units(Int(cents)),
    lowest_first,
    relay,
  }
}
