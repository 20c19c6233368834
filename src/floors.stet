// Finds the repayments that bring no cost back around a circle. Each link has a floor, and a
// repayment only passes through it while the repaid company's cost is above that. So the links that
// a chain may use depend on its start, which `chains.find` can't allow for.
import ./chains { Chain, Link, Route }
import ../money { Money }

pub data Floors {
  of_links: List<i128>,  // in cents
  wanted: List<Money>,   // how much of each company's cost is still to be repaid
}

// A chain that hasn't come to a payer yet.
data Trail {
  chain: Chain,
  room: Money,               // the most that its floors let it repay
  lowest_first: List<Size>,  // its steps, from the lowest priority to the highest
  clearance: i128,           // the highest floor that it could pass
}

fn is_better(trail: Trail, other: Trail) -> Bool { trail.lowest_first < other.lowest_first }

// Finds a chain that the floors allow, from a company that wants money to an end. It's the one
// whose lowest priority is highest, then its next lowest, and so on. The room is just what the
// floors allow.
pub fn Floors.find_route(
  self,
  links: [Link],
  is_usable: [Bool],
  may_come_first: [Bool],
  is_end: [Bool],
) -> Route? {
  var trails = Heap<Trail>()
  for company, room in @wanted {
    if room <= 0 { continue }
    chain = Chain { start: company, end: company, steps: [] }
    trails.push(Trail { chain, room, lowest_first: [], clearance: @clearance(room) }, is_better)
  }

  // A worse trail only goes on from a company if it clears more than those before it did.
  var cleared = List.filled(is_end.size, i128(-1))
  while trails.pop(is_better) is some(trail) {
    company = trail.chain.end
    is_at_start = trail.chain.steps.is_empty()
    if not is_at_start {
      if is_end[company] { return Route { chain: trail.chain, room: trail.room } }
      if trail.clearance <= cleared[company] { continue }
      cleared[company] = trail.clearance
    }

    for step, link in links {
      if link.covered != company or not is_usable[step] { continue }
      if is_at_start and not may_come_first[step] { continue }
      if @extend(trail, step, link) is some(longer) { trails.push(longer, is_better) }
    }
  }

  none
}

fn Floors.clearance(self, cost: Money) -> i128 {
  var highest = i128(0)
  for floor in @of_links {
    if highest < floor < cost.units { highest = floor }
  }

  highest
}

// This is none if the link's floor stops the trail.
fn Floors.extend(self, trail: Trail, step: Size, link: Link) -> Trail? {
  chain = trail.chain
  cents = min(trail.room.units, @wanted[chain.start].units - @of_links[step])
  if cents <= 0 or chain.steps.has(step) { return none }
  var lowest_first = copy trail.lowest_first
  lowest_first.insert(lowest_first.count(other => other > step), step)
  Trail {
    chain: Chain { start: chain.start, end: link.indemnitor, steps: chain.steps + [step] },
    room: Money.units(Int(cents)),
    lowest_first,
    clearance: trail.clearance,
  }
}
