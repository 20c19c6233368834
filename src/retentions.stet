// Finds the chains that the retentions allow, and says how much may pass along one.
part proofs/stand_in

import ./chains { Chain, Link, Route }
import ./floors { Floors }
import ../money { Money }

// The lists have an entry for each link.
pub data Limits {
  // How far its covered company's outlay is above the retention. It's negative until that's
  // reached.
  above: List<Money>,
  // If it's a turn to repay, the same as the turn began, plus what has since passed through the
  // link. That's the most that a chain's first link may have paid, since being repaid adds nothing
  // to a company's outlay.
  repayable: List<Money>?,
  floors: Floors?,  // if it's a turn to repay, and something was paid despite a set-off
}

pub spec fn Limits.are_for(self, links: [Link]) -> Bool {
  links.size <= @above.size
    and (every amount in @above { amount >= -money.max_amount })
    and (if @repayable is some(repayable) { links.size <= repayable.size })
    and every link in links { 0 <= link.paid <= link.cap }
}

pub spec fn is_reached(limits: Limits?, position: Int) -> Bool {
  if limits is some(it) { (it.above.get(position) else 0) >= 0 }
}

pub spec fn may_pay_first(limits: Limits?, link: Link, position: Int, amount: Money) -> Bool {
  if limits is some(it) and it.repayable is some(repayable) {
    link.paid + amount <= (repayable.get(position) else 0)
  }
}

pub spec fn has_floors(limits: Limits?) -> Bool { limits is some(it) and it.floors is not none }

pub spec fn keeps_to_floors(route: Route, links: [Link], limits: Limits?) -> Bool {
  opaque
  if limits is some(it) and it.floors is some(floors) {
    floors.allow(route.chain, route.room, links)
  }
}

// The floors are for a turn to repay these starts.
pub spec fn Limits.have_floors_for(self, links: [Link], is_start: [Bool]) -> Bool {
  if @floors is some(floors) {
    @repayable is not none
      and floors.are_for(links, is_start.size)
      and every i, starts in is_start { starts == (floors.wanted[i] > 0) }
  }
}

// No link that may be used leads from a start or the group to anyone outside it, or to an end.
pub spec fn is_closed(
  group: [Bool],
  links: [Link],
  limits: Limits?,
  is_start: [Bool],
  is_end: [Bool],
) -> Bool {
  group.size >= is_start.size == is_end.size
    and chains.are_among(links, is_start.size)
    and every i, link in links {
      may_start = is_start[link.covered] and may_pay_first(limits, link, i, 0.01)
      if (group[link.covered] or may_start) and link.paid < link.cap and is_reached(limits, i) {
        group[link.indemnitor] and not is_end[link.indemnitor]
      }
    }
}

// The chain leads from a start to an end, and the limits let at least a cent pass along it.
pub spec fn is_allowed(
  chain: Chain,
  links: [Link],
  limits: Limits?,
  is_start: [Bool],
  is_end: [Bool],
) -> Bool {
  chain.runs_along(links)
    and chain.steps.size > 0
    and is_start.get(chain.start) == true
    and is_end.get(chain.end) == true
    and (every step in chain.steps { is_reached(limits, step) })
    and may_pay_first(limits, links[chain.steps[0]], chain.steps[0], 0.01)
    and ((chain.covers_nobody_twice(links) and chain.passes_no_end(links, is_end))
      or (limits is some(it) and it.repayable is not none))
}

// Finds a chain as `chains.find` does, among those that any limits allow.
pub fn find_route(links: [Link], limits: Limits?, is_start: [Bool], is_end: [Bool]) -> Route? {
  proved require is_start.size == is_end.size and chains.are_among(links, is_start.size)
  proved require if limits is some(it) { it.are_for(links) and it.have_floors_for(links, is_start) }
  proved require every link in links { 0 <= link.paid <= link.cap }
  claim terminates
  claim never panics
  claim if result is some(Route { chain, room }) {
    is_allowed(chain, links, limits, is_start, is_end)
      and may_carry(chain, room, links, limits)
      and (limits is not none or chain.keeps_to_priority(links, is_start, is_end))
  }

  claim if result is some(route) { keeps_to_floors(route, links, limits) }
  claim if result is none and not has_floors(limits) {
    any group: List<Bool> { is_closed(group, links, limits, is_start, is_end) }
  }

  match limits {
    none => {
      chain = try chains.find(links, is_start, is_end)
      Route { room: chain.room(links), chain }
    }
    some(it) => {
      if it.floors is some(floors) { return it.find_route_above(floors, links, is_end) }
      chain = try it.find_chain(links, is_start, is_end)
      Route { room: it.room(chain, links), chain }
    }
  }
}

pub spec fn may_carry(chain: Chain, amount: Money, links: [Link], limits: Limits?) -> Bool {
  amount > 0
    and chain.steps.size > 0
    and (every step in chain.steps {
      step < links.size and amount <= links[step].cap - links[step].paid
    })
    and may_pay_first(limits, links[chain.steps[0]], chain.steps[0], amount)
}

// The amount has been paid along the chain, and `above` is up to date. Only the first link repaid
// its covered company, so the others may repay theirs as much as before.
pub fn Limits.pass_through(edit self, chain: Chain, amount: Money) {
  proved require if @repayable is some(repayable) { repayable.size == @above.size }
  proved require amount > 0 and every step in chain.steps { (@above.get(step) else -1) >= 0 }
  claim never panics
  claim @above == old @above and @floors == old @floors
  claim (@repayable is none) == (old @repayable is none)
  claim if @repayable is some(now) and old @repayable is some(before) {
    now.size == before.size and every i, most in now { most <= max(before[i], @above[i]) }
  }

  edit repayable = @repayable else return
  for at, step in chain.steps {
    if at > 0 {
      repayable[step] = min(repayable[step], @above[step] - amount) + amount
    }
  }
}

// This stops at the cent that reaches another retention, since a better chain may then take over.
fn Limits.room(self, chain: Chain, links: [Link]) -> Money {
  proved require @are_for(links) and may_carry(chain, 0.01, links, self)
  claim never panics
  claim may_carry(chain, result, links, self)

  var room = chain.room(links)
  first = chain.steps[0]
  if @repayable is some(repayable) { room = min(room, repayable[first] - links[first].paid) }
  for i, link in links {
    if @above[i] < 0 and link.room() > 0 and @adds_to_outlay(chain, links, link.covered) {
      room = min(room, -@above[i])
    }
  }

  room
}

// The company passes on what it gets from the chain.
fn Limits.adds_to_outlay(self, chain: Chain, links: [Link], company: Size) -> Bool {
  if company == chain.start { return @repayable is none }
  chain.steps.any(step => links[step].covered == company)
}

fn Limits.may_come_first(self, link: Link, position: Size) -> Bool {
  repayable = @repayable else return true
  link.paid < repayable[position]
}

fn Limits.find_route_above(self, floors: Floors, links: [Link], is_end: [Bool]) -> Route? {
  proved require @are_for(links) and floors.are_for(links, is_end.size)
  proved require chains.are_among(links, is_end.size)

  is_usable = List.filled_by(links.size, i => @above[i] >= 0 and links[i].room() > 0)
  may_come_first = List.filled_by(links.size, i => @may_come_first(links[i], i))
  Route { chain, room } = try floors.find_route(links, is_usable, may_come_first, is_end)
  Route { room: min(room, @room(chain, links)), chain }
}

fn Limits.find_chain(self, links: [Link], is_start: [Bool], is_end: [Bool]) -> Chain? {
  proved require is_start.size == is_end.size and chains.are_among(links, is_start.size)
  proved require @are_for(links)
  claim terminates
  claim if result is some(chain) { is_allowed(chain, links, self, is_start, is_end) }
  claim if result is none {
    any group: List<Bool> { is_closed(group, links, self, is_start, is_end) }
  }

  // A link that can't come first can still come later, since what passes through its covered
  // company is new outlay. So the search has to arrive at that company like any other, and a
  // stand-in starts the rest of its links.
  stand_in = is_start.size
  var starts = is_start + [true]
  for i, link in links {
    invariant @keeps_starts(starts, is_start) and @lets_start(starts, links, i)

    if @above[i] >= 0 and link.room() > 0 and not @may_come_first(link, i) {
      starts[link.covered] = false
    }
  }

  searched = List.filled_by(links.size, i => {
    link = links[i]
    is_moved = is_start[link.covered] and not starts[link.covered] and @may_come_first(link, i)
    Link {
      ..link,
      covered: if is_moved { stand_in } else { link.covered },
      cap: if @above[i] < 0 { link.paid } else { link.cap },
    }
  })

  ends = is_end + [false]
  found = chains.find(searched, starts, ends) else {
    proof dead_end_is_closed(self, links, is_start, is_end, searched, starts, ends)
    return none
  }

  proof found_chain_is_allowed(self, links, is_start, is_end, searched, starts, ends, found)
  Chain { ..found, start: links[found.steps[0]].covered }
}
