// Finds the chains that the retentions allow, and says how much may pass along one.
import ./chains { Chain, Link }
import ../money { Money }

// The lists have an entry for each link.
pub data Limits {
  // How far its covered company's outlay is above the retention. It's negative until that's
  // reached.
  above: List<Money>,
  // The same as the turn began, if it's a turn to repay. That's the most that a chain's first link
  // may have paid, since being repaid adds nothing to a company's outlay.
  repayable: List<Money>?,
}

pub data Route { chain: Chain, room: Money }

// Finds a chain as `chains.find` does, among those that any limits allow.
pub fn find_route(links: [Link], limits: Limits?, is_start: [Bool], is_end: [Bool]) -> Route? {
  match limits {
    none => {
      chain = try chains.find(links, is_start, is_end)
      Route { room: chain.room(links), chain }
    }
    some(it) => {
      chain = try it.find_chain(links, is_start, is_end)
      Route { room: it.room(chain, links), chain }
    }
  }
}

// This stops at the cent that reaches another retention, since a better chain may then take over.
fn Limits.room(self, chain: Chain, links: [Link]) -> Money {
  first = chain.steps[0]
  var room = min(chain.room(links), @room_as_first(links[first], first))
  for i, link in links {
    if @above[i] < 0 and link.room() > 0 and @adds_to_outlay(chain, links, link.covered) {
      room = min(room, -@above[i])
    }
  }

  room
}

fn Limits.room_as_first(self, link: Link, position: Size) -> Money {
  repayable = @repayable else return link.room()
  repayable[position] - link.paid
}

// The company passes on what it gets from the chain.
fn Limits.adds_to_outlay(self, chain: Chain, links: [Link], company: Size) -> Bool {
  if company == chain.start { return @repayable is none }
  chain.steps.any(step => links[step].covered == company)
}

fn Limits.find_chain(self, links: [Link], is_start: [Bool], is_end: [Bool]) -> Chain? {
  // A link that can't come first can still come later, since what passes through its covered
  // company is new outlay. So the search has to arrive at that company like any other, and a
  // stand-in starts the rest of its links.
  stand_in = is_start.size
  var starts = is_start + [true]
  for i, link in links {
    if @above[i] >= 0 and link.room() > 0 and @room_as_first(link, i) <= 0 {
      starts[link.covered] = false
    }
  }

  searched = List.filled_by(links.size, i => {
    link = links[i]
    is_moved = is_start[link.covered] and not starts[link.covered] and @room_as_first(link, i) > 0
    Link {
      ..link,
      covered: if is_moved { stand_in } else { link.covered },
      cap: if @above[i] < 0 { link.paid } else { link.cap },
    }
  })

  chain = try chains.find(searched, starts, is_end + [false])
  Chain { ..chain, start: links[chain.steps[0]].covered }
}
