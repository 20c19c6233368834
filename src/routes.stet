// Finds the best route for a payment, by the simplest search that keeps to its limits.
part specs/routes

import ./chains { Link, Route }
import ./floors { Floors }
import ./retentions { Retentions, is_allowed, is_closed, may_carry }

// What a route has to keep to. Each case adds to the one before it, and has a search of its own.
pub type Limits = caps | retentions(Retentions) | floors(Retentions, Floors)

// Finds a chain as `chains.find` does, among those that the limits allow, and says how much may
// pass along it.
pub fn Limits.find_route(self, links: [Link], is_start: [Bool], is_end: [Bool]) -> Route? {
  proved require is_start.size == is_end.size and chains.are_among(links, is_start.size)
  proved require @are_for(links, is_start)
  proved require every link in links { 0 <= link.paid <= link.cap }
  claim terminates
  claim never panics
  claim if result is some(Route { chain, room }) {
    is_allowed(chain, links, @any_retentions(), is_start, is_end)
      and may_carry(chain, room, links, @any_retentions())
      and (self is not :caps or chain.keeps_to_priority(links, is_start, is_end))
  }

  claim if result is some(route) { keeps_to_floors(route, links, self) }
  claim if result is none and self is not :floors(_, _) {
    any group: List<Bool> { is_closed(group, links, @any_retentions(), is_start, is_end) }
  }

  match self {
    :caps => {
      chain = try chains.find(links, is_start, is_end)
      Route { room: chain.room(links), chain }
    }
    :retentions(retentions) => {
      chain = try retentions.find_chain(links, is_start, is_end)
      Route { room: retentions.room(chain, links), chain }
    }
    :floors(retentions, floors) => {
      is_usable = List.filled_by(links.size, i => retentions.is_usable(links[i], i))
      may_come_first = List.filled_by(links.size, i => retentions.may_come_first(links[i], i))
      Route { chain, room } = try floors.find_route(links, is_usable, may_come_first, is_end)
      Route { room: min(room, retentions.room(chain, links)), chain }
    }
  }
}
