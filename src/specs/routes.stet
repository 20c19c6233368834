// The terms for what a search needs of its limits, and for keeping to their floors.
part of routes

pub spec fn Limits.any_retentions(self) -> Retentions? {
  match self {
    :caps => none
    :retentions(retentions) | :floors(retentions, _) => retentions
  }
}

// Any floors are for a turn to repay these starts.
pub spec fn Limits.are_for(self, links: [Link], is_start: [Bool]) -> Bool {
  match self {
    :caps => true
    :retentions(retentions) => retentions.are_for(links)
    :floors(retentions, floors) => {
      retentions.are_for(links)
        and retentions.purpose == :to_be_repaid
        and floors.are_for(links, is_start.size)
        and every i, starts in is_start { starts == (floors.wanted[i] > 0) }
    }
  }
}

pub spec fn keeps_to_floors(route: Route, links: [Link], limits: Limits) -> Bool {
  opaque
  if limits is :floors(_, floors) { floors.allow(route.chain, route.room, links) }
}
