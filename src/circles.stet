// Finds circles of indemnities, and sets their promises off against each other. Money that went all
// the way around would only come back, having used up the same amount of every cap.
import graph { Graph }
import ./chains { Link }
import ./money { Money }

pub data SetOff {
  steps: List<Size>,  // the positions of the circle's links, each covering the one before it
  amount: Money,      // its smallest cap, which is money.unlimited if it has none
}

// Lowers the caps on each circle until one of them is zero, so that no circle is left. Where
// circles share a link, the one among the higher priorities is set off first.
pub fn set_off(edit links: List<Link>, company_count: Size) -> List<SetOff> {
  var set_offs = List<SetOff>()
  for newest in 0..links.size {
    // The earlier links have no circle left, so any circle passes through this company.
    is_covered = List.filled_by(company_count, company => company == links[newest].covered)
    while chains.find(links[..newest + 1], is_covered, is_covered) is some(circle) {
      amount = circle.room(links)
      for step in circle.steps { links[step].cap = cap_after(links[step].cap, amount) }
      set_offs.push(SetOff { steps: circle.steps, amount })
    }
  }

  set_offs
}

// Only another unlimited promise can cancel one.
fn cap_after(cap: Money, set_off: Money) -> Money {
  if cap == money.unlimited and set_off < cap { cap } else { cap - set_off }
}

// Says whether each link is on any circle. That includes a circle that needs no set-off, because
// one of its caps is zero or was used up by another circle.
pub fn on_circle(links: [Link], company_count: Size) -> List<Bool> {
  edges = links.map(link => (Int(link.covered), Int(link.indemnitor)))
  promises = Graph.from_edges(company_count, edges) else panic("a link is between two companies")
  groups = promises.strongly_connected_components().labels
  links.map(link => groups[link.covered] == groups[link.indemnitor])
}
