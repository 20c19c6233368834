// Finds circles of indemnities, and sets their promises off against each other. Money that went all
// the way around would only come back, having used up the same amount of every cap.
part proofs/reach

import graph { Graph }
import ./chains { Link }
import ./money { Money }

pub data SetOff {
  steps: List<Size>,  // the positions of the circle's links, each covering the one before it
  amount: Money,      // its smallest cap, which is money.unlimited if it has none
}

// Lowers the caps on each circle until one of them is zero, so that no circle is left. Where
// circles share a link, the one among the higher priorities is set off first.
pub fn set_off(edit links: List<Link>, company_count: Size) -> List<SetOff> {
  proved require every link in links { link.paid == 0 and 0 <= link.cap <= money.unlimited }
  claim terminates
  claim only_lowers_caps(old links, links)

  var set_offs = List<SetOff>()
  for newest in 0..links.size {
    // The earlier links have no circle left, so any circle passes through this company.
    is_covered = List.filled_by(company_count, company => company == links[newest].covered)
    while chains.find(links[..newest + 1], is_covered, is_covered) is some(circle) {
      decreases links.sum(link => link.cap.units)

      amount = circle.room(links)
      lower_caps(edit links, circle.steps, amount)
      set_offs.push(SetOff { steps: circle.steps, amount })
    }
  }

  set_offs
}

spec fn only_lowers_caps(before: [Link], after: [Link]) -> Bool {
  before.size == after.size and every i, link in after {
    link == Link { ..before[i], cap: link.cap } and 0 <= link.cap <= before[i].cap
  }
}

fn lower_caps(edit links: List<Link>, steps: [Size], amount: Money) {
  proved require amount > 0 and every link in links { link.cap >= 0 }
  proved require every step in steps { step < links.size and amount <= links[step].cap }
  proved require any step in steps { amount == links[step].cap }
  proved require every j in 0..steps.size {
    every i in 0..j { steps[i] != steps[j] }
  }

  claim only_lowers_caps(old links, links)
  claim links.sum(link => link.cap.units) < (old links).sum(link => link.cap.units)

  for at, step in steps {
    invariant every j in at..steps.size { links[steps[j]] == (old links)[steps[j]] }

    links[step].cap = cap_after(links[step].cap, amount)
  }
}

// Only another unlimited promise can cancel one.
fn cap_after(cap: Money, set_off: Money) -> Money {
  if cap == money.unlimited and set_off < cap { cap } else { cap - set_off }
}

// Says whether each link is on any circle. That includes a circle that needs no set-off, because
// one of its caps is zero or was used up by another circle.
pub fn on_circle(links: [Link], company_count: Size) -> List<Bool> {
  claim result.size == links.size
  claim every i, link in links { result[i] == leads(links, link.indemnitor, link.covered) }

  edges = links.map(link => (Int(link.covered), Int(link.indemnitor)))
  promises = Graph.from_edges(company_count, edges) else panic("a link is between two companies")
  prove is_graph_of(promises, links)
  links.map(link => {
    // The graph's components would give the same answer, but only its searches come with proofs.
    // allow(slow-guard): it loops over the starts, and there's only one.
    backers = promises.reachable([link.indemnitor])
    proof search_is_exact(promises, links, link.indemnitor, backers)
    backers.has(u32(link.covered))
  })
}

// One company's bill can pass to the other along no more than this many links, whatever their caps.
pub spec fn leads_within(links: [Link], from: Int, to: Int, steps: Int) -> Bool {
  decreases max(steps, 0)

  from == to
    or steps > 0 and any link in links {
      link.indemnitor == to and leads_within(links, from, link.covered, steps - 1)
    }
}

pub spec fn leads(links: [Link], from: Int, to: Int) -> Bool {
  any steps: Size { leads_within(links, from, to, steps) }
}
