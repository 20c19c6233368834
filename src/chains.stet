// Finds chains of indemnities, in which each link's indemnitor is covered by the next link.
import ./money { Money }

// An indemnity between two companies, which are known by their position in the case.
pub data Link { covered: Size, indemnitor: Size, cap: Money, paid: Money = 0 }

pub fn Link.room(self) -> Money { @cap - @paid }

pub data Chain {
  start: Size,        // the company that the first link covers
  end: Size,          // the last link's indemnitor
  steps: List<Size>,  // the positions of its links
}

// The most that can pass along the whole chain.
pub fn Chain.room(self, links: [Link]) -> Money {
  var least = money.unlimited
  for step in @steps { least = min(least, links[step].room()) }
  least
}

// Finds a chain of one or more links with room, from any start to any end. The links are in
// priority order, and the search always takes the first one that leads somewhere new. So no other
// chain's lowest priority is higher than this one's.
pub fn find(links: [Link], is_start: [Bool], is_end: [Bool]) -> Chain? {
  var reached: List<Chain?> = List.filled_by(is_start.size, company => {
    if is_start[company] { Chain { start: company, end: company, steps: [] } } else { none }
  })

  loop {
    step = try links.find_where(link => {
      reached[link.covered] is not none
        and link.room() > 0
        and (is_end[link.indemnitor] or reached[link.indemnitor] is none)
    })

    link = links[step]
    so_far = reached[link.covered] else panic("the link was chosen because this was reached")
    chain = Chain { start: so_far.start, end: link.indemnitor, steps: so_far.steps + [step] }
    if is_end[chain.end] { return chain }
    reached[link.indemnitor] = chain
  }
}
