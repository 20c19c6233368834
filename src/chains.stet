// Finds chains of indemnities, in which each link's indemnitor is covered by the next link.
part proofs/search

import ../money { Amount, Money }

// An indemnity between two companies, which are known by their position in the case.
pub data Link {
  covered: Size,
  indemnitor: Size,
  cap: Money,
  retention: Amount = 0,
  is_circular: Bool = false,
  paid: Money = 0,
  // How much of `paid` was paid despite a set-off, by this link or a later one on the same chain.
  set_off_money: Money = 0,
}

pub fn Link.room(self) -> Money { @cap - @paid }

// The link, with its cap lowered if it could pay more than this.
pub fn Link.with_room_for(self, most: Money) -> Link {
  Link { ..self, cap: @paid + min(@room(), most) }
}

pub spec fn Link.is_unused(self) -> Bool { 0 == @paid <= @cap and @set_off_money == 0 }

// The links that aren't chosen keep their positions, and get a cap of zero.
pub fn only(links: [Link], is_chosen: [Bool]) -> List<Link> {
  proved require links.size == is_chosen.size

  List.filled_by(links.size, i => if is_chosen[i] { links[i] } else { Link { ..links[i], cap: 0 } })
}

pub spec fn are_among(links: [Link], company_count: Int) -> Bool {
  every link in links {
    link.covered < company_count and link.indemnitor < company_count
  }
}

pub data Chain {
  start: Size,        // the company that the first link covers
  end: Size,          // the last link's indemnitor
  steps: List<Size>,  // the positions of its links
}

pub data Route { chain: Chain, room: Money }

// Money to pay a bill goes straight on to the creditor, so it leaves the company no better off.
pub type Purpose = to_pay_a_bill | to_be_repaid

// Each of the chain's links has room, takes over from the one before it, and is used only once.
pub spec fn Chain.runs_along(self, links: [Link]) -> Bool {
  (every step in @steps { step < links.size and links[step].paid < links[step].cap })
    and (every i in 0..@steps.size { links[@steps[i]].covered == @company_at(links, i) })
    and @end == @company_at(links, @steps.size)
    and every j in 0..@steps.size {
      every i in 0..j { @steps[i] != @steps[j] }
    }
}

// The company that the chain has come to after some of its steps.
pub spec fn Chain.company_at(self, links: [Link], steps_taken: Int) -> Int {
  step = @steps.get(steps_taken - 1) else return @start
  link = links.get(step) else return @start
  link.indemnitor
}

// The most that can pass along the whole chain.
pub fn Chain.room(self, links: [Link]) -> Money {
  claim every step in @steps { result <= links[step].cap - links[step].paid }
  claim any step in @steps { result == links[step].cap - links[step].paid }

  narrowest = @steps.min_by(step => links[step].room()) else panic("a chain has a link")
  links[narrowest].room()
}

// The group has every start, and no link with room leads out of it, or from it to an end. So
// there's no chain from a start to an end.
pub spec fn is_dead_end(group: [Bool], links: [Link], is_start: [Bool], is_end: [Bool]) -> Bool {
  group.size == is_start.size == is_end.size
    and are_among(links, group.size)
    and (every company, starts in is_start {
      if starts { group[company] }
    })
    and every link in links {
      if group[link.covered] and link.paid < link.cap {
        group[link.indemnitor] and not is_end[link.indemnitor]
      }
    }
}

// The company is in a dead end of the first `count` links, and isn't an end that they lead to.
pub spec fn is_cut_off(
  company: Int,
  count: Int,
  links: [Link],
  is_start: [Bool],
  is_end: [Bool],
) -> Bool {
  opaque
  0 <= count <= links.size
    and (is_start.get(company) == true or is_end.get(company) == false)
    and any group: List<Bool> {
      is_dead_end(group, links[..count], is_start, is_end) and group.get(company) == true
    }
}

// The chain only takes a link when those above it are no use to any company on the chain so far.
pub spec fn Chain.keeps_to_priority(self, links: [Link], is_start: [Bool], is_end: [Bool]) -> Bool {
  opaque
  every j in 0..@steps.size, i in 0..j + 1 {
    is_cut_off(@company_at(links, i), @steps[j], links, is_start, is_end)
  }
}

pub spec fn Chain.covers_nobody_twice(self, links: [Link]) -> Bool {
  opaque
  every j in 0..@steps.size, i in 0..j { @company_at(links, i) != @company_at(links, j) }
}

pub spec fn Chain.passes_no_end(self, links: [Link], is_end: [Bool]) -> Bool {
  every i in 1..@steps.size { is_end.get(@company_at(links, i)) == false }
}

// Finds a chain of one or more links with room, from any start to any end. The links are in
// priority order, and the search always takes the first one that leads somewhere new. So no other
// chain's lowest priority is higher than this one's.
pub fn find(links: [Link], is_start: [Bool], is_end: [Bool]) -> Chain? {
  proved require is_start.size == is_end.size and are_among(links, is_start.size)
  claim terminates
  claim if result is some(chain) {
    chain.runs_along(links)
      and chain.steps.size > 0
      and is_start.get(chain.start) == true
      and is_end.get(chain.end) == true
      and chain.keeps_to_priority(links, is_start, is_end)
      and chain.covers_nobody_twice(links)
      and chain.passes_no_end(links, is_end)
  }

  claim if result is none {
    any group: List<Bool> { is_dead_end(group, links, is_start, is_end) }
  }

  var reached: List<Chain?> = List.filled_by(is_start.size, company => {
    if is_start[company] { Chain { start: company, end: company, steps: [] } } else { none }
  })

  loop {
    decreases reached.count(chain => chain is none)
    invariant reached.size == is_start.size
    invariant every company, entry in reached {
      if entry is some(chain) {
        chain.runs_along(links) and chain.end == company and is_start.get(chain.start) == true
      }
    }

    // So the next link, which leads to an end or somewhere new, isn't in any chain yet.
    invariant every entry in reached {
      if entry is some(chain) {
        every step in chain.steps {
          is_end.get(links[step].indemnitor) == false
            and reached.get(links[step].indemnitor) is some(some(_))
        }
      }
    }

    invariant every entry in reached {
      if entry is some(chain) { chain.can_go_on(reached, links, is_start, is_end) }
    }

    step = links.find_where(link => {
      reached[link.covered] is not none
        and link.room() > 0
        and (is_end[link.indemnitor] or reached[link.indemnitor] is none)
    }) else {
      prove is_dead_end(reached.map(chain => chain is not none), links, is_start, is_end)
      return none
    }

    link = links[step]
    so_far = reached[link.covered] else panic("the link was chosen because this was reached")
    chain = Chain { start: so_far.start, end: link.indemnitor, steps: so_far.steps + [step] }
    proof one_more_step(so_far, chain, step, reached, links, is_start, is_end)
    if is_end[chain.end] { return chain }
    spec before = reached
    reached[link.indemnitor] = chain
    proof one_more_is_reached(before, reached, link.indemnitor, links, is_start, is_end)
  }
}
