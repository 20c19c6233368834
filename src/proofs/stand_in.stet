// Why a search with a stand-in finds a chain just when the retentions allow one.
part of retentions

// The stand-in is the last start. The others are real ones, and are all there for a bill.
spec fn Retentions.keeps_starts(self, starts: [Bool], is_start: [Bool]) -> Bool {
  starts.size == is_start.size + 1 and starts[is_start.size] and every i, starts_here in is_start {
    starts[i] == starts_here or (starts_here and @purpose == :to_be_repaid)
  }
}

// Of the first `count` links, any that can be used from one of these starts may come first.
spec fn Retentions.lets_start(self, starts: [Bool], links: [Link], count: Int) -> Bool {
  every i, link in links {
    if i < count
        and starts.get(link.covered) == true
        and link.paid < link.cap
        and is_reached(self, i) {
      may_pay_first(self, link, i, 0.01)
    }
  }
}

spec fn Retentions.searches(
  self,
  links: [Link],
  is_start: [Bool],
  searched: [Link],
  starts: [Bool],
) -> Bool {
  @keeps_starts(starts, is_start)
    and @lets_start(starts, links, links.size)
    and chains.are_among(links, is_start.size)
    and searched.size == links.size
    and every i, link in links {
      is_moved =
        is_start[link.covered] and not starts[link.covered] and may_pay_first(self, link, i, 0.01)
      searched[i].covered == (if is_moved { is_start.size } else { link.covered })
        and searched[i].indemnitor == link.indemnitor
        and (searched[i].paid < searched[i].cap) == (link.paid < link.cap and is_reached(self, i))
    }
}

proof fn dead_end_is_closed(
  retentions: Retentions,
  links: [Link],
  is_start: [Bool],
  is_end: [Bool],
  searched: [Link],
  starts: [Bool],
  ends: [Bool],
) {
  require retentions.searches(links, is_start, searched, starts) and ends == is_end + [false]
  require any group: List<Bool> { chains.is_dead_end(group, searched, starts, ends) }
  claim any group: List<Bool> { is_closed(group, links, retentions, is_start, is_end) }
}

proof fn found_chain_is_allowed(
  retentions: Retentions,
  links: [Link],
  is_start: [Bool],
  is_end: [Bool],
  searched: [Link],
  starts: [Bool],
  ends: [Bool],
  found: Chain,
) {
  require retentions.searches(links, is_start, searched, starts) and ends == is_end + [false]
  require is_start.size == is_end.size
  require found.runs_along(searched)
    and found.steps.size > 0
    and found.covers_nobody_twice(searched)
    and found.passes_no_end(searched, ends)
  require starts.get(found.start) == true and ends.get(found.end) == true

  spec chain = Chain { ..found, start: links[found.steps[0]].covered }

  claim is_allowed(chain, links, retentions, is_start, is_end)
}
