// Why the chain that's found keeps to the priorities, and never comes back to a company.
part of chains

spec fn Chain.covers_only(self, reached: [Chain?], links: [Link]) -> Bool {
  every i in 0..@steps.size { reached.get(@company_at(links, i)) is some(some(_)) }
}

spec fn Chain.can_go_on(
  self,
  reached: [Chain?],
  links: [Link],
  is_start: [Bool],
  is_end: [Bool],
) -> Bool {
  opaque
  @keeps_to_priority(links, is_start, is_end)
    and @covers_nobody_twice(links)
    and @covers_only(reached, links)
    and (is_start.get(@end) == true or is_end.get(@end) == false)
    and every i in 0..@steps.size { @company_at(links, i) != @end }
}

proof fn one_more_step(
  so_far: Chain,
  chain: Chain,
  step: Size,
  reached: [Chain?],
  links: [Link],
  is_start: [Bool],
  is_end: [Bool],
) {
  require so_far.runs_along(links) and so_far.can_go_on(reached, links, is_start, is_end)
  require chain.start == so_far.start and chain.steps == so_far.steps + [step]
  require step < links.size and reached.get(so_far.end) is some(some(_))
  require is_dead_end(reached.map(entry => entry is not none), links[..step], is_start, is_end)
  require every company, entry in reached {
    if entry is some(other) {
      other.end == company and other.can_go_on(reached, links, is_start, is_end)
    }
  }

  claim chain.keeps_to_priority(links, is_start, is_end)
  claim chain.covers_nobody_twice(links) and chain.covers_only(reached, links)

  prove every company, entry in reached {
    if entry is not none { is_cut_off(company, step, links, is_start, is_end) }
  } by {
    // Those that have been reached are the dead end.
    prove reached.map(other => other is not none).get(company) == true
  }
}

proof fn one_more_is_reached(
  before: [Chain?],
  after: [Chain?],
  company: Int,
  links: [Link],
  is_start: [Bool],
  is_end: [Bool],
) {
  require 0 <= company < before.size == after.size and is_end.get(company) == false
  require before[company] is none and every i, entry in after { i == company or entry == before[i] }
  require after[company] is some(chain)
    and chain.end == company
    and chain.keeps_to_priority(links, is_start, is_end)
    and chain.covers_nobody_twice(links)
    and chain.covers_only(before, links)
  require every entry in before {
    if entry is some(other) { other.can_go_on(before, links, is_start, is_end) }
  }

  claim every entry in after {
    if entry is some(other) { other.can_go_on(after, links, is_start, is_end) }
  }
}
