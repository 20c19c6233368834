// Finds circles of indemnities, and sets their promises off against each other. Money that went all
// the way around would only come back, having used up the same amount of every cap.
part proofs/ranks, proofs/reach

import ./chains { Link }
import ../money { Money }

pub data SetOff {
  steps: List<Size>,  // the positions of the circle's links, each covering the one before it
  amount: Money,      // its smallest cap, which is money.unlimited if it has none
}

// Lowers the caps on each circle until one of them is zero, so that no circle is left. Where
// circles share a link, the one among the higher priorities is set off first.
pub fn set_off(edit links: List<Link>, company_count: Size) -> List<SetOff> {
  proved require every link in links { link.paid == 0 and 0 <= link.cap <= money.unlimited }
  proved require chains.are_among(links, company_count)
  claim terminates
  claim never panics
  claim only_lowers_caps(old links, links)
  claim every each in result { each.goes_around(old links) and each.has_caps(old links) }
  claim every i, link in links { link.cap == cap_left((old links)[i].cap, i, result) }
  claim has_no_circle(links, company_count)

  // Listing the companies first shows the prover that there are few enough to rank, even with no
  // links. Without that, it can call the last claim false for a count that no list could have.
  companies = List.filled_by(company_count, company => company)
  var set_offs = List<SetOff>()
  proof no_links_have_no_circle(links[..0], company_count)
  for newest in 0..links.size {
    invariant only_lowers_caps(old links, links)
    invariant every each in set_offs { each.goes_around(old links) and each.has_caps(old links) }
    invariant every i, link in links { link.cap == cap_left((old links)[i].cap, i, set_offs) }
    invariant has_no_circle(links[..newest], company_count)

    // The earlier links have no circle left, so any circle passes through this company.
    is_covered = companies.map(company => company == links[newest].covered)
    spec before = links
    while chains.find(links[..newest + 1], is_covered, is_covered) is some(circle) {
      decreases links.sum(link => link.cap.units)
      invariant only_lowers_caps(before, links)
      invariant every each in set_offs { each.goes_around(old links) and each.has_caps(old links) }
      invariant every i, link in links { link.cap == cap_left((old links)[i].cap, i, set_offs) }

      amount = circle.room(links)
      lower_caps(edit links, circle.steps, amount)
      set_offs.push(SetOff { steps: circle.steps, amount })
    }

    proof lower_caps_make_no_circle(before[..newest], links[..newest], company_count)
    proof newest_link_makes_no_circle(links, newest, is_covered)
  }

  set_offs
}

// The rest of each link, once a part of it is taken away.
pub fn less(links: [Link], parts: [Link]) -> List<Link> {
  proved require only_lowers_caps(links, parts)

  List.filled_by(links.size, i => Link { ..links[i], cap: links[i].cap - parts[i].cap })
}

// Each link's indemnitor is covered by the next, and the last one's by the first.
pub spec fn SetOff.goes_around(self, links: [Link]) -> Bool {
  @amount > 0
    and @steps.size > 0
    and (every step in @steps { step < links.size })
    and (every i in 1..@steps.size { links[@steps[i]].covered == links[@steps[i - 1]].indemnitor })
    and links[@steps[0]].covered == links[@steps[@steps.size - 1]].indemnitor
}

pub spec fn SetOff.has_caps(self, links: [Link]) -> Bool {
  every step in @steps { step < links.size and links[step].cap > 0 }
}

// What the set-offs leave of the cap of the link at this position.
pub spec fn cap_left(cap: Money, position: Int, set_offs: [SetOff]) -> Money {
  cap - set_offs.sum(each => {
    is_outlasted = cap == money.unlimited and each.amount < cap
    is_on_it = any step in each.steps { step == position }
    if is_on_it and not is_outlasted { each.amount } else { Money(0) }
  })
}

pub spec data Ranking { ranks: List<Int> }

// Wherever a link has any cap, its indemnitor ranks above the company that it covers.
pub spec fn Ranking.rises_along(self, links: [Link], company_count: Int) -> Bool {
  @ranks.size == company_count
    and chains.are_among(links, company_count)
    and (every rank in @ranks { rank >= 0 })
    and every link in links {
      if link.cap > 0 { @ranks[link.covered] < @ranks[link.indemnitor] }
    }
}

pub spec fn has_no_circle(links: [Link], company_count: Int) -> Bool {
  opaque
  any ranking: Ranking { ranking.rises_along(links, company_count) }
}

spec fn only_lowers_caps(before: [Link], after: [Link]) -> Bool {
  before.size == after.size and every i, link in after {
    link == Link { ..before[i], cap: link.cap } and 0 <= link.cap <= before[i].cap
  }
}

fn lower_caps(edit links: List<Link>, steps: [Size], amount: Money) {
  proved require amount > 0 and every link in links { link.cap >= 0 }
  proved require every step in steps { step < links.size and amount <= links[step].cap }
  proved require any step in steps { amount == links[step].cap }
  proved require every j in 0..steps.size {
    every i in 0..j { steps[i] != steps[j] }
  }

  claim only_lowers_caps(old links, links)
  claim links.sum(link => link.cap.units) < (old links).sum(link => link.cap.units)
  claim every i, link in old links {
    links[i].cap
      == if any step in steps { step == i } { cap_after(link.cap, amount) } else { link.cap }
  }

  for at, step in steps {
    invariant every j in at..steps.size { links[steps[j]] == (old links)[steps[j]] }

    links[step].cap = cap_after(links[step].cap, amount)
  }
}

// Only another unlimited promise can cancel one.
fn cap_after(cap: Money, set_off: Money) -> Money {
  if cap == money.unlimited and set_off < cap { cap } else { cap - set_off }
}

// Says whether each link would be on a circle with those that are passable. That includes a circle
// that needs no set-off, because one of its caps is zero or was used up by another circle.
pub fn on_circle(links: [Link], passable: [Link], company_count: Size) -> List<Bool> {
  proved require chains.are_among(links, company_count)
    and chains.are_among(passable, company_count)
  claim never panics
  claim result.size == links.size
  claim every i, link in links { result[i] == leads(passable, link.indemnitor, link.covered) }
  claim every i, link in links { result[i] or never_returns(link, passable, company_count) }

  // lib/graph could search too, but building its Graph isn't proved never to panic.
  indemnitors = indemnitors_of_each(passable, company_count)
  links.map(link => {
    is_reached = reached_from(link.indemnitor, indemnitors)
    proof search_is_exact(is_reached, indemnitors, passable, link.indemnitor)
    proof search_is_closed(is_reached, indemnitors, passable, link)
    is_reached[link.covered]
  })
}

// No passable link leads out of the group, which has this link's indemnitor and not the company
// that it covers.
spec fn keeps_away(group: [Bool], link: Link, passable: [Link], company_count: Int) -> Bool {
  group.size == company_count
    and group.get(link.indemnitor) == true
    and group.get(link.covered) == false
    and every other in passable {
      if group.get(other.covered) == true { group.get(other.indemnitor) == true }
    }
}

pub spec fn never_returns(link: Link, passable: [Link], company_count: Int) -> Bool {
  opaque
  any group: List<Bool> { keeps_away(group, link, passable, company_count) }
}

// Among the links that apply to a bill, only those that are marked can be on a circle.
pub spec fn marks_every_circle(
  is_marked: [Bool],
  links: [Link],
  applies: [Bool],
  company_count: Int,
) -> Bool {
  opaque
  any passable: List<Link> {
    marks_circles_of(passable, is_marked, links, applies, company_count)
  }
}

pub spec fn marks_circles_of(
  passable: [Link],
  is_marked: [Bool],
  links: [Link],
  applies: [Bool],
  company_count: Int,
) -> Bool {
  links.size == is_marked.size == applies.size and every i, link in links {
    if applies[i] {
      passable.has(link) and (is_marked[i] or never_returns(link, passable, company_count))
    }
  }
}

// The group has the company, and no link that applies leads out of it. Of the first `count`, only
// circular ones lead from it back to the company.
pub spec fn has_backers_of(
  company: Int,
  group: [Bool],
  links: [Link],
  applies: [Bool],
  count: Int,
) -> Bool {
  group.get(company) == true and every i, link in links {
    if applies.get(i) == true and group.get(link.covered) == true {
      group.get(link.indemnitor) == true
        and (link.is_circular or link.indemnitor != company or i >= count)
    }
  }
}

pub spec fn only_returns_along_circles(links: [Link], applies: [Bool], company_count: Int) -> Bool {
  opaque
  every company in 0..company_count {
    any group: List<Bool> { has_backers_of(company, group, links, applies, links.size) }
  }
}

fn indemnitors_of_each(links: [Link], company_count: Size) -> List<List<Int>> {
  proved require chains.are_among(links, company_count)
  claim never panics
  claim result.size == company_count and are_indemnitors_in(result, links)

  var indemnitors = List.filled(company_count, List<Int>())
  for link in links { indemnitors[link.covered].push(link.indemnitor) }

  indemnitors
}

// Marks the company, its indemnitors, their indemnitors and so on.
fn reached_from(company: Size, indemnitors: [List<Int>]) -> List<Bool> {
  proved require company < indemnitors.size
  proved require every list in indemnitors, next in list { 0 <= next < indemnitors.size }
  claim terminates
  claim never panics
  claim result.size == indemnitors.size
  claim any found: List<Int> { is_search(found, found.size, result, indemnitors, company) }

  var is_reached = List.filled(indemnitors.size, false)
  is_reached[company] = true
  var found: List<Int> = [company], done = 0
  while done < found.size {
    decreases indemnitors.size - done

    nexts = indemnitors[found[done]]
    for at, next in nexts {
      invariant is_search(found, done, is_reached, indemnitors, company)
      invariant every i in 0..at { is_reached[nexts[i]] }

      if is_reached[next] { continue }
      is_reached[next] = true
      found.push(next)
    }

    done += 1
  }

  is_reached
}

// One company's bill can pass to the other along no more than this many links, whatever their caps.
pub spec fn leads_within(links: [Link], from: Int, to: Int, steps: Int) -> Bool {
  decreases max(steps, 0)

  from == to
    or steps > 0 and any link in links {
      link.indemnitor == to and leads_within(links, from, link.covered, steps - 1)
    }
}

pub spec fn leads(links: [Link], from: Int, to: Int) -> Bool {
  any steps: Size { leads_within(links, from, to, steps) }
}
