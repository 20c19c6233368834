// Why no circle is left once each link's circles have been set off in turn.
part of circles

proof fn no_links_have_no_circle(links: [Link], company_count: Size) {
  require links.size == 0
  claim has_no_circle(links, company_count)

  prove Ranking { ranks: range_list(0, company_count) }.rises_along(links, company_count)
}

pub proof fn lower_caps_make_no_circle(before: [Link], after: [Link], company_count: Int) {
  require has_no_circle(before, company_count) and before.size == after.size
  require every i, link in after {
    link.covered == before[i].covered
      and link.indemnitor == before[i].indemnitor
      and link.cap <= before[i].cap
  }

  claim has_no_circle(after, company_count)
}

proof fn newest_link_makes_no_circle(links: [Link], newest: Int, is_covered: [Bool]) {
  require 0 <= newest < links.size and is_covered.get(links[newest].covered) == true
  require every link in links { link.paid == 0 }
  require has_no_circle(links[..newest], is_covered.size)
  require any group: List<Bool> {
    chains.is_dead_end(group, links[..newest + 1], is_covered, is_covered)
  }

  claim has_no_circle(links[..newest + 1], is_covered.size)

  prove every ranking: Ranking, group: List<Bool> {
    if ranking.rises_along(links[..newest], is_covered.size)
        and chains.is_dead_end(group, links[..newest + 1], is_covered, is_covered) {
      has_no_circle(links[..newest + 1], is_covered.size)
    }
  } by {
    raise_the_backers(links, newest, is_covered, ranking, group)
  }
}

// All those that the covered company's bill could reach are moved above it.
proof fn raise_the_backers(
  links: [Link],
  newest: Int,
  is_covered: [Bool],
  ranking: Ranking,
  group: [Bool],
) {
  require 0 <= newest < links.size and is_covered.get(links[newest].covered) == true
  require every link in links { link.paid == 0 }
  require ranking.rises_along(links[..newest], is_covered.size)
  require chains.is_dead_end(group, links[..newest + 1], is_covered, is_covered)
  claim has_no_circle(links[..newest + 1], is_covered.size)

  rise = ranking.ranks[links[newest].covered] + 1
  ranks = range_list(0, group.size)
    .map(i => ranking.ranks[i] + if group[i] and not is_covered[i] { rise } else { 0 })
  prove Ranking { ranks }.rises_along(links[..newest + 1], is_covered.size)
}
