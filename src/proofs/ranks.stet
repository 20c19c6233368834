// Why no circle is left once each link's circles have been set off in turn.
part of circles

proof fn no_links_have_no_circle(links: [Link], company_count: Size) {
  require links.size == 0
  claim has_no_circle(links, company_count)

  prove Ranking { ranks: range_list(0, company_count) }.rises_along(links, company_count)
}

pub proof fn lower_caps_make_no_circle(before: [Link], after: [Link], company_count: Int) {
  require has_no_circle(before, company_count) and before.size == after.size
  require every i, link in after {
    link.covered == before[i].covered
      and link.indemnitor == before[i].indemnitor
      and link.cap <= before[i].cap
  }

  claim has_no_circle(after, company_count)
}

proof fn newest_link_makes_no_circle(links: [Link], newest: Int, is_covered: [Bool]) {
  require 0 <= newest < links.size and is_covered.get(links[newest].covered) == true
  require every link in links { link.paid == 0 }
  require has_no_circle(links[..newest], is_covered.size)
  require any group: List<Bool> {
    chains.is_dead_end(group, links[..newest + 1], is_covered, is_covered)
  }

  claim has_no_circle(links[..newest + 1], is_covered.size)

  prove every ranking: Ranking, group: List<Bool> {
    if ranking.rises_along(links[..newest], is_covered.size)
        and chains.is_dead_end(group, links[..newest + 1], is_covered, is_covered) {
      has_no_circle(links[..newest + 1], is_covered.size)
    }
  } by {
    raise_the_backers(links, newest, is_covered, ranking, group)
  }
}

// All those that the covered company's bill could reach are moved above it.
proof fn raise_the_backers(
  links: [Link],
  newest: Int,
  is_covered: [Bool],
  ranking: Ranking,
  group: [Bool],
) {
  require 0 <= newest < links.size and is_covered.get(links[newest].covered) == true
  require every link in links { link.paid == 0 }
  require ranking.rises_along(links[..newest], is_covered.size)
  require chains.is_dead_end(group, links[..newest + 1], is_covered, is_covered)
  claim has_no_circle(links[..newest + 1], is_covered.size)

  rise = ranking.ranks[links[newest].covered] + 1
  ranks = range_list(0, group.size)
    .map(i => ranking.ranks[i] + if group[i] and not is_covered[i] { rise } else { 0 })
  prove Ranking { ranks }.rises_along(links[..newest + 1], is_covered.size)
}

// The links that a bill may use are some of those that were entered, and the marked ones among them
// are what the set-offs left.
pub spec fn are_used_of(
  links: [Link],
  entered: [Link],
  left: [Link],
  is_marked: [Bool],
  applies: [Bool],
) -> Bool {
  links.size == entered.size == left.size == is_marked.size == applies.size
    and every i, link in links {
      link.covered == entered[i].covered == left[i].covered
        and link.indemnitor == entered[i].indemnitor == left[i].indemnitor
        and if link.cap > 0 { applies[i] and (left[i].cap > 0 or not is_marked[i]) }
    }
}

// The links that were on no circle make none with what the set-offs left.
pub proof fn other_links_make_no_circle(
  links: [Link],
  entered: [Link],
  left: [Link],
  is_marked: [Bool],
  applies: [Bool],
  company_count: Int,
) {
  require are_used_of(links, entered, left, is_marked, applies)
  require has_no_circle(left, company_count)
    and marks_every_circle(is_marked, entered, applies, company_count)
  claim has_no_circle(links, company_count)

  prove every passable: List<Link>, ranking: Ranking {
    if marks_circles_of(passable, is_marked, entered, applies, company_count)
        and ranking.rises_along(left, company_count) {
      has_no_circle(links, company_count)
    }
  } by {
    rank_the_rest(links, entered, passable, ranking, 0)
  }
}

// The ranks already rise along the first `done` links, and along any other that could be on a
// circle. For each of the rest, all those that its indemnitor's bill could reach are moved up.
proof fn rank_the_rest(
  links: [Link],
  entered: [Link],
  passable: [Link],
  ranking: Ranking,
  done: Int,
) {
  spec ranks = ranking.ranks

  require 0 <= done <= links.size == entered.size and chains.are_among(links, ranks.size)
  require every rank in ranks { rank >= 0 }
  require every i, link in links {
    link.covered == entered[i].covered
      and link.indemnitor == entered[i].indemnitor
      and if link.cap > 0 {
        passable.has(entered[i])
          and (ranks[link.covered] < ranks[link.indemnitor]
            or (i >= done and never_returns(entered[i], passable, ranks.size)))
      }
  }

  decreases links.size - done

  claim has_no_circle(links, ranks.size)

  if done < links.size and never_returns(entered[done], passable, ranks.size) {
    prove every group: List<Bool> {
      if keeps_away(group, entered[done], passable, ranks.size) { has_no_circle(links, ranks.size) }
    } by {
      rise = ranks[links[done].covered] + 1
      raised = range_list(0, ranks.size).map(i => ranks[i] + if group[i] { rise } else { 0 })
      rank_the_rest(links, entered, passable, Ranking { ranks: raised }, done + 1)
    }
  } else if done < links.size {
    rank_the_rest(links, entered, passable, ranking, done + 1)
  }
}

pub spec fn carry_marks(links: [Link], entered: [Link], is_marked: [Bool]) -> Bool {
  links.size == entered.size == is_marked.size and every i, link in links {
    link.covered == entered[i].covered
      and link.indemnitor == entered[i].indemnitor
      and (link.is_circular or not is_marked[i])
  }
}

pub proof fn unmarked_links_return_nothing(
  links: [Link],
  entered: [Link],
  is_marked: [Bool],
  applies: [Bool],
  company_count: Size,
) {
  require carry_marks(links, entered, is_marked) and chains.are_among(links, company_count)
  require marks_every_circle(is_marked, entered, applies, company_count)
  require company_count <= Size.max_items()
  claim only_returns_along_circles(links, applies, company_count)

  everyone = range_list(0, company_count).map(_ => true)
  prove every company in 0..company_count, passable: List<Link> {
    if marks_circles_of(passable, is_marked, entered, applies, company_count) {
      any group: List<Bool> { has_backers_of(company, group, links, applies, links.size) }
    }
  } by {
    narrow_the_backers(company, everyone, links, entered, passable, is_marked, applies, 0)
  }
}

// Each unmarked link that the company gives keeps some companies away. Those leave the group.
proof fn narrow_the_backers(
  company: Int,
  group: [Bool],
  links: [Link],
  entered: [Link],
  passable: [Link],
  is_marked: [Bool],
  applies: [Bool],
  done: Int,
) {
  require carry_marks(links, entered, is_marked) and 0 <= done <= links.size
  require marks_circles_of(passable, is_marked, entered, applies, group.size)
  require has_backers_of(company, group, links, applies, done) and group.size <= Size.max_items()
  decreases links.size - done
  claim any backers: List<Bool> { has_backers_of(company, backers, links, applies, links.size) }

  if done == links.size { return }
  if applies[done] and not is_marked[done] and links[done].indemnitor == company {
    prove every kept: List<Bool> {
      if keeps_away(kept, entered[done], passable, group.size) {
        any backers: List<Bool> { has_backers_of(company, backers, links, applies, links.size) }
      }
    } by {
      both = range_list(0, group.size).map(i => group[i] and kept[i])
      narrow_the_backers(company, both, links, entered, passable, is_marked, applies, done + 1)
    }
  } else {
    narrow_the_backers(company, group, links, entered, passable, is_marked, applies, done + 1)
  }
}
