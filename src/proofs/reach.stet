// Why a search of the graph finds just the companies that the links lead to.
part of circles

spec fn are_indemnitors_in(indemnitors: [List<Int>], links: [Link]) -> Bool {
  chains.are_among(links, indemnitors.size)
    and (every link in links { indemnitors[link.covered].has(link.indemnitor) })
    and every covered in 0..indemnitors.size, next in indemnitors[covered] {
      any link in links { link.covered == covered and link.indemnitor == next }
    }
}

// The search has found each marked company from an earlier one, and has gone on from the first
// `done` of them.
spec fn is_search(
  found: [Int],
  done: Int,
  is_reached: [Bool],
  indemnitors: [List<Int>],
  from: Int,
) -> Bool {
  is_reached.size == indemnitors.size
    and 0 <= done <= found.size == is_reached.count(is_marked => is_marked)
    and found.first() == from
    and (every company in found { is_reached.get(company) == true })
    and (every company, is_marked in is_reached {
      if is_marked { found.has(company) }
    })
    and (every i in 0..done, next in indemnitors[found[i]] { is_reached.get(next) == true })
    and every i in 1..found.size {
      any j in 0..i { indemnitors[found[j]].has(found[i]) }
    }
}

proof fn search_is_exact(is_reached: [Bool], indemnitors: [List<Int>], links: [Link], from: Int) {
  require are_indemnitors_in(indemnitors, links) and indemnitors.size <= 1 << 56
  require any found: List<Int> { is_search(found, found.size, is_reached, indemnitors, from) }
  claim every to, is_marked in is_reached { is_marked == leads(links, from, to) }

  prove every found: List<Int> {
    if is_search(found, found.size, is_reached, indemnitors, from) {
      every to, is_marked in is_reached { is_marked == leads(links, from, to) }
    }
  } by {
    prove every to: Int, steps: Size {
      if leads_within(links, from, to, steps) { found.has(to) }
    } by {
      nothing_is_missed(links, found, from, to, steps)
    }

    prove every i, company in found { leads_within(links, from, company, i) } by {
      nothing_else_is_found(links, found, from, i, i)
    }
  }
}

proof fn search_is_closed(
  is_reached: List<Bool>,
  indemnitors: [List<Int>],
  links: [Link],
  link: Link,
) {
  require are_indemnitors_in(indemnitors, links) and link.covered < is_reached.size
  require any found: List<Int> {
    is_search(found, found.size, is_reached, indemnitors, link.indemnitor)
  }

  claim is_reached[link.covered] or never_returns(link, links, indemnitors.size)

  prove is_reached[link.covered] or keeps_away(is_reached, link, links, indemnitors.size)
}

proof fn nothing_is_missed(links: [Link], found: [Int], from: Int, to: Int, steps: Int) {
  require found.has(from) and leads_within(links, from, to, steps)
  require every link in links {
    if found.has(link.covered) { found.has(link.indemnitor) }
  }

  claim found.has(to)

  if from != to
      and links.first_where(
        link => link.indemnitor == to and leads_within(links, from, link.covered, steps - 1)
      ) is some(last) {
    nothing_is_missed(links, found, from, last.covered, steps - 1)
  }
}

spec fn is_found_in_order(found: [Int], links: [Link], from: Int) -> Bool {
  every i, company in found {
    company == from
      or any j in 0..i, link in links { link.covered == found[j] and link.indemnitor == company }
  }
}

proof fn nothing_else_is_found(links: [Link], found: [Int], from: Int, at: Int, steps: Int) {
  require is_found_in_order(found, links, from) and 0 <= at < found.size and at <= steps
  decreases at
  claim leads_within(links, from, found[at], steps)

  prove every j in 0..at { leads_within(links, from, found[j], steps - 1) } by {
    nothing_else_is_found(links, found, from, j, steps - 1)
  }
}
