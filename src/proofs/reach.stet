// Why a search of the graph finds just the companies that the links lead to.
part of circles

spec fn is_graph_of(promises: Graph, links: [Link]) -> Bool {
  (every link in links {
    link.covered < promises.node_count
      and link.indemnitor < promises.node_count
      and promises.successors(link.covered).has(u32(link.indemnitor))
  })
    and every from in 0..promises.node_count {
      every to in promises.successors(from) {
        any link in links { link.covered == from and link.indemnitor == to }
      }
    }
}

// The search goes on from each company that it finds, and finds each one from an earlier one.
spec fn is_search(found: [u32], promises: Graph, from: Int) -> Bool {
  found.size <= 1 << 48
    and (every node in found { node < promises.node_count })
    and (any node in found { node == from })
    and (every node in found, next in promises.successors(node) { found.has(next) })
    and every i, node in found {
      node == from or any j in 0..i { promises.successors(found[j]).has(node) }
    }
}

proof fn search_is_exact(promises: Graph, links: [Link], from: Int, found: [u32]) {
  require is_graph_of(promises, links) and is_search(found, promises, from)
  claim every to: u32 { found.has(to) == leads(links, from, to) }

  companies = found.map(node => Int(node))
  prove every link in links {
    if companies.has(link.covered) { companies.has(link.indemnitor) }
  }

  prove every to: u32, steps: Size {
    if leads_within(links, from, to, steps) { found.has(to) }
  } by {
    nothing_is_missed(links, companies, from, to, steps)
  }

  prove is_found_in_order(companies, links, from)
  prove every i, node in found { leads_within(links, from, node, i) } by {
    nothing_else_is_found(links, companies, from, i, i)
  }
}

proof fn nothing_is_missed(links: [Link], found: [Int], from: Int, to: Int, steps: Int) {
  require found.has(from) and leads_within(links, from, to, steps)
  require every link in links {
    if found.has(link.covered) { found.has(link.indemnitor) }
  }

  claim found.has(to)

  if from != to
      and links.first_where(
        link => link.indemnitor == to and leads_within(links, from, link.covered, steps - 1)
      ) is some(last) {
    nothing_is_missed(links, found, from, last.covered, steps - 1)
  }
}

spec fn is_found_in_order(found: [Int], links: [Link], from: Int) -> Bool {
  every i, company in found {
    company == from
      or any j in 0..i, link in links { link.covered == found[j] and link.indemnitor == company }
  }
}

proof fn nothing_else_is_found(links: [Link], found: [Int], from: Int, at: Int, steps: Int) {
  require is_found_in_order(found, links, from) and 0 <= at < found.size and at <= steps
  decreases at
  claim leads_within(links, from, found[at], steps)

  prove every j in 0..at { leads_within(links, from, found[j], steps - 1) } by {
    nothing_else_is_found(links, found, from, j, steps - 1)
  }
}
