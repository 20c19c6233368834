// Why the circles that are found among the links are those among the case's indemnities.
part of division

proof fn links_lead_where_bills_pass(links: [Link], case: Case, indemnities: [Indemnity]) {
  require case.has_distinct_names() and are_links_for(links, case, indemnities)
  require is_permutation(indemnities, case.indemnities)
  claim every i, link in links {
    leads(links, link.indemnitor, link.covered)
      == passes(case.indemnities, indemnities[i].indemnitor, indemnities[i].covers)
  }

  prove every i, link in links {
    every steps: Size {
      leads_within(links, link.indemnitor, link.covered, steps)
        == passes_within(case.indemnities, indemnities[i].indemnitor, indemnities[i].covers, steps)
    }
  } by {
    same_reach_within(links, case, indemnities, link.indemnitor, steps)
  }
}

proof fn same_reach_within(
  links: [Link],
  case: Case,
  indemnities: [Indemnity],
  from: Int,
  steps: Int,
) {
  require case.has_distinct_names() and are_links_for(links, case, indemnities)
  require is_permutation(indemnities, case.indemnities) and 0 <= from < case.companies.size
  claim every to, company in case.companies {
    leads_within(links, from, to, steps)
      == passes_within(case.indemnities, case.companies[from].name, company.name, steps)
  }

  if steps > 0 { same_reach_within(links, case, indemnities, from, steps - 1) }
}
