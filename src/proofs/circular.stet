// Why the circles that are found among the links are those among the case's indemnities, and why
// the set-offs leave none for either bill.
part of cover

spec fn are_the_first_chosen(chosen: [Link], links: [Link], is_chosen: [Bool], count: Int) -> Bool {
  count <= links.size == is_chosen.size
    and (every i in 0..count {
      if is_chosen[i] { chosen.has(links[i]) }
    })
    and every link in chosen {
      any i in 0..count { is_chosen[i] and links[i] == link }
    }
}

spec fn stand_for(links: [Link], case: Case, indemnities: [Indemnity]) -> Bool {
  (every link in links {
    any terms in indemnities { is_link_for(link, case, terms) }
  })
    and every terms in indemnities {
      any link in links { is_link_for(link, case, terms) }
    }
}

proof fn links_lead_where_bills_pass(
  bill: BillKind,
  passable: [Link],
  links: [Link],
  applies: [Bool],
  case: Case,
  indemnities: [Indemnity],
) {
  require case.has_distinct_names() and are_links_for(links, case, indemnities)
  require is_permutation(indemnities, case.indemnities)
  require applies == indemnities.map(terms => guarantees.applies(terms, bill))
  require are_the_first_chosen(passable, links, applies, links.size)
  claim every i, link in links {
    (applies[i] and leads(passable, link.indemnitor, link.covered))
      == guarantees.goes_around(bill, indemnities[i], case.indemnities)
  }

  usable = case.indemnities.filter(it => guarantees.applies(it, bill))

  prove stand_for(passable, case, usable)
  prove every i, link in links {
    every steps: Size {
      leads_within(passable, link.indemnitor, link.covered, steps)
        == passes_within(usable, indemnities[i].indemnitor, indemnities[i].covers, steps)
    }
  } by {
    same_reach_within(passable, case, usable, link.indemnitor, steps)
  }
}

proof fn same_reach_within(
  links: [Link],
  case: Case,
  indemnities: [Indemnity],
  from: Int,
  steps: Int,
) {
  require case.has_distinct_names() and stand_for(links, case, indemnities)
  require 0 <= from < case.companies.size
  claim every to, company in case.companies {
    leads_within(links, from, to, steps)
      == passes_within(indemnities, case.companies[from].name, company.name, steps)
  }

  if steps > 0 { same_reach_within(links, case, indemnities, from, steps - 1) }
}

spec fn marks_every_circle_of(
  bill: BillKind,
  is_marked: [Bool],
  links: [Link],
  indemnities: [Indemnity],
  company_count: Int,
) -> Bool {
  applies = indemnities.map(terms => guarantees.applies(terms, bill))
  circles.marks_every_circle(is_marked, links, applies, company_count)
}

proof fn bill_has_no_circle(
  bill: BillKind,
  case: Case,
  indemnities: [Indemnity],
  standing: [Link],
  entered: [Link],
  left: [Link],
  is_marked: [Bool],
) {
  spec count = case.companies.size

  require standing.size == entered.size == left.size == is_marked.size == indemnities.size
  require circles.has_no_circle(left, count)
    and marks_every_circle_of(bill, is_marked, entered, indemnities, count)
  require every i, link in standing {
    link.covered == entered[i].covered == left[i].covered
      and link.indemnitor == entered[i].indemnitor == left[i].indemnitor
      and if is_marked[i] { link.cap == left[i].cap and link.is_circular }
  }

  claim has_only_marked_circles(bill, standing, indemnities, count)

  applies = indemnities.map(terms => guarantees.applies(terms, bill))
  links = for_bill(bill, standing, indemnities)
  circles.other_links_make_no_circle(links, entered, left, is_marked, applies, count)
  circles.unmarked_links_return_nothing(links, entered, is_marked, applies, count)
}
