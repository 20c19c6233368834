// Why the circles that are found among the links are those among the case's indemnities.
part of joint_bill

proof fn links_lead_where_bills_pass(links: [Link], case: Case, indemnities: [Indemnity]) {
  require case.has_distinct_names() and are_links_for(links, case, indemnities)
  require is_permutation(indemnities, case.indemnities)
  claim every i, link in links {
    leads(links, link.indemnitor, link.covered)
      == passes(case.indemnities, indemnities[i].indemnitor, indemnities[i].covers)
  }

  prove every i, link in links {
    every steps: Size {
      leads_within(links, link.indemnitor, link.covered, steps)
        == passes_within(case.indemnities, indemnities[i].indemnitor, indemnities[i].covers, steps)
    }
  } by {
    same_reach_within(links, case, indemnities, link.indemnitor, steps)
  }
}

proof fn same_reach_within(
  links: [Link],
  case: Case,
  indemnities: [Indemnity],
  from: Int,
  steps: Int,
) {
  require case.has_distinct_names() and are_links_for(links, case, indemnities)
  require is_permutation(indemnities, case.indemnities) and 0 <= from < case.companies.size
  claim every to, company in case.companies {
    leads_within(links, from, to, steps)
      == passes_within(case.indemnities, case.companies[from].name, company.name, steps)
  }

  if steps > 0 { same_reach_within(links, case, indemnities, from, steps - 1) }
}

spec fn Circle.shows(self, set_off: SetOff, indemnities: [Indemnity]) -> Bool {
  set_off.amount == (@set_off else money.unlimited)
    and @companies.size == set_off.steps.size
    and every i, step in set_off.steps {
      step < indemnities.size
        and indemnities[step].indemnitor == @companies[set_off.steps.size - 1 - i]
    }
}

spec fn Outcome.shows_caps(self, links: [Link], set_offs: [SetOff]) -> Bool {
  links.size == 2 * @indemnities.size and every i, each in @indemnities {
    links[i].cap == guarantees.cap_left(each.terms, i, set_offs)
      and links[i].cap + links[@indemnities.size + i].cap == (each.terms.cap else money.unlimited)
  }
}

proof fn every_circle_is_listed(outcome: Outcome, case: Case, ledger: Ledger, set_offs: [SetOff]) {
  require outcome.shows(case, ledger) and outcome.shows_caps(ledger.links, set_offs)
  require circles.has_no_circle(ledger.links[..ledger.standing], case.companies.size)
  require outcome.circles.size == set_offs.size
  require every i, circle in outcome.circles {
    set_offs[i].goes_around(ledger.links)
      and circle.shows(set_offs[i], outcome.indemnities.map(each => each.terms))
  }

  claim guarantees.lists_every_circle(outcome, set_offs)

  left = guarantees.standing(outcome.indemnities, set_offs)
  prove every i, each in outcome.indemnities {
    link = ledger.links[..ledger.standing][i]
    link.cap == guarantees.cap_left(each.terms, i, set_offs) and is_link_for(link, case, each.terms)
  }

  prove every terms in left { not passes(left, terms.indemnitor, terms.covers) } by {
    no_bill_comes_back(left, case, ledger.links[..ledger.standing], terms)
  }
}

spec fn have_caps(indemnities: [Indemnity], case: Case, links: [Link]) -> Bool {
  every terms in indemnities {
    any link in links { link.cap > 0 and is_link_for(link, case, terms) }
  }
}

proof fn no_bill_comes_back(left: [Indemnity], case: Case, links: [Link], terms: Indemnity) {
  require case.has_distinct_names() and have_caps(left, case, links) and left.has(terms)
  require circles.has_no_circle(links, case.companies.size)
  claim not passes(left, terms.indemnitor, terms.covers)

  if links.first_where(link => link.cap > 0 and is_link_for(link, case, terms)) is some(own) {
    prove every ranking: Ranking, steps: Size {
      if ranking.rises_along(links, case.companies.size) {
        not passes_within(left, terms.indemnitor, terms.covers, steps)
      }
    } by {
      bills_only_pass_upward(left, case, links, ranking, own.indemnitor, steps)
    }
  }
}

proof fn bills_only_pass_upward(
  left: [Indemnity],
  case: Case,
  links: [Link],
  ranking: Ranking,
  from: Int,
  steps: Int,
) {
  require case.has_distinct_names() and have_caps(left, case, links)
  require ranking.rises_along(links, case.companies.size) and 0 <= from < case.companies.size
  claim every to, company in case.companies {
    if passes_within(left, case.companies[from].name, company.name, steps) {
      ranking.ranks[from] <= ranking.ranks[to]
    }
  }

  if steps > 0 {
    bills_only_pass_upward(left, case, links, ranking, from, steps - 1)
  }
}
