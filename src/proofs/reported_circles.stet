// Why the circles that are listed are real, and leave no other.
part of joint_bill

spec fn Circle.shows(self, set_off: SetOff, indemnities: [Indemnity]) -> Bool {
  set_off.amount == (@set_off else money.unlimited)
    and @companies.size == set_off.steps.size
    and every i, step in set_off.steps {
      step < indemnities.size
        and indemnities[step].indemnitor == @companies[set_off.steps.size - 1 - i]
    }
}

proof fn every_circle_is_listed(outcome: Outcome, case: Case, books: Books, cover: Cover) {
  spec set_offs = cover.set_offs

  require outcome.shows(case, books) and outcome.shows_terms(books, set_offs)
  require cover.has_funds_of(case) and cover.sets_off_every_circle()
  require outcome.indemnities.map(each => each.terms) == cover.indemnities
  require outcome.indemnities.map(each => each.is_circular) == cover.is_circular
  require outcome.circles.size == set_offs.size
  require every i, circle in outcome.circles { circle.shows(set_offs[i], cover.indemnities) }

  claim guarantees.lists_every_circle(outcome, set_offs)

  // This says that each set-off goes around a circle. Without it, the proof takes a long search.
  unfold cover.sets_off_every_circle()
  prove every i, circle in outcome.circles {
    guarantees.is_made_of(circle, set_offs[i], outcome.indemnities)
  }

  left = guarantees.standing(outcome.indemnities, set_offs)
  prove every terms in left { not guarantees.is_circular(terms, left) } by {
    nothing_left_goes_around(:damages, outcome.indemnities, case, cover, terms)
    nothing_left_goes_around(:defense_costs, outcome.indemnities, case, cover, terms)
  }
}

proof fn nothing_left_goes_around(
  bill: BillKind,
  results: [IndemnityResult],
  case: Case,
  cover: Cover,
  terms: Indemnity,
) {
  spec left = guarantees.standing(results, cover.set_offs)

  require case.has_distinct_names() and cover.has_funds_of(case) and cover.sets_off_every_circle()
  require results.map(each => each.terms) == cover.indemnities and left.has(terms)

  claim not guarantees.goes_around(bill, terms, left)

  links = for_bill(bill, cover.funds.standing, cover.indemnities)
  prove every i, each in results {
    if applies(each.terms, bill) {
      links[i].cap == guarantees.cap_left(each.terms, i, cover.set_offs)
        and is_link_for(links[i], case, each.terms)
    }
  }

  if applies(terms, bill) {
    no_bill_comes_back(left.filter(it => applies(it, bill)), case, links, terms)
  }
}

spec fn have_caps(indemnities: [Indemnity], case: Case, links: [Link]) -> Bool {
  every terms in indemnities {
    any link in links { link.cap > 0 and is_link_for(link, case, terms) }
  }
}

proof fn no_bill_comes_back(left: [Indemnity], case: Case, links: [Link], terms: Indemnity) {
  require case.has_distinct_names() and have_caps(left, case, links) and left.has(terms)
  require circles.has_no_circle(links, case.companies.size)
  claim not passes(left, terms.indemnitor, terms.covers)

  if links.first_where(link => link.cap > 0 and is_link_for(link, case, terms)) is some(own) {
    prove every ranking: Ranking, steps: Size {
      if ranking.rises_along(links, case.companies.size) {
        not passes_within(left, terms.indemnitor, terms.covers, steps)
      }
    } by {
      bills_only_pass_upward(left, case, links, ranking, own.indemnitor, steps)
    }
  }
}

proof fn bills_only_pass_upward(
  left: [Indemnity],
  case: Case,
  links: [Link],
  ranking: Ranking,
  from: Int,
  steps: Int,
) {
  require case.has_distinct_names() and have_caps(left, case, links)
  require ranking.rises_along(links, case.companies.size) and 0 <= from < case.companies.size
  claim every to, company in case.companies {
    if passes_within(left, case.companies[from].name, company.name, steps) {
      ranking.ranks[from] <= ranking.ranks[to]
    }
  }

  if steps > 0 {
    bills_only_pass_upward(left, case, links, ranking, from, steps - 1)
  }
}
