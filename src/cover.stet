// Turns a case's companies and indemnities into the funds for its first bill.
part proofs/circular

import ../cases { BillKind, Case, Company, Indemnity, includes }
import ./chains { Link }
import ./circles { SetOff, leads, leads_within }
import ./funds { Funds }
import ./guarantees { passes, passes_within }
import ./ledger { Purse }
import ../money { Money }

pub data Cover {
  indemnities: List<Indemnity>,  // in priority order
  is_circular: List<Bool>,
  set_offs: List<SetOff>,
  funds: Funds,
}

pub spec fn is_link_for(link: Link, case: Case, terms: Indemnity) -> Bool {
  link.covered < case.companies.size
    and link.indemnitor < case.companies.size
    and case.companies[link.covered].name == terms.covers
    and case.companies[link.indemnitor].name == terms.indemnitor
}

spec fn are_links_for(links: [Link], case: Case, indemnities: [Indemnity]) -> Bool {
  links.size == indemnities.size
    and every i, link in links { is_link_for(link, case, indemnities[i]) }
}

pub spec fn Cover.lists_indemnities_of(self, case: Case) -> Bool {
  is_permutation(@indemnities, case.indemnities)
    and (every i in 1..@indemnities.size {
      @indemnities[i - 1].priority <= @indemnities[i].priority
    })
    and @is_circular.size == @indemnities.size
    and every i, terms in @indemnities {
      @is_circular[i] == guarantees.is_circular(terms, case.indemnities)
    }
}

// Each company has a purse, and each indemnity is in two parts.
pub spec fn Cover.has_funds_of(self, case: Case) -> Bool {
  @funds.are_unused()
    and @funds.purses.size == case.companies.size
    and @funds.standing.size == @indemnities.size
    and (every i, purse in @funds.purses {
      purse.cost == (case.companies[i].settlement else Money(0))
        and purse.limit == purse.cost + (case.companies[i].means else money.unlimited)
    })
    and every i, terms in @indemnities {
      standing = @funds.standing[i]
      set_off = @funds.set_off[i]
      is_link_for(standing, case, terms)
        and set_off.covered == standing.covered
        and set_off.indemnitor == standing.indemnitor
        and set_off.retention == standing.retention == terms.retention
        and standing.cap == guarantees.cap_left(terms, i, @set_offs)
        and standing.cap + set_off.cap == (terms.cap else money.unlimited)
        and (terms.retention == 0 or set_off.cap == 0)
    }
}

// The links, with a cap of zero for those whose indemnities don't apply to this bill.
pub spec fn for_bill(bill: BillKind, links: [Link], indemnities: [Indemnity]) -> [Link] {
  range_list(0, links.size).map(i => {
    applies = indemnities.get(i) is some(terms) and guarantees.applies(terms, bill)
    if applies { links[i] } else { Link { ..links[i], cap: 0 } }
  })
}

pub spec fn Cover.sets_off_every_circle(self) -> Bool {
  opaque
  (every each in @set_offs {
    each.goes_around(@funds.standing)
      and every step in each.steps { @is_circular.get(step) == true }
  })
    and every bill: BillKind {
      has_only_marked_circles(bill, @funds.standing, @indemnities, @funds.purses.size)
    }
}

// The caps leave this bill no circle, and whatever the caps, any circle's links are marked.
spec fn has_only_marked_circles(
  bill: BillKind,
  standing: [Link],
  indemnities: [Indemnity],
  company_count: Int,
) -> Bool {
  links = for_bill(bill, standing, indemnities)
  applies = indemnities.map(terms => guarantees.applies(terms, bill))
  circles.has_no_circle(links, company_count)
    and circles.only_returns_along_circles(links, applies, company_count)
}

// Fails with a cases.Refusal if an indemnity names no company, or is restricted and on a circle.
pub fn Cover.of(case: Case) -> Cover fails cases.Refusal {
  proved require case.has_distinct_names()
  claim terminates
  claim never panics
  claim succeeds == case.has_valid_indemnities()
  claim if succeeds { result.lists_indemnities_of(case) }
  claim if succeeds { result.has_funds_of(case) }
  claim if succeeds { result.sets_off_every_circle() }

  indemnities = case.indemnities.sorted_by(indemnity => indemnity.priority)
  entered = indemnities.map(indemnity => link_for(case, indemnity))
  for_damages = on_circle_for(:damages, case, indemnities, entered)
  for_defense = on_circle_for(:defense_costs, case, indemnities, entered)
  is_circular = List.filled_by(indemnities.size, i => for_damages[i] or for_defense[i])
  for i, terms in indemnities {
    invariant every j in 0..i { not (is_circular[j] and indemnities[j].is_restricted()) }

    if is_circular[i] and terms.is_restricted() {
      fail cases.Refusal.restricted_on_circle(terms.indemnitor, terms.covers)
    }
  }

  // Only the circular ones are set off, since promises for different bills can make a ring too. An
  // unlimited promise that outlasts a circle has lost nothing.
  circular = chains.only(entered, is_circular)
  var left = copy circular
  set_offs = circles.set_off(edit left, case.companies.size)
  set_off = circles.less(circular, left)
  var standing = circles.less(entered, set_off)
  for i in 0..standing.size { standing[i].is_circular = is_circular[i] }
  prove every i, link in standing { link.cap == circles.cap_left(entered[i].cap, i, set_offs) }

  proof bill_has_no_circle(:damages, case, indemnities, standing, entered, left, for_damages)
  proof bill_has_no_circle(:defense_costs, case, indemnities, standing, entered, left, for_defense)
  funds = Funds { purses: case.companies.map(purse_for), standing, set_off }
  Cover { indemnities, is_circular, set_offs, funds }
}

pub fn which_apply_to(bill: BillKind, indemnities: [Indemnity]) -> List<Bool> {
  claim never panics
  claim result == indemnities.map(terms => guarantees.applies(terms, bill))

  indemnities.map(terms => includes(terms.applies_to, bill))
}

// Says whether this bill could pass through each indemnity and all the way around.
fn on_circle_for(
  bill: BillKind,
  case: Case,
  indemnities: [Indemnity],
  entered: [Link],
) -> List<Bool> {
  proved require case.has_distinct_names() and are_links_for(entered, case, indemnities)
  proved require is_permutation(indemnities, case.indemnities)
  claim never panics
  claim result.size == indemnities.size and every i, terms in indemnities {
    result[i] == guarantees.goes_around(bill, terms, case.indemnities)
  }

  claim marks_every_circle_of(bill, result, entered, indemnities, case.companies.size)

  applies = which_apply_to(bill, indemnities)
  var passable = List<Link>()
  for at, link in entered {
    if applies[at] { passable.push(link) }
  }

  comes_back = circles.on_circle(entered, passable, case.companies.size)
  proof links_lead_where_bills_pass(bill, passable, entered, applies, case, indemnities)
  List.filled_by(entered.size, i => applies[i] and comes_back[i])
}

fn purse_for(company: Company) -> Purse {
  settlement = company.paid_to_settle()
  Purse { limit: settlement + (company.means else money.unlimited), cost: settlement }
}

fn link_for(case: Case, indemnity: Indemnity) -> Link {
  Link {
    covered: case.position_of(indemnity.covers),
    indemnitor: case.position_of(indemnity.indemnitor),
    cap: indemnity.cap else money.unlimited,
    retention: indemnity.retention,
  }
}
