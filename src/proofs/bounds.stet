// Why no indemnity pays more than the companies have paid out between them. So money.unlimited,
// which is above that, is never reached.
part of ledger

// The set-offs left no circle, and every link that could bring a cost back is marked as circular.
pub spec fn Ledger.can_be_ranked(self) -> Bool {
  opaque
  circles.has_no_circle(@links[..@standing_count], @purses.size) and every i in 0..@purses.size {
    any backers: Ranking { @ranks_backers_of(i, backers.ranks) }
  }
}

// Each of the links is in the ledger as two parts, which have no caps unless it applies.
pub spec fn Ledger.has_parts_of(self, links: [Link], applies: [Bool]) -> Bool {
  @standing_count == links.size == applies.size
    and @links.size == 2 * links.size
    and every i, part in @links {
      at = if i < @standing_count { i } else { i - @standing_count }
      part.covered == links[at].covered
        and part.indemnitor == links[at].indemnitor
        and (part.is_circular == links[at].is_circular or i >= @standing_count)
        and (applies[at] or part.cap == 0)
    }
}

pub proof fn backers_can_be_ranked(ledger: Ledger, links: [Link], applies: [Bool]) {
  spec count = ledger.purses.size

  require circles.has_no_circle(ledger.links[..ledger.standing_count], count)
  require ledger.has_parts_of(links, applies)
    and circles.only_returns_along_circles(links, applies, count)

  claim ledger.can_be_ranked()

  prove every company in 0..count, ranking: Ranking, group: List<Bool> {
    if ledger.is_ranked_by(ranking)
        and circles.has_backers_of(company, group, links, applies, links.size) {
      any backers: Ranking { ledger.ranks_backers_of(company, backers.ranks) }
    }
  } by {
    ranks = range_list(0, count).map(i => if group.get(i) == true { ranking.ranks[i] } else { -1 })
    prove ledger.ranks_backers_of(company, Ranking { ranks }.ranks)
  }
}

pub proof fn nothing_exceeds_the_total(ledger: Ledger, total: Money) {
  require ledger.can_be_ranked() and ledger.is_sound() and ledger.has_paid_out(total)
  claim ledger.is_within(total) and ledger.purses.sum(purse => purse.cost) == total
  claim ledger.keeps_to_retentions()

  costs_total_what_was_paid_out(ledger, total)
  prove ledger.backs_every_outlay()
  prove every i in 0..ledger.purses.size, backers: Ranking {
    if ledger.ranks_backers_of(i, backers.ranks) { ledger.outlay(i) <= total }
  } by {
    prove ledger.backs_outlay_of(i, backers.ranks)
    unfold cents_above(ledger.purses, backers.ranks, -1)
  }

  prove every i in 0..ledger.purses.size { ledger.outlay(i) <= total }
  prove every i in 0..ledger.purses.size { paid_by(ledger.links, i) <= total }
  prove every link in ledger.links { link.paid <= received_by(ledger.links, link.covered) }
}

proof fn costs_total_what_was_paid_out(ledger: Ledger, total: Money) {
  require ledger.has_paid_out(total)
  claim range_list(0, ledger.purses.size).sum(i => ledger.purses[i].cost.units) == total.units

  indemnities_net_to_nothing(ledger.links, ledger.purses.size)
}

proof fn indemnities_net_to_nothing(links: [Link], company_count: Size) {
  require chains.are_among(links, company_count)
  claim range_list(0, company_count).sum(i => net_indemnity(links, i)) == 0

  everyone = range_list(0, company_count)
  prove every link in links { everyone.sum(i => net_along(link, i)) == 0 } by {
    only_its_ends_count(link, company_count)
  }

  sum_by_rows_or_columns(
    links,
    everyone,
    (link, i) => net_along(link, i),
    _ => 0,
    i => net_indemnity(links, i),
  )
}

pub proof fn net_indemnity_is_the_difference(links: [Link], company: Int) {
  claim net_indemnity(links, company)
    == (paid_by(links, company) - received_by(links, company)).units
}

spec fn net_along(link: Link, company: Int) -> Int {
  only_for(link.indemnitor, company, link.paid) - only_for(link.covered, company, link.paid)
}

proof fn only_its_ends_count(link: Link, company_count: Int) {
  require link.covered < company_count and link.indemnitor < company_count
  claim range_list(0, company_count).sum(i => net_along(link, i)) == 0

  prove every n in 0..=company_count {
    range_list(0, n).sum(i => net_along(link, i))
      == (if link.indemnitor < n { link.paid.units } else { 0 })
        - (if link.covered < n { link.paid.units } else { 0 })
  }
}
