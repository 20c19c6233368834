// Why no indemnity pays more than the companies have paid out between them, or twice that if costs
// may come back. So money.unlimited, which is above that, is never reached.
part of ledger

pub proof fn nothing_exceeds_the_total(ledger: Ledger, total: Money) {
  require circles.has_no_circle(ledger.links[..ledger.standing], ledger.purses.size)
  require ledger.is_sound() and ledger.has_paid_out(total)
  claim ledger.is_within(total) and ledger.purses.sum(purse => purse.cost) == total
  claim ledger.keeps_to_retentions()

  costs_total_what_was_paid_out(ledger, total)
  prove every ranking: Ranking {
    if ledger.is_ranked_by(ranking) { ledger.is_within(total) }
  } by {
    ranked_ledger_is_within(ledger, ranking, total)
  }
}

proof fn ranked_ledger_is_within(ledger: Ledger, ranking: Ranking, total: Money) {
  require ledger.backs_every_receipt(ranking.ranks) and ledger.has_paid_out(total)
  claim ledger.is_within(total)

  ranks = ranking.ranks
  costs_total_what_was_paid_out(ledger, total)
  most = if ledger.may_come_back() { 2 * total } else { total }
  prove every i in 0..ledger.purses.size { received_by(ledger.links, i) <= most } by {
    prove ledger.backs_receipts_of(i, ranks)
    unfold cents_above(ledger.purses, ranks, -1)
    unfold cents_above(ledger.purses, ranks, ledger.backed_above(i, ranks))
  }

  prove every i in 0..ledger.purses.size { paid_by(ledger.links, i) <= 3 * total }

  prove every link in ledger.links { link.paid <= received_by(ledger.links, link.covered) }
}

proof fn costs_total_what_was_paid_out(ledger: Ledger, total: Money) {
  require ledger.has_paid_out(total)
  claim range_list(0, ledger.purses.size).sum(i => ledger.purses[i].cost.units) == total.units

  indemnities_net_to_nothing(ledger.links, ledger.purses.size)
}

proof fn indemnities_net_to_nothing(links: [Link], company_count: Size) {
  require chains.are_among(links, company_count)
  claim range_list(0, company_count).sum(i => net_indemnity(links, i)) == 0

  everyone = range_list(0, company_count)
  prove every link in links { everyone.sum(i => net_along(link, i)) == 0 } by {
    only_its_ends_count(link, company_count)
  }

  sum_by_rows_or_columns(
    links,
    everyone,
    (link, i) => net_along(link, i),
    _ => 0,
    i => net_indemnity(links, i),
  )
}

pub proof fn net_indemnity_is_the_difference(links: [Link], company: Int) {
  claim net_indemnity(links, company)
    == (paid_by(links, company) - received_by(links, company)).units
}

spec fn net_along(link: Link, company: Int) -> Int {
  only_for(link.indemnitor, company, link.paid) - only_for(link.covered, company, link.paid)
}

proof fn only_its_ends_count(link: Link, company_count: Int) {
  require link.covered < company_count and link.indemnitor < company_count
  claim range_list(0, company_count).sum(i => net_along(link, i)) == 0

  prove every n in 0..=company_count {
    range_list(0, n).sum(i => net_along(link, i))
      == (if link.indemnitor < n { link.paid.units } else { 0 })
        - (if link.covered < n { link.paid.units } else { 0 })
  }
}
