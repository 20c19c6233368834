// Why no company and no indemnity pays more than the companies have paid out between them. So
// money.unlimited, which is above that, is never reached.
part of ledger

pub proof fn nothing_exceeds_the_total(ledger: Ledger, total: Money) {
  require circles.has_no_circle(ledger.links, ledger.purses.size) and ledger.has_paid_out(total)
  claim ledger.is_within(total) and ledger.purses.sum(purse => purse.cost) == total

  costs_total_what_was_paid_out(ledger, total)
  prove every ranking: Ranking {
    if ranking.rises_along(ledger.links, ledger.purses.size) { ledger.is_within(total) }
  } by {
    ranked_ledger_is_within(ledger, ranking, total)
  }
}

proof fn ranked_ledger_is_within(ledger: Ledger, ranking: Ranking, total: Money) {
  require ranking.rises_along(ledger.links, ledger.purses.size) and ledger.has_paid_out(total)
  claim ledger.is_within(total)

  ranks = ranking.ranks
  costs_total_what_was_paid_out(ledger, total)
  prove every i in 0..ledger.purses.size { paid_by(ledger.links, i) <= total } by {
    crossing_is_within(ledger, ranking, total, ranks[i])
    prove paid_by(ledger.links, i).units <= cents_crossing(ledger.links, ranks, ranks[i])
  }

  prove every i in 0..ledger.purses.size { received_by(ledger.links, i) <= total } by {
    crossing_is_within(ledger, ranking, total, ranks[i] + 1)
    prove received_by(ledger.links, i).units <= cents_crossing(ledger.links, ranks, ranks[i] + 1)
  }

  prove every link in ledger.links { link.paid <= paid_by(ledger.links, link.indemnitor) }
}

// What the companies of this rank and above have paid to those below, less what came back.
spec fn cents_crossing(links: [Link], ranks: [Int], rank: Int) -> Int {
  links.sum(link => link_crossing(link, ranks, rank))
}

spec fn link_crossing(link: Link, ranks: [Int], rank: Int) -> Int {
  (if (ranks.get(link.indemnitor) else 0) >= rank { link.paid.units } else { 0 })
    - (if (ranks.get(link.covered) else 0) >= rank { link.paid.units } else { 0 })
}

proof fn crossing_is_within(ledger: Ledger, ranking: Ranking, total: Money, rank: Int) {
  require ranking.ranks.size == ledger.purses.size and ledger.has_paid_out(total)
  claim cents_crossing(ledger.links, ranking.ranks, rank) <= total.units

  crossing_is_net_indemnity(ledger.links, ranking.ranks, rank)
  costs_total_what_was_paid_out(ledger, total)
  sum_le(
    range_list(0, ledger.purses.size),
    i => if ranking.ranks[i] >= rank { net_indemnity(ledger.links, i) } else { 0 },
    i => ledger.purses[i].cost.units,
  )
}

proof fn costs_total_what_was_paid_out(ledger: Ledger, total: Money) {
  require ledger.has_paid_out(total)
  claim range_list(0, ledger.purses.size).sum(i => ledger.purses[i].cost.units) == total.units

  everyone = range_list(0, ledger.purses.size)
  crossing_is_net_indemnity(ledger.links, everyone, 0)
  prove everyone.sum(i => net_indemnity(ledger.links, i)) == 0
}

proof fn crossing_is_net_indemnity(links: [Link], ranks: [Int], rank: Int) {
  require chains.are_among(links, ranks.size)
  claim cents_crossing(links, ranks, rank)
    == range_list(0, ranks.size)
      .sum(i => if ranks[i] >= rank { net_indemnity(links, i) } else { 0 })

  everyone = range_list(0, ranks.size)
  prove every link in links {
    link_crossing(link, ranks, rank) == everyone.sum(i => net_if_ranked(link, i, ranks, rank))
  } by {
    only_its_ends_count(link, ranks, rank)
  }

  sum_by_rows_or_columns(
    links,
    everyone,
    (link, i) => net_if_ranked(link, i, ranks, rank),
    link => link_crossing(link, ranks, rank),
    i => if (ranks.get(i) else 0) >= rank { net_indemnity(links, i) } else { 0 },
  )
}

spec fn net_if_ranked(link: Link, company: Int, ranks: [Int], rank: Int) -> Int {
  if (ranks.get(company) else 0) < rank { return 0 }
  only_for(link.indemnitor, company, link.paid) - only_for(link.covered, company, link.paid)
}

proof fn only_its_ends_count(link: Link, ranks: [Int], rank: Int) {
  require link.covered < ranks.size and link.indemnitor < ranks.size
  claim link_crossing(link, ranks, rank)
    == range_list(0, ranks.size).sum(i => net_if_ranked(link, i, ranks, rank))

  prove every n in 0..=ranks.size {
    range_list(0, n).sum(i => net_if_ranked(link, i, ranks, rank))
      == (if link.indemnitor < n and ranks[link.indemnitor] >= rank { link.paid.units } else { 0 })
        - (if link.covered < n and ranks[link.covered] >= rank { link.paid.units } else { 0 })
  }
}
