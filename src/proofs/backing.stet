// Why no company lays out the same cost twice. All of its outlay is still a cost to its backers,
// which are itself and those that its bill could reach.
part of ledger

// Only the backers have ranks of 0 or more, and those rise along the links that the set-offs left.
// Such a link is circular if it leads from a backer back to the company.
spec fn Ledger.ranks_backers_of(self, company: Int, ranks: [Int]) -> Bool {
  0 <= company < ranks.size == @purses.size and ranks[company] >= 0 and every i, link in @links {
    if link.cap > 0 and ranks[link.covered] >= 0 {
      ranks[link.indemnitor] >= 0
        and if i < @standing_count {
          ranks[link.covered] < ranks[link.indemnitor]
            and (link.is_circular or link.indemnitor != company)
        }
    }
  }
}

spec fn Ledger.backs_every_outlay(self) -> Bool {
  opaque
  every i in 0..@purses.size, backers: Ranking {
    if @ranks_backers_of(i, backers.ranks) { @backs_outlay_of(i, backers.ranks) }
  }
}

// Only what reached the company despite a set-off may be a cost to backers that rank below it.
spec fn Ledger.backs_outlay_of(self, company: Int, ranks: [Int]) -> Bool {
  cents = @outlay(company).units
  from_below = set_off_money_of(@links, company).units
  cents <= cents_above(@purses, ranks, -1)
    and cents <= cents_above(@purses, ranks, (ranks.get(company) else 0) - 1) + from_below
}

// What the companies above this rank are out of pocket.
spec fn cents_above(purses: [Purse], ranks: [Int], rank: Int) -> Int {
  opaque
  range_list(0, purses.size).sum(i => if_above(ranks, rank, i, purses[i].cost))
}

spec fn if_above(ranks: [Int], rank: Int, company: Int, amount: Money) -> Int {
  if (ranks.get(company) else 0) > rank { amount.units } else { 0 }
}

proof fn more_is_above(before: [Purse], after: [Purse], ranks: [Int], rank: Int, company: Int) {
  require 0 <= company < before.size == after.size
  require every i, purse in after { 0 <= before[i].cost <= purse.cost }
  claim cents_above(before, ranks, rank)
      + if_above(ranks, rank, company, after[company].cost - before[company].cost)
    <= cents_above(after, ranks, rank)
}

proof fn lower_backers_add_their_costs(purses: [Purse], ranks: [Int], rank: Int, company: Int) {
  require 0 <= company < purses.size == ranks.size and 0 <= ranks[company] <= rank
  require every purse in purses { purse.cost >= 0 }
  claim cents_above(purses, ranks, rank) + purses[company].cost.units
    <= cents_above(purses, ranks, -1)
}

proof fn cost_moves_between_ranks(
  before: [Purse],
  after: [Purse],
  chain: Chain,
  amount: Money,
  purpose: Purpose,
  ranks: [Int],
  rank: Int,
) {
  require moves_cost(before, after, chain, amount, purpose)
  require chain.start < before.size and chain.end < before.size

  spec added = if_above(ranks, rank, chain.end, amount)
  spec removed = if purpose == :to_be_repaid {
    if_above(ranks, rank, chain.start, amount)
  } else {
    0
  }

  claim cents_above(after, ranks, rank) == cents_above(before, ranks, rank) + added - removed

  prove every n in 0..=before.size {
    range_list(0, n).sum(i => if_above(ranks, rank, i, after[i].cost))
      == range_list(0, n).sum(i => if_above(ranks, rank, i, before[i].cost))
        + (if chain.end < n { added } else { 0 })
        - (if chain.start < n { removed } else { 0 })
  }
}

proof fn spending_is_backed(before: Ledger, after: Ledger) {
  require after.has_terms_of(before) and after.links == before.links and before.backs_every_outlay()
  require every i, purse in after.purses { purse.cost >= before.purses[i].cost }
  claim after.backs_every_outlay()

  prove every i in 0..after.purses.size, backers: Ranking {
    if after.ranks_backers_of(i, backers.ranks) { after.backs_outlay_of(i, backers.ranks) }
  } by {
    more_is_above(before.purses, after.purses, backers.ranks, -1, i)
    more_is_above(before.purses, after.purses, backers.ranks, backers.ranks[i] - 1, i)
  }
}

proof fn transfer_is_backed(
  before: Ledger,
  after: Ledger,
  chain: Chain,
  amount: Money,
  purpose: Purpose,
) {
  require is_transfer(before, after, chain, amount, purpose)
    and chain.covers_nobody_twice(before.links)
  require before.backs_every_outlay()
    and (before.has_retentions() or before.keeps_set_offs_for_last())
  claim after.backs_every_outlay()

  prove every i in 0..after.purses.size, backers: Ranking {
    if after.ranks_backers_of(i, backers.ranks) { after.backs_outlay_of(i, backers.ranks) }
  } by {
    match purpose {
      :to_pay_a_bill => payment_is_backed(before, after, chain, amount, i, backers.ranks)
      :to_be_repaid => repayment_is_backed(before, after, chain, amount, i, backers.ranks)
    }
  }
}

// Once a chain has come to a backer, it stays among them.
proof fn chain_stays_among_backers(
  ledger: Ledger,
  company: Int,
  ranks: [Int],
  chain: Chain,
  from: Int,
  to: Int,
) {
  spec first = ranks.get(chain.company_at(ledger.links, from)) else -1
  spec last = ranks.get(chain.company_at(ledger.links, to)) else -1

  require ledger.ranks_backers_of(company, ranks) and chain.runs_along(ledger.links)
  require 0 <= from <= to <= chain.steps.size

  claim if first >= 0 {
    last
      >= if comes_from_a_set_off(chain, from, ledger.standing_count) {
        0
      } else {
        first + to - from
      }
  }

  if to > from {
    chain_stays_among_backers(ledger, company, ranks, chain, from, to - 1)
  }
}

proof fn set_off_money_adds_up(before: [Link], after: [Link], company: Int) {
  require before.size == after.size and every i, link in after {
    link.covered == before[i].covered and link.set_off_money >= before[i].set_off_money
  }

  spec more = set_off_money_of(after, company) - set_off_money_of(before, company)

  claim more >= 0
  claim every i, link in after {
    if link.covered == company { more >= link.set_off_money - before[i].set_off_money }
  }
}

proof fn payment_is_backed(
  before: Ledger,
  after: Ledger,
  chain: Chain,
  amount: Money,
  company: Size,
  ranks: [Int],
) {
  require is_transfer(before, after, chain, amount, :to_pay_a_bill)
  require before.ranks_backers_of(company, ranks) and before.backs_outlay_of(company, ranks)
  claim after.backs_outlay_of(company, ranks)

  length = chain.steps.size
  cost_moves_between_ranks(before.purses, after.purses, chain, amount, :to_pay_a_bill, ranks, -1)
  cost_moves_between_ranks(
    before.purses,
    after.purses,
    chain,
    amount,
    :to_pay_a_bill,
    ranks,
    ranks[company] - 1,
  )
  set_off_money_adds_up(before.links, after.links, company)

  // If the company receives the money, the payer is a backer, and only ranks lower past a set-off.
  more = set_off_money_of(after.links, company) - set_off_money_of(before.links, company)
  prove every at in 0..length {
    if chain.company_at(before.links, at) == company {
      ranks[chain.end] >= 0 and (ranks[chain.end] > ranks[company] or more >= amount)
    }
  } by {
    chain_stays_among_backers(before, company, ranks, chain, at, length)
  }
}

proof fn repayment_is_backed(
  before: Ledger,
  after: Ledger,
  chain: Chain,
  amount: Money,
  company: Size,
  ranks: [Int],
) {
  require is_transfer(before, after, chain, amount, :to_be_repaid)
    and chain.covers_nobody_twice(before.links)
  require before.has_retentions() or before.keeps_set_offs_for_last()
  require before.ranks_backers_of(company, ranks) and before.backs_outlay_of(company, ranks)
  claim after.backs_outlay_of(company, ranks)

  length = chain.steps.size
  below = ranks[company] - 1
  set_off_money = set_off_money_of(before.links, company)
  prove before.is_open(chain, :to_be_repaid)
  cost_moves_between_ranks(before.purses, after.purses, chain, amount, :to_be_repaid, ranks, -1)
  cost_moves_between_ranks(before.purses, after.purses, chain, amount, :to_be_repaid, ranks, below)
  set_off_money_adds_up(before.links, after.links, company)
  chain_stays_among_backers(before, company, ranks, chain, 0, length)

  // If the company repays a backer, the floor leaves enough with the backers that rank below it.
  prove every at in 1..length + 1 {
    if chain.company_at(before.links, at) == company {
      ranks[chain.start] < ranks[company] <= ranks[chain.end] - (length - at)
        and if ranks[chain.start] >= 0 {
          cents_above(after.purses, ranks, below) + set_off_money.units
            <= cents_above(after.purses, ranks, -1)
        }
    }
  } by {
    chain_stays_among_backers(before, company, ranks, chain, 0, at)
    chain_stays_among_backers(before, company, ranks, chain, at, length)
    if ranks[chain.start] >= 0 {
      enough_stays_below(before, after, chain, amount, company, ranks, at)
    }
  }
}

proof fn enough_stays_below(
  before: Ledger,
  after: Ledger,
  chain: Chain,
  amount: Money,
  company: Size,
  ranks: [Int],
  at: Int,
) {
  require is_transfer(before, after, chain, amount, :to_be_repaid)
  require before.has_retentions() or before.keeps_set_offs_for_last()
  require before.ranks_backers_of(company, ranks) and ranks[chain.start] >= 0
  require 0 < at <= chain.steps.size and chain.company_at(before.links, at) == company

  spec cents_below =
    cents_above(after.purses, ranks, -1) - cents_above(after.purses, ranks, ranks[company] - 1)

  claim set_off_money_of(before.links, company).units <= cents_below

  prove before.is_open(chain, :to_be_repaid)
  prove every i in 0..at {
    0 <= cents_below and before.cost_left(chain, amount, i).units <= cents_below
  } by {
    chain_stays_among_backers(before, company, ranks, chain, 0, i)
    chain_stays_among_backers(before, company, ranks, chain, i, at)
    lower_backers_add_their_costs(
      after.purses,
      ranks,
      ranks[company] - 1,
      chain.company_at(before.links, i),
    )
  }

  if before.may_hold_back() {
    chain_stays_among_backers(before, company, ranks, chain, 0, at - 1)
  } else {
    exhausted_company_is_on_no_chain(before, :to_be_repaid, chain, at)
  }
}

proof fn route_keeps_to_the_floors(
  ledger: Ledger,
  route: Route,
  amount: Money,
  purpose: Purpose,
  links: [Link],
  limits: Limits,
  wanted: [Money],
) {
  spec start = route.chain.start

  require links.size <= ledger.links.size and route.chain.runs_along(links)
  require every i, link in links { link.indemnitor == ledger.links[i].indemnitor }
  require ledger.agrees_on_floors(limits, purpose, wanted)
  require routes.keeps_to_floors(route, links, limits) and amount <= route.room
  require start < wanted.size == ledger.purses.size
  require purpose == :to_pay_a_bill or wanted[start] <= ledger.purses[start].cost

  claim purpose == :to_pay_a_bill or ledger.holds_enough_back(route.chain, amount)
}
