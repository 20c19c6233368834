// Why no money goes around a circle, though the parts that were set off make circles. Money is only
// drawn from a lower rank for a company that's exhausted, and such a company is never repaid. A
// retention that's reached later can end that, so a cost may then come back, but only once.
part of ledger

// The ranks rise along the links that the set-offs left.
spec fn Ledger.is_ranked_by(self, ranking: Ranking) -> Bool {
  ranking.rises_along(@links[..@standing], @purses.size)
}

spec fn Ledger.backs_every_receipt(self, ranks: [Int]) -> Bool {
  opaque
  every i in 0..@purses.size { @backs_receipts_of(i, ranks) }
}

// All that a company has received is still a cost to those that rank above it. Once it's exhausted,
// that may be a cost to anyone. If costs may come back, it may have received each once more.
spec fn Ledger.backs_receipts_of(self, company: Int, ranks: [Int]) -> Bool {
  again = if @may_come_back() { cents_above(@purses, ranks, -1) } else { 0 }
  received_by(@links, company).units
    <= cents_above(@purses, ranks, @backed_above(company, ranks)) + again
}

spec fn Ledger.backed_above(self, company: Int, ranks: [Int]) -> Int {
  is_exhausted = not @has_retentions() and @is_exhausted(company, :to_be_repaid)
  if is_exhausted { -1 } else { ranks.get(company) else 0 }
}

// What the companies above this rank are out of pocket.
spec fn cents_above(purses: [Purse], ranks: [Int], rank: Int) -> Int {
  opaque
  range_list(0, purses.size).sum(i => if_above(ranks, rank, i, purses[i].cost))
}

spec fn if_above(ranks: [Int], rank: Int, company: Int, amount: Money) -> Int {
  if (ranks.get(company) else 0) > rank { amount.units } else { 0 }
}

proof fn more_is_above(before: [Purse], after: [Purse], ranks: [Int], rank: Int, lower: Int) {
  require before.size == after.size and lower <= rank
  require every i, purse in after { 0 <= before[i].cost <= purse.cost }
  claim cents_above(before, ranks, rank) <= cents_above(after, ranks, lower)
}

proof fn spending_keeps_it_sound(before: Ledger, after: Ledger) {
  require after.has_terms_of(before) and after.links == before.links
  require every i, purse in after.purses { purse.cost >= before.purses[i].cost }
  claim after.stays_exhausted(before, :to_pay_a_bill)
  claim if before.is_sound() { after.is_sound() }

  exhaustion_lasts(before, after, :to_be_repaid)
  prove every ranking: Ranking {
    if before.is_ranked_by(ranking) and before.backs_every_receipt(ranking.ranks) {
      after.backs_every_receipt(ranking.ranks)
    }
  } by {
    ranks = ranking.ranks
    prove every i in 0..after.purses.size { after.backs_receipts_of(i, ranks) } by {
      more_is_above(before.purses, after.purses, ranks, -1, -1)
      more_is_above(
        before.purses,
        after.purses,
        ranks,
        before.backed_above(i, ranks),
        after.backed_above(i, ranks),
      )
    }
  }
}

// The amount has been paid along the first steps of the chain, and nothing else has.
spec fn is_passed_along(
  before: [Link],
  after: [Link],
  chain: Chain,
  steps_taken: Int,
  amount: Money,
) -> Bool {
  opaque
  before.size == after.size
    and (every i, link in after {
      is_taken = any j in 0..steps_taken { chain.steps.get(j) == i }
      link.paid == before[i].paid + if is_taken { amount } else { Money(0) }
    })
    and every company: Size {
      more = received_by(after, company) - received_by(before, company)
      if is_among_the_first(company, before, chain, steps_taken) {
        more == amount or (more > amount and not chain.covers_nobody_twice(before))
      } else {
        more == 0
      }
    }
}

spec fn is_among_the_first(company: Int, links: [Link], chain: Chain, count: Int) -> Bool {
  any i in 0..count { chain.company_at(links, i) == company }
}

proof fn one_more_link_pays(
  first: [Link],
  before: [Link],
  after: [Link],
  chain: Chain,
  at: Int,
  amount: Money,
) {
  require chain.runs_along(first) and amount > 0
  require 0 <= at < chain.steps.size and first.size == before.size == after.size
  require is_passed_along(first, before, chain, at, amount)

  spec step = chain.steps[at]

  require after == before.with_item_at(step, after[step])
  require after[step].covered == before[step].covered == first[step].covered
  require after[step].paid == before[step].paid + amount

  claim is_passed_along(first, after, chain, at + 1, amount)
}

spec fn is_transfer(
  before: Ledger,
  after: Ledger,
  chain: Chain,
  amount: Money,
  purpose: Purpose,
) -> Bool {
  chain.runs_along(before.links)
    and chain.steps.size > 0
    and before.may_use(chain, purpose)
    and (purpose == :to_pay_a_bill or before.may_repay(chain, amount))
    and chain.start < before.purses.size
    and chain.end < before.purses.size
    and 0 < amount <= before.purses[chain.end].limit - before.purses[chain.end].cost
    and after.has_terms_of(before)
    and is_passed_along(before.links, after.links, chain, chain.steps.size, amount)
    and moves_cost(before.purses, after.purses, chain, amount, purpose)
}

spec fn moves_cost(
  before: [Purse],
  after: [Purse],
  chain: Chain,
  amount: Money,
  purpose: Purpose,
) -> Bool {
  before.size == after.size and every i, purse in after {
    purse.cost.units
      == before[i].cost.units
        + only_for(chain.end, i, amount)
        - if purpose == :to_be_repaid { only_for(chain.start, i, amount) } else { 0 }
  }
}

proof fn transfer_keeps_it_sound(
  before: Ledger,
  after: Ledger,
  chain: Chain,
  amount: Money,
  purpose: Purpose,
) {
  require is_transfer(before, after, chain, amount, purpose)
  claim after.only_uses_links_for(purpose, before)
  claim after.stays_exhausted(before, :to_pay_a_bill)
  claim every i in 0..after.purses.size { after.outlay(i) >= before.outlay(i) }
  claim if before.is_sound() { after.is_sound() }

  transfer_helps_no_exhausted_company(before, after, chain, amount, purpose)
  prove if before.keeps_set_offs_for_last() and not before.has_retentions() {
    after.keeps_set_offs_for_last()
  }

  prove every ranking: Ranking {
    if before.is_ranked_by(ranking)
        and before.backs_every_receipt(ranking.ranks)
        and before.keeps_to_retentions() {
      after.backs_every_receipt(ranking.ranks) and after.keeps_to_retentions()
    }
  } by {
    usable_chain_covers_nobody_twice(before, ranking, chain, purpose)
    retentions_are_kept(before, after, chain, amount, purpose)
    prove every i in 0..after.purses.size { after.backs_receipts_of(i, ranking.ranks) } by {
      receipts_stay_backed(before, after, chain, amount, purpose, ranking, i)
    }
  }
}

proof fn transfer_helps_no_exhausted_company(
  before: Ledger,
  after: Ledger,
  chain: Chain,
  amount: Money,
  purpose: Purpose,
) {
  require is_transfer(before, after, chain, amount, purpose)
  claim after.stays_exhausted(before, :to_pay_a_bill)
  claim before.has_retentions() or after.stays_exhausted(before, :to_be_repaid)

  unfold is_passed_along(before.links, after.links, chain, chain.steps.size, amount)

  // No money passes through an exhausted company, so it reaches no more of its retentions.
  prove every at in 0..chain.steps.size {
    not before.is_exhausted(chain.company_at(before.links, at), :to_pay_a_bill)
  } by {
    exhausted_company_is_on_no_chain(before, :to_pay_a_bill, chain, at)
  }

  exhausted_company_is_on_no_chain(before, purpose, chain, 0)
  exhaustion_lasts(before, after, :to_pay_a_bill)
}

proof fn usable_chain_covers_nobody_twice(
  ledger: Ledger,
  ranking: Ranking,
  chain: Chain,
  purpose: Purpose,
) {
  require ledger.is_ranked_by(ranking)
    and chain.runs_along(ledger.links)
    and ledger.may_use(chain, purpose)
  claim chain.covers_nobody_twice(ledger.links)

  if purpose == :to_be_repaid {
    prove every j in 0..chain.steps.size, i in 0..j {
      chain.company_at(ledger.links, i) != chain.company_at(ledger.links, j)
    } by {
      ranks_rise(ledger, ranking, chain, i, j)
    }
  }
}

proof fn retentions_are_kept(
  before: Ledger,
  after: Ledger,
  chain: Chain,
  amount: Money,
  purpose: Purpose,
) {
  require is_transfer(before, after, chain, amount, purpose)
  require chain.covers_nobody_twice(before.links) and before.keeps_to_retentions()
  claim after.keeps_to_retentions()

  prove every at, step in chain.steps {
    link = before.links[step]
    link.paid + amount + link.retention <= after.outlay(link.covered)
  } by {
    prove at == 0 or chain.company_at(before.links, at) != chain.company_at(before.links, 0)
  }
}

proof fn receipts_stay_backed(
  before: Ledger,
  after: Ledger,
  chain: Chain,
  amount: Money,
  purpose: Purpose,
  ranking: Ranking,
  company: Size,
) {
  require is_transfer(before, after, chain, amount, purpose) and before.is_ranked_by(ranking)
  require before.has_retentions() or after.stays_exhausted(before, :to_be_repaid)
  require chain.covers_nobody_twice(before.links) and company < before.purses.size
  require before.backs_receipts_of(company, ranking.ranks)
  claim after.backs_receipts_of(company, ranking.ranks)

  ranks = ranking.ranks
  rank = before.backed_above(company, ranks)
  length = chain.steps.size
  unfold is_passed_along(before.links, after.links, chain, length, amount)
  prove before.is_open(chain, purpose)
  prove every step in chain.steps { after.links[step].paid > 0 }
  cost_moves_between_ranks(before.purses, after.purses, chain, amount, purpose, ranks, rank)
  cost_moves_between_ranks(before.purses, after.purses, chain, amount, purpose, ranks, -1)
  more_is_above(after.purses, after.purses, ranks, rank, after.backed_above(company, ranks))
  prove cents_above(before.purses, ranks, -1) >= 0
  if purpose == :to_be_repaid { ranks_rise(before, ranking, chain, 0, length) }

  // If the company receives the money, the payer is among its backers, and anyone repaid isn't.
  prove every at in 0..length {
    if chain.company_at(before.links, at) == company {
      match purpose {
        :to_pay_a_bill => ranks[chain.end] > rank or after.may_come_back()
        :to_be_repaid => ranks[chain.start] <= rank < ranks[chain.end]
      }
    }
  } by {
    if purpose == :to_be_repaid {
      exhausted_company_is_on_no_chain(before, purpose, chain, at)
      ranks_rise(before, ranking, chain, 0, at)
      ranks_rise(before, ranking, chain, at, length)
    } else if rank >= 0 and not after.may_come_back() {
      ranks_rise(before, ranking, chain, at, length)
    }
  }
}

proof fn ranks_rise(ledger: Ledger, ranking: Ranking, chain: Chain, from: Int, to: Int) {
  require ledger.is_ranked_by(ranking) and chain.runs_along(ledger.links)
  require 0 <= from <= to <= chain.steps.size
    and every i in from..to { chain.steps[i] < ledger.standing }
  claim (ranking.ranks.get(chain.company_at(ledger.links, from)) else 0) + to - from
    <= (ranking.ranks.get(chain.company_at(ledger.links, to)) else 0)

  if to > from { ranks_rise(ledger, ranking, chain, from, to - 1) }
}

proof fn cost_moves_between_ranks(
  before: [Purse],
  after: [Purse],
  chain: Chain,
  amount: Money,
  purpose: Purpose,
  ranks: [Int],
  rank: Int,
) {
  require moves_cost(before, after, chain, amount, purpose)
  require chain.start < before.size and chain.end < before.size

  spec added = if_above(ranks, rank, chain.end, amount)
  spec removed = if purpose == :to_be_repaid {
    if_above(ranks, rank, chain.start, amount)
  } else {
    0
  }

  claim cents_above(after, ranks, rank) == cents_above(before, ranks, rank) + added - removed

  prove every n in 0..=before.size {
    range_list(0, n).sum(i => if_above(ranks, rank, i, after[i].cost))
      == range_list(0, n).sum(i => if_above(ranks, rank, i, before[i].cost))
        + (if chain.end < n { added } else { 0 })
        - (if chain.start < n { removed } else { 0 })
  }
}
