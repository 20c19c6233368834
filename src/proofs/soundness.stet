// Why no money goes around a circle, though the parts that were set off make circles. Money is only
// drawn from a lower rank for a company that's exhausted, and such a company is never repaid. A
// retention that's reached later can end that, and the floors then keep the cost from coming back.
part of ledger

// The ranks rise along the links that the set-offs left.
spec fn Ledger.is_ranked_by(self, ranking: Ranking) -> Bool {
  ranking.rises_along(@links[..@standing_count], @purses.size)
}

proof fn spending_keeps_it_sound(before: Ledger, after: Ledger) {
  require after.has_terms_of(before) and after.links == before.links
  require every i, purse in after.purses { purse.cost >= before.purses[i].cost }
  claim after.stays_exhausted(before, :to_pay_a_bill)
  claim if before.is_sound() { after.is_sound() }

  exhaustion_lasts(before, after, :to_be_repaid)
  if before.backs_every_outlay() { spending_is_backed(before, after) }
}

// The amount has been paid along the first steps of the chain, and nothing else has.
spec fn is_passed_along(
  before: [Link],
  after: [Link],
  chain: Chain,
  steps_taken: Int,
  amount: Money,
) -> Bool {
  opaque
  before.size == after.size
    and (every i, link in after {
      is_taken = any j in 0..steps_taken { chain.steps.get(j) == i }
      link.paid == before[i].paid + if is_taken { amount } else { Money(0) }
    })
    and every company: Size {
      more = received_by(after, company) - received_by(before, company)
      if is_among_the_first(company, before, chain, steps_taken) {
        more == amount or (more > amount and not chain.covers_nobody_twice(before))
      } else {
        more == 0
      }
    }
}

spec fn is_among_the_first(company: Int, links: [Link], chain: Chain, count: Int) -> Bool {
  any i in 0..count { chain.company_at(links, i) == company }
}

proof fn one_more_link_pays(
  first: [Link],
  before: [Link],
  after: [Link],
  chain: Chain,
  at: Int,
  amount: Money,
) {
  require chain.runs_along(first) and amount > 0
  require 0 <= at < chain.steps.size and first.size == before.size == after.size
  require is_passed_along(first, before, chain, at, amount)

  spec step = chain.steps[at]

  require after == before.with_item_at(step, after[step])
  require after[step].covered == before[step].covered == first[step].covered
  require after[step].paid == before[step].paid + amount

  claim is_passed_along(first, after, chain, at + 1, amount)
}

spec fn comes_from_a_set_off(chain: Chain, at: Int, standing_count: Int) -> Bool {
  any j, step in chain.steps { j >= at and step >= standing_count }
}

// Of the chain's first steps, those that carried money from a set-off have recorded it.
spec fn is_traced_along(
  before: [Link],
  after: [Link],
  chain: Chain,
  steps_taken: Int,
  amount: Money,
  standing_count: Int,
) -> Bool {
  opaque
  before.size == after.size and every i, link in after {
    is_traced = any j in 0..steps_taken {
      chain.steps.get(j) == i and comes_from_a_set_off(chain, j, standing_count)
    }

    link.set_off_money == before[i].set_off_money + if is_traced { amount } else { Money(0) }
  }
}

proof fn one_more_link_is_traced(
  first: [Link],
  before: [Link],
  after: [Link],
  chain: Chain,
  at: Int,
  amount: Money,
  standing_count: Int,
) {
  require chain.runs_along(first)
    and 0 <= at < chain.steps.size
    and first.size == before.size == after.size
  require is_traced_along(first, before, chain, at, amount, standing_count)

  spec step = chain.steps[at]
  spec more = if comes_from_a_set_off(chain, at, standing_count) { amount } else { Money(0) }

  require after == before.with_item_at(step, after[step])
  require after[step].set_off_money == before[step].set_off_money + more

  claim is_traced_along(first, after, chain, at + 1, amount, standing_count)
}

spec fn is_transfer(
  before: Ledger,
  after: Ledger,
  chain: Chain,
  amount: Money,
  purpose: Purpose,
) -> Bool {
  chain.runs_along(before.links)
    and chain.steps.size > 0
    and before.may_use(chain, purpose)
    and (purpose == :to_pay_a_bill
      or (before.may_repay(chain, amount) and before.holds_enough_back(chain, amount)))
    and chain.start < before.purses.size
    and chain.end < before.purses.size
    and 0 < amount <= before.purses[chain.end].limit - before.purses[chain.end].cost
    and after.has_terms_of(before)
    and is_passed_along(before.links, after.links, chain, chain.steps.size, amount)
    and is_traced_along(
      before.links, after.links, chain, chain.steps.size, amount, before.standing_count,
    )
    and moves_cost(before.purses, after.purses, chain, amount, purpose)
}

spec fn moves_cost(
  before: [Purse],
  after: [Purse],
  chain: Chain,
  amount: Money,
  purpose: Purpose,
) -> Bool {
  before.size == after.size and every i, purse in after {
    purse.cost.units
      == before[i].cost.units
        + only_for(chain.end, i, amount)
        - if purpose == :to_be_repaid { only_for(chain.start, i, amount) } else { 0 }
  }
}

proof fn transfer_keeps_it_sound(
  before: Ledger,
  after: Ledger,
  chain: Chain,
  amount: Money,
  purpose: Purpose,
) {
  require is_transfer(before, after, chain, amount, purpose)
  claim after.only_uses_links_for(purpose, before)
  claim after.stays_exhausted(before, :to_pay_a_bill)
  claim every i in 0..after.purses.size { after.outlay(i) >= before.outlay(i) }
  claim if before.is_sound() { after.is_sound() }

  transfer_helps_no_exhausted_company(before, after, chain, amount, purpose)
  prove if before.keeps_set_offs_for_last() and not before.has_retentions() {
    after.keeps_set_offs_for_last()
  }

  prove every ranking: Ranking {
    if before.is_ranked_by(ranking)
        and before.backs_every_outlay()
        and (before.has_retentions() or before.keeps_set_offs_for_last())
        and before.keeps_to_retentions() {
      after.backs_every_outlay() and after.keeps_to_retentions()
    }
  } by {
    usable_chain_covers_nobody_twice(before, ranking, chain, purpose)
    retentions_are_kept(before, after, chain, amount, purpose)
    transfer_is_backed(before, after, chain, amount, purpose)
  }
}

proof fn transfer_helps_no_exhausted_company(
  before: Ledger,
  after: Ledger,
  chain: Chain,
  amount: Money,
  purpose: Purpose,
) {
  require is_transfer(before, after, chain, amount, purpose)
  claim after.stays_exhausted(before, :to_pay_a_bill)
  claim before.has_retentions() or after.stays_exhausted(before, :to_be_repaid)

  // No money passes through an exhausted company, so it reaches no more of its retentions.
  prove every at in 0..chain.steps.size {
    not before.is_exhausted(chain.company_at(before.links, at), :to_pay_a_bill)
  } by {
    // The chain would lead it to a company with money.
    exhausted_company_is_on_no_chain(before, :to_pay_a_bill, chain, at)
  }

  exhausted_company_is_on_no_chain(before, purpose, chain, 0)
  exhaustion_lasts(before, after, :to_pay_a_bill)
}

proof fn usable_chain_covers_nobody_twice(
  ledger: Ledger,
  ranking: Ranking,
  chain: Chain,
  purpose: Purpose,
) {
  require ledger.is_ranked_by(ranking)
    and chain.runs_along(ledger.links)
    and ledger.may_use(chain, purpose)
  claim chain.covers_nobody_twice(ledger.links)

  if purpose == :to_be_repaid {
    prove every j in 0..chain.steps.size, i in 0..j {
      chain.company_at(ledger.links, i) != chain.company_at(ledger.links, j)
    } by {
      ranks_rise(ledger, ranking, chain, i, j)
    }
  }
}

proof fn retentions_are_kept(
  before: Ledger,
  after: Ledger,
  chain: Chain,
  amount: Money,
  purpose: Purpose,
) {
  require is_transfer(before, after, chain, amount, purpose)
  require chain.covers_nobody_twice(before.links) and before.keeps_to_retentions()
  claim after.keeps_to_retentions()

  prove every at, step in chain.steps {
    link = before.links[step]
    link.paid + amount + link.retention <= after.outlay(link.covered)
  } by {
    prove at == 0 or chain.company_at(before.links, at) != chain.company_at(before.links, 0)
  }
}

proof fn ranks_rise(ledger: Ledger, ranking: Ranking, chain: Chain, from: Int, to: Int) {
  require ledger.is_ranked_by(ranking) and chain.runs_along(ledger.links)
  require 0 <= from <= to <= chain.steps.size
    and every i in from..to { chain.steps[i] < ledger.standing_count }
  claim (ranking.ranks.get(chain.company_at(ledger.links, from)) else 0) + to - from
    <= (ranking.ranks.get(chain.company_at(ledger.links, to)) else 0)

  if to > from { ranks_rise(ledger, ranking, chain, from, to - 1) }
}
