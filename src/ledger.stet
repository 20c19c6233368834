// Tracks what each company and each indemnity has paid. Companies are known by their position in
// the case. This file keeps the books, and the parts in ledger/ decide who pays whom next.
part ledger/limits, ledger/repayments, ledger/rounds, ledger/turn_limit, ledger/turns
part specs/limits, specs/totals, specs/transfers, specs/turns
part proofs/backing, proofs/bounds, proofs/exhaustion, proofs/soundness

import ./chains { Chain, Link, Purpose, Route }
import ./circles { Ranking }
import ./floors { Floors, may_hold_back }
import ../money { Money }
import ./retentions { Retentions, is_allowed, is_closed, may_carry }
import ./routes { Limits }

// No total over a list of links can be above this, so sums of a few such totals fit in an i128.
const most_cents: i128 = 1 << 120

pub data Purse {
  limit: Money,  // the most that the company can be out of pocket
  cost: Money,   // what it's out of pocket so far
}

fn Purse.spare(self) -> Money { @limit - @cost }

pub type Ledger {
  pub readonly purses: List<Purse>,
  pub readonly links: List<Link>,  // in priority order
  // How many of the links, from the top, are what the set-offs left. The rest are the parts that
  // were set off, which only pay bills.
  pub readonly standing_count: Size,
}
  claim @standing_count <= @links.size
  claim every purse in @purses { 0 <= purse.cost <= purse.limit }
  claim every link in @links { 0 <= link.set_off_money <= link.paid <= link.cap }
  claim if any link in @links { link.set_off_money > 0 } {
    any i, link in @links { i >= @standing_count and link.paid > 0 }
  }
  claim chains.are_among(@links, @purses.size)

pub fn Ledger.new(take purses: List<Purse>, standing: [Link], set_off: [Link] = []) -> Ledger {
  spec links = standing + set_off

  proved require every purse in purses { 0 <= purse.cost <= purse.limit }
  proved require every link in links { link.is_unused() }
  proved require chains.are_among(links, purses.size)
  claim result.purses == old purses
    and result.links == links
    and result.standing_count == standing.size
  claim every i, purse in result.purses { result.paid_out(i) == purse.cost.units }
  claim result.is_sound()

  Ledger { purses, links: standing + set_off, standing_count: standing.size }
}

// What an indemnity has paid from what the set-offs left of it, and from what they set off.
pub data Paid { standing: Money, set_off: Money }

pub fn Paid.total(self) -> Money { @standing + @set_off }

// The indemnity is known by its position in priority order.
pub fn Ledger.paid_under(self, indemnity: Size) -> Paid {
  proved require indemnity < @standing_count and @has_both_parts()
  claim never panics

  Paid { standing: @links[indemnity].paid, set_off: @links[@standing_count + indemnity].paid }
}

pub fn Ledger.indemnity_paid_by(self, company: Int) -> Money {
  proved require paid_by(@links, company) <= money.max_amount
  claim never panics

  @links.sum(link => if link.indemnitor == company { link.paid } else { Money(0) })
}

pub fn Ledger.indemnity_received_by(self, company: Int) -> Money {
  proved require received_by(@links, company) <= money.max_amount
  claim never panics

  @links.sum(link => if link.covered == company { link.paid } else { Money(0) })
}

// The purses that the next bill starts with.
pub fn Ledger.purses_left(self) -> List<Purse> {
  claim never panics

  @purses.map(purse => Purse { limit: purse.spare(), cost: 0 })
}

// The links that the next bill starts with: those that are standing, and those that were set off.
pub fn Ledger.links_left(self) -> (List<Link>, List<Link>) {
  claim never panics

  above = @above_retentions()
  left = List.filled_by(@links.size, i => {
    link = @links[i]
    Link { ..link, cap: link.room(), retention: max(-above[i], 0), paid: 0, set_off_money: 0 }
  })

  (left[..@standing_count], left[@standing_count..])
}

// Has each company pay as much as it can of what's due from it, first from its own means and then
// from its indemnitors', with what was set off as a last resort. Returns what's left unpaid.
pub fn Ledger.pay(edit self, due: [Money]) -> List<Money> {
  require due.size == @purses.size and due.all(amount => amount >= 0)
  claim terminates
  claim @has_terms_of(old self) and result.size == due.size
  claim every i, unpaid in result {
    0 <= unpaid <= due[i] and @paid_out(i) == (old self).paid_out(i) + due[i].units - unpaid.units
  }

  claim @stays_exhausted(old self, :to_pay_a_bill)
  claim if (old self).is_sound() { @is_sound() }
  claim @repays_nobody_since(old self)
  claim every i, unpaid in result {
    if unpaid > 0 { @is_exhausted(i, :to_pay_a_bill) }
  }

  var unpaid = copy due
  for i in 0..due.size {
    invariant every j, purse in @purses {
      0 <= purse.cost <= purse.limit
        and 0 <= unpaid[j] <= due[j]
        and purse.cost == (old @purses)[j].cost + due[j] - unpaid[j]
        and (j < i or unpaid[j] == due[j])
        and (j >= i or unpaid[j] == 0 or purse.cost == purse.limit)
    }

    amount = min(due[i], @purses[i].spare())
    @purses[i].cost += amount
    unpaid[i] -= amount
  }

  proof spending_keeps_it_sound(old self, self)
  while @take_turn(edit unpaid, :to_pay_a_bill, :single_turn) is not none {
    decreases cents_of_room(@links)

    // Whoever still owes has no money of its own, so it's exhausted once its indemnitors are.
    invariant every i, purse in @purses { unpaid[i] == 0 or purse.cost == purse.limit }
  }

  unpaid
}

// The companies in the middle of the chain pass on just what they receive.
fn Ledger.transfer(edit self, chain: Chain, amount: Money, purpose: Purpose) {
  proved require @may_transfer(chain, amount, purpose)
  claim @has_terms_of(old self) and cents_of_room(@links) < cents_of_room(old @links)
  claim @stays_exhausted(old self, :to_pay_a_bill)
  claim if (old self).is_sound() { @is_sound() }
  claim @only_uses_links_for(purpose, old self)
  claim every i in 0..@purses.size { @outlay(i) >= (old self).outlay(i) }
  claim moves_cost(old @purses, @purses, chain, amount, purpose)
  claim every i in 0..@purses.size {
    net_indemnity(@links, i)
      == net_indemnity(old @links, i)
        + only_for(chain.end, i, amount)
        - only_for(chain.start, i, amount)
  }

  last_set_off = chain.steps.find_last_where(step => step >= @standing_count)
  for at, step in chain.steps {
    invariant every i in 0..@purses.size {
      net_indemnity(@links, i)
        == net_indemnity(old @links, i)
          + only_for(chain.company_at(old @links, at), i, amount)
          - only_for(chain.start, i, amount)
    }

    // Each company so far has received the amount, and only once if the chain covers nobody twice.
    invariant is_passed_along(old @links, @links, chain, at, amount)
    invariant is_traced_along(old @links, @links, chain, at, amount, @standing_count)

    spec before = @links
    @links[step].paid += amount
    if last_set_off is some(last) and at <= last { @links[step].set_off_money += amount }
    proof one_more_link_pays(old @links, before, @links, chain, at, amount)
    proof one_more_link_is_traced(old @links, before, @links, chain, at, amount, @standing_count)
  }

  @purses[chain.end].cost += amount
  if purpose == :to_be_repaid { @purses[chain.start].cost -= amount }
  proof transfer_keeps_it_sound(old self, self, chain, amount, purpose)
}
