// The terms for when money may pass along a chain.
part of ledger

spec fn Ledger.may_transfer(self, chain: Chain, amount: Money, purpose: Purpose) -> Bool {
  chain.runs_along(@links)
    and chain.steps.size > 0
    and chain.start < @purses.size
    and chain.end < @purses.size
    and 0 < amount <= @purses[chain.end].limit - @purses[chain.end].cost
    and (every step in chain.steps { amount <= @links[step].cap - @links[step].paid })
    and @may_use(chain, purpose)
    and if purpose == :to_be_repaid {
      amount <= @purses[chain.start].cost
        and @may_repay(chain, amount)
        and @holds_enough_back(chain, amount)
    }
}

// The chain's links are live, and open for this purpose. If there are no retentions, it only goes
// on to one that was set off if nobody on it so far has any other way to pay.
spec fn Ledger.may_use(self, chain: Chain, purpose: Purpose) -> Bool {
  opaque
  (purpose == :to_be_repaid
      or (chain.covers_nobody_twice(@links)
        and not is_among_the_first(chain.end, @links, chain, chain.steps.size)))
    and @is_open(chain, purpose)
    and every j in 0..chain.steps.size, i in 0..j + 1 {
      if chain.steps[j] >= @standing_count and not @has_retentions() {
        @is_exhausted(chain.company_at(@links, i), :to_be_repaid)
      }
    }
}

spec fn Ledger.is_open(self, chain: Chain, purpose: Purpose) -> Bool {
  every step in chain.steps { step < @open_for(purpose) and @is_live(@links[step]) }
}

// The chain's start has laid out this much above its first link's retention, and not had it from
// that link yet.
spec fn Ledger.may_repay(self, chain: Chain, amount: Money) -> Bool {
  chain.steps.first() is some(step)
    and @links.get(step) is some(link)
    and link.paid + amount + link.retention <= @outlay(link.covered)
}

// After the repayment, some company ahead of each circular link on the chain still bears as much as
// has reached that link's indemnitor despite a set-off.
spec fn Ledger.holds_enough_back(self, chain: Chain, amount: Money) -> Bool {
  opaque
  every at, step in chain.steps {
    if @may_hold_back() and @links.get(step) is some(link) and link.is_circular {
      any i in 0..at + 1 {
        set_off_money_of(@links, link.indemnitor) <= @cost_left(chain, amount, i)
      }
    }
  }
}

spec fn Ledger.cost_left(self, chain: Chain, repaid: Money, steps_taken: Int) -> Money {
  purse = @purses.get(chain.company_at(@links, steps_taken)) else return 0
  if steps_taken == 0 { purse.cost - repaid } else { purse.cost }
}

spec fn only_for(chosen: Int, company: Int, amount: Money) -> Int {
  if company == chosen { amount.units } else { 0 }
}
