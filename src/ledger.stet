// Tracks what each company and each indemnity has paid. Companies are known by their position in
// the case.
part ledger/rounds
part specs/limits, specs/totals, specs/transfers, specs/turns
part proofs/backing, proofs/bounds, proofs/exhaustion, proofs/soundness

import ./chains { Chain, Link, Route }
import ./circles { Ranking }
import ./floors { Floors, may_hold_back }
import ../money { Money }
import ./retentions { Limits }

pub data Purse {
  limit: Money,  // the most that the company can be out of pocket
  cost: Money,   // what it's out of pocket so far
}

fn Purse.spare(self) -> Money { @limit - @cost }

// The company can pay a cent and be repaid one, in either order, through any floor below this.
fn Purse.relay(self) -> Money {
  if @cost < @limit { @cost + 0.01 } else { @cost }
}

pub type Ledger {
  pub readonly purses: List<Purse>,
  pub readonly links: List<Link>,  // in priority order
  // How many of the links, from the top, are what the set-offs left. The rest are the parts that
  // were set off, which only pay bills.
  pub readonly standing_count: Size,
}
  claim @standing_count <= @links.size
  claim every purse in @purses { 0 <= purse.cost <= purse.limit }
  claim every link in @links { 0 <= link.set_off_money <= link.paid <= link.cap }
  claim if any link in @links { link.set_off_money > 0 } {
    any i, link in @links { i >= @standing_count and link.paid > 0 }
  }
  claim chains.are_among(@links, @purses.size)

pub fn Ledger.new(take purses: List<Purse>, standing: [Link], set_off: [Link] = []) -> Ledger {
  spec links = standing + set_off

  proved require every purse in purses { 0 <= purse.cost <= purse.limit }
  proved require every link in links { link.is_unused() }
  proved require chains.are_among(links, purses.size)
  claim result.purses == old purses
    and result.links == links
    and result.standing_count == standing.size
  claim every i, purse in result.purses { result.paid_out(i) == purse.cost.units }
  claim result.is_sound()

  Ledger { purses, links: standing + set_off, standing_count: standing.size }
}

// What an indemnity has paid from what the set-offs left of it, and from what they set off.
pub data Paid { standing: Money, set_off: Money }

pub fn Paid.total(self) -> Money { @standing + @set_off }

// The indemnity is known by its position in priority order.
pub fn Ledger.paid_under(self, indemnity: Size) -> Paid {
  proved require indemnity < @standing_count and @has_both_parts()
  claim never panics

  Paid { standing: @links[indemnity].paid, set_off: @links[@standing_count + indemnity].paid }
}

pub fn Ledger.indemnity_paid_by(self, company: Int) -> Money {
  proved require paid_by(@links, company) <= money.max_amount
  claim never panics

  @links.sum(link => if link.indemnitor == company { link.paid } else { Money(0) })
}

pub fn Ledger.indemnity_received_by(self, company: Int) -> Money {
  proved require received_by(@links, company) <= money.max_amount
  claim never panics

  @links.sum(link => if link.covered == company { link.paid } else { Money(0) })
}

// The purses that the next bill starts with.
pub fn Ledger.purses_left(self) -> List<Purse> {
  claim never panics

  @purses.map(purse => Purse { limit: purse.spare(), cost: 0 })
}

// The links that the next bill starts with: those that are standing, and those that were set off.
pub fn Ledger.links_left(self) -> (List<Link>, List<Link>) {
  claim never panics

  above = @above_retentions()
  left = List.filled_by(@links.size, i => {
    link = @links[i]
    Link { ..link, cap: link.room(), retention: max(-above[i], 0), paid: 0, set_off_money: 0 }
  })

  (left[..@standing_count], left[@standing_count..])
}

// How far the outlay of each link's covered company is above the retention, up to the cap. It's
// negative until the retention is reached.
fn Ledger.above_retentions(self) -> List<Money> {
  claim never panics
  claim @is_above_retentions_by(result)

  var outlays = @purses.map(purse => i128(purse.cost.units))
  for at, link in @links {
    invariant every i, cents in outlays {
      cents == (@purses[i].cost + received_by(@links[..at], i)).units
        and 0 <= cents <= (at + 1) * (1 << 63)
    }

    outlays[link.covered] += link.paid.units
  }

  @links.map(link => {
    Money.units(Int(min(outlays[link.covered] - link.retention.units, link.cap.units)))
  })
}

// This is none if there are no retentions, which saves each turn several passes over the links. No
// floors are needed then, since a company that was paid despite a set-off never comes by more
// money.
fn Ledger.limits_for(self, purpose: Purpose, wanted: [Money]) -> Limits? {
  claim @is_limited_by(result, purpose) and are_fresh(result)
  claim if result is some(it) { @matches_floors(it.floors, purpose, wanted) }

  if @links.all(link => link.retention == 0) { return none }
  above = @above_retentions()
  Limits {
    above,
    repayable: if purpose == :to_be_repaid { above } else { none },
    floors: @floors_for(purpose, wanted, may_relay: false),
  }
}

// A circular link's floor is all the money paid despite a set-off that has reached its indemnitor.
fn Ledger.floors_for(self, purpose: Purpose, wanted: [Money], may_relay: Bool) -> Floors? {
  claim never panics
  claim @matches_floors(result, purpose, wanted)

  if purpose == :to_pay_a_bill or @links.all(link => link.set_off_money == 0) { return none }
  var set_off_money = List.filled(@purses.size, i128(0))
  for at, link in @links {
    invariant every i, cents in set_off_money {
      cents == set_off_money_of(@links[..at], i).units and 0 <= cents <= at * (1 << 63)
    }

    set_off_money[link.covered] += link.set_off_money.units
  }

  Floors {
    of_links: @links.map(link => if link.is_circular { set_off_money[link.indemnitor] } else { 0 }),
    wanted,
    relays: @purses.map(purse => if may_relay { purse.relay() } else { Money(0) }),
  }
}

// Has each company pay as much as it can of what's due from it, first from its own means and then
// from its indemnitors', with what was set off as a last resort. Returns what's left unpaid.
pub fn Ledger.pay(edit self, due: [Money]) -> List<Money> {
  require due.size == @purses.size and due.all(amount => amount >= 0)
  claim terminates
  claim @has_terms_of(old self) and result.size == due.size
  claim every i, unpaid in result {
    0 <= unpaid <= due[i] and @paid_out(i) == (old self).paid_out(i) + due[i].units - unpaid.units
  }

  claim @stays_exhausted(old self, :to_pay_a_bill)
  claim if (old self).is_sound() { @is_sound() }
  claim @repays_nobody_since(old self)
  claim every i, unpaid in result {
    if unpaid > 0 { @is_exhausted(i, :to_pay_a_bill) }
  }

  var unpaid = copy due
  for i in 0..due.size {
    invariant every j, purse in @purses {
      0 <= purse.cost <= purse.limit
        and 0 <= unpaid[j] <= due[j]
        and purse.cost == (old @purses)[j].cost + due[j] - unpaid[j]
        and (j < i or unpaid[j] == due[j])
        and (j >= i or unpaid[j] == 0 or purse.cost == purse.limit)
    }

    amount = min(due[i], @purses[i].spare())
    @purses[i].cost += amount
    unpaid[i] -= amount
  }

  proof spending_keeps_it_sound(old self, self)
  while @take_turn(edit unpaid, :to_pay_a_bill) is not none {
    decreases cents_of_room(@links)

    // Whoever still owes has no money of its own, so it's exhausted once its indemnitors are.
    invariant every i, purse in @purses { unpaid[i] == 0 or purse.cost == purse.limit }
  }

  unpaid
}

// Has indemnitors repay the companies that they cover. What an indemnitor pays in one turn is its
// own cost in the next, so it may be repaid too.
//
// One turn can set off so many among the higher priorities that their number doubles with each
// company in a line. So after `single_turns` of those, and whatever is left of the `extra_turns`,
// the indemnities that have been opened take their turns together. That settles them in a number
// of turns that's at most quadratic, since companies then relay costs past the floors too. Rounds
// that are skipped take no turns.
pub fn Ledger.repay(edit self, single_turns: Size = 1_000, extra_turns: Size = 0) -> Order {
  claim terminates
  claim never panics
  claim @has_terms_of(old self)
  claim every i in 0..@purses.size { @paid_out(i) == (old self).paid_out(i) }
  claim @stays_exhausted(old self, :to_pay_a_bill)
  claim if (old self).is_sound() { @is_sound() }
  claim @only_uses_links_for(:to_be_repaid, old self)
  claim @has_repaid_all_it_can()

  // Unless a cost is held back, a company that could be repaid it passes it on in the same turn.
  looks_for_rounds = may_hold_back(@links)
  var opened: Size = 0, turns_left = single_turns, extra_left = extra_turns
  var marks = List<Mark>(), order = Order.exact
  loop {
    decreases cents_of_room(@links)
    invariant @only_repays_since(old self) and @has_passed(marks, opened)

    var costs = @purses.map(purse => purse.cost)
    together = if turns_left == 0 and extra_left == 0 { opened } else { 0 }
    open = @take_turn(edit costs, :to_be_repaid, together) else return order
    if open > opened {
      opened = open
      turns_left = single_turns
      marks.clear()
    } else if turns_left > 0 or extra_left > 0 {
      if turns_left > 0 { turns_left -= 1 } else { extra_left -= 1 }
      if looks_for_rounds { @skip_rounds(edit marks, open, opened) }
    } else {
      order = :approximate
    }
  }
}

// There's one for each indemnity, so that a long list alone doesn't bend the order. Rounds that
// differ can't be skipped, so they get about a second's worth, going by what a turn has to read.
pub fn Ledger.extra_turns(self) -> Size {
  claim never panics

  @standing_count
    + if may_hold_back(@links) { 10_000_000 / (@purses.size + @links.size) } else { 0 }
}

// The order of repayments is approximate if any turns were taken together.
pub type Order = exact | approximate

// Money to pay a bill goes straight on to the creditor, so it leaves the company no better off.
pub type Purpose = to_pay_a_bill | to_be_repaid

// How many of the links, from the top, may be used for this purpose.
pub fn Ledger.open_for(self, purpose: Purpose) -> Size {
  match purpose {
    :to_pay_a_bill => @links.size
    :to_be_repaid => @standing_count
  }
}

// Has the highest-priority indemnity that can pay any of what's wanted pay all that it can, in
// chains with those above it. If it's among the first `together`, the rest of those follow it, in
// priority order, and only then may companies relay. Takes what's paid off `wanted`. Returns how
// many indemnities from the top were open to the turn, or none if nothing was paid.
//
// Once a payment reaches the retention of an indemnity above it, that one takes over, either within
// the turn's chains or by ending the turn.
fn Ledger.take_turn(
  edit self,
  edit wanted: List<Money>,
  purpose: Purpose,
  together: Size = 0,
) -> Size? {
  proved require wanted.size == @purses.size and together <= @open_for(purpose)
  proved require every i, amount in wanted {
    0 <= amount and match purpose {
      :to_pay_a_bill => amount == 0 or @purses[i].cost == @purses[i].limit
      :to_be_repaid => amount <= @purses[i].cost
    }
  }

  claim terminates
  claim never panics
  claim @follows(old self, wanted, old wanted, purpose)
  claim if result is some(count) {
    count <= @open_for(purpose) and cents_of_room(@links) < cents_of_room(old @links)
  }

  claim if result is none {
    self == old self
      and wanted == old wanted
      and (@has_no_more_for(wanted, purpose) or (purpose == :to_be_repaid and @may_hold_back()))
  }

  // Money that's repaid isn't spent again until the next turn. If it were, a company with one cent
  // to spare would pass a large bill along a cent at a time.
  var spare = @purses.map(purse => purse.spare())
  var limits = @limits_for(purpose, wanted)
  var open = @open_for(purpose), has_paid = false
  loop {
    decreases cents_of_room(@links)
    invariant @follows(old self, wanted, old wanted, purpose)
    invariant every i, purse in @purses {
      spare[i] <= purse.limit - purse.cost and match purpose {
        :to_pay_a_bill => spare[i] == purse.limit - purse.cost and (wanted[i] == 0 or spare[i] == 0)
        :to_be_repaid => wanted[i] <= purse.cost
      }
    }

    invariant open <= @open_for(purpose) and @is_limited_by(limits, purpose)
    invariant if limits is some(it) { @matches_floors(it.floors, purpose, wanted) }
    invariant cents_of_room(@links) <= cents_of_room(old @links) - if has_paid { 1 } else { 0 }
    invariant if not has_paid {
      self == old self
        and wanted == old wanted
        and open == @open_for(purpose)
        and are_fresh(limits)
        and every i, purse in @purses { spare[i] == purse.limit - purse.cost }
    }

    is_wanting = wanted.map(amount => amount > 0)
    can_pay = spare.map(amount => amount > 0)
    route = retentions.find_route(@links[..open], limits, is_wanting, can_pay) else {
      proof if not has_paid and not retentions.has_floors(limits) {
        dead_end_is_drained(self, wanted, purpose, limits, is_wanting, can_pay)
      }

      return if has_paid { open } else { none }
    }

    chain = route.chain
    proof found_chain_may_be_used(self, chain, purpose, open, limits, is_wanting, can_pay)
    needed = max(together, 1 + (chain.steps.max() else panic("a chain has a link")))
    if has_paid and needed < open { return open }
    open = needed

    amount = min(min(wanted[chain.start], spare[chain.end]), route.room)
    proof first_link_may_pay(self, route, amount, purpose, open, limits)
    proof route_keeps_to_the_floors(self, route, amount, purpose, open, limits, wanted)
    wanted[chain.start] -= amount
    spare[chain.end] -= amount
    @transfer(chain, amount, purpose)
    if edit limits is some(it) {
      it.above = @above_retentions()
      it.pass_through(chain, amount)
      it.floors = @floors_for(purpose, wanted, may_relay: open <= together)
    }

    has_paid = true
  }
}

// The companies in the middle of the chain pass on just what they receive.
fn Ledger.transfer(edit self, chain: Chain, amount: Money, purpose: Purpose) {
  proved require @may_transfer(chain, amount, purpose)
  claim @has_terms_of(old self) and cents_of_room(@links) < cents_of_room(old @links)
  claim @stays_exhausted(old self, :to_pay_a_bill)
  claim if (old self).is_sound() { @is_sound() }
  claim @only_uses_links_for(purpose, old self)
  claim every i in 0..@purses.size { @outlay(i) >= (old self).outlay(i) }
  claim moves_cost(old @purses, @purses, chain, amount, purpose)
  claim every i in 0..@purses.size {
    net_indemnity(@links, i)
      == net_indemnity(old @links, i)
        + only_for(chain.end, i, amount)
        - only_for(chain.start, i, amount)
  }

  last_set_off = chain.steps.find_last_where(step => step >= @standing_count)
  for at, step in chain.steps {
    invariant every i in 0..@purses.size {
      net_indemnity(@links, i)
        == net_indemnity(old @links, i)
          + only_for(chain.company_at(old @links, at), i, amount)
          - only_for(chain.start, i, amount)
    }

    // Each company so far has received the amount, and only once if the chain covers nobody twice.
    invariant is_passed_along(old @links, @links, chain, at, amount)
    invariant is_traced_along(old @links, @links, chain, at, amount, @standing_count)

    spec before = @links
    @links[step].paid += amount
    if last_set_off is some(last) and at <= last { @links[step].set_off_money += amount }
    proof one_more_link_pays(old @links, before, @links, chain, at, amount)
    proof one_more_link_is_traced(old @links, before, @links, chain, at, amount, @standing_count)
  }

  @purses[chain.end].cost += amount
  if purpose == :to_be_repaid { @purses[chain.start].cost -= amount }
  proof transfer_keeps_it_sound(old self, self, chain, amount, purpose)
}

test "a company pays until its means run out" {
  var ledger = Ledger([Purse { limit: 50, cost: 0 }, Purse { limit: 50, cost: 0 }], [])
  expect ledger.pay([30, 10]) == [0, 0]
  expect ledger.pay([30, 10]) == [10, 0]
  expect ledger.purses.map(purse => purse.cost) == [50, 20]
}
