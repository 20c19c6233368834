// In a turn, the highest-priority indemnity that can pay anything pays all that it can.
part of ledger

// In a pass, this many links from the top take their turns together, in priority order, and
// companies relay costs past the floors. A cost that arises in one pass waits for the next.
type Pace = single_turn | pass(Size)

// How many links, from the top, are open to a turn whose best chain is this one. A link that's
// below those of a pass gets a single turn.
inline fn Pace.links_open_with(self, chain: Chain) -> Size {
  needed = 1 + (chain.steps.max() else panic("a chain has a link"))
  match self {
    :single_turn => needed
    :pass(count) => max(count, needed)
  }
}

// Has the highest-priority link that can pay any of what's wanted pay all that it can, in chains
// with those above it. Takes what's paid off `wanted`. Returns how many links from the top were
// open to the turn, or none if nothing was paid.
//
// Once a payment reaches the retention of an indemnity above it, that one takes over, either within
// the turn's chains or by ending the turn.
fn Ledger.take_turn(edit self, edit wanted: List<Money>, purpose: Purpose, pace: Pace) -> Size? {
  proved require wanted.size == @purses.size
  proved require if pace is :pass(count) { count <= @open_for(purpose) }
  proved require every i, amount in wanted {
    0 <= amount and match purpose {
      :to_pay_a_bill => amount == 0 or @purses[i].cost == @purses[i].limit
      :to_be_repaid => amount <= @purses[i].cost
    }
  }

  claim terminates
  claim never panics
  claim @follows(old self, wanted, old wanted, purpose)
  claim if result is some(count) {
    count <= @open_for(purpose) and cents_of_room(@links) < cents_of_room(old @links)
  }

  claim if result is none {
    self == old self
      and wanted == old wanted
      and (@has_no_more_for(wanted, purpose) or (purpose == :to_be_repaid and @may_hold_back()))
  }

  // Money that's repaid isn't spent again until the next turn. If it were, a company with one cent
  // to spare would pass a large bill along a cent at a time.
  var spare = @purses.map(purse => purse.spare())
  var limits = @limits_for(purpose, wanted, may_relay: false)
  var open = @open_for(purpose), has_paid = false
  loop {
    decreases cents_of_room(@links)
    invariant @follows(old self, wanted, old wanted, purpose)
    invariant every i, purse in @purses {
      spare[i] <= purse.limit - purse.cost and match purpose {
        :to_pay_a_bill => spare[i] == purse.limit - purse.cost and (wanted[i] == 0 or spare[i] == 0)
        :to_be_repaid => wanted[i] <= purse.cost
      }
    }

    invariant open <= @open_for(purpose) and @is_limited_by(limits, purpose)
    invariant @agrees_on_floors(limits, purpose, wanted)
    invariant cents_of_room(@links) <= cents_of_room(old @links) - if has_paid { 1 } else { 0 }
    invariant if not has_paid {
      self == old self
        and wanted == old wanted
        and open == @open_for(purpose)
        and are_fresh(limits)
        and every i, purse in @purses { spare[i] == purse.limit - purse.cost }
    }

    is_wanting = wanted.map(amount => amount > 0)
    can_pay = spare.map(amount => amount > 0)
    route = limits.find_route(@links[..open], is_wanting, can_pay) else {
      proof if not has_paid and limits is not :floors(_, _) {
        dead_end_is_drained(self, wanted, purpose, limits, is_wanting, can_pay)
      }

      return if has_paid { open } else { none }
    }

    chain = route.chain
    spec searched = @links[..open]
    proof found_chain_may_be_used(self, chain, purpose, open, limits, is_wanting, can_pay)

    // The first chain says whose turn it is. It's over if those above can now pay without it.
    needed = pace.links_open_with(chain)
    if has_paid and needed < open { return open }
    open = needed

    amount = min(min(wanted[chain.start], spare[chain.end]), route.room)
    proof first_link_may_pay(self, route, amount, purpose, open, limits)
    proof route_keeps_to_the_floors(self, route, amount, purpose, searched, limits, wanted)
    wanted[chain.start] -= amount
    spare[chain.end] -= amount
    @transfer(chain, amount, purpose)
    limits = @limits_after(limits, chain, amount, wanted, may_relay: pace == :pass(open))
    has_paid = true
  }
}

// How many of the links, from the top, may be used for this purpose.
pub fn Ledger.open_for(self, purpose: Purpose) -> Size {
  match purpose {
    :to_pay_a_bill => @links.size
    :to_be_repaid => @standing_count
  }
}
