// Works out from the books which retentions and floors a route has to keep to.
part of ledger

// The limits as a turn begins. Having none but the caps saves it reading the links several times.
fn Ledger.limits_for(self, purpose: Purpose, wanted: [Money], may_relay: Bool) -> Limits {
  claim never panics
  claim @is_limited_by(result, purpose) and are_fresh(result)
  claim @agrees_on_floors(result, purpose, wanted)

  if @links.all(link => link.retention == 0) { return :caps }
  @limits_with(Retentions(purpose, @above_retentions()), wanted, may_relay)
}

// The limits for the rest of a turn, now that the books show the amount as paid along the chain.
fn Ledger.limits_after(
  self,
  take limits: Limits,
  chain: Chain,
  amount: Money,
  wanted: [Money],
  may_relay: Bool,
) -> Limits {
  proved require if limits.any_retentions() is some(it) { it.repayable.size == @links.size }
  proved require amount > 0 and every step in chain.steps {
    @links.get(step) is some(link) and link.retention <= @outlay(link.covered)
  }

  claim never panics
  claim every purpose: Purpose {
    if @was_limited_by(old limits, purpose) {
      @is_limited_by(result, purpose) and @agrees_on_floors(result, purpose, wanted)
    }
  }

  match take limits {
    :caps => :caps
    :retentions(before) | :floors(before, _) => {
      @limits_with(before.after(chain, amount, @above_retentions()), wanted, may_relay)
    }
  }
}

fn Ledger.limits_with(
  self,
  take retentions: Retentions,
  wanted: [Money],
  may_relay: Bool,
) -> Limits {
  claim never panics
  claim result.any_retentions() == old retentions
  claim @agrees_on_floors(result, (old retentions).purpose, wanted)

  if retentions.purpose == :to_pay_a_bill or not may_hold_back(@links) {
    return :retentions(retentions)
  }

  relays = @purses.map(purse => if may_relay { purse.relay() } else { Money(0) })
  :floors(retentions, Floors { of_links: @link_floors(), wanted, relays })
}

// The company can pay a cent and be repaid one, in either order, through any floor below this.
fn Purse.relay(self) -> Money {
  if @cost < @limit { @cost + 0.01 } else { @cost }
}

// How far the outlay of each link's covered company is above the retention, up to the cap.
fn Ledger.above_retentions(self) -> List<Money> {
  claim never panics
  claim @is_above_retentions_by(result)

  outlays = @outlays()
  @links.map(link => Money.units(Int(min(cents_above_retention(link, outlays), link.cap.units))))
}

// This is negative until the retention is reached.
fn cents_above_retention(link: Link, outlays: [i128]) -> i128 {
  outlays[link.covered] - link.retention.units
}

// Each company's outlay, in cents.
fn Ledger.outlays(self) -> List<i128> {
  claim never panics
  claim result.size == @purses.size
    and every i, cents in result { cents == @outlay(i).units and 0 <= cents <= most_cents }

  var outlays = @purses.map(purse => i128(purse.cost.units))
  for at, link in @links {
    invariant every i, cents in outlays {
      cents == (@purses[i].cost + received_by(@links[..at], i)).units
        and 0 <= cents <= (at + 1) * (1 << 63)
    }

    outlays[link.covered] += link.paid.units
  }

  outlays
}

// A circular link's floor is all the cents paid despite a set-off that have come to its indemnitor.
fn Ledger.link_floors(self) -> List<i128> {
  claim never panics
  claim @has_link_floors(result) and every floor in result { floor <= most_cents }

  var set_off_money = List.filled(@purses.size, i128(0))
  for at, link in @links {
    invariant every i, cents in set_off_money {
      cents == set_off_money_of(@links[..at], i).units and 0 <= cents <= at * (1 << 63)
    }

    set_off_money[link.covered] += link.set_off_money.units
  }

  @links.map(link => if link.is_circular { set_off_money[link.indemnitor] } else { 0 })
}
