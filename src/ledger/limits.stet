// Works out from the books which retentions and floors a route has to keep to.
part of ledger

// This is none if there are no retentions, which saves each turn several passes over the links. No
// floors are needed then, since a company that was paid despite a set-off never comes by more
// money.
fn Ledger.limits_for(self, purpose: Purpose, wanted: [Money]) -> Limits? {
  claim @is_limited_by(result, purpose) and are_fresh(result)
  claim if result is some(it) { @matches_floors(it.floors, purpose, wanted) }

  if @links.all(link => link.retention == 0) { return none }
  above = @above_retentions()
  Limits {
    above,
    repayable: if purpose == :to_be_repaid { above } else { none },
    floors: @floors_for(purpose, wanted, may_relay: false),
  }
}

// How far the outlay of each link's covered company is above the retention, up to the cap. It's
// negative until the retention is reached.
fn Ledger.above_retentions(self) -> List<Money> {
  claim never panics
  claim @is_above_retentions_by(result)

  var outlays = @purses.map(purse => i128(purse.cost.units))
  for at, link in @links {
    invariant every i, cents in outlays {
      cents == (@purses[i].cost + received_by(@links[..at], i)).units
        and 0 <= cents <= (at + 1) * (1 << 63)
    }

    outlays[link.covered] += link.paid.units
  }

  @links.map(link => {
    Money.units(Int(min(outlays[link.covered] - link.retention.units, link.cap.units)))
  })
}

// A circular link's floor is all the money paid despite a set-off that has reached its indemnitor.
fn Ledger.floors_for(self, purpose: Purpose, wanted: [Money], may_relay: Bool) -> Floors? {
  claim never panics
  claim @matches_floors(result, purpose, wanted)

  if purpose == :to_pay_a_bill or @links.all(link => link.set_off_money == 0) { return none }
  var set_off_money = List.filled(@purses.size, i128(0))
  for at, link in @links {
    invariant every i, cents in set_off_money {
      cents == set_off_money_of(@links[..at], i).units and 0 <= cents <= at * (1 << 63)
    }

    set_off_money[link.covered] += link.set_off_money.units
  }

  Floors {
    of_links: @links.map(link => if link.is_circular { set_off_money[link.indemnitor] } else { 0 }),
    wanted,
    relays: @purses.map(purse => if may_relay { purse.relay() } else { Money(0) }),
  }
}

// The company can pay a cent and be repaid one, in either order, through any floor below this.
fn Purse.relay(self) -> Money {
  if @cost < @limit { @cost + 0.01 } else { @cost }
}
