// The terms for when a search's retentions and floors agree with the ledger.
part of ledger

spec fn Ledger.is_above_retentions_by(self, amounts: [Money]) -> Bool {
  amounts.size == @links.size and every i, link in @links {
    -link.retention <= amounts[i] == min(@outlay(link.covered) - link.retention, link.cap)
  }
}

spec fn Ledger.is_limited_by(self, limits: Limits, purpose: Purpose) -> Bool {
  it = limits.any_retentions() else return not @has_retentions()
  @has_retentions()
    and @is_above_retentions_by(it.above)
    and it.purpose == purpose
    and it.repayable.size == it.above.size
    and every i, amount in it.repayable { amount <= it.above[i] }
}

// The limits are from earlier in the turn, and outlays may have risen since.
spec fn Ledger.was_limited_by(self, limits: Limits, purpose: Purpose) -> Bool {
  it = limits.any_retentions() else return not @has_retentions()
  @has_retentions()
    and it.purpose == purpose
    and it.repayable.size == @links.size
    and every i, link in @links {
      it.repayable[i] <= min(@outlay(link.covered) - link.retention, link.cap)
    }
}

// Nothing has been paid since the turn began.
spec fn are_fresh(limits: Limits) -> Bool {
  if limits.any_retentions() is some(it) { it.repayable == it.above }
}

// The limits have floors just when they're needed, and those are the ledger's own.
spec fn Ledger.agrees_on_floors(self, limits: Limits, purpose: Purpose, wanted: [Money]) -> Bool {
  opaque
  are_needed = purpose == :to_be_repaid and @may_hold_back()
  :floors(_, it) = limits else return not are_needed
  are_needed
    and it.wanted == wanted
    and it.relays.size == @purses.size
    and (every i, purse in @purses { it.relays[i] <= purse.cost + 0.01 })
    and @has_link_floors(it.of_links)
}

spec fn Ledger.has_link_floors(self, floors: [i128]) -> Bool {
  floors.size == @links.size and every i, link in @links {
    cents = if link.is_circular { set_off_money_of(@links, link.indemnitor).units } else { 0 }
    0 <= floors[i] == cents
  }
}
