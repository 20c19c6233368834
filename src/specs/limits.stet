// The terms for when a search's retentions and floors agree with the ledger.
part of ledger

spec fn Ledger.is_above_retentions_by(self, amounts: [Money]) -> Bool {
  amounts.size == @links.size and every i, link in @links {
    -link.retention <= amounts[i] == min(@outlay(link.covered) - link.retention, link.cap)
  }
}

spec fn Ledger.is_limited_by(self, limits: Limits?, purpose: Purpose) -> Bool {
  it = limits else return not @has_retentions()
  @has_retentions() and @is_above_retentions_by(it.above) and match it.repayable {
    none => purpose == :to_pay_a_bill
    some(repayable) => {
      purpose == :to_be_repaid
        and repayable.size == it.above.size
        and every i, amount in repayable { amount <= it.above[i] }
    }
  }
}

spec fn Ledger.matches_floors(self, floors: Floors?, purpose: Purpose, wanted: [Money]) -> Bool {
  opaque
  it = floors
    else return purpose == :to_pay_a_bill or every link in @links { link.set_off_money == 0 }
  purpose == :to_be_repaid
    and (any link in @links { link.set_off_money > 0 })
    and it.wanted == wanted
    and it.relays.size == @purses.size
    and it.of_links.size == @links.size
    and (every i, purse in @purses { it.relays[i] <= purse.cost + 0.01 })
    and every i, link in @links {
      0
        <= it.of_links[i]
        == if link.is_circular { set_off_money_of(@links, link.indemnitor).units } else { 0 }
    }
}

// Nothing has been paid since the turn began.
spec fn are_fresh(limits: Limits?) -> Bool {
  if limits is some(it) and it.repayable is some(repayable) { repayable == it.above }
}
