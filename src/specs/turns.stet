// The terms for what turns may change, and for what they leave when there are no more to take.
part of ledger

// Every transfer lowers this, which is why the turns come to an end.
spec fn cents_of_room(links: [Link]) -> Int { links.sum(link => link.cap.units - link.paid.units) }

// No link takes a payment back, and only those that are open for this purpose pay more.
pub spec fn Ledger.only_uses_links_for(self, purpose: Purpose, before: Ledger) -> Bool {
  @links.size == before.links.size and every i, link in @links {
    link.paid == before.links[i].paid
      or (link.paid > before.links[i].paid and i < @open_for(purpose))
  }
}

// What's no longer wanted went to a creditor if it was for a bill, and nothing else left the
// companies.
spec fn Ledger.follows(
  self,
  before: Ledger,
  wanted: [Money],
  wanted_before: [Money],
  purpose: Purpose,
) -> Bool {
  @has_terms_of(before)
    and @stays_exhausted(before, :to_pay_a_bill)
    and (if before.is_sound() { @is_sound() })
    and @only_uses_links_for(purpose, before)
    and wanted.size == wanted_before.size == @purses.size
    and every i, amount in wanted {
      0 <= amount <= wanted_before[i]
        and (purpose == :to_be_repaid or @purses[i].cost >= before.purses[i].cost)
        and @paid_out(i) - before.paid_out(i)
          == if purpose == :to_pay_a_bill { wanted_before[i].units - amount.units } else { 0 }
    }
}

pub spec fn Ledger.repays_nobody_since(self, before: Ledger) -> Bool {
  @purses.size == before.purses.size
    and every i, purse in @purses { purse.cost >= before.purses[i].cost }
}

spec fn Ledger.only_repays_since(self, before: Ledger) -> Bool {
  @has_terms_of(before)
    and (every i in 0..@purses.size { @paid_out(i) == before.paid_out(i) })
    and @stays_exhausted(before, :to_pay_a_bill)
    and (if before.is_sound() { @is_sound() })
    and @only_uses_links_for(:to_be_repaid, before)
    and cents_of_room(@links) <= cents_of_room(before.links)
}

// Those who want money have had all that they can get from their indemnitors.
pub spec fn Ledger.has_no_more_for(self, wanted: [Money], purpose: Purpose) -> Bool {
  wanted.size == @purses.size
    and (every i, purse in @purses {
      if purpose == :to_pay_a_bill and wanted[i] > 0 and purse.cost == purse.limit {
        @is_exhausted(i, purpose)
      }
    })
    and every i, link in @links {
      is_owing = link.paid < min(link.cap, @outlay(link.covered) - link.retention)
      if i < @open_for(purpose) and wanted[link.covered] > 0 and is_owing {
        @is_exhausted(link.indemnitor, purpose)
      }
    }
}

pub spec fn Ledger.has_repaid_all_it_can(self) -> Bool {
  opaque
  @may_hold_back() or @has_no_more_for(@purses.map(purse => purse.cost), :to_be_repaid)
}
