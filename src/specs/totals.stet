// The terms for what a ledger's books add up to, and for what stays true of them.
part of ledger

pub spec fn paid_by(links: [Link], company: Int) -> Money {
  links.sum(link => if link.indemnitor == company { link.paid } else { Money(0) })
}

pub spec fn received_by(links: [Link], company: Int) -> Money {
  links.sum(link => if link.covered == company { link.paid } else { Money(0) })
}

spec fn set_off_money_of(links: [Link], company: Int) -> Money {
  links.sum(link => if link.covered == company { link.set_off_money } else { Money(0) })
}

// The cents that a company has paid under indemnities, less those that it has received.
pub spec fn net_indemnity(links: [Link], company: Int) -> Int {
  links.sum(link => {
    (if link.indemnitor == company { link.paid.units } else { 0 })
      - (if link.covered == company { link.paid.units } else { 0 })
  })
}

// The cents that a company has paid to anyone but the other companies.
pub spec fn Ledger.paid_out(self, company: Int) -> Int {
  require 0 <= company < @purses.size

  @purses[company].cost.units - net_indemnity(@links, company)
}

pub spec fn Ledger.has_paid_out(self, total: Money) -> Bool {
  (every i in 0..@purses.size { @paid_out(i) >= 0 })
    and range_list(0, @purses.size).sum(i => @paid_out(i)) == total.units
}

// All that a company has paid is either still a cost to it, or came from an indemnitor.
pub spec fn Ledger.outlay(self, company: Int) -> Money {
  purse = @purses.get(company) else return 0
  purse.cost + received_by(@links, company)
}

pub spec fn Ledger.is_within(self, total: Money) -> Bool {
  total >= 0 and (every link in @links { link.paid <= total }) and every i, purse in @purses {
    purse.cost <= total and received_by(@links, i) <= total and paid_by(@links, i) <= total
  }
}

// Each indemnity has a link for what was set off, even if that's nothing.
pub spec fn Ledger.has_both_parts(self) -> Bool { @links.size == 2 * @standing_count }

pub spec fn Ledger.has_terms_of(self, other: Ledger) -> Bool {
  @purses.size == other.purses.size
    and @standing_count == other.standing_count
    and (every i, purse in @purses { purse.limit == other.purses[i].limit })
    and have_same_terms(@links, other.links)
}

spec fn have_same_terms(links: [Link], others: [Link]) -> Bool {
  links.size == others.size and every i, link in links {
    link.covered == others[i].covered
      and link.indemnitor == others[i].indemnitor
      and link.cap == others[i].cap
      and link.retention == others[i].retention
      and link.is_circular == others[i].is_circular
  }
}

pub spec fn Ledger.has_retentions(self) -> Bool {
  any link in @links { link.retention > 0 }
}

// The link has room, and its retention has been reached.
pub spec fn Ledger.is_live(self, link: Link) -> Bool {
  link.paid < link.cap and link.retention <= @outlay(link.covered)
}

pub spec fn Ledger.keeps_to_retentions(self) -> Bool {
  opaque
  every link in @links {
    link.paid == 0 or link.paid + link.retention <= @outlay(link.covered)
  }
}

// Without floors, a cost that was paid despite a set-off could be repaid back around the circle, to
// a retention that has been reached since.
pub spec fn Ledger.may_hold_back(self) -> Bool {
  @has_retentions() and any link in @links { link.set_off_money > 0 }
}

// Nobody in the group has any money left, or an indemnity from anyone outside it that's live and is
// open for this purpose.
pub spec fn Ledger.is_drained(self, group: [Bool], purpose: Purpose) -> Bool {
  opaque
  group.size == @purses.size
    and (every i, purse in @purses {
      if group[i] { purse.cost == purse.limit }
    })
    and every i, link in @links {
      if i < @open_for(purpose) and group[link.covered] and @is_live(link) {
        group[link.indemnitor]
      }
    }
}

// The company can't pay another cent, even through a chain of indemnitors.
pub spec fn Ledger.is_exhausted(self, company: Int, purpose: Purpose) -> Bool {
  opaque
  any group: List<Bool> { @is_drained(group, purpose) and group.get(company) == true }
}

pub spec fn Ledger.stays_exhausted(self, before: Ledger, purpose: Purpose) -> Bool {
  every i in 0..@purses.size {
    if before.is_exhausted(i, purpose) { @is_exhausted(i, purpose) }
  }
}

// What was set off has only been paid to companies that had no other way to pay.
pub spec fn Ledger.keeps_set_offs_for_last(self) -> Bool {
  opaque
  every i, link in @links {
    if (i >= @standing_count and link.paid > 0) or link.set_off_money > 0 {
      @is_exhausted(link.covered, :to_be_repaid)
    }
  }
}

// Every method keeps this true. It's why no money goes around a circle.
pub spec fn Ledger.is_sound(self) -> Bool {
  opaque
  (@has_retentions() or @keeps_set_offs_for_last()) and every ranking: Ranking {
    if @is_ranked_by(ranking) { @backs_every_outlay() and @keeps_to_retentions() }
  }
}
