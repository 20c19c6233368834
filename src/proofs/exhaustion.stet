// Why a company that can't pay never comes by more money.
part of ledger

// A chain ends at a company with money, so it can't pass through a drained group.
proof fn no_chain_leaves(
  ledger: Ledger,
  group: [Bool],
  purpose: Purpose,
  chain: Chain,
  from: Int,
  to: Int,
) {
  require ledger.is_drained(group, purpose) and chain.runs_along(ledger.links)
  require ledger.is_open(chain, purpose)
  require 0 <= from <= to <= chain.steps.size
  require group.get(chain.company_at(ledger.links, from)) == true
  claim group.get(chain.company_at(ledger.links, to)) == true

  if to > from { no_chain_leaves(ledger, group, purpose, chain, from, to - 1) }
}

proof fn exhausted_company_is_on_no_chain(ledger: Ledger, purpose: Purpose, chain: Chain, at: Int) {
  require chain.runs_along(ledger.links) and 0 <= at <= chain.steps.size
  require ledger.is_open(chain, purpose)
  require ledger.purses.get(chain.end) is some(purse) and purse.cost < purse.limit
  claim not ledger.is_exhausted(chain.company_at(ledger.links, at), purpose)

  prove every group: List<Bool> {
    if ledger.is_drained(group, purpose) { group.get(chain.company_at(ledger.links, at)) != true }
  } by {
    if group.get(chain.company_at(ledger.links, at)) == true {
      no_chain_leaves(ledger, group, purpose, chain, at, chain.steps.size)
    }
  }
}

proof fn exhaustion_lasts(before: Ledger, after: Ledger, purpose: Purpose) {
  require after.has_terms_of(before)
  require every i, link in after.links { link.paid >= before.links[i].paid }
  require every i, purse in after.purses {
    if before.is_exhausted(i, purpose) {
      purse.cost >= before.purses[i].cost
        and (received_by(after.links, i) == received_by(before.links, i)
          or not before.has_retentions())
    }
  }

  claim after.stays_exhausted(before, purpose)

  // Everyone in a drained group is exhausted, so none of them is repaid or reaches a retention, and
  // it stays drained.
  prove every group: List<Bool> {
    if before.is_drained(group, purpose) { after.is_drained(group, purpose) }
  }
}

proof fn dead_end_is_drained(
  ledger: Ledger,
  wanted: [Money],
  purpose: Purpose,
  limits: Limits,
  is_wanting: [Bool],
  can_pay: [Bool],
) {
  spec links = ledger.links[..ledger.open_for(purpose)]

  require wanted.size == is_wanting.size == can_pay.size == ledger.purses.size
  require every i, purse in ledger.purses {
    is_wanting[i] == (wanted[i] > 0) and can_pay[i] == (purse.cost < purse.limit)
  }

  require ledger.is_limited_by(limits, purpose) and are_fresh(limits)
  require any group: List<Bool> {
    is_closed(group, links, limits.any_retentions(), is_wanting, can_pay)
  }

  claim ledger.has_no_more_for(wanted, purpose)

  prove every group: List<Bool> {
    if is_closed(group, links, limits.any_retentions(), is_wanting, can_pay) {
      ledger.has_no_more_for(wanted, purpose)
    }
  } by {
    drained = range_list(0, can_pay.size)
      .map(i => (group[i] or (purpose == :to_pay_a_bill and is_wanting[i])) and not can_pay[i])
    prove every i in 0..links.size { ledger.links[i] == links[i] }
    drained_group_is_exhausted(ledger, drained, purpose)
  }
}

proof fn drained_group_is_exhausted(ledger: Ledger, group: [Bool], purpose: Purpose) {
  require ledger.is_drained(group, purpose)
  claim every i, is_in in group {
    if is_in { ledger.is_exhausted(i, purpose) }
  }
}

proof fn found_chain_may_be_used(
  ledger: Ledger,
  chain: Chain,
  purpose: Purpose,
  open: Size,
  limits: Limits,
  is_wanting: [Bool],
  can_pay: [Bool],
) {
  require open <= ledger.open_for(purpose) and is_wanting.size == can_pay.size == ledger.purses.size

  spec links = ledger.links[..open]

  require ledger.is_limited_by(limits, purpose)
  require is_allowed(chain, links, limits.any_retentions(), is_wanting, can_pay)
  require limits is not :caps or chain.keeps_to_priority(links, is_wanting, can_pay)
  require purpose == :to_be_repaid or every i, purse in ledger.purses {
    can_pay[i] == (purse.cost < purse.limit) and not (is_wanting[i] and can_pay[i])
  }

  claim ledger.may_use(chain, purpose)

  prove every j in 0..chain.steps.size, i in 0..j + 1 {
    if chain.steps[j] >= ledger.standing_count and not ledger.has_retentions() {
      ledger.is_exhausted(chain.company_at(ledger.links, i), :to_be_repaid)
    }
  } by {
    cut_off_company_is_exhausted(
      ledger,
      chain.company_at(links, i),
      chain.steps[j],
      open,
      is_wanting,
      can_pay,
    )
  }
}

proof fn first_link_may_pay(
  ledger: Ledger,
  route: Route,
  amount: Money,
  purpose: Purpose,
  open: Size,
  limits: Limits,
) {
  require open <= ledger.links.size and ledger.is_limited_by(limits, purpose)
  require route.chain.runs_along(ledger.links[..open]) and route.chain.start < ledger.purses.size
  require may_carry(route.chain, route.room, ledger.links[..open], limits.any_retentions())
    and amount <= route.room
  require purpose == :to_pay_a_bill or amount <= ledger.purses[route.chain.start].cost
  claim purpose == :to_pay_a_bill or ledger.may_repay(route.chain, amount)
}

proof fn cut_off_company_is_exhausted(
  ledger: Ledger,
  company: Int,
  count: Int,
  open: Int,
  is_wanting: [Bool],
  can_pay: [Bool],
) {
  require ledger.standing_count <= count <= open <= ledger.links.size
  require is_wanting.size == can_pay.size == ledger.purses.size
  require every i, purse in ledger.purses {
    can_pay[i] == (purse.cost < purse.limit) and not (is_wanting[i] and can_pay[i])
  }

  require chains.is_cut_off(company, count, ledger.links[..open], is_wanting, can_pay)
  claim ledger.is_exhausted(company, :to_be_repaid)

  links = ledger.links[..open][..count]
  unfold chains.is_cut_off(company, count, ledger.links[..open], is_wanting, can_pay)
  prove every group: List<Bool> {
    if chains.is_dead_end(group, links, is_wanting, can_pay) and group.get(company) == true {
      ledger.is_exhausted(company, :to_be_repaid)
    }
  } by {
    drained = range_list(0, group.size).map(i => group[i] and not can_pay[i])
    prove every i in 0..links.size { ledger.links[i] == links[i] }
    drained_group_is_exhausted(ledger, drained, :to_be_repaid)
    prove drained[company]
  }
}
