// Why a company that can't pay never comes by more money.
part of ledger

// A chain ends at a company with money, so it can't start in a drained group.
proof fn no_chain_leaves(ledger: Ledger, group: [Bool], chain: Chain, steps_taken: Int) {
  require ledger.is_drained(group) and chain.runs_along(ledger.links)
  require group.get(chain.start) == true and 0 <= steps_taken <= chain.steps.size
  claim group.get(chain.company_at(ledger.links, steps_taken)) == true

  if steps_taken > 0 { no_chain_leaves(ledger, group, chain, steps_taken - 1) }
}

proof fn dead_end_is_drained(ledger: Ledger, wanted: [Money], is_wanting: [Bool], can_pay: [Bool]) {
  require wanted.size == is_wanting.size == can_pay.size == ledger.purses.size
  require every i, purse in ledger.purses {
    is_wanting[i] == (wanted[i] > 0) and can_pay[i] == (purse.cost < purse.limit)
  }

  require any group: List<Bool> { chains.is_dead_end(group, ledger.links, is_wanting, can_pay) }
  claim ledger.has_no_more_for(wanted)

  prove every group: List<Bool> {
    if chains.is_dead_end(group, ledger.links, is_wanting, can_pay) {
      ledger.has_no_more_for(wanted)
    }
  } by {
    drained = range_list(0, group.size).map(i => group[i] and not can_pay[i])
    drained_group_is_exhausted(ledger, drained)
  }
}

proof fn drained_group_is_exhausted(ledger: Ledger, group: [Bool]) {
  require ledger.is_drained(group)
  claim every i, is_in in group {
    if is_in { ledger.is_exhausted(i) }
  }
}
