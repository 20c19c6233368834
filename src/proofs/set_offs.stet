// Why what was set off is a last resort, and only ever pays the claimant or counsel.
part of joint_bill

proof fn set_offs_come_last(
  bill: BillKind,
  outcome: Outcome,
  case: Case,
  ledger: Ledger,
  set_offs: [SetOff],
) {
  require outcome.shows(case, ledger) and outcome.shows_caps(ledger.links, set_offs)
  require guarantees.keeps_to_means(case, outcome) and ledger.is_within(money.max_amount)
  require ledger.is_sound()
  claim guarantees.keeps_set_offs_for_last(case, outcome, set_offs)

  usable = guarantees.with_room_to_repay(outcome, bill, set_offs)
  exhausted_companies_cannot_pay(bill, outcome, case, ledger, :to_be_repaid, usable)
  prove ledger.keeps_set_offs_for_last()
}

// `billed` is the ledger before any repayments, when all that the links had paid was for bills.
proof fn set_offs_reach_the_creditors(
  outcome: Outcome,
  case: Case,
  billed: Ledger,
  ledger: Ledger,
) {
  require outcome.shows(case, ledger)
  require ledger.has_terms_of(billed) and ledger.only_uses_links_for(:to_be_repaid, billed)
  require every i, account in outcome.accounts {
    billed.paid_out(i) <= (billed.purses[i].cost + account.to_claimant + account.to_counsel).units
  }

  claim guarantees.set_offs_only_pay_bills(outcome)

  for_bills = range_list(0, outcome.indemnities.size).map(i => {
    each = outcome.indemnities[i]
    IndemnityResult { ..each, paid: billed.links[i].paid + each.paid_despite_set_off }
  })

  prove every i, account in outcome.accounts { guarantees.passes_on(account, for_bills) } by {
    indemnities_of_company(for_bills, case, billed.links, i, account.name)
  }

  one_tracing_is_enough(for_bills, outcome)
}

proof fn one_tracing_is_enough(for_bills: List<IndemnityResult>, outcome: Outcome) {
  require guarantees.is_all_passed_on(for_bills, outcome)
  claim guarantees.set_offs_only_pay_bills(outcome)
}
