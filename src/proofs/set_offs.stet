// Why what was set off is a last resort, and only ever pays the claimant or counsel.
part of joint_bill

proof fn set_offs_come_last(outcome: Outcome, case: Case, books: Books, set_offs: [SetOff]) {
  require outcome.shows(case, books)
    and outcome.shows_terms(books, set_offs)
    and books.are_within_limits()
  require books.damages.is_sound() and books.defense.is_sound()
  claim guarantees.keeps_set_offs_for_last(case, outcome, set_offs)

  if not guarantees.has_retentions(outcome) {
    set_offs_come_last_for(:damages, outcome, case, books, set_offs)
    set_offs_come_last_for(:defense_costs, outcome, case, books, set_offs)
  }
}

proof fn set_offs_come_last_for(
  bill: BillKind,
  outcome: Outcome,
  case: Case,
  books: Books,
  set_offs: [SetOff],
) {
  spec ledger = books.ledger(bill)
  spec usable = guarantees.with_room_to_repay(outcome, bill, set_offs)

  require outcome.shows(case, books)
    and outcome.shows_terms(books, set_offs)
    and books.are_within_limits()
  require ledger.is_sound() and not guarantees.has_retentions(outcome)

  claim every i, each in outcome.indemnities {
    if ledger.links[outcome.indemnities.size + i].paid > 0 {
      not could_pay_more(each.terms.covers, bill, case, outcome, usable)
    }
  }

  ledger_only_has_what_is_shown(bill, outcome, case, books, set_offs)
  standing_caps_are_no_more_use(bill, outcome, case, books, set_offs)
  prove ledger.keeps_set_offs_for_last()
}

// Before any repayments, all that the links had paid was for a bill.
proof fn set_offs_reach_the_creditors(
  outcome: Outcome,
  case: Case,
  damages: Division,
  defense: Division,
) {
  require outcome.shows(case, Books { damages: damages.ledger, defense: defense.ledger })
  require damages.only_repays_under_what_stands() and defense.only_repays_under_what_stands()
  require every i, account in outcome.accounts {
    damages.collection.paid.get(i) == account.to_claimant
      and defense.collection.paid.get(i) == account.to_counsel
  }

  claim guarantees.set_offs_only_pay_bills(outcome)

  unfold damages.only_repays_under_what_stands()
  unfold defense.only_repays_under_what_stands()
  count = outcome.indemnities.size
  billed = Books { damages: damages.billed, defense: defense.billed }
  for_bills = range_list(0, count).map(i => {
    paid_for_damages = billed.damages.links[i].paid + billed.damages.links[count + i].paid
    paid_for_defense = billed.defense.links[i].paid + billed.defense.links[count + i].paid
    IndemnityResult {
      ..outcome.indemnities[i],
      paid: paid_for_damages + paid_for_defense,
      paid_for_damages,
      paid_for_defense,
    }
  })

  prove every i, account in outcome.accounts { guarantees.passes_on(account, for_bills) } by {
    totals_of_company(for_bills, case, billed, i, account.name)
    net_indemnity_is_the_difference(billed.damages.links, i)
    net_indemnity_is_the_difference(billed.defense.links, i)
  }

  one_tracing_is_enough(for_bills, outcome)
}

proof fn one_tracing_is_enough(for_bills: List<IndemnityResult>, outcome: Outcome) {
  require guarantees.is_all_passed_on(for_bills, outcome)
  claim guarantees.set_offs_only_pay_bills(outcome)
}
