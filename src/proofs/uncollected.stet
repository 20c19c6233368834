// Why a company that's exhausted in the ledger couldn't pay more, going by the outcome alone.
part of joint_bill

spec fn Books.are_within_limits(self) -> Bool {
  @damages.is_within(money.max_amount) and @defense.is_within(money.max_amount)
}

proof fn exhausted_companies_cannot_pay(
  bill: BillKind,
  outcome: Outcome,
  case: Case,
  books: Books,
  purpose: Purpose,
  usable: [Indemnity],
) {
  spec ledger = books.ledger(bill)

  require outcome.shows(case, books) and books.are_within_limits()
  require have_room(usable, case, ledger, purpose)

  claim every i, company in case.companies {
    if ledger.is_exhausted(i, purpose) {
      not could_pay_more(company.name, bill, case, outcome, usable)
    }
  }

  prove every i, company in case.companies {
    if ledger.is_exhausted(i, purpose) {
      only_reaches_empty_purses(usable, case, ledger, company.name)
    }
  } by {
    exhausted_company_reaches_no_money(usable, case, ledger, purpose, i)
  }
}

spec fn has_live_link(terms: Indemnity, case: Case, ledger: Ledger, purpose: Purpose) -> Bool {
  any i, link in ledger.links {
    i < ledger.open_for(purpose) and ledger.is_live(link) and is_link_for(link, case, terms)
  }
}

spec fn have_room(indemnities: [Indemnity], case: Case, ledger: Ledger, purpose: Purpose) -> Bool {
  every terms in indemnities { has_live_link(terms, case, ledger, purpose) }
}

spec fn only_reaches_empty_purses(
  usable: [Indemnity],
  case: Case,
  ledger: Ledger,
  from: Name,
) -> Bool {
  ledger.purses.size == case.companies.size and every i, purse in ledger.purses {
    if passes(usable, from, case.companies[i].name) { purse.cost == purse.limit }
  }
}

proof fn exhausted_company_reaches_no_money(
  usable: [Indemnity],
  case: Case,
  ledger: Ledger,
  purpose: Purpose,
  from: Int,
) {
  require case.has_distinct_names() and have_room(usable, case, ledger, purpose)
  require 0 <= from < case.companies.size == ledger.purses.size
    and ledger.is_exhausted(from, purpose)
  claim only_reaches_empty_purses(usable, case, ledger, case.companies[from].name)

  prove every to in 0..case.companies.size, group: List<Bool>, steps: Size {
    if ledger.is_drained(group, purpose)
        and group.get(from) == true
        and passes_within(usable, case.companies[from].name, case.companies[to].name, steps) {
      ledger.purses[to].cost == ledger.purses[to].limit
    }
  } by {
    bills_stay_in_the_group(usable, case, ledger, purpose, group, from, steps)
  }
}

proof fn bills_stay_in_the_group(
  usable: [Indemnity],
  case: Case,
  ledger: Ledger,
  purpose: Purpose,
  group: [Bool],
  from: Int,
  steps: Int,
) {
  require case.has_distinct_names() and have_room(usable, case, ledger, purpose)
  require 0 <= from < case.companies.size == ledger.purses.size
  require ledger.is_drained(group, purpose) and group.get(from) == true
  claim every to, company in case.companies {
    if passes_within(usable, case.companies[from].name, company.name, steps) {
      group.get(to) == true
    }
  }

  if steps > 0 {
    bills_stay_in_the_group(usable, case, ledger, purpose, group, from, steps - 1)
  }
}

// If an indemnity is shown as able to pay more, then so is one of its parts.
proof fn a_part_is_live(
  bill: BillKind,
  outcome: Outcome,
  case: Case,
  books: Books,
  set_offs: [SetOff],
  at: Int,
) {
  require outcome.shows(case, books)
    and outcome.shows_terms(books, set_offs)
    and books.are_within_limits()
  require 0 <= at < outcome.indemnities.size

  spec ledger = books.ledger(bill)
  spec each = outcome.indemnities[at]

  claim if guarantees.is_in_force(bill, each.terms, outcome) {
    (if guarantees.has_room(bill, each) { has_live_link(each.terms, case, ledger, :to_pay_a_bill) })
      and if guarantees.has_room_to_repay(each, at, set_offs) {
        has_live_link(each.terms, case, ledger, :to_be_repaid) and ledger.is_live(ledger.links[at])
      }
  }

  outlay_under_indemnity(:damages, outcome, case, books.damages, at)
  outlay_under_indemnity(:defense_costs, outcome, case, books.defense, at)
  prove each.paid < money.unlimited
}

proof fn entered_caps_are_no_more_use(
  bill: BillKind,
  outcome: Outcome,
  case: Case,
  books: Books,
  set_offs: [SetOff],
) {
  require outcome.shows(case, books)
    and outcome.shows_terms(books, set_offs)
    and books.are_within_limits()

  spec ledger = books.ledger(bill)
  spec usable = guarantees.with_room(outcome, bill)

  claim every i, company in case.companies {
    if ledger.is_exhausted(i, :to_pay_a_bill) {
      not could_pay_more(company.name, bill, case, outcome, usable)
    }
  }

  prove every i, each in outcome.indemnities {
    if guarantees.is_in_force(bill, each.terms, outcome) and guarantees.has_room(bill, each) {
      has_live_link(each.terms, case, ledger, :to_pay_a_bill)
    }
  } by {
    a_part_is_live(bill, outcome, case, books, set_offs, i)
  }

  exhausted_companies_cannot_pay(bill, outcome, case, books, :to_pay_a_bill, usable)
}

proof fn standing_caps_are_no_more_use(
  bill: BillKind,
  outcome: Outcome,
  case: Case,
  books: Books,
  set_offs: [SetOff],
) {
  require outcome.shows(case, books)
    and outcome.shows_terms(books, set_offs)
    and books.are_within_limits()

  spec ledger = books.ledger(bill)
  spec usable = guarantees.with_room_to_repay(outcome, bill, set_offs)

  claim every i, company in case.companies {
    if ledger.is_exhausted(i, :to_be_repaid) {
      not could_pay_more(company.name, bill, case, outcome, usable)
    }
  }

  prove every i, each in outcome.indemnities {
    if guarantees.is_in_force(bill, each.terms, outcome)
        and guarantees.has_room_to_repay(each, i, set_offs) {
      has_live_link(each.terms, case, ledger, :to_be_repaid)
    }
  } by {
    a_part_is_live(bill, outcome, case, books, set_offs, i)
  }

  exhausted_companies_cannot_pay(bill, outcome, case, books, :to_be_repaid, usable)
}

proof fn no_indemnity_is_left_unused(
  bill: BillKind,
  outcome: Outcome,
  case: Case,
  books: Books,
  set_offs: [SetOff],
) {
  spec ledger = books.ledger(bill)

  require outcome.shows(case, books)
    and outcome.shows_terms(books, set_offs)
    and books.are_within_limits()
  require ledger.has_repaid_all_it_can()

  claim guarantees.uses_every_indemnity(bill, case, outcome, set_offs)

  if guarantees.may_hold_back(outcome) { return }
  ledger_only_has_what_is_shown(bill, outcome, case, books, set_offs)
  standing_caps_are_no_more_use(bill, outcome, case, books, set_offs)
  usable = guarantees.with_room_to_repay(outcome, bill, set_offs)
  prove every i, each in outcome.indemnities, j, account in outcome.accounts {
    if account.name == each.terms.covers
        and cost_of(bill, account) != 0
        and guarantees.owes_more(bill, each, i, outcome, set_offs) {
      not could_pay_more(each.terms.indemnitor, bill, case, outcome, usable)
    }
  } by {
    link = ledger.links[i]
    outlay_under_indemnity(:damages, outcome, case, books.damages, i)
    outlay_under_indemnity(:defense_costs, outcome, case, books.defense, i)
    prove link.covered == j
    prove ledger.is_exhausted(link.indemnitor, :to_be_repaid)
  }
}
