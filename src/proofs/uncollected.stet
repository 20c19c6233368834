// Why a company that's exhausted in the ledger couldn't pay more, going by the outcome alone.
part of joint_bill

proof fn exhausted_companies_cannot_pay(
  bill: BillKind,
  outcome: Outcome,
  case: Case,
  ledger: Ledger,
  purpose: Purpose,
  usable: [Indemnity],
) {
  require outcome.shows(case, ledger) and have_room(usable, case, ledger, purpose)
  require guarantees.keeps_to_means(case, outcome) and ledger.is_within(money.max_amount)
  claim every i, company in case.companies {
    if ledger.is_exhausted(i, purpose) {
      not could_pay_more(company.name, bill, case, outcome, usable)
    }
  }

  prove every i, company in case.companies {
    if ledger.is_exhausted(i, purpose) {
      only_reaches_empty_purses(usable, case, ledger, company.name)
    }
  } by {
    exhausted_company_reaches_no_money(usable, case, ledger, purpose, i)
  }
}

spec fn have_room(indemnities: [Indemnity], case: Case, ledger: Ledger, purpose: Purpose) -> Bool {
  every terms in indemnities {
    any i, link in ledger.links {
      i < ledger.open_for(purpose) and link.paid < link.cap and is_link_for(link, case, terms)
    }
  }
}

spec fn only_reaches_empty_purses(
  usable: [Indemnity],
  case: Case,
  ledger: Ledger,
  from: Name,
) -> Bool {
  ledger.purses.size == case.companies.size and every i, purse in ledger.purses {
    if passes(usable, from, case.companies[i].name) { purse.cost == purse.limit }
  }
}

proof fn exhausted_company_reaches_no_money(
  usable: [Indemnity],
  case: Case,
  ledger: Ledger,
  purpose: Purpose,
  from: Int,
) {
  require case.has_distinct_names() and have_room(usable, case, ledger, purpose)
  require 0 <= from < case.companies.size == ledger.purses.size
    and ledger.is_exhausted(from, purpose)
  claim only_reaches_empty_purses(usable, case, ledger, case.companies[from].name)

  prove every to in 0..case.companies.size, group: List<Bool>, steps: Size {
    if ledger.is_drained(group, purpose)
        and group.get(from) == true
        and passes_within(usable, case.companies[from].name, case.companies[to].name, steps) {
      ledger.purses[to].cost == ledger.purses[to].limit
    }
  } by {
    bills_stay_in_the_group(usable, case, ledger, purpose, group, from, steps)
  }
}

proof fn bills_stay_in_the_group(
  usable: [Indemnity],
  case: Case,
  ledger: Ledger,
  purpose: Purpose,
  group: [Bool],
  from: Int,
  steps: Int,
) {
  require case.has_distinct_names() and have_room(usable, case, ledger, purpose)
  require 0 <= from < case.companies.size == ledger.purses.size
  require ledger.is_drained(group, purpose) and group.get(from) == true
  claim every to, company in case.companies {
    if passes_within(usable, case.companies[from].name, company.name, steps) {
      group.get(to) == true
    }
  }

  if steps > 0 {
    bills_stay_in_the_group(usable, case, ledger, purpose, group, from, steps - 1)
  }
}

proof fn entered_caps_are_no_more_use(
  bill: BillKind,
  outcome: Outcome,
  case: Case,
  ledger: Ledger,
  set_offs: [SetOff],
) {
  require outcome.shows(case, ledger) and outcome.shows_caps(ledger.links, set_offs)
  require guarantees.keeps_to_means(case, outcome) and ledger.is_within(money.max_amount)

  spec usable = guarantees.with_room(outcome, bill)

  claim every i, company in case.companies {
    if ledger.is_exhausted(i, :to_pay_a_bill) {
      not could_pay_more(company.name, bill, case, outcome, usable)
    }
  }

  no_indemnity_exceeds(money.max_amount, outcome, case, ledger)
  exhausted_companies_cannot_pay(bill, outcome, case, ledger, :to_pay_a_bill, usable)
}

proof fn no_indemnity_is_left_unused(
  bill: BillKind,
  outcome: Outcome,
  case: Case,
  ledger: Ledger,
  set_offs: [SetOff],
) {
  require outcome.shows(case, ledger) and outcome.shows_caps(ledger.links, set_offs)
  require guarantees.keeps_to_means(case, outcome) and ledger.is_within(money.max_amount)
  require ledger.has_no_more_for(ledger.purses.map(purse => purse.cost), :to_be_repaid)
  claim guarantees.uses_every_indemnity(bill, case, outcome, set_offs)

  usable = guarantees.with_room_to_repay(outcome, bill, set_offs)
  exhausted_companies_cannot_pay(bill, outcome, case, ledger, :to_be_repaid, usable)
}
