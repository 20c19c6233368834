// The library's entry point: `divide` takes a case, and works out who pays whom.
pub module

part src/proofs/books, src/proofs/payments, src/proofs/reported_circles
part src/proofs/damages, src/proofs/set_offs, src/proofs/uncollected

import json { Json }
import ./src/bills { Bill }
import ./cases { BillKind, Case, Company, Fault, Indemnity, Name }
import ./src/chains { Link, Purpose }
import ./src/circles { Ranking, SetOff }
import ./src/cover { Cover, which_apply_to, for_bill, is_link_for }
import ./src/funds { Division, division_is_within_limits }
import ./src/guarantees {
  applies, cost_of, could_pay_more, paid, paid_for, paid_out_for, paid_to, passes, passes_within,
  received,
}
import ./src/ledger {
  Ledger, net_indemnity_is_the_difference, nothing_exceeds_the_total, paid_by, received_by,
}
import ./money { Amount, Money }
import ./src/shares { Judgment }

// What the case means for one company.
pub data Account {
  name: Name,
  fault: Fault,
  damages_share: Money,  // its own share, before settlements and shortfalls
  defense_share: Money,
  settlement: Money?,
  settlement_credit: Money,
  to_claimant: Money,
  to_counsel: Money,
  indemnity_paid: Money,
  indemnity_received: Money,
  total_cost: Money,        // what it really pays, including its settlement
  damages_cost: Money = 0,  // how much of `total_cost` is damages, which a settlement counts as
  defense_cost: Money = 0,
}

pub type Payee = claimant | defense_counsel | company(Name)

pub data Payment { from: Name, to: Payee, amount: Money }

pub data IndemnityResult {
  terms: Indemnity,
  is_circular: Bool,
  paid: Money,
  paid_despite_set_off: Money = 0,  // how much of `paid` came from the part that was set off
  paid_for_damages: Money = 0,
  paid_for_defense: Money = 0,
  retention_unmet: Money = 0,  // how far the covered company's outlay falls short of it
}

// Indemnities that were set off against each other.
pub data Circle {
  companies: List<Name>,  // each covers the next, and the last covers the first
  set_off: Money?,  // what came off each cap, or none if they had no caps and canceled out entirely
}

pub data Outcome {
  total: Money,               // the damages and the defense costs, less the claimant's share
  claimant_share: Money = 0,  // the part of the damages that the claimant bears for its own fault
  accounts: List<Account>,    // in the order of the case's companies
  payments: List<Payment>,
  indemnities: List<IndemnityResult>,  // in priority order
  circles: List<Circle>,
  uncollected_damages: Money,
  uncollected_defense_costs: Money,
  is_approximate: Bool = false,  // some repayments may be out of priority order
}

Outcome is Json

// Fails with a cases.Refusal if the parts of the case don't fit together.
pub fn divide(case: Case) -> Outcome fails cases.Refusal {
  // Every valid case gets an outcome, and every other is refused.
  claim terminates
  claim never panics
  claim succeeds == case.is_valid()

  claim if succeeds { guarantees.each_bill_adds_up(case, result) }
  claim if succeeds { guarantees.accounts_match_payments(case, result) }
  claim if succeeds { guarantees.indemnities_match_payments(result) }
  claim if succeeds { guarantees.keeps_to_means(case, result) }
  claim if succeeds { guarantees.keeps_to_caps(case, result) }
  claim if succeeds { guarantees.keeps_bills_apart(result) }
  claim if succeeds { guarantees.keeps_to_bills_and_retentions(result) }
  claim if succeeds { guarantees.creates_no_money(case, result) }
  claim if succeeds { guarantees.shares_follow_fault(case, result) }
  claim if succeeds { guarantees.credits_follow_settlements(case, result) }
  claim if succeeds { guarantees.keeps_to_liability(case, result.accounts) }
  claim if succeeds { guarantees.collects_all_damages(case, result) }
  claim if succeeds { guarantees.collects_all_defense_costs(case, result) }
  claim if succeeds { guarantees.set_offs_only_pay_bills(result) }
  claim if succeeds { guarantees.marks_circular_indemnities(case, result) }

  // The damages depend on nothing but these, which damages_ignore_defense_costs relies on.
  claim if succeeds {
    result.shows_damages(divide_damages(Cover.of(case), shares.judgment(case).bill))
  }

  // These are one claim so that they all go by the same caps, which are what the circles leave.
  claim if succeeds {
    any set_offs: List<SetOff> {
      guarantees.lists_every_circle(result, set_offs)
        and guarantees.uses_every_indemnity(:damages, case, result, set_offs)
        and guarantees.uses_every_indemnity(:defense_costs, case, result, set_offs)
        and guarantees.keeps_set_offs_for_last(case, result, set_offs)
    }
  }

  case.validate()
  cover = Cover.of(case)
  judgment = shares.judgment(case)
  defense_bill = shares.defense(case)

  // The damages are collected and repaid before the defense costs can take any means or caps.
  damages = divide_damages(cover, judgment.bill)
  defense = damages.left.divide(defense_bill, which_apply_to(:defense_costs, cover.indemnities))
  proof both_bills_are_within_limits(case, cover, damages, defense)

  accounts = accounts_for(case, judgment, defense_bill, damages, defense)
  results = results_for(cover.indemnities, cover.is_circular, damages, defense)
  prove results.map(each => each.terms) == cover.indemnities

  outcome = Outcome {
    total: case.damages - judgment.claimant_share + case.defense_costs,
    claimant_share: judgment.claimant_share,
    payments: payments(accounts, results),
    accounts,
    indemnities: results,
    circles: cover.set_offs.map(set_off => circle_for(set_off, cover.indemnities)),
    uncollected_damages: damages.collection.uncollected,
    uncollected_defense_costs: defense.collection.uncollected,
    is_approximate: damages.order == :approximate or defense.order == :approximate,
  }

  spec books = Books { damages: damages.ledger, defense: defense.ledger }
  spec set_offs = cover.set_offs
  prove outcome.shows_bill(:damages, case, books.damages)
  prove outcome.shows_bill(:defense_costs, case, books.defense)
  prove outcome.shows(case, books)
  prove outcome.shows_terms(books, set_offs)
  proof creditors_get_what_accounts_show(outcome)
  proof payments_agree(outcome, case, books)
  proof bills_stay_apart(outcome, case, books)
  proof no_indemnity_pays_within_its_retention(outcome, case, books, set_offs)
  proof no_money_is_created(outcome, case, books, set_offs)
  proof every_circle_is_listed(outcome, case, books, cover)
  proof entered_caps_are_no_more_use(:damages, outcome, case, books, set_offs)
  proof entered_caps_are_no_more_use(:defense_costs, outcome, case, books, set_offs)
  proof no_indemnity_is_left_unused(:damages, outcome, case, books, set_offs)
  proof no_indemnity_is_left_unused(:defense_costs, outcome, case, books, set_offs)
  proof set_offs_come_last(outcome, case, books, set_offs)
  proof set_offs_reach_the_creditors(outcome, case, damages, defense)
  prove guarantees.unreleased_total(outcome.accounts) == judgment.unreleased_total(case)
  prove guarantees.collects_all_damages(case, outcome)
  prove guarantees.collects_all_defense_costs(case, outcome)
  outcome
}

// The amount of the defense costs never changes who bears the damages.
pub proof fn damages_ignore_defense_costs(case: Case, defense_costs: Amount) {
  claim if divide(case) returns outcome and divide(Case { ..case, defense_costs }) returns other {
    guarantees.have_same_damages(outcome, other)
  }

  changed = Case { ..case, defense_costs }
  if case.is_valid() and changed.is_valid() {
    cover_ignores_defense_costs(case, changed)
    judgment_ignores_defense_costs(case, changed)
  }
}

fn divide_damages(cover: Cover, bill: Bill) -> Division {
  proved require cover.funds.are_unused() and cover.indemnities.size == cover.funds.standing.size
  proved require bill.is_for(cover.funds.purses.size)

  cover.funds.divide(bill, which_apply_to(:damages, cover.indemnities))
}

fn accounts_for(
  case: Case,
  judgment: Judgment,
  defense_bill: Bill,
  damages: Division,
  defense: Division,
) -> List<Account> {
  spec count = case.companies.size

  proved require judgment.fault_shares.size
    == judgment.credits.size
    == defense_bill.shares.size
    == count
  proved require damages.collection.paid.size == damages.ledger.purses.size == count
  proved require defense.collection.paid.size == defense.ledger.purses.size == count
  proved require damages.ledger.is_within(money.max_amount)
    and defense.ledger.is_within(money.max_amount)
  claim never panics

  List.filled_by(case.companies.size, i => {
    company = case.companies[i]
    damages_cost = damages.ledger.purses[i].cost
    defense_cost = defense.ledger.purses[i].cost
    Account {
      name: company.name,
      fault: company.fault,
      damages_share: judgment.fault_shares[i],
      defense_share: defense_bill.shares[i],
      settlement: company.settlement,
      settlement_credit: judgment.credits[i],
      to_claimant: damages.collection.paid[i],
      to_counsel: defense.collection.paid[i],
      indemnity_paid: damages.ledger.indemnity_paid_by(i) + defense.ledger.indemnity_paid_by(i),
      indemnity_received: damages.ledger.indemnity_received_by(i)
        + defense.ledger.indemnity_received_by(i),
      total_cost: damages_cost + defense_cost,
      damages_cost,
      defense_cost,
    }
  })
}

fn results_for(
  indemnities: [Indemnity],
  is_circular: [Bool],
  damages: Division,
  defense: Division,
) -> List<IndemnityResult> {
  proved require indemnities.size == is_circular.size == defense.left.standing.size
  proved require damages.ledger.standing_count == defense.ledger.standing_count == indemnities.size
  proved require damages.ledger.has_both_parts() and defense.ledger.has_both_parts()
  proved require damages.ledger.is_within(money.max_amount)
    and defense.ledger.is_within(money.max_amount)
  claim never panics

  List.filled_by(indemnities.size, i => {
    for_damages = damages.ledger.paid_under(i)
    for_defense = defense.ledger.paid_under(i)
    IndemnityResult {
      terms: indemnities[i],
      is_circular: is_circular[i],
      paid: for_damages.total() + for_defense.total(),
      paid_despite_set_off: for_damages.set_off + for_defense.set_off,
      paid_for_damages: for_damages.total(),
      paid_for_defense: for_defense.total(),
      retention_unmet: defense.left.standing[i].retention,
    }
  })
}

fn circle_for(set_off: SetOff, indemnities: [Indemnity]) -> Circle {
  proved require every step in set_off.steps { step < indemnities.size }
  claim result.shows(set_off, indemnities)

  Circle {
    companies: set_off.steps.reversed().map(step => indemnities[step].indemnitor),
    set_off: if set_off.amount == money.unlimited { none } else { set_off.amount },
  }
}

fn Account.claimant_line(self) -> Payment {
  Payment { from: @name, to: :claimant, amount: @to_claimant }
}

fn Account.counsel_line(self) -> Payment {
  Payment { from: @name, to: :defense_counsel, amount: @to_counsel }
}

fn IndemnityResult.line(self) -> Payment {
  Payment { from: @terms.indemnitor, to: :company(@terms.covers), amount: @paid }
}

fn payments(accounts: [Account], indemnities: [IndemnityResult]) -> List<Payment> {
  claim lists(result, accounts, indemnities)

  lines = accounts.map(account => account.claimant_line())
    + accounts.map(account => account.counsel_line())
    + indemnities.map(each => each.line())
  lines.filter(payment => payment.amount != 0)
}
