// What `joint_bill.divide` guarantees, in terms of the case and the outcome alone. These are only
// for claims, and call none of the code that works the outcome out.
import ../cases { BillKind, Case, Company, Indemnity, Liability, Name, all_fault }
import ./circles { SetOff }
import ../joint_bill { Account, Circle, IndemnityResult, Outcome, Payee, Payment }
import ../money { Money, is_in_proportion }

pub spec fn received(payments: [Payment], payee: Payee) -> Money {
  payments.sum(payment => if payment.to == payee { payment.amount } else { Money(0) })
}

pub spec fn paid(payments: [Payment], from: Name) -> Money {
  payments.sum(payment => if payment.from == from { payment.amount } else { Money(0) })
}

pub spec fn paid_to(payments: [Payment], from: Name, payee: Payee) -> Money {
  payments.sum(payment => {
    if payment.from == from and payment.to == payee { payment.amount } else { Money(0) }
  })
}

pub spec fn net_paid(payments: [Payment], name: Name) -> Money {
  paid(payments, name) - received(payments, :company(name))
}

// What the companies owe of the damages, before any credits.
pub spec fn recoverable(case: Case, outcome: Outcome) -> Money {
  case.damages - outcome.claimant_share
}

// Payments, settlement credits and the uncollected remainder equal each of the two bills.
pub spec fn each_bill_adds_up(case: Case, outcome: Outcome) -> Bool {
  credits = outcome.accounts.sum(account => account.settlement_credit)
  received(outcome.payments, :claimant) + credits + outcome.uncollected_damages
      == recoverable(case, outcome)
    and received(outcome.payments, :defense_counsel) + outcome.uncollected_defense_costs
      == case.defense_costs
    and outcome.uncollected_damages >= 0
    and outcome.uncollected_defense_costs >= 0
    and outcome.total == recoverable(case, outcome) + case.defense_costs
}

// Each company has an account, which totals its lines in who pays whom. Nobody else pays.
pub spec fn accounts_match_payments(case: Case, outcome: Outcome) -> Bool {
  opaque
  outcome.accounts.size == case.companies.size
    and (every i, company in case.companies {
      account = outcome.accounts[i]
      account.name == company.name
        and account.fault == company.fault
        and account.settlement == company.settlement
        and totals_its_lines(account, outcome.payments)
    })
    and every payment in outcome.payments { payment.amount > 0 and case.has_company(payment.from) }
}

pub spec fn totals_its_lines(account: Account, payments: [Payment]) -> Bool {
  account.to_claimant == paid_to(payments, account.name, :claimant)
    and account.to_counsel == paid_to(payments, account.name, :defense_counsel)
    and account.to_claimant + account.to_counsel + account.indemnity_paid
      == paid(payments, account.name)
    and account.indemnity_received == received(payments, :company(account.name))
}

pub spec fn indemnified(indemnities: [IndemnityResult], from: Name, to: Name) -> Money {
  indemnities.sum(each => {
    if each.terms.indemnitor == from and each.terms.covers == to { each.paid } else { Money(0) }
  })
}

// One company pays another just what its indemnities to that company are shown as paying.
pub spec fn indemnities_match_payments(outcome: Outcome) -> Bool {
  opaque
  every from: Name, to: Name {
    paid_to(outcome.payments, from, :company(to)) == indemnified(outcome.indemnities, from, to)
  }
}

// Going by who pays whom, nobody pays beyond their means or gets back more than they paid, and the
// account shows what they're out of pocket.
pub spec fn keeps_to_means(case: Case, outcome: Outcome) -> Bool {
  opaque
  outcome.accounts.size == case.companies.size and every i, company in case.companies {
    net = net_paid(outcome.payments, company.name)
    (if company.means is some(means) { net <= means })
      and 0 <= net + (company.settlement else 0) == outcome.accounts[i].total_cost
  }
}

// Each of the case's indemnities is shown once, in priority order, and doesn't pay beyond its cap.
pub spec fn keeps_to_caps(case: Case, outcome: Outcome) -> Bool {
  shown = outcome.indemnities.map(each => each.terms)
  is_permutation(shown, case.indemnities)
    and (every i in 1..shown.size { shown[i - 1].priority <= shown[i].priority })
    and every each in outcome.indemnities {
      0 <= each.paid_despite_set_off <= each.paid
        and if each.terms.cap is some(cap) { each.paid <= cap }
    }
}

pub spec fn has_retentions(outcome: Outcome) -> Bool {
  any each in outcome.indemnities { each.terms.retention > 0 }
}

// Repayments may be held back, so that a cost that was paid despite a set-off doesn't come back
// around the circle, to a retention that has been reached since.
pub spec fn may_hold_back(outcome: Outcome) -> Bool {
  has_retentions(outcome) and any each in outcome.indemnities { each.paid_despite_set_off > 0 }
}

// Between them, the companies are out of pocket by just what the claimant and counsel have had. No
// indemnity pays more than that, as one would if money went around and around.
pub spec fn creates_no_money(case: Case, outcome: Outcome) -> Bool {
  opaque
  paid_out = case.settlements_total()
    + received(outcome.payments, :claimant)
    + received(outcome.payments, :defense_counsel)
  outcome.accounts.sum(account => account.total_cost) == paid_out
    and every each in outcome.indemnities { each.paid <= paid_out }
}

pub spec fn cost_of(bill: BillKind, account: Account) -> Money {
  if bill == :damages { account.damages_cost } else { account.defense_cost }
}

pub spec fn paid_for(bill: BillKind, each: IndemnityResult) -> Money {
  if bill == :damages { each.paid_for_damages } else { each.paid_for_defense }
}

// What the company paid of this bill, to anyone but the other companies.
pub spec fn paid_out_for(bill: BillKind, account: Account) -> Money {
  if bill == :damages {
    (account.settlement else 0) + account.to_claimant
  } else {
    account.to_counsel
  }
}

// All that a company paid of this bill, whoever funded or repaid it.
pub spec fn outlay(bill: BillKind, name: Name, outcome: Outcome) -> Money {
  opaque
  outcome.accounts.sum(it => if it.name == name { paid_out_for(bill, it) } else { Money(0) })
    + outcome.indemnities.sum(it => if it.terms.indemnitor == name {
      paid_for(bill, it)
    } else {
      Money(0)
    })
}

pub spec fn receipts(bill: BillKind, name: Name, outcome: Outcome) -> Money {
  opaque
  outcome.indemnities.sum(it => if it.terms.covers == name { paid_for(bill, it) } else { Money(0) })
}

// What a bill costs a company is its outlay for that bill, less what it received for that bill. So
// no cost changes bills on the way. The two bills make up each total.
pub spec fn keeps_bills_apart(outcome: Outcome) -> Bool {
  opaque
  (every account in outcome.accounts, bill: BillKind {
    0
        <= cost_of(bill, account)
        == outlay(bill, account.name, outcome) - receipts(bill, account.name, outcome)
      and account.total_cost == account.damages_cost + account.defense_cost
  })
    and every each in outcome.indemnities {
      0 <= each.paid_for_damages <= each.paid == each.paid_for_damages + each.paid_for_defense
    }
}

pub spec fn paid_by_the_end(bill: BillKind, each: IndemnityResult) -> Money {
  if bill == :damages { each.paid_for_damages } else { each.paid }
}

// How far the covered company's outlay was above the retention at this bill's end, in the bills
// that the indemnity applies to. It's negative if the retention hadn't been reached.
pub spec fn above_retention(bill: BillKind, terms: Indemnity, outcome: Outcome) -> Money {
  for_damages = if applies(terms, :damages) {
    outlay(:damages, terms.covers, outcome)
  } else {
    Money(0)
  }

  counts_defense = bill == :defense_costs and applies(terms, bill)
  for_defense = if counts_defense { outlay(bill, terms.covers, outcome) } else { Money(0) }
  for_damages + for_defense - terms.retention
}

// The indemnity pays nothing for this bill unless it applies to it, and by the bill's end has paid
// no more than the outlay above its retention. If that's still unmet after both bills, it's shown.
pub spec fn keeps_to_retention(bill: BillKind, each: IndemnityResult, outcome: Outcome) -> Bool {
  (applies(each.terms, bill) or paid_for(bill, each) == 0)
    and paid_by_the_end(bill, each) <= max(above_retention(bill, each.terms, outcome), 0)
    and each.retention_unmet == max(-above_retention(:defense_costs, each.terms, outcome), 0)
}

pub spec fn keeps_to_bills_and_retentions(outcome: Outcome) -> Bool {
  opaque
  every each in outcome.indemnities, bill: BillKind { keeps_to_retention(bill, each, outcome) }
}

// Each share of a bill is its exact proportion, rounded up or down to a cent, and the shares total
// the bill. The claimant only has a share of the damages.
pub spec fn shares_follow_fault(case: Case, outcome: Outcome) -> Bool {
  accounts = outcome.accounts
  split = case.rules.defense_split
  all_weights = case.companies.sum(company => company.defense_weight(split))
  accounts.size == case.companies.size
    and accounts.sum(account => account.damages_share) + outcome.claimant_share == case.damages
    and is_in_proportion(
      outcome.claimant_share, case.damages, case.claimant_fault.units, all_fault.units,
    )
    and accounts.sum(account => account.defense_share) == case.defense_costs
    and every i, company in case.companies {
      weight = company.defense_weight(split)
      is_in_proportion(
        accounts[i].damages_share,
        case.damages,
        company.fault.units,
        all_fault.units,
      ) and is_in_proportion(accounts[i].defense_share, case.defense_costs, weight, all_weights)
    }
}

// Only a settler is credited, with its share or with what it paid. If the settlements are above
// what the companies owe together, they're credited in proportion.
pub spec fn is_credit_for(
  credit: Money,
  settlement: Money?,
  share: Money,
  owed: Money,
  case: Case,
) -> Bool {
  amount = settlement else return credit == 0
  settled = case.settlements_total()
  match case.rules.settlement_credit {
    :fault_share => credit == share
    :dollar_for_dollar => {
      is_in_proportion(credit, min(settled, owed), amount.units, settled.units)
    }
  }
}

pub spec fn credits_follow_settlements(case: Case, outcome: Outcome) -> Bool {
  owed = recoverable(case, outcome)
  every account in outcome.accounts {
    is_credit_for(account.settlement_credit, account.settlement, account.damages_share, owed, case)
  }
}

pub spec fn is_severally_liable(company: Company, liability: Liability) -> Bool {
  liability is :several or (liability is :joint_from_fault(threshold) and company.fault < threshold)
}

// A company pays nothing of a bill that it isn't liable for, as a settler isn't for the damages.
// Several liability stops at its own share.
pub spec fn keeps_to_liability(case: Case, accounts: [Account]) -> Bool {
  accounts.size == case.companies.size and every i, company in case.companies {
    account = accounts[i]
    (if company.settlement is not none or company.fault == 0 { account.to_claimant == 0 })
      and (if company.defense_weight(case.rules.defense_split) == 0 { account.to_counsel == 0 })
      and if is_severally_liable(company, case.rules.liability) {
        account.to_claimant <= account.damages_share and account.to_counsel <= account.defense_share
      }
  }
}

// One company's bill can pass to the other along no more than this many of the indemnities.
pub spec fn passes_within(indemnities: [Indemnity], from: Name, to: Name, steps: Int) -> Bool {
  decreases max(steps, 0)

  from == to
    or steps > 0 and any terms in indemnities {
      terms.indemnitor == to and passes_within(indemnities, from, terms.covers, steps - 1)
    }
}

// `to` is the same company as `from`, or its indemnitor, or its indemnitor's, and so on.
pub spec fn passes(indemnities: [Indemnity], from: Name, to: Name) -> Bool {
  any steps: Size { passes_within(indemnities, from, to, steps) }
}

pub spec fn applies(terms: Indemnity, bill: BillKind) -> Bool {
  terms.applies_to != if bill == :damages { :defense_costs } else { :damages }
}

// This bill could pass through the indemnity and on back to the company that it covers, whatever
// the caps and retentions are.
pub spec fn goes_around(bill: BillKind, terms: Indemnity, indemnities: [Indemnity]) -> Bool {
  applies(terms, bill)
    and passes(indemnities.filter(it => applies(it, bill)), terms.indemnitor, terms.covers)
}

pub spec fn is_circular(terms: Indemnity, indemnities: [Indemnity]) -> Bool {
  goes_around(:damages, terms, indemnities) or goes_around(:defense_costs, terms, indemnities)
}

pub spec fn marks_circular_indemnities(case: Case, outcome: Outcome) -> Bool {
  every each in outcome.indemnities {
    each.is_circular == is_circular(each.terms, case.indemnities)
  }
}

// A listed circle names companies, and two of those may have several indemnities between them. So
// the claims below are given a SetOff for each, which says which indemnities it's made of.
pub spec fn is_made_of(circle: Circle, set_off: SetOff, indemnities: [IndemnityResult]) -> Bool {
  steps = set_off.steps
  last = steps.size - 1
  set_off.amount == (circle.set_off else money.unlimited) > 0
    and circle.companies.size == steps.size > 0
    and every i, step in steps {
      step < indemnities.size
        and indemnities[step].is_circular
        and indemnities[step].terms.indemnitor == circle.companies[last - i]
        and indemnities[step].terms.covers
          == circle.companies[if i == 0 { 0 } else { last - i + 1 }]
    }
}

// This is money.unlimited if the indemnity has no cap, and wasn't canceled.
pub spec fn cap_left(terms: Indemnity, position: Int, set_offs: [SetOff]) -> Money {
  circles.cap_left(terms.cap else money.unlimited, position, set_offs)
}

// The indemnities that the set-offs don't cancel.
pub spec fn standing(indemnities: [IndemnityResult], set_offs: [SetOff]) -> [Indemnity] {
  range_list(0, indemnities.size)
    .filter(i => cap_left(indemnities[i].terms, i, set_offs) > 0)
    .map(i => indemnities[i].terms)
}

// Each listed circle is real, its set-off comes off each of its caps, and that leaves no circle.
// Neither part of an indemnity pays beyond its own part of the cap.
pub spec fn lists_every_circle(outcome: Outcome, set_offs: [SetOff]) -> Bool {
  opaque
  left = standing(outcome.indemnities, set_offs)
  outcome.circles.size == set_offs.size
    and (every i, circle in outcome.circles {
      is_made_of(circle, set_offs[i], outcome.indemnities)
    })
    and (every i, each in outcome.indemnities {
      cap = cap_left(each.terms, i, set_offs)
      each.paid - each.paid_despite_set_off <= cap
        and each.paid_despite_set_off <= (each.terms.cap else money.unlimited) - cap
    })
    and every terms in left { not is_circular(terms, left) }
}

// The indemnity applies to this bill, and its retention had been reached by the bill's end.
pub spec fn is_in_force(bill: BillKind, terms: Indemnity, outcome: Outcome) -> Bool {
  applies(terms, bill) and above_retention(bill, terms, outcome) >= 0
}

// The indemnities that could have paid more of this bill before they reached the caps that were
// entered.
pub spec fn with_room(outcome: Outcome, bill: BillKind) -> [Indemnity] {
  outcome.indemnities
    .filter(each => is_in_force(bill, each.terms, outcome) and has_room(bill, each))
    .map(each => each.terms)
}

pub spec fn has_room(bill: BillKind, each: IndemnityResult) -> Bool {
  if each.terms.cap is some(cap) { paid_by_the_end(bill, each) < cap }
}

// The same, before they reach what the set-offs leave of their caps.
pub spec fn with_room_to_repay(
  outcome: Outcome,
  bill: BillKind,
  set_offs: [SetOff],
) -> [Indemnity] {
  range_list(0, outcome.indemnities.size)
    .filter(i => {
      each = outcome.indemnities[i]
      is_in_force(bill, each.terms, outcome) and has_room_to_repay(each, i, set_offs)
    })
    .map(i => outcome.indemnities[i].terms)
}

pub spec fn has_room_to_repay(each: IndemnityResult, position: Int, set_offs: [SetOff]) -> Bool {
  cap = cap_left(each.terms, position, set_offs)
  cap == money.unlimited or each.paid - each.paid_despite_set_off < cap
}

// The company had money left at this bill's end.
pub spec fn has_money_left(company: Company, account: Account, bill: BillKind) -> Bool {
  means = company.means else return true
  cost_by_then = if bill == :damages { account.damages_cost } else { account.total_cost }
  cost_by_then - (company.settlement else 0) < means
}

// The company had money left, or a chain of the usable indemnities leads to one that had.
pub spec fn could_pay_more(
  name: Name,
  bill: BillKind,
  case: Case,
  outcome: Outcome,
  usable: [Indemnity],
) -> Bool {
  opaque
  any i, payer in case.companies {
    outcome.accounts.get(i) is some(account)
      and has_money_left(payer, account, bill)
      and passes(usable, name, payer.name)
  }
}

// The shares of the damages of all those that didn't settle.
pub spec fn unreleased_total(accounts: [Account]) -> Money {
  accounts.sum(account => if account.settlement is none { account.damages_share } else { Money(0) })
}

// A share of the damages, once it's lowered in proportion by any credits above the settlers' own
// shares, and rounded down.
pub spec fn cents_after_credits(share: Money, unreleased: Money, owed: Money) -> Int {
  opaque
  if 0 <= owed < unreleased { share.units * owed.units / unreleased.units } else { share.units }
}

// A company that could pay more has paid its own share of the damages. If it's jointly liable for
// them, none are uncollected.
pub spec fn collects_all_damages(case: Case, outcome: Outcome) -> Bool {
  usable = with_room(outcome, :damages)
  owed = recoverable(case, outcome) - outcome.accounts.sum(account => account.settlement_credit)
  unreleased = unreleased_total(outcome.accounts)
  outcome.accounts.size == case.companies.size and every i, company in case.companies {
    account = outcome.accounts[i]
    if company.settlement is none
        and could_pay_more(company.name, :damages, case, outcome, usable) {
      account.to_claimant.units >= cents_after_credits(account.damages_share, unreleased, owed)
        and if company.fault > 0 and not is_severally_liable(company, case.rules.liability) {
          outcome.uncollected_damages == 0
        }
    }
  }
}

// The same goes for the defense costs.
pub spec fn collects_all_defense_costs(case: Case, outcome: Outcome) -> Bool {
  usable = with_room(outcome, :defense_costs)
  outcome.accounts.size == case.companies.size and every i, company in case.companies {
    is_sharing = company.defense_weight(case.rules.defense_split) > 0
    if could_pay_more(company.name, :defense_costs, case, outcome, usable) {
      outcome.accounts[i].to_counsel >= outcome.accounts[i].defense_share
        and if is_sharing and not is_severally_liable(company, case.rules.liability) {
          outcome.uncollected_defense_costs == 0
        }
    }
  }
}

// The indemnity applies to this bill, has room, and hasn't paid all of the outlay above its
// retention.
pub spec fn owes_more(
  bill: BillKind,
  each: IndemnityResult,
  position: Int,
  outcome: Outcome,
  set_offs: [SetOff],
) -> Bool {
  applies(each.terms, bill)
    and has_room_to_repay(each, position, set_offs)
    and paid_by_the_end(bill, each) < above_retention(bill, each.terms, outcome)
}

// Nobody is left out of pocket for this bill while their indemnitor owes more and could pay more.
// Cases where repayments may be held back are left to tests.
pub spec fn uses_every_indemnity(
  bill: BillKind,
  case: Case,
  outcome: Outcome,
  set_offs: [SetOff],
) -> Bool {
  opaque
  usable = with_room_to_repay(outcome, bill, set_offs)
  may_hold_back(outcome) or every i, each in outcome.indemnities, account in outcome.accounts {
    if account.name == each.terms.covers
        and owes_more(bill, each, i, outcome, set_offs)
        and could_pay_more(each.terms.indemnitor, bill, case, outcome, usable) {
      cost_of(bill, account) == 0
    }
  }
}

// What was set off is only paid to a company that, by the end of one of the bills, has spent all of
// its own means, has had none of them back, and can get no more under what the set-offs leave.
// With retentions that's only so at the time, since the payment may be what reaches one.
pub spec fn keeps_set_offs_for_last(case: Case, outcome: Outcome, set_offs: [SetOff]) -> Bool {
  opaque
  every each in outcome.indemnities {
    if each.paid_despite_set_off > 0 and not has_retentions(outcome) {
      any bill: BillKind {
        usable = with_room_to_repay(outcome, bill, set_offs)
        not could_pay_more(each.terms.covers, bill, case, outcome, usable)
      }
    }
  }
}

// `for_bills` shows just a part of each indemnity's payment, which has all that it paid despite a
// set-off. No company keeps any of that: it pays at least as much to the claimant, to counsel and
// in other such parts.
pub spec fn is_all_passed_on(for_bills: [IndemnityResult], outcome: Outcome) -> Bool {
  for_bills.size == outcome.indemnities.size
    and (every i, each in outcome.indemnities {
      for_bills[i].terms == each.terms
        and each.paid_despite_set_off <= for_bills[i].paid <= each.paid
    })
    and every account in outcome.accounts { passes_on(account, for_bills) }
}

pub spec fn passes_on(account: Account, for_bills: [IndemnityResult]) -> Bool {
  taken = for_bills.sum(it => if it.terms.covers == account.name { it.paid } else { Money(0) })
  given = for_bills.sum(it => if it.terms.indemnitor == account.name { it.paid } else { Money(0) })
  taken <= account.to_claimant + account.to_counsel + given
}

// All that's paid despite a set-off can be traced to the claimant or counsel.
pub spec fn set_offs_only_pay_bills(outcome: Outcome) -> Bool {
  opaque
  any for_bills: List<IndemnityResult> { is_all_passed_on(for_bills, outcome) }
}

// The same companies and indemnities pay the same amounts of the damages, and bear the same costs.
pub spec fn have_same_damages(outcome: Outcome, other: Outcome) -> Bool {
  outcome.uncollected_damages == other.uncollected_damages
    and outcome.accounts.map(it => it.to_claimant) == other.accounts.map(it => it.to_claimant)
    and outcome.accounts.map(it => it.damages_cost) == other.accounts.map(it => it.damages_cost)
    and outcome.indemnities.map(it => it.paid_for_damages)
      == other.indemnities.map(it => it.paid_for_damages)
}
