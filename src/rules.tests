// Tries the rules in README.md and NOTES.md on random cases, going by what a user is shown.
import random
import ../cases { BillKind, Case, Company, Indemnity, Name }
import ../joint_bill { Account, Circle, IndemnityResult, Outcome, Payment }
import ../money { Money }
import ./samples { backers }

fn for_many_cases(seed: u64, try_rule: fn(Case, Outcome)) {
  var rng = random.new(seed)
  for i in 0..60 {
    case = if i < 40 {
      samples.case(edit rng)
    } else {
      samples.circle_through_everyone(edit rng, 1_000)
    }

    try_rule(case, joint_bill.divide(case))
  }

  for i in 0..20 {
    case = samples.case_with_policies(edit rng, if i < 15 { 1_000 } else { 1_000_000_000_000_000 })
    try_rule(case, joint_bill.divide(case))
  }

  for _ in 0..10 {
    case = samples.circle_that_holds_back(edit rng, 1_000)
    try_rule(case, joint_bill.divide(case))
  }
}

fn total_of(outcome: Outcome, is_counted: fn(Payment) -> Bool) -> Money {
  outcome.payments.filter(is_counted).sum(payment => payment.amount)
}

fn net_paid(outcome: Outcome, company: Company) -> Money {
  total_of(outcome, payment => payment.from == company.name)
    - total_of(outcome, payment => payment.to == :company(company.name))
}

fn account_of(outcome: Outcome, name: Name) -> Account {
  outcome.accounts.first_where(it => it.name == name) else panic("each company has an account")
}

// The company had money left at this bill's end.
fn has_money_left(outcome: Outcome, company: Company, bill: BillKind) -> Bool {
  means = company.means else return true
  spent_later = if bill == :damages { account_of(outcome, company.name).defense_cost } else { 0 }
  net_paid(outcome, company) - spent_later < means
}

// Each indemnitor on the circle, with the company that it covers.
fn legs(circle: Circle) -> List<(Name, Name)> {
  names = circle.companies
  List.filled_by(names.size, i => (names[i], names[(i + 1) % names.size]))
}

fn leg_of(terms: Indemnity) -> (Name, Name) { (terms.indemnitor, terms.covers) }

// What one company has promised another, less what the listed circles set off. It's none if there's
// still no limit.
fn promised(case: Case, outcome: Outcome, leg: (Name, Name)) -> Money? {
  caps = case.indemnities.filter(terms => leg_of(terms) == leg).map(terms => terms.cap)
  set_offs = outcome.circles.filter(circle => legs(circle).has(leg)).map(circle => circle.set_off)
  if caps.count(cap => cap is none) > set_offs.count(amount => amount is none) { return none }
  caps.sum(cap => Money(cap else 0)) - set_offs.sum(amount => amount else 0)
}

// What one company has paid another, apart from what it paid despite a set-off.
fn paid_along(outcome: Outcome, leg: (Name, Name)) -> Money {
  promises = outcome.indemnities.filter(each => leg_of(each.terms) == leg)
  total_of(outcome, payment => payment.from == leg.0 and payment.to == :company(leg.1))
    - promises.sum(each => each.paid_despite_set_off)
}

fn applies(terms: Indemnity, bill: BillKind) -> Bool {
  ["both", bill.name].has(terms.applies_to.name)
}

// What the covered company had paid by this bill's end, in the bills that the indemnity applies to.
fn outlay(outcome: Outcome, terms: Indemnity, bill: BillKind) -> Money {
  account = account_of(outcome, terms.covers)
  given = outcome.indemnities.filter(each => each.terms.indemnitor == terms.covers)
  var total = Money(0)
  if applies(terms, :damages) {
    total += (account.settlement else 0)
      + account.to_claimant
      + given.sum(it => it.paid_for_damages)
  }

  if bill == :defense_costs and applies(terms, bill) {
    total += account.to_counsel + given.sum(it => it.paid_for_defense)
  }

  total
}

fn paid_for(each: IndemnityResult, bill: BillKind) -> Money {
  if bill == :damages { each.paid_for_damages } else { each.paid_for_defense }
}

fn paid_by_the_end(each: IndemnityResult, bill: BillKind) -> Money {
  if bill == :damages { each.paid_for_damages } else { each.paid }
}

// This goes by the caps that were entered, whatever was set off.
fn with_room(outcome: Outcome, bill: BillKind) -> List<Indemnity> {
  outcome.indemnities
    .filter(each => {
      cap = each.terms.cap else return true
      paid_by_the_end(each, bill) < cap
    })
    .map(each => each.terms)
    .filter(terms => applies(terms, bill) and outlay(outcome, terms, bill) >= terms.retention)
}

fn with_room_to_repay(case: Case, outcome: Outcome, bill: BillKind) -> List<Indemnity> {
  with_room(outcome, bill).filter(terms => {
    limit = promised(case, outcome, leg_of(terms)) else return true
    paid_along(outcome, leg_of(terms)) < limit
  })
}

fn could_pay_more(
  case: Case,
  outcome: Outcome,
  bill: BillKind,
  name: Name,
  usable: [Indemnity],
) -> Bool {
  reached = backers(name, usable)
  case.companies.any(it => reached.has(it.name) and has_money_left(outcome, it, bill))
}

fn is_joint(case: Case, company: Company) -> Bool {
  match case.rules.liability {
    :joint_and_several => true
    :several => false
    :joint_from_fault(threshold) => company.fault >= threshold
  }
}

test "each bill adds up to the cent" (seed: u64) {
  for_many_cases(seed, (case, outcome) => {
    credits = outcome.accounts.sum(account => account.settlement_credit)
    to_claimant = total_of(outcome, payment => payment.to == :claimant)
    to_counsel = total_of(outcome, payment => payment.to == :defense_counsel)
    expect to_claimant + credits + outcome.uncollected_damages
      == case.damages - outcome.claimant_share
    expect to_counsel + outcome.uncollected_defense_costs == case.defense_costs
  })
}

test "the claimant's share is its percentage of the damages, whoever can't pay" (seed: u64) {
  for_many_cases(seed, (case, outcome) => {
    expect [Round.down, :up].any(rounding => {
      case.damages.mul_div(case.claimant_fault.units, 1_000_000, rounding) == outcome.claimant_share
    })

    expect outcome.total + outcome.claimant_share == case.damages + case.defense_costs
  })
}

test "nobody pays beyond their means or comes out ahead" (seed: u64) {
  for_many_cases(seed, (case, outcome) => {
    for i, company in case.companies {
      net = net_paid(outcome, company)
      if company.means is some(means) { expect net <= means }
      expect 0 <= net + (company.settlement else 0) == outcome.accounts[i].total_cost
    }
  })
}

test "nobody pays more than it promised, or beyond a set-off without saying so" (seed: u64) {
  for_many_cases(seed, (case, outcome) => {
    for each in outcome.indemnities {
      expect 0 <= each.paid_despite_set_off <= each.paid
      if each.terms.cap is some(cap) { expect each.paid <= cap }
    }

    for payment in outcome.payments {
      :company(payee) = payment.to else continue
      leg = (payment.from, payee)
      if case.indemnities.any(terms => leg_of(terms) == leg and terms.cap is none) { continue }
      expect promised(case, outcome, leg) is some(limit) and paid_along(outcome, leg) <= limit
    }
  })
}

test "the claimant goes short only when the liable and their indemnitors can't pay" (seed: u64) {
  for_many_cases(seed, (case, outcome) => {
    if outcome.uncollected_damages == 0 { return }
    usable = with_room(outcome, :damages)
    owed = case.damages
      - outcome.claimant_share
      - outcome.accounts.sum(account => account.settlement_credit)
    unreleased = outcome.accounts.filter(it => it.settlement is none).sum(it => it.damages_share)
    for i, company in case.companies {
      if company.has_settled()
          or not could_pay_more(case, outcome, :damages, company.name, usable) {
        continue
      }

      expect company.fault == 0 or not is_joint(case, company)

      account = outcome.accounts[i]
      if owed >= unreleased {
        expect account.to_claimant == account.damages_share
      } else {
        // High settlements have lowered its share in proportion.
        expect [Round.down, :up].any(rounding => {
          account.damages_share.mul_div(owed.units, unreleased.units, rounding)
            == account.to_claimant
        })
      }
    }
  })
}

test "counsel goes short only when the liable and their indemnitors can't pay" (seed: u64) {
  for_many_cases(seed, (case, outcome) => {
    for i, company in case.companies {
      account = outcome.accounts[i]
      if not is_joint(case, company) { expect account.to_counsel <= account.defense_share }
      usable = with_room(outcome, :defense_costs)
      if not could_pay_more(case, outcome, :defense_costs, company.name, usable) { continue }
      expect account.to_counsel >= account.defense_share
      if is_joint(case, company) and (account.defense_share > 0 or case.defense_weights()[i] > 0) {
        expect outcome.uncollected_defense_costs == 0
      }
    }
  })
}

// An outcome doesn't show which way the money paid despite a set-off went. This is the most of it
// that could have reached the company, for this bill.
fn most_set_off_money(outcome: Outcome, name: Name, bill: BillKind) -> Money {
  used = outcome.indemnities.filter(each => paid_for(each, bill) > 0)
  sources = backers(name, used.map(each => each.terms))
  min(
    used.filter(each => sources.has(each.terms.covers)).sum(each => each.paid_despite_set_off),
    used.filter(each => each.terms.covers == name).sum(each => paid_for(each, bill)),
  )
}

// The indemnities that may have stopped the repayment of a cost of this size.
fn may_hold_back(outcome: Outcome, cost: Money, bill: BillKind) -> List<Indemnity> {
  if not outcome.indemnities.any(has_reached_a_retention) { return [] }
  if outcome.indemnities.all(each => each.paid_despite_set_off == 0) { return [] }
  outcome.indemnities
    .filter(it => it.is_circular and cost <= most_set_off_money(outcome, it.terms.indemnitor, bill))
    .map(each => each.terms)
}

fn leaves_no_indemnity_unused(case: Case, outcome: Outcome) -> Bool {
  BillKind.all.all(bill => {
    usable = with_room_to_repay(case, outcome, bill)
    outcome.indemnities.filter(each => usable.has(each.terms)).all(each => {
      terms = each.terms
      if paid_by_the_end(each, bill) == outlay(outcome, terms, bill) - terms.retention {
        return true
      }

      account = account_of(outcome, terms.covers)
      cost = if bill == :damages { account.damages_cost } else { account.defense_cost }
      if cost == 0 { return true }
      stopped = may_hold_back(outcome, cost, bill)
      open = usable.filter(it => not stopped.has(it))
      stopped.has(terms) or not could_pay_more(case, outcome, bill, terms.indemnitor, open)
    })
  })
}

test "an indemnity isn't left unused while it's needed and could pay" (seed: u64) {
  for_many_cases(seed, (case, outcome) => { expect leaves_no_indemnity_unused(case, outcome) })
}

// The proof that `divide` ends counts cents, so only this test's time limit says that it ends soon.
test "many tiers of indemnitors are settled in full, and in good time" (seed: u64) {
  var rng = random.new(seed)
  case = samples.chains_with_many_turns(edit rng)
  expect leaves_no_indemnity_unused(case, joint_bill.divide(case))
}

test "many tiers of indemnitors with retentions are settled in full, and in good time" (seed: u64) {
  var rng = random.new(seed)
  tiers = samples.chains_with_many_turns(edit rng)
  case = samples.with_policies(edit rng, tiers, 100)
  expect leaves_no_indemnity_unused(case, joint_bill.divide(case))
}

// Each cent becomes a large amount, and means get a cent more. So a company often has just a cent
// above what's held back.
test "circles that hold back large amounts are settled in full, and in good time" (seed: u64) {
  var rng = random.new(seed)
  factor = 1_000_000_000_000
  for _ in 0..40 {
    var case = samples.circle_that_holds_back(edit rng, 10)
    case.damages *= factor
    case.defense_costs *= factor
    for edit company in case.companies {
      company.settlement = company.settlement.map(amount => amount * factor)
      if company.means is some(means) and means > 0 { company.means = means * factor + 0.01 }
    }

    for edit terms in case.indemnities {
      terms.cap = terms.cap.map(cap => cap * factor)
      terms.retention *= factor
    }

    expect leaves_no_indemnity_unused(case, joint_bill.divide(case))
  }
}

fn has_reached_a_retention(each: IndemnityResult) -> Bool {
  each.terms.retention > 0 and each.retention_unmet == 0
}

test "a set-off is only paid to a company that has spent all that it has or could get" (seed: u64) {
  for_many_cases(seed, (case, outcome) => {
    for each in outcome.indemnities {
      if each.paid_despite_set_off == 0 { continue }
      expect each.is_circular

      // That payment may be what reached a retention, and so opened another way to pay.
      reached = backers(each.terms.covers, case.indemnities)
      if outcome.indemnities.any(
        it => reached.has(it.terms.covers) and has_reached_a_retention(it)
      ) {
        continue
      }

      expect BillKind.all.any(bill => {
        usable = with_room_to_repay(case, outcome, bill)
        not could_pay_more(case, outcome, bill, each.terms.covers, usable)
      })
    }
  })
}

test "no indemnity pays more than the companies paid out in all" (seed: u64) {
  for_many_cases(seed, (case, outcome) => {
    paid_out = case.companies.sum(company => company.paid_to_settle())
      + total_of(outcome, payment => payment.to is not :company(_))
    expect outcome.indemnities.all(each => each.paid <= paid_out)
  })
}

test "an indemnity only pays for its own bills, and for outlay above its retention" (seed: u64) {
  for_many_cases(seed, (_, outcome) => {
    for each in outcome.indemnities {
      terms = each.terms
      expect applies(terms, :damages) or each.paid_for_damages == 0
      expect applies(terms, :defense_costs) or each.paid_for_defense == 0
      expect each.retention_unmet
        == max(terms.retention - outlay(outcome, terms, :defense_costs), 0)
      for bill in BillKind.all {
        expect paid_by_the_end(each, bill) <= max(outlay(outcome, terms, bill) - terms.retention, 0)
      }
    }
  })
}

test "the defense costs never change who bears the damages" (seed: u64) {
  for_many_cases(seed, (case, outcome) => {
    without = joint_bill.divide(Case { ..case, defense_costs: 0 })
    expect outcome.accounts.map(it => (it.to_claimant, it.damages_cost))
      == without.accounts.map(it => (it.to_claimant, it.total_cost))
    expect outcome.indemnities.map(it => it.paid_for_damages)
      == without.indemnities.map(it => it.paid)
  })
}

test "indemnities never lower what the claimant recovers" (seed: u64) {
  for_many_cases(seed, (case, outcome) => {
    without = joint_bill.divide(Case { ..case, indemnities: [] })
    expect outcome.uncollected_damages <= without.uncollected_damages
  })
}

test "a circle is reported exactly when an indemnitor's bill could come back to it" (seed: u64) {
  for_many_cases(seed, (case, outcome) => {
    for indemnity in outcome.indemnities {
      expect indemnity.is_circular == samples.is_circular(indemnity.terms, case.indemnities)
    }
  })
}

test "a listed circle is made of real promises, and sets off no more than they hold" (seed: u64) {
  for_many_cases(seed, (case, outcome) => {
    for circle in outcome.circles {
      expect Set.of(circle.companies).size == circle.companies.size > 0
      if circle.set_off is some(amount) { expect amount > 0 }
      for leg in legs(circle) {
        promises = outcome.indemnities.filter(each => leg_of(each.terms) == leg)
        expect not promises.is_empty() and promises.all(each => each.is_circular)
        if promises.all(each => each.terms.cap is not none) {
          expect circle.set_off is not none
          expect promised(case, outcome, leg) is some(left) and left >= 0
        }
      }
    }
  })
}

test "the listed set-offs leave no circle" (seed: u64) {
  for_many_cases(seed, (case, outcome) => {
    standing = case.indemnities.filter(terms => {
      left = promised(case, outcome, leg_of(terms)) else return true
      left > 0
    })

    for terms in standing { expect not samples.is_circular(terms, standing) }
  })
}

test "a case is refused for the first restricted indemnity that's on a circle" (seed: u64) {
  var rng = random.new(seed)
  plain = samples.case_below(edit rng, 100)
  case = samples.with_any_policies(edit rng, plain, 100)
  refused = case.indemnities.filter(terms => samples.is_refused(terms, case.indemnities))
  _ = joint_bill.divide(case) catch e {
    expect refused.min_by(terms => terms.priority) is some(first)
      and e == :restricted_on_circle(first.indemnitor, first.covers)
    return
  }

  expect refused.is_empty()
}
