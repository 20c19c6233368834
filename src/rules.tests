// Tries the rules in NOTES.md on random cases, going by the payments that a user is shown.
import random
import ./cases { Case, Company }
import ./division { Outcome, Payment }
import ./money { Money }
import ./samples

fn for_many_cases(seed: u64, try_rule: fn(Case, Outcome)) {
  var rng = random.new(seed)
  for _ in 0..40 {
    case = samples.case(edit rng)
    try_rule(case, division.divide(case))
  }
}

fn total_of(outcome: Outcome, is_counted: fn(Payment) -> Bool) -> Money {
  outcome.payments.filter(is_counted).sum(payment => payment.amount)
}

fn net_paid(outcome: Outcome, company: Company) -> Money {
  total_of(outcome, payment => payment.from == company.name)
    - total_of(outcome, payment => payment.to == :company(company.name))
}

fn has_money_left(outcome: Outcome, company: Company) -> Bool {
  means = company.means else return true
  net_paid(outcome, company) < means
}

test "each bill adds up to the cent" (seed: u64) {
  for_many_cases(seed, (case, outcome) => {
    credits = outcome.accounts.sum(account => account.settlement_credit)
    to_claimant = total_of(outcome, payment => payment.to == :claimant)
    to_counsel = total_of(outcome, payment => payment.to == :defense_counsel)
    expect to_claimant + credits + outcome.uncollected_damages == case.damages
    expect to_counsel + outcome.uncollected_defense_costs == case.defense_costs
  })
}

test "nobody pays beyond their means or comes out ahead" (seed: u64) {
  for_many_cases(seed, (case, outcome) => {
    for i, company in case.companies {
      net = net_paid(outcome, company)
      if company.means is some(means) { expect net <= means }
      expect 0 <= net + (company.settlement else 0) == outcome.accounts[i].total_cost
    }
  })
}

test "nobody pays another company more than it promised" (seed: u64) {
  for_many_cases(seed, (case, outcome) => {
    for payment in outcome.payments {
      :company(payee) = payment.to else continue
      promises = case.indemnities.filter(it => it.indemnitor == payment.from and it.covers == payee)
      if promises.any(promise => promise.cap is none) { continue }
      paid = total_of(outcome, other => other.from == payment.from and other.to == payment.to)
      expect paid <= promises.sum(promise => Money(promise.cap else 0))
    }
  })
}

test "the claimant goes short only when those who are liable have nothing left" (seed: u64) {
  for_many_cases(seed, (case, outcome) => {
    if outcome.uncollected_damages == 0 { return }
    for i, company in case.companies {
      if company.settlement is not none or not has_money_left(outcome, company) { continue }
      expect company.fault == 0 or match case.rules.liability {
        :joint_and_several => false
        :several => true
        :joint_from_fault(threshold) => company.fault < threshold
      }

      account = outcome.accounts[i]
      if case.companies.all(other => other.settlement is none) {
        expect account.to_claimant == account.damages_share
      }
    }
  })
}

test "counsel goes short only when those who are liable have nothing left" (seed: u64) {
  for_many_cases(seed, (case, outcome) => {
    for i, company in case.companies {
      account = outcome.accounts[i]
      if case.rules.liability == :several { expect account.to_counsel <= account.defense_share }
      if not has_money_left(outcome, company) { continue }
      expect account.to_counsel >= account.defense_share
      if case.rules.liability == :joint_and_several and account.defense_share > 0 {
        expect outcome.uncollected_defense_costs == 0
      }
    }
  })
}

test "an indemnity isn't left unused while it's needed and could pay" (seed: u64) {
  for_many_cases(seed, (case, outcome) => {
    for indemnity in outcome.indemnities {
      terms = indemnity.terms
      if indemnity.is_circular or terms.cap == indemnity.paid { continue }
      if has_money_left(outcome, case.companies[case.position_of(terms.indemnitor)]) {
        expect outcome.accounts[case.position_of(terms.covers)].total_cost == 0
      }
    }
  })
}

test "indemnities never lower what the claimant recovers" (seed: u64) {
  for_many_cases(seed, (case, outcome) => {
    without = division.divide(Case { ..case, indemnities: [] })
    expect outcome.uncollected_damages <= without.uncollected_damages
  })
}

test "a circle is reported exactly when an indemnitor's bill could come back to it" (seed: u64) {
  for_many_cases(seed, (case, outcome) => {
    for indemnity in outcome.indemnities {
      var reached = Set.of([indemnity.terms.indemnitor])
      for _ in case.companies {
        for terms in case.indemnities {
          if reached.has(terms.covers) { reached.add(terms.indemnitor) }
        }
      }

      expect indemnity.is_circular == reached.has(indemnity.terms.covers)
    }
  })
}
