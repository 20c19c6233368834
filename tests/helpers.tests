// Builds a case by hand, and reads the figures of its outcome. src/samples.tests has random cases.
import ../cases {
  AppliesTo, Case, Company, Fault, Indemnity, Liability, Name, Rules, SettlementCredit,
}
import ../joint_bill { Outcome }
import ../money { Amount, Money }

pub fn company(name: Name, fault: Fault, means: Amount? = none) -> Company {
  Company { name, fault, means }
}

pub fn settler(name: Name, fault: Fault, settlement: Amount) -> Company {
  Company { name, fault, settlement }
}

pub fn case_of(
  damages: Amount,
  companies: List<Company>,
  defense_costs: Amount = 0,
  claimant_fault: Fault = 0,
  liability: Liability = :joint_and_several,
  credit: SettlementCredit = :dollar_for_dollar,
) -> Case {
  rules = Rules { liability, settlement_credit: credit }
  Case { damages, defense_costs, claimant_fault, rules, companies }
}

// Adds an indemnity whose priority is below those that the case already has.
pub fn promise(
  edit case: Case,
  indemnitor: Name,
  covers: Name,
  cap: Amount? = none,
  applies_to: AppliesTo = :both,
  retention: Amount = 0,
) {
  priority = case.indemnities.size + 1
  case.indemnities.push(Indemnity { indemnitor, covers, priority, cap, applies_to, retention })
}

// Adds a promise from Parent to the subsidiary, and one in return.
pub fn add_circle(edit case: Case, sub: Name, cap: Amount? = none, cap_in_return: Amount? = none) {
  promise(edit case, "Parent", covers: sub, cap: cap)
  promise(edit case, sub, covers: "Parent", cap: cap_in_return)
}

// Adds a policy from Insurer to the subsidiary, and then its circle with Parent. If the subsidiary
// has no money, Parent pays it just the retention, despite the set-off.
pub fn add_insured_circle(edit case: Case, sub: Name, retention: Amount) {
  promise(edit case, "Insurer", covers: sub, retention: retention)
  add_circle(edit case, sub, cap: retention)
}

// These have an entry for each company.
pub fn to_claimant(outcome: Outcome) -> List<Money> { outcome.accounts.map(it => it.to_claimant) }
pub fn to_counsel(outcome: Outcome) -> List<Money> { outcome.accounts.map(it => it.to_counsel) }
pub fn credits(outcome: Outcome) -> List<Money> { outcome.accounts.map(it => it.settlement_credit) }
pub fn costs(outcome: Outcome) -> List<Money> { outcome.accounts.map(it => it.total_cost) }

pub fn costs_by_bill(outcome: Outcome) -> List<(Money, Money)> {
  outcome.accounts.map(it => (it.damages_cost, it.defense_cost))
}

// These have an entry for each indemnity, in priority order.
pub fn indemnities_paid(outcome: Outcome) -> List<Money> { outcome.indemnities.map(it => it.paid) }

pub fn despite_set_off(outcome: Outcome) -> List<Money> {
  outcome.indemnities.map(it => it.paid_despite_set_off)
}

pub fn paid_by_bill(outcome: Outcome) -> List<(Money, Money)> {
  outcome.indemnities.map(it => (it.paid_for_damages, it.paid_for_defense))
}
