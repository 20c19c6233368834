// Writes an outcome for people to read, or as JSON.
pub module

import json
import unicode { Align }
import ./cases { AppliesTo, Percentage }
import ./joint_bill { Account, Circle, IndemnityResult, Outcome, Payee }
import ./money { figure }

pub fn as_json(outcome: Outcome) -> Text { "{json.pretty(json.encode(outcome))}\n" }

pub fn as_text(outcome: Outcome) -> Text {
  sections = [
    claimant_fault(outcome),
    payments(outcome),
    costs(outcome),
    costs_by_bill(outcome),
    settlements(outcome),
    indemnities(outcome),
    circular_indemnities(outcome),
    totals(outcome),
    caveat(outcome),
  ]
  sections.filter(section => not section.is_empty()).join("\n")
}

// The claimant has whatever fault the companies don't.
fn claimant_fault(outcome: Outcome) -> Text {
  fault = cases.all_fault - outcome.accounts.sum(account => Percentage(account.fault))
  if fault == 0 { return "" }
  damages = outcome.claimant_share + outcome.accounts.sum(account => account.damages_share)
  "The claimant's own fault of {cases.percent_text(fault)} takes {figure(outcome.claimant_share)} "
    + "off the damages of {figure(damages)}.\n"
}

fn payments(outcome: Outcome) -> Text {
  if outcome.payments.is_empty() {
    return section("Who pays whom", [["Nobody pays anything."]], 1)
  }

  var rows: List<List<Text>> = [["From", "To", "Amount"]]
  for payment in outcome.payments {
    rows.push([payment.from, payee_text(payment.to), figure(payment.amount)])
  }

  section("Who pays whom", rows, 2)
}

fn payee_text(payee: Payee) -> Text {
  match payee {
    :claimant => "the claimant"
    :defense_counsel => "defense counsel"
    :company(name) => name
  }
}

fn costs(outcome: Outcome) -> Text {
  var rows: List<List<Text>> = [
    [
      "Company", "Fault", "Own share", "Settlement", "Judgment", "Defense", "Indemnities",
      "Pays in all",
    ],
  ]
  for account in outcome.accounts {
    figures = [
      account.damages_share + account.defense_share,
      account.settlement else 0,
      account.to_claimant,
      account.to_counsel,
      account.indemnity_paid - account.indemnity_received,
      account.total_cost,
    ].map(figure)
    rows.push([account.name, cases.percent_text(account.fault)] + figures)
  }

  section("What each company really pays", rows, 1)
}

// The two bills are only shown apart if some indemnity treats them differently.
fn shows_each_bill(outcome: Outcome) -> Bool {
  outcome.indemnities.any(indemnity => indemnity.terms.is_restricted())
}

fn costs_by_bill(outcome: Outcome) -> Text {
  if not shows_each_bill(outcome) { return "" }
  var rows: List<List<Text>> = [["Company", "Damages", "Defense costs"]]
  for account in outcome.accounts {
    rows.push([account.name, figure(account.damages_cost), figure(account.defense_cost)])
  }

  section("What each bill costs them", rows, 1)
}

fn settlements(outcome: Outcome) -> Text {
  var rows: List<List<Text>> = [["Company", "Already paid", "Credit"]]
  for account in outcome.accounts {
    settlement = account.settlement else continue
    rows.push([account.name, figure(settlement), figure(account.settlement_credit)])
  }

  if rows.size == 1 { return "" }
  released = outcome.accounts.filter(account => account.settlement == 0)
  section("Settlements", rows, 1) + indented(released.map(release_line))
}

fn release_line(account: Account) -> Text {
  "{account.name} is released for nothing. If it hasn't settled, leave out its settlement."
}

fn indemnities(outcome: Outcome) -> Text {
  if outcome.indemnities.is_empty() { return "" }
  unmet = outcome.indemnities.filter(indemnity => indemnity.retention_unmet != 0)
  indemnity_table(outcome) + indented(unmet.map(unmet_retention_line))
}

table IndemnityColumn | heading: Str  | is_by_bill: Bool {
  indemnitor          | "Indemnitor"  | false
  covers              | "Covers"      | false
  circular            | "Circular"    | false
  priority            | "Priority"    | false
  cap                 | "Cap"         | false
  applies_to          | "Applies to"  | true
  retention           | "Retention"   | true
  for_damages         | "For damages" | true
  for_defense         | "For defense" | true
  pays                | "Pays"        | false
}

fn indemnity_table(outcome: Outcome) -> Text {
  var columns = copy IndemnityColumn.all[..]
  if not shows_each_bill(outcome) { columns.retain(column => not column.is_by_bill) }
  var rows: List<List<Text>> = [columns.map(column => Text(column.heading))]
  for indemnity in outcome.indemnities { rows.push(columns.map(column => cell(indemnity, column))) }
  section("Indemnities", rows, 3)
}

fn cell(indemnity: IndemnityResult, column: IndemnityColumn) -> Text {
  terms = indemnity.terms
  match column {
    :indemnitor => terms.indemnitor
    :covers => terms.covers
    :circular => if indemnity.is_circular { "yes" } else { "no" }
    :priority => "{terms.priority}"
    :cap => if terms.cap is some(amount) { figure(amount) } else { "none" }
    :applies_to => bills_in_a_cell(terms.applies_to)
    :retention => figure(terms.retention)
    :for_damages => figure(indemnity.paid_for_damages)
    :for_defense => figure(indemnity.paid_for_defense)
    :pays => figure(indemnity.paid)
  }
}

table bills_in_a_cell(applies_to: AppliesTo) -> Str {
  :damages       => "damages"
  :defense_costs => "defense costs"
  :both          => "both"
}

table bills_in_a_sentence(applies_to: AppliesTo) -> Str {
  :damages       => "damages"
  :defense_costs => "defense costs"
  :both          => "both bills"
}

fn unmet_retention_line(indemnity: IndemnityResult) -> Text {
  terms = indemnity.terms
  "{terms.indemnitor} pays {terms.covers} nothing under the priority {terms.priority} indemnity "
    + "for {bills_in_a_sentence(terms.applies_to)} above {figure(terms.retention)}: "
    + "{figure(indemnity.retention_unmet)} of the retention hasn't been paid."
}

fn circular_indemnities(outcome: Outcome) -> Text {
  if outcome.circles.is_empty() { return "" }
  still_paying = outcome.indemnities.filter(indemnity => indemnity.paid_despite_set_off != 0)
  lines = outcome.circles.map(circle_line) + still_paying.map(despite_set_off_line)
  "Circular indemnities\n{indented(lines)}"
}

fn circle_line(circle: Circle) -> Text {
  first = circle.companies[0]
  covered = (circle.companies[1..].map(name => Text(name)) + [Text(first)]).join(", which covers ")
  effect: Text = if circle.set_off is some(amount) {
    "{figure(amount)} of each promise cancels out"
  } else {
    "the promises have no caps, and cancel out entirely"
  }

  "{first} covers {covered}: {effect}."
}

fn despite_set_off_line(indemnity: IndemnityResult) -> Text {
  terms = indemnity.terms
  "{terms.indemnitor} still pays {terms.covers} {figure(indemnity.paid_despite_set_off)} "
    + "of what was set off, for a bill that would otherwise go unpaid."
}

fn totals(outcome: Outcome) -> Text {
  rows: List<List<Text>> = [
    ["Paid to the claimant", figure(outcome.accounts.sum(account => account.to_claimant))],
    ["Paid to defense counsel", figure(outcome.accounts.sum(account => account.to_counsel))],
    ["Settlement credits", figure(outcome.accounts.sum(account => account.settlement_credit))],
    ["The claimant can't recover", figure(outcome.uncollected_damages)],
    ["Defense costs left unpaid", figure(outcome.uncollected_defense_costs)],
    ["Total", figure(outcome.total)],
  ]

  section("Where the total goes", rows, 1)
}

fn caveat(outcome: Outcome) -> Text {
  if not outcome.is_approximate { return "" }
  "Some repayments may be out of priority order, so who bears what is approximate.\n"
}

// The first `word_columns` are aligned left, and the rest hold figures.
fn section(title: Str, rows: [List<Text>], word_columns: Size) -> Text {
  alignments = List.filled_by(rows[0].size, i => if i < word_columns { Align.left } else { :right })
  var text = "{title}\n"
  for line in unicode.format_table(rows, alignments).lines() { text.add("  {line}\n") }
  text
}

fn indented(lines: [Text]) -> Text { lines.map(line => "  {line}\n").join("") }
