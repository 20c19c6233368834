// Writes an outcome for people to read, or as JSON.
pub module

import json
import unicode { Align }
import ./cases { AppliesTo, Percentage }
import ./joint_bill { Outcome, Payee }
import ./money { figure }

pub fn as_json(outcome: Outcome) -> Text { "{json.pretty(json.encode(outcome))}\n" }

pub fn as_text(outcome: Outcome) -> Text {
  sections = [
    claimant_fault(outcome),
    payments(outcome),
    costs(outcome),
    costs_by_bill(outcome),
    settlements(outcome),
    indemnities(outcome),
    circles(outcome),
    totals(outcome),
    caveat(outcome),
  ]
  sections.filter(section => not section.is_empty()).join("\n")
}

// The claimant has whatever fault the companies don't.
fn claimant_fault(outcome: Outcome) -> Text {
  fault = cases.all_fault - outcome.accounts.sum(account => Percentage(account.fault))
  if fault == 0 { return "" }
  damages = outcome.claimant_share + outcome.accounts.sum(account => account.damages_share)
  "The claimant's own fault of {cases.percent_text(fault)} takes {figure(outcome.claimant_share)} "
    + "off the damages of {figure(damages)}.\n"
}

fn payments(outcome: Outcome) -> Text {
  if outcome.payments.is_empty() {
    return section("Who pays whom", [["Nobody pays anything."]], 1)
  }

  var rows: List<List<Text>> = [["From", "To", "Amount"]]
  for payment in outcome.payments {
    rows.push([payment.from, payee_text(payment.to), figure(payment.amount)])
  }

  section("Who pays whom", rows, 2)
}

fn payee_text(payee: Payee) -> Text {
  match payee {
    :claimant => "the claimant"
    :defense_counsel => "defense counsel"
    :company(name) => name
  }
}

fn costs(outcome: Outcome) -> Text {
  var rows: List<List<Text>> = [
    [
      "Company", "Fault", "Own share", "Settlement", "Judgment", "Defense", "Indemnities",
      "Pays in all",
    ],
  ]
  for account in outcome.accounts {
    figures = [
      account.damages_share + account.defense_share,
      account.settlement else 0,
      account.to_claimant,
      account.to_counsel,
      account.indemnity_paid - account.indemnity_received,
      account.total_cost,
    ].map(figure)
    rows.push([account.name, cases.percent_text(account.fault)] + figures)
  }

  section("What each company really pays", rows, 1)
}

// The two bills are only shown apart if some indemnity treats them differently.
fn shows_each_bill(outcome: Outcome) -> Bool {
  outcome.indemnities.any(indemnity => indemnity.terms.is_restricted())
}

fn costs_by_bill(outcome: Outcome) -> Text {
  if not shows_each_bill(outcome) { return "" }
  var rows: List<List<Text>> = [["Company", "Damages", "Defense costs"]]
  for account in outcome.accounts {
    rows.push([account.name, figure(account.damages_cost), figure(account.defense_cost)])
  }

  section("What each bill costs them", rows, 1)
}

fn settlements(outcome: Outcome) -> Text {
  var rows: List<List<Text>> = [["Company", "Already paid", "Credit"]]
  for account in outcome.accounts {
    settlement = account.settlement else continue
    rows.push([account.name, figure(settlement), figure(account.settlement_credit)])
  }

  if rows.size == 1 { return "" }
  var text = section("Settlements", rows, 1)
  for account in outcome.accounts {
    if account.settlement != 0 { continue }
    text.add("  {account.name} is released for nothing. ")
    text.add("If it hasn't settled, leave out its settlement.\n")
  }

  text
}

fn indemnities(outcome: Outcome) -> Text {
  if outcome.indemnities.is_empty() { return "" }
  is_by_bill = shows_each_bill(outcome)
  var headings: List<Text> = ["Indemnitor", "Covers", "Circular", "Priority", "Cap"]
  if is_by_bill {
    headings += ["Applies to", "Retention", "For damages", "For defense"]
  }

  var rows: List<List<Text>> = [headings + ["Pays"]]
  for indemnity in outcome.indemnities {
    terms = indemnity.terms
    cap = if terms.cap is some(amount) { figure(amount) } else { "none" }
    circular: Text = if indemnity.is_circular { "yes" } else { "no" }
    var row: List<Text> = [terms.indemnitor, terms.covers, circular, "{terms.priority}", cap]
    if is_by_bill {
      row += [
        bills_text(terms.applies_to),
        figure(terms.retention),
        figure(indemnity.paid_for_damages),
        figure(indemnity.paid_for_defense),
      ]
    }

    rows.push(row + [figure(indemnity.paid)])
  }

  var text = section("Indemnities", rows, 3)
  for indemnity in outcome.indemnities {
    if indemnity.retention_unmet == 0 { continue }
    terms = indemnity.terms
    bills = if terms.applies_to == :both { "both bills" } else { bills_text(terms.applies_to) }
    text.add("  {terms.indemnitor} pays {terms.covers} nothing under ")
    text.add(
      "the priority {terms.priority} indemnity for {bills} above {figure(terms.retention)}: "
    )
    text.add("{figure(indemnity.retention_unmet)} of the retention hasn't been paid.\n")
  }

  text
}

table bills_text(applies_to: AppliesTo) -> Str {
  :damages       => "damages"
  :defense_costs => "defense costs"
  :both          => "both"
}

fn circles(outcome: Outcome) -> Text {
  if outcome.circles.is_empty() { return "" }
  var text = "Circular indemnities\n"
  for circle in outcome.circles {
    first = circle.companies[0]
    covered =
      (circle.companies[1..].map(name => Text(name)) + [Text(first)]).join(", which covers ")
    effect: Text = if circle.set_off is some(amount) {
      "{figure(amount)} of each promise cancels out"
    } else {
      "the promises have no caps, and cancel out entirely"
    }

    text.add("  {first} covers {covered}: {effect}.\n")
  }

  for indemnity in outcome.indemnities {
    if indemnity.paid_despite_set_off == 0 { continue }
    terms = indemnity.terms
    amount = figure(indemnity.paid_despite_set_off)
    text.add("  {terms.indemnitor} still pays {terms.covers} {amount} of what was set off, ")
    text.add("for a bill that would otherwise go unpaid.\n")
  }

  text
}

fn totals(outcome: Outcome) -> Text {
  rows: List<List<Text>> = [
    ["Paid to the claimant", figure(outcome.accounts.sum(account => account.to_claimant))],
    ["Paid to defense counsel", figure(outcome.accounts.sum(account => account.to_counsel))],
    ["Settlement credits", figure(outcome.accounts.sum(account => account.settlement_credit))],
    ["The claimant can't recover", figure(outcome.uncollected_damages)],
    ["Defense costs left unpaid", figure(outcome.uncollected_defense_costs)],
    ["Total", figure(outcome.total)],
  ]

  section("Where the total goes", rows, 1)
}

fn caveat(outcome: Outcome) -> Text {
  if not outcome.is_approximate { return "" }
  "Some repayments may be out of priority order, so who bears what is approximate.\n"
}

// The first `word_columns` are aligned left, and the rest hold figures.
fn section(title: Str, rows: [List<Text>], word_columns: Size) -> Text {
  alignments = List.filled_by(rows[0].size, i => if i < word_columns { Align.left } else { :right })
  var text = "{title}\n"
  for line in unicode.format_table(rows, alignments).lines() { text.add("  {line}\n") }
  text
}
