import random
import ./cases { Indemnity }
import ./tests/helpers { add_circle, case_of, company, promise, settler }
import ./joint_bill { Circle }
import ./money { Money }
import ./src/samples

const nothing_owed = joint_bill.divide(case_of(0, [company("A", 100)]))

test "a report says when nobody pays, and leaves out its empty sections" {
  text = as_text(nothing_owed)
  expect text.starts_with("Who pays whom\n  Nobody pays anything.\n\n")
  expect not ["Settlements\n", "Indemnities\n", "Circular"].any(title => text.contains(title))
}

test "a report begins with the claimant's fault, and leaves its share out of the total" {
  var case = case_of(1_000, [company("Maker", 50), company("Shop", 30)], claimant_fault: 20)
  case.defense_costs = 400
  text = as_text(joint_bill.divide(case))
  expect text.lines()[..3] == [
    "The claimant's own fault of 20% takes 200.00 off the damages of 1,000.00.",
    "",
    "Who pays whom",
  ]
  expect rows_under(text, "Where the total goes").last() == some(["Total", "1,200.00"])
}

test "the claimant's fault is reported even if it takes nothing, or everything" {
  var case = case_of(1, [company("A", 99.9999)], claimant_fault: 0.0001)
  expect as_text(joint_bill.divide(case)).lines()[0]
    == "The claimant's own fault of 0.0001% takes 0.00 off the damages of 1.00."

  case.claimant_fault = 100
  case.companies.clear()
  expect as_text(joint_bill.divide(case)).lines()[0]
    == "The claimant's own fault of 100% takes 1.00 off the damages of 1.00."
}

test "a claimant with all the fault can be entered, if the defense costs are split equally" {
  var case = case_of(1_000, [company("Maker", 0), company("Shop", 0)], claimant_fault: 100)
  case.defense_costs = 300
  for edit sharer in case.companies { sharer.shares_defense_costs = true }
  expect joint_bill.divide(case) fails :nobody_shares_defense_costs

  case.rules.defense_split = :equally
  expect as_text(joint_bill.divide(case)).lines() == [
    "The claimant's own fault of 100% takes 1,000.00 off the damages of 1,000.00.",
    "",
    "Who pays whom",
    "  From   To               Amount",
    "  Maker  defense counsel  150.00",
    "  Shop   defense counsel  150.00",
    "",
    "What each company really pays",
    "  Company  Fault  Own share  Settlement  Judgment  Defense  Indemnities  Pays in all",
    "  Maker       0%     150.00        0.00      0.00   150.00         0.00       150.00",
    "  Shop        0%     150.00        0.00      0.00   150.00         0.00       150.00",
    "",
    "Where the total goes",
    "  Paid to the claimant          0.00",
    "  Paid to defense counsel     300.00",
    "  Settlement credits            0.00",
    "  The claimant can't recover    0.00",
    "  Defense costs left unpaid     0.00",
    "  Total                       300.00",
  ]
}

test "a circle is spelled out, back to where it starts" {
  outcome = Outcome {
    ..nothing_owed,
    circles: [
      Circle { companies: ["A"], set_off: none },
      Circle { companies: ["A", "B", "C"], set_off: 1_500 },
    ],
  }

  expect circular_indemnities(outcome).lines() == [
    "Circular indemnities",
    "  A covers A: the promises have no caps, and cancel out entirely.",
    "  A covers B, which covers C, which covers A: 1,500.00 of each promise cancels out.",
  ]
}

test "a cap is said to cancel out of each promise, even one that has no cap" {
  var case = case_of(1_000, [company("Sub", 100), company("Parent", 0)])
  add_circle(edit case, "Sub", cap_in_return: 1_000_000)
  expect circular_indemnities(joint_bill.divide(case)).lines() == [
    "Circular indemnities",
    "  Parent covers Sub, which covers Parent: 1,000,000.00 of each promise cancels out.",
  ]
}

test "what's still paid of a set-off is spelled out after its circle" {
  var case = case_of(1_000, [company("Sub", 100, means: 0), company("Parent", 0)])
  add_circle(edit case, "Sub")
  expect circular_indemnities(joint_bill.divide(case)).lines() == [
    "Circular indemnities",
    "  Parent covers Sub, which covers Parent: the promises have no caps, and cancel out entirely.",
    "  Parent still pays Sub 1,000.00 of what was set off, for a bill that would otherwise go unpaid.",
  ]
}

test "a settlement of 0 is a release, and gets a warning" {
  var case = case_of(1_000, [settler("Acme", 35, 0), company("Shop", 65)], credit: :fault_share)
  outcome = joint_bill.divide(case)
  expect helpers.costs(outcome) == [0, 650]
  expect settlements(outcome).lines() == [
    "Settlements",
    "  Company  Already paid  Credit",
    "  Acme             0.00  350.00",
    "  Acme is released for nothing. If it hasn't settled, leave out its settlement.",
  ]

  case.companies[0].settlement = 0.01
  expect not as_text(joint_bill.divide(case)).contains("released")
}

// The cells of each line under a title, or no lines if the report has no such section.
fn rows_under(report: Str, title: Str) -> List<List<Text>> {
  block = report.split_text("\n\n").first_where(it => it.starts_with("{title}\n")) else return []
  block.lines()[1..].map(line => {
    line.split_text("  ").filter(cell => not cell.is_blank()).map(cell => Text(cell.trim()))
  })
}

fn amount_in(cell: Str) -> Money {
  Money.read(cell.replace(",", "")) else panic("{cell} isn't an amount")
}

fn for_many_reports(seed: u64, try_report: fn(Outcome, Str)) {
  var rng = random.new(seed)
  for i in 0..8 {
    case = if i < 5 {
      samples.case(edit rng)
    } else {
      samples.case_with_policies(edit rng, 1_000_000)
    }

    outcome = joint_bill.divide(case)
    try_report(outcome, as_text(outcome))
  }
}

test "who pays whom reads back as the outcome's payments" (seed: u64) {
  for_many_reports(seed, (outcome, report) => {
    expect outcome.payments == rows_under(report, "Who pays whom")[1..].map(row => {
      to: Payee = match row[1] {
        "the claimant" => :claimant
        "defense counsel" => :defense_counsel
        else => :company(row[1])
      }

      joint_bill.Payment { from: row[0], to, amount: amount_in(row[2]) }
    })
  })
}

test "each company's row adds up, and has its figures under the right headings" (seed: u64) {
  for_many_reports(seed, (outcome, report) => {
    rows = rows_under(report, "What each company really pays")
    expect rows[1..].map(row => row[0]) == outcome.accounts.map(account => Text(account.name))
    for i, account in outcome.accounts {
      expect cases.Percentage.read(rows[i + 1][1].trim_suffix("%")) == account.fault
      var shown = Map<Text, Money>()
      for column in 2..rows[0].size { shown[rows[0][column]] = amount_in(rows[i + 1][column]) }
      expect shown["Own share"] == account.damages_share + account.defense_share
      expect shown["Judgment"] == account.to_claimant and shown["Defense"] == account.to_counsel
      expect shown["Settlement"] == (account.settlement else 0)
      expect shown["Settlement"] + shown["Judgment"] + shown["Defense"] + shown["Indemnities"]
        == shown["Pays in all"]
        == account.total_cost
    }
  })
}

test "each settler is listed with what it paid and its credit, ahead of any warnings" (seed: u64) {
  for_many_reports(seed, (outcome, report) => {
    settlers = outcome.accounts.filter(account => account.settlement is not none)
    warnings = settlers.filter(account => account.settlement == 0).map(account => {
      "{account.name} is released for nothing. If it hasn't settled, leave out its settlement."
    })

    rows = rows_under(report, "Settlements")
    expect rows.size == if settlers.is_empty() { 0 } else { 1 + settlers.size + warnings.size }
    expect rows.last_items(warnings.size).map(row => row[0]) == warnings
    for i, account in settlers {
      row = rows[i + 1]
      expect row[0] == account.name and amount_in(row[1]) == account.settlement
      expect amount_in(row[2]) == account.settlement_credit
    }
  })
}

test "each indemnity reads back with its terms, its mark and what it pays" (seed: u64) {
  for_many_reports(seed, (outcome, report) => {
    if outcome.indemnities.is_empty() { return }
    shown = outcome.indemnities.map(each => (each.terms, each.is_circular, each.paid))
    rows = rows_under(report, "Indemnities")
    expect shown == rows[1..1 + shown.size].map(row => {
      var terms = Indemnity {
        indemnitor: row[0],
        covers: row[1],
        priority: row[3].to_int() else panic("{row[3]} isn't a priority"),
        cap: if row[4] == "none" { none } else { amount_in(row[4]) },
      }

      if rows[0][5] == "Applies to" {
        terms.applies_to =
          AppliesTo.from_name(row[5].replace(" ", "_")) else panic("{row[5]} isn't a bill")
        terms.retention = amount_in(row[6])
      }

      (terms, row[2] == "yes", amount_in(row[row.size - 1]))
    })
  })
}

test "the indemnities are followed by each unmet retention, in priority order" (seed: u64) {
  for_many_reports(seed, (outcome, report) => {
    if outcome.indemnities.is_empty() { return }
    lines = rows_under(report, "Indemnities")[1 + outcome.indemnities.size..]
    unmet = outcome.indemnities.filter(each => each.retention_unmet > 0)
    expect lines.size == unmet.size
    for i, each in unmet {
      words = lines[i][0].words().list()
      expect words[0] == each.terms.indemnitor and words[2] == each.terms.covers
      expect words[7] == "{each.terms.priority}"
      [.., retention, unmet_part, _, _, _, _, _, _] = words else panic("the line is too short")
      expect amount_in(retention.trim_suffix(":")) == each.terms.retention
      expect amount_in(unmet_part) == each.retention_unmet
      expect words[10..words.size - 9].join(" ") == match each.terms.applies_to {
        :damages => "damages"
        :defense_costs => "defense costs"
        :both => "both bills"
      }
    }
  })
}

// A reader can only tell rows apart by what the line names.
fn fits_row(line: Str, row: [Text]) -> Bool {
  [indemnitor, covers, _, priority, _, bills, retention, ..] = row else return false
  words = line.replace(":", "").words().map(word => Text(word))
  after = List.filled_by(words.size - 1, i => (words[i], words[i + 1]))
  words[0] == indemnitor and words[2] == covers and after.all(((label, named)) => match label {
    "priority" => named == priority
    "for" => bills.starts_with(named)
    "above" => named == retention
    else => true
  })
}

test "a line that says that nothing is paid fits no row that pays" (seed: u64) {
  var rng = random.new(seed)
  for _ in 0..8 {
    var case = samples.case_with_policies(edit rng, 1_000)
    for edit terms in case.indemnities { terms.priority = rng.below(2) }
    rows = rows_under(as_text(joint_bill.divide(case)), "Indemnities")
    for line in rows.filter(row => row.size == 1) {
      fitting = rows.filter(row => fits_row(line[0], row))
      expect not fitting.is_empty() and fitting.all(row => row.last() == "0.00")
    }
  }
}

test "an unmet retention is told from a tied indemnity for the other bill" {
  var case = case_of(100, [company("Maker", 100), company("Primary", 0)], defense_costs: 300)
  promise(edit case, "Primary", covers: "Maker", applies_to: :damages, retention: 250)
  promise(edit case, "Primary", covers: "Maker", applies_to: :defense_costs)
  case.indemnities[1].priority = 1
  outcome = joint_bill.divide(case)
  expect helpers.costs(outcome) == [100, 300]
  expect not outcome.is_approximate
    and indemnities(outcome).lines()[4..] == [
      "  Primary pays Maker nothing under the priority 1 indemnity for damages above 250.00: "
        + "150.00 of the retention hasn't been paid.",
    ]
}

test "an unmet retention is told from a tied indemnity for the same bills" {
  var case = case_of(1_000, [company("Maker", 100), company("Primary", 0)])
  promise(edit case, "Primary", covers: "Maker", cap: 500)
  promise(edit case, "Primary", covers: "Maker", retention: 2_000)
  case.indemnities[1].priority = 1
  outcome = joint_bill.divide(case)
  expect helpers.costs(outcome) == [500, 500]
  expect not outcome.is_approximate
    and indemnities(outcome).lines()[4..] == [
      "  Primary pays Maker nothing under the priority 1 indemnity for both bills above 2,000.00: "
        + "1,000.00 of the retention hasn't been paid.",
    ]
}

test "a retention or an indemnity for one bill adds a table and columns, and nothing else does" {
  var case = case_of(1_000, [company("Sub", 100, means: 40), company("Insurer", 0)])
  promise(edit case, "Insurer", covers: "Sub", retention: 100)
  expect indemnities(joint_bill.divide(case)).lines() == [
    "Indemnities",
    "  Indemnitor  Covers  Circular  Priority   Cap  Applies to  Retention  For damages  For defense  Pays",
    "  Insurer     Sub     no               1  none        both     100.00         0.00         0.00  0.00",
    "  Insurer pays Sub nothing under the priority 1 indemnity for both bills above 100.00: "
      + "60.00 of the retention hasn't been paid.",
  ]

  case.defense_costs = 30
  case.indemnities[0].retention = 0
  case.indemnities[0].applies_to = :damages
  expect rows_under(as_text(joint_bill.divide(case)), "What each bill costs them") == [
    ["Company", "Damages", "Defense costs"],
    ["Sub", "0.00", "30.00"],
    ["Insurer", "1,000.00", "0.00"],
  ]

  case.indemnities[0].applies_to = :both
  plain = as_text(joint_bill.divide(case))
  expect not ["What each bill costs them", "Applies to"].any(words => plain.contains(words))
}

test "the circles are followed by each payment despite a set-off, in priority order" (seed: u64) {
  for_many_reports(seed, (outcome, report) => {
    lines = rows_under(report, "Circular indemnities")[outcome.circles.size..]
    still_paying = outcome.indemnities.filter(each => each.paid_despite_set_off > 0)
    expect lines.size == still_paying.size
    for i, each in still_paying {
      words = lines[i][0].words().list()
      expect words[0] == each.terms.indemnitor and words[3] == each.terms.covers
      expect amount_in(words[4]) == each.paid_despite_set_off
    }
  })
}

test "the totals add up, and keep the two bills apart" (seed: u64) {
  for_many_reports(seed, (outcome, report) => {
    shown = Map.of(rows_under(report, "Where the total goes"), row => (row[0], amount_in(row[1])))
    expect shown["The claimant can't recover"] == outcome.uncollected_damages
    expect shown["Defense costs left unpaid"] == outcome.uncollected_defense_costs
    expect shown["Paid to the claimant"] == outcome.accounts.sum(account => account.to_claimant)
    expect shown["Paid to defense counsel"] == outcome.accounts.sum(account => account.to_counsel)
    expect shown.values().sum() - shown["Total"] == shown["Total"] == outcome.total
  })
}

test "an outcome that was saved without paid_despite_set_off still reads" {
  saved = """
    \{"total": 0, "accounts": [], "payments": [], "circles": [], "indemnities": [\{
      "terms": \{"indemnitor": "A", "covers": "B", "priority": 1}, "is_circular": false, "paid": 5
    }], "uncollected_damages": 0, "uncollected_defense_costs": 0}
    """
  expect json.decode<Outcome>(saved).indemnities[0].paid_despite_set_off == 0
}

test "an outcome that was saved before the bills were shown apart still reads" {
  saved = """
    \{"total": 5, "payments": [], "circles": [], "indemnities": [], "accounts": [\{
      "name": "A", "fault": 100, "damages_share": 5, "defense_share": 0, "settlement_credit": 0,
      "to_claimant": 5, "to_counsel": 0, "indemnity_paid": 0, "indemnity_received": 0,
      "total_cost": 5
    }], "uncollected_damages": 0, "uncollected_defense_costs": 0}
    """
  expect json.decode<Outcome>(saved).accounts[0].total_cost == 5
  expect json.decode<Outcome>(saved).claimant_share == 0
  expect not json.decode<Outcome>(saved).is_approximate
}

test "the JSON has the claimant's share, even if it's 0" {
  expect as_json(nothing_owed).contains(`"claimant_share": 0`)
}

test "an approximate outcome says so, in its JSON and at the end of its report" {
  approximate = Outcome { ..nothing_owed, is_approximate: true }
  expect as_json(approximate).contains(`"is_approximate": true`)
  expect as_json(nothing_owed).contains(`"is_approximate": false`)
  expect as_text(approximate)
    == as_text(nothing_owed)
      + "\nSome repayments may be out of priority order, so who bears what is approximate.\n"
}

test "the JSON says what each indemnity paid despite a set-off, even if it's 0" (seed: u64) {
  for_many_reports(seed, (outcome, _) => {
    expect as_json(outcome).count(`"paid_despite_set_off":`) == outcome.indemnities.size
    expect json.decode<Outcome>(as_json(outcome)) == outcome
  })
}
