import ./division { Circle }

const nothing_owed = Outcome {
  total: 0,
  accounts: [],
  payments: [],
  indemnities: [],
  circles: [],
  uncollected_damages: 0,
  uncollected_defense_costs: 0,
}

test "a report says when nobody pays, and leaves out its empty sections" {
  text = as_text(nothing_owed)
  expect text.starts_with("Who pays whom\n  Nobody pays anything.\n\n")
  expect not ["Settlements\n", "Indemnities\n", "Circular"].any(title => text.contains(title))
}

test "a circle is spelled out, back to where it starts" {
  outcome = Outcome {
    ..nothing_owed,
    circles: [
      Circle { companies: ["A"], set_off: none },
      Circle { companies: ["A", "B", "C"], set_off: 1_500 },
    ],
  }

  expect circles(outcome).lines() == [
    "Circular indemnities",
    "  A covers A: the promises have no caps, and cancel out entirely.",
    "  A covers B, which covers C, which covers A: 1,500.00 of each promise cancels out.",
  ]
}
