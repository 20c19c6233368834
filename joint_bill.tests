// The worked cases are in tests/, with a file for each rule.
import ./cases { Rules }

test "the README's example of the library" {
  case = Case {
    damages: 100,
    rules: Rules { liability: :several, settlement_credit: :fault_share },
    companies: [Company { name: "A", fault: 60, means: 20 }, Company { name: "B", fault: 40 }],
  }

  outcome = divide(case)
  expect outcome.accounts[0].total_cost == 20 and outcome.uncollected_damages == 40
}
