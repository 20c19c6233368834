// The companies are covered in this order: 2 by 3, 1 by 2, 1 by 3, and 0 by 1. Company 0 has paid
// 100, and company 3 has only 30. Returns what each link pays.
fn repaid_at_a_fork(single_turns: Size) -> List<Money> {
  purses: List<Purse> = [
    Purse { limit: 100, cost: 100 },
    Purse { limit: 100, cost: 0 },
    Purse { limit: 100, cost: 0 },
    Purse { limit: 30, cost: 0 },
  ]

  var ledger = Ledger(purses, [
    Link { covered: 2, indemnitor: 3, cap: 100 },
    Link { covered: 1, indemnitor: 2, cap: 20 },
    Link { covered: 1, indemnitor: 3, cap: 100 },
    Link { covered: 0, indemnitor: 1, cap: 100 },
  ])

  ledger.repay(single_turns)
  ledger.links.map(link => link.paid)
}

test "once turns are taken together, a new cost waits for the end of the pass" {
  expect repaid_at_a_fork(single_turns: 2) == [20, 20, 10, 100]
  expect repaid_at_a_fork(single_turns: 0) == [0, 20, 30, 100]
}

type Company = Int where 0 <= it < 6

// With no circles, since a link always leads to a later company.
test "turns that are taken together never let a lower priority in early" (
  amounts: [(u8, u8); 7],
  promises: List<(Company, Company, u8)>,
) {
  purses = amounts.map(((cost, spare)) => {
    Purse { limit: Money(cost) + Money(spare), cost: Money(cost) }
  })

  links = promises.map(((a, b, cap)) => {
    Link { covered: min(a, b), indemnitor: max(a, b) + 1, cap: Money(cap) }
  })

  var all = Ledger(purses, links), first_half = Ledger(purses, links[..links.size / 2])
  all.repay(single_turns: 0)
  first_half.repay(single_turns: 0)
  for i, link in first_half.links { expect all.links[i].paid >= link.paid }
}
