// Cases that take very many turns, and which of them are approximate.
import ../cases { Case }
import ../joint_bill { divide }
import ../money { Amount }
import ./helpers { case_of, company, costs, promise }

fn ever_richer_line(length: Int) -> Case {
  var case = case_of(1_000_000_000_000, [company("C0", 100)])
  for i in 1..length {
    case.companies.push(company("C{i}", 0, means: Amount(2.pow(i - 1))))
    promise(edit case, "C{i}", covers: "C{i - 1}")
  }

  case
}

test "a long line of ever richer indemnitors is settled" {
  case = ever_richer_line(40)

  // Between them they can't cover the whole bill, so each pays all that it has.
  costs = costs(divide(case))
  expect costs[1..] == case.companies[1..].filter_map(company => company.means)
  expect costs[0] == case.damages - costs[1..].sum()
}

test "a line of a dozen ever richer indemnitors is approximate, in either bill" {
  length = each(11, 12)
  var case = ever_richer_line(length)
  if each(false, true) { swap(edit case.damages, edit case.defense_costs) }
  expect divide(case).is_approximate == (length == 12)
}

test "a long list of indemnities alone doesn't bend the order" {
  var case = case_of(100, [company("A", 100), company("X", 0), company("Y", 0)])
  for _ in 0..1_100 { promise(edit case, "Y", covers: "X", cap: 0.01) }
  promise(edit case, "X", covers: "A")
  outcome = divide(case)
  expect costs(outcome) == [0, 89, 11] and not outcome.is_approximate
}
