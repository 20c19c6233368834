// What an indemnity covers, and where it stops.
import ../cases { Company }
import ../joint_bill { Payment, divide }
import ../money { Amount }
import ./helpers { case_of, company, costs, promise, settler, to_claimant }

test "an indemnity has to name the case's companies" {
  var case = case_of(100, [company("A", 100)])
  promise(edit case, "A", covers: "Z")
  expect divide(case) fails :unknown_company("Z")
}

test "an indemnity repays a settlement and defense costs, up to its cap" {
  var case =
    case_of(100, [Company { ..settler("A", 40, 40), shares_defense_costs: true }, company("B", 60)])
  case.defense_costs = 10
  promise(edit case, "B", covers: "A")
  expect costs(divide(case)) == [0, 110]
  expect divide(case).payments.last() == Payment { from: "B", to: :company("A"), amount: 44 }

  case.indemnities[0].cap = 15
  expect costs(divide(case)) == [29, 81]
}

test "a share that an indemnitor covers doesn't fall on the others" {
  var case = case_of(100, [company("A", 60, means: 10), company("B", 40), company("Parent", 0)])
  promise(edit case, "Parent", covers: "A", cap: 35)
  expect to_claimant(divide(case)) == [45, 55, 0] and costs(divide(case)) == [10, 55, 35]

  case.indemnities[0].cap = none
  expect to_claimant(divide(case)) == [60, 40, 0] and costs(divide(case)) == [0, 40, 60]
}

test "an indemnity covers a company's part of a shortfall too" {
  var case = case_of(100, [company("A", 60, means: 0), company("B", 40, means: 0), company("X", 0)])
  promise(edit case, "X", covers: "B", cap: 90)
  expect to_claimant(divide(case)) == [0, 90, 0] and divide(case).uncollected_damages == 10
}

test "a second indemnity takes over where the first one's cap or means end" {
  var case =
    case_of(100, [company("A", 100), company("X", 0), company("Y", 0, means: 20), company("Z", 0)])
  promise(edit case, "X", covers: "A", cap: 30)
  promise(edit case, "Y", covers: "A")
  promise(edit case, "Z", covers: "A")
  expect costs(divide(case)) == [0, 30, 20, 50]
}

test "a bill passes along a chain, whatever its order and the means of those in between" {
  var case = case_of(1_000_000_000_000, [
    company("A", 100),
    company("X", 0, each<Amount?>(none, 0, 0.01)),
    company("Y", 0),
  ])

  promise(edit case, "X", covers: "A")
  promise(edit case, "Y", covers: "X")
  case.indemnities[0].priority = each(1, 3)
  expect costs(divide(case)) == [0, 0, case.damages]
}
