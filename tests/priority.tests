// Who goes first when an indemnitor's money is short.
import ../joint_bill { divide }
import ./helpers { case_of, company, costs, indemnities_paid, promise, settler, to_claimant }

test "an indemnitor's means go to the lowest priority number, and then to the first listed" {
  var case = case_of(100, [company("A", 50), company("B", 50), company("X", 0, means: 60)])
  promise(edit case, "X", covers: "A")
  promise(edit case, "X", covers: "B")
  case.indemnities[0].priority = 3
  expect costs(divide(case)) == [40, 0, 60]

  case.indemnities[0].priority = 2
  expect costs(divide(case)) == [0, 40, 60]
}

test "a bill that's passed on keeps its place ahead of a lower priority" {
  var case =
    case_of(100, [company("A", 50), company("B", 50), company("X", 0), company("Y", 0, means: 60)])
  promise(edit case, "X", covers: "A")
  promise(edit case, "Y", covers: "X")
  promise(edit case, "Y", covers: "B")
  expect indemnities_paid(divide(case)) == [50, 50, 10]
}

test "a bill that's passed on twice keeps its place too" {
  var case =
    case_of(100, [company("A", 100), company("X", 0), company("Y", 0), company("Z", 0, means: 30)])
  promise(edit case, "Z", covers: "Y")
  promise(edit case, "Y", covers: "X", cap: 20)
  promise(edit case, "Z", covers: "X")
  promise(edit case, "X", covers: "A")
  expect indemnities_paid(divide(case)) == [20, 20, 10, 100]
}

test "a bill that's passed on doesn't jump ahead of a higher priority" {
  var case = case_of(100, [
    company("A", 40),
    company("B", 10, means: 10),
    company("X", 50, means: 50),
    company("Y", 0, means: 30),
  ])

  promise(edit case, "X", covers: "B", cap: 10)
  promise(edit case, "B", covers: "A")
  promise(edit case, "X", covers: "A")
  promise(edit case, "X", covers: "B")
  promise(edit case, "Y", covers: "X")
  expect indemnities_paid(divide(case)) == [10, 10, 20, 0, 30]
}

test "an indemnitor pays its own share before anyone else's" {
  var case =
    case_of(100, [company("A", 50, means: 0), company("B", 50, means: 60)], liability: :several)
  promise(edit case, "B", covers: "A")
  expect to_claimant(divide(case)) == [10, 50]
}

test "nobody is repaid with money that the claimant is owed" {
  var case = case_of(100, [settler("A", 50, 20), company("B", 50, means: 70)])
  promise(edit case, "B", covers: "A")
  expect to_claimant(divide(case)) == [0, 70] and indemnities_paid(divide(case)) == [0]
}

test "an indemnity that pays the claimant goes ahead of one that only repays a company" {
  var case =
    case_of(100, [company("A", 50), company("B", 50, means: 0), company("X", 0, means: 60)])
  promise(edit case, "X", covers: "A")
  promise(edit case, "X", covers: "B")
  expect indemnities_paid(divide(case)) == [10, 50]
}

test "a lower priority that pays a share goes first, even if the claimant would be paid anyway" {
  var case = case_of(100, [
    company("A", 40),
    company("B", 40, means: 0),
    company("C", 20),
    company("X", 0, means: 40),
  ])

  promise(edit case, "X", covers: "A")
  promise(edit case, "X", covers: "B")
  expect indemnities_paid(divide(case)) == [0, 40] and costs(divide(case)) == [40, 0, 20, 40]
}

test "a lower priority that pays an own share goes ahead of one that pays a shortfall" {
  var case = case_of(100, [
    company("A", 30, means: 0),
    company("B", 30, means: 0),
    company("C", 40, means: 0),
    company("X", 0, means: 60),
  ])

  promise(edit case, "X", covers: "A")
  promise(edit case, "X", covers: "B")
  expect indemnities_paid(divide(case)) == [30, 30]
}

test "a company keeps its first claim on an indemnitor, even if the claimant goes short" {
  var case = case_of(100, [
    company("A", 50, means: 0),
    company("B", 50, means: 0),
    company("X", 0, means: 50),
    company("Y", 0),
  ])

  case.rules.liability = :several
  promise(edit case, "X", covers: "A")
  promise(edit case, "X", covers: "B")
  promise(edit case, "Y", covers: "A")
  expect indemnities_paid(divide(case)) == [50, 0, 0] and divide(case).uncollected_damages == 50
}
