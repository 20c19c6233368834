fn link(covered: Size, indemnitor: Size, cap: Money = 10) -> Link {
  Link { covered, indemnitor, cap }
}

// Returns the steps of the chain that's found among four companies.
fn steps(links: [Link], starts: [Int], ends: [Int]) -> List<Size>? {
  is_start = List.filled_by(4, company => starts.has(company))
  is_end = List.filled_by(4, company => ends.has(company))
  (try find(links, is_start, is_end)).steps
}

test "a chain runs from the covered company to the indemnitor, and never back" {
  links = [link(1, 2, cap: 3), link(0, 1)]
  expect steps(links, [0], [2]) == some([1, 0])
  expect steps(links, [2], [0]) is none
  expect Chain { start: 0, end: 2, steps: [1, 0] }.room(links) == 3
}

test "a link that's used up is passed over" {
  expect steps([Link { ..link(0, 1), paid: 10 }, link(0, 1)], [0], [1]) == some([1])
}

test "a chain waits for its lowest-priority link" {
  expect steps([link(0, 1), link(0, 3), link(1, 3)], [0], [3]) == some([1])
  expect steps([link(0, 1), link(1, 3), link(0, 3)], [0], [3]) == some([0, 1])
}

test "a circle is only a chain if it ends where it starts" {
  links = [link(0, 1), link(1, 0)]
  expect steps(links, [0], [3]) is none
  expect steps(links, [0], [0]) == some([0, 1])
}
