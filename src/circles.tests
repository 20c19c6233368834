import ../money { unlimited }

fn link(covered: Size, indemnitor: Size, cap: Money = unlimited) -> Link {
  Link { covered, indemnitor, cap }
}

fn caps_left(take links: List<Link>) -> List<Money> {
  _ = set_off(edit links, 4)
  links.map(link => link.cap)
}

test "a circle loses its smallest cap all the way around" {
  var links: List<Link> = [link(0, 1, 30), link(1, 2, 20), link(2, 0, 50), link(2, 3, 5)]
  expect on_circle(links, links, 4) == [true, true, true, false]
  expect set_off(edit links, 4) == [SetOff { steps: [2, 0, 1], amount: 20 }]
  expect links.map(link => link.cap) == [10, 0, 30, 5]
}

test "unlimited promises cancel each other, and outlast limited ones" {
  expect caps_left([link(0, 1), link(1, 0)]) == [0, 0]
  expect caps_left([link(0, 1, 1), link(1, 0), link(0, 1)]) == [0, 0, 0]
  expect caps_left([link(0, 1, money.max_amount), link(1, 0)]) == [0, unlimited]
}

test "a company that covers itself is a circle" {
  links: List<Link> = [link(0, 0, 5)]
  expect caps_left(links) == [0] and on_circle(links, links, 4) == [true]
}

test "circles that share a link are set off in priority order, and all are reported" {
  links: List<Link> = [link(0, 1, 10), link(1, 0, 10), link(1, 2, 10), link(2, 0, 10)]
  expect caps_left(links) == [0, 0, 10, 10]
  expect on_circle(links, links, 4) == [true, true, true, true]
}

type Company = Int where 0 <= it < 4

test "no circle is left" (promises: List<(Company, Company, u8?)>) {
  var links = promises.map(((covered, indemnitor, cap)) => {
    link(covered, indemnitor, cap.map(dollars => Money(dollars)) else unlimited)
  })

  _ = set_off(edit links, 4)
  left = links.filter(link => link.cap > 0)
  expect not on_circle(left, left, 4).has(true)
}
