import graph

// With few deposits, generated links often meet.
type Few = Size where it < 6

fn link(upper: DepositId, lower: DepositId) -> Link { Link { upper, lower } }

test "a chain orders its ends, and a fork doesn't order its branches" {
  order = Order.of([link(1, 0), link(3, 2), link(2, 1), link(3, 25)])
  expect order.is_later(3, 0) and not order.is_later(0, 3)
  expect not order.is_later(2, 25) and not order.is_later(25, 2)
}

test "the order is what a search of the links finds" (pairs: List<(Few, Few)>, start: Few) {
  links = pairs.map(((upper, lower)) => link(upper, lower))
  found = graph.reachable(beneath(links, start), deposit => beneath(links, deposit))
  order = Order.of(links)
  for lower in 0..max_deposits { expect order.is_later(start, lower) == found.has(lower) }
}

fn beneath(links: [Link], upper: DepositId) -> List<DepositId> {
  links.filter(one => one.upper == upper).map(one => one.lower)
}

test "a shortcut isn't a direct link" {
  expect direct_links([link(3, 0), link(3, 2), link(2, 1), link(1, 0), link(4, 0)])
    == [link(3, 2), link(2, 1), link(1, 0), link(4, 0)]
}
