import ./history { SiteNumber }
import ./samples { Actions, ash, at, brick, clay, opened, over, small_site }

fn stretch_from(square: Square) -> Stretch {
  var dig = opened()
  dig.walk_to(square)
  follow(dig, none) else panic("there's an edge")
}

test "a deposit that fills the trench has no edge" {
  expect follow(Dig.new(small_site()), none) is none
}

test "an edge reads the same way from both sides" {
  expect stretch_from(at(3, 3)).reading == Reading { here: ash, across: clay, lie: :laps_over }
  expect stretch_from(at(1, 3)).reading == Reading { here: clay, across: ash, lie: :runs_under }
  expect stretch_from(at(3, 3)).edges.size == 12 and stretch_from(at(1, 3)).edges.size == 12
}

test "floors that only meet don't say which came first" {
  stretch = stretch_from(at(9, 0))
  expect stretch.reading == Reading { here: clay, across: brick, lie: :unclear }
  expect stretch.edges.size == 14
}

test "she stops where the edge changes, and goes on from there" {
  var dig = opened()
  dig.walk_to(at(11, 5))
  _ = dig.scrape()
  dig.walk_to(at(10, 0))
  first = follow(dig, none) else panic("there's an edge")
  second = follow(dig, first.end()) else panic("there's an edge")
  expect first.end() == Edge { square: at(10, 4), side: :east }
  expect second.edges == [Edge { square: at(10, 5), side: :east }]
  expect second.reading == Reading { here: clay, across: samples.gravel, lie: :laps_over }
}

test "an edge never shows an order that isn't so" (
  number: SiteNumber,
  actions: Actions,
  start: Square,
) {
  set_time_limit(180s)
  var dig = Dig.new(history.invent(number)), previous: Edge? = none
  _ = dig.strip()
  for action in actions { samples.act(edit dig, action) }
  dig.walk_to(start)
  contacts = dig.site.contacts()
  for _ in 0..8 {
    stretch = follow(dig, previous) else break
    Reading { here, across, lie } = stretch.reading
    expect here == dig.top(start) and stretch.edges.all(edge => dig.top(edge.square) == here)
    expect lie is not :laps_over or (here > across and contacts.has(over(here, across)))
    expect lie is not :runs_under or (here < across and contacts.has(over(across, here)))
    previous = stretch.end()
  }
}
