import ./history { SiteNumber }
import ./samples {
  Actions, ash, at, brick, clay, die, gravel, opened, over, shilling, small_site, soil,
}

test "she can't walk out of the trench" {
  var dig = Dig.new(small_site())
  for _ in 0..30 {
    dig.walk(:north)
    dig.walk(:east)
  }

  expect dig.position == at(21, 0)
}

test "scraping goes down a spit at a time, and stops at the natural ground" {
  var dig = Dig.new(small_site())
  expect dig.scrape() == :removed(none) and dig.top(dig.position) == brick
  expect dig.scrape() == :removed(none) and dig.top(dig.position) == gravel
  expect dig.scrape() == :at_bottom
  expect dig.strip() == Stripped {}
}

test "deposits are lettered as they come to light" {
  var dig = Dig.new(small_site())
  expect dig.seen.letter(soil) == 'A'
    and dig.seen.deposits == [soil]
    and dig.seen.deposit('b') is none
  _ = dig.scrape()
  expect dig.seen.letter(brick) == 'B' and dig.seen.deposit('b') == brick
  expect dig.seen.deposit('B') == brick and dig.seen.deposit('1') is none
}

test "a find stops the trowel once, and the next stroke loses it" {
  var dig = opened()
  dig.walk_to(at(10, 7))
  expect dig.showing_find(dig.position) is none and dig.bag_find() is none
  expect dig.scrape() == :struck(shilling) and dig.showing_find(dig.position) == shilling
  expect dig.scrape() == :removed(shilling) and dig.bag_find() is none
}

test "stripping leaves a find on a pedestal, to be bagged once" {
  var dig = opened()
  dig.walk_to(at(2, 2))
  expect dig.strip() == Stripped { spits: 8, struck: 1 }
  expect dig.nearest_find() == at(3, 3)
  dig.walk_to(at(3, 3))
  expect dig.bag_find()
    == Found { find: die, deposit: ash, place: Place { square: at(3, 3), level: 2 } }
  expect dig.bag_find() is none
  expect dig.strip() == Stripped { spits: 1 }
}

test "stripping leaves what's still covered" {
  var dig = opened()
  dig.walk_to(at(0, 0))
  _ = dig.strip()
  dig.walk_to(at(2, 2))
  _ = dig.scrape()
  expect dig.top(at(2, 2)) == clay and dig.top(at(1, 1)) == gravel
}

test "a coin dates its own deposit and those recorded above it" {
  var dig = opened()
  dig.walk_to(at(10, 7))
  _ = dig.scrape()
  _ = dig.bag_find()
  expect dig.earliest_year(clay) == 1605 and dig.earliest_year(soil) is none
  dig.diagram.record(over(soil, ash))
  dig.diagram.record(over(ash, clay))
  expect dig.earliest_year(soil) == 1605 and dig.earliest_year(brick) is none
}

test "she has seen just the deposits that she has dug down to" (
  number: SiteNumber,
  actions: Actions,
) {
  set_time_limit(180s)
  var dig = Dig.new(history.invent(number))
  for action in actions { samples.act(edit dig, action) }
  reached = all_squares.flat_map(
    square => dig.site.column(square)[dig.level(square)..].map(spit => spit.deposit)
  )
  expect Set.of(dig.seen.deposits) == Set.of(reached)
    and Set.of(dig.seen.deposits).size == dig.seen.deposits.size
}

test "stripping counts what it took, what it stopped at and what it threw out" (
  number: SiteNumber,
  actions: Actions,
) {
  set_time_limit(180s)
  var dig = Dig.new(history.invent(number))
  for action in actions { samples.act(edit dig, action) }
  for _ in 0..3 {
    before = copy dig
    stripped = dig.strip()
    worked = all_squares.filter(square => before.top(square) == before.top(before.position))
    expect stripped.spits == all_squares.sum(square => before.level(square) - dig.level(square))
    expect stripped.struck == worked.count(square => dig.showing_find(square) is not none)
    expect stripped.spoiled == worked.count(square => before.showing_find(square) is not none)
    dig.walk_to(dig.nearest_find() else dig.position)
  }
}
