import ./history { SiteNumber }
import ./samples { Actions, ash, at, brick, clay, die, gravel, opened, over, small_site, soil }
import ./site { Find }

fn lost_links(dig: Dig) -> Set<Link> {
  Set.of(Review.of(dig, []).lost_contacts.map(lost => lost.link))
}

test "an untouched site has lost nothing" {
  review = Review.of(Dig.new(small_site()), [])
  expect review.lost_contacts.is_empty() and review.lost_finds.is_empty()
  expect review.missed == review.lines
    and review.lettering.deposits == [soil, ash, brick, clay, gravel]
}

test "a contact that's dug away is lost unless her records imply it" {
  var dig = opened()
  expect lost_links(dig) == Set.of([over(soil, clay), over(soil, brick), over(soil, ash)])
  dig.diagram.record(over(soil, ash))
  dig.diagram.record(over(ash, clay))
  dig.diagram.record(over(brick, soil))  // Backward, so it saves nothing.
  expect lost_links(dig) == Set.of([over(soil, brick)])
}

test "a contact isn't lost while one square of it is left" {
  var dig = opened()
  dig.walk_to(at(2, 2))
  _ = dig.strip()
  expect not lost_links(dig).has(over(ash, clay)) and Review.of(dig, []).lost_finds.is_empty()
  dig.walk_to(at(3, 3))
  _ = dig.scrape()
  review = Review.of(dig, [])
  expect review.lost_contacts.first_where(lost => lost.link == over(ash, clay))?.squares.size == 9
  expect review.lost_finds.map(lost => (lost.find, lost.deposit, lost.place.square))
    == [(die, ash, at(3, 3))]
}

test "the review agrees with someone who watched every stroke" (
  number: SiteNumber,
  actions: Actions,
) {
  set_time_limit(180s)
  var dig = Dig.new(history.invent(number))
  var ground = copy dig.site.columns
  var left_the_ground = List<Find>()
  var came_apart = Map<Link, Set<Square>>()
  for action in actions {
    samples.act(edit dig, action)
    for square in all_squares {
      edit column = ground[square.index()]
      while column.size > dig.level(square) + 1 {
        spit = column.pop() else panic("it isn't empty")
        if spit.find is some(find) { left_the_ground.push(find) }
        link = over(spit.deposit, column[column.size - 1].deposit)
        came_apart.get_or_insert(link, Set()).add(square)
      }
    }
  }

  for column in ground {
    for level in 1..column.size {
      _ = came_apart.swap_remove(over(column[level].deposit, column[level - 1].deposit))
    }
  }

  recorded = dig.diagram.order()
  came_apart.retain(
    (link, _) => link.upper != link.lower and not recorded.is_later(link.upper, link.lower)
  )
  reported = Review.of(dig, []).lost_contacts
  expect Map.of(reported, lost => (lost.link, Set.of(lost.squares))) == came_apart
  expect reported.size == came_apart.size

  // Each find that left the ground is in her bag or reported lost, and not both.
  kept = dig.bag.filter(found => found.place.level >= ground[found.place.square.index()].size)
  accounted = (kept + Review.of(dig, []).lost_finds).map(found => "{found.find}")
  expect accounted.sorted() == left_the_ground.map(find => "{find}").sorted()
}

test "a careful excavation loses nothing and misses nothing" (number: SiteNumber) {
  set_time_limit(180s)
  var dig = Dig.new(history.invent(number))
  for square in all_squares {
    dig.walk_to(square)
    while dig.level(square) > 0 {
      upper = dig.top(square)
      if dig.scrape() is :struck(_) { _ = dig.bag_find() }
      link = over(upper, dig.top(square))
      if link.upper != link.lower and not dig.diagram.records.has(link) { dig.diagram.record(link) }
    }
  }

  review = Review.of(dig, [])
  expect review.marks.all(mark => mark.verdict is :right) and review.missed.is_empty()
  expect review.lost_contacts.is_empty() and review.lost_finds.is_empty()
}
