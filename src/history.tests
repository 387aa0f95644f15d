import ./order { Order }

test "a site's number says all about it" {
  expect invent(7) == invent(7)
  expect invent(7) != invent(8)
}

test "every tavern has floors, pits, repairs and ash, under soil" (number: SiteNumber) {
  set_time_limit(180s)
  site = invent(number)
  for kind in [Kind.floor, :pit, :repair, :ash] {
    expect site.deposits.count(deposit => deposit.material.kind == kind) >= 2
  }

  expect Set.of(site.deposits.map(deposit => deposit.material)).size == site.deposits.size
  for column in site.columns {
    expect column[0] == site.columns[0][0] and column[0].deposit == 0 and column[0].find is none
    expect column.last()?.deposit == site.deposits.size - 1
  }
}

test "no coin is newer than its deposit, or than any above it" (number: SiteNumber) {
  set_time_limit(180s)
  site = invent(number)
  for column in site.columns {
    for level, spit in column {
      if spit.find is some(:coin(_, minted)) {
        expect column[level..].all(above => minted <= site.deposits[above.deposit].laid)
      }
    }
  }
}

test "a site has coins, dice, and orders that the ground can't reveal" {
  site = invent(u32(each(1..=8)))
  finds = site.columns.flat_map(column => column.filter_map(spit => spit.find))
  expect finds.any(find => find is :coin(_, _)) and finds.any(find => find is :die(_, _))

  // These are the first floors of the two rooms.
  revealed = Order.of(site.contacts())
  expect not revealed.is_later(4, 3) and not revealed.is_later(3, 4)
}

test "a site has a die, even where chance would give it only coins" {
  site = invent(each(72, 563, 2073))
  expect site.columns.any(column => column.any(spit => spit.find is some(:die(_, _))))
}

test "some deposits are hidden beneath the floors when the soil comes off" {
  site = invent(u32(each(1..=8)))
  soil = site.deposits.size - 1
  showing = Set.of(
    site.columns.filter_map(column => column.last_where(spit => spit.deposit != soil)?.deposit)
  )
  expect showing.size < soil
}
