import ./history { SiteNumber }
import ./samples { ash, brick, clay, gravel, over, small_site, soil }

fn verdict(record: Link) -> Verdict { mark(small_site(), [record])[0].verdict }

test "a record is judged by the ground, directly or through a chain" {
  expect verdict(over(ash, clay)) == :right and verdict(over(clay, ash)) == :wrong
  expect verdict(over(ash, gravel)) == :right and verdict(over(gravel, soil)) == :wrong
}

test "the brick really is later than the clay, but nothing shows it" {
  expect verdict(over(brick, clay)) == :not_marked and verdict(over(clay, brick)) == :not_marked
}

test "only the records on a circle clash, and the ground's contacts can close it" {
  // The ash lies on the clay, so the brick can't be both over the one and under the other.
  records = [over(clay, brick), over(soil, gravel), over(brick, ash)]
  expect mark(small_site(), records).map(one => one.verdict) == [:clashing, :right, :clashing]
  expect mark(small_site(), records[..2]).map(one => one.verdict) == [:not_marked, :right]
}

test "a pit's side gives no order" {
  site = history.invent(1625)
  materials = site.deposits.map(deposit => deposit.material)
  pit = DepositId(materials.find(:green_cess) else panic("the site has a cess pit"))
  thatch = DepositId(materials.find(:burnt_thatch) else panic("the site has burnt thatch"))
  expect pit > thatch and mark(site, [over(pit, thatch)])[0].verdict == :not_marked
}

test "only the direct links that her records don't imply are missed" {
  expect missed(small_site(), []).size == 5
  expect missed(small_site(), [
    over(soil, ash),
    over(ash, clay),
    over(clay, gravel),
    over(soil, brick),
  ]) == [over(brick, gravel)]
}

test "each verdict is what a look down every column would give" (number: SiteNumber) {
  set_time_limit(180s)
  site = history.invent(number)
  count = site.deposits.size
  var is_over = List.filled(count, List.filled(count, false))
  for column in site.columns {
    for level, upper in column {
      for lower in column[..level] {
        if upper.deposit != lower.deposit { is_over[upper.deposit][lower.deposit] = true }
      }
    }
  }

  var pairs = List<Link>()
  for middle in 0..count {
    for upper in 0..count {
      pairs.push(over(middle, upper))
      for lower in 0..count {
        if is_over[upper][middle] and is_over[middle][lower] { is_over[upper][lower] = true }
      }
    }
  }

  for one in mark(site, pairs) {
    expect (one.verdict == :right) == is_over[one.record.upper][one.record.lower]
    expect (one.verdict == :wrong) == is_over[one.record.lower][one.record.upper]
  }

  // Recording what was missed completes the diagram, and no line of it could be spared.
  lines = missed(site, [])
  complete = Order.of(lines)
  expect pairs.all(
    pair => complete.is_later(pair.upper, pair.lower) == is_over[pair.upper][pair.lower]
  )
  for line in lines {
    expect missed(site, lines.filter(other => other != line)) == [line]
  }
}
