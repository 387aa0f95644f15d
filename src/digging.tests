import ./history { SiteNumber }
import ./samples { Actions, ash, at, opened, small_site, soil }

fn judged_at(dig: Dig, square: Square) -> Timing {
  var moved = copy dig
  moved.walk_to(square)
  judge(moved)
}

fn scrape_at(edit dig: Dig, square: Square) {
  dig.walk_to(square)
  _ = dig.scrape()
}

test "a deposit is in turn if nothing lies on it, even where a later one meets it" {
  expect judge(Dig.new(small_site())) == :in_turn
  expect judged_at(opened(), each(at(3, 3), at(11, 7))) == :in_turn
}

test "it's too soon to strip the clay while the ash lies on it" {
  :too_soon(overlaps) = judged_at(opened(), at(10, 13)) else panic("the ash is on the clay")
  expect overlaps.size == 12 and overlaps.all(overlap => overlap.upper == ash)
}

test "the edge of another patch counts too" {
  var dig = Dig.new(small_site())

  // This patch of ash is walled off from the soil by the clay, and the one at (4, 4) isn't.
  for square in [at(1, 2), at(2, 1), at(2, 2), at(2, 3), at(2, 3), at(3, 2), at(3, 2)] {
    scrape_at(edit dig, square)
  }

  expect judged_at(dig, at(2, 2)) is :not_marked(_)
  scrape_at(edit dig, at(4, 4))
  :too_soon(overlaps) = judged_at(dig, at(2, 2)) else panic("the soil is on the ash")
  expect Set.of(overlaps) == Set.of([Overlap { square: at(4, 4), upper: soil }])
}

test "a square that was left at a find counts, until it's taken off" {
  var dig = opened()
  dig.walk_to(at(3, 3))
  _ = dig.strip()
  expect judged_at(dig, at(0, 0)) is :too_soon(overlaps) and overlaps.size == 4
  _ = dig.bag_find()
  expect judged_at(dig, at(0, 0)) is :too_soon(_)
  _ = dig.strip()
  expect judged_at(dig, at(0, 0)) == :in_turn
}

// Starts from every square in the trench, and notes each edge that shows something on `deposit`.
fn seen_by_following(dig: Dig, deposit: Size) -> Set<Overlap> {
  var walker = copy dig, seen = Set<Overlap>(), followed = Set<edge.Edge>()
  for start in all_squares {
    walker.walk_to(start)
    var previous: edge.Edge? = none
    while edge.follow(walker, previous) is some(stretch) {
      edge.Reading { here, across, lie } = stretch.reading
      for one in stretch.edges {
        beyond = one.square.next(one.side) else panic("an edge has a square on both sides")
        if here == deposit and lie is :runs_under {
          seen.add(Overlap { square: one.square, upper: across })
        }

        if across == deposit and lie is :laps_over {
          seen.add(Overlap { square: beyond, upper: here })
        }
      }

      // She may have joined this stretch partway along last time, so it's noted before she stops.
      if followed.has(stretch.end()) { break }
      followed.add(stretch.end())
      previous = stretch.end()
    }
  }

  seen
}

test "a verdict agrees with someone who followed every edge, and then dug every square" (
  number: SiteNumber,
  actions: Actions,
  start: Square,
) {
  set_time_limit(180s)
  var dig = Dig.new(history.invent(number))
  if each(true, false) { _ = dig.strip() }
  for action in actions { samples.act(edit dig, action) }
  dig.walk_to(start)
  deposit = dig.top(start)
  warnings = seen_by_following(dig, deposit)
  var prober = copy dig, buried = Set<Square>()
  for square in all_squares.filter(square => dig.top(square) != deposit) {
    prober.walk_to(square)
    while prober.scrape() is not :at_bottom {
      if prober.top(square) == deposit { buried.add(square) }
    }
  }

  match judge(dig) {
    :too_soon(overlaps) => expect not warnings.is_empty() and Set.of(overlaps) == warnings
    :not_marked(squares) =>
      expect warnings.is_empty() and not buried.is_empty() and Set.of(squares) == buried
    :in_turn => expect warnings.is_empty() and buried.is_empty()
  }
}

test "a run of strips is one entry, the first with the worst verdict" (choices: List<(Bool, u8)>) {
  before = Frozen.of(Dig.new(small_site()))

  // The square tells apart two strips that are otherwise alike.
  strips = List.filled_by(choices.size, i => {
    (is_ash, choice) = choices[i]
    square = all_squares[i % all_squares.size]
    timings: List<Timing> = [
      :in_turn,
      :not_marked([square]),
      :too_soon([Overlap { square, upper: soil }]),
    ]
    Strip { before, deposit: if is_ash { ash } else { samples.clay }, timing: timings[choice % 3] }
  })

  var expected = List<Strip>()
  for i, strip in strips {
    if i == 0 or strips[i - 1].deposit != strip.deposit { expected.push(strip) }
    edit entry = expected[expected.size - 1]
    if (entry.timing, strip.timing) is (:in_turn, _) | (:not_marked(_), :too_soon(_)) {
      entry = strip
    }
  }

  expect entries(strips).map(one => (one.deposit, one.timing))
    == expected.map(one => (one.deposit, one.timing))
}
