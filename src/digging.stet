// Whether she dug in sequence, taking off the latest deposit first.
import ./dig { Dig }
import ./edge { Overlap, is_overlap }
import ./marking
import ./order { DepositId, Link }
import ./square { Square, all_squares }

pub type Timing =
  | too_soon(List<Overlap>)
  // The deposit was still buried in these squares, but no edge could show that.
  | not_marked(List<Square>)
  | in_turn

// The lowest rank is the worst.
table rank(timing: Timing) -> Int {
  :too_soon(_)   => 0
  :not_marked(_) => 1
  :in_turn       => 2
}

// `before` is her dig as it stood just before the strip.
pub data Strip { before: Frozen<Dig>, deposit: DepositId, timing: Timing }

pub fn Strip.of(before: Frozen<Dig>) -> Strip {
  Strip { before, deposit: before.top(before.position), timing: judge(before.value) }
}

// She often goes back to a deposit after bagging a find, so a run of strips of one deposit makes
// one entry. That's the first of them with the worst verdict.
pub fn entries(strips: [Strip]) -> List<Strip> {
  claim every entry in result { strips.has(entry) }

  // No verdict is hidden behind a better one.
  claim every strip in strips {
    any entry in result {
      entry.deposit == strip.deposit and rank(entry.timing) <= rank(strip.timing)
    }
  }

  strips
    .chunks_by(strip => strip.deposit)
    .map(run => run.min_by(strip => rank(strip.timing)) else panic("no run is empty"))
}

pub fn stripped_too_soon(strips: [Strip]) -> Set<DepositId> {
  claim every deposit: DepositId {
    result.has(deposit)
      == any strip in strips { strip.deposit == deposit and strip.timing is :too_soon(_) }
  }

  Set.of(strips.filter(strip => strip.timing is :too_soon(_)).map(strip => strip.deposit))
}

// Whether some of the deposit underfoot is in this square, beneath another.
spec fn is_buried_in(dig: Dig, square: Square) -> Bool {
  deposit = dig.top(dig.position)
  dig.top(square) != deposit
    and any level in 0..dig.level(square) { dig.site.column(square)[level].deposit == deposit }
}

// Whether an edge could warn her against stripping the deposit underfoot.
pub spec fn could_be_warned(dig: Dig) -> Bool {
  any overlap: Overlap { is_overlap(dig, overlap) }
}

// Whether this is the verdict that the ground calls for, with just the squares that it calls for.
pub spec fn is_verdict_on(dig: Dig, timing: Timing) -> Bool {
  match timing {
    :too_soon(overlaps) => could_be_warned(dig)
      and every overlap: Overlap { overlaps.has(overlap) == is_overlap(dig, overlap) }
    :not_marked(buried) => not could_be_warned(dig)
      and not buried.is_empty()
      and every square: Square { buried.has(square) == is_buried_in(dig, square) }
    :in_turn => not could_be_warned(dig) and every square: Square { not is_buried_in(dig, square) }
  }
}

// The verdict on stripping the deposit underfoot now. It goes by the ground alone.
fn judge(dig: Dig) -> Timing {
  claim is_verdict_on(dig, result)

  proof square.every_square_is_listed()
  overlaps = edge.overlaps(dig)
  if not overlaps.is_empty() {
    prove is_overlap(dig, overlaps[0])
    return :too_soon(overlaps)
  }

  deposit = dig.top(dig.position)
  buried = all_squares.filter(square => {
    dig.top(square) != deposit
      and dig.site.column(square)[..dig.level(square)].any(spit => spit.deposit == deposit)
  })

  if buried.is_empty() { :in_turn } else { :not_marked(buried) }
}

// She's never faulted for taking off the latest deposit that's left.
pub proof fn the_latest_is_in_turn(dig: Dig, timing: Timing) {
  require is_verdict_on(dig, timing)
  require every square: Square { dig.top(square) <= dig.top(dig.position) }

  claim timing is :in_turn

  prove every overlap: Overlap { not is_overlap(dig, overlap) }
}

// Whatever she's told still lay on a deposit is later in every history that could have left this
// ground.
pub proof fn an_overlap_is_revealed(dig: Dig, overlap: Overlap) {
  require is_overlap(dig, overlap)

  claim marking.is_revealed(dig.site, Link { upper: overlap.upper, lower: dig.top(dig.position) })
}
