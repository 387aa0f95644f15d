// Whether she dug in sequence, taking off the latest deposit first.
import ./dig { Dig }
import ./edge { Overlap }
import ./order { DepositId }
import ./square { Square, all_squares }

pub type Timing =
  | too_soon(List<Overlap>)
  // The deposit was still buried in these squares, but no edge could show that.
  | not_marked(List<Square>)
  | in_turn

// The lowest rank is the worst.
table rank(timing: Timing) -> Int {
  :too_soon(_)   => 0
  :not_marked(_) => 1
  :in_turn       => 2
}

// `before` is her dig as it stood just before the strip.
pub data Strip { before: Frozen<Dig>, deposit: DepositId, timing: Timing }

pub fn Strip.of(before: Frozen<Dig>) -> Strip {
  Strip { before, deposit: before.top(before.position), timing: judge(before.value) }
}

// She often goes back to a deposit after bagging a find, so a run of strips of one deposit makes
// one entry. That's the first of them with the worst verdict.
pub fn entries(strips: [Strip]) -> List<Strip> {
  strips
    .chunks_by(strip => strip.deposit)
    .map(run => run.min_by(strip => rank(strip.timing)) else panic("no run is empty"))
}

pub fn stripped_too_soon(strips: [Strip]) -> Set<DepositId> {
  Set.of(strips.filter(strip => strip.timing is :too_soon(_)).map(strip => strip.deposit))
}

// The verdict on stripping the deposit underfoot now. It goes by the ground alone.
fn judge(dig: Dig) -> Timing {
  overlaps = edge.overlaps(dig)
  if not overlaps.is_empty() { return :too_soon(overlaps) }

  deposit = dig.top(dig.position)
  buried = all_squares.filter(square => {
    dig.top(square) != deposit
      and dig.site.column(square)[..dig.level(square)].any(spit => spit.deposit == deposit)
  })

  if buried.is_empty() { :in_turn } else { :not_marked(buried) }
}
