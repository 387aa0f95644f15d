// Whether she dug in sequence, taking off the latest deposit first.
import ./dig { Dig }
import ./edge { Overlap }
import ./square { Square, all_squares }

pub type Timing =
  | too_soon(List<Overlap>)
  // The deposit was still buried in these squares, but no edge could show that.
  | not_marked(List<Square>)
  | in_turn

// The verdict on stripping the deposit underfoot now. It goes by the ground alone.
fn judge(dig: Dig) -> Timing {
  overlaps = edge.overlaps(dig)
  if not overlaps.is_empty() { return :too_soon(overlaps) }

  deposit = dig.top(dig.position)
  buried = all_squares.filter(square => {
    dig.top(square) != deposit
      and dig.site.column(square)[..dig.level(square)].any(spit => spit.deposit == deposit)
  })

  if buried.is_empty() { :in_turn } else { :not_marked(buried) }
}
