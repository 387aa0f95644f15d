// Following the edge of a deposit, to see whether it laps over its neighbor or runs beneath it.
import ./dig { Dig, survives_in }
import ./order { DepositId, Link }
import ./site { contact_below }
import ./square { Direction, Square, all_squares }

// One side of a square, with a different deposit showing across it.
pub data Edge { square: Square, side: Direction }

// Two deposits may have an order even where their edge is `unclear`, since a third may be between
// them.
pub type Lie = laps_over | runs_under | unclear

pub data Reading { here: DepositId, across: DepositId, lie: Lie }

// A length of edge that reads the same all along. She ends up at the last of its edges.
pub data Stretch { edges: List<Edge>, reading: Reading } where not edges.is_empty()

// A square of the deposit underfoot, at whose edge `upper` can be seen to lie on it.
pub data Overlap { square: Square, upper: DepositId }

pub fn Stretch.end(self) -> Edge { @edges[@edges.size - 1] }

// Whether the order that a reading gives, if any, is a real contact.
spec fn is_true(dig: Dig, reading: Reading) -> Bool {
  match reading.lie {
    :laps_over => still_touch(dig, Link { upper: reading.here, lower: reading.across })
    :runs_under => still_touch(dig, Link { upper: reading.across, lower: reading.here })
    :unclear => true
  }
}

spec fn still_touch(dig: Dig, link: Link) -> Bool {
  link.upper > link.lower and any square: Square { survives_in(dig, link, square) }
}

// Whether a reading names the deposits on the two sides of this edge, and gives an order just when
// one rests directly on the other in its own square.
spec fn is_reading_of(dig: Dig, edge: Edge, reading: Reading) -> Bool {
  beyond = edge.square.next(edge.side) else return false
  (here, across) = (dig.top(edge.square), dig.top(beyond))
  reading.here == here
    and reading.across == across
    and (reading.lie is :laps_over)
      == survives_in(dig, Link { upper: here, lower: across }, edge.square)
    and (reading.lie is :runs_under)
      == survives_in(dig, Link { upper: across, lower: here }, beyond)
}

// Whether an edge of that square, if she followed it, would show the deposit underfoot running
// beneath the upper one.
pub spec fn is_overlap(dig: Dig, overlap: Overlap) -> Bool {
  here = dig.top(dig.position)
  any side: Direction {
    is_reading_of(
      dig,
      Edge { square: overlap.square, side },
      Reading { here, across: overlap.upper, lie: :runs_under },
    )
  }
}

spec fn meets_nothing(dig: Dig, deposit: DepositId) -> Bool {
  every edge: Edge {
    if dig.top(edge.square) == deposit and edge.square.next(edge.side) is some(beyond) {
      dig.top(beyond) == deposit
    }
  }
}

// Follows the edge of the deposit underfoot clockwise, for as long as it reads the same. It goes on
// from `previous` if there's one, and otherwise starts at the nearest edge. Returns none if the
// deposit fills the trench.
pub fn follow(dig: Dig, previous: Edge?) -> Stretch? {
  claim if result is some(stretch) { is_true(dig, stretch.reading) }
  claim if result is some(stretch) {
    every edge in stretch.edges { is_reading_of(dig, edge, stretch.reading) }
  }

  // She's refused only if the deposit underfoot meets no other.
  claim if result is none { meets_nothing(dig, dig.top(dig.position)) }

  ahead = if previous is some(last) {
    lap = outline(dig, last)
    lap[1..] + [last]
  } else {
    outline(dig, try nearest_edge(dig))
  }

  reading = read_edge(dig, ahead[0])
  length = ahead.find_where(edge => read_edge(dig, edge) != reading) else ahead.size
  Stretch { edges: ahead[..length], reading }
}

// All that would show on the deposit underfoot, if she followed every edge of every patch of it.
pub fn overlaps(dig: Dig) -> List<Overlap> {
  claim every overlap: Overlap { result.has(overlap) == is_overlap(dig, overlap) }

  all_edges(dig).filter_map(edge => {
    reading = read_edge(dig, edge)
    if reading.lie is not :runs_under { return none }
    Overlap { square: edge.square, upper: reading.across }
  })
}

// The trowel's tip lifts the lip of each deposit, and so reaches only what's directly beneath it.
fn read_edge(dig: Dig, edge: Edge) -> Reading {
  claim is_true(dig, result)
  claim is_reading_of(dig, edge, result)

  beyond = edge.square.next(edge.side) else panic("an edge has a square on both sides")
  (here, across) = (dig.top(edge.square), dig.top(beyond))
  lie: Lie = if underside(dig, edge.square) == Link { upper: here, lower: across } {
    :laps_over
  } else if underside(dig, beyond) == Link { upper: across, lower: here } {
    :runs_under
  } else {
    :unclear
  }

  Reading { here, across, lie }
}

// The contact at the bottom of the deposit that's showing in a square.
fn underside(dig: Dig, square: Square) -> Link? {
  claim every link: Link {
    (result == link) == (link.upper == dig.top(square) and survives_in(dig, link, square))
  }

  for level in reverse 0..dig.level(square) + 1 {
    if contact_below(dig.site.column(square), level) is some(link) { return link }
  }

  none
}

fn nearest_edge(dig: Dig) -> Edge? {
  claim if result is none { meets_nothing(dig, dig.top(dig.position)) }

  all_edges(dig).min_by(edge => edge.square.distance_to(dig.position))
}

// Each edge of each patch of the deposit underfoot.
fn all_edges(dig: Dig) -> List<Edge> {
  claim every edge: Edge {
    result.has(edge) == (dig.top(edge.square) == dig.top(dig.position) and has_neighbor(dig, edge))
  }

  proof square.every_square_is_listed()
  patch = all_squares.filter(square => dig.top(square) == dig.top(dig.position))
  sides = patch.flat_map(square => Direction.all.map(side => Edge { square, side }))
  prove every edge: Edge {
    if dig.top(edge.square) == dig.top(dig.position) { sides.has(edge) }
  } by {
    prove all_squares[edge.square.index()] == edge.square
    prove patch.has(edge.square)
    prove Direction.all.has(edge.side)
    prove Direction.all.map(side => Edge { square: edge.square, side }).has(edge)
  }

  sides.filter(edge => has_neighbor(dig, edge))
}

fn has_neighbor(dig: Dig, edge: Edge) -> Bool {
  edge.square.next(edge.side) is some(beyond) and dig.top(beyond) != dig.top(edge.square)
}

// One lap of the outline that `start` is on, less the parts where that's the side of the trench.
fn outline(dig: Dig, start: Edge) -> List<Edge> {
  require has_neighbor(dig, start)

  var lap = List<Edge>(), edge = start
  loop {
    if has_neighbor(dig, edge) { lap.push(edge) }
    edge = step_clockwise(dig, edge)
    if edge == start { return lap }
  }
}

fn step_clockwise(dig: Dig, edge: Edge) -> Edge {
  forward = edge.side.clockwise()
  ahead = next_inside(dig, edge.square, forward) else return Edge { ..edge, side: forward }
  around = next_inside(dig, ahead, edge.side) else return Edge { ..edge, square: ahead }
  Edge { square: around, side: edge.side.counterclockwise() }
}

// The next square that way, if it shows the same deposit.
fn next_inside(dig: Dig, square: Square, direction: Direction) -> Square? {
  next = try square.next(direction)
  if dig.top(next) == dig.top(square) { next } else { none }
}
