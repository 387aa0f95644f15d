// Checks that the screen gives away nothing that's still buried. A student digs a site, and then
// types the same keys at its twin, which shares only what she uncovered. The two have to look the
// same after every move, in their colors too.
import random { Rng }
import extra/term_ui as ui
import ./app { App }
import ./dig { Dig, Place }
import ./history { SiteNumber }
import ./keyboard { frame_after, screen_of, small_dig }
import ./material { Material }
import ./order { DepositId }
import ./samples { small_site }
import ./site { Deposit, Find, Site, Spit }
import ./square { Direction, Square, all_squares }

// Her dig, and the lowest level in each square whose deposit she may know of.
type Knowledge { state: App, lowest: List<Size> }

fn Knowledge.new(take state: App) -> Knowledge {
  lowest = all_squares.map(square => state.dig.level(square))
  Knowledge { state, lowest }
}

fn Knowledge.play(edit self, edit session: ui.Session, move: Str) {
  if move == "e" { @lift_edges() }
  _ = frame_after(edit session, edit @state, move)
  for square in all_squares { @learn(square, @state.dig.level(square)) }
}

fn Knowledge.learn(edit self, square: Square, level: Size) {
  @lowest[square.index()] = min(@lowest[square.index()], level)
}

// An edge of the deposit underfoot may show that one side lies directly on the other. If a side
// lies on anything else, that stays hidden.
fn Knowledge.lift_edges(edit self) {
  dig = copy @state.dig
  for square in all_squares {
    column = dig.site.column(square)
    top = dig.top(square)
    below = column[..dig.level(square)].find_last_where(spit => spit.deposit != top) else continue
    for neighbor in Direction.all.filter_map(side => square.next(side)) {
      across = dig.top(neighbor)
      if column[below].deposit == across and [top, across].has(dig.top(dig.position)) {
        @learn(square, below)
      }
    }
  }
}

const planted: Find = :coin(:crown, 1899)

// The spits that she knows of in a square, above the gravel. Any that her trowel hasn't touched
// loses its find, or gains one.
fn Knowledge.known_spits(self, square: Square) -> List<Spit> {
  dig = @state.dig
  var spits = List<Spit>()
  for level, spit in dig.site.column(square) {
    if level < max(@lowest[square.index()], 1) { continue }
    place = Place { square, level }
    is_showing = level == dig.level(square) and dig.showing_find(square) is not none
    is_touched = dig.is_gone(place) or dig.is_bagged(place) or is_showing
    swapped = if spit.find is none { some(planted) } else { none }
    spits.push(if is_touched { spit } else { Spit { ..spit, find: swapped } })
  }

  spits
}

// Any order, from the earliest on, in which these columns could have been laid down.
fn possible_history(columns: [List<Spit>], edit rng: Rng) -> List<DepositId> {
  var waiting = Set.of(columns.flat_map(column => column.map(spit => spit.deposit))).keys()
  var stacked = Set<(DepositId, DepositId)>(), sequence = List<DepositId>()
  for column in columns {
    for level in 1..column.size {
      stacked.add((column[level].deposit, column[level - 1].deposit))
    }
  }

  loop {
    ready = waiting.filter(
      upper => waiting.all(lower => lower == upper or not stacked.has((upper, lower)))
    )
    next = rng.choice(ready) else return sequence
    sequence.push(next)
    waiting.retain(deposit => deposit != next)
  }
}

// The twin has other years, another order of events, and none of the deposits that she hasn't
// seen. Below what she knows, it may have more of the same deposit, and then has a strange one.
fn Knowledge.twin(self, edit rng: Rng) -> Site {
  real = @state.dig.site.deposits
  columns = all_squares.map(square => @known_spits(square))
  strange = Material.all.first_where(material => real.all(deposit => deposit.material != material))
    else panic("no site uses every material")

  var twin = Site.new(Deposit { ..real[0], laid: 1900 })
  twin.begin(Deposit { material: strange, laid: 1901 })
  for square in all_squares {
    if @lowest[square.index()] > 0 { twin.heap(square, planted) }
  }

  for deposit in possible_history(columns, edit rng) {
    twin.begin(Deposit { ..real[deposit], laid: twin.latest_year() + 1 })
    for i, square in all_squares {
      is_thicker = @lowest[i] > 0 and columns[i][0].deposit == deposit and rng.chance(0.5)
      if is_thicker { twin.heap(square) }
      for spit in columns[i] {
        if spit.deposit == deposit { twin.heap(square, spit.find) }
      }
    }
  }

  twin
}

// This is wide enough to have the notebook beside the trench.
const screen_size = (130, 30)

// Returns the state that the moves end in.
fn expect_no_leak(number: SiteNumber, moves: [Text], edit rng: Rng) -> App {
  var real = App.new(number), knowledge = Knowledge.new(real), session = ui.Session.new(screen_size)
  for move in moves { knowledge.play(edit session, move) }

  var twin = App.of(number, Dig.new(knowledge.twin(edit rng)))
  var real_session = ui.Session.new(screen_size), twin_session = ui.Session.new(screen_size)
  for move in moves {
    real_frame = frame_after(edit real_session, edit real, move)
    twin_frame = frame_after(edit twin_session, edit twin, move)
    expect real_frame.text() == twin_frame.text()
    expect real_frame.runs() == twin_frame.runs()
  }

  real
}

// No record names E, since an `e` that a closed prompt let through would follow an
// edge without `play` knowing.
fn random_move(edit rng: Rng) -> Text {
  (upper, lower) = (Char("abcdfg"[rng.below(6)]), Char("abcdfg"[rng.below(6)]))
  walk = "{Char("hjkl"[rng.below(4)])}".repeat(1 + rng.below(6))
  moves: List<Text> = [
    "x",
    "x",
    " ",
    " ",
    "e",
    "e",
    "f",
    "fb",
    "b",
    "dd",
    walk,
    walk,
    walk,
    "r{upper}{lower}",
    "r{upper}{lower}",
    "u{upper}{lower}",
  ]
  moves[rng.below(moves.size)]
}

test "a dig looks the same on any site that has what she uncovered" (
  number: SiteNumber,
  seed: u32,
) {
  set_time_limit(180s)
  var rng = random.new(seed), moves: List<Text> = ["", "x"]
  for _ in 0..rng.below(30) {
    move = random_move(edit rng)
    moves.push(move)

    // If she isn't asked whether to strip, neither answer does anything.
    if move == "x" {
      moves.push(if rng.chance(0.8) { "y" } else { "n" })
    }
  }

  moves.append(["d", "v", "n?"])
  _ = expect_no_leak(number, moves, edit rng)
}

test "a test pit gives away nothing beside it or below it" {
  set_time_limit(180s)
  strokes = each(0..12)
  var rng = random.new(u32(strokes))
  var moves: List<Text> = [each("hhhhh", "lllll")]
  for _ in 0..strokes { moves.append([" ", "b"]) }

  // She follows the pit's edge from inside it, and then from its rim.
  moves.append(["e", "e", "k", "e", "e", "f", "d"])
  _ = expect_no_leak(2, moves, edit rng)
}

test "an edge says nothing of how its two deposits lie elsewhere" {
  set_time_limit(180s)
  number = u32(each(1..=6))
  var rng = random.new(number), moves: List<Text> = ["x", each("hhhhh", "lllll")]
  for _ in 0..3 { moves.append(["x", "e", "e", "e", "e", "e"]) }
  _ = expect_no_leak(number, moves, edit rng)
}

test "the question before a strip gives away no verdict, and nothing that's buried" {
  set_time_limit(180s)
  (number, moves) =
    each((2, ["x", "rfcrcb", "x", "y"]), (8, ["x", "rbf", "x", "y"]), (29, ["x", "rhi", "x", "y"]))
  var rng = random.new(u32(number))
  state = expect_no_leak(u32(number), moves.map(move => Text(move)), edit rng)
  expect state.before_strips.size == 2
}

test "of two circles that a record would close, the real order doesn't choose the one to name" {
  set_time_limit(180s)
  var rng = random.new(u32(each(0..4)))
  state = expect_no_leak(u32(each(1..=3)), ["x", "rabracradraerbfrcfrdfref", "rfa"], edit rng)
  expect state.message.text.contains("as you have A over B over F.")
}

test "a tick doesn't say whether more of a deposit is buried" {
  set_time_limit(180s)

  // All that shows of the brick floor is stripped. The rest is buried, and the twin has none.
  var rng = random.new(2)
  dig = expect_no_leak(2, ["x", "x", "fb", "fb", "x", "d"], edit rng).dig
  brick = dig.seen.deposit('b') else panic("stripping the soil uncovers it")
  left = all_squares.count(square => {
    dig.site.column(square)[..dig.level(square)].any(spit => spit.deposit == brick)
  })

  expect dig.is_ticked(brick) and left == 67
}

// The small site's surface over a different past: the brick is older than the clay, the years are
// later, there's a pit beneath the floors and the finds are elsewhere.
fn lookalike_site() -> Site {
  var site = Site.new(Deposit { material: :river_gravel, laid: 1700 })
  site.begin(Deposit { material: :green_cess, laid: 1705 })
  site.heap(samples.at(15, 3), :coin(:crown, 1701))
  var year = 1705
  for material in [Material.red_brick, :beaten_clay, :wood_ash, :garden_soil] {
    year += 10
    site.begin(Deposit { material, laid: year })
    model = small_site()
    for square in all_squares {
      if model.column(square).any(spit => model.deposits[spit.deposit].material == material) {
        site.heap(square)
      }
    }
  }

  site
}

const desk_keys = [
  "h", "j", "k", "l", "e", "f", "b", "d", "rab", "rac", "rbc", "rcb", "rdb", "rbd", "rae", "ubc",
]

test "nothing that's still buried shows on the screen" (choices: List<u8>) {
  set_time_limit(180s)
  keys = "x" + choices.first_items(30).map(choice => desk_keys[choice % desk_keys.size]).join("")
  var one = small_dig(), other = App.of(1, Dig.new(lookalike_site()))
  expect screen_of(edit one, keys, (120, 30)) == screen_of(edit other, keys, (120, 30))
}
