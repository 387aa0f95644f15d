// Sites that tests can reason about by hand, things for a student to do, and a check of what she
// lost by doing them.
import ./app { App }
import ./chart { Line }
import ./dig { Dig, Place }
import ./history
import ./material { Material }
import ./order { DepositId, Link }
import ./site { Deposit, Find, Site }
import ./square { Square, all_squares }

pub const gravel: DepositId = 0
pub const clay: DepositId = 1
pub const brick: DepositId = 2
pub const ash: DepositId = 3
pub const soil: DepositId = 4

pub const shilling: Find = :coin(:shilling, 1605)
pub const die: Find = :die(:bone, false)

pub fn at(x: Int, y: Int) -> Square { Square.at(x, y) else panic("outside the trench") }

pub fn over(upper: DepositId, lower: DepositId) -> Link { Link { upper, lower } }

// A clay floor in the west (x < 11) meets a brick floor in the east without overlapping it. A
// square of ash lies on the clay, from (2, 2) to (4, 4), and soil covers everything. The shilling
// is in the clay at (10, 7), and the die is in the ash at (3, 3).
pub fn small_site() -> Site {
  var site = Site.new(Deposit { material: :river_gravel, laid: 1600 })
  site.begin(Deposit { material: :beaten_clay, laid: 1610 })
  for square in all_squares {
    if square.x < 11 {
      site.heap(square, if square == at(10, 7) { shilling } else { none })
    }
  }

  site.begin(Deposit { material: :red_brick, laid: 1620 })
  for square in all_squares {
    if square.x >= 11 { site.heap(square) }
  }

  site.begin(Deposit { material: :wood_ash, laid: 1630 })
  for square in all_squares {
    if 2 <= square.x <= 4 and 2 <= square.y <= 4 {
      site.heap(square, if square == at(3, 3) { die } else { none })
    }
  }

  site.begin(Deposit { material: :garden_soil, laid: 1640 })
  for square in all_squares { site.heap(square) }
  site
}

// The small site with its soil off.
pub fn opened() -> Dig {
  var dig = Dig.new(small_site())
  _ = dig.strip()
  dig
}

// A flagstone floor with a square of each of 14 later deposits on it.
pub fn crowded_site() -> Site {
  var site = Site.new(Deposit { material: :river_gravel, laid: 1600 })
  site.begin(Deposit { material: :flagstones, laid: 1601 })
  for square in all_squares { site.heap(square) }
  for i, material in Material.all[1..].filter(other => other is not :flagstones).first_items(14) {
    site.begin(Deposit { material, laid: site.latest_year() + 1 })
    site.heap(at(i, i))
  }

  site
}

// Site 2 has as many deposits as any site can.
pub const all_letters = "ABCDEFGHIJKLMNO".char_list()

// Site 2, dug down to the gravel so that every deposit has its letter, with every find bagged.
pub fn with_records(records: [Line]) -> App {
  var dig = Dig.new(history.invent(2))
  for square in all_squares {
    dig.walk_to(square)
    while dig.scrape() is not :at_bottom { _ = dig.bag_find() }
  }

  var state = App.of(2, dig)
  for record in records {
    state.pick(:record, state.dig.seen.deposit(record.upper), record.lower)
  }

  expect state.dig.diagram.records.size == records.size
  state
}

// Each letter of each word lies over all those of the next.
pub fn tiers(text: Str) -> List<Line> {
  rows = text.words().map(word => word.char_list())
  var lines = List<Line>()
  for i in 1..rows.size {
    for upper in rows[i - 1] { lines.append(rows[i].map(lower => Line { upper, lower })) }
  }

  lines
}

// What a student might type in one go as she digs.
pub const digging_keys = [
  "x", "xy", " ", "fb", "e", "hhh", "jj", "kk", "lll", "rab", "rcd", "rdc", "reb", "uab", "d",
  "?\r",
]

pub type Action = scrape(Square) | strip(Square) | bag | trample | record(u8, u8) | erase(u8)
pub type Actions = List<Action> where it.size <= 40

pub fn act(edit dig: Dig, action: Action) {
  match action {
    :scrape(square) => {
      dig.walk_to(square)
      _ = dig.scrape()
    }
    :strip(square) => {
      dig.walk_to(square)
      _ = dig.strip()
    }
    :bag | :trample => {
      dig.walk_to(dig.nearest_find() else dig.position)
      if action is :bag { _ = dig.bag_find() } else { _ = dig.scrape() }
    }
    :record(upper, lower) => {
      seen = dig.seen.deposits
      link = over(seen[upper % seen.size], seen[lower % seen.size])
      dig.diagram.record(link) catch _ {}  // A refusal leaves the diagram as it was.
    }
    :erase(choice) => {
      records = dig.diagram.records
      if not records.is_empty() { _ = dig.diagram.erase(records[choice % records.size]) }
    }
  }
}

// Walks a step at a time, since an App has no command that goes straight to a square.
pub fn walk_to(edit state: App, goal: Square) {
  while state.dig.position.x != goal.x {
    state.walk(if state.dig.position.x < goal.x { :east } else { :west })
  }

  while state.dig.position.y != goal.y {
    state.walk(if state.dig.position.y < goal.y { :south } else { :north })
  }
}

// Strips the deposit underfoot, even if her trowel has stopped or her diagram is against it.
pub fn force_strip(edit state: App) {
  state.lift_trowel()
  state.stroke(:strip_anyway)
}

// Where she has dug away a find since `before` that was then neither uncovered nor in her bag.
pub fn covered_finds_lost(before: Dig, after: Dig) -> List<Place> {
  var lost = List<Place>()
  for square in all_squares {
    for level in after.level(square) + 1..=before.level(square) {
      if before.site.column(square)[level].find is none { continue }
      place = Place { square, level }
      was_uncovered = level == before.level(square) and before.showing_find(square) is not none
      if not was_uncovered and not before.is_bagged(place) { lost.push(place) }
    }
  }

  lost
}
