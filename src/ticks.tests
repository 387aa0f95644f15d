// The ✓ that a deposit has in the list once no square shows it.
import random
import ./app { App }
import ./dig { Dig }
import ./history { SiteNumber }
import ./keyboard { escape, screen_of, scrolled_page, small_dig, type_keys }
import ./reader { notebook_title }
import ./samples { digging_keys }
import ./square { Square, all_squares }

// The letters of the deposits whose rows begin with `marker`, wherever the list is on the page.
fn letters_marked(state: App, page: Str, marker: Str) -> Text {
  state.dig.seen.deposits
    .filter(deposit => {
      material = state.dig.material(deposit)
      page.contains("{marker} {state.letter(deposit)} {material.texture} {material.title}")
    })
    .map(deposit => "{state.letter(deposit)}")
    .join("")
}

// The letters that have a tick and the one that has the @, after these keys on the smallest screen.
fn markers_after(edit state: App, keys: Str) -> (Text, Text) {
  screen = screen_of(edit state, keys)
  ticked = letters_marked(state, screen, "✓")
  expect screen.count("✓") == ticked.size
  (ticked, letters_marked(state, screen, "@"))
}

// The first rows of the list that's beside the trench or a narrow diagram.
fn list_rows(screen: Str, count: Size) -> List<Text> {
  screen.lines()[2..2 + count].map(row => {
    Text(row.split_text("│ ").last() else panic("a split has a last part"))
  })
}

test "a square left at a find holds the tick back, bagged or not" {
  var state = App.new(2)
  expect markers_after(edit state, "") == ("", "A")
  expect markers_after(edit state, "x") == ("", "B")
  expect markers_after(edit state, "fb") == ("", "A")
  expect markers_after(edit state, "h").0 == ""
  expect markers_after(edit state, "lx") == ("A", "F")
}

test "a scrape that takes the last of a deposit ticks it" {
  var state = App.new(2)
  expect markers_after(edit state, "xfb ") == ("A", "F")
  expect state.message.text
    == "You scrape through A (garden soil), and F (grey ash) comes up beneath it."
}

test "a ticked deposit keeps its row and its date, and can be named in a record" {
  var state = App.new(7)
  rows: List<Text> = ["✓ A '. garden soil          1721", "  B ;; orange ash", "@ C __ chalk floor"]
  expect list_rows(screen_of(edit state, "xfbfbx"), 3) == rows
  expect list_rows(screen_of(edit state, "rah"), 3) == rows
  expect state.message.text == "Recorded: A (garden soil) lies over H (flagstone floor)."
  notebook_page = screen_of(edit state, "d")
  expect notebook_page.contains(notebook_title) and list_rows(notebook_page, 3) == rows
}

test "a deposit is ticked even if she threw its finds out" {
  var state = App.new(7)
  screen = screen_of(edit state, "xfx")
  expect state.message.text.ends_with("You throw out 2 unbagged finds!")
  expect list_rows(screen, 1) == ["✓ A '. garden soil"]
}

test "each deposit's tick waits for its own last square" {
  var state = App.new(8)
  expect markers_after(edit state, "xx").0 == ""
  expect markers_after(edit state, "fbfbx").0 == "F"
  expect screen_of(edit state, "").contains("✓ F ^^ bottle pit           1695")
}

test "the list has its ticks under a wide diagram too" {
  var state = App.new(2)
  keys = "bcdefghijklm".char_list().map(lower => "ra{lower}").join("")
  page = scrolled_page(edit state, "xfbx{keys}d", 19)
  expect page.contains("│✓ A '. garden soil") and page.count("✓") == 1
  expect page.contains("│@ F :: grey ash")
}

fn first_above_gravel(dig: Dig) -> Square? {
  all_squares.first_where(square => dig.material(dig.top(square)).kind is not :natural)
}

test "with the whole site stripped, all but the gravel is ticked" {
  var state = App.new(2)
  while first_above_gravel(state.dig) is some(square) {
    samples.walk_to(edit state, square)
    samples.force_strip(edit state)
  }

  expect markers_after(edit state, "") == ("ABCDEFGIJKLMNO", "H")
}

test "a deposit that no longer shows is ticked until she uncovers more of it" {
  // She strips the clay (B), and leaves what's under the ash (D).
  var state = small_dig()
  expect markers_after(edit state, "xhxfx") == ("AB", "E")
  expect markers_after(edit state, "hhhhhhkkk") == ("AB", "D")
  expect markers_after(edit state, " h") == ("A", "D")
  expect markers_after(edit state, "l ") == ("AB", "E")
}

test "on either page, the list ticks just the deposits that don't show" (
  number: SiteNumber,
  seed: u32,
) {
  set_time_limit(180s)
  var state = App.new(number), rng = random.new(seed)
  for _ in 0..20 {
    keys = digging_keys[rng.below(digging_keys.size)]

    // Esc closes any question, or goes back to the trench.
    type_keys(edit state, "{keys}{escape}")
    (ticked, _) = markers_after(edit state, "")
    expect markers_after(edit state, "d").0 == ticked
    state.page = :trench
    showing = Set.of(all_squares.map(square => state.dig.top(square)))
    for deposit in state.dig.seen.deposits {
      expect ticked.contains("{state.letter(deposit)}") == not showing.has(deposit)
    }
  }
}
