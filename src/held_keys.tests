// A key that's held repeats faster than she can see what it uncovers.
import random
import ./app { App }
import ./dig { Dig }
import ./history { SiteNumber }
import ./keyboard { dig_after, frame_of, small_dig, turn, type_keys, unwrapped }
import ./samples { Actions, at, die, shilling, small_site }
import ./site { Deposit }
import ./square { all_squares }

// On site 18, the sixth Space uncovers a shilling.
const eight_spaces = " ".repeat(8)

test "a held Space stops at the find that it uncovers" {
  var state = App.new(18)
  screen = unwrapped(edit state, eight_spaces)
  expect screen.contains("You're on C (stone wall), by a shilling of Charles I, dated 1630.")
  expect screen.contains("Your trowel is on a shilling of Charles I, dated 1630. Bag it with b.")

  stopped = copy state
  expect unwrapped(edit state, "x{" ".repeat(20)}") == screen and state == stopped
  expect unwrapped(edit state, "vy").contains("You dug away 0 contacts and 0 finds")
  expect unwrapped(edit state, turn(:marks, :digging)).contains("You stripped nothing.")
}

const through_the_wall =
  "You scrape through C (stone wall), and D (river gravel) comes up beneath it. That's new."

test "once she has bagged the find, Space digs on" {
  state = dig_after(18, "{eight_spaces}b ")
  expect state.dig.bag.size == 1 and state.message.text == through_the_wall
}

test "after another key, Space throws the find out" {
  var state = dig_after(18, "{eight_spaces}f ")
  expect state.message.text
    == "{through_the_wall} Onto the spoil heap goes a shilling of Charles I, dated 1630."
  expect unwrapped(edit state, "vy").contains(" and 1 find unrecorded.")
}

test "a doubled x stops at the find that it uncovers" {
  var state = App.new(481)
  screen = unwrapped(edit state, "xx")
  expect screen.contains("You're on A (garden soil), by")
  expect screen.contains("Your trowel is on a shilling of Anne, dated 1702. Bag it with b.")
  type_keys(edit state, "bx")
  expect state.message.text == "You take 1 bucket of A (garden soil) away."
  expect unwrapped(edit state, "vy").contains(" and 0 finds unrecorded.")
}

test "a find in another square doesn't hold her up" {
  var state = App.new(7)
  expect unwrapped(edit state, "x").contains("You stop at 2 finds")
  expect unwrapped(edit state, "x").contains("You take 106 buckets of H (flagstone floor) away.")
}

// On the small site, she has taken off the soil and stands on the clay floor (B), over the
// shilling.
fn over_the_shilling() -> App {
  var state = small_dig()
  type_keys(edit state, "xh")
  state
}

const on_the_shilling = "Your trowel is on a shilling of James I, dated 1605. Bag it with b."

test "any other key lets her dig on, even one that has no job" {
  var state = over_the_shilling()

  // The escapes are Esc, Page Up, F5, Shift-Left and Ctrl-Y.
  other = each(
    "z",
    "X",
    "y",
    "\r",
    "\t",
    "\x1b",
    "\x1b[5~",
    "\x1b[15~",
    "\x1b[1;2D",
    "\x19",
    "hl",
    "dd",
    "??",
    "r ",
  )
  type_keys(edit state, each(" ", "x") + other)
  type_keys(edit state, each(" ", "x"))
  expect state.dig.level(state.dig.position) == 0
}

test "a paste, a change of focus or a key in a small window doesn't let her dig on" {
  var state = over_the_shilling()
  type_keys(edit state, " \x1b[200~f\x1b[201~\x1b[I")
  _ = frame_of(edit state, "f", (79, 22))
  expect unwrapped(edit state, " ").contains(on_the_shilling)
}

test "the y that confirms a strip doesn't let her dig on, and the next x doesn't ask" {
  var state = over_the_shilling()
  expect unwrapped(edit state, "rdbx").contains("Strip anyway?")
  expect unwrapped(edit state, "yx").contains(on_the_shilling) and state.prompt is none
  expect state.before_strips.size == 2
}

test "a strip that throws one find out stops at the next one down" {
  var site = small_site()
  site.begin(Deposit { material: :green_cess, laid: 1650 })
  for find in [shilling, die] { site.heap(at(11, 7), find) }
  var state = App.of(1, Dig.new(site))
  expect unwrapped(edit state, "xfx").contains("You throw out 1 unbagged find!")
  expect unwrapped(edit state, "x").contains(on_the_shilling)
}

test "no run of Space and x loses a find that it uncovered" (
  number: SiteNumber,
  actions: Actions,
  seed: u32,
) {
  set_time_limit(180s)
  var before = Dig.new(history.invent(number)), rng = random.new(seed)
  for action in actions { samples.act(edit before, action) }

  // She stands where there's a find, or was one.
  over_finds =
    all_squares.filter(square => before.site.column(square).any(spit => spit.find is not none))
  before.walk_to(rng.choice(over_finds) else panic("every site has finds"))

  mixed = List.filled_by(30, _ => if rng.chance(0.5) { " " } else { "x" }).join("")
  for keys in [" ".repeat(30), "x".repeat(30), mixed] {
    var state = App.of(number, before)
    type_keys(edit state, keys)
    expect samples.covered_finds_lost(before, state.dig) == []
  }
}
