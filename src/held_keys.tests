// A key that's held repeats faster than she can see what it uncovers.
import extra/term_ui as ui
import ./app { App }
import ./keyboard { frame_after }

// The smallest screen after these keys, with its rows joined so that a message is found wherever it
// wraps.
fn screen_of(edit state: App, keys: Str) -> Text {
  var session = ui.Session.new((80, 22))
  frame_after(edit session, edit state, keys).text().replace("\n", " ")
}

// On site 18, the seventh Space uncovers a shilling.
const eight_spaces = " ".repeat(8)

test "a held Space stops at the find that it uncovers" {
  var state = App.new(18)
  screen = screen_of(edit state, eight_spaces)
  expect screen.contains("You're on C (stone wall), by a shilling of Charles I, dated 1630.")
  expect screen.contains("Your trowel is on a shilling of Charles I, dated 1630. Bag it with b.")

  stopped = copy state
  expect screen_of(edit state, "x{" ".repeat(20)}") == screen and state == stopped
  expect screen_of(edit state, "vy").contains("You dug away 0 contacts and 0 finds")
  expect screen_of(edit state, "\x1b[C".repeat(3)).contains("You stripped nothing.")
}

const through_the_wall =
  "You scrape through C (stone wall), and D (river gravel) comes up beneath it. That's new."

test "once she has bagged the find, Space digs on" {
  var state = App.new(18)
  _ = screen_of(edit state, "{eight_spaces}b ")
  expect state.dig.bag.size == 1 and state.message.text == through_the_wall
}

test "after another key, Space throws the find out" {
  var state = App.new(18)
  _ = screen_of(edit state, "{eight_spaces}f ")
  expect state.message.text
    == "{through_the_wall} Onto the spoil heap goes a shilling of Charles I, dated 1630."
  expect screen_of(edit state, "vy").contains(" and 1 find unrecorded.")
}

test "a doubled x stops at the find that it uncovers" {
  var state = App.new(481)
  screen = screen_of(edit state, "xx")
  expect screen.contains("You're on A (garden soil), by")
  expect screen.contains("Your trowel is on a shilling of Anne, dated 1702. Bag it with b.")
  _ = screen_of(edit state, "bx")
  expect state.message.text == "You take 1 bucket of A (garden soil) away."
  expect screen_of(edit state, "vy").contains(" and 0 finds unrecorded.")
}

test "a find in another square doesn't hold her up" {
  var state = App.new(7)
  expect screen_of(edit state, "x").contains("You stop at 2 finds")
  expect screen_of(edit state, "x").contains("You take 106 buckets of H (flagstone floor) away.")
}
