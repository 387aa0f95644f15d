import ./app { App }
import ./keyboard { enter, escape, on_small_site, screen_of }

// The words of the help that fit on the smallest screen, with one space between each two.
fn help_page() -> Text {
  var state = App.new(1)
  screen_of(edit state, "?").words().list().join(" ")
}

test "the help fits on the screen, and digs nothing" {
  expect help_page().contains("you won't be marked on it.")
  expect on_small_site("?x {escape}") == on_small_site("")
}

test "q, Enter or ? goes from the help to the trench, even if she came from the notebook" {
  var state = App.new(2)
  trench = screen_of(edit state, "")
  expect screen_of(edit state, "d?").contains("back to the trench")
  expect screen_of(edit state, each("q", enter, "?")) == trench and state.prompt is none
}

test "the help says what an edge can't show" {
  page = help_page()
  expect page.contains("An edge shows an order only where one deposit rests directly on the other")
  expect page.contains("two deposits may have an order that their edge doesn't show.")
}

test "the help explains digging in sequence" {
  page = help_page()
  expect page.contains("Dig in sequence, latest first")
  expect page.contains("too soon if any edge could have warned you, but never judges a scrape.")
}

test "the help says what a tick means" {
  page = help_page()
  expect page.contains("A ✓ in the list means that you've dug away all that shows of a deposit.")
  expect page.contains("It goes if you uncover more.")
}

test "the help says when Space and x stop at a find" {
  page = help_page()
  expect page.contains("find underfoot, Space and x dig nothing until you press another key.")
  expect page.contains("After that, a stroke throws out an unbagged find.")
}
