// x asks first if a strip would go against her own diagram.
import ./app { App }
import ./dig { Dig }
import ./keyboard { on_small_site, plain_keys, screen_of, small_dig, standard }
import ./samples
import ./square { all_squares }

// The question that's open after these keys, as it reads on the smallest screen.
fn asked_after(edit state: App, keys: Str) -> Text? {
  rows = screen_of(edit state, keys).lines()
  (question, rest) = rows[18..].map(row => row.trim()).join(" ").cut_text(" (y/n)")
  if rest is none { none } else { "{question} (y/n)" }
}

test "x asks every time before she strips against her diagram, even by a chain" {
  var state = App.new(2)
  expect asked_after(edit state, "x") is none
  asked = "Still showing, and over B (brick floor) in your diagram: C and F. Strip anyway? (y/n)"
  before = copy state.dig
  expect asked_after(edit state, "rfcrcbx") == asked
  expect asked_after(edit state, " ") is none
  expect all_squares.all(square => state.dig.level(square) == before.level(square))
  expect asked_after(edit state, "x") == asked
  expect asked_after(edit state, "y") is none
  expect state.message.text.starts_with("You take 68 buckets of B (brick floor) away.")
}

test "x doesn't ask about what she hasn't recorded" {
  var state = App.new(2)
  expect asked_after(edit state, "xx") is none
  expect state.message.text.starts_with("You take 68 buckets of B (brick floor) away.")
}

test "x asks about a false record too, until it's erased" {
  var state = App.new(8)
  expect asked_after(edit state, "xrbfx")
    == "Still showing, and over F (bottle pit) in your diagram: B. Strip anyway? (y/n)"
  expect asked_after(edit state, each("y", "nubfx")) is none
  expect state.message.text.starts_with("You take 59 buckets of F (bottle pit) away.")
}

test "x asks about a deposit for as long as a square of it shows" {
  var state = App.new(7)
  expect asked_after(edit state, "xrahx")
    == "Still showing, and over H (flagstone floor) in your diagram: A. Strip anyway? (y/n)"
  expect all_squares.count(square => state.letter(state.dig.top(square)) == 'A') == 2
  expect asked_after(edit state, "nfbx") is none
  expect all_squares.all(square => state.letter(state.dig.top(square)) != 'A')
  expect asked_after(edit state, "x") is none
  expect state.message.text.contains("buckets of H (flagstone floor) away.")
}

test "a chain counts even if the middle of it is gone" {
  expect on_small_site("xrbaracx").contains("over C (brick floor) in your diagram: B. Strip")
}

test "on the gravel, x asks nothing whatever her diagram says" {
  expect on_small_site("  rabrbcx").contains("This is the natural gravel.")
}

test "any key but y only closes the question" {
  set_time_limit(180s)
  var before = small_dig()
  screen = screen_of(edit before, "xrdc", standard)

  // These are Shift-Left, Ctrl-Right, Shift-Tab and Ctrl-Y.
  held: List<Text> = ["\x1b[1;2D", "\x1b[1;5C", "\x1b[Z", "\x19"]
  for key in plain_keys + held {
    var state = copy before
    expect asked_after(edit state, "x") is not none
    if key != "y" {
      expect screen_of(edit state, key, standard) == screen and state == before
    }
  }
}

test "the longest question is shown whole, in the order of the letters" {
  var state = App.of(1, Dig.new(samples.crowded_site()))
  keys = "onmlkjihgfedca".char_list().map(upper => "r{upper}b").join("")
  expect asked_after(edit state, "{keys}x")
    == "Still showing, and over B (flagstone floor) in your diagram: "
      + "A, C, D, E, F, G, H, I, J, K, L, M, N and O. Strip anyway? (y/n)"
}
