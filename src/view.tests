// A Session runs the view with no terminal.
import ./dig { Dig }
import ./samples { small_site }

// Returns the text on the screen after these keys are typed.
fn screen_of(edit state: App, keys: Str, size: (Int, Int) = (80, 24)) -> Text {
  var session = ui.Session.new(size)
  session.send_keys(keys, uses_alt: false)
  session.render((edit provider) => with ui.View = edit provider { show(edit state) }).text()
}

// On the small site, she starts over the brick floor, one step east of the shilling.
fn screen_after(keys: Str) -> Text {
  var state = App.of(1, Dig.new(small_site()))
  screen_of(edit state, keys)
}

test "at first there's only soil" {
  screen = screen_after("")
  expect screen.contains("You're on A (garden soil).") and not screen.contains("floor")
}

test "a scrape says what comes up" {
  expect screen_after(" ").contains("through A (garden soil), and B (brick floor) comes up")
  expect screen_after("   ").contains("This is the natural gravel.")
  expect screen_after("  x").contains("This is the natural gravel.")
}

test "stripping the soil shows the plan, with a letter on each patch" {
  screen = screen_after("x")
  expect screen.contains("You take 308 buckets of A (garden soil) away. New: B, C and D.")
  expect screen.contains("│----::D:::------------┴┬┴┬")
}

test "the arrows and hjkl both walk" {
  expect screen_after("xh").contains("You're on B (clay floor).")
  expect screen_after("x\x1b[D\x1b[A\x1b[A\x1b[C\x1b[B") == screen_after("xhkklj")
}

test "a coin is found, bagged and dates its floor" {
  expect screen_after("xhx").contains("You stop at 1 find")
  expect screen_after("xhxllf").contains("by a shilling of James I, dated 1605.")
  expect screen_after("xh b").contains("clay floor           1605")
  expect screen_after("xhb").contains("There's nothing here to bag.")
  expect screen_after("f").contains("No find is waiting")
}

test "she's told when she throws a find away" {
  expect screen_after("xh  ").contains("spoil heap")
  expect screen_after("xhxx").contains("You throw out 1 unbagged find!")
}
