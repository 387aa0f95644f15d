// Making a record by r, and erasing one by u.
import ./app { App }
import ./keyboard { escape, on_small_site, screen_of }

test "a record takes two letters" {
  expect on_small_site("xr").contains("Record: _ lies over")
  expect on_small_site("xrd").contains("Record: D (grey ash) lies over _")
  expect on_small_site("xrdB").contains("Recorded: D (grey ash) lies over B (clay floor).")
  expect on_small_site("xradrdbrab").contains("already had that order")
}

test "erasing a record takes its two letters" {
  var state = App.new(2)
  expect screen_of(edit state, "xrabua").contains("\nErase the record: A (garden soil) lies over _")
  expect screen_of(edit state, "b").contains("\nErased the record that A lies over B.\n")
  expect screen_of(edit state, "d").contains("Nothing is recorded yet.")
}

test "a circle is refused until a record in it is erased" {
  expect on_small_site("xradrdbrba")
    .contains("Refused: B over A would make a circle, as you have A over D over B.")
  expect on_small_site("xraa").contains("Refused: A can't lie over itself.")
  expect on_small_site("xradrdbudbrba").contains("Recorded: B (clay floor) lies over A")
  expect on_small_site("xradrdbuab").contains("You have no record that A lies over B.")
}

test "a prompt's keys don't dig, and can't name what's still buried" {
  for keys in ["rx", "r ", "rab"] {
    screen = on_small_site(keys)
    expect screen.contains("No deposit has that letter") and not screen.contains("brick")
  }

  expect on_small_site("ra{escape}") == on_small_site("")
}
