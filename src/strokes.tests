// What Space and x dig, and the finds that they turn up. held_keys.tests has the stopped trowel.
import random
import extra/term_ui as ui
import ./app { App }
import ./history { SiteNumber }
import ./keyboard { frame_after, on_small_site, smallest }
import ./plan
import ./reader { told_after }
import ./samples
import ./square { all_squares }

test "a scrape says what comes up" {
  expect on_small_site(" ").contains("through A (garden soil), and B (brick floor) comes up")
  expect on_small_site("   ").contains("This is the natural gravel.")
  expect on_small_site("  x").contains("This is the natural gravel.")
}

test "stripping the soil shows the plan, with a letter on each patch" {
  screen = on_small_site("x")
  expect screen.contains("You take 308 buckets of A (garden soil) away. New: B, C and D.")
  expect screen.contains("│----::D:::------------┴┬┴┬")
}

test "stripping takes all that shows of the deposit, however thick it is" {
  expect told_after(2, "x").starts_with(
    "You take 1,356 buckets of A (garden soil) away. New: B, C, D, E, F, G, H, I, J, K, L and M."
  )
}

test "stripping stops at every find that it uncovers" {
  expect told_after(4, "x")
    == "You take 1,407 buckets of A (garden soil) away. New: B, C, D, E, F, G, H, I, J and K. "
      + "You stop at 2 finds: f goes there, and b bags it."
}

test "a coin is found, bagged and dates its floor" {
  expect on_small_site("xhx").contains("You stop at 1 find")
  expect on_small_site("xhxllf").contains("by a shilling of James I, dated 1605.")
  expect on_small_site("xh b").contains("clay floor           1605")
  expect on_small_site("xhb").contains("There's nothing here to bag.")
  expect on_small_site("f").contains("No find is waiting")
}

test "she kneels by a find, and is told what it is as she bags it" {
  expect told_after(2, "xf") == "You kneel by the find. Bag it with b."
  expect told_after(2, "xfb")
    == "Bagged from A (garden soil): a loaded bone die. It always rolls a six."
  expect told_after(6, "xfb") == "Bagged from A (garden soil): an ivory die."
}

test "she scrapes down through a thick deposit to a coin, which dates the wall" {
  expect told_after(18, " ")
    == "You scrape off some of A (garden soil), and there's more of it below."
  six_spaces = " ".repeat(6)
  expect told_after(18, six_spaces)
    == "Your trowel clicks on a shilling of Charles I, dated 1630. Bag it with b before you go on."
  expect told_after(18, "{six_spaces}b")
    == "Bagged from C (stone wall): a shilling of Charles I, dated 1630. So C formed in 1630 or later."
}

test "she's told when she throws a find away" {
  expect on_small_site("xh f ").contains("spoil heap")
  expect on_small_site("xhxfx").contains("You throw out 1 unbagged find!")
}

test "each uncovered find is drawn, and no key loses any other" (number: SiteNumber, seed: u32) {
  set_time_limit(180s)
  var state = App.new(number), session = ui.Session.new(smallest), rng = random.new(seed)
  for _ in 0..40 {
    before = copy state.dig
    key = rng.choice("xxx  ffbehjkl".char_list()) else panic("there are keys to choose from")
    rows = frame_after(edit session, edit state, "{key}").text().lines().map(row => row.char_list())
    for square in all_squares {
      if state.dig.showing_find(square) is some(find) {
        expect "{rows[2 + square.y][2 + 2 * square.x]}" == plan.symbol(find)
      }
    }

    expect samples.covered_finds_lost(before, state.dig) == []
  }
}
