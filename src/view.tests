// A Session runs the view with no terminal.
import random
import ./dig { Dig }
import ./history { SiteNumber }
import ./keyboard {
  ReviewPage, down, escape, frame_after, left, on_small_site, plain_keys, right, screen_of,
  small_dig, smallest, to_review, type_keys, unwrapped, up,
}
import ./reader { expect_whole_message, told_after }
import ./samples { digging_keys, small_site, tiers, with_records }
import ./site { Deposit }
import ./square { all_squares }

test "at first there's only soil" {
  screen = on_small_site("")
  expect screen.contains("You're on A (garden soil).") and not screen.contains("floor")
}

test "a scrape says what comes up" {
  expect on_small_site(" ").contains("through A (garden soil), and B (brick floor) comes up")
  expect on_small_site("   ").contains("This is the natural gravel.")
  expect on_small_site("  x").contains("This is the natural gravel.")
}

test "stripping the soil shows the plan, with a letter on each patch" {
  screen = on_small_site("x")
  expect screen.contains("You take 308 buckets of A (garden soil) away. New: B, C and D.")
  expect screen.contains("│----::D:::------------┴┬┴┬")
}

test "the arrows and hjkl both walk" {
  expect on_small_site("xh").contains("You're on B (clay floor).")
  expect on_small_site("x{left}{up}{up}{right}{down}") == on_small_site("xhkklj")
}

test "a coin is found, bagged and dates its floor" {
  expect on_small_site("xhx").contains("You stop at 1 find")
  expect on_small_site("xhxllf").contains("by a shilling of James I, dated 1605.")
  expect on_small_site("xh b").contains("clay floor           1605")
  expect on_small_site("xhb").contains("There's nothing here to bag.")
  expect on_small_site("f").contains("No find is waiting")
}

test "she's told when she throws a find away" {
  expect on_small_site("xh f ").contains("spoil heap")
  expect on_small_site("xhxfx").contains("You throw out 1 unbagged find!")
}

test "stripping takes all that shows of the deposit, however thick it is" {
  expect told_after(2, "x").starts_with(
    "You take 1,356 buckets of A (garden soil) away. New: B, C, D, E, F, G, H, I, J, K, L and M."
  )
}

test "stripping stops at every find that it uncovers" {
  expect told_after(4, "x")
    == "You take 1,407 buckets of A (garden soil) away. New: B, C, D, E, F, G, H, I, J and K. "
      + "You stop at 2 finds: f goes there, and b bags it."
}

test "each uncovered find is drawn, and no key loses any other" (number: SiteNumber, seed: u32) {
  set_time_limit(180s)
  var state = App.new(number), session = ui.Session.new(smallest), rng = random.new(seed)
  for _ in 0..40 {
    before = copy state.dig
    key = rng.choice("xxx  ffbehjkl".char_list()) else panic("there are keys to choose from")
    rows = frame_after(edit session, edit state, "{key}").text().lines().map(row => row.char_list())
    for square in all_squares {
      if state.dig.showing_find(square) is some(find) {
        expect "{rows[2 + square.y][2 + 2 * square.x]}" == plan.symbol(find)
      }
    }

    expect samples.covered_finds_lost(before, state.dig) == []
  }
}

test "on the smallest screen, a long message still says what she threw away" {
  var stripped = App.new(4), scraped = App.new(11)
  expect unwrapped(edit stripped, "hhhhhhhhhkk  fx").contains("You throw out 1 unbagged find!")
  expect unwrapped(edit scraped, "hk    f ").contains("a crown of the Commonwealth, dated 1649.")
}

test "following an edge says how the deposits lie" {
  expect on_small_site("e").contains("fills the trench")
  expect on_small_site("xe").contains("C (brick floor) meets B (clay floor), but you can't tell")
  expect on_small_site("xhhhhhhhhke")
    .contains("B (clay floor) dips and runs on beneath D (grey ash)")
  expect on_small_site("xhhhhhhhhkkkee").contains("D (grey ash) thins out and peels away from B")
}

test "an edge with a third deposit between its two doesn't deny their order" {
  expect told_after(2, each("    e", "xe"))
    == "Along this edge, B (brick floor) meets A (garden soil), but you can't tell from here which is later."
}

test "a thick deposit's edge shows what it rests on" {
  expect told_after(2, "    he")
    == "Along this edge, A (garden soil) thins out and peels away from B (brick floor)."
}

test "an edge that she has dug away isn't followed any further" {
  expect on_small_site("xe e").contains("E (river gravel) dips and runs on beneath")
}

test "a record takes two letters" {
  expect on_small_site("xr").contains("Record: _ lies over")
  expect on_small_site("xrd").contains("Record: D (grey ash) lies over _")
  expect on_small_site("xrdB").contains("Recorded: D (grey ash) lies over B (clay floor).")
  expect on_small_site("xradrdbrab").contains("already had that order")
}

test "a circle is refused until a record in it is erased" {
  expect on_small_site("xradrdbrba")
    .contains("Refused: B over A would make a circle, as you have A over D over B.")
  expect on_small_site("xraa").contains("Refused: A can't lie over itself.")
  expect on_small_site("xradrdbudbrba").contains("Recorded: B (clay floor) lies over A")
  expect on_small_site("xradrdbuab").contains("You have no record that A lies over B.")
}

test "a prompt's keys don't dig, and can't name what's still buried" {
  for keys in ["rx", "r ", "rab"] {
    screen = on_small_site(keys)
    expect screen.contains("No deposit has that letter") and not screen.contains("brick")
  }

  expect on_small_site("ra{escape}") == on_small_site("")
}

test "the notebook says what isn't placed, and no key digs from there" {
  expect on_small_site("xd").contains("Nothing is recorded yet.")
  expect on_small_site("xdrdb").contains("Not placed yet: A and C")
  expect on_small_site("dx hd") == on_small_site("")
}

test "a small screen says so, and digs nothing" {
  var state = small_dig()
  expect screen_of(edit state, "x", (79, 24)).contains("at least 80 by 22")
  expect state.dig.seen.deposits.size == 1
}

test "the review takes a y, and then the dig is over" {
  expect on_small_site("v").contains("End the dig") and on_small_site("vn") == on_small_site("")
  expect on_small_site("vyx rab") == on_small_site("vy")
  expect on_small_site("vyny").contains("A tavern lies under this garden.")
}

test "leaving the review takes a y, since she can't get it back" {
  var state = small_dig(), session = ui.Session.new(smallest)
  review = frame_after(edit session, edit state, "xradvy").text()
  asked = frame_after(edit session, edit state, each("n", "q")).text()
  expect not session.has_quit() and asked.contains("(y/n)")
  expect frame_after(edit session, edit state, "n").text() == review
}

test "no key that's pressed or held ends her dig or her review, on any page" {
  set_time_limit(180s)
  to_page = each(ReviewPage.all.map(page => to_review(page)) + ["", "d", "?"])
  var before = small_dig()
  type_keys(edit before, "xrad{to_page}")
  for key in plain_keys {
    var state = copy before, session = ui.Session.new(smallest)
    for _ in 0..3 {
      _ = frame_after(edit session, edit state, key)
      expect not session.has_quit()
      expect state.dig.diagram == before.dig.diagram and state.review == before.review
    }
  }
}

test "a pit's edge is a cut" {
  var site = small_site()
  site.begin(Deposit { material: :green_cess, laid: 1650 })

  site.heap(samples.at(11, 6))
  var state = App.of(1, Dig.new(site))
  type_keys(edit state, "ke")
  expect state.message.text
    == "Along this edge, B (cess pit) fills a hole that was cut into A (garden soil)."
  type_keys(edit state, "ke")
  expect state.message.text == "Along this edge, A (garden soil) is cut into by B (cess pit)."
}

test "any dig can be played to the end of its review" (number: SiteNumber, choices: List<u8>) {
  set_time_limit(180s)
  var state = App.new(number)
  keys = choices.first_items(20).map(choice => digging_keys[choice % digging_keys.size]).join("")
  type_keys(edit state, keys + escape)
  expect screen_of(edit state, "vy").contains("Your diagram has")
  for _ in 0..5 {
    expect screen_of(edit state, "{right}{down}").contains("new site")
  }
}

test "every site fits the list of deposits and the section" (number: SiteNumber) {
  set_time_limit(180s)
  site = history.invent(number)
  expect site.deposits.size <= plan.rows + 1
  expect site.columns.all(column => column.size <= plan.rows + 2)
}

test "whatever she's told as she digs through a find is shown whole" (number: SiteNumber) {
  set_time_limit(180s)
  var dig = Dig.new(history.invent(number))
  columns = each(min_columns, wide_columns)
  for square in all_squares {
    if dig.site.column(square).all(spit => spit.find is none) { continue }
    dig.walk_to(square)
    var state = App.of(number, dig)
    while state.dig.level(square) > 0 and state.dig.showing_find(square) is none { state.scrape() }
    for keys in [" ", "x", "f ", "fx", "b", "e"] {
      var branch = copy state
      expect_whole_message(edit branch, keys, columns)
    }
  }
}

test "the refusal of the longest circle is shown whole" {
  var state = with_records(tiers("A B C D E F G H I J K L M N O"))
  expect_whole_message(edit state, each("roa", "droa"), each(min_columns, wide_columns))
  expect state.message.text.contains("over N over O.")
}
