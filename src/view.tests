// Walking, going from page to page, and what fits in the window. A rule that has a file of its own,
// such as ticks.tests, is tested there.
import ./dig { Dig }
import ./history { SiteNumber }
import ./keyboard {
  ReviewPage, down, escape, frame_after, left, on_small_site, plain_keys, right, screen_of,
  small_dig, smallest, to_review, type_keys, unwrapped, up,
}
import ./reader { expect_whole_message }
import ./samples { digging_keys, tiers, with_records }
import ./square { all_squares }

test "at first there's only soil" {
  screen = on_small_site("")
  expect screen.contains("You're on A (garden soil).") and not screen.contains("floor")
}

test "the arrows and hjkl both walk" {
  expect on_small_site("xh").contains("You're on B (clay floor).")
  expect on_small_site("x{left}{up}{up}{right}{down}") == on_small_site("xhkklj")
}

test "the notebook says what isn't placed, and no key digs from there" {
  expect on_small_site("xd").contains("Nothing is recorded yet.")
  expect on_small_site("xdrdb").contains("Not placed yet: A and C")
  expect on_small_site("dx hd") == on_small_site("")
}

test "the review takes a y, and then the dig is over" {
  expect on_small_site("v").contains("End the dig") and on_small_site("vn") == on_small_site("")
  expect on_small_site("vyx rab") == on_small_site("vy")
  expect on_small_site("vyny").contains("A tavern lies under this garden.")
}

test "leaving the review takes a y, since she can't get it back" {
  var state = small_dig(), session = ui.Session.new(smallest)
  review = frame_after(edit session, edit state, "xradvy").text()
  asked = frame_after(edit session, edit state, each("n", "q")).text()
  expect not session.has_quit() and asked.contains("(y/n)")
  expect frame_after(edit session, edit state, "n").text() == review
}

test "no key that's pressed or held ends her dig or her review, on any page" {
  set_time_limit(180s)
  to_page = each(ReviewPage.all.map(page => to_review(page)) + ["", "d", "?"])
  var before = small_dig()
  type_keys(edit before, "xrad{to_page}")
  for key in plain_keys {
    var state = copy before, session = ui.Session.new(smallest)
    for _ in 0..3 {
      _ = frame_after(edit session, edit state, key)
      expect not session.has_quit()
      expect state.dig.diagram == before.dig.diagram and state.review == before.review
    }
  }
}

test "any dig can be played to the end of its review" (number: SiteNumber, choices: List<u8>) {
  set_time_limit(180s)
  var state = App.new(number)
  keys = choices.first_items(20).map(choice => digging_keys[choice % digging_keys.size]).join("")
  type_keys(edit state, keys + escape)
  expect screen_of(edit state, "vy").contains("Your diagram has")
  for _ in 0..5 {
    expect screen_of(edit state, "{right}{down}").contains("new site")
  }
}

test "a small screen says so, and digs nothing" {
  var state = small_dig()
  expect screen_of(edit state, "x", (79, 24)).contains("at least 80 by 22")
  expect state.dig.seen.deposits.size == 1
}

test "every site fits the list of deposits and the section" (number: SiteNumber) {
  set_time_limit(180s)
  site = history.invent(number)
  expect site.deposits.size <= plan.rows + 1
  expect site.columns.all(column => column.size <= plan.rows + 2)
}

test "on the smallest screen, a long message still says what she threw away" {
  var stripped = App.new(4), scraped = App.new(11)
  expect unwrapped(edit stripped, "hhhhhhhhhkk  fx").contains("You throw out 1 unbagged find!")
  expect unwrapped(edit scraped, "hk    f ").contains("a crown of the Commonwealth, dated 1649.")
}

test "whatever she's told as she digs through a find is shown whole" (number: SiteNumber) {
  set_time_limit(180s)
  var dig = Dig.new(history.invent(number))
  columns = each(min_columns, wide_columns)
  for square in all_squares {
    if dig.site.column(square).all(spit => spit.find is none) { continue }
    dig.walk_to(square)
    var state = App.of(number, dig)
    while state.dig.level(square) > 0 and state.dig.showing_find(square) is none {
      state.stroke(:scrape)
    }

    for keys in [" ", "x", "f ", "fx", "b", "e"] {
      var branch = copy state
      expect_whole_message(edit branch, keys, columns)
    }
  }
}

test "the refusal of the longest circle is shown whole" {
  var state = with_records(tiers("A B C D E F G H I J K L M N O"))
  expect_whole_message(edit state, each("roa", "droa"), each(min_columns, wide_columns))
  expect state.message.text.contains("over N over O.")
}
