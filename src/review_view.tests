// The review's contents are proved, so these check that its pages show them.
import random
import ./app { App }
import ./history { SiteNumber }
import ./keyboard { frame_after }
import ./samples

// The review of a hasty dig, with guesses for records.
fn reviewed(number: SiteNumber) -> (App, Review) {
  var dig = Dig.new(history.invent(number)), rng = random.new(number)
  for _ in 0..rng.between(2, 30) {
    samples.act(edit dig, :strip(all_squares[rng.below(all_squares.size)]))
    if rng.chance(0.3) { samples.act(edit dig, :bag) }
    samples.act(edit dig, :record(u8(rng.below(256)), u8(rng.below(256))))
  }

  var state = App.of(number, dig)
  state.finish()
  (state, Review.of(dig, []))
}

fn in_words(state: App, review: Review, link: Link, verb: Str) -> Text {
  [link.upper, link.lower]
    .map(id => "{review.lettering.letter(id)} ({state.dig.site.deposits[id].material.title})")
    .join(" {verb} ")
}

// The indented rows below a heading.
fn listed_under(screen: Str, title: Str) -> List<Text> {
  rows = screen.lines()
  top = rows.find_where(row => row.starts_with(title)) else return []
  below = rows[top + 1..]
  end = below.find_where(row => not row.starts_with("  ")) else below.size
  below[..end].map(row => copy row.trim())
}

test "each record and each missed link is listed under its own heading" (number: SiteNumber) {
  set_time_limit(180s)
  (finished, review) = reviewed(number)
  var state = finished, session = ui.Session.new((80, 80))
  screen = frame_after(edit session, edit state, "").text()
  for (verdict, title) in [
    (Verdict.right, "Right"),
    (:wrong, "Wrong"),
    (:unknowable, "Not marked"),
  ] {
    chosen = review.marks.filter(mark => mark.verdict == verdict)
    expect listed_under(screen, title)
      == chosen.map(mark => in_words(state, review, mark.record, "over"))
  }

  expect listed_under(screen, "Missed") == review.missed.map(link => {
    is_left = all_squares.any(square => {
      column = state.dig.site.column(square)[..state.dig.level(square) + 1]
      column.find_where(spit => spit.deposit == link.upper) is some(level)
        and column[level - 1].deposit == link.lower
    })

    "{in_words(state, review, link, "over")}, {if is_left { "still in the ground" } else { "now dug away" }}"
  })

  had = review.lines.count(link => state.dig.diagram.order().is_later(link.upper, link.lower))
  wrong = listed_under(screen, "Wrong").size
  expect screen.contains("has {had} of the ground's {review.lines.size} links, with {wrong} wrong")
  expect screen.contains("You dug away {review.lost_contacts.size} contact")
  expect screen.contains(" and {review.lost_finds.size} find")

  // The review calls each deposit what she called it.
  expect state.dig.seen.deposits.all(id => review.lettering.letter(id) == state.letter(id))
}

// The squares that aren't dots on the plan of "Where it was".
fn marked_squares(screen: Str) -> Set<Square> {
  grid = screen.lines()[3..].map(row => row.char_list())
  Set.of(all_squares.filter(square => grid[square.y][1 + 2 * square.x] != '·'))
}

test "she can step through every loss on the smallest screen, and see just where it was" (
  number: SiteNumber,
) {
  set_time_limit(180s)
  (finished, review) = reviewed(number)
  var state = finished, session = ui.Session.new((80, 22))
  contacts = review.lost_contacts.map(
    lost => (in_words(state, review, lost.link, "lay directly on"), Set.of(lost.squares))
  )
  finds = review.lost_finds.map(lost => {
    holder = state.name(lost.deposit)
    ("{holder} held {words.describe(lost.find)}.", Set.of([lost.place.square]))
  })

  for i, (sentence, squares) in contacts + finds {
    screen =
      frame_after(edit session, edit state, if i == 0 { "\x1b[C\x1b[C" } else { "\x1b[B" }).text()
    expect screen.replace("\n", " ").contains(sentence)
    expect marked_squares(screen) == squares
  }
}

// The review's first page, on the smallest screen, after these keys on a new dig.
fn marks_after(number: SiteNumber, keys: Str) -> Text {
  var state = App.new(number), session = ui.Session.new((80, 22))
  frame_after(edit session, edit state, "{keys}vy").text()
}

test "the summary's third line counts each deposit that was stripped too soon, once" {
  (number, keys, count) = each(
    (2, "xfbx", "0 deposits"),
    (2, "    ", "0 deposits"),
    (2, "xx", "1 deposit"),
    (29, "xx", "0 deposits"),
    (31, "xxhxx", "2 deposits"),
  )
  expect marks_after(u32(number), keys).lines()[5].starts_with("You stripped {count} too soon. ")
}
