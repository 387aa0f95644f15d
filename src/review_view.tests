// The review's contents are proved, so these check that its pages show them, from left to right.
import random
import ./app { App }
import ./dig { Dig }
import ./history { SiteNumber }
import ./keyboard {
  dig_after, down, frame_after, on_small_site, screen_of, smallest, standard, to_review, turn,
  type_keys, up,
}
import ./order { DepositId }
import ./samples
import ./site { Site }

const cant_all_be_true = "Can't all be true: together these run against the ground"

// A window that shows the whole of Marks.
const tall = (80, 80)

// The review of a hasty dig, with guesses for records.
fn reviewed(number: SiteNumber) -> (App, Review) {
  var dig = Dig.new(history.invent(number)), rng = random.new(number)
  for _ in 0..rng.between(2, 30) {
    samples.act(edit dig, :strip(all_squares[rng.below(all_squares.size)]))
    if rng.chance(0.3) { samples.act(edit dig, :bag) }
    samples.act(edit dig, :record(u8(rng.below(256)), u8(rng.below(256))))
  }

  var state = App.of(number, dig)
  state.finish()
  (state, Review.of(dig, []))
}

fn in_words(state: App, review: Review, link: Link, verb: Str) -> Text {
  [link.upper, link.lower]
    .map(id => "{review.lettering.letter(id)} ({state.dig.site.deposits[id].material.title})")
    .join(" {verb} ")
}

// The indented rows below a heading.
fn listed_under(screen: Str, title: Str) -> List<Text> {
  rows = screen.lines()
  top = rows.find_where(row => row.starts_with(title)) else return []
  below = rows[top + 1..]
  end = below.find_where(row => not row.starts_with("  ")) else below.size
  below[..end].map(row => copy row.trim())
}

// Marks, after these keys on a new dig.
fn marks_after(number: SiteNumber, keys: Str, size: (Int, Int) = tall) -> Text {
  var state = App.new(number)
  screen_of(edit state, "{keys}vy", size)
}

test "the review sorts her records, and leaves a guess unmarked" {
  screen = on_small_site("xradrbdrbcvy")
  expect screen.contains("Your diagram has 1 of the ground's 5 links, with 1 wrong record.")
  expect screen.contains("You dug away 2 contacts and 0 finds unrecorded.")
  expect screen.contains("the opposite   B (clay floor) over D (grey ash)")
  expect screen.contains("which came first   B (clay floor) over C (brick floor)")
  expect screen.contains("Right   A (garden soil) over D (grey ash)")
  expect screen.contains("A (garden soil) over C (brick floor), now dug away")
  expect screen.contains("B (clay floor) over E (river gravel), still in the ground")
}

test "each record and each missed link is listed under its own heading" (number: SiteNumber) {
  set_time_limit(180s)
  (finished, review) = reviewed(number)
  var state = finished
  screen = screen_of(edit state, "", tall)
  for (verdict, title) in [
    (Verdict.right, "Right"),
    (:wrong, "Wrong"),
    (Verdict.clashing, cant_all_be_true),
    (:not_marked, "Not marked"),
  ] {
    chosen = review.marks.filter(mark => mark.verdict == verdict)
    expect listed_under(screen, title)
      == chosen.map(mark => in_words(state, review, mark.record, "over"))
  }

  expect listed_under(screen, "Missed") == review.missed.map(link => {
    is_left = all_squares.any(square => {
      column = state.dig.site.column(square)[..state.dig.level(square) + 1]
      column.find_where(spit => spit.deposit == link.upper) is some(level)
        and column[level - 1].deposit == link.lower
    })

    "{in_words(state, review, link, "over")}, {if is_left { "still in the ground" } else { "now dug away" }}"
  })

  had = review.lines.count(link => state.dig.diagram.order().is_later(link.upper, link.lower))
  wrong = listed_under(screen, "Wrong").size
  expect screen.contains("has {had} of the ground's {review.lines.size} links, with {wrong} wrong")
  expect screen.contains("You dug away {review.lost_contacts.size} contact")
  expect screen.contains(" and {review.lost_finds.size} find")

  // The review calls each deposit what she called it.
  expect state.dig.seen.deposits.all(id => review.lettering.letter(id) == state.letter(id))
}

test "the summary's third line counts each deposit that was stripped too soon, once" {
  (number, keys, count) = each(
    (2, "xfbx", "0 deposits"),
    (2, "    ", "0 deposits"),
    (2, "xx", "1 deposit"),
    (29, "xx", "0 deposits"),
    (31, "xxhxx", "2 deposits"),
  )
  expect marks_after(u32(number), keys, smallest)
    .lines()[5]
    .starts_with("You stripped {count} too soon. ")
}

test "a chain of records that runs against the ground can't all be true" {
  screen = marks_after(2, "xrejrjgrck")
  expect screen.lines()[3].ends_with("with 0 wrong records.")
  expect screen.lines()[6] == "2 of your records can't all be true."
  expect listed_under(screen, cant_all_be_true)
    == ["E (chalk floor) over J (cinders)", "J (cinders) over G (bottle pit)"]
  expect listed_under(screen, "Not marked") == ["C (oyster pit) over K (cess pit)"]

  short = marks_after(2, "xrejrjgrck", smallest)
  expect short.contains("2 of your records can't") and short.contains(cant_all_be_true)
}

test "records can't all be true even if only the ground joins them" {
  screen = marks_after(2, "xrljrbm")
  expect listed_under(screen, cant_all_be_true)
    == ["L (clay floor) over J (cinders)", "B (brick floor) over M (tile patch)"]
  expect not screen.contains("Not marked")
}

test "the records that can't all be true come between the wrong ones and the missed links" {
  headings = marks_after(2, "xrjgrlgrckrejrab")
    .lines()[7..]
    .filter(row => row.bytes.first() is some('A'..='Z'))
  expect headings.first_items(5).map(row => Text(row.cut(':').0))
    == ["Wrong", "Can't all be true", "Missed", "Not marked", "Right"]
}

test "a wrong record takes no part in a circle" {
  screen = marks_after(2, "xrlgrcl")
  expect screen.contains("with 1 wrong record.") and not screen.contains("all be true")
  expect listed_under(screen, "Wrong") == ["L (clay floor) over G (bottle pit)"]
  expect listed_under(screen, "Not marked") == ["C (oyster pit) over L (clay floor)"]
}

// Whether some history agrees with these records and with every column of the ground. It builds one
// from the earliest deposit on.
fn fits_a_history(site: Site, records: [Link]) -> Bool {
  var orders = Set.of(records)
  var waiting = Set.of(List.filled_by(site.deposits.size, id => DepositId(id)))
  for column in site.columns {
    for level, upper in column {
      for lower in column[..level] {
        if upper.deposit != lower.deposit { orders.add(samples.over(upper.deposit, lower.deposit)) }
      }
    }
  }

  loop {
    blocked =
      Set.of(orders.filter_map(link => if waiting.has(link.lower) { link.upper } else { none }))
    if blocked.size == waiting.size { return waiting.is_empty() }
    waiting = blocked
  }
}

test "she's told that her records can't all be true just when they fit no history" (
  number: SiteNumber,
  seed: u32,
) {
  set_time_limit(180s)
  var dig = Dig.new(history.invent(number)), rng = random.new(seed)
  _ = dig.strip()
  for _ in 0..rng.below(40) {
    samples.act(edit dig, :record(u8(rng.below(256)), u8(rng.below(256))))
  }

  var state = App.of(number, dig)
  screen = screen_of(edit state, "vy", tall)
  (review, wrong) = (Review.of(dig, []), listed_under(screen, "Wrong"))
  standing =
    dig.diagram.records.filter(link => not wrong.has(in_words(state, review, link, "over")))
  expect screen.contains("of your records can't all be true.") != fits_a_history(dig.site, standing)
}

test "the review sets her diagram beside the ground's" {
  expect on_small_site("xrad{to_review(:diagrams)}").contains("{"[A]".pad_end(30)}[A]")
  expect on_small_site(to_review(:diagrams)).contains("You recorded nothing.")
}

test "a diagram that's too wide to share the screen gets the ground's below it" {
  var state = App.new(1)
  records = "bcdefghijklm".char_list().map(lower => "ra{lower}").join("")
  type_keys(edit state, "x" + "xxxxxxxxh".repeat(12) + "xxxxxxxxl".repeat(22) + records)
  rows = screen_of(edit state, to_review(:diagrams), standard).lines()
  expect rows.any(row => row.contains("[L] [M]"))
  expect rows.any(row => row.starts_with("What the ground could show"))
}

test "the review maps each contact and find that she dug away unrecorded" {
  expect on_small_site(to_review(:dug_away)).contains("You dug nothing away unrecorded.")

  keys = "xrabrach f {to_review(:dug_away)}"
  contact = on_small_site(keys)
  expect contact.contains("A (garden soil) lay directly on D (grey ash) here.")
  expect contact.count("│· · ::::::· ") == 3

  find = on_small_site("{keys}{down}{down}")
  expect find.contains("B (clay floor) held a shilling of James I, dated 1605.")
  expect find.contains("│{"· ".repeat(10)} $· ")
}

// The squares that aren't dots on the plan of "Where it was".
fn marked_squares(screen: Str) -> Set<Square> {
  grid = screen.lines()[3..].map(row => row.char_list())
  Set.of(all_squares.filter(square => grid[square.y][1 + 2 * square.x] != '·'))
}

test "she can step through every loss on the smallest screen, and see just where it was" (
  number: SiteNumber,
) {
  set_time_limit(180s)
  (finished, review) = reviewed(number)
  var state = finished, session = ui.Session.new(smallest)
  contacts = review.lost_contacts.map(
    lost => (in_words(state, review, lost.link, "lay directly on"), Set.of(lost.squares))
  )
  finds = review.lost_finds.map(lost => {
    holder = state.name(lost.deposit)
    ("{holder} held {words.describe(lost.find)}.", Set.of([lost.place.square]))
  })

  for i, (sentence, squares) in contacts + finds {
    screen = frame_after(
      edit session,
      edit state,
      if i == 0 { turn(:marks, :dug_away) } else { down },
    ).text()
    expect screen.replace("\n", " ").contains(sentence)
    expect marked_squares(screen) == squares
  }
}

// The rows of the list in Dug away, which is to the right of the plan.
fn listed_losses(screen: Str) -> List<Text> {
  screen.lines()[2..plan.rows + 4]
    .map(row => row.char_list()[plan.columns + 2..].map(char => "{char}").join(""))
    .map(row => Text(row.trim()))
    .filter(row => not row.is_empty())
}

test "the list in Dug away ends with a row for each find that she threw out" {
  var with_die = App.new(2), with_coins = App.new(7)
  keys = "xfx{to_review(:dug_away)}"
  expect listed_losses(screen_of(edit with_die, keys)).last() == "Die in A (garden soil)"
  expect listed_losses(screen_of(edit with_coins, keys)).last_items(2)
    == ["Coin in A (garden soil)", "Coin in A (garden soil)"]
}

// The Digging page with one entry chosen. `trench` has the two cells of each square.
data ShownEntry { label: Text, trench: List<Text>, sentence: Text }

fn ShownEntry.squares_with(self, mark: Str) -> List<Square> {
  all_squares.filter(square => @trench[square.index()] == mark)
}

fn trench_from(screen: Str, top: Size) -> List<Text> {
  grid = screen.lines()[top..].map(row => row.char_list())
  all_squares.map(square => "{grid[square.y][1 + 2 * square.x]}{grid[square.y][2 + 2 * square.x]}")
}

// Ends the dig, and goes down the Digging page on the smallest screen, to its last entry.
fn read_digging(take dug: App) -> List<ShownEntry> {
  var state = dug, session = ui.Session.new(smallest), entries = List<ShownEntry>()
  var frame = frame_after(edit session, edit state, to_review(:digging))
  while state.bookmark.entry == entries.size {
    screen = frame.text()
    entries.push(ShownEntry {
      label: ui.highlighted_text(frame).trim_prefix("Digging\n"),
      trench: trench_from(screen, 3),
      sentence: screen.lines()[18..21].join(" ").trim(),
    })

    frame = frame_after(edit session, edit state, down)
  }

  entries
}

test "Digging comes between Dug away and Real history" {
  expect marks_after(2, "", smallest).contains("Dug away   Digging   Real history")
}

test "going back to the soil after bagging a find makes one entry, which is the first" {
  [soil] = read_digging(dig_after(2, "xfbx")) else panic("there's one entry")
  expect soil.label == "A (garden soil), in turn"
  expect soil.sentence == "Nothing lay on A (garden soil)."
  expect soil.squares_with("'.").size == square.area - 1 and soil.squares_with("A.").size == 1
}

test "scraping isn't judged, and nor is x on the gravel" {
  var state = dig_after(2, each("", "    ", "{" ".repeat(20)}x"))
  expect screen_of(edit state, to_review(:digging)).contains("You stripped nothing.")
}

test "a floor that was stripped too soon shows the edges that would have told her" {
  [_, floor] = read_digging(dig_after(2, "xx")) else panic("there are two entries")
  expect floor.label == "B (brick floor), too soon"
  expect floor.squares_with("!!").size == 24 and floor.trench.has("B┬") and floor.trench.has("┴┬")
  expect floor.sentence
    == "C, F and J still lay on B (brick floor). Its edges at !! would have told you."
}

test "being asked first has no bearing on the verdict" {
  expect read_digging(dig_after(2, "xrfcrcbx xy")) == read_digging(dig_after(2, "xx"))
  expect read_digging(dig_after(8, "xrbfxy"))[1].label == "F (bottle pit), in turn"
  expect read_digging(dig_after(2, "xrfcrcbxn")).size == 1
}

test "a deposit that was buried beyond the wall isn't marked" {
  [_, cinders] = read_digging(dig_after(29, "xx")) else panic("there are two entries")
  expect cinders.label == "I (cinders), not marked"
  wall = cinders.squares_with("##").map(square => square.x).min() else panic("the wall shows")
  buried = cinders.squares_with("??")
  expect buried.size == 20 and buried.all(square => square.x < wall)
  expect cinders.sentence
    == "Some of I (cinders) was still buried, at ??, but no edge could show that."
}

test "the soil that's left at a coin lies on the floor, until she takes it off" {
  [_, floor] = read_digging(dig_after(7, "xx")) else panic("there are two entries")
  expect floor.label == "H (flagstone floor), too soon"
  coin = samples.at(19, 10)
  expect floor.trench[coin.index()] == " $"
  expect floor.squares_with("!!") == all_squares.filter(square => square.distance_to(coin) == 1)
  expect floor.sentence
    == "A still lay on H (flagstone floor). Its edges at !! would have told you."
  expect read_digging(dig_after(7, "xfbxx")).map(shown => shown.label)
    == ["A (garden soil), in turn", "H (flagstone floor), in turn"]
}

test "a deposit has a second entry if she stripped another in between" {
  entries = read_digging(dig_after(31, "xxhxx"))
  expect entries.map(shown => shown.label) == [
    "A (garden soil), in turn",
    "G (burnt thatch), too soon",
    "B (mortar floor), too soon",
    "G (burnt thatch), too soon",
  ]

  expect entries.map(shown => shown.squares_with("!!").size) == [0, 3, 7, 5]
  for i, named in ["B", "C", "K"] {
    expect entries[i + 1].sentence.starts_with("{named} still lay on ")
  }
}

test "Up goes back, and the list of losses doesn't move this one" {
  var state = dig_after(31, "xxhxx"), session = ui.Session.new(smallest)
  keys = to_review(:dug_away) + down + down + turn(:dug_away, :digging)
  first = frame_after(edit session, edit state, keys).text()
  expect first.contains("Nothing lay on A (garden soil).")
  expect frame_after(edit session, edit state, down).text().contains("B still lay on G")
  expect frame_after(edit session, edit state, up + up).text() == first
}

const moves: List<Text> = [
  "x", "x", "x", " ", " ", "f", "fb", "e", "hhh", "jj", "kk", "lll", "rab", "rcb", "rbd", "ucb",
]

test "an entry shows the trench that she saw, and reads as if she had stopped there" (
  number: SiteNumber,
  seed: u32,
) {
  set_time_limit(180s)
  var state = App.new(number), session = ui.Session.new(smallest), rng = random.new(seed)
  var expected = List<ShownEntry>(), last_stripped: DepositId? = none
  for _ in 0..rng.below(25) {
    move = moves[rng.below(moves.size)]
    if move == "x" and state.dig.level(state.dig.position) > 0 and state.under_trowel is none {
      // This is the review of a dig with just the one strip.
      var alone = App.of(number, state.dig)
      alone.stroke(:strip_anyway)
      [shown] = read_digging(alone) else panic("there's one entry")
      seen = trench_from(frame_after(edit session, edit state, "").text(), 2)
      for i, cells in shown.trench {
        is_drawn_over = [cells, seen[i]].any(two => two[0] is '!' | '?' | '@' | 'A'..='Z')
        expect is_drawn_over or cells == seen[i]
      }

      deposit = state.dig.top(state.dig.position)
      if last_stripped != deposit { expected.push(shown) }
      last_stripped = deposit
      edit entry = expected[expected.size - 1]
      if badness(shown) > badness(entry) { entry = shown }
    }

    _ = frame_after(edit session, edit state, if move == "x" { "xy" } else { move })

    // If a record is cut short by a letter that nothing has yet, its d opens the notebook.
    if state.page is :notebook { _ = frame_after(edit session, edit state, "d") }
  }

  if not expected.is_empty() { expect read_digging(state) == expected }
}

fn badness(shown: ShownEntry) -> Int {
  ["in turn", "not marked", "too soon"].find_where(verdict => shown.label.ends_with(verdict))
    else panic("an entry ends in its verdict")
}

// Scrapes through the soil in each square in turn, and strips each deposit beneath by itself.
test "each of hundreds of entries can be read whole" {
  set_time_limit(180s)
  var state = App.new(2), names = List<Text>()
  for square in all_squares {
    samples.walk_to(edit state, square)
    while state.letter(state.dig.top(square)) == 'A' {
      state.lift_trowel()
      state.stroke(:scrape)
    }

    while state.dig.level(square) > 0 {
      names.push(state.name(state.dig.top(square)))
      samples.force_strip(edit state)
    }
  }

  names.dedup()
  entries = read_digging(state)
  expect entries.size == names.size and names.size > 400
  for i, shown in entries {
    expect shown.label.starts_with("{names[i]}, ") and badness(shown) >= 0
    expect shown.sentence.contains(names[i]) and shown.sentence.ends_with(".")
  }
}

test "the longest sentence can be read whole" {
  var state = App.of(1, Dig.new(samples.crowded_site()))
  state.stroke(:strip)
  expect read_digging(state)[0].sentence
    == "A, C, D, E, F, G, H, I, J, K, L, M, N and O still lay on B (flagstone floor). Its edges at !! would have told you."
}

test "the review tells the real history, with its coins" {
  screen = on_small_site("x{to_review(:real_history)}")
  expect screen.contains(
    "1620  C ┴┬ brick floor      A good year pays for a floor of brick. 1610  B --"
  )
  expect screen.contains("A coin of 1605")
}

test "a deposit's coins share the row under it in the real history" {
  var state = App.new(2)
  rows = screen_of(edit state, "xfx{to_review(:real_history)}").lines()
  pit = rows.find_where(row => row.contains("G ^^ bottle pit")) else panic("site 2 has one")
  expect rows[pit + 1].contains("  Coins of 1689 and 1690  ")
}

test "the section shows the layers as they were, a row at a time" {
  keys = "x{to_review(:section)}"
  expect on_small_site(keys).contains("│B--------------------$C┬┴┬")
  expect on_small_site(keys + up.repeat(4)).contains("│A.'.D::⚄::'.")
  expect on_small_site(keys + up.repeat(20)).contains("Row 1 of 14")
  expect on_small_site(keys + down.repeat(20)).contains("Row 14 of 14")
}
