// Her diagram as it's drawn beside the trench, in the notebook and in the review.
import graph
import random
import extra/term_ui as ui
import extra/tui { Frame }
import ./app { App }
import ./chart { Line }
import ./keyboard {
  frame_after, left, page_down, page_up, screen_of, scrolled_page, small_dig, standard, to_review,
  up,
}
import ./reader { diagram_under, expect_every_date, grounds_title, her_title, notebook_title }
import ./samples { all_letters, tiers, with_records }

test "her records build the diagram, without the lines that others imply" {
  var state = small_dig()
  rows =
    screen_of(edit state, "xh brabradrdbracd", standard).lines().map(row => row.trim_prefix("│"))
  for i, start in ["[A]  ", " ├───┐  ", "[C] [D]  ", "     │  ", "    [B]  "] {
    expect rows[2 + i].starts_with(start)
  }

  expect rows.any(row => row.starts_with("A lies over B, C and D"))
  expect rows.any(row => row.starts_with("B: a shilling of James I, dated 1605"))
}

test "a wide screen shows the diagram beside the trench, and the arrows still walk" {
  var state = small_dig()
  screen = screen_of(edit state, "xrdb{left}{up}", (120, 30))
  expect screen.contains("Trench") and screen.contains("[D]")
  expect state.dig.position == samples.at(10, 6)
}

// The letters of the boxes that are on the screen.
fn boxes(frame: Frame) -> Text {
  screen = frame.text()
  all_letters.filter(letter => screen.contains("[{letter}]")).map(letter => "{letter}").join("")
}

test "beside the trench, Page Down and Page Up scroll her diagram, and she doesn't move" {
  var state = App.new(2), session = ui.Session.new((120, 22))
  start = state.dig.position
  chain = tiers("A B C D E F G H I J K L M").map(line => "r{line.upper}{line.lower}").join("")
  expect boxes(frame_after(edit session, edit state, "x{chain}")) == "ABCDEFGHIJ"
  scrolled = frame_after(edit session, edit state, page_down)
  expect boxes(scrolled) == "JKLM" and scrolled.text().contains("A lies over B")
  expect state.dig.position == start
  expect boxes(frame_after(edit session, edit state, page_up)) == "ABCDEFGHIJ"
}

test "beside the trench, her diagram is shown whole or not at all" {
  records = tiers("A BCDEFGHIJK")
  var state = with_records(records)
  screen = screen_of(edit state, "", (122, 22))
  expect diagram_under(screen, notebook_title) == Set.of(records)
  narrower = screen_of(edit state, "", (121, 22))
  expect narrower.contains("Press d") and not narrower.contains("[A]")
  expect narrower.contains("A lies over B, C")
}

// The lines that a diagram should have: those that are the only way between their ends.
fn without_shortcuts(lines: [Line]) -> Set<Line> {
  Set.of(lines.filter(line => {
    not graph
      .reachable([line.upper], letter => {
        lines.filter(other => other != line and other.upper == letter).map(other => other.lower)
      })
      .has(line.lower)
  }))
}

fn expect_both_diagrams(state: App, screen: Str, records: [Line]) {
  contacts = state.dig.site.contacts()
    .map(link => Line { upper: state.letter(link.upper), lower: state.letter(link.lower) })
  expect diagram_under(screen, her_title) == without_shortcuts(records)
  expect diagram_under(screen, grounds_title) == without_shortcuts(contacts)
}

test "each diagram on the screen reads back as its order, with 15 deposits" (seed: u32) {
  set_time_limit(180s)
  var letters = copy all_letters, rng = random.new(seed)
  rng.shuffle(edit letters)
  density = 0.5 * rng.float()
  var records = List<Line>()
  for i in 1..letters.size {
    surely = rng.below(i)
    for j in 0..i {
      if j == surely or rng.chance(density) {
        records.push(Line { upper: letters[j], lower: letters[i] })
      }
    }
  }

  rng.shuffle(edit records)
  var state = with_records(records)
  for _ in 0..3 {
    mistake = records.remove(0)
    state.pick(:erase, state.dig.seen.deposit(mistake.upper), mistake.lower)
  }

  beside_trench = screen_of(edit state, "", (140, 120))
  expect diagram_under(beside_trench, notebook_title) == without_shortcuts(records)
  in_notebook = screen_of(edit state, "d", (80, 120))
  expect diagram_under(in_notebook, notebook_title) == without_shortcuts(records)
  expect_every_date(state, in_notebook)
  in_review = screen_of(edit state, to_review(:diagrams), (rng.between(80, 100), 120))
  expect_both_diagrams(state, in_review, records)
}

test "the tallest, widest and busiest diagrams can be read whole on the smallest screen" {
  set_time_limit(180s)
  records = tiers(
    each(
      "O N M L K J I H G F E D C B A",
      "A BCDEFGHIJKLMNO",
      "ABCDEFGHIJKLMN O",
      "ABCDEFG HIJKLMNO",
    )
  )
  var state = with_records(records)
  in_notebook = scrolled_page(edit state, "d", 19)
  expect diagram_under(in_notebook, notebook_title) == Set.of(records)
  expect_every_date(state, in_notebook)
  in_review = scrolled_page(edit state, to_review(:diagrams), 21)
  expect_both_diagrams(state, in_review, records)
}
