// Types into the built program, PROGRAM, on a terminal of its own, and checks what it draws.
// It plays the largest digs there are: all of the ground removed with every pair of deposits
// recorded, and all of it below the soil stripped a square at a time.
import exec
import net
import settings
import tasks
import extra/tui
import /src/history
import /src/square { all_squares }

// Right, three times.
const marks_to_digging = "\x1b[C".repeat(3)

// Plays the program's output on `screen`, which is a terminal emulator, until that shows `text`.
fn wait_for(terminal: net.Conn, edit screen: tui.Pane, text: Str) {
  while not screen.frame(0).text().contains(text) {
    output = tasks.limit_waits(10s, () => terminal.next()) catch _ { none }
    _ = screen.push(output else panic("it didn't show {text}, but {screen.frame(0).text()}"))
  }
}

// Opens and closes the help after the keys, to know that they've all been handled.
fn type_keys(terminal: net.Conn, edit screen: tui.Pane, keys: Str) {
  terminal.add("{keys}?".bytes)
  wait_for(terminal, edit screen, "Work out which deposit")
  terminal.add("\r".bytes)
  wait_for(terminal, edit screen, "Trench")
}

// With A over every other deposit, the diagram is as wide as one can be.
fn read_widest_notebook(terminal: net.Conn, edit screen: tui.Pane) {
  terminal.add("d".bytes)
  wait_for(terminal, edit screen, "[M] [N] [O]")
  wait_for(terminal, edit screen, "Not before")
  type_keys(terminal, edit screen, "d")
}

// The z has no job, but lets the next stroke throw out a find that this one uncovers.
fn strokes(key: Str, count: Size) -> Text { "{key}z".repeat(count) }

// Starts the program on site 2, and has `keys` type into it until there's a review.
fn play<E>(keys: fn(net.Conn, edit tui.Pane) fails E) {
  program = settings.program("PROGRAM") else panic("PROGRAM isn't set")
  options = exec.Start {
    input: :terminal,
    output: :terminal,
    rows: 24,
    columns: 80,
    input_permit: exec.any_input(),
  }

  :started(child) = exec.start("{program} 2", options) else panic("it didn't start")
  terminal = Exec.stream(child, :input) else panic("it has no terminal")
  var screen = tui.Pane.new(80, 24, 0)
  wait_for(terminal, edit screen, "site 2")
  keys(terminal, edit screen)
  terminal.add("qy".bytes)

  // Read to the end, since it can't end while the terminal's buffer is full.
  while tasks.limit_waits(10s, () => terminal.next()) is not none {}
  if not exec.wait_for_end(child) is :exited(0) { panic("it didn't end cleanly") }
}

fn record_every_pair(terminal: net.Conn, edit screen: tui.Pane) {
  terminal.add("x".bytes)
  wait_for(terminal, edit screen, "stone wall")

  type_keys(terminal, edit screen, "k".repeat(14))
  for _ in 0..14 {
    type_keys(terminal, edit screen, "h".repeat(22) + "{strokes("x", 12)}l".repeat(22) + "j")
  }

  // The list is at its longest, and all of it is ticked but the gravel.
  ticks = screen.frame(0).text().count("✓")
  if ticks != 14 { panic("{ticks} deposits are ticked") }

  letters = "abcdefghijklmno".char_list()
  for i, upper in letters {
    type_keys(terminal, edit screen, letters[i + 1..].map(lower => "r{upper}{lower}").join(""))
    if i == 0 { read_widest_notebook(terminal, edit screen) }
  }

  terminal.add("roa".bytes)
  wait_for(terminal, edit screen, "Refused: O over A would make a circle")
  terminal.add("vy".bytes)
  wait_for(terminal, edit screen, "Wrong: the ground shows the opposite")
  wait_for(terminal, edit screen, "of your records can't all be true.")
  if screen.frame(0).text().contains("still in the ground") { panic("some ground was left") }
}

fn strip_square_by_square(terminal: net.Conn, edit screen: tui.Pane) {
  site = history.invent(2)
  type_keys(terminal, edit screen, "k".repeat(14) + "h".repeat(22))
  for square in all_squares {
    soil = site.column(square).filter(spit => spit.deposit == site.deposits.size - 1)
    scrapes = soil.size + soil.count(spit => spit.find is not none)
    onward = if square.x == 21 { "h".repeat(21) + "j" } else { "l" }
    type_keys(terminal, edit screen, strokes(" ", scrapes) + strokes("x", 12) + onward)
  }

  terminal.add("vy".bytes)
  wait_for(terminal, edit screen, "deposits too soon.")
  terminal.add(marks_to_digging.bytes)
  wait_for(terminal, edit screen, "still lay on B (brick floor).")

  // End goes to the last entry.
  terminal.add("\x1b[F".bytes)
  wait_for(terminal, edit screen, "Nothing lay on")
}

fn main() {
  play((terminal, edit screen) => record_every_pair(terminal, edit screen))
  play((terminal, edit screen) => strip_square_by_square(terminal, edit screen))
}
