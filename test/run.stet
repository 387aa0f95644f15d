// Types into the built program, PROGRAM, on a terminal of its own, and checks what it draws.
// It plays the largest dig there is: all of the ground removed, and every pair of deposits
// recorded.
import exec
import net
import settings
import tasks
import extra/tui

// Plays the program's output on `screen`, which is a terminal emulator, until that shows `text`.
fn wait_for(terminal: net.Conn, edit screen: tui.Pane, text: Str) {
  while not screen.frame(0).text().contains(text) {
    output = tasks.limit_waits(10s, () => terminal.next()) catch _ { none }
    _ = screen.push(output else panic("it didn't show {text}, but {screen.frame(0).text()}"))
  }
}

// Opens and closes the help after the keys, to know that they've all been handled.
fn type_keys(terminal: net.Conn, edit screen: tui.Pane, keys: Str) {
  terminal.add("{keys}?".bytes)
  wait_for(terminal, edit screen, "Work out which deposit")
  terminal.add("\r".bytes)
  wait_for(terminal, edit screen, "Trench")
}

// With A over every other deposit, the diagram is as wide as one can be.
fn read_widest_notebook(terminal: net.Conn, edit screen: tui.Pane) {
  terminal.add("d".bytes)
  wait_for(terminal, edit screen, "[M] [N] [O]")
  wait_for(terminal, edit screen, "Not before")
  type_keys(terminal, edit screen, "d")
}

fn main() {
  program = settings.program("PROGRAM") else panic("PROGRAM isn't set")
  options = exec.Start {
    input: :terminal,
    output: :terminal,
    rows: 24,
    columns: 80,
    input_permit: exec.any_input(),
  }

  :started(child) = exec.start("{program} 2", options) else panic("it didn't start")
  terminal = Exec.stream(child, :input) else panic("it has no terminal")
  var screen = tui.Pane.new(80, 24, 0)
  wait_for(terminal, edit screen, "site 2")
  terminal.add("x".bytes)
  wait_for(terminal, edit screen, "stone wall")

  type_keys(terminal, edit screen, "k".repeat(14))
  for _ in 0..14 {
    type_keys(terminal, edit screen, "h".repeat(22) + "{"x".repeat(12)}l".repeat(22) + "j")
  }

  letters = "abcdefghijklmno".char_list()
  for i, upper in letters {
    type_keys(terminal, edit screen, letters[i + 1..].map(lower => "r{upper}{lower}").join(""))
    if i == 0 { read_widest_notebook(terminal, edit screen) }
  }

  terminal.add("roa".bytes)
  wait_for(terminal, edit screen, "Refused: O over A would make a circle")
  terminal.add("vy".bytes)
  wait_for(terminal, edit screen, "Wrong: the ground shows the opposite")
  if screen.frame(0).text().contains("still in the ground") { panic("some ground was left") }
  terminal.add("qy".bytes)

  // Read to the end, since it can't end while the terminal's buffer is full.
  while tasks.limit_waits(10s, () => terminal.next()) is not none {}
  if not exec.wait_for_end(child) is :exited(0) { panic("it didn't end cleanly") }
}
