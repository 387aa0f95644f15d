// Checks the screen as a terminal shows it. One with 16 colors gets the nearest to each of the 256,
// so two colors that differ in a frame may be the same there.
import colors { ColorSupport }
import extra/term_ui as ui
import extra/tui { Color, Frame }
import ./app { App }
import ./keyboard { frame_after }

data Cell { char: Char, ink: Color, background: Color, is_reversed: Bool }

// The rows of a terminal that has been sent this frame.
fn shown(frame: Frame, palette: ColorSupport) -> List<List<Cell>> {
  var display = tui.Display.new(tui.Modes { palette })
  var terminal = tui.Pane.new(tui.Dimension(frame.columns), tui.Dimension(frame.rows), 0)
  _ = terminal.push(display.draw(frame).bytes)
  terminal.frame(0).runs().map(row => row.flat_map(run => run.text.char_list().map(char => {
    Cell {
      char,
      ink: run.style.color,
      background: run.style.background,
      is_reversed: run.style.reverse,
    }
  })))
}

// Whatever is drawn in its own background color.
fn invisible(rows: [List<Cell>]) -> Set<Char> {
  Set.of(rows.flat_map(row => row.filter_map(cell => {
    if cell.char != ' ' and cell.ink is not :usual and cell.ink == cell.background {
      cell.char
    } else {
      none
    }
  })))
}

fn with_16_colors(edit state: App, keys: Str) -> List<List<Cell>> {
  var session = ui.Session.new((80, 22))
  shown(frame_after(edit session, edit state, keys), :ansi16)
}

test "with 16 colors, the textures show in the trench, the list and the section" {
  var state = App.new(each(2, 7))
  for keys in ["x", "ee", "vy{"\x1b[C".repeat(5)}"] {
    expect invisible(with_16_colors(edit state, keys)) == Set()
  }
}

test "with 16 colors, a stretch stands out from the rest of the brick floor" {
  var state = App.new(2)
  rows = with_16_colors(edit state, "xee")
  here = state.dig.position
  for north in 1..=6 {
    cell = rows[2 + here.y - north][1 + 2 * here.x]
    expect cell.char == '┴' and cell.is_reversed and cell.ink != cell.background
  }
}
