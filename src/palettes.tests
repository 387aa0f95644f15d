// Checks the screen as a terminal shows it. One with 16 colors gets the nearest to each of the 256,
// so two colors that differ in a frame may be the same there.
import colors { ColorSupport }
import extra/term_ui as ui
import extra/tui { Color, Frame }
import ./app { App }
import ./dig { Dig }
import ./history { SiteNumber }
import ./keyboard { frame_after, frame_of, right, to_review }
import ./material { Material }
import ./plan
import ./samples { Actions, at }
import ./site { Deposit, Site }

data Cell { char: Char, ink: Color, background: Color, is_reversed: Bool }

// The rows of a terminal that has been sent this frame.
fn shown(frame: Frame, palette: ColorSupport) -> List<List<Cell>> {
  var display = tui.Display.new(tui.Modes { palette })
  var terminal = tui.Pane.new(tui.Dimension(frame.columns), tui.Dimension(frame.rows), 0)
  _ = terminal.push(display.draw(frame).bytes)
  terminal.frame(0).runs().map(row => row.flat_map(run => run.text.char_list().map(char => {
    Cell {
      char,
      ink: run.style.color,
      background: run.style.background,
      is_reversed: run.style.reverse,
    }
  })))
}

// Whatever is drawn in its own background color.
fn invisible(rows: [List<Cell>]) -> Set<Char> {
  Set.of(rows.flat_map(row => row.filter_map(cell => {
    if cell.char != ' ' and cell.ink is not :usual and cell.ink == cell.background {
      cell.char
    } else {
      none
    }
  })))
}

test "with 16 colors, the textures show in the trench, the list and the section" {
  var state = App.new(each(2, 7))
  for keys in ["x", "ee", to_review(:section)] {
    expect invisible(shown(frame_of(edit state, keys), :ansi16)) == Set()
  }
}

test "with 16 colors, a stretch stands out from the rest of the brick floor" {
  var state = App.new(2)
  rows = shown(frame_of(edit state, "xee"), :ansi16)
  here = state.dig.position
  for north in 1..=6 {
    cell = rows[2 + here.y - north][1 + 2 * here.x]
    expect cell.char == '┴' and cell.is_reversed and cell.ink != cell.background
  }
}

// The first two squares of a trench of this material, where she has followed the edge of the
// second.
fn swatch(material: Material, palette: ColorSupport) -> List<Cell> {
  var frame = Frame.new((plan.columns, plan.rows))
  plan.draw(edit frame, Dig.new(Site.new(Deposit { material, laid: 1600 })), [at(1, 0)])
  copy shown(frame, palette)[0][..4]
}

const palettes: List<ColorSupport> = [:no_color, :ansi16, :ansi256]

test "on any terminal, each material shows a texture of its own" {
  palette = each(palettes)
  var textures = Set<List<Char>>()
  for material in Material.all {
    cells = swatch(material, palette)
    expect invisible([cells]) == Set()
    textures.add(cells[..2].map(cell => cell.char))
  }

  expect textures.size == Material.all.size and not textures.has([' ', ' '])
}

test "on any terminal, a stretch stands out on each material" {
  cells = swatch(each(Material.all), each(palettes))
  for i in 0..2 {
    (plain, followed) = (cells[i], cells[i + 2])
    expect followed.is_reversed and not plain.is_reversed

    // A reversed cell has its ink behind it. The usual ink isn't the usual background.
    expect followed.ink is :usual or followed.ink != plain.background
  }
}

test "nothing on any page is drawn in its own background color" (
  number: SiteNumber,
  actions: Actions,
) {
  set_time_limit(180s)
  var dig = Dig.new(history.invent(number))
  _ = dig.strip()
  for action in actions { samples.act(edit dig, action) }

  var state = App.of(number, dig), session = ui.Session.new((120, 60))
  pages: List<Text> = ["e", "xy", "d", "?", "\rvy"] + List.filled(5, Text(right))
  for keys in pages {
    frame = frame_after(edit session, edit state, keys)
    for palette in palettes { expect invisible(shown(frame, palette)) == Set() }
  }
}
