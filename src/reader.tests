// Reads what's on the screen back from its text: a diagram, the dates or a message.
import ./app { App }
import ./chart { Line }
import ./history { SiteNumber }
import ./keyboard { screen_of, smallest }

// Reads a drawing as a person would: down from each box, along each branch, and never up or against
// an arrow. Whatever goes down from just beneath a box is taken to come from it, and every line has
// to end at a box.
pub fn read_back(rows: [Text]) -> List<Line> {
  grid = rows.map(row => row.pad_end(200).char_list())
  var lines = List<Line>()
  for y, row in grid {
    for x, upper in row {
      if upper is 'A'..='Z' and grid.get(y + 1) is some(below) and below[x] is not ' ' | '─' {
        lines.append(trace_down(grid, x, y + 1).map(lower => Line { upper, lower }))
      }
    }
  }

  lines
}

fn trace_down(grid: [List<Char>], x: Int, y: Int) -> List<Char> {
  row = grid.get(y) else panic("a line ends nowhere")
  match row[x] {
    'A'..='Z' => [row[x]]
    '│' | '┐' | '┬' => trace_down(grid, x, y + 1)
    '└' => trace_across(grid, x, y, 1)
    '┘' => trace_across(grid, x, y, -1)
    '├' if row[x + 1] != '<' => trace_down(grid, x, y + 1) + trace_across(grid, x, y, 1)
    '┤' if row[x - 1] != '>' => trace_down(grid, x, y + 1) + trace_across(grid, x, y, -1)
    '├' | '┤' => trace_down(grid, x, y + 1)
    else => panic("a line ends nowhere")
  }
}

fn trace_across(grid: [List<Char>], from: Int, y: Int, step: Int) -> List<Char> {
  x = from + step
  match grid[y][x] {
    '─' | '│' => trace_across(grid, x, y, step)
    '>' | '<' => trace_down(grid, x + step, y + 1)
    '┬' => trace_down(grid, x, y + 1) + trace_across(grid, x, y, step)
    '┐' => trace_down(grid, x, y + 1)
    else => panic("a line ends nowhere")
  }
}

pub const notebook_title = " Sequence diagram"
pub const her_title = "Your diagram"
pub const grounds_title = "What the ground could show"

// Reads the diagram that's drawn under `title`. It reaches to the side of its panel or the next
// title, and down to the first words.
pub fn diagram_under(screen: Str, title: Str) -> Set<Line> {
  rows = screen.lines()
  top = rows.find_where(row => row.contains(title)) else panic("the screen has no {title}")
  (before, some(after)) = rows[top].cut_text(title) else panic("it's in this row")
  start = before.char_count()
  (gap, neighbor) = after.replace(grounds_title, "╮").cut_text("╮")
  stop = if neighbor is none { 200 } else { start + title.size + gap.char_count() }
  below = rows[top + 1..].map(
    row => row.pad_end(200).char_list()[start..stop].map(char => "{char}").join("")
  )
  end = below.find_where(row => row.bytes.any(byte => byte is 'a'..='z')) else below.size
  Set.of(read_back(below[..end]))
}

// The page has the heading, and a whole row for each deposit, with its year if it has one.
pub fn expect_every_date(state: App, page: Str) {
  expect page.contains("Not before")
  rows = page.lines().map(row => row.pad_end(row.char_count() + 30))
  for deposit in state.dig.seen.deposits {
    material = state.dig.material(deposit)
    year = state.dig.earliest_year(deposit).map(earliest => "{earliest}") else "    "
    entry = "{state.letter(deposit)} {material.texture} {material.title.pad_end(21)}{year}"
    expect rows.any(row => row.contains(entry))
  }
}

// Types the keys on a screen with the fewest rows, and reads the message back.
pub fn expect_whole_message(edit state: App, keys: Str, columns: Int) {
  screen = screen_of(edit state, keys, (columns, smallest.1))

  // Beside the trench, the rest of a row is the diagram's panel.
  width = if state.page is :trench { smallest.0 } else { columns }
  rows =
    screen.lines().map(row => row.char_list().first_items(width).map(char => "{char}").join(""))
  expect rows.map(row => row.trim()).join(" ").contains(state.message.text)
}

// What she's told after these keys, on a new dig at the smallest screen.
pub fn told_after(number: SiteNumber, keys: Str) -> Text {
  var state = App.new(number)
  expect_whole_message(edit state, keys, smallest.0)
  state.message.text
}
