// Reads sequence diagrams back from their text.
import ./chart { Line }

// Reads a drawing as a person would: down from each box, along each branch, and never up or against
// an arrow. Whatever goes down from just beneath a box is taken to come from it, and every line has
// to end at a box.
pub fn read_back(rows: [Text]) -> List<Line> {
  grid = rows.map(row => row.pad_end(200).char_list())
  var lines = List<Line>()
  for y, row in grid {
    for x, upper in row {
      if upper is 'A'..='Z' and grid.get(y + 1) is some(below) and below[x] is not ' ' | '─' {
        lines.append(trace_down(grid, x, y + 1).map(lower => Line { upper, lower }))
      }
    }
  }

  lines
}

fn trace_down(grid: [List<Char>], x: Int, y: Int) -> List<Char> {
  row = grid.get(y) else panic("a line ends nowhere")
  match row[x] {
    'A'..='Z' => [row[x]]
    '│' | '┐' | '┬' => trace_down(grid, x, y + 1)
    '└' => trace_across(grid, x, y, 1)
    '┘' => trace_across(grid, x, y, -1)
    '├' if row[x + 1] != '<' => trace_down(grid, x, y + 1) + trace_across(grid, x, y, 1)
    '┤' if row[x - 1] != '>' => trace_down(grid, x, y + 1) + trace_across(grid, x, y, -1)
    '├' | '┤' => trace_down(grid, x, y + 1)
    else => panic("a line ends nowhere")
  }
}

fn trace_across(grid: [List<Char>], from: Int, y: Int, step: Int) -> List<Char> {
  x = from + step
  match grid[y][x] {
    '─' | '│' => trace_across(grid, x, y, step)
    '>' | '<' => trace_down(grid, x + step, y + 1)
    '┬' => trace_down(grid, x, y + 1) + trace_across(grid, x, y, step)
    '┐' => trace_down(grid, x, y + 1)
    else => panic("a line ends nowhere")
  }
}
