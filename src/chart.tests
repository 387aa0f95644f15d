import random

type Few = u8 where it < 9

fn lines_of(pairs: Str) -> List<Line> {
  pairs.words().map(pair => Line { upper: Char(pair[0]), lower: Char(pair[1]) })
}

expect draw([]).is_empty()
expect draw(lines_of("AB BC")) == ["[A]", " │", "[B]", " │", "[C]"]
expect draw(lines_of("AB AC BD CD")) == ["[A]", " ├───┐", "[B] [C]", " ├<──┘", "[D]"]

// Reads a drawing as a person would: down from each box, along each branch, and never up or against
// an arrow.
fn read_back(rows: [Text]) -> List<Line> {
  grid = rows.map(row => row.pad_end(200).char_list())
  var lines = List<Line>()
  for y, row in grid {
    for x, upper in row {
      if upper is 'A'..='Z' {
        lines.append(trace_down(grid, x, y + 1).map(lower => Line { upper, lower }))
      }
    }
  }

  lines
}

fn trace_down(grid: [List<Char>], x: Int, y: Int) -> List<Char> {
  row = grid.get(y) else return []
  match row[x] {
    'A'..='Z' => [row[x]]
    '│' => trace_down(grid, x, y + 1)
    '└' => trace_across(grid, x, y, 1)
    '┘' => trace_across(grid, x, y, -1)
    '├' if row[x + 1] != '<' => trace_down(grid, x, y + 1) + trace_across(grid, x, y, 1)
    '┤' if row[x - 1] != '>' => trace_down(grid, x, y + 1) + trace_across(grid, x, y, -1)
    '├' | '┤' => trace_down(grid, x, y + 1)
    else => []
  }
}

fn trace_across(grid: [List<Char>], from: Int, y: Int, step: Int) -> List<Char> {
  x = from + step
  match grid[y][x] {
    '─' | '│' => trace_across(grid, x, y, step)
    '>' | '<' => trace_down(grid, x + step, y + 1)
    '┬' => trace_down(grid, x, y + 1) + trace_across(grid, x, y, step)
    '┐' => trace_down(grid, x, y + 1)
    else => panic("a line ends nowhere")
  }
}

test "a drawing reads back as the lines that it was given" (pairs: List<(Few, Few)>, seed: u32) {
  var letters = "ABCDEFGHI".char_list(), rng = random.new(seed), lines = List<Line>()
  rng.shuffle(edit letters)
  for (a, b) in pairs {
    if a != b {
      lines.push_unique(Line { upper: letters[min(a, b)], lower: letters[max(a, b)] })
    }
  }

  found = read_back(draw(lines))
  expect Set.of(found) == Set.of(lines) and found.size == lines.size
  expect draw(lines.reversed()) == draw(lines)
}
