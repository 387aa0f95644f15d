import random
import ./reader { read_back }

type Few = u8 where it < 9

fn lines_of(pairs: Str) -> List<Line> {
  pairs.words().map(pair => Line { upper: Char(pair[0]), lower: Char(pair[1]) })
}

expect draw([]).is_empty()
expect draw(lines_of("AB BC")) == ["[A]", " │", "[B]", " │", "[C]"]
expect draw(lines_of("AB AC BD CD")) == ["[A]", " ├───┐", "[B] [C]", " ├<──┘", "[D]"]

test "no line hangs from a deposit that lies over nothing" {
  expect draw(lines_of("AB AC BD BE")) == ["[A]", " ├───┐", "[B] [C]", " ├───────┐", "[D]     [E]"]
}

test "no branch comes down just beneath a deposit that it isn't from" {
  expect draw(lines_of("BD CA DE DF"))
    == ["[B] [C]", " │   │", "[D] [A]", " ├───────┐", "[E]     [F]"]
}

test "a drawing reads back as the lines that it was given" (pairs: List<(Few, Few)>, seed: u32) {
  var letters = "ABCDEFGHI".char_list(), rng = random.new(seed), lines = List<Line>()
  rng.shuffle(edit letters)
  for (a, b) in pairs {
    if a != b {
      lines.push_unique(Line { upper: letters[min(a, b)], lower: letters[max(a, b)] })
    }
  }

  found = read_back(draw(lines))
  expect Set.of(found) == Set.of(lines) and found.size == lines.size
  expect draw(lines.reversed()) == draw(lines)
}

test "a drawing of the whole alphabet reads back, whether it's sparse or dense" (seed: u32) {
  var letters = "ABCDEFGHIJKLMNOPQRSTUVWXYZ".char_list(), rng = random.new(seed)
  rng.shuffle(edit letters)
  for density in [0.05, 0.2, 0.6] {
    var lines = List<Line>()
    for i, upper in letters {
      for lower in letters[i + 1..] {
        if rng.chance(density) { lines.push(Line { upper, lower }) }
      }
    }

    found = read_back(draw(lines))
    expect Set.of(found) == Set.of(lines) and found.size == lines.size
  }
}
