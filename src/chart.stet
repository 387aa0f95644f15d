// Draws a sequence diagram (a Harris matrix) as text, with the latest deposits at the top.
//
//     [A]
//      ├───┐
//     [B] [C]
//      ├<──┘
//     [D]
//
// Each deposit has a lane, which opens below the first deposit that lies over it. Any other joins
// that lane by an arrow, on a row of its own, so that no line can be read in two ways. The layout
// only knows letters, and so can't hint at the real order.

pub data Line { upper: Char, lower: Char }

const lane_width = 4

type Chart {
  // The deposit that each lane leads down to, or has just left.
  lanes: List<Char?>,
  // The lanes that end in the last row of boxes. A branch that came down in one would seem to hang
  // from its box.
  dead_ends: List<Size> = [],
  rows: List<Text> = [],
}

// The lines can't make a circle.
pub fn draw(lines: [Line]) -> List<Text> {
  var waiting = Set.of(lines.flat_map(line => [line.upper, line.lower])).keys().sorted()
  var chart = Chart { lanes: uppermost(waiting, lines).map(letter => some(letter)) }
  while not waiting.is_empty() {
    tier = uppermost(waiting, lines)
    if tier.is_empty() { panic("the lines make a circle") }
    waiting.retain(letter => not tier.has(letter))
    chart.add_boxes(tier)
    chart.end_lanes(tier.filter(letter => not lines.any(line => line.upper == letter)))

    rows_before = chart.rows.size
    for letter in tier {
      beneath = lines.filter(line => line.upper == letter).map(line => line.lower)
      if not beneath.is_empty() { chart.connect(letter, beneath.sorted()) }
    }

    if chart.rows.size == rows_before and not waiting.is_empty() {
      chart.add_row(chart.plain_row())
    }
  }

  chart.rows
}

fn uppermost(letters: [Char], lines: [Line]) -> List<Char> {
  letters.filter(letter => not lines.any(line => line.lower == letter and letters.has(line.upper)))
}

fn middle(lane: Size) -> Size { lane * lane_width + 1 }

fn Chart.add_boxes(edit self, tier: [Char]) {
  var row = @plain_row()
  for letter in tier {
    at = middle(@lane_of(letter))
    (row[at - 1], row[at], row[at + 1]) = ('[', letter, ']')
  }

  @add_row(row)
}

fn Chart.end_lanes(edit self, letters: [Char]) {
  @dead_ends = letters.map(letter => @lane_of(letter))
  for lane in @dead_ends { @lanes[lane] = none }
}

fn Chart.connect(edit self, letter: Char, beneath: [Char]) {
  lane = @lane_of(letter)
  joined = beneath.filter(lower => @lanes.has(lower))
  opened = beneath.filter(lower => not @lanes.has(lower))
  for i, lower in joined {
    @join(lane, @lane_of(lower), goes_on: i + 1 < joined.size or not opened.is_empty())
  }

  @lanes[lane] = opened.first()
  if opened.size > 1 { @fork(lane, opened[1..]) }
}

fn Chart.join(edit self, from: Size, to: Size, goes_on: Bool) {
  var row = @row_across(min(from, to), max(from, to))
  (start, end) = (middle(from), middle(to))
  if from < to {
    (row[start], row[end - 1], row[end]) = (if goes_on { '├' } else { '└' }, '>', '┤')
  } else {
    (row[start], row[end + 1], row[end]) = (if goes_on { '┤' } else { '┘' }, '<', '├')
  }

  @add_row(row)
}

// Opens a lane for each letter, in the nearest free places to the right.
fn Chart.fork(edit self, from: Size, letters: [Char]) {
  var opened = List<Size>(), lane = from
  for letter in letters {
    while lane < @lanes.size and (@lanes[lane] is not none or @dead_ends.has(lane)) { lane += 1 }
    @lanes.grow_to(lane + 1, none)
    @lanes[lane] = letter
    opened.push(lane)
  }

  var row = @row_across(from, lane)
  row[middle(from)] = '├'
  for new_lane in opened {
    row[middle(new_lane)] = if new_lane == lane { '┐' } else { '┬' }
  }

  @add_row(row)
}

fn Chart.lane_of(self, letter: Char) -> Size { @lanes.find(letter) else panic("it has a lane") }

fn Chart.plain_row(self) -> List<Char> {
  var row = List.filled(@lanes.size * lane_width, Char(' '))
  for lane, letter in @lanes {
    if letter is not none { row[middle(lane)] = '│' }
  }

  row
}

// A line from one lane to another, which passes behind those in between.
fn Chart.row_across(self, left: Size, right: Size) -> List<Char> {
  var row = @plain_row()
  for at in middle(left)..middle(right) {
    if row[at] == ' ' { row[at] = '─' }
  }

  row
}

fn Chart.add_row(edit self, row: [Char]) {
  @rows.push(row.map(char => "{char}").join("").trim_end())
}
