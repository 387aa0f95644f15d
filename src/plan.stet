// Draws the trench from above. A square is two cells wide, so that it looks square.
import graph
import extra/tui { Frame, Style }
import ./dig { Dig }
import ./material { Material }
import ./site { Find }
import ./square { Direction, Square, all_squares }

pub const columns = square.width * 2
pub const rows = square.height

pub const letter_style = Style { color: :numbered(231), background: :numbered(16), bold: true }
pub const find_style = Style { color: :numbered(16), background: :numbered(226), bold: true }

const student_style = Style {
  color: :numbered(51),
  background: :numbered(16),
  bold: true,
  reverse: true,
}

pub fn style_of(material: Material) -> Style {
  Style { color: :numbered(material.ink), background: :numbered(material.color) }
}

// Lettering that can be read on the material's color.
pub fn text_style(material: Material) -> Style {
  Style {
    ..style_of(material),
    color: :numbered(if material.is_dark { 231 } else { 16 }),
    bold: true,
  }
}

pub fn symbol(find: Find) -> Str {
  match find {
    :coin(_, _) => "$"
    :die(_, _) => "⚄"
  }
}

pub fn put(edit frame: Frame, square: Square, text: Str, style: Style) {
  frame.put(square.x * 2, square.y, text, style)
}

// The `traced` squares stand out.
pub fn draw(edit frame: Frame, dig: Dig, traced: [Square]) {
  draw_ground(edit frame, dig, traced, hidden: [dig.position])
  beside = if dig.showing_find(dig.position) is some(find) { symbol(find) } else { " " }
  put(edit frame, dig.position, "@{beside}", student_style)
}

// The trench without the student, and with `mark` in each of the `marked` squares.
pub fn draw_marked(edit frame: Frame, dig: Dig, marked: [Square], mark: Str, style: Style) {
  draw_ground(edit frame, dig, hidden: marked)
  for square in marked { put(edit frame, square, mark, style) }
}

// The trench without the student. The letters keep off any `hidden` squares, which the caller draws
// over.
pub fn draw_ground(edit frame: Frame, dig: Dig, traced: [Square] = [], hidden: [Square] = []) {
  for square in all_squares {
    material = dig.material(dig.top(square))
    put(edit frame, square, material.texture, Style {
      ..style_of(material),
      reverse: traced.has(square),
    })
  }

  for square in label_squares(dig, hidden) {
    letter = dig.seen.letter(dig.top(square))
    put(edit frame, square, "{letter}", letter_style)
  }

  for square in all_squares {
    if dig.showing_find(square) is some(find) {
      put(edit frame, square, " {symbol(find)}", find_style)
    }
  }
}

// A square near the middle of each patch of ground, where nothing else hides it.
fn label_squares(dig: Dig, hidden: [Square]) -> List<Square> {
  var labels = List<Square>(), done = Set<Square>()
  for start in all_squares {
    if done.has(start) { continue }
    patch = graph
      .reachable([start], square => {
        Direction.all
          .filter_map(side => square.next(side))
          .filter(next => dig.top(next) == dig.top(start))
      })
      .keys()

    done.extend(patch)
    middle = Square.at(
      patch.sum(square => square.x) / patch.size,
      patch.sum(square => square.y) / patch.size,
    ) else panic("an average of squares is in the trench")
    clear = patch.filter(square => not hidden.has(square) and dig.showing_find(square) is none)
    if clear.min_by(square => square.distance_to(middle)) is some(best) { labels.push(best) }
  }

  labels
}
