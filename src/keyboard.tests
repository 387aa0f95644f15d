// Types into the view, with no terminal.
import extra/term_ui as ui
import extra/tui { Frame }
import ./app { App }
import ./dig { Dig }
import ./history { SiteNumber }
import ./samples { small_site }
import ./view

pub const up = "\x1b[A"
pub const down = "\x1b[B"
pub const right = "\x1b[C"
pub const left = "\x1b[D"
pub const page_up = "\x1b[5~"
pub const page_down = "\x1b[6~"
pub const escape = "\x1b"
pub const enter = "\r"

// Each printable character, and each other key that a widget might take. \x7f is Backspace.
pub const plain_keys: List<Text> = List.filled_by(95, i => "{Char(u8(' ' + i))}")
  + [up, down, right, left, page_up, page_down, escape, enter, "\t", "\x7f"]

// From left to right.
pub type ReviewPage = marks | diagrams | dug_away | digging | real_history | section

// The keys that turn from one page of the review to a later one.
pub fn turn(from: ReviewPage, to: ReviewPage) -> Text { right.repeat(Int(to) - Int(from)) }

// The keys that end the dig, and open its review at this page.
pub fn to_review(page: ReviewPage) -> Text { "vy{turn(:marks, page)}" }

// Sizes of window, as columns and rows.
pub const smallest = (80, 22)
pub const standard = (80, 24)

// Types into a window that stays open, and so keeps its focus and how far it has scrolled.
pub fn frame_after(edit session: ui.Session, edit state: App, keys: Str) -> Frame {
  session.send_keys(keys, uses_alt: false)
  session.render((edit provider) => with ui.View = edit provider { view.show(edit state) })
}

// Types into a new window, as the helpers below all do.
pub fn frame_of(edit state: App, keys: Str, size: (Int, Int) = smallest) -> Frame {
  var session = ui.Session.new(size)
  frame_after(edit session, edit state, keys)
}

pub fn type_keys(edit state: App, keys: Str) { _ = frame_of(edit state, keys) }

pub fn screen_of(edit state: App, keys: Str, size: (Int, Int) = smallest) -> Text {
  frame_of(edit state, keys, size).text()
}

// The screen with its rows joined by spaces, so that a message is found wherever it wraps.
pub fn unwrapped(edit state: App, keys: Str, size: (Int, Int) = smallest) -> Text {
  screen_of(edit state, keys, size).replace("\n", " ")
}

// The page that `keys` open on the shortest screen, as she'd see it by pressing Down
// to its end. The part that scrolls ends above row `bottom`.
pub fn scrolled_page(edit state: App, keys: Str, bottom: Size, columns: Int = smallest.0) -> Text {
  var session = ui.Session.new((columns, smallest.1))
  var screen = frame_after(edit session, edit state, keys).text()
  var page = screen.lines()[..bottom].join("\n")
  loop {
    next = frame_after(edit session, edit state, down).text()
    if next == screen { return page }
    page.add("\n{next.lines()[bottom - 1]}")
    screen = next
  }
}

// A new dig of a numbered site, after these keys.
pub fn dig_after(number: SiteNumber, keys: Str) -> App {
  var state = App.new(number)
  type_keys(edit state, keys)
  state
}

// A new dig of the small site. She starts over the brick floor, one step east of the shilling. If
// she begins by stripping the soil (A), then B is the clay, C the brick and D the ash.
pub fn small_dig() -> App { App.of(1, Dig.new(small_site())) }

// The unwrapped screen, after these keys on a new dig of the small site.
pub fn on_small_site(keys: Str) -> Text {
  var state = small_dig()
  unwrapped(edit state, keys, standard)
}
