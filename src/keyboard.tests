// Types into the view, with no terminal.
import extra/term_ui as ui
import extra/tui { Frame }
import ./app { App }
import ./dig { Dig }
import ./history { SiteNumber }
import ./samples { small_site }
import ./view

// Sizes of window, as columns and rows.
pub const smallest = (80, 22)
pub const standard = (80, 24)

// Types into a window that stays open, and so keeps its focus and how far it has scrolled.
pub fn frame_after(edit session: ui.Session, edit state: App, keys: Str) -> Frame {
  session.send_keys(keys, uses_alt: false)
  session.render((edit provider) => with ui.View = edit provider { view.show(edit state) })
}

// Types into a new window, as the helpers below all do.
pub fn frame_of(edit state: App, keys: Str, size: (Int, Int) = smallest) -> Frame {
  var session = ui.Session.new(size)
  frame_after(edit session, edit state, keys)
}

pub fn type_keys(edit state: App, keys: Str) { _ = frame_of(edit state, keys) }

pub fn screen_of(edit state: App, keys: Str, size: (Int, Int) = smallest) -> Text {
  frame_of(edit state, keys, size).text()
}

// The screen with its rows joined by spaces, so that a message is found wherever it wraps.
pub fn unwrapped(edit state: App, keys: Str, size: (Int, Int) = smallest) -> Text {
  screen_of(edit state, keys, size).replace("\n", " ")
}

// A new dig of a numbered site, after these keys.
pub fn dig_after(number: SiteNumber, keys: Str) -> App {
  var state = App.new(number)
  type_keys(edit state, keys)
  state
}

// A new dig of the small site. She starts over the brick floor, one step east of the shilling. If
// she begins by stripping the soil (A), then B is the clay, C the brick and D the ash.
pub fn small_dig() -> App { App.of(1, Dig.new(small_site())) }

// The unwrapped screen, after these keys on a new dig of the small site.
pub fn on_small_site(keys: Str) -> Text {
  var state = small_dig()
  unwrapped(edit state, keys, standard)
}
