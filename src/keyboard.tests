// Types into the view, with no terminal.
import extra/term_ui as ui
import extra/tui { Frame }
import ./app { App }
import ./view

pub fn frame_after(edit session: ui.Session, edit state: App, keys: Str) -> Frame {
  session.send_keys(keys, uses_alt: false)
  session.render((edit provider) => with ui.View = edit provider { view.show(edit state) })
}
