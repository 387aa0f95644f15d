// tavern [SITE]
//
// An excavation trainer: dig a buried tavern, and work out the order in which its layers formed.
import cli
import io
import screen_io { ScreenIo }
import terminal
import extra/term_ui as ui
import ./app { App }
import ./history { SiteNumber }
import ./view

// Dig a buried tavern, and work out the order in which its layers formed.
data Options {
  site: SiteNumber?,  // dig this site, and not a random one
}

Options is cli.Cli { site as "SITE" }

// How long the program has to finish after a signal such as SIGTERM.
const time_to_stop = 5s

// Takes over the terminal, runs the view until it ends, and then puts the terminal back.
fn run_on_screen(edit state: App) -> ui.Ending {
  // Esc and a quick letter are two keys.
  options = ui.Options { uses_mouse: false, uses_alt: false }
  (ending, received) = terminal.full_screen(time_to_stop, screen => with ScreenIo = screen.io() {
    ui.run(edit state, options, (edit draft, edit provider) => with ui.View = edit provider {
      view.show(edit draft)
    })
  })

  // If a signal stopped the program, it exits by that signal once main has returned.
  if received is some(signal) { Signals.exit_with_signal(signal) }
  ending
}

fn main() -> u8 {
  options = cli.read<Options>("tavern") catch e { return cli.report(e) }
  var state = App.new(options.site else app.random_site())
  ending = run_on_screen(edit state) catch e {
    return io.report(1, "tavern: can't use the terminal: {e}")
  }

  match ending {
    :quit => 0
    :interrupted => 130  // as a shell reports Ctrl-C
  }
}
