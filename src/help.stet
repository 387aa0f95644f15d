// The page that explains the job and the keys.
import extra/term_ui as ui
import extra/tui { Run }
import ./look { heading }

const job =
  "Work out which deposit lies over which, and record it before you dig the evidence away. "
    + "Dig in sequence, latest first: follow edges to find a deposit that nothing covers, "
    + "record what it lies on, bag its finds and strip it. "
    + "The review calls a strip too soon if any edge could have warned you, but never judges a scrape. "
    + "An edge shows an order only where one deposit rests directly on the other, "
    + "so two deposits may have an order that their edge doesn't show."

const keys: List<(Text, Text)> = [
  ("arrows, hjkl", "Walk. You are the @. The letters only say what you found first."),
  ("Space", "Scrape this square, and see what comes up beneath."),
  ("x", "Strip all that shows of this deposit, too fast to see under it."),
  ("e", "Follow this deposit's edge. Press it again to go further."),
  ("f, b", "Go to the nearest coin ($) or die (⚄), and bag it."),
  ("r, u", "Record what lies over what, or erase it: r, c, d is C over D."),
  ("d, v", "See your diagram and finds, or end the dig and see the review."),
]

const advice = "A ✓ in the list means that you've dug away all that shows of a deposit. "
  + "It goes if you uncover more. "
  + "If you uncover a find underfoot, Space and x dig nothing until you press another key. "
  + "After that, a stroke throws out an unbagged find. "
  + "A deposit can't be older than a coin in it, but may be much younger. "
  + "If the ground can't show an order, you won't be marked on it."

pub fn show() {
  ui.scroll("help", () => ui.column(gap: 1, padding: (1, 0), () => {
    ui.text(job)
    ui.column(() => {
      for (key, action) in keys {
        ui.styled_text([Run { text: key.pad_end(14), style: heading }, Run { text: action }])
      }
    })

    ui.text(advice)
  }))
}
