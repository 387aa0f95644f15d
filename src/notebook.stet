// The student's notebook: the diagram that her records build, the records, her finds and the dates
// that they give.
import extra/term_ui as ui
import extra/tui { Run }
import ./app { App }
import ./look { faint, heading }
import ./order { DepositId }
import ./plan
import ./words

// Room for a panel's borders and its scrollbar.
const margins = 3

// No row of the list of deposits is wider than this.
const list_heading = "  Deposit             Not before"

// The list of deposits is beside the panel if all of it fits there, and otherwise under the
// diagram.
pub fn page(app: App, columns: Size) {
  width = max(width_needed(app), plan.columns + 2)
  ui.row(height: :fill, gap: 1, () => {
    if width + 1 + list_heading.size <= columns {
      show(app, width, takes_focus: true)
      deposit_list(app)
    } else {
      show(app, columns, takes_focus: true, lists_deposits: true)
    }
  })
}

fn width_needed(app: App) -> Size {
  look.widest(look.diagram_rows(app.dig.seen, app.dig.diagram.records)) + margins
}

// Without the focus, only Page Up and Page Down scroll it, and the arrows are free for walking.
pub fn show(app: App, width: Size, takes_focus: Bool, lists_deposits: Bool = false) {
  ui.panel("Sequence diagram, latest at the top", width: :fixed(width), height: :fill, () => {
    ui.scroll("notebook", takes_focus: takes_focus, () => {
      diagram(app, width)
      if lists_deposits {
        ui.label("")
        deposit_list(app)
      }

      records(app)
      finds(app)
    })
  })
}

// A diagram with its side cut off would show less order than she recorded.
fn diagram(app: App, width: Size) {
  rows = look.diagram_rows(app.dig.seen, app.dig.diagram.records)
  if look.widest(rows) + margins > width {
    return ui.text("Your diagram is too wide to fit here. Press d to see it.", style: faint)
  }

  look.diagram(app.dig.site.value, app.dig.seen, rows)
}

fn records(app: App) {
  links = app.dig.diagram.records
  if links.is_empty() {
    return ui.text("Nothing is recorded yet. Press r, and two letters.", style: faint)
  }

  unplaced = app.dig.seen.deposits.filter(deposit => {
    not links.any(link => link.upper == deposit or link.lower == deposit)
  })

  look.subheading("Records")
  for upper in app.dig.seen.deposits {
    beneath = links.filter(link => link.upper == upper).map(link => "{app.letter(link.lower)}")
    if not beneath.is_empty() {
      ui.text("{app.letter(upper)} lies over {words.listed(beneath.sorted())}")
    }
  }

  if not unplaced.is_empty() {
    ui.text(
      "Not placed yet: {words.listed(unplaced.map(deposit => "{app.letter(deposit)}"))}",
      style: faint,
    )
  }
}

fn finds(app: App) {
  if app.dig.bag.is_empty() { return }
  look.subheading("Finds")
  for line in app.dig.bag
      .map(found => "{app.letter(found.deposit)}: {words.describe(found.find)}")
      .sorted() {
    ui.text(line)
  }
}

pub fn deposit_list(app: App) {
  ui.column(width: :fill, () => {
    ui.label(list_heading, style: faint)
    for deposit in app.dig.seen.deposits { ui.styled_text(deposit_row(app, deposit), wraps: false) }
  })
}

fn deposit_row(app: App, deposit: DepositId) -> List<Run> {
  marker = if deposit == app.dig.top(app.dig.position) {
    "@ "
  } else if app.dig.is_ticked(deposit) {
    "✓ "
  } else {
    "  "
  }

  year = app.dig.earliest_year(deposit).map(earliest => "{earliest}") else ""
  entry = look.legend_entry(app.letter(deposit), app.dig.material(deposit))
  [Run { text: marker, style: heading }] + entry + [Run { text: "    {year}" }]
}
