// What the screen shows, and what each key does.
import extra/term_ui as ui
import extra/tui { Key, Run, Style }
import ./app { App, Prompt, Tone }
import ./order { DepositId }
import ./plan
import ./square { Direction }
import ./words

const heading = Style { bold: true }
const faint = Style { dim: true }

table walking_keys(direction: Direction) -> [Key; 2] {
  :north => [:up, :char('k')]
  :east  => [:right, :char('l')]
  :south => [:down, :char('j')]
  :west  => [:left, :char('h')]
}

table tone_style(tone: Tone) -> Style {
  :plain   => Style {}
  :good    => Style { color: :green }
  :warning => Style { color: :red, bold: true }
}

// This runs again after every key, so it changes the state only inside a handler.
pub fn show(edit app: App) {
  ui.label("Digging the Tavern Floor · site {app.number}", style: heading)
  trench(app)
  if app.prompt is some(prompt) {
    ui.text(question(app, prompt), style: Style { color: :cyan, bold: true })
  } else {
    ui.text(app.message.text, style: tone_style(app.message.tone))
  }

  ui.spacer()
  key_line([
    ("arrows", "walk"),
    ("Space", "scrape"),
    ("x", "strip"),
    ("e", "follow edge"),
    ("f", "go to find"),
    ("b", "bag"),
  ])
  key_line([("r", "record"), ("u", "erase"), ("q", "quit")])
  prompt_keys(edit app)
  trench_keys(edit app)
  if ui.is_pressed(:char('r')) { app.prompt = :pick(:record, none) }
  if ui.is_pressed(:char('u')) { app.prompt = :pick(:erase, none) }
  if ui.is_pressed(:char('q')) { ui.quit() }
}

fn question(app: App, prompt: Prompt) -> Text {
  match prompt {
    :pick(purpose, upper) => {
      verb = if purpose is :record { "Record" } else { "Erase the record" }
      sentence = if upper is some(first) {
        "{app.name(first)} lies over _"
      } else {
        "_ lies over …"
      }

      "{verb}: {sentence}   Press a letter, or Esc."
    }
  }
}

// An open prompt takes every key but Ctrl-C and its kind, so that a letter can't dig.
fn prompt_keys(edit app: App) {
  ui.intercept_keys(event => {
    prompt = app.prompt else return false
    :key(key, :plain) = event else return false
    match (prompt, key) {
      (:pick(purpose, upper), :char(letter)) => app.pick(purpose, upper, letter)
      else => app.prompt = none
    }

    true
  })
}

fn trench_keys(edit app: App) {
  for direction in Direction.all {
    for key in walking_keys(direction) {
      if ui.is_pressed(key) { app.walk(direction) }
    }
  }

  if ui.is_pressed(:char(' ')) { app.scrape() }
  if ui.is_pressed(:char('x')) { app.strip() }
  if ui.is_pressed(:char('e')) { app.follow_edge() }
  if ui.is_pressed(:char('f')) { app.go_to_find() }
  if ui.is_pressed(:char('b')) { app.bag() }
}

fn trench(app: App) {
  traced = if app.stretch is some(stretch) { stretch.edges.map(edge => edge.square) } else { [] }
  ui.row(height: :fixed(plan.rows + 2), gap: 1, () => {
    ui.panel("Trench", width: :fixed(plan.columns + 2), () => {
      ui.canvas((edit frame) => plan.draw(edit frame, app.dig, traced))
    })

    deposit_list(app)
  })

  underfoot = "You're on {app.name(app.dig.top(app.dig.position))}"
  waiting = app.dig.showing_find(app.dig.position).map(find => ", by {words.describe(find)}")
  ui.label("{underfoot}{waiting else ""}.", style: heading)
}

fn deposit_list(app: App) {
  ui.column(width: :fixed(33), () => {
    ui.label("  Deposit             Not before", style: faint)
    for deposit in app.dig.seen.deposits { ui.styled_text(deposit_row(app, deposit), wraps: false) }
  })
}

fn deposit_row(app: App, deposit: DepositId) -> List<Run> {
  material = app.dig.material(deposit)
  is_underfoot = deposit == app.dig.top(app.dig.position)
  year = app.dig.earliest_year(deposit).map(earliest => "{earliest}") else ""
  [
    Run { text: "{if is_underfoot { "@" } else { " " }} {app.letter(deposit)} ", style: heading },
    Run { text: material.texture, style: plan.style_of(material) },
    Run { text: " {material.title.pad_end(21)}{year}", style: Style { bold: is_underfoot } },
  ]
}

fn key_line(keys: [(Str, Str)]) {
  runs = keys.flat_map(((key, action)) => [
    Run { text: key, style: heading },
    Run { text: " {action}  ", style: faint },
  ])
  ui.styled_text(runs, wraps: false)
}
