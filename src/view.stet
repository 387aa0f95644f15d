// What the screen shows, and what each key does.
import extra/term_ui as ui
import extra/tui { Key, Style }
import ./app { App, Prompt, Tone, random_site }
import ./help
import ./look { heading, key_line }
import ./notebook
import ./plan
import ./review_view
import ./square { Direction }
import ./words

const min_columns = 80
const min_rows = 22

// From this width on, the diagram is always in sight.
const wide_columns = 120

table walking_keys(direction: Direction) -> [Key; 2] {
  :north => [:up, :char('k')]
  :east  => [:right, :char('l')]
  :south => [:down, :char('j')]
  :west  => [:left, :char('h')]
}

table tone_style(tone: Tone) -> Style {
  :plain   => Style {}
  :good    => Style { color: :green }
  :warning => Style { color: :red, bold: true }
}

// This runs again after every key, so it changes the state only inside a handler.
pub fn show(edit app: App) {
  ui.with_size((columns, rows) => {
    if columns < min_columns or rows < min_rows { return too_small() }

    ui.label("Digging the Tavern Floor · site {app.number}", style: heading)
    trowel_keys(edit app)
    prompt_keys(edit app)
    if app.review is not none { return review_page(edit app) }

    match app.page {
      :trench => trench_page(edit app, columns)
      :notebook => notebook_page(edit app, columns)
      :help => return help_page(edit app)
    }

    if ui.is_pressed(:char('?')) { app.page = :help }
    if ui.is_pressed(:char('v')) { app.prompt = :finish }
    if ui.is_pressed(:char('q')) { app.prompt = :quit }
  })
}

// She mustn't dig where she can't see.
fn too_small() {
  ui.text("Make the window at least {min_columns} by {min_rows}, or press Ctrl-C to quit.")
}

fn trench_page(edit app: App, columns: Size) {
  ui.row(height: :fill, () => {
    ui.column(width: :fixed(min_columns), () => {
      trench(app)
      message_line(app)
      trench_key_lines()
    })

    if columns >= wide_columns {
      notebook.show(app, width: columns - min_columns, takes_focus: false)
    }
  })

  trench_keys(edit app)
  record_keys(edit app)
  if ui.is_pressed(:char('d')) { app.page = :notebook }
}

// These only take the room that's left, so on a short screen they give way to a long message.
fn trench_key_lines() {
  ui.column(height: :fill, () => {
    ui.spacer()
    key_line([
      ("arrows", "walk"),
      ("Space", "scrape"),
      ("x", "strip"),
      ("e", "follow edge"),
      ("f", "go to find"),
      ("b", "bag"),
    ])
    key_line([
      ("r", "record"),
      ("u", "erase"),
      ("d", "diagram"),
      ("v", "review"),
      ("?", "help"),
      ("q", "quit"),
    ])
  })
}

fn notebook_page(edit app: App, columns: Size) {
  notebook.page(app, columns)
  message_line(app)
  key_line([
    ("arrows", "scroll"),
    ("r", "record"),
    ("u", "erase"),
    ("d", "trench"),
    ("v", "review"),
    ("q", "quit"),
  ])
  record_keys(edit app)
  if ui.is_pressed(:char('d')) or ui.is_pressed(:escape) { app.page = :trench }
}

fn help_page(edit app: App) {
  help.show()
  key_line([("Esc", "back to the trench")])
  closing_keys: [Key; 4] = [:escape, :enter, :char('?'), :char('q')]
  if closing_keys.any(key => ui.is_pressed(key)) { app.page = :trench }
}

fn review_page(edit app: App) {
  if app.review is some(review) { review_view.show(review, edit app.bookmark) }
  if app.prompt is none {
    key_line([("← →", "page"), ("↑ ↓", "move"), ("n", "new site"), ("q", "quit")])
  } else {
    message_line(app)
  }

  if ui.is_pressed(:char('n')) { app.prompt = :new_site }
  if ui.is_pressed(:char('q')) { app.prompt = :quit }
}

fn record_keys(edit app: App) {
  if ui.is_pressed(:char('r')) { app.prompt = :pick(:record, none) }
  if ui.is_pressed(:char('u')) { app.prompt = :pick(:erase, none) }
}

fn message_line(app: App) {
  if app.prompt is some(prompt) {
    ui.text(question(app, prompt), style: Style { color: :cyan, bold: true })
  } else {
    ui.text(app.message.text, style: tone_style(app.message.tone))
  }
}

fn question(app: App, prompt: Prompt) -> Text {
  match prompt {
    :pick(purpose, upper) => {
      verb = if purpose is :record { "Record" } else { "Erase the record" }
      sentence = if upper is some(first) {
        "{app.name(first)} lies over _"
      } else {
        "_ lies over …"
      }

      "{verb}: {sentence}   Press a letter, or Esc."
    }
    :strip => {
      underfoot = app.dig.top(app.dig.position)
      over = words.listed(app.dig.showing_over(underfoot).map(upper => "{app.letter(upper)}"))
      "Still showing, and over {app.name(underfoot)} in your diagram: {over}. Strip anyway? (y/n)"
    }
    :finish => "End the dig and see the review? You can't dig or record after that. (y/n)"
    :new_site => "Start on a new site? This review isn't saved. (y/n)"
    :quit => "Quit? The dig isn't saved. (y/n)"
  }
}

// Any key but a stroke lifts the trowel, even one that has no job. This goes before the key's job,
// since the y that confirms a strip may put the trowel on a find.
fn trowel_keys(edit app: App) {
  ui.intercept_keys(event => {
    if event is :key(_, _) and event is not :key(:char(' ' | 'x'), :plain) { app.lift_trowel() }
    false
  })
}

// An open prompt takes every key but Ctrl-C and its kind, so that a letter can't dig.
fn prompt_keys(edit app: App) {
  ui.intercept_keys(event => {
    prompt = app.prompt else return false
    :key(key, mods) = event else return false
    if mods is not :plain {
      if prompt is :strip { app.prompt = none }  // Any key but y closes this one.
      return false
    }

    match (prompt, key) {
      (:pick(purpose, upper), :char(letter)) => app.pick(purpose, upper, letter)
      (:strip, :char('y')) => app.stroke(:strip_anyway)
      (:finish, :char('y')) => app.finish()
      (:new_site, :char('y')) => app = App.new(random_site())
      (:quit, :char('y')) => ui.quit()
      else => app.prompt = none
    }

    true
  })
}

fn trench_keys(edit app: App) {
  for direction in Direction.all {
    for key in walking_keys(direction) {
      if ui.is_pressed(key) { app.walk(direction) }
    }
  }

  if ui.is_pressed(:char(' ')) { app.stroke(:scrape) }
  if ui.is_pressed(:char('x')) { app.stroke(:strip) }
  if ui.is_pressed(:char('e')) { app.follow_edge() }
  if ui.is_pressed(:char('f')) { app.go_to_find() }
  if ui.is_pressed(:char('b')) { app.bag() }
}

fn trench(app: App) {
  traced = if app.stretch is some(stretch) { stretch.edges.map(edge => edge.square) } else { [] }
  look.plan_panel(
    "Trench",
    draw: (edit frame) => plan.draw(edit frame, app.dig, traced),
    beside: () => notebook.deposit_list(app),
  )

  underfoot = "You're on {app.name(app.dig.top(app.dig.position))}"
  waiting = app.dig.showing_find(app.dig.position).map(find => ", by {words.describe(find)}")
  ui.label("{underfoot}{waiting else ""}.", style: heading)
}
