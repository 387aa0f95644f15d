// The pages of the review.
import extra/term_ui as ui
import extra/tui { Frame, Style }
import ./app { Bookmark }
import ./digging { Strip, Timing }
import ./look { faint, heading, subheading }
import ./marking { Verdict }
import ./order { Link }
import ./plan
import ./review { Review }
import ./square { Square, all_squares }
import ./story
import ./words

table Tab  | title: Str {
  marks    | "Marks"
  diagrams | "Diagrams"
  lost     | "Dug away"
  digging  | "Digging"
  history  | "Real history"
  section  | "Section"
}

// Room for the titles over the two diagrams.
const min_diagram_width = 30

pub fn show(review: Review, edit bookmark: Bookmark) {
  ui.tabs("review", Tab.all.map(tab => tab.title), edit bookmark.tab, takes_focus: false)
  match Tab.all[bookmark.tab] {
    :marks => ui.scroll("marks", () => marks(review))
    :diagrams =>
      ui.with_size((columns, _) => ui.scroll("diagrams", () => diagrams(review, columns)))
    :lost => lost_evidence(review, edit bookmark.loss)
    :digging => strips(review, edit bookmark.entry)
    :history => ui.scroll("history", () => story.history(review.site.value, review.lettering))
    :section => section(review, edit bookmark.section_row)
  }
}

fn stated(review: Review, link: Link) -> Text {
  "{review.name(link.upper)} over {review.name(link.lower)}"
}

fn summary(review: Review) {
  shown = review.lines.size - review.missed.size
  wrong =
    review.marks.count(mark => mark.verdict is :wrong).with_noun("wrong record", "wrong records")
  contacts = review.lost_contacts.size.with_noun("contact", "contacts")
  finds = review.lost_finds.size.with_noun("find", "finds")
  subheading("Your diagram has {shown} of the ground's {review.lines.size} links, with {wrong}.")
  ui.label("You dug away {contacts} and {finds} unrecorded.", style: heading)
  deposits = review.too_soon.size.with_noun("deposit", "deposits")
  ui.label("You stripped {deposits} too soon.", style: heading)
  clashing = review.marks.count(mark => mark.verdict is :clashing)
  if clashing > 0 {
    ui.label("{clashing} of your records can't all be true.", style: heading)
  }
}

fn marks(review: Review) {
  summary(review)
  with_verdict(review, :wrong, "Wrong: the ground shows the opposite", Style { color: :red })
  with_verdict(
    review,
    :clashing,
    "Can't all be true: together these run against the ground",
    Style { color: :magenta },
  )
  if not review.missed.is_empty() { subheading("Missed: the ground could have shown these") }
  for link in review.missed {
    is_lost = review.lost_contacts.any(lost => lost.link == link)
    fate = if is_lost { "now dug away" } else { "still in the ground" }
    ui.label("  {stated(review, link)}, {fate}", style: Style { color: :yellow })
  }

  with_verdict(review, :not_marked, "Not marked: the ground can't say which came first", Style {})
  with_verdict(review, :right, "Right", Style { color: :green })
}

fn with_verdict(review: Review, verdict: Verdict, title: Str, style: Style) {
  chosen = review.marks.filter(mark => mark.verdict == verdict)
  if not chosen.is_empty() { subheading(title) }
  for mark in chosen { ui.label("  {stated(review, mark.record)}", style: style) }
}

// The two are side by side if they fit.
fn diagrams(review: Review, columns: Size) {
  hers = look.diagram_rows(review.lettering, review.marks.map(mark => mark.record))
  grounds = look.diagram_rows(review.lettering, review.lines)
  left = max(look.widest(hers) + 4, min_diagram_width)
  if left + max(look.widest(grounds), min_diagram_width) < columns {
    ui.row(() => {
      ui.column(width: :fixed(left), () => titled_diagram(review, "Your diagram", hers))
      ui.column(width: :fill, () => titled_diagram(review, "What the ground could show", grounds))
    })
  } else {
    titled_diagram(review, "Your diagram", hers)
    titled_diagram(review, "What the ground could show", grounds)
  }
}

fn titled_diagram(review: Review, title: Str, rows: [Text]) {
  subheading(title)
  if rows.is_empty() { ui.label("You recorded nothing.", style: faint) }
  look.diagram(review.site.value, review.lettering, rows)
}

// A list to choose from, with a plan of the chosen item beside it and a sentence on that below.
// Only the items that are on the screen are worked out, since there can be hundreds.
fn illustrated_list(
  title: Str,
  count: Size,
  edit selected: Size,
  label: fn(Size) -> Text,
  draw: fn(edit Frame, Size),
  sentence: fn(Size) -> Text,
) {
  drawn = selected
  look.plan_panel(title, draw: (edit frame) => draw(edit frame, drawn), beside: () => {
    selected = ui.list(title, count, selected, i => ui.label(label(i)))
  })

  ui.text(sentence(selected))
  ui.spacer()
}

// Stands in for a list that would be empty.
fn nothing_to_list(sentence: Str) {
  subheading(sentence)
  ui.spacer()
}

// A piece of lost evidence, as the list and the plan show it.
data Loss { title: Text, story: Text, squares: List<Square>, symbol: Text, style: Style }

fn losses(review: Review) -> List<Loss> {
  contacts = review.lost_contacts.map(lost => {
    (upper, lower) = (lost.link.upper, lost.link.lower)
    Loss {
      title: "{review.letter(upper)} over {review.name(lower)}",
      story: "{review.name(upper)} lay directly on {review.name(lower)} here. You dug all of that away, and your diagram doesn't have it.",
      squares: lost.squares,
      symbol: review.material(lower).texture,
      style: plan.style_of(review.material(lower)),
    }
  })

  finds = review.lost_finds.map(lost => Loss {
    title: "{if lost.find is :coin(_, _) { "Coin" } else { "Die" }} in {review.name(lost.deposit)}",
    story: "{review.name(lost.deposit)} held {words.describe(lost.find)}. It went onto the spoil heap unbagged.",
    squares: [lost.place.square],
    symbol: " {plan.symbol(lost.find)}",
    style: plan.find_style,
  })

  contacts + finds
}

fn lost_evidence(review: Review, edit selected: Size) {
  all = losses(review)
  if all.is_empty() { return nothing_to_list("You dug nothing away unrecorded.") }

  illustrated_list(
    "Where it was",
    all.size,
    edit selected,
    label: i => all[i].title,
    draw: (edit frame, i) => draw_loss(edit frame, all[i]),
    sentence: i => all[i].story,
  )
}

fn draw_loss(edit frame: Frame, loss: Loss) {
  for square in all_squares { plan.put(edit frame, square, "· ", faint) }
  for square in loss.squares { plan.put(edit frame, square, loss.symbol, loss.style) }
}

table timing_title(timing: Timing) -> Str {
  :too_soon(_)   => "too soon"
  :not_marked(_) => "not marked"
  :in_turn       => "in turn"
}

const too_soon_style = Style { color: :numbered(231), background: :numbered(196), bold: true }
const buried_style = Style { color: :numbered(231), background: :numbered(21), bold: true }

fn strips(review: Review, edit selected: Size) {
  all = review.listed_strips
  if all.is_empty() { return nothing_to_list("You stripped nothing.") }

  illustrated_list(
    "Just before you stripped it",
    all.size,
    edit selected,
    label: i => "{review.name(all[i].deposit)}, {timing_title(all[i].timing)}",
    draw: (edit frame, i) => draw_strip(edit frame, all[i]),
    sentence: i => explanation(review, all[i]),
  )
}

fn draw_strip(edit frame: Frame, strip: Strip) {
  before = strip.before.value
  match strip.timing {
    :too_soon(overlaps) => {
      squares = overlaps.map(overlap => overlap.square)
      plan.draw_marked(edit frame, before, squares, "!!", too_soon_style)
    }
    :not_marked(buried) => plan.draw_marked(edit frame, before, buried, "??", buried_style)
    :in_turn => plan.draw_ground(edit frame, before)
  }
}

fn explanation(review: Review, strip: Strip) -> Text {
  stripped = review.name(strip.deposit)
  match strip.timing {
    :too_soon(overlaps) => {
      letters = Set.of(overlaps.map(overlap => "{review.letter(overlap.upper)}"))
      "{words.listed(letters.keys().sorted())} still lay on {stripped}. Its edges at !! would have told you."
    }
    :not_marked(_) => "Some of {stripped} was still buried, at ??, but no edge could show that."
    :in_turn => "Nothing lay on {stripped}."
  }
}

fn section(review: Review, edit row: Size) {
  ui.row(height: :fixed(plan.rows + 4), gap: 1, () => {
    story.section(review.site.value, review.lettering, row)
    ui.column(width: :fill, () => {
      ui.label("")
      for deposit in review.lettering.deposits {
        ui.styled_text(look.legend_entry(review.letter(deposit), review.material(deposit)))
      }
    })
  })

  ui.label("West is on the left. Up and Down move the slice north and south.", style: faint)
  ui.spacer()
  if ui.is_pressed(:up) and row > 0 { row -= 1 }
  if ui.is_pressed(:down) and row + 1 < square.height { row += 1 }
}
