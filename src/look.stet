// The styles and small widgets that several pages share.
import extra/term_ui as ui
import extra/tui { Frame, Run, Style }
import ./chart { Line }
import ./lettering { Lettering }
import ./material { Material }
import ./order { Link }
import ./plan
import ./site { Site }

pub const heading = Style { bold: true }
pub const faint = Style { dim: true }

pub fn key_line(keys: [(Str, Str)]) {
  runs = keys.flat_map(((key, action)) => [
    Run { text: key, style: heading },
    Run { text: " {action}  ", style: faint },
  ])
  ui.styled_text(runs, wraps: false)
}

pub fn subheading(title: Str) {
  ui.label("")
  ui.label(title, style: heading)
}

// A panel that's the size of the trench, with whatever `beside` shows to its right.
pub fn plan_panel(title: Str, draw: fn(edit Frame), beside: fn()) {
  ui.row(height: :fixed(plan.rows + 2), gap: 1, () => {
    ui.panel(title, width: :fixed(plan.columns + 2), () => ui.canvas(draw))
    beside()
  })
}

// A deposit's letter, a sample of its texture and its name, padded so that a column can follow.
pub fn legend_entry(letter: Char, material: Material) -> List<Run> {
  [
    Run { text: "{letter} ", style: heading },
    Run { text: material.texture, style: plan.style_of(material) },
    Run { text: " {material.title.pad_end(17)}" },
  ]
}

pub fn diagram_rows(lettering: Lettering, links: [Link]) -> List<Text> {
  chart.draw(order.direct_links(links).map(link => {
    Line { upper: lettering.letter(link.upper), lower: lettering.letter(link.lower) }
  }))
}

pub fn widest(rows: [Text]) -> Size { rows.map(row => row.char_count()).max() else 0 }

// Shows the rows of a diagram, with each box in its deposit's color.
pub fn diagram(site: Site, lettering: Lettering, rows: [Text]) {
  for row in rows {
    chars = row.char_list()
    runs = List.filled_by(chars.size, at => {
      boxed = match chars[at] {
        '[' => chars[at + 1]
        ']' => chars[at - 1]
        else => chars[at]
      }

      style = lettering.deposit(boxed).map(id => plan.text_style(site.deposits[id].material))
      Run { text: "{chars[at]}", style: style else Style {} }
    })

    ui.styled_text(runs, wraps: false)
  }
}
