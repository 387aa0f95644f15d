// What really happened, told in words and drawn as a section. Only the review may show these.
import extra/term_ui as ui
import extra/tui { Frame, Run }
import ./lettering { Lettering }
import ./look { faint, heading }
import ./material { Material }
import ./order { DepositId }
import ./plan
import ./site { Site }
import ./square { all_squares }
import ./words

table event(material: Material) -> Str {
  :river_gravel  => "The plot is bare gravel by the river."
  :dumped_loam   => "Carters dump loam to level the plot."
  :stone_footing => "A wall goes up between taproom and kitchen."
  :beaten_clay   => "A floor of clay is beaten flat."
  :rammed_chalk  => "Chalk is rammed down for a clean, dry floor."
  :red_brick     => "A good year pays for a floor of brick."
  :flagstones    => "Flagstones are bought from a ruined chapel."
  :lime_mortar   => "A floor of lime mortar is poured."
  :broken_tile   => "A hole is packed with broken roof tile."
  :cobbles       => "Barrels crack the floor, and cobbles mend it."
  :blue_clay     => "A damp hollow is stopped with clay."
  :oyster_shell  => "The shells from a feast are buried in a pit."
  :green_cess    => "A cess pit is dug, and soon regretted."
  :bottle_glass  => "After a brawl, the glass is swept into a pit."
  :wood_ash      => "The hearth is raked out, and nobody sweeps up."
  :peat_ash      => "A hard winter leaves a drift of peat ash."
  :coal_ash      => "Cinders from a new grate are trodden in."
  :burnt_thatch  => "The roof catches fire, and thatch falls in."
  :garden_soil   => "The tavern closes, and a garden grows over it."
}

pub fn history(site: Site, lettering: Lettering) {
  look.subheading("What really happened, latest at the top")
  for id, deposit in reverse site.deposits {
    entry = look.legend_entry(lettering.letter(id), deposit.material)
    ui.styled_text(
      [Run { text: "{deposit.laid}  ", style: heading }]
        + entry
        + [Run { text: event(deposit.material) }]
    )

    coins = site.columns.flat_map(column => column.filter_map(spit => {
      if spit.deposit == id and spit.find is some(:coin(_, minted)) { minted } else { none }
    }))

    if not coins.is_empty() {
      dates = words.listed(coins.sorted().map(year => "{year}"))
      ui.label(
        "{" ".repeat(28)}{if coins.size == 1 { "A coin" } else { "Coins" }} of {dates}",
        style: faint,
      )
    }
  }

  ui.label("")
  ui.text(
    "The ground kept only part of this order, and you were marked only on that part.",
    style: faint,
  )
}

// A slice through the whole site from west to east, as it was before she dug.
pub fn section(site: Site, lettering: Lettering, row: Size) {
  title = "Row {row + 1} of {square.height}, before you dug"
  ui.panel(title, width: :fixed(plan.columns + 2), height: :fill, () => {
    ui.canvas((edit frame) => draw_section(edit frame, site, lettering, row))
  })
}

fn draw_section(edit frame: Frame, site: Site, lettering: Lettering, row: Size) {
  var labeled = Set<DepositId>()
  for square in all_squares.filter(square => square.y == row) {
    for level, spit in site.column(square) {
      material = site.deposits[spit.deposit].material
      (column, line) = (square.x * 2, frame.rows - 1 - level)
      frame.put(column, line, material.texture, plan.style_of(material))
      if spit.find is some(find) {
        frame.put(column + 1, line, plan.symbol(find), plan.find_style)
      }

      if not labeled.has(spit.deposit) {
        labeled.add(spit.deposit)
        frame.put(column, line, "{lettering.letter(spit.deposit)}", plan.letter_style)
      }
    }
  }
}
