// What she's told when she follows an edge by e.
import ./app { App }
import ./dig { Dig }
import ./edge { Edge }
import ./history { SiteNumber }
import ./keyboard { on_small_site, type_keys }
import ./order { DepositId }
import ./reader { told_after }
import ./samples { Actions, small_site }
import ./site { Deposit }
import ./square { Square }

test "following an edge says how the deposits lie" {
  expect on_small_site("e").contains("fills the trench")
  expect on_small_site("xe").contains("C (brick floor) meets B (clay floor), but you can't tell")
  expect on_small_site("xhhhhhhhhke")
    .contains("B (clay floor) dips and runs on beneath D (grey ash)")
  expect on_small_site("xhhhhhhhhkkkee").contains("D (grey ash) thins out and peels away from B")
}

test "a pit's edge is a cut" {
  var site = small_site()
  site.begin(Deposit { material: :green_cess, laid: 1650 })

  site.heap(samples.at(11, 6))
  var state = App.of(1, Dig.new(site))
  type_keys(edit state, "ke")
  expect state.message.text
    == "Along this edge, B (cess pit) fills a hole that was cut into A (garden soil)."
  type_keys(edit state, "ke")
  expect state.message.text == "Along this edge, A (garden soil) is cut into by B (cess pit)."
}

test "an edge with a third deposit between its two doesn't deny their order" {
  expect told_after(2, each("    e", "xe"))
    == "Along this edge, B (brick floor) meets A (garden soil), but you can't tell from here which is later."
}

test "a thick deposit's edge shows what it rests on" {
  expect told_after(2, "    he")
    == "Along this edge, A (garden soil) thins out and peels away from B (brick floor)."
}

test "an edge that she has dug away isn't followed any further" {
  expect on_small_site("xe e").contains("E (river gravel) dips and runs on beneath")
}

// The next deposit down from the one that's showing in a square.
fn bed_of(dig: Dig, square: Square) -> DepositId? {
  left = dig.site.column(square)[..dig.level(square)].map(spit => spit.deposit)
  left.filter(deposit => deposit != dig.top(square)).last()
}

// All that an edge may tell her. Unless one side rests directly on the other, the words depend on
// nothing that's buried, and leave their order open.
fn words_for(state: App, edge: Edge) -> Text {
  dig = state.dig
  beyond = edge.square.next(edge.side) else panic("an edge has a square on both sides")
  (here, across) = (dig.top(edge.square), dig.top(beyond))
  lie = if bed_of(dig, edge.square) == across {
    is_pit = dig.material(here).kind is :pit
    if is_pit { "fills a hole that was cut into" } else { "thins out and peels away from" }
  } else if bed_of(dig, beyond) == here {
    if dig.material(across).kind is :pit { "is cut into by" } else { "dips and runs on beneath" }
  } else {
    return "{state.name(here)} meets {state.name(across)}, but you can't tell from here which is later"
  }

  "{state.name(here)} {lie} {state.name(across)}"
}

test "an edge gives the order of a direct contact, and otherwise leaves it open" (
  number: SiteNumber,
  actions: Actions,
  start: Square,
) {
  set_time_limit(180s)
  var dig = Dig.new(history.invent(number))
  if each(true, false) { _ = dig.strip() }
  for action in actions { samples.act(edit dig, action) }
  dig.walk_to(start)
  var state = App.of(number, dig)
  for _ in 0..20 {
    state.follow_edge()
    stretch = state.stretch else break
    for edge in stretch.edges {
      expect state.message.text == "Along this edge, {words_for(state, edge)}."
    }
  }
}
