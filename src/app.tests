import ./edge { Edge }
import ./samples { Actions }
import ./square { Square }

// The next deposit down from the one that's showing in a square.
fn bed_of(dig: Dig, square: Square) -> DepositId? {
  left = dig.site.column(square)[..dig.level(square)].map(spit => spit.deposit)
  left.filter(deposit => deposit != dig.top(square)).last()
}

// All that an edge may tell her. Unless one side rests directly on the other, the words depend on
// nothing that's buried, and leave their order open.
fn words_for(state: App, edge: Edge) -> Text {
  dig = state.dig
  beyond = edge.square.next(edge.side) else panic("an edge has a square on both sides")
  (here, across) = (dig.top(edge.square), dig.top(beyond))
  lie = if bed_of(dig, edge.square) == across {
    is_pit = dig.material(here).kind is :pit
    if is_pit { "fills a hole that was cut into" } else { "thins out and peels away from" }
  } else if bed_of(dig, beyond) == here {
    if dig.material(across).kind is :pit { "is cut into by" } else { "dips and runs on beneath" }
  } else {
    return "{state.name(here)} meets {state.name(across)}, but you can't tell from here which is later"
  }

  "{state.name(here)} {lie} {state.name(across)}"
}

test "an edge gives the order of a direct contact, and otherwise leaves it open" (
  number: SiteNumber,
  actions: Actions,
  start: Square,
) {
  set_time_limit(180s)
  var dig = Dig.new(history.invent(number))
  if each(true, false) { _ = dig.strip() }
  for action in actions { samples.act(edit dig, action) }
  dig.walk_to(start)
  var state = App.of(number, dig)
  for _ in 0..20 {
    state.follow_edge()
    stretch = state.stretch else break
    for edge in stretch.edges {
      expect state.message.text == "Along this edge, {words_for(state, edge)}."
    }
  }
}
