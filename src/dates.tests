// The "Not before" column: which date each deposit has, and that she can always read it.
import ./app { App }
import ./chart { Line }
import ./dig { Dig }
import ./keyboard { on_small_site, screen_of, scrolled_page, standard }
import ./material { Material }
import ./reader { diagram_under, expect_every_date, notebook_title }
import ./samples { all_letters, tiers, with_records }
import ./site { Deposit, Site }
import ./square { all_squares }

// The "Not before" column, after she has bagged every coin in one square and typed `keys`. The soil
// (A) has none, the ash (B) has 1602, the clay (C) has 1603, 1615 and 1608, and the loam (D) has
// 1605. The gravel (E) is at the bottom.
fn dates_after(keys: Str) -> List<Text> {
  var site = Site.new(Deposit { material: :river_gravel, laid: 1600 })
  layers: List<(Material, List<Int>)> = [
    (:dumped_loam, [1605]),
    (:beaten_clay, [1608, 1615, 1603]),
    (:wood_ash, [1602]),
    (:garden_soil, []),
  ]
  for (material, years) in layers {
    site.begin(Deposit { material, laid: site.latest_year() + 10 })
    for year in years { site.heap(samples.at(11, 7), :coin(:crown, year)) }
  }

  for square in all_squares { site.heap(square) }
  var state = App.of(1, Dig.new(site))
  rows = screen_of(edit state, " {" b ".repeat(5)}{keys}", standard).lines()
  rows[2..7].map(row => row.trim_end().last_bytes(4).to_int().map(year => "{year}") else "-")
}

test "a deposit's date is that of the latest coin in it or recorded beneath it" {
  expect dates_after("") == ["-", "1602", "1615", "1605", "-"]
  expect dates_after("rabrbd") == ["1605", "1605", "1615", "1605", "-"]
  expect dates_after("rabrbcrcd") == ["1615", "1615", "1615", "1605", "-"]

  // The dates follow a false record too, or they'd tell her that it's false.
  expect dates_after("redrdc") == ["-", "1602", "1615", "1615", "1615"]
}

test "a date falls back when the record that gave it is erased" {
  expect dates_after("rabrbcrbdubc") == ["1605", "1605", "1615", "1605", "-"]
  expect dates_after("rabrbcrbdubcubd") == ["1602", "1602", "1615", "1605", "-"]
  expect dates_after("rabrbcuab") == ["-", "1615", "1615", "1605", "-"]
  expect dates_after("rabrbcracubc") == ["1615", "1602", "1615", "1605", "-"]
}

test "a coin dates nothing unless it's bagged" {
  expect not on_small_site(each("xh ", "xh f ")).contains("clay floor           1605")
}

test "beside a narrow diagram, the dates need no scrolling" {
  var state = App.new(27)
  expect screen_of(edit state, "xfbrabd") == """
    Digging the Tavern Floor · site 27
    ╭ Sequence diagram, latest at the top ───────╮   Deposit             Not before
    │[A]                                         │ @ A '. garden soil          1713
    │ │                                          │   B == mortar floor
    │[B]                                         │   C ## stone wall
    │                                            │   D __ chalk floor
    │Records                                     │   E %% cinders
    │A lies over B                               │   F :: grey ash
    │Not placed yet: C, D, E, F, G, H, I, J, K,  │   G )) oyster pit
    │L, M and N                                  │   H ^^ bottle pit
    │                                            │   I .  river gravel
    │Finds                                       │   J xx burnt thatch
    │A: a shilling of Anne, dated 1713           │   K ┼─ flagstone floor
    │                                            │   L // tile patch
    │                                            │   M ,  dumped loam
    │                                            │   N oo cobble patch
    │                                            │
    │                                            │
    │                                            │
    ╰────────────────────────────────────────────╯
    Recorded: A (garden soil) lies over B (mortar floor).
    arrows scroll  r record  u erase  d trench  v review  q quit
    """
}

test "the dates stay beside the diagram for as long as they fit" {
  (lower, columns) = each(("BCDEFGHIJKL", 80), ("BCDEFGHIJKLM", 83), ("BCDEFGHIJKLMNO", 91))
  var state = with_records(tiers("A {lower}"))
  expect screen_of(edit state, "d", (columns, 22)).lines()[1].ends_with("Not before")
}

test "a wide diagram doesn't hide the notebook's dates" {
  var state = App.new(27)
  records = tiers("A BCDEFGHIJKLMN")
  keys = records.map(record => "r{record.upper}{record.lower}").join("")
  page = scrolled_page(edit state, "xfb{keys}d", 19)
  expect diagram_under(page, notebook_title) == Set.of(records)
  expect page.contains("Not before") and page.contains("A '. garden soil          1713")
  for deposit in state.dig.seen.deposits[1..] {
    material = state.dig.material(deposit)
    expect page.contains("{state.letter(deposit)} {material.texture} {material.title.pad_end(25)}")
  }
}

test "the notebook has every date and the whole diagram, at any width of either" {
  set_time_limit(180s)
  boxes = each(1..all_letters.size)
  records = all_letters[1..boxes + 1].map(lower => Line { upper: 'A', lower })
  var state = with_records(records)
  state.page = :notebook
  for columns in 80..=120 {
    page = scrolled_page(edit state, "", 19, columns)
    expect diagram_under(page, notebook_title) == Set.of(records)
    expect_every_date(state, page)
  }
}

test "the longest message leaves room for every date" {
  var state = with_records(tiers("A B C D E F G H I J K L M N O"))
  screen = screen_of(edit state, "droa")
  expect_every_date(state, screen)
}
