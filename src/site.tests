const west = Square { x: 0, y: 0 }
const east = Square { x: 1, y: 0 }

fn two_floors() -> Site {
  var site = Site.new(Deposit { material: :river_gravel, laid: 1600 })
  site.begin(Deposit { material: :beaten_clay, laid: 1610 })
  site.heap(west)
  site.heap(west, :coin(:sixpence, 1610))
  site.begin(Deposit { material: :red_brick, laid: 1620 })
  site.heap(east)
  site
}

test "deposits that lie side by side have no contact" {
  expect two_floors().contacts() == [Link { upper: 1, lower: 0 }, Link { upper: 2, lower: 0 }]
}

test "a pit turns up an old coin, and lies on what it cut into" {
  var site = two_floors()
  site.begin(Deposit { material: :green_cess, laid: 1630 })
  find = site.cut(west)
  site.heap(west, find)
  expect site.column(west).last() == Spit { deposit: 3, find: :coin(:sixpence, 1610) }
  expect site.contacts().has(Link { upper: 3, lower: 1 })
}
