// Invents a tavern's history, and buries it. The tavern has a taproom in the west and a kitchen in
// the east, with a wall between them, so the ground often can't say which room's floor came first.
import random { Rng }
import ./material { Kind, Material }
import ./site { Denomination, Deposit, DieMaterial, Find, Site, Year, existed_by }
import ./square { Square, all_squares, height, width }

// The same number always gives the same site.
pub type SiteNumber = u32

type Room = taproom | kitchen
type Event = refloor | repair | pit | ash

// How a deposit is laid in one square: it digs out up to `depth` spits, and then puts back as many
// and `rise` more.
data Laying { square: Square, depth: Int = 0, rise: Int = 1 }

type Builder { site: Site, rng: Rng, wall_x: Int, door_y: Int }

const wall_height = 4
const oldest_coin_age = 25

pub fn invent(number: SiteNumber) -> Site {
  // Every site has a die and a coin to find.
  claim any column in result.columns {
    any spit in column { spit.find is some(:die(_, _)) }
  }

  claim any column in result.columns {
    any spit in column { spit.find is some(:coin(_, _)) }
  }

  var rng = random.new(number)
  loop {
    site = invent_once(edit rng)
    if has_dice_and_coins(site) { return site }
  }
}

fn invent_once(edit rng: Rng) -> Site {
  natural = Deposit { material: :river_gravel, laid: rng.between(1585, 1640) }
  wall_x = rng.between(9, width - 9)
  door_y = rng.between(2, height - 5)
  var builder = Builder { site: Site.new(natural), rng, wall_x, door_y }
  builder.build()
  builder.run_the_tavern()
  builder.abandon()
  rng = builder.rng
  builder.site
}

// What's lost is left to chance, so about one site in a thousand lacks one or the other.
fn has_dice_and_coins(site: Site) -> Bool {
  site.columns.any(column => column.any(spit => spit.find is some(:die(_, _))))
    and site.columns.any(column => column.any(spit => spit.find is some(:coin(_, _))))
}

fn Builder.build(edit self) {
  hollow = @blob(@anywhere(), 9, 6)
  @lay(:dump, spread(hollow))

  // The footing is wider than the wall and runs under the doorway, so the floors lap onto it.
  footing = all_squares.filter(square => (square.x - @wall_x).abs() <= 1)
  @lay(:wall, footing.map(square => Laying {
    square,
    rise: if @is_wall(square) { wall_height } else { 1 },
  }))

  var rooms = [Room.taproom, :kitchen]
  @rng.shuffle(edit rooms)
  for room in rooms {
    worn_through = @blob(@somewhere_in(room), 2, 1)
    @lay(:floor, spread(@floor_of(room).filter(square => not worn_through.has(square))))
  }
}

fn Builder.run_the_tavern(edit self) {
  var events: List<Event> = [:repair, :repair, :pit, :pit, :ash, :ash]
  events.append(@rng.sample([Event.refloor, :repair, :pit, :ash], Size(@rng.between(0, 2))))
  @rng.shuffle(edit events)
  var schedule = events.map(event => (event, Room.all[@rng.below(Room.all.size)]))

  // The busier room gets a new floor late on, so that there's plenty to find beneath it.
  in_taproom = schedule.count(((_, room)) => room is :taproom)
  busier: Room = if 2 * in_taproom > schedule.size { :taproom } else { :kitchen }
  schedule.insert(@rng.between(schedule.size - 2, schedule.size - 1), (:refloor, busier))
  for (event, room) in schedule {
    match event {
      :refloor => @refloor(room)
      :repair => @repair(room)
      :pit => @dig_pit(room)
      :ash => @spill_ash(room)
    }
  }
}

// Soil builds up over the ruin, filling its hollows first.
fn Builder.abandon(edit self) {
  top = @site.columns.map(column => column.size).max() else panic("the trench has squares")
  @lay(:soil, all_squares.map(square => Laying {
    square,
    rise: top + 1 - @site.column(square).size,
  }))
}

// A new floor hides most of its room, but one end of it has since worn away.
fn Builder.refloor(edit self, room: Room) {
  worn_end = Square { x: @somewhere_in(room).x, y: if @rng.chance(0.5) { 0 } else { height - 1 } }
  worn_away = @blob(worn_end, 6, 4)
  @lay(:floor, spread(@floor_of(room).filter(square => not worn_away.has(square))))
}

// A patch goes where a floor is showing, or anywhere in the room if none is.
fn Builder.repair(edit self, room: Room) {
  floor = @floor_of(room)
  bare = floor.filter(square => @surface_kind(square) is :floor)
  center = @rng.choice(bare) else @somewhere_in(room)
  (reach_x, reach_y) = (@rng.between(1, 2), @rng.between(1, 2))
  patch = floor.filter(square => {
    (square.x - center.x).abs() <= reach_x and (square.y - center.y).abs() <= reach_y
  })

  @lay(:repair, spread(patch))
}

// A pit deepens by steps from its lip, so that its fill lies on the layers that it cuts through.
fn Builder.dig_pit(edit self, room: Room) {
  center = @somewhere_in(room)
  radius_squared = @rng.choice([5, 6, 8, 10]) else panic("there are sizes to choose from")
  mouth = @floor_of(room).filter(square => {
    (square.x - center.x).pow(2) + (square.y - center.y).pow(2) <= radius_squared
  })

  outside = all_squares.filter(square => not mouth.has(square))
  @lay(:pit, mouth.map(square => {
    to_outside =
      outside.map(other => square.distance_to(other)).min() else panic("no pit fills the trench")
    Laying { square, depth: to_outside - 1 }
  }))
}

// Ash that's spilled near the doorway drifts through it, and ties the two rooms together.
fn Builder.spill_ash(edit self, room: Room) {
  doorway = Square.at(@wall_x, @door_y + 1) else panic("the doorway is in the trench")
  is_by_door = @rng.chance(0.3)
  center = if is_by_door { doorway } else { @somewhere_in(room) }
  (reach_x, reach_y) = (@rng.between(3, 5), @rng.between(2, 3))
  floor = @floor_of(room)
  drift = @blob(center, reach_x, reach_y)
  @lay(:ash, spread(drift.filter(square => if is_by_door {
    not @is_wall(square)
  } else {
    floor.has(square)
  })))
}

// Adds a deposit some years after the last one, with a few things lost in it.
fn Builder.lay(edit self, kind: Kind, layings: [Laying]) {
  unused = Material.all.filter(material => {
    material.kind == kind and not @site.deposits.any(deposit => deposit.material == material)
  })

  material = @rng.choice(unused) else panic("each kind has a material for every event")
  @site.begin(Deposit { material, laid: @site.latest_year() + @rng.between(3, 12) })
  lucky = @rng.sample(layings, Size(@rng.between(1, 2)))
  for laying in layings {
    lost = if lucky.has(laying) {
      some(lose_something(edit @rng, @site.latest_year()))
    } else {
      none
    }

    apply(edit @site, laying, lost)
  }
}

// Whatever is dug out goes back in with the fill, so a pit may hold coins far older than itself.
fn apply(edit site: Site, laying: Laying, lost: Find?) {
  proved require existed_by(lost, site.latest_year())

  var dug_out = List<Find?>()
  while dug_out.size < laying.depth and site.column(laying.square).size > 1 {
    dug_out.push(site.cut(laying.square))
  }

  for find in dug_out { site.heap(laying.square, find) }
  site.heap(laying.square, lost)
  for _ in 1..laying.rise { site.heap(laying.square) }
}

fn lose_something(edit rng: Rng, year: Year) -> Find {
  claim existed_by(result, year)

  if rng.chance(0.3) {
    return :die(DieMaterial.all[rng.below(DieMaterial.all.size)], rng.chance(0.25))
  }

  // Most coins are lost while they're fairly new.
  age = min(rng.below(oldest_coin_age + 1), rng.below(oldest_coin_age + 1))
  :coin(Denomination.all[rng.below(Denomination.all.size)], year - age)
}

fn spread(squares: [Square]) -> List<Laying> { squares.map(square => Laying { square }) }

// An ellipse with a ragged edge.
fn Builder.blob(edit self, center: Square, reach_x: Int, reach_y: Int) -> List<Square> {
  var squares = List<Square>()
  for square in all_squares {
    across = F64(square.x - center.x) / (F64(reach_x) + 0.5)
    down = F64(square.y - center.y) / (F64(reach_y) + 0.5)
    if across * across + down * down <= 0.8 + 0.3 * @rng.float() { squares.push(square) }
  }

  squares
}

fn Builder.is_wall(self, square: Square) -> Bool {
  square.x == @wall_x and not (@door_y <= square.y < @door_y + 3)
}

fn Builder.floor_of(self, room: Room) -> List<Square> {
  all_squares.filter(square => match room {
    :taproom => square.x < @wall_x
    :kitchen => square.x > @wall_x
  })
}

// Keeps clear of the room's edges, so that most of a feature fits inside it.
fn Builder.somewhere_in(edit self, room: Room) -> Square {
  x = match room {
    :taproom => @rng.between(2, @wall_x - 3)
    :kitchen => @rng.between(@wall_x + 3, width - 3)
  }

  Square.at(x, @rng.between(2, height - 3)) else panic("both rooms are in the trench")
}

fn Builder.anywhere(edit self) -> Square { all_squares[@rng.below(all_squares.size)] }

fn Builder.surface_kind(self, square: Square) -> Kind {
  column = @site.column(square)
  @site.deposits[column[column.size - 1].deposit].material.kind
}
