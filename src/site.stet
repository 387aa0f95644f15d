// The buried ground: a column of spits in each square, each belonging to one deposit.
import ./material { Material }
import ./order { Dating, DepositId, Link, max_deposits }
import ./square { Square, area }

pub type Year = Int

pub type Denomination = sixpence | shilling | crown
pub type DieMaterial = bone | antler | ivory

pub type Find = coin(Denomination, minted: Year) | die(DieMaterial, is_loaded: Bool)

pub data Deposit { material: Material, laid: Year }

// A slice of ground, as thick as one stroke of the trowel takes off.
pub data Spit { deposit: DepositId, find: Find? = none }

// A deposit's id is its place in `deposits`, which is the real history from the earliest on. Each
// column runs from the bottom up.
pub type Site { pub readonly deposits: List<Deposit>, pub readonly columns: List<List<Spit>> }
  claim 1 <= @deposits.size <= max_deposits and @columns.size == area
  claim every column in @columns {
    every spit in column { spit.deposit < @deposits.size }
  }
  claim every later in 0..@deposits.size {
    every earlier in 0..later { @deposits[earlier].laid < @deposits[later].laid }
  }

  // No deposit contains a coin made after it was laid down.
  claim every column in @columns {
    every spit in column {
      if spit.find is some(:coin(_, minted)) { minted <= @deposits[spit.deposit].laid }
    }
  }

  // Nothing lies over a later deposit.
  claim every column in @columns {
    every upper in 0..column.size {
      every lower in 0..upper { column[lower].deposit <= column[upper].deposit }
    }
  }

pub spec fn existed_by(find: Find?, year: Year) -> Bool {
  if find is some(:coin(_, minted)) { minted <= year } else { true }
}

// Open ground, with one spit of `natural` in every square.
pub fn Site.new(natural: Deposit) -> Site {
  Site { deposits: [natural], columns: List.filled_by(area, _ => [Spit { deposit: 0 }]) }
}

pub fn Site.column(self, square: Square) -> [Spit] { @columns[square.index()] }

pub fn Site.latest_year(self) -> Year { @deposits[@deposits.size - 1].laid }

// Starts a new deposit, which `heap` then adds to.
pub fn Site.begin(edit self, deposit: Deposit) {
  require @deposits.size < max_deposits and deposit.laid > @latest_year()

  claim @deposits == old @deposits + [deposit]

  @deposits.push(deposit)
}

// Adds a spit of the latest deposit to a square.
pub fn Site.heap(edit self, square: Square, find: Find? = none) {
  proved require existed_by(find, @latest_year())

  claim @deposits == old @deposits

  @columns[square.index()].push(Spit { deposit: @deposits.size - 1, find })
}

// Digs out a square's top spit as a pit's digger would, and returns what was in it.
pub fn Site.cut(edit self, square: Square) -> Find? {
  require @column(square).size > 1  // The lowest spit stays, so that every square has a bottom.

  claim @deposits == old @deposits
  claim existed_by(result, @latest_year())

  spit = @columns[square.index()].pop() else panic("the column has two spits or more")
  spit.find
}

// Whether the spit at `level` is of the link's upper deposit, and lies directly on its lower one.
pub spec fn is_contact(column: [Spit], level: Int, link: Link) -> Bool {
  1 <= level < column.size
    and link.upper != link.lower
    and column[level].deposit == link.upper
    and column[level - 1].deposit == link.lower
}

// The contact at the underside of the spit at `level`, unless the same deposit goes on below it.
pub fn contact_below(column: [Spit], level: Size) -> Link? {
  require level < column.size

  claim every link: Link { (result == link) == is_contact(column, level, link) }

  if level == 0 or column[level].deposit == column[level - 1].deposit { return none }
  Link { upper: column[level].deposit, lower: column[level - 1].deposit }
}

// Whether history could have gone this way, for all that the ground shows: in every square, each
// deposit is later than those beneath it.
pub spec fn Site.allows(self, dating: Dating) -> Bool {
  every column in @columns {
    every upper in 0..column.size {
      every lower in 0..upper {
        column[upper].deposit == column[lower].deposit
          or dating.times[column[upper].deposit] > dating.times[column[lower].deposit]
      }
    }
  }
}

// The contacts are all that the ground reveals, so it allows any history that agrees with them.
pub proof fn contacts_are_enough(site: Site, dating: Dating) {
  require every link in site.contacts() { dating.agrees_with(link) }

  claim site.allows(dating)

  prove every column in site.columns {
    every upper in 0..column.size {
      every lower in 0..upper {
        column[upper].deposit == column[lower].deposit
          or dating.times[column[upper].deposit] > dating.times[column[lower].deposit]
      }
    }
  } by {
    column_is_in_order(column, dating, upper, lower)
  }
}

proof fn column_is_in_order(column: [Spit], dating: Dating, upper: Size, lower: Size) {
  require lower <= upper < column.size
  require every level in 0..column.size {
    if contact_below(column, level) is some(link) { dating.agrees_with(link) }
  }

  claim column[upper].deposit == column[lower].deposit
    or dating.times[column[upper].deposit] > dating.times[column[lower].deposit]

  if lower < upper { column_is_in_order(column, dating, upper - 1, lower) }
}

// Each pair of deposits where one lies directly on the other somewhere. This is all that the ground
// can reveal about their order.
pub fn Site.contacts(self) -> List<Link> {
  claim every dating: Dating {
    if @allows(dating) {
      every link in result { dating.agrees_with(link) }
    }
  }

  claim every column in @columns {
    every level in 0..column.size {
      if contact_below(column, level) is some(link) { result.has(link) }
    }
  }

  claim every link in result {
    any column in @columns {
      any level in 1..column.size { is_contact(column, level, link) }
    }
  }

  var contacts = List<Link>()
  for column in @columns {
    for level in 0..column.size {
      if contact_below(column, level) is some(link) { contacts.push_unique(link) }
    }
  }

  contacts
}
