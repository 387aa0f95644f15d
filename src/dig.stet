// An excavation in progress. The site itself never changes. Digging lowers each square's level
// through it, so the review can still see everything that was taken away.
import ./diagram { Diagram }
import ./lettering { Lettering }
import ./material { Material }
import ./order { DepositId }
import ./site { Find, Site, Spit, Year }
import ./square { Direction, Square, all_squares, height, width }

// Where a spit is. Level 0 is the natural ground at the bottom of the square.
pub data Place { square: Square, level: Size }

pub data Found { find: Find, deposit: DepositId, place: Place }

pub type Dig {
  pub readonly site: Frozen<Site>,
  pub readonly position: Square,
  // The deposits that have come to light, in the order that they did.
  pub readonly seen: Lettering,
  pub readonly bag: List<Found> = [],
  pub diagram: Diagram,
  levels: List<Size>,
  // Where the trowel has touched a find.
  struck: Set<Place> = Set(),
}

// What one stroke of the trowel did.
pub type Scrape =
  | at_bottom
  // The trowel stopped at a find, and took nothing off.
  | struck(Find)
  | removed(spoiled: Find?)

pub data Stripped { spits: Size = 0, struck: Size = 0, spoiled: Size = 0 }

pub fn Dig.new(take site: Site) -> Dig {
  levels = site.columns.map(column => Size(column.size - 1))
  position = Square { x: width / 2, y: height / 2 }
  var dig = Dig {
    site: Frozen.of(site),
    position,
    seen: Lettering.new(),
    diagram: Diagram.new(),
    levels,
  }

  for square in all_squares { dig.seen.add(dig.top(square)) }
  dig
}

pub fn Dig.level(self, square: Square) -> Size { @levels[square.index()] }

pub fn Dig.top(self, square: Square) -> DepositId { @top_spit(square).deposit }

pub fn Dig.material(self, deposit: DepositId) -> Material { @site.deposits[deposit].material }

// Whether the spit at this place has been dug away.
pub fn Dig.is_gone(self, place: Place) -> Bool { place.level > @level(place.square) }

pub fn Dig.is_bagged(self, place: Place) -> Bool { @bag.any(found => found.place == place) }

// The find that's been uncovered in this square, and is waiting to be bagged.
pub fn Dig.showing_find(self, square: Square) -> Find? {
  if @struck.has(@surface(square)) { @find_in_top(square) } else { none }
}

// The earliest that a deposit can be, by her bagged coins and her own diagram.
pub fn Dig.earliest_year(self, deposit: DepositId) -> Year? {
  recorded = @diagram.order()
  @bag
    .filter_map(found => {
      :coin(_, minted) = found.find else return none
      if found.deposit == deposit or recorded.is_later(deposit, found.deposit) {
        minted
      } else {
        none
      }
    })
    .max()
}

pub fn Dig.walk(edit self, direction: Direction) {
  if @position.next(direction) is some(square) { @position = square }
}

pub fn Dig.walk_to(edit self, square: Square) { @position = square }

pub fn Dig.nearest_find(self) -> Square? {
  waiting = all_squares.filter(square => @showing_find(square) is not none)
  waiting.min_by(square => square.distance_to(@position))
}

pub fn Dig.bag_find(edit self) -> Found? {
  found = Found {
    find: try @showing_find(@position),
    deposit: @top(@position),
    place: @surface(@position),
  }

  @bag.push(found)
  found
}

pub fn Dig.scrape(edit self) -> Scrape { @scrape_at(@position) }

// Scrapes away all that's showing of the deposit underfoot, stopping in any square where a find
// turns up.
pub fn Dig.strip(edit self) -> Stripped {
  deposit = @top(@position)
  var stripped = Stripped {}
  for square in all_squares {
    while @top(square) == deposit {
      match @scrape_at(square) {
        :at_bottom => break
        :struck(_) => {
          stripped.struck += 1
          break
        }
        :removed(spoiled) => {
          stripped.spits += 1
          if spoiled is not none { stripped.spoiled += 1 }
        }
      }
    }
  }

  stripped
}

// The first stroke at a find only uncovers it, so nothing is ever lost without a warning.
fn Dig.scrape_at(edit self, square: Square) -> Scrape {
  if @level(square) == 0 { return :at_bottom }
  find = @find_in_top(square)
  if find is some(hidden) and not @struck.has(@surface(square)) {
    @struck.add(@surface(square))
    return :struck(hidden)
  }

  @levels[square.index()] -= 1
  @seen.add(@top(square))
  :removed(find)
}

fn Dig.surface(self, square: Square) -> Place { Place { square, level: @level(square) } }

fn Dig.top_spit(self, square: Square) -> Spit { @site.column(square)[@level(square)] }

fn Dig.find_in_top(self, square: Square) -> Find? {
  if @is_bagged(@surface(square)) { none } else { @top_spit(square).find }
}
