// An excavation in progress. The site itself never changes. Digging lowers each square's level
// through it, so the review can still see everything that was taken away.
import ./diagram { Diagram }
import ./lettering { Lettering }
import ./material { Material }
import ./order { Dating, DepositId, Link, leads_down }
import ./site { Find, Site, Spit, Year, is_contact }
import ./square { Direction, Square, all_squares, area, height, width }

// Where a spit is. Level 0 is the natural ground at the bottom of the square.
pub data Place { square: Square, level: Size }

pub data Found { find: Find, deposit: DepositId, place: Place }

pub type Dig {
  pub readonly site: Frozen<Site>,
  pub readonly position: Square,
  // The deposits that have come to light, in the order that they did.
  pub readonly seen: Lettering,
  pub readonly bag: List<Found> = [],
  pub diagram: Diagram,
  levels: List<Size>,
  // Where the trowel has touched a find.
  struck: Set<Place> = Set(),
}
  claim @levels.size == area and every i in 0..area { @levels[i] < @site.columns[i].size }

  // A deposit has a letter if she has dug down to it, and not otherwise.
  claim every i in 0..area {
    every level in @levels[i]..@site.columns[i].size {
      @seen.deposits.has(@site.columns[i][level].deposit)
    }
  }
  claim every deposit in @seen.deposits {
    any i in 0..area {
      any level in @levels[i]..@site.columns[i].size { @site.columns[i][level].deposit == deposit }
    }
  }

  // She has dug down to each find in her bag, its label is true, and it's there only once.
  claim every found in @bag {
    was_buried(@site, found) and found.place.level >= @levels[found.place.square.index()]
  }
  claim every later in 0..@bag.size {
    every earlier in 0..later { @bag[earlier].place != @bag[later].place }
  }

  // The trowel hasn't touched a find that's still covered, or one in the natural gravel.
  claim every place in @struck {
    place.level >= @levels[place.square.index()] and place.level > 0
  }

// Whether each find that's gone since `before` was by then in her bag, or uncovered. That says
// nothing of what she saw, since keys can be typed ahead of the screen.
pub spec fn Dig.has_lost_only_uncovered_finds(self, before: Dig) -> Bool {
  every square: Square {
    every level in @level(square) + 1..before.level(square) + 1 {
      before.site.column(square)[level].find is none
        or before.is_bagged(Place { square, level })
        or (level == before.level(square) and before.showing_find(square) is not none)
    }
  }
}

// Whether the site had that find, in that deposit and at that place.
pub spec fn was_buried(site: Site, found: Found) -> Bool {
  column = site.column(found.place.square)
  found.place.level < column.size
    and column[found.place.level].find == found.find
    and column[found.place.level].deposit == found.deposit
}

// Whether the two deposits still touch in this square.
pub spec fn survives_in(dig: Dig, link: Link, square: Square) -> Bool {
  any level in 0..dig.level(square) + 1 { is_contact(dig.site.column(square), level, link) }
}

// What one stroke of the trowel did.
pub type Scrape =
  | at_bottom
  // The trowel stopped at a find, and took nothing off.
  | struck(Find)
  | removed(spoiled: Find?)

pub data Stripped { spits: Size = 0, struck: Size = 0, spoiled: Size = 0 }

pub fn Dig.new(take site: Site) -> Dig {
  claim every square: Square { result.level(square) == result.site.column(square).size - 1 }
  claim result.bag.is_empty() and result.diagram.records.is_empty()

  levels = site.columns.map(column => Size(column.size - 1))
  var seen = Lettering.new()
  for i, column in site.columns {
    invariant every done in 0..i { seen.deposits.has(site.columns[done][levels[done]].deposit) }

    seen.add(column[levels[i]].deposit)
  }

  position = Square { x: width / 2, y: height / 2 }
  Dig { site: Frozen.of(site), position, seen, diagram: Diagram.new(), levels }
}

pub fn Dig.level(self, square: Square) -> Size { @levels[square.index()] }

pub fn Dig.top(self, square: Square) -> DepositId { @top_spit(square).deposit }

// Whether she stands on the natural gravel, which can't be dug.
pub fn Dig.is_on_gravel(self) -> Bool { @level(@position) == 0 }

pub fn Dig.material(self, deposit: DepositId) -> Material { @site.deposits[deposit].material }

// Whether the spit at this place has been dug away.
pub fn Dig.is_gone(self, place: Place) -> Bool { place.level > @level(place.square) }

pub fn Dig.is_bagged(self, place: Place) -> Bool { @bag.any(found => found.place == place) }

// The find that's been uncovered in this square, and is waiting to be bagged.
pub fn Dig.showing_find(self, square: Square) -> Find? {
  if @struck.has(@surface(square)) { @find_in_top(square) } else { none }
}

spec fn Dig.is_in_or_beneath(self, found: Found, deposit: DepositId) -> Bool {
  found.deposit == deposit or leads_down(@diagram.records, deposit, found.deposit)
}

// The earliest that a deposit can be, by her bagged coins and her own diagram.
pub fn Dig.earliest_year(self, deposit: DepositId) -> Year? {
  // It's the date of a coin from the deposit or beneath it…
  claim if result is some(year) {
    any found in @bag {
      @is_in_or_beneath(found, deposit) and found.find is :coin(_, minted) and minted == year
    }
  }

  // …and no such coin is later.
  claim every found in @bag {
    if @is_in_or_beneath(found, deposit) and found.find is :coin(_, minted) {
      result is some(year) and minted <= year
    }
  }

  recorded = @diagram.order()
  @bag
    .filter_map(found => {
      :coin(_, minted) = found.find else return none
      if found.deposit == deposit or recorded.is_later(deposit, found.deposit) {
        minted
      } else {
        none
      }
    })
    .max()
}

// Unless one of her records is false, she's never told that a deposit is later than it really is.
pub proof fn true_records_give_true_dates(dig: Dig, deposit: DepositId) {
  require deposit < dig.site.deposits.size
  require every link in dig.diagram.records { link.upper > link.lower }

  claim if dig.earliest_year(deposit) is some(year) { year <= dig.site.deposits[deposit].laid }

  real = Dating { times: List.filled_by(order.max_deposits, id => id) }
  prove every found in dig.bag {
    if dig.is_in_or_beneath(found, deposit) { found.deposit <= deposit }
  } by {
    order.dating_follows(dig.diagram.records, real, deposit, found.deposit)
  }
}

// The deposits that still show and that her own diagram puts over this one, in the order of their
// letters.
pub fn Dig.showing_over(self, deposit: DepositId) -> List<DepositId> {
  claim every upper: DepositId {
    result.has(upper)
      == (leads_down(@diagram.records, upper, deposit)
        and any square: Square { @top(square) == upper })
  }

  proof square.every_square_is_listed()
  recorded = @diagram.order()
  @seen.deposits.filter(upper => recorded.is_later(upper, deposit) and @is_showing(upper))
}

// Whether she has finished a deposit, as far as she can see. If the tick waited for a part that's
// still buried, it would tell her that there is one, and that her strip wasn't in turn.
pub fn Dig.is_ticked(self, deposit: DepositId) -> Bool {
  // It's ticked just if there's no square where she could stand on it, whatever is buried.
  claim result == every square: Square { @top(square) != deposit }

  // One that she has dug all away is always ticked.
  claim if @has_dug_all_away(deposit) { result }

  // The natural gravel, which is the earliest deposit, is never ticked once it's in her list.
  claim if deposit == 0 and @seen.deposits.has(deposit) { not result }

  proof square.every_square_is_listed()
  not @is_showing(deposit)
}

spec fn Dig.has_dug_all_away(self, deposit: DepositId) -> Bool {
  every square: Square {
    every level, spit in @site.column(square) {
      if spit.deposit == deposit { @is_gone(Place { square, level }) }
    }
  }
}

pub fn Dig.walk(edit self, direction: Direction) {
  if @position.next(direction) is some(square) { @position = square }
}

pub fn Dig.walk_to(edit self, square: Square) { @position = square }

pub fn Dig.nearest_find(self) -> Square? {
  waiting = all_squares.filter(square => @showing_find(square) is not none)
  waiting.min_by(square => square.distance_to(@position))
}

pub fn Dig.bag_find(edit self) -> Found? {
  claim result?.find == (old self).showing_find(@position)
  claim @bag == if result is some(bagged) { old @bag + [bagged] } else { old @bag }
  claim @levels == old @levels

  found = Found {
    find: try @showing_find(@position),
    deposit: @top(@position),
    place: @surface(@position),
  }

  @bag.push(found)
  found
}

pub fn Dig.scrape(edit self) -> Scrape { @scrape_at(@position) }

// Whether all that's gone since `before` is of one deposit, and nothing has been put back.
spec fn Dig.has_only_lost(self, before: Dig, deposit: DepositId) -> Bool {
  @site == before.site
    and @bag == before.bag
    and @diagram == before.diagram
    and every i in 0..area {
      @levels[i] <= before.levels[i] and every level in @levels[i] + 1..before.levels[i] + 1 {
        before.site.columns[i][level].deposit == deposit
      }
    }
}

// Whether the square shows a find that it didn't show `before`.
pub spec fn Dig.has_uncovered_find(self, before: Dig, square: Square) -> Bool {
  @showing_find(square) is not none
    and (@level(square) < before.level(square) or before.showing_find(square) is none)
}

// Whether the deposit is gone from the square, unless it's the natural gravel or a find turned up.
spec fn Dig.has_cleared(self, before: Dig, deposit: DepositId, square: Square) -> Bool {
  @top(square) != deposit or @level(square) == 0 or @has_uncovered_find(before, square)
}

// What holds partway through stripping, once the first `done` squares are finished.
spec fn Dig.is_stripped_up_to(self, before: Dig, deposit: DepositId, done: Int) -> Bool {
  @has_only_lost(before, deposit)
    and @has_lost_only_uncovered_finds(before)
    and @struck.has_all(before.struck)
    and (every place in @struck {
      before.struck.has(place) or (place.square.index() < done and @top(place.square) == deposit)
    })
    and every square: Square {
      square.index() >= done or @has_cleared(before, deposit, square)
    }
}

// Scrapes away all that's showing of the deposit underfoot, stopping in any square where a find
// turns up.
pub fn Dig.strip(edit self) -> Stripped {
  claim @has_only_lost(old self, (old self).top(old @position))
  claim @has_lost_only_uncovered_finds(old self)
  claim every square: Square {
    @has_cleared(old self, (old self).top(old @position), square)
  }

  // It uncovers no find in the deposits beneath.
  claim every square: Square {
    if @has_uncovered_find(old self, square) { @top(square) == (old self).top(old @position) }
  }

  deposit = @top(@position)
  var stripped = Stripped {}
  proof square.every_square_is_listed()
  for done, square in all_squares {
    invariant @is_stripped_up_to(old self, deposit, done)

    while @top(square) == deposit {
      invariant @is_stripped_up_to(old self, deposit, done)

      match @scrape_at(square) {
        :at_bottom => break
        :struck(_) => {
          stripped.struck += 1
          break
        }
        :removed(spoiled) => {
          stripped.spits += 1
          if spoiled is not none { stripped.spoiled += 1 }
        }
      }
    }
  }

  stripped
}

// The first stroke at a find only uncovers it. The next throws it out, unless it's been bagged.
fn Dig.scrape_at(edit self, square: Square) -> Scrape {
  claim @site == old @site and @bag == old @bag and @diagram == old @diagram
  claim (result is :at_bottom) == ((old self).level(square) == 0)
  claim every i in 0..area {
    @levels[i]
      == (old @levels)[i] - if i == square.index() and result is :removed(_) { 1 } else { 0 }
  }

  // A find that stops the trowel is uncovered, and only an uncovered one is thrown out.
  claim if result is :struck(hit) {
    (old self).showing_find(square) is none and @showing_find(square) == hit
  }

  claim if result is :removed(spoiled) {
    spoiled == (old self).find_in_top(square) and spoiled == (old self).showing_find(square)
  }

  if @level(square) == 0 { return :at_bottom }
  find = @find_in_top(square)
  if find is some(hidden) and not @struck.has(@surface(square)) {
    @struck.add(@surface(square))
    return :struck(hidden)
  }

  beneath = @site.column(square)[@level(square) - 1].deposit
  @levels[square.index()] -= 1
  @seen.add(beneath)
  :removed(find)
}

fn Dig.is_showing(self, deposit: DepositId) -> Bool {
  all_squares.any(square => @top(square) == deposit)
}

fn Dig.surface(self, square: Square) -> Place { Place { square, level: @level(square) } }

fn Dig.top_spit(self, square: Square) -> Spit { @site.column(square)[@level(square)] }

fn Dig.find_in_top(self, square: Square) -> Find? {
  if @is_bagged(@surface(square)) { none } else { @top_spit(square).find }
}
