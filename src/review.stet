// What the supervisor has to say about a finished dig.
import ./dig { Dig, Found, Place, survives_in, was_buried }
import ./digging { Strip }
import ./lettering { Lettering }
import ./marking { Mark }
import ./material { Material }
import ./order { DepositId, Link, leads_down }
import ./site { Site, contact_below, is_contact }
import ./square { Square, all_squares }
import ./words

// `squares` is everywhere that the two deposits used to touch.
pub data LostContact { link: Link, squares: List<Square> }

pub data Review {
  site: Frozen<Site>,
  marks: List<Mark>,
  // The lines of the diagram that a perfect excavation would give.
  lines: List<Link>,
  missed: List<Link>,
  lost_contacts: List<LostContact>,
  lost_finds: List<Found>,
  // The entries of the Digging page. Each stands for a run of strips of one deposit.
  listed_strips: List<Strip>,
  too_soon: Set<DepositId>,
  // Her letters, and then more for the deposits that she never saw.
  lettering: Lettering,
}

pub fn Review.letter(self, deposit: DepositId) -> Char { @lettering.letter(deposit) }

pub fn Review.material(self, deposit: DepositId) -> Material { @site.deposits[deposit].material }

pub fn Review.name(self, deposit: DepositId) -> Text {
  words.name(@letter(deposit), @material(deposit))
}

// Whether the two deposits touched in this square, and she has dug that away.
spec fn is_gone_from(dig: Dig, link: Link, square: Square) -> Bool {
  column = dig.site.column(square)
  any level in dig.level(square) + 1..column.size { is_contact(column, level, link) }
}

spec fn is_lost_contact(dig: Dig, link: Link) -> Bool {
  (any square: Square { is_gone_from(dig, link, square) })
    and (every square: Square { not survives_in(dig, link, square) })
    and not leads_down(dig.diagram.records, link.upper, link.lower)
}

// Whether `lost` has every lost contact and no other, each with just the squares where it was.
spec fn are_the_lost_contacts(dig: Dig, lost: [LostContact]) -> Bool {
  (every link: Link {
    is_lost_contact(dig, link) == any one in lost { one.link == link }
  })
    and every one in lost {
      every square: Square {
        one.squares.has(square) == is_gone_from(dig, one.link, square)
      }
    }
}

spec fn is_lost_find(dig: Dig, found: Found) -> Bool {
  was_buried(dig.site, found)
    and found.place.level > dig.level(found.place.square)
    and not dig.bag.has(found)
}

pub fn Review.of(dig: Dig, before_strips: [Frozen<Dig>]) -> Review {
  // It has all the evidence that she dug away unrecorded, and blames her for no other loss.
  claim are_the_lost_contacts(dig, result.lost_contacts)
  claim every found: Found { result.lost_finds.has(found) == is_lost_find(dig, found) }

  // Each of her records is marked, by the ground as it was before she dug.
  claim result.site == dig.site
  claim result.marks.map(mark => mark.record) == dig.diagram.records
  claim result.marks == marking.mark(dig.site, dig.diagram.records)

  // She's never faulted for an order that the ground couldn't reveal.
  claim every mark in result.marks {
    if mark.verdict is :wrong { marking.is_revealed(dig.site, marking.opposite(mark.record)) }
  }

  claim every link in result.missed { marking.is_revealed(dig.site, link) }
  claim every lost in result.lost_contacts { marking.is_revealed(dig.site, lost.link) }

  // The ground's diagram has its whole order, and she missed the lines that hers doesn't imply.
  claim order.give_the_same_order(result.lines, dig.site.contacts())
  claim every link: Link {
    result.lines.has(link) == order.is_direct(dig.site.contacts(), link)
  }

  claim every link: Link {
    result.missed.has(link)
      == (result.lines.has(link) and not leads_down(dig.diagram.records, link.upper, link.lower))
  }

  // Each entry is one of her strips, with the verdict that the ground just before it calls for.
  claim every entry in result.listed_strips {
    before_strips.has(entry.before)
      and entry.deposit == entry.before.top(entry.before.position)
      and digging.is_verdict_on(entry.before.value, entry.timing)
  }

  // A deposit counts as stripped too soon, and has such an entry, just if an edge could have warned
  // her.
  claim every deposit: DepositId {
    result.too_soon.has(deposit) == any before in before_strips {
      before.top(before.position) == deposit and digging.could_be_warned(before.value)
    }
  }

  claim every deposit in result.too_soon {
    any entry in result.listed_strips { entry.deposit == deposit and entry.timing is :too_soon(_) }
  }

  proof marking.contacts_have_no_circle(dig.site)
  var lettering = dig.seen
  for deposit in reverse 0..dig.site.deposits.size { lettering.add(deposit) }
  strips = before_strips.map(before => Strip.of(before))
  prove every i, strip in strips {
    strip.deposit == before_strips[i].top(before_strips[i].position)
      and (strip.timing is :too_soon(_)) == digging.could_be_warned(before_strips[i].value)
  }

  Review {
    site: dig.site,
    marks: marking.mark(dig.site, dig.diagram.records),
    lines: order.direct_links(dig.site.contacts()),
    missed: marking.missed(dig.site, dig.diagram.records),
    lost_contacts: lost_contacts(dig),
    lost_finds: lost_finds(dig),
    listed_strips: digging.entries(strips),
    too_soon: digging.stripped_too_soon(strips),
    lettering,
  }
}

// A contact is lost once the last of it has been dug away, unless her diagram has that order.
fn lost_contacts(dig: Dig) -> List<LostContact> {
  claim are_the_lost_contacts(dig, result)

  proof square.every_square_is_listed()
  var dug_away = Map<Link, List<Square>>(), surviving = Set<Link>()
  for at, square in all_squares {
    invariant every link: Link {
      surviving.has(link)
        == any other: Square { other.index() < at and survives_in(dig, link, other) }
    }

    invariant every link: Link, other: Square {
      is_listed(dug_away, link, other) == (other.index() < at and is_gone_from(dig, link, other))
    }

    invariant every _, squares in dug_away { not squares.is_empty() }

    column = dig.site.column(square)
    spec dug_before = dug_away
    spec surviving_before = surviving
    for level in 0..column.size {
      invariant every link: Link {
        surviving.has(link)
          == (surviving_before.has(link) or any done in 0..level {
            done <= dig.level(square) and is_contact(column, done, link)
          })
      }

      invariant every link: Link, other: Square {
        is_listed(dug_away, link, other)
          == (is_listed(dug_before, link, other)
            or (other == square and any done in 0..level {
              done > dig.level(square) and is_contact(column, done, link)
            }))
      }

      invariant every _, squares in dug_away { not squares.is_empty() }

      link = contact_below(column, level) else continue
      if dig.is_gone(Place { square, level }) {
        dug_away.get_or_insert(link, []).push(square)
      } else {
        surviving.add(link)
      }
    }
  }

  recorded = dig.diagram.order()
  prove every link, squares in dug_away { is_gone_from(dig, link, squares[0]) } by {
    prove is_listed(dug_away, link, squares[0])
  }

  prove every link: Link {
    is_lost_contact(dig, link)
      == (dug_away.has(link)
        and not surviving.has(link)
        and not recorded.is_later(link.upper, link.lower))
  }

  dug_away.filter_map((link, squares) => {
    if surviving.has(link) or recorded.is_later(link.upper, link.lower) { return none }
    LostContact { link, squares }
  })
}

spec fn is_listed(squares_of: Map<Link, List<Square>>, link: Link, square: Square) -> Bool {
  squares_of.get(link) is some(squares) and squares.has(square)
}

fn lost_finds(dig: Dig) -> List<Found> {
  claim every found: Found { result.has(found) == is_lost_find(dig, found) }

  proof square.every_square_is_listed()
  var lost = List<Found>()
  for at, square in all_squares {
    for level, spit in dig.site.column(square) {
      invariant every found: Found {
        lost.has(found)
          == ((found.place.square.index() < at
              or (found.place.square == square and found.place.level < level))
            and is_lost_find(dig, found))
      }

      place = Place { square, level }
      if spit.find is some(find) and dig.is_gone(place) and not dig.is_bagged(place) {
        lost.push(Found { find, deposit: spit.deposit, place })
      }
    }
  }

  lost
}
