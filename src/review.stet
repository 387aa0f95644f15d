// What the supervisor has to say about a finished dig.
import ./dig { Dig, Found, Place }
import ./lettering { Lettering }
import ./marking { Mark }
import ./order { Link }
import ./site { contact_below }
import ./square { Square, all_squares }

// `squares` is everywhere that the two deposits used to touch.
pub data LostContact { link: Link, squares: List<Square> }

pub data Review {
  marks: List<Mark>,
  // The lines of the diagram that a perfect excavation would give.
  lines: List<Link>,
  missed: List<Link>,
  lost_contacts: List<LostContact>,
  lost_finds: List<Found>,
  // Her letters, and then more for the deposits that she never saw.
  lettering: Lettering,
}

pub fn Review.of(dig: Dig) -> Review {
  var lettering = dig.seen
  for deposit in reverse 0..dig.site.deposits.size { lettering.add(deposit) }
  Review {
    marks: marking.mark(dig.site, dig.diagram.records),
    lines: order.direct_links(dig.site.contacts()),
    missed: marking.missed(dig.site, dig.diagram.records),
    lost_contacts: lost_contacts(dig),
    lost_finds: lost_finds(dig),
    lettering,
  }
}

// A contact is lost once the last of it has been dug away, unless her diagram has that order.
fn lost_contacts(dig: Dig) -> List<LostContact> {
  var dug_away = Map<Link, List<Square>>(), surviving = Set<Link>()
  for square in all_squares {
    column = dig.site.column(square)
    for level in 0..column.size {
      link = contact_below(column, level) else continue
      if dig.is_gone(Place { square, level }) {
        dug_away.get_or_insert(link, []).push(square)
      } else {
        surviving.add(link)
      }
    }
  }

  recorded = dig.diagram.order()
  dug_away.filter_map((link, squares) => {
    if surviving.has(link) or recorded.is_later(link.upper, link.lower) { return none }
    LostContact { link, squares }
  })
}

fn lost_finds(dig: Dig) -> List<Found> {
  var lost = List<Found>()
  for square in all_squares {
    for level, spit in dig.site.column(square) {
      place = Place { square, level }
      if spit.find is some(find) and dig.is_gone(place) and not dig.is_bagged(place) {
        lost.push(Found { find, deposit: spit.deposit, place })
      }
    }
  }

  lost
}
