// Compares the student's records with the order that the ground reveals. The real history is never
// consulted, since much of it left no trace.
import ./order { Dating, DepositId, Link, Order, leads_down }
import ./site { Site, contacts_are_enough }

// A record that the ground shows to be neither right nor wrong is unsettled, and gets one of the
// last two verdicts.
pub type Verdict =
  | right
  | wrong
  // Listed under "Can't all be true", since it and some of her other records can't.
  | clashing
  // Listed under "Not marked", since nothing speaks against it.
  | not_marked

pub data Mark { record: Link, verdict: Verdict }

// Whether `link` holds in every history that could have left this ground.
pub spec fn is_revealed(site: Site, link: Link) -> Bool {
  every dating: Dating {
    if site.allows(dating) { dating.agrees_with(link) }
  }
}

pub spec fn opposite(link: Link) -> Link { Link { upper: link.lower, lower: link.upper } }

// Whether no chain of contacts runs either way between the record's deposits. Such a record is
// either clashing or not marked.
spec fn is_unsettled(site: Site, record: Link) -> Bool {
  not leads_down(site.contacts(), record.upper, record.lower)
    and not leads_down(site.contacts(), record.lower, record.upper)
}

pub fn mark(site: Site, records: [Link]) -> List<Mark> {
  claim result.map(one => one.record) == records

  // She's wrong just when a chain of contacts runs the other way, and right when one runs her way.
  claim every one in result {
    (one.verdict is :wrong) == leads_down(site.contacts(), one.record.lower, one.record.upper)
      and (one.verdict is :right) == leads_down(site.contacts(), one.record.upper, one.record.lower)
  }

  // She's never marked wrong about an order that the ground couldn't reveal.
  claim every one in result {
    if one.verdict is :wrong { is_revealed(site, opposite(one.record)) }
  }

  // Nor is she marked wrong for what really happened, or right for what didn't.
  claim every one in result {
    (one.verdict is not :wrong or one.record.upper < one.record.lower)
      and (one.verdict is not :right or one.record.upper > one.record.lower)
  }

  // A record clashes just when it's unsettled, and is on a circle of contacts and unsettled
  // records.
  spec together = site.contacts() + records.filter(record => is_unsettled(site, record))
  claim every one in result {
    (one.verdict is :clashing)
      == (is_unsettled(site, one.record)
        and leads_down(together, one.record.lower, one.record.upper))
  }

  // If any record clashes, no history fits the ground and all those that aren't marked wrong.
  claim every dating: Dating {
    if site.allows(dating)
        and every one in result { one.verdict is :wrong or dating.agrees_with(one.record) } {
      every one in result { one.verdict is not :clashing }
    }
  }

  // The records that pass without a warning could all be true together.
  claim any dating: Dating {
    site.allows(dating) and every one in result {
      if one.verdict is :right | :not_marked { dating.agrees_with(one.record) }
    }
  }

  proof contacts_reveal_their_order(site)
  revealed = Order.of(site.contacts())
  unsettled = records.filter(record => {
    not revealed.is_later(record.upper, record.lower)
      and not revealed.is_later(record.lower, record.upper)
  })

  supposed = Order.of(site.contacts() + unsettled)
  marks = records.map(record => Mark { record, verdict: judge(revealed, supposed, record) })

  // No history goes round a circle.
  prove every dating: Dating, record: Link {
    if (every link in together { dating.agrees_with(link) })
        and leads_down(together, record.lower, record.upper) {
      not dating.agrees_with(record)
    }
  } by {
    order.dating_follows(together, dating, record.lower, record.upper)
  }

  // Here is a history that fits the ground, and each unsettled record that's on no circle.
  spec by_depth = order.dating_by_depth(together)
  prove every link in site.contacts() { by_depth.agrees_with(link) } by {
    order.depth_agrees_with(together, link)
  }

  proof contacts_are_enough(site, by_depth)
  prove every one in marks {
    if one.verdict is :not_marked { by_depth.agrees_with(one.record) }
  } by {
    order.depth_agrees_with(together, one.record)
  }

  marks
}

// `supposed` is the order that there would be if her unsettled records were all true.
fn judge(revealed: Order, supposed: Order, record: Link) -> Verdict {
  if revealed.is_later(record.upper, record.lower) {
    :right
  } else if revealed.is_later(record.lower, record.upper) {
    :wrong
  } else if supposed.is_later(record.lower, record.upper) {
    :clashing
  } else {
    :not_marked
  }
}

// The lines of the site's true diagram that don't follow from her records.
pub fn missed(site: Site, records: [Link]) -> List<Link> {
  claim every link in result {
    is_revealed(site, link) and not leads_down(records, link.upper, link.lower)
  }

  claim every link: Link {
    result.has(link)
      == (order.is_direct(site.contacts(), link)
        and not leads_down(records, link.upper, link.lower))
  }

  recorded = Order.of(records)
  order.direct_links(site.contacts()).filter(link => not recorded.is_later(link.upper, link.lower))
}

// If she's told that she missed nothing, her records have every order that the contacts give.
pub proof fn nothing_missed_is_the_whole_order(site: Site, records: [Link], link: Link) {
  require leads_down(site.contacts(), link.upper, link.lower)

  claim if missed(site, records).is_empty() { leads_down(records, link.upper, link.lower) }

  contacts_have_no_circle(site)
  if missed(site, records).is_empty() {
    order.implied_links_lead_less_far(
      order.direct_links(site.contacts()),
      records,
      link.upper,
      link.lower,
    )
  }
}

pub proof fn contacts_have_no_circle(site: Site) {
  claim order.has_no_circle(site.contacts())

  contacts_reveal_their_order(site)
}

proof fn contacts_reveal_their_order(site: Site) {
  claim every link: Link {
    if leads_down(site.contacts(), link.upper, link.lower) {
      is_revealed(site, link) and link.upper > link.lower
    }
  }

  prove every link: Link, dating: Dating {
    if site.allows(dating) and leads_down(site.contacts(), link.upper, link.lower) {
      dating.agrees_with(link)
    }
  } by {
    order.dating_follows(site.contacts(), dating, link.upper, link.lower)
  }

  // The real history is one of those that the ground allows.
  real = Dating { times: List.filled_by(order.max_deposits, deposit => deposit) }
  prove site.allows(real)
}
