// What follows from a list of statements that one deposit lies over another.
part proofs/order

// The student names a deposit by one key, so there's at most one for each letter.
pub const max_deposits = 26

pub type DepositId = Size where it < max_deposits

// Says that `upper` lies over `lower`, and so is the later of the two.
pub data Link { upper: DepositId, lower: DepositId }

// Whether the links lead down from `upper` to `lower`, in one step or more. The lemmas below tie
// this to chains and to dates.
pub spec fn leads_down(links: [Link], upper: DepositId, lower: DepositId) -> Bool {
  last = links.last() else return false
  rest = links[..links.size - 1]
  leads_down(rest, upper, lower)
    or ((upper == last.upper or leads_down(rest, upper, last.upper))
      and (lower == last.lower or leads_down(rest, last.lower, lower)))
}

// Every order that some links imply, worked out once.
pub type Order { lies_over: List<List<Bool>> }
  claim @lies_over.size == max_deposits and every row in @lies_over { row.size == max_deposits }

pub fn Order.of(links: [Link]) -> Order {
  claim every upper: DepositId, lower: DepositId {
    result.is_later(upper, lower) == leads_down(links, upper, lower)
  }

  var order = Order { lies_over: List.filled(max_deposits, List.filled(max_deposits, false)) }
  for link in links { order = order.with_link(link) }

  order
}

pub fn Order.is_later(self, upper: DepositId, lower: DepositId) -> Bool { @lies_over[upper][lower] }

fn Order.is_at_or_over(self, upper: DepositId, lower: DepositId) -> Bool {
  upper == lower or @is_later(upper, lower)
}

fn Order.with_link(self, link: Link) -> Order {
  claim every upper: DepositId, lower: DepositId {
    result.is_later(upper, lower)
      == (@is_later(upper, lower)
        or (@is_at_or_over(upper, link.upper) and @is_at_or_over(link.lower, lower)))
  }

  Order {
    lies_over: List.filled_by(max_deposits, upper => {
      if not @is_at_or_over(upper, link.upper) { return @lies_over[upper] }
      List.filled_by(
        max_deposits,
        lower => @is_later(upper, lower) or @is_at_or_over(link.lower, lower),
      )
    }),
  }
}

pub spec fn has_no_circle(links: [Link]) -> Bool {
  every deposit: DepositId { not leads_down(links, deposit, deposit) }
}

pub spec fn give_the_same_order(links: [Link], others: [Link]) -> Bool {
  every upper: DepositId, lower: DepositId {
    leads_down(links, upper, lower) == leads_down(others, upper, lower)
  }
}

spec fn is_between(links: [Link], ends: Link, middle: DepositId) -> Bool {
  leads_down(links, ends.upper, middle) and leads_down(links, middle, ends.lower)
}

// Whether `link` is one of the links, and they put no deposit between its ends.
pub spec fn is_direct(links: [Link], link: Link) -> Bool {
  links.has(link) and every middle: DepositId { not is_between(links, link, middle) }
}

// Leaves out each link that a longer chain already implies, as a sequence diagram does.
pub fn direct_links(links: [Link]) -> List<Link> {
  claim every link in result { links.has(link) }
  claim every link: Link { result.has(link) == is_direct(links, link) }

  // Leaving them out loses no order, and adds none.
  claim if has_no_circle(links) { give_the_same_order(result, links) }

  order = Order.of(links)
  direct = links.filter(link => {
    not links.any(first => first.upper == link.upper and order.is_later(first.lower, link.lower))
  })

  prove every link: Link { direct.has(link) == is_direct(links, link) } by {
    detour_has_a_first_link(links, link)
  }

  prove every upper: DepositId, lower: DepositId {
    if has_no_circle(links) {
      leads_down(direct, upper, lower) == leads_down(links, upper, lower)
    }
  } by {
    fewer_links_lead_less_far(direct, links, upper, lower)
    direct_links_lead_as_far(direct, links, Link { upper, lower })
  }

  direct
}

// A time for each deposit, which stands for one way that history might have gone.
pub data Dating { times: List<Int> } where times.size == max_deposits

pub spec fn Dating.agrees_with(self, link: Link) -> Bool { @times[link.upper] > @times[link.lower] }

// Any dating that agrees with each link agrees with all that they lead to.
pub proof fn dating_follows(links: [Link], dating: Dating, upper: DepositId, lower: DepositId) {
  require every link in links { dating.agrees_with(link) }

  claim if leads_down(links, upper, lower) { dating.times[upper] > dating.times[lower] }

  if links.last() is some(last) {
    rest = links[..links.size - 1]
    dating_follows(rest, dating, upper, lower)
    dating_follows(rest, dating, upper, last.upper)
    dating_follows(rest, dating, last.lower, lower)
  }
}

// A dating in which each deposit is as late as the number that it leads down to. Ties, such as
// those within a circle, go by id.
pub spec fn dating_by_depth(links: [Link]) -> Dating {
  Dating {
    times: List.filled_by(
      max_deposits,
      id => count_at_or_below(links, id, max_deposits) * max_deposits + id,
    ),
  }
}

// That dating agrees with each link that's on no circle, and with each that goes to a lower id.
pub proof fn depth_agrees_with(links: [Link], link: Link) {
  require links.has(link)

  claim if link.upper > link.lower or not leads_down(links, link.lower, link.upper) {
    dating_by_depth(links).agrees_with(link)
  }

  link_leads_down(links, link)
  lower_has_fewer_below(links, link, max_deposits)
}

pub proof fn leading_down_is_transitive(
  links: [Link],
  top: DepositId,
  middle: DepositId,
  bottom: DepositId,
) {
  claim if leads_down(links, top, middle) and leads_down(links, middle, bottom) {
    leads_down(links, top, bottom)
  }

  if links.last() is some(last) {
    rest = links[..links.size - 1]
    leading_down_is_transitive(rest, top, middle, bottom)
    leading_down_is_transitive(rest, top, middle, last.upper)
    leading_down_is_transitive(rest, last.lower, middle, bottom)
  }
}

pub proof fn link_leads_down(links: [Link], link: Link) {
  require links.has(link)

  claim leads_down(links, link.upper, link.lower)

  if links.last() != link { link_leads_down(links[..links.size - 1], link) }
}

pub proof fn fewer_links_lead_less_far(
  fewer: [Link],
  links: [Link],
  upper: DepositId,
  lower: DepositId,
) {
  require every link in fewer { links.has(link) }

  claim if leads_down(fewer, upper, lower) { leads_down(links, upper, lower) }

  prove every link in fewer { leads_down(links, link.upper, link.lower) } by {
    link_leads_down(links, link)
  }

  implied_links_lead_less_far(fewer, links, upper, lower)
}

pub proof fn implied_links_lead_less_far(
  implied: [Link],
  links: [Link],
  upper: DepositId,
  lower: DepositId,
) {
  require every link in implied { leads_down(links, link.upper, link.lower) }

  claim if leads_down(implied, upper, lower) { leads_down(links, upper, lower) }

  if implied.last() is some(last) {
    rest = implied[..implied.size - 1]
    implied_links_lead_less_far(rest, links, upper, lower)
    implied_links_lead_less_far(rest, links, upper, last.upper)
    implied_links_lead_less_far(rest, links, last.lower, lower)

    // Join the way down to the last link, the link itself, and the way on from it.
    leading_down_is_transitive(links, upper, last.upper, last.lower)
    leading_down_is_transitive(links, upper, last.lower, lower)  // This completes the chain.
  }
}

// Whether each deposit in `chain` is linked to the next, as lying over it.
pub spec fn is_chain(links: [Link], chain: [DepositId]) -> Bool {
  every i in 1..chain.size { links.has(Link { upper: chain[i - 1], lower: chain[i] }) }
}

// Every chain of links leads down…
pub proof fn chain_leads_down(links: [Link], chain: [DepositId]) {
  require chain.size >= 2 and is_chain(links, chain)

  claim leads_down(links, chain[0], chain[chain.size - 1])

  end = chain.size - 1
  link_leads_down(links, Link { upper: chain[end - 1], lower: chain[end] })
  if chain.size > 2 {
    chain_leads_down(links, chain[..end])
    leading_down_is_transitive(links, chain[0], chain[end - 1], chain[end])
  }
}

// …and nothing else does, since this finds a chain wherever the links lead down.
pub spec fn chain_between(links: [Link], upper: DepositId, lower: DepositId) -> [DepositId] {
  claim result.size >= 1 and result[0] == upper and result[result.size - 1] == lower
  claim if upper == lower or leads_down(links, upper, lower) { is_chain(links, result) }

  if upper == lower { return [upper] }
  last = links.last() else return [upper, lower]
  rest = links[..links.size - 1]
  if leads_down(rest, upper, lower) { return chain_between(rest, upper, lower) }
  chain_between(rest, upper, last.upper) + chain_between(rest, last.lower, lower)
}
