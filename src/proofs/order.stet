// Why the direct links alone give the whole order, and why links that are on no circle can be
// dated.
part of order

// To find a deposit between two others, it's enough to look one link down from the upper one.
proof fn detour_has_a_first_link(links: [Link], ends: Link) {
  claim (any middle: DepositId { is_between(links, ends, middle) }) == any first in links {
    first.upper == ends.upper and leads_down(links, first.lower, ends.lower)
  }

  prove every first in links {
    if first.upper == ends.upper and leads_down(links, first.lower, ends.lower) {
      is_between(links, ends, first.lower)
    }
  } by {
    link_leads_down(links, first)
  }

  prove every middle: DepositId {
    if is_between(links, ends, middle) {
      any first in links {
        first.upper == ends.upper and leads_down(links, first.lower, ends.lower)
      }
    }
  } by {
    leading_down_is_transitive(
      links,
      first_link(links, ends.upper, middle).lower,
      middle,
      ends.lower,
    )
  }
}

// The link that a way down from `upper` to `lower` starts with.
spec fn first_link(links: [Link], upper: DepositId, lower: DepositId) -> Link {
  claim if leads_down(links, upper, lower) {
    links.has(result)
      and result.upper == upper
      and (result.lower == lower or leads_down(links, result.lower, lower))
  }

  last = links.last() else return Link { upper, lower }
  rest = links[..links.size - 1]
  if leads_down(rest, upper, lower) { return first_link(rest, upper, lower) }
  if upper == last.upper { last } else { first_link(rest, upper, last.upper) }
}

// How many of the deposits below `limit` are between the ends.
spec fn count_between(links: [Link], ends: Link, limit: Int) -> Int {
  claim result >= 0

  if not (0 < limit <= max_deposits) { return 0 }
  count_between(links, ends, limit - 1) + if is_between(links, ends, limit - 1) { 1 } else { 0 }
}

// Splitting a span at a deposit inside it leaves fewer deposits inside each half.
proof fn halves_are_shorter(links: [Link], ends: Link, middle: DepositId, limit: Int) {
  require has_no_circle(links) and is_between(links, ends, middle) and 0 <= limit <= max_deposits

  spec others = count_between(links, ends, limit) - if middle < limit { 1 } else { 0 }
  claim count_between(links, Link { ..ends, lower: middle }, limit) <= others
  claim count_between(links, Link { ..ends, upper: middle }, limit) <= others

  if limit > 0 {
    halves_are_shorter(links, ends, middle, limit - 1)
    leading_down_is_transitive(links, ends.upper, middle, limit - 1)  // For the lower half.
    leading_down_is_transitive(links, limit - 1, middle, ends.lower)  // For the upper half.
  }
}

// A span with nothing inside it is a direct link, and any other splits into two shorter ones.
proof fn direct_links_lead_as_far(direct: [Link], links: [Link], ends: Link) {
  require has_no_circle(links)
  require every link: Link { direct.has(link) == is_direct(links, link) }
  decreases count_between(links, ends, max_deposits)

  claim if leads_down(links, ends.upper, ends.lower) { leads_down(direct, ends.upper, ends.lower) }

  detour = links.first_where(
    first => first.upper == ends.upper and leads_down(links, first.lower, ends.lower)
  )
  if detour is some(first) {
    middle = first.lower
    link_leads_down(links, first)
    halves_are_shorter(links, ends, middle, max_deposits)
    direct_links_lead_as_far(direct, links, Link { ..ends, lower: middle })
    direct_links_lead_as_far(direct, links, Link { ..ends, upper: middle })
    leading_down_is_transitive(direct, ends.upper, middle, ends.lower)
  } else if leads_down(links, ends.upper, ends.lower) {
    detour_has_a_first_link(links, ends)
    prove first_link(links, ends.upper, ends.lower) == ends
    link_leads_down(direct, ends)  // With no detour, the link was kept.
  }
}

// How many of the deposits below `limit` are `top`, or have the links lead down to them from it.
spec fn count_at_or_below(links: [Link], top: DepositId, limit: Int) -> Int {
  claim 0 <= result <= max(limit, 0)

  if not (0 < limit <= max_deposits) { return 0 }
  count_at_or_below(links, top, limit - 1)
    + if top == limit - 1 or leads_down(links, top, limit - 1) { 1 } else { 0 }
}

// All that's below the lower end is below the upper one, which also has itself, unless it's on a
// circle.
proof fn lower_has_fewer_below(links: [Link], ends: Link, limit: Int) {
  require leads_down(links, ends.upper, ends.lower) and 0 <= limit <= max_deposits

  spec itself = if ends.upper < limit and not leads_down(links, ends.lower, ends.upper) {
    1
  } else {
    0
  }

  claim count_at_or_below(links, ends.lower, limit) + itself
    <= count_at_or_below(links, ends.upper, limit)

  if limit > 0 {
    lower_has_fewer_below(links, ends, limit - 1)
    leading_down_is_transitive(links, ends.upper, ends.lower, limit - 1)
  }
}
