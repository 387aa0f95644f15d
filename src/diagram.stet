// The student's records of which deposit lies over which.
import graph
import ./order { DepositId, Link, Order, leads_down }

pub type Diagram { pub readonly records: List<Link> }
  // No deposit is above itself, however long the way round.
  claim every deposit: DepositId { not leads_down(@records, deposit, deposit) }

// `chain` runs down through the records, from the refused link's lower deposit to its upper one.
pub data Circular { chain: List<DepositId> }

pub fn Diagram.new() -> Diagram { Diagram { records: [] } }

pub fn Diagram.record(edit self, link: Link) {
  claim fails == (link.upper == link.lower or leads_down(old @records, link.lower, link.upper))
  claim @records
    == if fails or (old @records).has(link) { old @records } else { old @records + [link] }

  if link.upper == link.lower or @order().is_later(link.lower, link.upper) {
    fail Circular { chain: @shortest_chain(link.lower, link.upper) }
  }

  if @records.has(link) { return }
  prove every deposit: DepositId { not leads_down(@records + [link], deposit, deposit) } by {
    order.leading_down_is_transitive(@records, link.lower, deposit, link.upper)
  }

  @records.push(link)
}

// Returns whether there was such a record.
pub fn Diagram.erase(edit self, link: Link) -> Bool {
  claim result == (old @records).has(link)
  claim @records == (old @records).filter(other => other != link)

  kept = @records.filter(other => other != link)
  was_recorded = @records.has(link)
  prove every deposit: DepositId { not leads_down(kept, deposit, deposit) } by {
    order.fewer_links_lead_less_far(kept, @records, deposit, deposit)
  }

  @records = kept
  was_recorded
}

pub fn Diagram.order(self) -> Order { Order.of(@records) }

fn Diagram.shortest_chain(self, top: DepositId, bottom: DepositId) -> List<DepositId> {
  if top == bottom { return [top] }  // The search below only finds paths of one step or more.

  edges = @records.map(link => (Int(link.upper), Int(link.lower)))
  beneath = graph.Graph.from_edges(order.max_deposits, edges) else panic("every id is a node")
  chain =
    beneath.shortest_path(top, deposit => deposit == bottom) else panic("the records lead there")
  chain.map(deposit => DepositId(deposit))
}

// No way of following the records downward comes back to where it began.
pub proof fn no_chain_is_a_circle(diagram: Diagram, chain: [DepositId]) {
  require chain.size >= 2 and order.is_chain(diagram.records, chain)

  claim chain[0] != chain[chain.size - 1]

  order.chain_leads_down(diagram.records, chain)
}
