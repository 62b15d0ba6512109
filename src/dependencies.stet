// The dependency graph, kept as a flat list of links in an order that lets each question about it
// be answered in one pass.
import graph { Graph }
import ./protocol { EventId, Link }

// Every link into an event comes before every link out of it.
pub type Dependencies { pub readonly event_count: Size, pub readonly links: List<Link> }

// Each link leads to the next, and the last leads back to the first.
pub data Cycle { links: List<Link> }

// Puts the links in order, or fails with a Cycle if there's no such order.
pub fn Dependencies.new(event_count: Size, take links: List<Link>) -> Dependencies {
  order = prerequisites(event_count, links).reverse_toposort() catch cycle {
    fail cycle_through(cycle.nodes, links)
  }

  var ranks = List.filled(event_count, u32(0))
  for rank, event in order { ranks[event] = u32(rank) }
  links.sort_by_int(link => ranks[link.later])
  Dependencies { event_count, links }
}

// The graph in which each event points at the events that it depends on.
fn prerequisites(event_count: Size, links: [Link]) -> Graph {
  edges = links.map(link => (Int(link.later), Int(link.earlier)))
  Graph.from_edges(event_count, edges) else panic("a protocol's links fit in a graph")
}

// Finds the links behind a cycle in which each event depends on the next.
fn cycle_through(events: [EventId], links: [Link]) -> Cycle {
  var hops = Map<(EventId, EventId), Link?>()
  for at, later in reverse events { hops[(events[(at + 1) % events.size], later)] = none }
  for link in reverse links {
    if edit hops.get((link.earlier, link.later)) is some(hop) { hop = link }
  }

  ring = hops.map((_, link) => link else panic("each of the graph's edges comes from a link"))

  // Begin with the link that's stated first.
  start = ring.find_min_by(link => link.line) else panic("a cycle isn't empty")
  Cycle { links: ring[start..] + ring[..start] }
}
