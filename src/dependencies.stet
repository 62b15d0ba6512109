// The dependency graph, kept as a flat list of links in an order that lets each question about it
// be answered in one pass.
import graph { Graph }
import ./protocol { EventId, Link }
import ./terms/promises { are_within, is_cycle }
import ./terms/steps { are_flipped, are_in_order }

pub type Dependencies { pub readonly event_count: Size, pub readonly links: List<Link> }
  claim are_within(@links, @event_count) and are_in_order(@links)

// Each link leads to the next, and the last leads back to the first.
pub data Cycle { links: List<Link> }

// Puts the links in order, or fails with a Cycle if there's no such order. The links into one
// event keep the order that they had.
pub fn Dependencies.new(event_count: Size, take links: List<Link>) -> Dependencies {
  claim if succeeds {
    result.event_count == event_count and is_permutation(result.links, old links)
  }

  claim if fails Cycle(cycle) { is_cycle(cycle.links, old links) }

  ranks = rank_events(event_count, links)
  links.sort_by_int(link => ranks[link.later])
  Dependencies { event_count, links }
}

// The same graph, with every link leading the other way.
pub fn Dependencies.flipped(self) -> Dependencies {
  claim result.event_count == @event_count
  claim are_flipped(result.links, @links) and are_flipped(@links, result.links)

  Dependencies {
    event_count: @event_count,
    links: List.filled_by(@links.size, at => @links[@links.size - 1 - at].flipped()),
  }
}

// Its edges are just those from each link's later event to its earlier one.
pub spec fn is_graph_of(needs: Graph, links: [Link]) -> Bool {
  are_within(links, needs.node_count)
    and (every link in links { needs.successors(link.later).has(link.earlier) })
    and every event in 0..needs.node_count {
      every earlier in needs.successors(event) {
        any link in links { link.later == event and link.earlier == earlier }
      }
    }
}

pub fn graph_of(event_count: Size, links: [Link]) -> Graph {
  claim result.node_count == event_count and is_graph_of(result, links)

  edges = links.map(link => (Int(link.later), Int(link.earlier)))
  Graph.from_edges(event_count, edges) else panic("a protocol's links fit in a graph")
}

// Numbers the events so that every link leads upward.
fn rank_events(event_count: Size, links: [Link]) -> List<u32> {
  claim if succeeds {
    result.size == event_count
      and are_within(links, event_count)
      and every link in links { result[link.earlier] < result[link.later] }
  }

  claim if fails Cycle(cycle) { is_cycle(cycle.links, links) }

  needs = graph_of(event_count, links)
  order = needs.reverse_toposort() catch cycle { fail cycle_through(cycle.nodes.reversed(), links) }

  first_positions(order)
}

// Returns where each event first appears in `order`.
fn first_positions(order: [EventId]) -> List<u32> {
  proved require every event in 0..order.size {
    any at in 0..order.size { order[at] == event }
  }

  claim result.size == order.size
  claim every event, at in result { at < order.size and order[at] == event }
  claim every at, event in order { result[event] <= at }

  var positions = List.filled(order.size, u32(0))
  for at, event in reverse order {
    invariant every i in at..order.size {
      order[i] < order.size and positions[order[i]] <= i and order[positions[order[i]]] == order[i]
    }

    positions[event] = u32(at)
  }

  positions
}

// Finds the links behind a cycle in which each event comes before the next. The graph library
// doesn't prove its cycles, so this also checks that each hop is real.
fn cycle_through(events: [EventId], links: [Link]) -> Cycle {
  require not events.is_empty()
  claim is_cycle(result.links, links)

  hops = List.filled_by(events.size, at => {
    (events[at], events[if at + 1 < events.size { at + 1 } else { 0 }])
  })

  wanted = Set.of(hops)
  var found = Map<(EventId, EventId), Link>()
  for link in reverse links {
    invariant every hop, kept in found { hop == (kept.earlier, kept.later) and links.has(kept) }

    if wanted.has((link.earlier, link.later)) { found[(link.earlier, link.later)] = link }
  }

  ring: List<Link> = hops.map(hop => found.get(hop) else panic("each edge comes from a link"))
  prove every at in 0..ring.size { hops[at] == (ring[at].earlier, ring[at].later) }
  prove is_cycle(ring, links)

  // Begin with the link that's stated first.
  start = ring.find_min_by(link => link.line) else panic("a cycle isn't empty")
  Cycle { links: ring[start..] + ring[..start] }
}
