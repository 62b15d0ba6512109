// Groups the events into the fewest rounds.
import ./dependencies { Dependencies }
import ./lemmas/chains
import ./protocol { EventId, Link }
import ./schedule { Attempts, Round, Schedule }
import ./terms/promises { is_chain, ordering_count }
import ./terms/steps { are_in_order, is_safe, keeps_links, leads_back }

// `chain` is a longest chain of dependencies, with an ordering for each of the schedule's flushes.
pub data Plan { schedule: Schedule, chain: List<Link> }

// No safe schedule has fewer flushes than this.
pub spec fn needs_at_least(links: [Link], flush_count: Int) -> Bool {
  every other: Schedule {
    if other.is_in_range() and is_safe(other.rounds, links) { flush_count <= other.flush_count }
  }
}

// No event could go sooner and still keep the links.
spec fn are_earliest(rounds: [Round], links: [Link]) -> Bool {
  every other: [Round] {
    if other.size == rounds.size and keeps_links(other, links) {
      every event, round in rounds { round <= other[event] }
    }
  }
}

pub fn plan(dependencies: Dependencies) -> Plan {
  spec links = dependencies.links
  claim every round in result.schedule.rounds { round.first == round.last }
  claim result.schedule.rounds.size == dependencies.event_count and result.schedule.is_in_range()
  claim keeps_links(result.schedule.rounds.map(round => round.last), links)
    and is_safe(result.schedule.rounds, links)
  claim is_chain(result.chain, links)
    and ordering_count(result.chain) == result.schedule.flush_count
  claim needs_at_least(links, result.schedule.flush_count)
  claim are_earliest(result.schedule.rounds.map(round => round.last), links)

  placement = place(dependencies)
  rounds = placement.rounds.map(round => Attempts.once(round))
  proof chains.completion_is_safe(rounds, placement.rounds, links)
  last = placement.rounds.find_max_by(round => round)
    else return Plan { schedule: Schedule { rounds: [], flush_count: 0 }, chain: [] }

  chain = placement.chain_to(u32(last), dependencies.links)
  flush_count = placement.rounds[last]
  prove every other: Schedule {
    if other.is_in_range() and is_safe(other.rounds, links) { flush_count <= other.flush_count }
  } by {
    chains.chain_needs_flushes(chain, links, other.rounds, other.flush_count)
  }

  Plan { schedule: Schedule { rounds, flush_count }, chain }
}

// Each event's round and, unless that's 0, the position of the link that holds it back so far.
type Placement { rounds: List<Round>, causes: List<u32> }

// Whether each event after the first round has a cause among `links` that accounts for its round.
spec fn rounds_have_causes(rounds: [Round], causes: [u32], links: [Link]) -> Bool {
  causes.size == rounds.size and every event in 0..rounds.size {
    if rounds[event] > 0 {
      causes[event] < links.size
        and links[causes[event]].later == event
        and is_tight(links[causes[event]], rounds)
    }
  }
}

spec fn is_tight(link: Link, rounds: [Round]) -> Bool {
  link.earlier < rounds.size
    and link.later < rounds.size
    and rounds[link.later] == rounds[link.earlier] + Int(link.kind == :ordering)
}

fn flushes_needed(link: Link) -> Round {
  match link.kind {
    :ordering => 1
    :checksum => 0
  }
}

// Puts each event in the earliest round that its links allow. A checksum is put no earlier than
// what it covers, so that whatever waits for the checksum waits for those writes too.
fn place(dependencies: Dependencies) -> Placement {
  claim result.rounds.size == dependencies.event_count
  claim keeps_links(result.rounds, dependencies.links)
  claim rounds_have_causes(result.rounds, result.causes, dependencies.links)
  claim are_earliest(result.rounds, dependencies.links)

  var rounds = List.filled(dependencies.event_count, u32(0))
  var causes = List.filled(dependencies.event_count, u32(0))
  for at, link in dependencies.links {
    // An event's round is final before any link out of it is read, so no later link undoes these.
    invariant keeps_links(rounds, dependencies.links[..at])

    earliest = rounds[link.earlier] + flushes_needed(link)
    if earliest > rounds[link.later] {
      rounds[link.later] = earliest
      causes[link.later] = u32(at)
    }
  }

  Placement { rounds, causes }
}

// Returns the links that lead from the first round to this event.
fn Placement.chain_to(self, last: EventId, links: [Link]) -> List<Link> {
  proved require rounds_have_causes(@rounds, @causes, links),
    are_in_order(links),
    last < @rounds.size
  claim terminates
  claim is_chain(result, links) and ordering_count(result) == @rounds[last]

  var chain = List<Link>(), event = last
  while @rounds[event] > 0 {
    invariant event < @rounds.size and ordering_count(chain) + @rounds[event] == @rounds[last]
    invariant leads_back(chain, links, last, event)
    decreases if @rounds[event] > 0 { @causes[event] + 1 } else { 0 }

    cause = links[@causes[event]]
    chain.push(cause)
    event = cause.earlier
  }

  chain.reverse()
  chain
}
