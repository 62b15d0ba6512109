// Groups the events into the fewest rounds.
import ./dependencies { Dependencies }
import ./protocol { EventId, Link }
import ./schedule { Round, Schedule }

// `chain` is a longest chain of dependencies, with an ordering for each of the schedule's flushes.
pub data Plan { schedule: Schedule, chain: List<Link> }

pub fn plan(dependencies: Dependencies) -> Plan {
  placement = place(dependencies)
  last = placement.rounds.find_max_by(round => round)
    else return Plan { schedule: Schedule { rounds: [], flush_count: 0 }, chain: [] }

  chain = placement.chain_to(u32(last), dependencies.links)
  flush_count = placement.rounds[last]
  Plan { schedule: Schedule { rounds: placement.rounds, flush_count }, chain }
}

// Each event's round and, unless that's 0, the position of the link that holds it back so far.
type Placement { rounds: List<Round>, causes: List<u32> }

fn flushes_needed(link: Link) -> Round {
  match link.kind {
    :ordering => 1
    :checksum => 0
  }
}

// Puts each event in the earliest round that its links allow. A checksum is put no earlier than
// what it covers, so that whatever waits for the checksum waits for those writes too.
fn place(dependencies: Dependencies) -> Placement {
  var rounds = List.filled(dependencies.event_count, u32(0))
  var causes = List.filled(dependencies.event_count, u32(0))
  for at, link in dependencies.links {
    earliest = rounds[link.earlier] + flushes_needed(link)
    if earliest > rounds[link.later] {
      rounds[link.later] = earliest
      causes[link.later] = u32(at)
    }
  }

  Placement { rounds, causes }
}

// Returns the links that lead from the first round to this event.
fn Placement.chain_to(self, last: EventId, links: [Link]) -> List<Link> {
  var chain = List<Link>(), event = last
  while @rounds[event] > 0 {
    cause = links[@causes[event]]
    chain.push(cause)
    event = cause.earlier
  }

  chain.reverse()
  chain
}
