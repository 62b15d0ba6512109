// Finds a crash in which a schedule breaks one of the protocol's orderings.
import ./dependencies { Dependencies }
import ./disk { Fate, SimulatedDisk }
import ./protocol { EventId, EventKind, Link }
import ./schedule { Round, Schedule }

pub data Crash {
  broken: Link,           // The power fails at the end of the round of this ordering's later event.
  missing: EventId,       // The write that the ordering waits for, and that isn't on the disk.
  checksums: List<Link>,  // These lead from `missing` to `broken.earlier`, if the two differ.
  fates: List<Fate>,      // By event. An announcement is never written.
}

// Returns a crash in the earliest round that has a losing one, or none if the schedule is safe.
pub fn find(dependencies: Dependencies, kinds: [EventKind], schedule: Schedule) -> Crash? {
  links = dependencies.links
  rounds = schedule.rounds
  completion = Completion(links, rounds)
  broken = try links
    .filter(
      link => link.kind == :ordering and completion.rounds[link.earlier] >= rounds[link.later]
    )
    .min_by(link => (rounds[link.later], link.line))

  round = rounds[broken.later]
  (missing, checksums) = completion.unflushed_part(broken.earlier, round, links, rounds)
  Crash { broken, missing, checksums, fates: run(schedule, kinds, round).cut_power(missing) }
}

// The round by which each write, and all that its checksum covers, has been issued. If that's after
// the write's own round, its cause is the position of the checksum link that delays it.
type Completion { rounds: List<Round>, causes: List<u32> }

fn Completion.new(links: [Link], issued: [Round]) -> Completion {
  var rounds = copy issued
  var causes = List.filled(issued.size, u32(0))
  for at, link in links {
    if link.kind == :checksum and rounds[link.earlier] > rounds[link.later] {
      rounds[link.later] = rounds[link.earlier]
      causes[link.later] = u32(at)
    }
  }

  Completion { rounds, causes }
}

// Follows checksums down from `holder` to a write that isn't issued before `round`.
fn Completion.unflushed_part(
  self,
  holder: EventId,
  round: Round,
  links: [Link],
  issued: [Round],
) -> (EventId, List<Link>) {
  var checksums = List<Link>(), write = holder
  while issued[write] < round {
    cause = links[@causes[write]]
    checksums.push(cause)
    write = cause.earlier
  }

  checksums.reverse()
  (write, checksums)
}

// Runs the schedule on a new disk, and stops short of the flush that ends `last_round`.
fn run(schedule: Schedule, kinds: [EventKind], last_round: Round) -> SimulatedDisk {
  var disk = SimulatedDisk(kinds.size)
  groups = schedule.groups()
  for round in 0..Int(last_round) + 1 {
    if round > 0 { disk.flush() }
    for event in groups[round] {
      if kinds[event] == :write { disk.write(event) }
    }
  }

  disk
}
