// Finds a crash in which a schedule breaks one of the protocol's orderings.
import ./completion { Completion }
import ./dependencies { Dependencies }
import ./disk { Fate, SimulatedDisk, State }
import ./lemmas/chains
import ./protocol { EventId, EventKind, Link }
import ./schedule { Attempts, Round, Schedule }
import ./terms/promises { is_chain, state_at }
import ./terms/steps { is_safe }

pub data Crash {
  broken: Link,  // The power fails at the end of the round in which its later event begins.
  missing: EventId,  // The write that the ordering waits for, and that isn't on the disk.
  checksums: List<Link>,  // These lead from `missing` to `broken.earlier`, if the two differ.
  fates: List<Fate>,  // By event. An announcement is never written.
}

// A power cut keeps all that was flushed, may keep or lose what else was sent, and invents nothing.
pub spec fn Crash.is_possible(self, kinds: [EventKind], rounds: [Attempts]) -> Bool {
  @fates.size == kinds.size
    and rounds.size == kinds.size
    and @broken.later < rounds.size
    and every event, fate in @fates {
      round = rounds[@broken.later].first
      if kinds[event] == :announcement or rounds[event].first > round {
        fate == :unwritten
      } else if rounds[event].last > round {
        fate is :landed | :unwritten
      } else if rounds[event].last < round {
        fate == :flushed
      } else {
        fate is :landed | :lost
      }
    }
}

// An ordering's later event has happened, while a write that it waits for isn't on the disk.
pub spec fn Crash.is_losing(self, kinds: [EventKind], links: [Link]) -> Bool {
  chain = @checksums + [@broken]
  @broken.kind == :ordering
    and is_chain(chain, links)
    and chain[0].earlier == @missing
    and (every link in @checksums { link.kind == :checksum })
    and @fates.get(@missing) is some(:lost | :unwritten)
    and (kinds.get(@broken.later) is some(:announcement)
      or @fates.get(@broken.later) is some(:landed))
}

// Returns a crash in the earliest round that has a losing one, or none if the schedule is safe.
pub fn find(dependencies: Dependencies, kinds: [EventKind], schedule: Schedule) -> Crash? {
  require kinds.size == dependencies.event_count, schedule.rounds.size == dependencies.event_count
  claim if result is none { is_safe(schedule.rounds, dependencies.links) }
  claim if result is some(crash) { crash.is_possible(kinds, schedule.rounds) }
  claim if result is some(crash) { crash.is_losing(kinds, dependencies.links) }

  links = dependencies.links
  rounds = schedule.rounds
  completion = Completion(links, rounds)
  unflushed = links.filter(link => {
    link.kind == :ordering and completion.times[link.earlier] >= rounds[link.later].first
  })

  broken = unflushed.min_by(link => (rounds[link.later].first, link.line)) else {
    proof chains.completion_is_safe(rounds, completion.times, links)
    return none
  }

  round = rounds[broken.later].first
  (missing, checksums) = completion.unflushed_part(broken, links, rounds)
  Crash { broken, missing, checksums, fates: run(schedule, kinds, round).cut_power(missing) }
}

spec fn state_in(round: Int, kind: EventKind, issued: Attempts) -> State {
  if kind == :announcement { :unwritten } else { state_at(round, issued) }
}

// Runs the schedule on a new disk, and stops short of the flush that ends `last_round`.
fn run(schedule: Schedule, kinds: [EventKind], last_round: Round) -> SimulatedDisk {
  proved require schedule.rounds.size == kinds.size
  claim result.states.size == kinds.size
  claim every event, state in result.states {
    state == state_in(last_round, kinds[event], schedule.rounds[event])
  }

  var disk = SimulatedDisk(kinds.size)
  groups = schedule.groups()
  for round in 0..Int(last_round) + 1 {
    if round > 0 { disk.flush() }
    issue(edit disk, groups[round], kinds)
  }

  // No flush affects an attempt that timed out, so it doesn't matter just when it was sent.
  for event, round in schedule.rounds {
    invariant disk.states.size == kinds.size and every other, state in disk.states {
      due = state_in(last_round, kinds[other], schedule.rounds[other])
      state == if due == :timed_out and other >= event { State.unwritten } else { due }
    }

    if kinds[event] == :write and round.first <= last_round < round.last {
      disk.time_out(u32(event))
    }
  }

  disk
}

fn issue(edit disk: SimulatedDisk, events: [EventId], kinds: [EventKind]) {
  proved require disk.states.size == kinds.size
  claim has_issued(disk.states, old disk.states, events, kinds)

  for event in events {
    if kinds[event] == :write { disk.write(event) }
  }
}

spec fn has_issued(
  states: [State],
  before: [State],
  events: [EventId],
  kinds: [EventKind],
) -> Bool {
  states.size == kinds.size and before.size == kinds.size and every event, state in states {
    if kinds[event] == :write and (any member in events { member == event }) {
      state == :cached
    } else {
      state == before[event]
    }
  }
}
