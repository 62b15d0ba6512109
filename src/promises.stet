// What the commands promise, in terms of the protocol as it was written. None of this is built
// into the program.
import ./covering { covers, depends_on, is_checksum_chain, is_needless, is_pruned }
import ./crashes { Crash }
import ./disk { Trace }
import ./outages { Outage, has_every_flush, never_loses }
import ./planner { needs_at_least }
import ./protocol { EventKind, Link, Protocol }
import ./rules { Chain, is_chain, is_safe, ordering_count }
import ./schedule { Attempts, Schedule }

// The schedule has every event, and no crash can break a requirement.
pub spec fn is_sound(schedule: Schedule, protocol: Protocol) -> Bool {
  schedule.places(protocol.events.size) and never_loses(schedule.rounds, protocol.links)
}

// Some sound schedule has this many flushes, and none has fewer.
pub spec fn is_fewest(flush_count: Int, protocol: Protocol) -> Bool {
  (any best: Schedule { is_sound(best, protocol) and best.flush_count == flush_count })
    and every other: Schedule {
      if is_sound(other, protocol) { flush_count <= other.flush_count }
    }
}

// The chain has an ordering for each flush, and no checksum makes one of those unnecessary.
pub spec fn explains(chain: [Link], flush_count: Int, links: [Link]) -> Bool {
  is_chain(chain, links)
    and ordering_count(chain) == flush_count
    and every link in chain { not is_needless(links, link) }
}

// Success is only announced once all that it waits for is flushed, whatever the checksums say.
pub spec fn announcements_wait(rounds: [Attempts], protocol: Protocol) -> Bool {
  rounds.size == protocol.events.size and every link in protocol.links {
    if protocol.events.values()[link.later] == :announcement {
      every write, round in rounds {
        if depends_on(protocol.links, link.earlier, write) { round.last < rounds[link.later].first }
      }
    }
  }
}

// What a crash example leaves. It tears no write, and its round's announcements have been made.
pub spec fn outage_of(crash: Crash, kinds: [EventKind], rounds: [Attempts]) -> Outage {
  round = rounds.get(crash.broken.later)?.first else 0
  traces = range_list(0, rounds.size).map(event => {
    is_announced = kinds.get(event) is some(:announcement)
      and rounds.get(event) is some(made)
      and made.first <= round
    if is_announced or crash.fates.get(event) is some(:flushed | :landed) {
      Trace.whole
    } else {
      Trace.absent
    }
  })

  Outage { round, traces }
}

// The disk could produce this crash, and it breaks the requirement that it cites.
pub spec fn is_real_loss(crash: Crash, rounds: [Attempts], protocol: Protocol) -> Bool {
  kinds = protocol.events.values()
  outage = outage_of(crash, kinds, rounds)
  crash.is_possible(kinds, rounds)
    and crash.is_losing(kinds, protocol.links)
    and outage.is_possible(rounds)
    and outage.breaks(protocol.links, crash.broken)
}

pub proof fn flushes_hold_announcements(rounds: [Attempts], protocol: Protocol) {
  require rounds.size == protocol.events.size, has_every_flush(rounds, protocol.links)
  claim announcements_wait(rounds, protocol)
}

// What the planner claims of the links that are kept carries over to the whole protocol.
pub proof fn plan_is_best(schedule: Schedule, kept: [Link], protocol: Protocol) {
  require is_pruned(kept, protocol.links), schedule.places(protocol.events.size)
  require is_safe(schedule.rounds, kept), needs_at_least(kept, schedule.flush_count)
  claim has_every_flush(schedule.rounds, protocol.links) and is_sound(schedule, protocol)
  claim is_fewest(schedule.flush_count, protocol)

  outages.safe_has_every_flush(schedule.rounds, kept, protocol.links)

  // The schedule is sound, and every other sound one is safe in the planner's terms.
  outages.flushes_prevent_loss(schedule.rounds, protocol.links)
  prove every other: Schedule {
    if is_sound(other, protocol) { schedule.flush_count <= other.flush_count }
  } by {
    outages.loss_needs_flushes(other.rounds, protocol.links)
    outages.every_flush_is_safe(other.rounds, kept, protocol.links)
  }
}

// A crash that breaks a kept ordering is a loss for the whole protocol.
pub proof fn crash_is_real(crash: Crash, rounds: [Attempts], kept: [Link], protocol: Protocol) {
  spec kinds = protocol.events.values()

  require is_pruned(kept, protocol.links),
    crash.is_possible(kinds, rounds),
    crash.is_losing(kinds, kept)

  claim is_real_loss(crash, rounds, protocol) and not never_loses(rounds, protocol.links)

  links = protocol.links
  chain = crash.checksums + [crash.broken]
  prove is_chain(chain, links)
  if crash.checksums.size > 0 {
    covering.chain_covers(
      Chain { links: crash.checksums },
      links,
      crash.broken.earlier,
      crash.missing,
    )
  }

  outage = outage_of(crash, kinds, rounds)
  prove outage.is_possible(rounds)
}
