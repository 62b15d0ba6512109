// Lemmas that carry an answer over from the links that are kept to the whole protocol.
import ../crashes { Crash }
import ../planner { needs_at_least }
import ../protocol { Link, Protocol }
import ../schedule { Attempts, Schedule }
import ../stretches { Stretch }
import ../terms/promises {
  Chain, are_within, has_every_flush, is_chain, is_fewest, is_real_loss, is_sound, never_loses,
  outage_of,
}
import ../terms/steps { are_all_required, is_pruned, is_safe }
import ./covering
import ./safety

// What the planner claims of the links that are kept carries over to the whole protocol.
pub proof fn plan_is_best(schedule: Schedule, kept: [Link], protocol: Protocol) {
  require is_pruned(kept, protocol.links), schedule.places(protocol.events.size)
  require is_safe(schedule.rounds, kept), needs_at_least(kept, schedule.flush_count)
  claim has_every_flush(schedule.rounds, protocol.links) and is_sound(schedule, protocol)
  claim is_fewest(schedule.flush_count, protocol)

  safety.safe_has_every_flush(schedule.rounds, kept, protocol.links)

  // The schedule is sound, and every other sound one is safe in the planner's terms.
  safety.flushes_prevent_loss(schedule.rounds, protocol.links)
  prove every other: Schedule {
    if is_sound(other, protocol) { schedule.flush_count <= other.flush_count }
  } by {
    safety.loss_needs_flushes(other.rounds, protocol.links)
    safety.every_flush_is_safe(other.rounds, kept, protocol.links)
  }
}

// A crash that breaks a kept ordering is a loss for the whole protocol.
pub proof fn crash_is_real(crash: Crash, rounds: [Attempts], kept: [Link], protocol: Protocol) {
  spec kinds = protocol.events.values()

  require is_pruned(kept, protocol.links),
    crash.is_possible(kinds, rounds),
    crash.is_losing(kinds, kept)

  claim is_real_loss(crash, rounds, protocol) and not never_loses(rounds, protocol.links)

  links = protocol.links
  chain = crash.checksums + [crash.broken]
  prove is_chain(chain, links)
  if crash.checksums.size > 0 {
    covering.chain_covers(
      Chain { links: crash.checksums },
      links,
      crash.broken.earlier,
      crash.missing,
    )
  }

  outage = outage_of(crash, kinds, rounds)
  prove outage.is_possible(rounds)
}

// The stretches of the links that are kept are those of the whole protocol.
pub proof fn pruning_keeps_stretches(
  stretches: [Stretch],
  positions: [Attempts],
  kept: [Link],
  links: [Link],
) {
  require is_pruned(kept, links), are_within(links, positions.size)
  require every stretch in stretches { stretch.is_of(kept, positions) }
  require every link in kept {
    if link.kind == :ordering {
      any stretch in stretches { stretch.link == link }
    }
  }

  claim are_all_required(stretches, positions, links)

  covering.covering_is_kept(links, kept)
  covering.covering_is_kept(kept, links)
}
