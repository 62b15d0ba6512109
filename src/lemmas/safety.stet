// Lemmas that relate the ways to say that a schedule is safe, which terms/promises.stet lists.
import ../disk { Trace }
import ../protocol { Link, Protocol }
import ../schedule { Attempts, HandWritten, Position }
import ../stretches { Stretch, are_served }
import ../terms/promises {
  Chain, Outage, announcements_wait, are_enough, are_within, attempts_wait, covers, depends_on,
  has_every_flush, has_its_flush, is_chain, is_flushed_by, is_needless, never_loses, rounds_with,
}
import ../terms/steps { are_all_required, is_flushed, is_pruned, is_safe }
import ./chains
import ./covering

// ## `has_every_flush` holds just when `never_loses` does

// Those flushes are enough, even for the orderings that were dropped.
pub proof fn flushes_prevent_loss(rounds: [Attempts], links: [Link]) {
  require has_every_flush(rounds, links)
  claim never_loses(rounds, links)

  prove every outage: Outage {
    if outage.is_possible(rounds) {
      every link in links { not outage.breaks(links, link) }
    }
  } by {
    prove every link in links { not outage.breaks(links, link) } by {
      if covers(links, link.later, link.earlier) {
        prove every part in 0..rounds.size {
          if covers(links, link.earlier, part) { covers(links, link.later, part) }
        } by {
          covering.covering_is_transitive(links, link.later, link.earlier, part)
        }
      }
    }
  }
}

// Each of them is needed. Without one, the disk could lose a write and keep a later one.
pub proof fn loss_needs_flushes(rounds: [Attempts], links: [Link]) {
  require are_within(links, rounds.size), never_loses(rounds, links)
  claim has_every_flush(rounds, links)

  prove every link in links { has_its_flush(link, rounds, links) } by {
    last = rounds[link.later].first
    traces = rounds.map(round => if round.last < last {
      Trace.whole
    } else if round.first <= last {
      Trace.torn
    } else {
      Trace.absent
    })

    outage = Outage { round: last, traces }
    prove outage.is_possible(rounds)
    prove not outage.breaks(links, link)
    prove outage.accepts(links, link.earlier)
  }
}

// ## `is_safe` holds just when `has_every_flush` does

// The planner and the search for a crash work on the links that are kept, and speak of chains.
pub proof fn safe_has_every_flush(rounds: [Attempts], kept: [Link], links: [Link]) {
  require is_pruned(kept, links), are_within(links, rounds.size), is_safe(rounds, kept)
  claim has_every_flush(rounds, links)

  prove every link in links { has_its_flush(link, rounds, links) } by {
    safe_has_its_flush(link, rounds, kept, links)
  }
}

// The link is a chain by itself, and also ends one from each write that its earlier end covers.
proof fn safe_has_its_flush(link: Link, rounds: [Attempts], kept: [Link], links: [Link]) {
  require is_pruned(kept, links), is_safe(rounds, kept), links.has(link)
  claim has_its_flush(link, rounds, links)

  if link.kind == :checksum or is_needless(links, link) { return }
  prove every chain: Chain {
    if is_chain(chain.links + [link], kept) { is_flushed(chain.links + [link], rounds) }
  }
}

pub proof fn every_flush_is_safe(rounds: [Attempts], kept: [Link], links: [Link]) {
  require is_pruned(kept, links), has_every_flush(rounds, links)
  claim is_safe(rounds, kept)

  prove every chain: Chain {
    if is_chain(chain.links, kept) and chain.links.size > 0 { is_flushed(chain.links, rounds) }
  } by {
    follow_chain(rounds, kept, links, chain.links, 0, chain.links[0].earlier)
  }
}

// Walks a chain from `at`, carrying a write that's no earlier than the chain's first, and that the
// link at `at` depends on.
proof fn follow_chain(
  rounds: [Attempts],
  kept: [Link],
  links: [Link],
  chain: [Link],
  at: Int,
  write: Int,
) {
  require is_pruned(kept, links), has_every_flush(rounds, links), is_chain(chain, kept)
  require 0 <= at < chain.size,
    0 <= write < rounds.size,
    depends_on(links, chain[at].earlier, write)
  require chain[0].earlier < rounds.size and rounds[chain[0].earlier].last <= rounds[write].last
  claim is_flushed(chain, rounds)
  decreases chain.size - at

  link = chain[at]
  if at + 1 == chain.size { return }
  if link.kind == :ordering {
    follow_chain(rounds, kept, links, chain, at + 1, link.later)
  } else {
    covering.link_covers(links, link)
    if write != link.earlier {
      covering.covering_is_transitive(links, link.later, link.earlier, write)
    }

    follow_chain(rounds, kept, links, chain, at + 1, write)
  }
}

// ## Flushes `are_enough` just when each stretch has one

// Flushes that are enough leave no stretch without one.
pub proof fn safety_needs_stretches(stretches: [Stretch], positions: [Attempts], links: [Link]) {
  require are_all_required(stretches, positions, links)
  claim every flushes: [Position] {
    if are_enough(flushes, positions, links) { are_served(stretches, flushes) }
  }

  prove every flushes: [Position] {
    if are_enough(flushes, positions, links) { are_served(stretches, flushes) }
  } by {
    loss_needs_flushes(rounds_with(flushes, positions), links)
  }
}

// A flush in each stretch is enough.
pub proof fn stretches_give_safety(
  stretches: [Stretch],
  flushes: [Position],
  positions: [Attempts],
  links: [Link],
) {
  require are_all_required(stretches, positions, links), are_served(stretches, flushes)
  require flushes.size <= u32.max_value()
  claim are_enough(flushes, positions, links)

  flushes_prevent_loss(rounds_with(flushes, positions), links)
}

// ## `announcements_wait` and `attempts_wait` follow

pub proof fn flushes_hold_announcements(rounds: [Attempts], protocol: Protocol) {
  require rounds.size == protocol.events.size, has_every_flush(rounds, protocol.links)
  claim announcements_wait(rounds, protocol)
}

// The flush that ends the round of a write's last attempt is ahead of all that begins later.
pub proof fn rounds_have_flushes(written: HandWritten, event_count: Int) {
  spec rounds = written.schedule.rounds
  spec own = written.flushes

  require written.orders(event_count), written.counts_flushes()

  claim every write, round in rounds {
    every begun, event in written.order {
      if round.last < rounds[event].first { is_flushed_by(write, begun, written.order, own) }
    }
  } by {
    prove written.positions[write].last < own[round.last] <= begun
  }
}

pub proof fn own_flushes_hold_attempts(written: HandWritten, event_count: Int, links: [Link]) {
  require written.orders(event_count),
    written.counts_flushes(),
    has_every_flush(written.schedule.rounds, links)
  claim attempts_wait(written.order, written.flushes, links)

  rounds_have_flushes(written, event_count)
}

pub proof fn stretches_hold_attempts(
  written: HandWritten,
  event_count: Int,
  stretches: [Stretch],
  flushes: [Position],
  links: [Link],
) {
  require written.orders(event_count),
    are_all_required(stretches, written.positions, links),
    are_served(stretches, flushes)
  claim attempts_wait(written.order, flushes, links)
}
