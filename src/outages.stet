// Every crash that the simulated disk could produce, and when one loses. These terms speak of the
// protocol as it was written, with nothing dropped. None of this is built into the program.
import ./covering { covers, depends_on, is_checksum_chain, is_needless, is_pruned }
import ./disk { State, Trace }
import ./protocol { Link }
import ./rules { Chain, are_within, is_chain, is_flushed, is_safe }
import ./schedule { Attempts }

// The power fails at some point in a round. `traces` has what's left of each event, where an
// announcement that was made counts as whole.
pub spec data Outage { round: Int, traces: List<Trace> }

// The state of a write once all of this round's have been issued. A power cut that comes sooner
// leaves nothing new, since any attempt may be lost until it's flushed.
pub spec fn state_at(round: Int, issued: Attempts) -> State {
  if round < issued.first { return :unwritten }
  if round < issued.last { :timed_out } else if round == issued.last { :cached } else { :durable }
}

pub spec fn Outage.is_possible(self, rounds: [Attempts]) -> Bool {
  @traces.size == rounds.size
    and every event, trace in @traces { state_at(@round, rounds[event]).can_leave(trace) }
}

// Recovery accepts a write if it's whole, and so is all that its checksum covers.
pub spec fn Outage.accepts(self, links: [Link], write: Int) -> Bool {
  every part, trace in @traces {
    if depends_on(links, write, part) { trace == :whole }
  }
}

// The later event has had an effect, though recovery doesn't accept the earlier write. Even a torn
// write has one, unless it holds a checksum of the earlier write, which lets recovery ignore it.
pub spec fn Outage.breaks(self, links: [Link], link: Link) -> Bool {
  has_effect = if covers(links, link.later, link.earlier) {
    @accepts(links, link.later)
  } else {
    @traces.get(link.later) is some(:torn | :whole)
  }

  link.kind == :ordering and has_effect and not @accepts(links, link.earlier)
}

// No crash can break a requirement.
pub spec fn never_loses(rounds: [Attempts], links: [Link]) -> Bool {
  every outage: Outage {
    if outage.is_possible(rounds) {
      every link in links { not outage.breaks(links, link) }
    }
  }
}

// If this is an ordering that no checksum makes unnecessary, it has a flush between its two ends,
// and so has each write that its earlier end covers.
pub spec fn has_its_flush(link: Link, rounds: [Attempts], links: [Link]) -> Bool {
  if link.kind == :ordering and not is_needless(links, link) {
    link.later < rounds.size and every write, round in rounds {
      if depends_on(links, link.earlier, write) { round.last < rounds[link.later].first }
    }
  }
}

pub spec fn has_every_flush(rounds: [Attempts], links: [Link]) -> Bool {
  are_within(links, rounds.size) and every link in links { has_its_flush(link, rounds, links) }
}

// Those flushes are enough, even for the orderings that were dropped.
pub proof fn flushes_prevent_loss(rounds: [Attempts], links: [Link]) {
  require has_every_flush(rounds, links)
  claim never_loses(rounds, links)

  prove every outage: Outage {
    if outage.is_possible(rounds) {
      every link in links { not outage.breaks(links, link) }
    }
  } by {
    prove every link in links { not outage.breaks(links, link) } by {
      if covers(links, link.later, link.earlier) {
        prove every part in 0..rounds.size {
          if covers(links, link.earlier, part) { covers(links, link.later, part) }
        } by {
          covering.covering_is_transitive(links, link.later, link.earlier, part)
        }
      }
    }
  }
}

// Each of them is needed. Without one, the disk could lose a write and keep a later one.
pub proof fn loss_needs_flushes(rounds: [Attempts], links: [Link]) {
  require are_within(links, rounds.size), never_loses(rounds, links)
  claim has_every_flush(rounds, links)

  prove every link in links { has_its_flush(link, rounds, links) } by {
    last = rounds[link.later].first
    traces = rounds.map(round => if round.last < last {
      Trace.whole
    } else if round.first <= last {
      Trace.torn
    } else {
      Trace.absent
    })

    outage = Outage { round: last, traces }
    prove outage.is_possible(rounds)
    prove not outage.breaks(links, link)
    prove outage.accepts(links, link.earlier)
  }
}

// The planner and the search for a crash work on the links that are kept, and speak of chains.
pub proof fn safe_has_every_flush(rounds: [Attempts], kept: [Link], links: [Link]) {
  require is_pruned(kept, links), are_within(links, rounds.size), is_safe(rounds, kept)
  claim has_every_flush(rounds, links)

  prove every link in links { has_its_flush(link, rounds, links) } by {
    safe_has_its_flush(link, rounds, kept, links)
  }
}

// The link is a chain by itself, and also ends one from each write that its earlier end covers.
proof fn safe_has_its_flush(link: Link, rounds: [Attempts], kept: [Link], links: [Link]) {
  require is_pruned(kept, links), is_safe(rounds, kept), links.has(link)
  claim has_its_flush(link, rounds, links)

  if link.kind == :checksum or is_needless(links, link) { return }
  rules.chain_is_flushed(Chain { links: [link] }, kept, rounds)
  prove every chain: Chain {
    if is_chain(chain.links + [link], kept) { is_flushed(chain.links + [link], rounds) }
  } by {
    rules.chain_is_flushed(Chain { links: chain.links + [link] }, kept, rounds)
  }
}

pub proof fn every_flush_is_safe(rounds: [Attempts], kept: [Link], links: [Link]) {
  require is_pruned(kept, links), has_every_flush(rounds, links)
  claim is_safe(rounds, kept)

  prove every chain: Chain {
    if is_chain(chain.links, kept) and chain.links.size > 0 { is_flushed(chain.links, rounds) }
  } by {
    follow_chain(rounds, kept, links, chain.links, 0, chain.links[0].earlier)
  }
}

// Walks a chain from `at`, carrying a write that's no earlier than the chain's first, and that the
// link at `at` depends on.
proof fn follow_chain(
  rounds: [Attempts],
  kept: [Link],
  links: [Link],
  chain: [Link],
  at: Int,
  write: Int,
) {
  require is_pruned(kept, links), has_every_flush(rounds, links), is_chain(chain, kept)
  require 0 <= at < chain.size,
    0 <= write < rounds.size,
    depends_on(links, chain[at].earlier, write)
  require chain[0].earlier < rounds.size and rounds[chain[0].earlier].last <= rounds[write].last
  claim is_flushed(chain, rounds)
  decreases chain.size - at

  link = chain[at]
  if at + 1 == chain.size { return }
  if link.kind == :ordering {
    follow_chain(rounds, kept, links, chain, at + 1, link.later)
  } else {
    covering.link_covers(links, link)
    if write != link.earlier {
      covering.covering_is_transitive(links, link.later, link.earlier, write)
    }

    follow_chain(rounds, kept, links, chain, at + 1, write)
  }
}
