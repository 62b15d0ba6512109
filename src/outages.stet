// Lemmas that relate the ways to say that a schedule is safe.
import ./covering
import ./disk { Trace }
import ./protocol { Link }
import ./rules
import ./schedule { Attempts }
import ./terms/promises {
  Chain, Outage, are_within, covers, depends_on, has_every_flush, has_its_flush, is_chain,
  is_needless, never_loses,
}
import ./terms/steps { is_flushed, is_pruned, is_safe }

// Those flushes are enough, even for the orderings that were dropped.
pub proof fn flushes_prevent_loss(rounds: [Attempts], links: [Link]) {
  require has_every_flush(rounds, links)
  claim never_loses(rounds, links)

  prove every outage: Outage {
    if outage.is_possible(rounds) {
      every link in links { not outage.breaks(links, link) }
    }
  } by {
    prove every link in links { not outage.breaks(links, link) } by {
      if covers(links, link.later, link.earlier) {
        prove every part in 0..rounds.size {
          if covers(links, link.earlier, part) { covers(links, link.later, part) }
        } by {
          covering.covering_is_transitive(links, link.later, link.earlier, part)
        }
      }
    }
  }
}

// Each of them is needed. Without one, the disk could lose a write and keep a later one.
pub proof fn loss_needs_flushes(rounds: [Attempts], links: [Link]) {
  require are_within(links, rounds.size), never_loses(rounds, links)
  claim has_every_flush(rounds, links)

  prove every link in links { has_its_flush(link, rounds, links) } by {
    last = rounds[link.later].first
    traces = rounds.map(round => if round.last < last {
      Trace.whole
    } else if round.first <= last {
      Trace.torn
    } else {
      Trace.absent
    })

    outage = Outage { round: last, traces }
    prove outage.is_possible(rounds)
    prove not outage.breaks(links, link)
    prove outage.accepts(links, link.earlier)
  }
}

// The planner and the search for a crash work on the links that are kept, and speak of chains.
pub proof fn safe_has_every_flush(rounds: [Attempts], kept: [Link], links: [Link]) {
  require is_pruned(kept, links), are_within(links, rounds.size), is_safe(rounds, kept)
  claim has_every_flush(rounds, links)

  prove every link in links { has_its_flush(link, rounds, links) } by {
    safe_has_its_flush(link, rounds, kept, links)
  }
}

// The link is a chain by itself, and also ends one from each write that its earlier end covers.
proof fn safe_has_its_flush(link: Link, rounds: [Attempts], kept: [Link], links: [Link]) {
  require is_pruned(kept, links), is_safe(rounds, kept), links.has(link)
  claim has_its_flush(link, rounds, links)

  if link.kind == :checksum or is_needless(links, link) { return }
  rules.chain_is_flushed(Chain { links: [link] }, kept, rounds)
  prove every chain: Chain {
    if is_chain(chain.links + [link], kept) { is_flushed(chain.links + [link], rounds) }
  } by {
    rules.chain_is_flushed(Chain { links: chain.links + [link] }, kept, rounds)
  }
}

pub proof fn every_flush_is_safe(rounds: [Attempts], kept: [Link], links: [Link]) {
  require is_pruned(kept, links), has_every_flush(rounds, links)
  claim is_safe(rounds, kept)

  prove every chain: Chain {
    if is_chain(chain.links, kept) and chain.links.size > 0 { is_flushed(chain.links, rounds) }
  } by {
    follow_chain(rounds, kept, links, chain.links, 0, chain.links[0].earlier)
  }
}

// Walks a chain from `at`, carrying a write that's no earlier than the chain's first, and that the
// link at `at` depends on.
proof fn follow_chain(
  rounds: [Attempts],
  kept: [Link],
  links: [Link],
  chain: [Link],
  at: Int,
  write: Int,
) {
  require is_pruned(kept, links), has_every_flush(rounds, links), is_chain(chain, kept)
  require 0 <= at < chain.size,
    0 <= write < rounds.size,
    depends_on(links, chain[at].earlier, write)
  require chain[0].earlier < rounds.size and rounds[chain[0].earlier].last <= rounds[write].last
  claim is_flushed(chain, rounds)
  decreases chain.size - at

  link = chain[at]
  if at + 1 == chain.size { return }
  if link.kind == :ordering {
    follow_chain(rounds, kept, links, chain, at + 1, link.later)
  } else {
    covering.link_covers(links, link)
    if write != link.earlier {
      covering.covering_is_transitive(links, link.later, link.earlier, write)
    }

    follow_chain(rounds, kept, links, chain, at + 1, write)
  }
}
