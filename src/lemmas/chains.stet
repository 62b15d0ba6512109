// Lemmas about `is_safe`: what's enough for it, and how many flushes it takes.
import ../protocol { Link }
import ../schedule { Attempts }
import ../terms/promises { Chain, is_chain, ordering_count }
import ../terms/steps { is_flushed, is_safe, waits_for_completion }

pub proof fn chain_is_flushed(chain: Chain, links: [Link], rounds: [Attempts]) {
  require is_safe(rounds, links), is_chain(chain.links, links)
  claim is_flushed(chain.links, rounds)
}

pub proof fn completion_is_safe(rounds: [Attempts], complete: [u32], links: [Link]) {
  require waits_for_completion(rounds, complete, links)
  claim is_safe(rounds, links)

  prove every chain: Chain {
    if is_chain(chain.links, links) and chain.links.size > 0 { is_flushed(chain.links, rounds) }
  } by {
    completion_rises(rounds, complete, links, chain.links, chain.links.size - 1)
  }
}

proof fn completion_rises(
  rounds: [Attempts],
  complete: [u32],
  links: [Link],
  chain: [Link],
  at: Int,
) {
  require waits_for_completion(rounds, complete, links),
    is_chain(chain, links),
    0 <= at < chain.size
  claim complete[chain[0].earlier] <= complete[chain[at].earlier]

  if at > 0 { completion_rises(rounds, complete, links, chain, at - 1) }
}

// A safe schedule has at least as many flushes as any chain has orderings.
pub proof fn chain_needs_flushes(
  chain: [Link],
  links: [Link],
  rounds: [Attempts],
  flush_count: u32,
) {
  require is_chain(chain, links), is_safe(rounds, links)
  require every round in rounds { round.last <= flush_count }
  claim ordering_count(chain) <= flush_count

  count_from(chain, links, rounds, flush_count, 0, 0)
}

// Walks the chain from `at`, where `start` is just past the latest ordering.
proof fn count_from(
  chain: [Link],
  links: [Link],
  rounds: [Attempts],
  flush_count: u32,
  start: Int,
  at: Int,
) {
  require is_chain(chain, links), is_safe(rounds, links)
  require every round in rounds { round.last <= flush_count }
  require 0 <= start <= at <= chain.size
  require start == 0 or chain[start - 1].later < rounds.size
  require ordering_count(chain[..at])
    <= if start == 0 { 0 } else { rounds[chain[start - 1].later].first }
  claim ordering_count(chain) <= flush_count
  decreases chain.size - at

  if at == chain.size { return }
  if chain[at].kind == :ordering {
    chain_is_flushed(Chain { links: chain[start..at + 1] }, links, rounds)
    count_from(chain, links, rounds, flush_count, at + 1, at + 1)
  } else {
    count_from(chain, links, rounds, flush_count, start, at + 1)
  }
}
