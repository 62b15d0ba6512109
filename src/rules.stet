// The terms that the claims use. None of this is built into the program.
import ./protocol { Link }
import ./schedule { Attempts }

pub spec fn are_within(links: [Link], event_count: Int) -> Bool {
  every link in links { link.earlier < event_count and link.later < event_count }
}

pub spec fn are_checksums(links: [Link]) -> Bool {
  every link in links { link.kind == :checksum }
}

// Every link into an event comes before every link out of it.
pub spec fn are_in_order(links: [Link]) -> Bool {
  every j in 0..links.size {
    every i in 0..j + 1 { links[j].later != links[i].earlier }
  }
}

// Each of the links is among the others, but leads the other way there.
pub spec fn are_flipped(links: [Link], others: [Link]) -> Bool {
  every link in links { others.has(link.flipped()) }
}

// A list of links with no limit on its size, for claims about every chain or some chain.
pub spec data Chain { links: List<Link> }

// Each link of the chain is one of `links`, and leads to the next.
pub spec fn is_chain(chain: [Link], links: [Link]) -> Bool {
  (every link in chain { links.has(link) })
    and every at in 1..chain.size { chain[at - 1].later == chain[at].earlier }
}

// A chain from `first` to `last` that's listed backward, as a search collects it.
pub spec fn leads_back(trail: [Link], links: [Link], last: u32, first: u32) -> Bool {
  (every link in trail { links.has(link) })
    and (every at in 1..trail.size { trail[at - 1].earlier == trail[at].later })
    and if trail.size == 0 {
      first == last
    } else {
      trail[0].later == last and trail[trail.size - 1].earlier == first
    }
}

pub spec fn is_cycle(chain: [Link], links: [Link]) -> Bool {
  is_chain(chain, links) and chain.size > 0 and chain[chain.size - 1].later == chain[0].earlier
}

pub spec fn ordering_count(chain: [Link]) -> Int { chain.count(link => link.kind == :ordering) }

// Each ordering has a flush between its events, and no checksum comes before what it covers.
pub spec fn keeps_links(rounds: [u32], links: [Link]) -> Bool {
  are_within(links, rounds.size) and every link in links {
    match link.kind {
      :ordering => rounds[link.earlier] < rounds[link.later]
      :checksum => rounds[link.earlier] <= rounds[link.later]
    }
  }
}

// If a chain ends with an ordering, a flush separates its first write from its last event.
pub spec fn is_flushed(chain: [Link], rounds: [Attempts]) -> Bool {
  if chain.size > 0 and chain[chain.size - 1].kind == :ordering {
    first = chain[0].earlier
    last = chain[chain.size - 1].later
    first < rounds.size and last < rounds.size and rounds[first].last < rounds[last].first
  } else {
    true
  }
}

// Nothing begins until all that it waits for is flushed, including whatever that covers. This asks
// less than `keeps_links`, since a checksum may safely be written ahead of what it covers.
pub spec fn is_safe(rounds: [Attempts], links: [Link]) -> Bool {
  every chain: Chain {
    if is_chain(chain.links, links) { is_flushed(chain.links, rounds) }
  }
}

pub proof fn chain_is_flushed(chain: Chain, links: [Link], rounds: [Attempts]) {
  require is_safe(rounds, links), is_chain(chain.links, links)
  claim is_flushed(chain.links, rounds)
}

// `complete` gives each write a round by which it and all that it covers have been issued, and
// each ordering's later event comes after that.
pub spec fn waits_for_completion(rounds: [Attempts], complete: [u32], links: [Link]) -> Bool {
  complete.size == rounds.size
    and are_within(links, rounds.size)
    and (every event in 0..rounds.size { rounds[event].last <= complete[event] })
    and every link in links {
      match link.kind {
        :ordering => complete[link.earlier] < rounds[link.later].first
        :checksum => complete[link.earlier] <= complete[link.later]
      }
    }
}

pub proof fn completion_is_safe(rounds: [Attempts], complete: [u32], links: [Link]) {
  require waits_for_completion(rounds, complete, links)
  claim is_safe(rounds, links)

  prove every chain: Chain {
    if is_chain(chain.links, links) and chain.links.size > 0 { is_flushed(chain.links, rounds) }
  } by {
    completion_rises(rounds, complete, links, chain.links, chain.links.size - 1)
  }
}

proof fn completion_rises(
  rounds: [Attempts],
  complete: [u32],
  links: [Link],
  chain: [Link],
  at: Int,
) {
  require waits_for_completion(rounds, complete, links),
    is_chain(chain, links),
    0 <= at < chain.size
  claim complete[chain[0].earlier] <= complete[chain[at].earlier]

  if at > 0 { completion_rises(rounds, complete, links, chain, at - 1) }
}

// A safe schedule has at least as many flushes as any chain has orderings.
pub proof fn chain_needs_flushes(
  chain: [Link],
  links: [Link],
  rounds: [Attempts],
  flush_count: u32,
) {
  require is_chain(chain, links), is_safe(rounds, links)
  require every round in rounds { round.last <= flush_count }
  claim ordering_count(chain) <= flush_count

  count_from(chain, links, rounds, flush_count, 0, 0)
}

// Walks the chain from `at`, where `start` is just past the latest ordering.
proof fn count_from(
  chain: [Link],
  links: [Link],
  rounds: [Attempts],
  flush_count: u32,
  start: Int,
  at: Int,
) {
  require is_chain(chain, links), is_safe(rounds, links)
  require every round in rounds { round.last <= flush_count }
  require 0 <= start <= at <= chain.size
  require start == 0 or chain[start - 1].later < rounds.size
  require ordering_count(chain[..at])
    <= if start == 0 { 0 } else { rounds[chain[start - 1].later].first }
  claim ordering_count(chain) <= flush_count
  decreases chain.size - at

  if at == chain.size { return }
  if chain[at].kind == :ordering {
    chain_is_flushed(Chain { links: chain[start..at + 1] }, links, rounds)
    count_from(chain, links, rounds, flush_count, at + 1, at + 1)
  } else {
    count_from(chain, links, rounds, flush_count, start, at + 1)
  }
}
