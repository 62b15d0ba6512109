// Lemmas about what a checksum covers.
import ../protocol { Link }
import ../terms/promises {
  Chain, are_checksums, covers, depends_on, is_chain, is_checksum_chain, is_circular, is_cycle,
  is_needless,
}
import ../terms/steps { are_flipped, are_in_order, has_checksums_of, is_pruned, rises }

pub proof fn chain_covers(chain: Chain, links: [Link], holder: Int, write: Int) {
  require is_checksum_chain(chain.links, links, write, holder)
  claim covers(links, holder, write)
}

pub proof fn link_covers(links: [Link], link: Link) {
  require links.has(link), link.kind == :checksum
  claim covers(links, link.later, link.earlier)

  chain_covers(Chain { links: [link] }, links, link.later, link.earlier)
}

pub proof fn covering_is_transitive(links: [Link], top: Int, middle: Int, bottom: Int) {
  require covers(links, top, middle), covers(links, middle, bottom)
  claim covers(links, top, bottom)

  prove every upper: Chain {
    if is_checksum_chain(upper.links, links, middle, top) { covers(links, top, bottom) }
  } by {
    prove every lower: Chain {
      if is_checksum_chain(lower.links, links, bottom, middle) { covers(links, top, bottom) }
    } by {
      chain_covers(Chain { links: lower.links + upper.links }, links, top, bottom)
    }
  }
}

// More links can only cover more.
pub proof fn covering_is_kept(links: [Link], others: [Link]) {
  require has_checksums_of(others, links)
  claim every holder: Int {
    every write: Int {
      if covers(links, holder, write) { covers(others, holder, write) }
    }
  }
}

// Flipping every link swaps holders with the writes that they cover.
pub proof fn covering_flips(links: [Link], flipped: [Link], holder: Int, write: Int) {
  require are_flipped(links, flipped)
  claim if covers(links, holder, write) { covers(flipped, write, holder) }

  prove every chain: Chain {
    if is_checksum_chain(chain.links, links, write, holder) { covers(flipped, write, holder) }
  } by {
    chain_covers(
      Chain { links: chain.links.reversed().map(link => link.flipped()) },
      flipped,
      write,
      holder,
    )
  }
}

// A holder covers a write just when one that its checksum names depends on it.
pub proof fn covering_takes_a_step(links: [Link], holder: Int, write: Int) {
  require are_checksums(links)
  claim covers(links, holder, write) == any link in links {
    link.later == holder and depends_on(links, link.earlier, write)
  }

  prove every link in links {
    if link.later == holder and depends_on(links, link.earlier, write) {
      covers(links, holder, write)
    }
  } by {
    link_covers(links, link)
    if link.earlier != write { covering_is_transitive(links, holder, link.earlier, write) }
  }

  prove every chain: Chain {
    if is_checksum_chain(chain.links, links, write, holder) {
      any link in links {
        link.later == holder and depends_on(links, link.earlier, write)
      }
    }
  } by {
    last = chain.links.size - 1
    if last > 0 {
      chain_covers(Chain { links: chain.links[..last] }, links, chain.links[last].earlier, write)
    }
  }
}

// What holds across each checksum holds across a chain of them.
pub proof fn covering_rises(levels: [Int], links: [Link], holder: Int, write: Int) {
  require rises(levels, links), covers(links, holder, write)
  claim write < levels.size and holder < levels.size and levels[write] <= levels[holder]

  prove every chain: Chain {
    if is_checksum_chain(chain.links, links, write, holder) {
      write < levels.size and holder < levels.size and levels[write] <= levels[holder]
    }
  } by {
    chain_rises(levels, links, chain.links, chain.links.size - 1)
  }
}

proof fn chain_rises(levels: [Int], links: [Link], chain: [Link], at: Int) {
  require rises(levels, links), is_chain(chain, links), 0 <= at < chain.size
  require are_checksums(chain)
  claim chain[0].earlier < levels.size
    and chain[at].later < levels.size
    and levels[chain[0].earlier] <= levels[chain[at].later]

  if at > 0 { chain_rises(levels, links, chain, at - 1) }
}

pub proof fn cycles_are_circular(links: [Link]) {
  claim every cycle: [Link] {
    if is_cycle(cycle, links) { is_circular(links) }
  }
}

// Links that can be put in order have no cycle.
pub proof fn nothing_covers_itself(links: [Link], write: Int) {
  require are_in_order(links)
  claim not covers(links, write, write)

  if covers(links, write, write) { covering_advances(links, write, write) }
}

// Dropping the needless orderings can't hide a cycle, since their checksums lead the same way.
pub proof fn pruning_keeps_cycles(kept: [Link], links: [Link]) {
  require is_pruned(kept, links), are_in_order(kept)
  claim not is_circular(links)

  covering_is_kept(links, kept)
  prove every link in links { advances(kept, link.earlier, link.later) } by {
    if is_needless(links, link) { covering_advances(kept, link.later, link.earlier) }
  }

  prove every chain: Chain { not is_cycle(chain.links, links) } by {
    if is_cycle(chain.links, links) { chain_advances(kept, chain.links, chain.links.size - 1) }
  }
}

// The position of the last link into an event, or -1.
spec fn rank(links: [Link], event: Int) -> Int {
  links.find_last_where(link => link.later == event) else -1
}

spec fn advances(links: [Link], from: Int, to: Int) -> Bool { rank(links, from) < rank(links, to) }

proof fn chain_advances(links: [Link], chain: [Link], at: Int) {
  require every link in chain { advances(links, link.earlier, link.later) }
  require every i in 1..chain.size { chain[i - 1].later == chain[i].earlier }
  require 0 <= at < chain.size
  claim advances(links, chain[0].earlier, chain[at].later)

  if at > 0 { chain_advances(links, chain, at - 1) }
}

proof fn covering_advances(links: [Link], holder: Int, write: Int) {
  require are_in_order(links), covers(links, holder, write)
  claim advances(links, write, holder)

  prove every chain: Chain {
    if is_checksum_chain(chain.links, links, write, holder) { advances(links, write, holder) }
  } by {
    chain_advances(links, chain.links, chain.links.size - 1)
  }
}
