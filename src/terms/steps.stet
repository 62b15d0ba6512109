// The terms that several modules use as steps in their proofs. No promise to the user is made in
// them: promises.stet has those, and says how the two kinds relate. A term that only describes one
// module's work stays in that module. None of this is built into the program.
import ../protocol { Link }
import ../schedule { Attempts }
import ../stretches { Stretch }
import ./promises { Chain, are_within, is_chain, is_needless, is_required }

// ## Lists of links

// Every link into an event comes before every link out of it.
pub spec fn are_in_order(links: [Link]) -> Bool {
  every j in 0..links.size {
    every i in 0..j + 1 { links[j].later != links[i].earlier }
  }
}

// Each of the links is among the others, but leads the other way there.
pub spec fn are_flipped(links: [Link], others: [Link]) -> Bool {
  every link in links { others.has(link.flipped()) }
}

// A chain from `first` to `last` that's listed backward, as a search collects it.
pub spec fn leads_back(trail: [Link], links: [Link], last: u32, first: u32) -> Bool {
  (every link in trail { links.has(link) })
    and (every at in 1..trail.size { trail[at - 1].earlier == trail[at].later })
    and if trail.size == 0 {
      first == last
    } else {
      trail[0].later == last and trail[trail.size - 1].earlier == first
    }
}

// `kept` has all the links but the needless ones, in any order.
pub spec fn is_pruned(kept: [Link], links: [Link]) -> Bool {
  (every link in kept { links.has(link) and not is_needless(links, link) })
    and every link in links { kept.has(link) or is_needless(links, link) }
}

pub spec fn has_checksums_of(links: [Link], others: [Link]) -> Bool {
  every link in others {
    if link.kind == :checksum { links.has(link) }
  }
}

// No checksum link leads to a lower level.
pub spec fn rises(levels: [Int], links: [Link]) -> Bool {
  every link in links {
    if link.kind == :checksum {
      link.earlier < levels.size
        and link.later < levels.size
        and levels[link.earlier] <= levels[link.later]
    }
  }
}

// ## Safe schedules

// Each ordering has a flush between its events, and no checksum comes before what it covers.
pub spec fn keeps_links(rounds: [u32], links: [Link]) -> Bool {
  are_within(links, rounds.size) and every link in links {
    match link.kind {
      :ordering => rounds[link.earlier] < rounds[link.later]
      :checksum => rounds[link.earlier] <= rounds[link.later]
    }
  }
}

// If a chain ends with an ordering, a flush separates its first write from its last event.
pub spec fn is_flushed(chain: [Link], rounds: [Attempts]) -> Bool {
  if chain.size > 0 and chain[chain.size - 1].kind == :ordering {
    first = chain[0].earlier
    last = chain[chain.size - 1].later
    first < rounds.size and last < rounds.size and rounds[first].last < rounds[last].first
  } else {
    true
  }
}

// Nothing begins until all that it waits for is flushed, including whatever that covers. This asks
// less than `keeps_links`, since a checksum may safely be written ahead of what it covers.
pub spec fn is_safe(rounds: [Attempts], links: [Link]) -> Bool {
  every chain: Chain {
    if is_chain(chain.links, links) { is_flushed(chain.links, rounds) }
  }
}

// `complete` gives each write a round by which it and all that it covers have been issued, and
// each ordering's later event comes after that.
pub spec fn waits_for_completion(rounds: [Attempts], complete: [u32], links: [Link]) -> Bool {
  complete.size == rounds.size
    and are_within(links, rounds.size)
    and (every event in 0..rounds.size { rounds[event].last <= complete[event] })
    and every link in links {
      match link.kind {
        :ordering => complete[link.earlier] < rounds[link.later].first
        :checksum => complete[link.earlier] <= complete[link.later]
      }
    }
}

// ## Revisions

// There's a stretch for each requirement, and for nothing else.
pub spec fn are_all_required(stretches: [Stretch], positions: [Attempts], links: [Link]) -> Bool {
  are_within(links, positions.size)
    and (every stretch in stretches { is_required(stretch, positions, links) })
    and every link in links {
      if link.kind == :ordering and not is_needless(links, link) {
        any stretch in stretches { stretch.link == link }
      }
    }
}
