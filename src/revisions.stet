// What `revise` promises, in terms of the protocol as it was written and of every crash. None of
// this is built into the program.
import ./covering { is_needless, is_pruned }
import ./outages { never_loses }
import ./placing { are_rising, is_as_good }
import ./protocol { Link }
import ./rules { are_within }
import ./schedule { Attempts, Position, Round }
import ./stretches { Stretch, are_served }

// No schedule has more flushes than a Round can count.
spec fn round_at(position: Int, flushes: [Position]) -> Round {
  u32(min(flushes.count(flush => flush <= position), u32.max_value()))
}

// Each event's rounds, if the attempts stay at their positions and these are the only flushes.
pub spec fn rounds_with(flushes: [Position], positions: [Attempts]) -> [Attempts] {
  positions.map(at => Attempts {
    first: round_at(at.first, flushes),
    last: round_at(at.last, flushes),
  })
}

// No crash can break a requirement, if these are the flushes for this order.
pub spec fn are_enough(flushes: [Position], positions: [Attempts], links: [Link]) -> Bool {
  never_loses(rounds_with(flushes, positions), links)
}

// No flushes can make this order safe.
pub spec fn is_hopeless(positions: [Attempts], links: [Link]) -> Bool {
  every flushes: [Position] { not are_enough(flushes, positions, links) }
}

// These flushes are enough. No fewer would be, and no others as few keep more of `own`.
pub spec fn are_best(
  flushes: [Position],
  own: [Position],
  positions: [Attempts],
  links: [Link],
) -> Bool {
  are_rising(flushes) and are_enough(flushes, positions, links) and every other: [Position] {
    if are_enough(other, positions, links) { is_as_good(flushes, other, own) }
  }
}

// This is the stretch of one of the protocol's orderings, which no checksum makes unnecessary.
pub spec fn is_required(stretch: Stretch, positions: [Attempts], links: [Link]) -> Bool {
  stretch.is_of(links, positions) and not is_needless(links, stretch.link)
}

// There's a stretch for each requirement, and for nothing else.
pub spec fn are_all_required(stretches: [Stretch], positions: [Attempts], links: [Link]) -> Bool {
  are_within(links, positions.size)
    and (every stretch in stretches { is_required(stretch, positions, links) })
    and every link in links {
      if link.kind == :ordering and not is_needless(links, link) {
        any stretch in stretches { stretch.link == link }
      }
    }
}

// The stretches of the links that are kept are those of the whole protocol.
pub proof fn pruning_keeps_stretches(
  stretches: [Stretch],
  positions: [Attempts],
  kept: [Link],
  links: [Link],
) {
  require is_pruned(kept, links), are_within(links, positions.size)
  require every stretch in stretches { stretch.is_of(kept, positions) }
  require every link in kept {
    if link.kind == :ordering {
      any stretch in stretches { stretch.link == link }
    }
  }

  claim are_all_required(stretches, positions, links)

  covering.covering_is_kept(links, kept)
  covering.covering_is_kept(kept, links)
}

// Flushes that are enough leave no stretch without one.
pub proof fn safety_needs_stretches(stretches: [Stretch], positions: [Attempts], links: [Link]) {
  require are_all_required(stretches, positions, links)
  claim every flushes: [Position] {
    if are_enough(flushes, positions, links) { are_served(stretches, flushes) }
  }

  prove every flushes: [Position] {
    if are_enough(flushes, positions, links) { are_served(stretches, flushes) }
  } by {
    outages.loss_needs_flushes(rounds_with(flushes, positions), links)
  }
}

// A flush in each stretch is enough.
pub proof fn stretches_give_safety(
  stretches: [Stretch],
  flushes: [Position],
  positions: [Attempts],
  links: [Link],
) {
  require are_all_required(stretches, positions, links), are_served(stretches, flushes)
  require flushes.size <= u32.max_value()
  claim are_enough(flushes, positions, links)

  outages.flushes_prevent_loss(rounds_with(flushes, positions), links)
}
