// Lemmas about revisions.
import ./covering
import ./outages
import ./protocol { Link }
import ./schedule { Attempts, Position }
import ./stretches { Stretch, are_served }
import ./terms/promises { are_enough, are_within, rounds_with }
import ./terms/steps { are_all_required, is_pruned }

// The stretches of the links that are kept are those of the whole protocol.
pub proof fn pruning_keeps_stretches(
  stretches: [Stretch],
  positions: [Attempts],
  kept: [Link],
  links: [Link],
) {
  require is_pruned(kept, links), are_within(links, positions.size)
  require every stretch in stretches { stretch.is_of(kept, positions) }
  require every link in kept {
    if link.kind == :ordering {
      any stretch in stretches { stretch.link == link }
    }
  }

  claim are_all_required(stretches, positions, links)

  covering.covering_is_kept(links, kept)
  covering.covering_is_kept(kept, links)
}

// Flushes that are enough leave no stretch without one.
pub proof fn safety_needs_stretches(stretches: [Stretch], positions: [Attempts], links: [Link]) {
  require are_all_required(stretches, positions, links)
  claim every flushes: [Position] {
    if are_enough(flushes, positions, links) { are_served(stretches, flushes) }
  }

  prove every flushes: [Position] {
    if are_enough(flushes, positions, links) { are_served(stretches, flushes) }
  } by {
    outages.loss_needs_flushes(rounds_with(flushes, positions), links)
  }
}

// A flush in each stretch is enough.
pub proof fn stretches_give_safety(
  stretches: [Stretch],
  flushes: [Position],
  positions: [Attempts],
  links: [Link],
) {
  require are_all_required(stretches, positions, links), are_served(stretches, flushes)
  require flushes.size <= u32.max_value()
  claim are_enough(flushes, positions, links)

  outages.flushes_prevent_loss(rounds_with(flushes, positions), links)
}
