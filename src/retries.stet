// Lemmas about writes that are sent again.
import ./protocol { Link }
import ./schedule { HandWritten, Position }
import ./stretches { Stretch, are_served }
import ./terms/promises { attempts_wait, has_every_flush, is_flushed_by }
import ./terms/steps { are_all_required }

// The flush that ends the round of a write's last attempt is ahead of all that begins later.
pub proof fn rounds_have_flushes(written: HandWritten, event_count: Int) {
  spec rounds = written.schedule.rounds
  spec own = written.flushes

  require written.orders(event_count), written.counts_flushes()

  claim every write, round in rounds {
    every begun, event in written.order {
      if round.last < rounds[event].first { is_flushed_by(write, begun, written.order, own) }
    }
  } by {
    prove written.positions[write].last < own[round.last] <= begun
  }
}

pub proof fn own_flushes_hold_attempts(written: HandWritten, event_count: Int, links: [Link]) {
  require written.orders(event_count),
    written.counts_flushes(),
    has_every_flush(written.schedule.rounds, links)
  claim attempts_wait(written.order, written.flushes, links)

  rounds_have_flushes(written, event_count)
}

pub proof fn stretches_hold_attempts(
  written: HandWritten,
  event_count: Int,
  stretches: [Stretch],
  flushes: [Position],
  links: [Link],
) {
  require written.orders(event_count),
    are_all_required(stretches, written.positions, links),
    are_served(stretches, flushes)
  claim attempts_wait(written.order, flushes, links)
}
