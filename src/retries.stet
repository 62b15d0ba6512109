// What a write that's sent again mustn't lead to. These terms speak of every attempt, and know
// nothing of rounds, or of first and last. None of this is built into the program.
import ./covering { depends_on, is_needless }
import ./crashes { Crash }
import ./outages { has_every_flush }
import ./protocol { EventId, Link }
import ./revisions { are_all_required }
import ./schedule { HandWritten, Position }
import ./stretches { Stretch, are_served }

// One of the flushes follows every attempt of this write, and is no later than `deadline`.
spec fn is_flushed_by(write: Int, deadline: Int, order: [EventId], flushes: [Position]) -> Bool {
  every sent, event in order {
    if event == write {
      any flush in flushes { sent < flush <= deadline }
    }
  }
}

// Nothing is attempted or announced until a flush has followed every attempt of what it waits for.
pub spec fn attempts_wait(order: [EventId], flushes: [Position], links: [Link]) -> Bool {
  every link in links {
    if link.kind == :ordering and not is_needless(links, link) {
      every begun, event in order {
        every write in order {
          if event == link.later and depends_on(links, link.earlier, write) {
            is_flushed_by(write, begun, order, flushes)
          }
        }
      }
    }
  }
}

// A crash only calls a write flushed if a flush followed all its attempts, before the event that
// came too soon.
pub spec fn flushed_in_time(crash: Crash, order: [EventId], flushes: [Position]) -> Bool {
  every write, fate in crash.fates {
    every begun, event in order {
      if fate == :flushed and event == crash.broken.later {
        is_flushed_by(write, begun, order, flushes)
      }
    }
  }
}

// The flush that ends the round of a write's last attempt is ahead of all that begins later.
pub proof fn rounds_have_flushes(written: HandWritten, event_count: Int) {
  spec rounds = written.schedule.rounds
  spec own = written.flushes

  require written.orders(event_count), written.counts_flushes()

  claim every write, round in rounds {
    every begun, event in written.order {
      if round.last < rounds[event].first { is_flushed_by(write, begun, written.order, own) }
    }
  } by {
    prove written.positions[write].last < own[round.last] <= begun
  }
}

pub proof fn own_flushes_hold_attempts(written: HandWritten, event_count: Int, links: [Link]) {
  require written.orders(event_count),
    written.counts_flushes(),
    has_every_flush(written.schedule.rounds, links)
  claim attempts_wait(written.order, written.flushes, links)

  rounds_have_flushes(written, event_count)
}

pub proof fn stretches_hold_attempts(
  written: HandWritten,
  event_count: Int,
  stretches: [Stretch],
  flushes: [Position],
  links: [Link],
) {
  require written.orders(event_count),
    are_all_required(stretches, written.positions, links),
    are_served(stretches, flushes)
  claim attempts_wait(written.order, flushes, links)
}
