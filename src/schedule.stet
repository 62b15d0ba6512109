// Schedules, and the rounds and positions that say where things stand in them.
import ./protocol { EventId }

// A round is the part of a schedule between two flushes, numbered by how many flushes come before
// it. The disk may reorder the writes in a round, so a schedule doesn't keep their order.
pub type Round = u32

// How many attempts and announcements come before some point in a schedule's text. So a flush at
// some position is just ahead of the event at that position.
pub type Position = u32

// A Round or a Position, for code that works the same with either.
pub type Time = u32

// When an event has its first and last attempts. Any attempt may reach the disk, so a write begins
// with its first. But a flush only vouches for its last.
pub data Attempts { first: Time, last: Time } where first <= last

pub fn Attempts.once(at: Time) -> Attempts { Attempts { first: at, last: at } }

// `rounds` is by event.
pub data Schedule { rounds: List<Attempts>, flush_count: Round }

pub spec fn Schedule.is_in_range(self) -> Bool {
  every round in @rounds { round.last <= @flush_count }
}

// It has a place for each of this many events.
pub spec fn Schedule.places(self, event_count: Int) -> Bool {
  @rounds.size == event_count and @is_in_range()
}

// Returns the events whose last attempt is in each round.
pub fn Schedule.groups(self) -> List<List<EventId>> {
  claim result.size == @flush_count + 1
  claim every event, round in @rounds {
    round.last < result.size and any member in result[round.last] { member == event }
  }

  claim every round, group in result {
    every event in group { event < @rounds.size and @rounds[event].last == round }
  }

  var groups = List.filled(Int(@flush_count) + 1, List<EventId>())
  for event, round in @rounds { groups[round.last].push(u32(event)) }

  groups
}

// A schedule that was read from text, and where everything stands there.
pub data HandWritten {
  schedule: Schedule,
  positions: List<Attempts>,  // By event.
  order: List<EventId>,       // By position.
  lines: List<u32>,           // By position.
  flushes: List<Position>,    // By the round that each ends.
  flush_lines: List<u32>,     // In the same order.
}

// These are the first and last positions that the event has in `order`.
pub spec fn Attempts.are_of(self, event: Int, order: [EventId]) -> Bool {
  @last < order.size
    and order[@first] == event
    and order[@last] == event
    and every position, found in order {
      if found == event { @first <= position <= @last }
    }
}

// Each of this many events has its first and last positions, and nothing else has any.
pub spec fn HandWritten.orders(self, event_count: Int) -> Bool {
  @positions.size == event_count
    and (every event in @order { event < event_count })
    and every event, position in @positions { position.are_of(event, @order) }
}

// These rounds say how many of the flushes come before each of the two positions.
pub spec fn Attempts.are_rounds_of(self, position: Attempts, flushes: [Position]) -> Bool {
  @last <= flushes.size and every at, flush in flushes {
    (at < @first) == (flush <= position.first) and (at < @last) == (flush <= position.last)
  }
}

// Each event's rounds agree with its positions.
pub spec fn HandWritten.counts_flushes(self) -> Bool {
  @schedule.rounds.size == @positions.size
    and every event, round in @schedule.rounds { round.are_rounds_of(@positions[event], @flushes) }
}

// Returns the line of the last event in a round, which mustn't be empty.
pub fn HandWritten.last_line(self, round: Round) -> u32 {
  end = if @flushes.get(round) is some(flush) { Int(flush) } else { @order.size }
  @lines[end - 1]
}
