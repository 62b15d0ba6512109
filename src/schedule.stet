// A schedule, and its text.
import ./protocol { EventId, EventKind, Protocol }
import ./syntax { Mistake, Statement }

// A round is the part of a schedule between two flushes, numbered by how many flushes come before
// it. The disk may reorder the writes in a round, so a schedule doesn't keep their order.
pub type Round = u32

// How many attempts and announcements come before some point in a schedule's text. So a flush at
// some position is just ahead of the event at that position.
pub type Position = u32

// A Round or a Position, for code that works the same with either.
pub type Time = u32

// When an event has its first and last attempts. Any attempt may reach the disk, so a write begins
// with its first. But a flush only vouches for its last.
pub data Attempts { first: Time, last: Time } where first <= last

pub fn Attempts.once(at: Time) -> Attempts { Attempts { first: at, last: at } }

// `rounds` is by event.
pub data Schedule { rounds: List<Attempts>, flush_count: Round }

pub spec fn Schedule.is_in_range(self) -> Bool {
  every round in @rounds { round.last <= @flush_count }
}

// It has a place for each of this many events.
pub spec fn Schedule.places(self, event_count: Int) -> Bool {
  @rounds.size == event_count and @is_in_range()
}

// Returns the events whose last attempt is in each round.
pub fn Schedule.groups(self) -> List<List<EventId>> {
  claim result.size == @flush_count + 1
  claim every event, round in @rounds {
    round.last < result.size and any member in result[round.last] { member == event }
  }

  claim every round, group in result {
    every event in group { event < @rounds.size and @rounds[event].last == round }
  }

  var groups = List.filled(Int(@flush_count) + 1, List<EventId>())
  for event, round in @rounds { groups[round.last].push(u32(event)) }

  groups
}

// Prints a schedule that repeats nothing, such as a plan.
pub fn Schedule.format(self, protocol: Protocol) -> Text {
  var out = ""
  for round, events in @groups() {
    if round > 0 { out.add("flush  # {round}\n") }

    // Announcements go first, so that nobody waits for writes that they don't need.
    var writes = ""
    for event in events {
      match protocol.kind(event) {
        :announcement => out.add("announce {protocol.name(event)}\n")
        :write => writes.add(" {protocol.name(event)}")
      }
    }

    if not writes.is_empty() { out.add("write{writes}\n") }
  }

  out
}

// A schedule that was read from text, and where everything stands there.
pub data HandWritten {
  schedule: Schedule,
  positions: List<Attempts>,  // By event.
  order: List<EventId>,       // By position.
  lines: List<u32>,           // By position.
  flushes: List<Position>,    // By the round that each ends.
  flush_lines: List<u32>,     // In the same order.
}

// These are the first and last positions that the event has in `order`.
spec fn Attempts.are_of(self, event: Int, order: [EventId]) -> Bool {
  @last < order.size
    and order[@first] == event
    and order[@last] == event
    and every position, found in order {
      if found == event { @first <= position <= @last }
    }
}

// Each of this many events has its first and last positions, and nothing else has any.
pub spec fn HandWritten.orders(self, event_count: Int) -> Bool {
  @positions.size == event_count
    and (every event in @order { event < event_count })
    and every event, position in @positions { position.are_of(event, @order) }
}

// These rounds say how many of the flushes come before each of the two positions.
spec fn Attempts.are_rounds_of(self, position: Attempts, flushes: [Position]) -> Bool {
  @last <= flushes.size and every at, flush in flushes {
    (at < @first) == (flush <= position.first) and (at < @last) == (flush <= position.last)
  }
}

// Each event's rounds agree with its positions.
pub spec fn HandWritten.counts_flushes(self) -> Bool {
  @schedule.rounds.size == @positions.size
    and every event, round in @schedule.rounds { round.are_rounds_of(@positions[event], @flushes) }
}

// Reads a schedule, which has to have all of the protocol's events, and can only repeat writes.
pub fn HandWritten.parse(text: Str, protocol: Protocol) -> HandWritten {
  claim if succeeds { result.schedule.places(protocol.events.size) }
  claim if succeeds {
    result.orders(protocol.events.size) and result.counts_flushes()
  }

  var draft = Draft { places: List.filled(protocol.events.size, none) }
  syntax.each_statement(text, statement => draft.add(statement, protocol))

  var rounds = List<Attempts>(), positions = List<Attempts>()
  for event, found in draft.places {
    place = found else fail Mistake {
      line: none,
      message: "the schedule leaves out `{protocol.name(u32(event))}`",
    }

    rounds.push(place.round)
    positions.push(place.position)
  }

  schedule = Schedule { rounds, flush_count: u32(draft.flushes.size) }
  HandWritten {
    schedule,
    positions,
    order: take draft.order,
    lines: take draft.lines,
    flushes: take draft.flushes,
    flush_lines: take draft.flush_lines,
  }
}

// Returns the line of the last event in a round, which mustn't be empty.
pub fn HandWritten.last_line(self, round: Round) -> u32 {
  end = if @flushes.get(round) is some(flush) { Int(flush) } else { @order.size }
  @lines[end - 1]
}

// Returns the position of each repeated write's second attempt, in order.
pub fn HandWritten.second_attempts(self) -> List<Int> {
  claim result == range_list(0, @order.size).filter(position => is_second(@order, position))

  var counts = List.filled(@positions.size, u32(0)), seconds = List<Int>()
  for position, event in @order {
    invariant every write, count in counts {
      count == @order[..position].count(other => other == write)
    }

    counts[event] += 1
    if counts[event] == 2 { seconds.push(position) }
  }

  seconds
}

spec fn is_second(order: [EventId], position: Int) -> Bool {
  order.get(position) is some(event) and order[..position].count(other => other == event) == 1
}

// Prints the schedule's statements with flushes at these rising positions, in place of its own.
pub fn HandWritten.format(self, flushes: [Position], protocol: Protocol) -> Text {
  var out = "", placed = 0, passed = 0
  for position in 0..=@order.size {
    is_flushed = flushes.get(placed) is some(next) and next == position
    is_break = is_flushed or @is_between_lines(position)
    if is_break and position > 0 { out.add("\n") }

    var is_due = is_flushed
    while @flushes.get(passed) is some(own) and own == position {
      out.add(
        if is_due {
          "flush  # {placed + 1}, kept (line {@flush_lines[passed]})\n"
        } else {
          "# removed: flush (line {@flush_lines[passed]})\n"
        }
      )

      is_due = false
      passed += 1
    }

    if is_due { out.add("flush  # {placed + 1}, added\n") }
    if is_flushed { placed += 1 }

    event = @order.get(position) else break
    if is_break { out.add(protocol.kind(event).keyword) }
    out.add(" {protocol.name(event)}")
  }

  out
}

fn HandWritten.is_between_lines(self, position: Int) -> Bool {
  position == 0 or position == @order.size or @lines[position - 1] != @lines[position]
}

type Place { round: Attempts, position: Attempts }

type Draft {
  places: List<Place?>,
  order: List<EventId> = [],
  lines: List<u32> = [],
  flushes: List<Position> = [],
  flush_lines: List<u32> = [],
}
  claim every event in @order { event < @places.size }
  claim every flush in @flushes { flush <= @order.size }
  claim every found in @places {
    if found is some(place) { place.round.are_rounds_of(place.position, @flushes) }
  }
  claim every event, found in @places {
    if found is some(place) {
      place.position.are_of(event, @order)
    } else {
      every other in @order { other != event }
    }
  }

fn Draft.add(edit self, statement: Statement, protocol: Protocol) {
  match statement.keyword {
    "write" => @place(:write, statement, protocol)
    "announce" => @place(:announcement, statement, protocol)
    "flush" if statement.words.is_empty() => {
      @flushes.push(u32(@order.size))
      @flush_lines.push(statement.line)
    }
    "flush" => fail statement.mistake("a flush covers the whole disk, so it takes no names")
    else =>
      fail statement.mistake("expected write, flush or announce, but found `{statement.keyword}`")
  }
}

fn Draft.place(edit self, kind: EventKind, statement: Statement, protocol: Protocol) {
  if statement.words.is_empty() { fail statement.mistake("expected `{kind.keyword} NAME...`") }
  for name in statement.words {
    event = protocol.find(name, kind, statement)
    round = u32(@flushes.size)
    position = u32(@order.size)
    @places[event] = match @places[event] {
      none => Place { round: Attempts.once(round), position: Attempts.once(position) }
      some(place) if kind == :write => Place {
        round: Attempts { ..place.round, last: round },
        position: Attempts { ..place.position, last: position },
      }
      some(place) =>
        fail statement.mistake("`{name}` is already on line {@lines[place.position.first]}")
    }

    @order.push(event)
    @lines.push(statement.line)
  }

  protocol.refuse_hidden_writes(statement)
}
