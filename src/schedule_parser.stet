// Reads a hand-written schedule.
import ./protocol { EventId, EventKind, Protocol }
import ./schedule { Attempts, HandWritten, Position, Schedule }
import ./syntax { Mistake, Statement }

// The schedule has to have all of the protocol's events, and can only repeat writes.
pub fn parse(text: Str, protocol: Protocol) -> HandWritten {
  claim if succeeds { result.schedule.places(protocol.events.size) }
  claim if succeeds {
    result.orders(protocol.events.size) and result.counts_flushes()
  }

  var draft = Draft { places: List.filled(protocol.events.size, none) }
  syntax.each_statement(text, statement => draft.add(statement, protocol))

  var rounds = List<Attempts>(), positions = List<Attempts>()
  for event, found in draft.places {
    place = found else fail Mistake {
      line: none,
      message: "the schedule leaves out `{protocol.name(u32(event))}`",
    }

    rounds.push(place.round)
    positions.push(place.position)
  }

  schedule = Schedule { rounds, flush_count: u32(draft.flushes.size) }
  HandWritten {
    schedule,
    positions,
    order: take draft.order,
    lines: take draft.lines,
    flushes: take draft.flushes,
    flush_lines: take draft.flush_lines,
  }
}

type Place { round: Attempts, position: Attempts }

type Draft {
  places: List<Place?>,
  order: List<EventId> = [],
  lines: List<u32> = [],
  flushes: List<Position> = [],
  flush_lines: List<u32> = [],
}
  claim every event in @order { event < @places.size }
  claim every flush in @flushes { flush <= @order.size }
  claim every found in @places {
    if found is some(place) { place.round.are_rounds_of(place.position, @flushes) }
  }
  claim every event, found in @places {
    if found is some(place) {
      place.position.are_of(event, @order)
    } else {
      every other in @order { other != event }
    }
  }

fn Draft.add(edit self, statement: Statement, protocol: Protocol) {
  match statement.keyword {
    "write" => @place(:write, statement, protocol)
    "announce" => @place(:announcement, statement, protocol)
    "flush" if statement.words.is_empty() => {
      @flushes.push(u32(@order.size))
      @flush_lines.push(statement.line)
    }
    "flush" => fail statement.mistake("a flush covers the whole disk, so it takes no names")
    else =>
      fail statement.mistake("expected write, flush or announce, but found `{statement.keyword}`")
  }
}

fn Draft.place(edit self, kind: EventKind, statement: Statement, protocol: Protocol) {
  if statement.words.is_empty() { fail statement.mistake("expected `{kind.keyword} NAME...`") }
  for name in statement.words {
    event = protocol.find(name, kind, statement)
    round = u32(@flushes.size)
    position = u32(@order.size)
    @places[event] = match @places[event] {
      none => Place { round: Attempts.once(round), position: Attempts.once(position) }
      some(place) if kind == :write => Place {
        round: Attempts { ..place.round, last: round },
        position: Attempts { ..place.position, last: position },
      }
      some(place) =>
        fail statement.mistake("`{name}` is already on line {@lines[place.position.first]}")
    }

    @order.push(event)
    @lines.push(statement.line)
  }

  protocol.refuse_hidden_writes(statement)
}
