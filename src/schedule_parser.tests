fn sample() -> Protocol { Protocol.parse("write a b c\nannounce ok after a") }

fn once(places: [u32]) -> List<Attempts> { places.map(at => Attempts.once(at)) }

test "an event's round is the number of flushes before it" {
  text = "flush\nwrite b\nwrite a  # late\nflush\nflush\nannounce ok\nwrite c\nflush"
  expect parse(text, sample()) == HandWritten {
    schedule: Schedule { rounds: once([1, 1, 3, 3]), flush_count: 4 },
    positions: once([1, 0, 3, 2]),
    order: [1, 0, 3, 2],
    lines: [2, 3, 6, 7],
    flushes: [0, 2, 2, 4],
    flush_lines: [1, 4, 5, 8],
  }
}

test "the events of a line are in order from left to right" {
  written = parse("write c a b\nannounce ok", sample())
  expect written.order == [2, 0, 1, 3] and written.positions == once([1, 2, 0, 3])
}

test "a write can have several attempts, on one line or more" {
  written = parse("write a b a\nflush\nwrite c a\nannounce ok\nwrite c", sample())
  expect written.order == [0, 1, 0, 2, 0, 3, 2] and written.lines == [1, 1, 1, 3, 3, 4, 5]
  expect written.positions.map(at => (at.first, at.last)) == [(0, 4), (1, 1), (3, 6), (5, 5)]
  expect written.schedule.rounds.map(at => (at.first, at.last)) == [(0, 1), (0, 0), (1, 1), (1, 1)]
}

test "a line can make several announcements, and any line can give a reason" {
  protocol = Protocol.parse("write a\nannounce ok after a\nannounce done after a")
  written = parse("write a: why\nflush: why\nannounce ok done: why", protocol)
  expect written.schedule == Schedule { rounds: once([0, 1, 1]), flush_count: 1 }
}

table Slip    | text: Str                           | line: u32? | message: Str {
  keyword     | "sync"                              | 1          | "expected write, flush or announce, but found `sync`"
  named_flush | "flush a"                           | 1          | "a flush covers the whole disk, so it takes no names"
  no_names    | "announce"                          | 1          | "expected `announce NAME...`"
  unknown     | "write d"                           | 1          | "`d` hasn't been declared"
  wrong_kind  | "announce a"                        | 1          | "`a` is a write, not an announcement"
  repeated    | "announce ok\nwrite a\nannounce ok" | 3          | "`ok` is already on line 1"
  doubled     | "write a a\nannounce ok ok"         | 2          | "`ok` is already on line 2"
  padded      | "write a b a\nannounce ok"          | none       | "the schedule leaves out `c`"
  incomplete  | "write a b c"                       | none       | "the schedule leaves out `ok`"
}

test "a mistake is reported with its line" {
  slip = each(Slip.all)
  _ = parse(slip.text, sample()) catch mistake {
    expect mistake == Mistake { line: slip.line, message: slip.message }
    return
  }

  panic("`{slip.text}` was accepted")
}
