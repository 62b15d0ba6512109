import ./protocol { Protocol }
import ./schedule_parser

fn crash_in(description: Str, steps: Str) -> Crash? {
  protocol = Protocol.parse(description)
  dependencies = Dependencies(protocol.events.size, protocol.links)
  find(dependencies, protocol.events.values(), schedule_parser.parse(steps, protocol).schedule)
}

const ordered = "write a b\nneed a before b"
const chained = "write a b c\nchecksum b covers a\nchecksum c covers b\nannounce ok after c"

test "without a flush, the disk can reorder two writes" {
  expect crash_in(ordered, "write a\nwrite b\nflush")?.fates == [:lost, :landed]
  expect crash_in(ordered, "write a\nflush\nwrite b") is none
}

test "a flush doesn't help writes that are the wrong way around" {
  expect crash_in(ordered, "write b\nflush\nwrite a")?.fates == [:unwritten, :landed]
}

test "a durable checksum doesn't count while a write below it is lost" {
  crash = crash_in(chained, "write b c\nflush\nwrite a\nannounce ok") else panic("it's unsafe")
  expect crash.fates == [:lost, :flushed, :flushed, :unwritten]
  expect crash.missing == 0 and crash.checksums.map(link => link.line) == [2, 3]
}

test "a checksum may be written before what it covers" {
  expect crash_in(chained, "write c\nflush\nwrite a b\nflush\nannounce ok") is none
}

test "the earliest crash is the one that's shown" {
  description = "write a b c d\nneed a before b\nneed c before d"
  expect crash_in(description, "write c d\nflush\nwrite a b")?.broken.line == 3
}

// Each pair has the rounds of a write's first and last attempts.
fn fates_with(rounds: [(Round, Round)]) -> List<Fate>? {
  protocol = Protocol.parse("write a b c\nneed a before b")
  attempts = rounds.map(((first, last)) => Attempts { first, last })
  schedule = Schedule { rounds: attempts, flush_count: 2 }
  find(Dependencies(3, protocol.links), protocol.events.values(), schedule)?.fates
}

test "a flush has to follow the awaited write's last attempt" {
  expect fates_with([(0, 1), (2, 2), (0, 0)]) is none
  expect fates_with([(0, 1), (1, 1), (0, 0)]) == [:lost, :landed, :flushed]
  expect fates_with([(0, 2), (1, 1), (0, 0)]) == [:unwritten, :landed, :flushed]
}

test "an attempt that timed out may be on the disk, but is never flushed" {
  expect fates_with([(0, 0), (0, 1), (1, 2)]) == [:lost, :landed, :unwritten]
  expect fates_with([(1, 1), (1, 1), (0, 2)]) == [:lost, :landed, :landed]
}
