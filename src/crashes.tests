import ./protocol { Protocol }
import ./schedule { HandWritten }

fn crash_in(description: Str, steps: Str) -> Crash? {
  protocol = Protocol.parse(description)
  dependencies = Dependencies(protocol.events.size, protocol.links)
  find(dependencies, protocol.events.values(), HandWritten.parse(steps, protocol).schedule)
}

const ordered = "write a b\nneed a before b"
const chained = "write a b c\nchecksum b covers a\nchecksum c covers b\nannounce ok after c"

test "without a flush, the disk can reorder two writes" {
  expect crash_in(ordered, "write a\nwrite b\nflush")?.fates == [:lost, :landed]
  expect crash_in(ordered, "write a\nflush\nwrite b") is none
}

test "a flush doesn't help writes that are the wrong way around" {
  expect crash_in(ordered, "write b\nflush\nwrite a")?.fates == [:unwritten, :landed]
}

test "a durable checksum doesn't count while a write below it is lost" {
  crash = crash_in(chained, "write b c\nflush\nwrite a\nannounce ok") else panic("it's unsafe")
  expect crash.fates == [:lost, :flushed, :flushed, :unwritten]
  expect crash.missing == 0 and crash.checksums.map(link => link.line) == [2, 3]
}

test "a checksum may be written before what it covers" {
  expect crash_in(chained, "write c\nflush\nwrite a b\nflush\nannounce ok") is none
}

test "the earliest crash is the one that's shown" {
  description = "write a b c d\nneed a before b\nneed c before d"
  expect crash_in(description, "write c d\nflush\nwrite a b")?.broken.line == 3
}
