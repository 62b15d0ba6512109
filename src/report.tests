import ./commands
import ./schedule { Attempts, Position }
import ./schedule_parser

fn sample() -> Protocol { Protocol.parse("write a b c\nannounce ok after a") }

// Prints a schedule with these flushes in place of its own.
fn revised(protocol: Protocol, text: Str, flushes: [Position]) -> Text {
  written = schedule_parser.parse(text, protocol)
  revised_schedule(protocol, written, changes.between(written, flushes))
}

// ## Schedules

type EarlyRound = u32 where it <= 3

test "a schedule reads back as it was printed" (rounds: [EarlyRound; 4]) {
  schedule = Schedule { rounds: rounds.map(round => Attempts.once(round)), flush_count: 3 }
  expect schedule_parser.parse(planned_schedule(sample(), schedule), sample()).schedule == schedule
}

test "a line is split where it takes a flush, and loses its comment and its reason" {
  protocol = Protocol.parse("write a b c\nannounce ok after a\nannounce done after a")
  text = "write c\t a b: why\n\nannounce ok done  # note"
  expect revised(protocol, text, []) == "write c a b\nannounce ok done\n"
  expect revised(protocol, text, [2, 3, 4]) == """
    write c a
    flush  # 1, added
    write b
    flush  # 2, added
    announce ok
    flush  # 3, added
    announce done

    """
}

test "only the first of several flushes in a row is kept, and the others leave a comment" {
  text = "flush\nwrite a\nwrite b\nflush\nflush\nwrite c\nannounce ok\nflush"
  expect revised(sample(), text, [2]) == """
    # removed: flush (line 1)
    write a
    write b
    flush  # 1, kept (line 4)
    # removed: flush (line 5)
    write c
    announce ok
    # removed: flush (line 8)

    """
}

// ## Long lists, numbers and names

// The model's protocols are too small to show a list or a number that's cut short.
test "a plan and a crash name every write of a wide round" {
  writes = List.filled_by(1000, id => "w{id}").join(" ")
  protocol = Protocol.parse("write a {writes}\nannounce ok after a")
  expect commands.plan(protocol).text.contains("\nwrite a {writes}\n")

  answer =
    commands.check(protocol, schedule_parser.parse("write a {writes}\nannounce ok", protocol))
  expect answer.text.contains("on disk, though not flushed: {writes}\n")
}

test "a safe verdict gives both of its numbers in full" {
  chain = List.filled_by(1000, id => "write w{id + 1}\nneed w{id} before w{id + 1}").join("\n")
  protocol = Protocol.parse("write w0\n{chain}")
  answer =
    commands.check(protocol, schedule_parser.parse("{commands.plan(protocol).text}flush", protocol))
  expect answer.text.ends_with("It has 1,001 flushes, where 1,000 would do.\n")
}

test "a long name isn't printed again for each ordering that its checksum drops" {
  holder = "c".repeat(1000)
  writes = List.filled_by(1000, id => "w{id}").join(" ")
  text = "write {writes} {holder}\nchecksum {holder} covers {writes}\nneed {writes} before {holder}"
  expect commands.plan(Protocol.parse(text)).text.size <= text.size
}
