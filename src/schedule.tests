import ./schedule_parser

fn sample() -> Protocol { Protocol.parse("write a b c\nannounce ok after a") }

type EarlyRound = u32 where it <= 3

test "a schedule reads back as it was printed" (rounds: [EarlyRound; 4]) {
  schedule = Schedule { rounds: rounds.map(round => Attempts.once(round)), flush_count: 3 }
  expect schedule_parser.parse(schedule.format(sample()), sample()).schedule == schedule
}

test "a line is split where it takes a flush, and loses its comment and its reason" {
  protocol = Protocol.parse("write a b c\nannounce ok after a\nannounce done after a")
  written = schedule_parser.parse("write c\t a b: why\n\nannounce ok done  # note", protocol)
  expect written.format([], protocol) == "write c a b\nannounce ok done\n"
  expect written.format([2, 3, 4], protocol) == """
    write c a
    flush  # 1, added
    write b
    flush  # 2, added
    announce ok
    flush  # 3, added
    announce done

    """
}

test "only the first of several flushes in a row is kept, and the others leave a comment" {
  text = "flush\nwrite a\nwrite b\nflush\nflush\nwrite c\nannounce ok\nflush"
  expect schedule_parser.parse(text, sample()).format([2], sample()) == """
    # removed: flush (line 1)
    write a
    write b
    flush  # 1, kept (line 4)
    # removed: flush (line 5)
    write c
    announce ok
    # removed: flush (line 8)

    """
}
