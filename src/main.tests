// These tests run the real main on a simulated machine, and are grouped by subject.
import random
import server/scenarios { CommandResult, run_command, write_file }

const journal: [u8] = embed "../examples/journal.protocol"
const faulty_journal: [u8] = embed "../examples/journal-faulty.schedule"
const resent_journal: [u8] = embed "../examples/journal-resent.schedule"
const wal: [u8] = embed "../examples/wal.protocol"

const log_then_page = "write log page\nneed log before page\n"
const looks_like_names = "this reason looks like more names, so remove the colon or reword it"

fn with_tool(scene: fn()) { scenarios.run(main, autostart: false, scene) }

// Runs `check` or `revise`, with the schedule on standard input.
fn run_on(command: Str, protocol: [u8], schedule: [u8]) -> CommandResult {
  write_file("protocol", protocol)
  run_command("{command} protocol -", input: schedule)
}

fn refusal(message: Str) -> CommandResult {
  CommandResult { exit_code: 2, stderr: "flushes: {message}\n" }
}

fn note(line: Int, write: Str, file: Str = "-") -> Text {
  "flushes: {file}:{line}: note: `{write}` is taken as the same bytes sent again\n"
}

// ## Files and bad input

test "input that can't be used is refused, with its place" with scenarios {
  with_tool(() => {
    write_file("typo", "write a\nneed a before b\n")
    expect run_command("plan typo") == refusal("typo:2: `b` hasn't been declared")
    expect run_command("plan absent") == refusal("absent: no such file or folder")
    expect run_command("plan -", input: [0xff]) == refusal("-: the text isn't UTF-8")
    write_file("wal", wal)
    expect run_command("check wal -") == refusal("-: the schedule leaves out `frame1`")
    expect run_command("check - -") == refusal("only one of the two files can be standard input")
    expect run_command("plan").exit_code == 2
  })
}

test "a repeated announcement is refused" with scenarios {
  schedule = """
    write data descriptor metadata
    flush
    write commit
    flush
    announce fsync-done
    announce fsync-done
    write checkpoint
    """
  with_tool(() => {
    expect run_on("check", journal, schedule) == refusal("-:6: `fsync-done` is already on line 5")
  })
}

test "a repeated write doesn't stand in for one that's left out" with scenarios {
  with_tool(() => {
    expect run_on("check", log_then_page, "write log log\nflush\n")
      == refusal("-: the schedule leaves out `page`")
  })
}

test "revise treats its files, bad input and cycles as check does" with scenarios {
  (operands, exit_code) = each(
    ("- -", 2),
    ("absent ab", 2),
    ("ring absent", 2),
    ("typo ab", 2),
    ("ring typo", 2),
    ("ab -", 2),
    ("ring ab", 1),
  )

  with_tool(() => {
    write_file("ab", "write a b")
    write_file("typo", "write a\nneed a before b")
    write_file("ring", "write a b\nchecksum a covers b\nchecksum b covers a")
    revised = run_command("revise {operands}")
    expect revised == run_command("check {operands}") and Int(revised.exit_code) == exit_code
  })
}

test "the protocol can be the file that check takes from standard input" with scenarios {
  with_tool(() => {
    write_file("schedule", faulty_journal)
    expect run_command("check - schedule", input: journal)
      == run_on("check", journal, faulty_journal)
  })
}

test "the protocol can be the file that revise takes from standard input" with scenarios {
  with_tool(() => {
    write_file("schedule", faulty_journal)
    expect run_command("revise - schedule", input: journal)
      == run_on("revise", journal, faulty_journal)
  })
}

// ## Reasons and comments

test "a colon or a # inside a name doesn't hide the rest of its line" with scenarios {
  (name, message) = each(
    ("inode:7", "a name can't hold a colon, and a reason needs a space after its colon"),
    ("page#1", "a name can't hold a `#`, and a comment needs a space before its `#`"),
  )

  protocol = "write log {name}\nannounce ok after {name} log"
  announces_too_soon = "write {name}\nflush\nannounce ok\nwrite log"
  with_tool(() => {
    expect run_on("check", protocol, announces_too_soon) == refusal("protocol:1: {message}")
    expect run_command("plan -", input: "write log\nwrite {name}\n") == refusal("-:2: {message}")
  })
}

test "a colon at the end of a name doesn't hide the writes after it" with scenarios {
  drives = "write C:\nwrite D:\nannounce ok after C: D:\n"
  resends_a = "write a\nflush\nwrite c: a  # sent again\nwrite b\n"
  with_tool(() => {
    expect run_on("check", drives, "write C:\nflush\nannounce ok\nwrite D:\n")
      == refusal("protocol:3: {looks_like_names}")
    expect run_on("revise", "write a b c\nneed a before b\n", resends_a)
      == refusal("-:3: {looks_like_names}")
    expect run_command("plan -", input: "write C: D:\nannounce ok after C\n")
      == refusal("-:1: {looks_like_names}")
  })
}

test "a reason can be empty, be on a flush or have names among other words" with scenarios {
  protocol = "write log page:\nneed log before page: jbd2: log repairs page\n"
  schedule = "write log: the log\nflush: log\nwrite page:\n"
  stdout = """
    # As written, the schedule is safe.
    # 1 flush, the fewest for this order: 1 kept, 0 added, 0 removed.
    write log
    flush  # 1, kept (line 2)
    write page

    # Why each flush remains. These don't overlap, so no two can share a flush:
    #   flush 1: log must be durable before page begins (line 2): jbd2: log repairs page

    """
  with_tool(() => {
    expect run_on("revise", protocol, schedule) == CommandResult { stdout }
  })
}

test "a # ends a reason, and tabs, CR LF and a write's own checksum are accepted" with scenarios {
  protocol = "write commit record erase trim\r\n"
    + "need erase before record: see bug #123\r\n"
    + "checksum commit covers record commit\r\n"
    + "announce\tdone after commit\r\n"
  stdout = """
    # 2 flushes, the fewest possible.
    write erase trim
    flush  # 1
    write commit record
    flush  # 2
    announce done

    # Why each flush remains. These form one chain, so no two can share a flush:
    #   flush 1: erase must be durable before record begins (line 2): see bug
    #        and commit holds a checksum of record, and doesn't count without it (line 3)
    #   flush 2: commit must be durable before done is announced (line 4)

    """
  with_tool(() => {
    expect run_command("plan -", input: protocol) == CommandResult { stdout }
  })
}

test "a carriage return after a comment doesn't hide what follows it" with scenarios {
  with_tool(() => {
    expect run_on("check", "write a b\n# The log goes first.\rneed a before b\n", "write a b")
      == refusal("protocol:2: there's a control character")
    expect run_command("plan -", input: journal.replace("\n", "\r"))
      == refusal("-:1: there's a control character")
  })
}

// ## Cycles

test "circular requirements are reported as a cycle" with scenarios {
  protocol = """
    write inode directory bitmap
    need bitmap before inode
    need inode before directory: creating a file
    need directory before inode: removing another
    """
  stdout = """
    No schedule is possible, because these requirements form a cycle:
      inode must be durable before directory begins (line 3): creating a file
      directory must be durable before inode begins (line 4): removing another

    """
  with_tool(() => {
    expect run_command("plan -", input: protocol) == CommandResult { exit_code: 1, stdout }
  })
}

test "a write that has to come before what its checksum covers is a cycle" with scenarios {
  protocol = """
    write intent data
    need intent before data: recovery must know where to look
    checksum intent covers data
    """
  stdout = """
    No schedule is possible, because these requirements form a cycle:
      intent must be durable before data begins (line 2): recovery must know where to look
      intent holds a checksum of data, and doesn't count without it (line 3)

    """
  with_tool(() => {
    expect run_command("plan -", input: protocol) == CommandResult { exit_code: 1, stdout }
  })
}

// ## Plans

test "a journal needs two flushes, and each has a reason" with scenarios {
  stdout = """
    # 2 flushes, the fewest possible.
    write data descriptor metadata
    flush  # 1
    write commit
    flush  # 2
    announce fsync-done
    write checkpoint

    # Why each flush remains. These form one chain, so no two can share a flush:
    #   flush 1: descriptor must be durable before commit begins (line 4): replay must never see half a transaction
    #   flush 2: commit must be durable before checkpoint begins (line 6): a torn checkpoint is repaired from the journal

    """
  with_tool(() => {
    expect run_command("plan -", input: journal) == CommandResult { stdout }
  })
}

test "an empty protocol needs no flush" with scenarios {
  with_tool(() => {
    expect run_command("plan -") == CommandResult { stdout: "# 0 flushes, the fewest possible.\n" }
  })
}

// ## Dropped orderings

test "a checksum saves a flush, and still passes a dependency on" with scenarios {
  protocol = """
    write erase record commit
    need erase before record
    need record before commit
    checksum commit covers record
    announce done after commit
    """
  stdout = """
    # 2 flushes, the fewest possible.
    write erase
    flush  # 1
    write record commit
    flush  # 2
    announce done

    # Why each flush remains. These form one chain, so no two can share a flush:
    #   flush 1: erase must be durable before record begins (line 2)
    #        and commit holds a checksum of record, and doesn't count without it (line 4)
    #   flush 2: commit must be durable before done is announced (line 5)

    # Dropped, because the later write's checksum covers the earlier one:
    #   record before commit (line 3)

    """
  with_tool(() => {
    expect run_command("plan -", input: protocol) == CommandResult { stdout }
  })
}

test "a dropped ordering is listed once for each line that it's on" with scenarios {
  protocol = "write a c b\nneed a c a before b\nneed a before b\nchecksum b covers a c\n"
  stdout = """
    # 0 flushes, the fewest possible.
    write a c b

    # Dropped, because the later write's checksum covers the earlier one:
    #   a c before b (line 2)
    #   a before b (line 3)

    """
  with_tool(() => {
    expect run_command("plan -", input: protocol) == CommandResult { stdout }
  })
}

test "a dropped ordering keeps no flush" with scenarios {
  protocol = "write record commit\nneed record before commit\nchecksum commit covers record\n"
  schedule = "flush\nwrite record\nflush\nwrite commit\n"
  stdout = """
    # As written, the schedule is safe.
    # 0 flushes, the fewest for this order: 0 kept, 0 added, 2 removed.
    # removed: flush (line 1)
    write record
    # removed: flush (line 3)
    write commit

    """
  with_tool(() => {
    expect run_on("revise", protocol, schedule) == CommandResult { stdout }
  })
}

// ## Checks

test "a plan checks as safe, and a spare flush is pointed out" with scenarios {
  with_tool(() => {
    planned = run_command("plan -", input: wal).stdout
    safe = "Safe: no crash can break a requirement."
    expect run_on("check", wal, planned)
      == CommandResult { stdout: "{safe} It has 2 flushes, the fewest possible.\n" }
    expect run_on("check", wal, "{planned}flush")
      == CommandResult { stdout: "{safe} It has 3 flushes, where 2 would do.\n" }
  })
}

test "a flush reaches every device, whichever its reason names" with scenarios {
  schedule = "write log: on sda\nflush: sdb\nwrite page: on sdb\nflush\n"
  stdout = "Safe: no crash can break a requirement. It has 2 flushes, where 1 would do.\n"
  with_tool(() => {
    expect run_on("check", log_then_page, schedule) == CommandResult { stdout }
  })
}

test "a missing flush gets a losing crash" with scenarios {
  stdout = """
    Unsafe. The protocol says:
      descriptor must be durable before commit begins (line 4): replay must never see half a transaction

    Suppose the power fails just after line 3 of the schedule:
      on disk, though not flushed: data metadata commit
      lost from the cache: descriptor
      not yet written: checkpoint

    Then commit is on the disk, but descriptor isn't.

    """
  with_tool(() => {
    expect run_on("check", journal, faulty_journal) == CommandResult { exit_code: 1, stdout }
  })
}

test "an early announcement gets a crash, traced through the checksums" with scenarios {
  schedule = """
    write frame2 commit
    flush
    write frame1
    announce committed
    flush
    write page1 page2
    flush
    write log-reset
    """
  stdout = """
    Unsafe. The protocol says:
      commit must be durable before committed is announced (line 11)
      commit holds a checksum of frame2, and doesn't count without it (line 6)
      frame2 holds a checksum of frame1, and doesn't count without it (line 5)

    Suppose the power fails just after line 4 of the schedule:
      flushed: frame2 commit
      lost from the cache: frame1
      not yet written: page1 page2 log-reset
      announced: committed

    Then committed has been announced, but frame1 isn't on the disk.

    """
  with_tool(() => {
    expect run_on("check", wal, schedule) == CommandResult { exit_code: 1, stdout }
  })
}

// ## Revisions

test "a revision removes the flushes that aren't needed" with scenarios {
  schedule = """
    write data
    flush
    write descriptor metadata
    flush  # the barrier
    flush: to be sure
    write commit
    flush
    announce fsync-done
    write checkpoint
    flush
    """
  stdout = """
    # As written, the schedule is safe.
    # 2 flushes, the fewest for this order: 2 kept, 0 added, 3 removed.
    write data
    # removed: flush (line 2)
    write descriptor metadata
    flush  # 1, kept (line 4)
    # removed: flush (line 5)
    write commit
    flush  # 2, kept (line 7)
    announce fsync-done
    write checkpoint
    # removed: flush (line 10)

    # Why each flush remains. These don't overlap, so no two can share a flush:
    #   flush 1: descriptor must be durable before commit begins (line 4): replay must never see half a transaction
    #   flush 2: commit must be durable before fsync-done is announced (line 7): the caller relies on it

    """
  with_tool(() => {
    expect run_on("revise", journal, schedule) == CommandResult { stdout }
  })
}

test "a revision adds a missing flush" with scenarios {
  stdout = """
    # As written, the schedule is unsafe.
    # 2 flushes, the fewest for this order: 1 kept, 1 added, 0 removed.
    write data descriptor metadata
    flush  # 1, added
    write commit
    flush  # 2, kept (line 4)
    announce fsync-done
    write checkpoint

    # Why each flush remains. These don't overlap, so no two can share a flush:
    #   flush 1: descriptor must be durable before commit begins (line 4): replay must never see half a transaction
    #   flush 2: commit must be durable before fsync-done is announced (line 7): the caller relies on it

    """
  with_tool(() => {
    expect run_on("revise", journal, faulty_journal) == CommandResult { stdout }
  })
}

test "one flush inside a line can replace two" with scenarios {
  protocol = "write a b c d\nneed a before c\nneed b before d\n"
  schedule = "write a\nflush\nwrite b c\nflush\nwrite d\n"
  stdout = """
    # As written, the schedule is safe.
    # 1 flush, the fewest for this order: 0 kept, 1 added, 2 removed.
    write a
    # removed: flush (line 2)
    write b
    flush  # 1, added
    write c
    # removed: flush (line 4)
    write d

    # Why each flush remains. These don't overlap, so no two can share a flush:
    #   flush 1: a must be durable before c begins (line 2)

    """
  with_tool(() => {
    expect run_on("revise", protocol, schedule) == CommandResult { stdout }
  })
}

test "a revision says when another order needs fewer flushes" with scenarios {
  protocol = "write a b c d x y z\nneed a before b\nneed c before d\n"
  schedule = "write a\nflush\nwrite x\nflush\nwrite y b c z d\n"
  stdout = """
    # As written, the schedule is unsafe.
    # 2 flushes, the fewest for this order: 1 kept, 1 added, 1 removed.
    # In another order, 1 would do.
    write a
    # removed: flush (line 2)
    write x
    flush  # 1, kept (line 4)
    write y b c z
    flush  # 2, added
    write d

    # Why each flush remains. These don't overlap, so no two can share a flush:
    #   flush 1: a must be durable before b begins (line 2)
    #   flush 2: c must be durable before d begins (line 3)

    """
  with_tool(() => {
    expect run_on("revise", protocol, schedule) == CommandResult { stdout }
  })
}

test "a flush waits for what the awaited write covers" with scenarios {
  schedule = """
    write commit frame2
    flush
    write frame1
    announce committed
    write page1 page2
    flush
    write log-reset
    """
  stdout = """
    # As written, the schedule is unsafe.
    # 2 flushes, the fewest for this order: 1 kept, 1 added, 1 removed.
    write commit frame2
    # removed: flush (line 2)
    write frame1
    flush  # 1, added
    announce committed
    write page1 page2
    flush  # 2, kept (line 6)
    write log-reset

    # Why each flush remains. These don't overlap, so no two can share a flush:
    #   flush 1: commit must be durable before committed is announced (line 11)
    #     and so must frame1, which commit covers
    #   flush 2: page1 must be durable before log-reset begins (line 10): the log is the only good copy

    """
  with_tool(() => {
    expect run_on("revise", wal, schedule) == CommandResult { stdout }
  })
}

// ## Hopeless orders

test "no flush can help an announcement that's ahead of its write" with scenarios {
  schedule = """
    write data descriptor metadata
    flush
    announce fsync-done
    write checkpoint
    write commit
    flush
    """
  stdout = """
    No flush can make this order safe. The protocol says:
      commit must be durable before fsync-done is announced (line 7): the caller relies on it
    But the schedule has fsync-done (line 3) ahead of commit (line 5).

    """
  with_tool(() => {
    expect run_on("revise", journal, schedule) == CommandResult { exit_code: 1, stdout }
  })
}

test "no flush can help a write that's ahead of what the awaited one covers" with scenarios {
  schedule = """
    write frame2 commit
    flush
    write page2 page1
    write frame1
    flush
    announce committed
    write log-reset
    """
  stdout = """
    No flush can make this order safe. The protocol says:
      commit must be durable before page2 begins (line 9): the log repairs a torn page
      and so must frame1, which commit covers
    But the schedule has page2 (line 3) ahead of frame1 (line 4).

    """
  with_tool(() => {
    expect run_on("revise", wal, schedule) == CommandResult { exit_code: 1, stdout }
  })
}

test "a hopeless order gives the line of the awaited write's last attempt" with scenarios {
  schedule = """
    write data descriptor metadata
    flush
    write commit
    flush
    write data
    flush
    announce fsync-done
    write checkpoint
    """
  stdout = """
    No flush can make this order safe. The protocol says:
      data must be durable before commit begins (line 5): a file must never show stale blocks
    But the schedule has commit (line 3) ahead of data (line 5).

    """
  stderr = note(5, "data")
  with_tool(() => {
    expect run_on("revise", journal, schedule) == CommandResult { exit_code: 1, stdout, stderr }
  })
}

test "a hopeless order gives the line of the waiting write's first attempt" with scenarios {
  schedule = "write log\nwrite page\nwrite log\nflush\nwrite page\n"
  stdout = """
    No flush can make this order safe. The protocol says:
      log must be durable before page begins (line 2)
    But the schedule has page (line 2) ahead of log (line 3).

    """
  stderr = note(3, "log") + note(5, "page")
  with_tool(() => {
    expect run_on("revise", log_then_page, schedule)
      == CommandResult { exit_code: 1, stdout, stderr }
  })
}

// ## Writes that are sent again

test "writes that are sent again before their flush are safe" with scenarios {
  schedule = """
    write data descriptor metadata
    write data
    flush
    write commit
    write commit
    flush
    announce fsync-done
    write checkpoint
    """
  stdout = "Safe: no crash can break a requirement. It has 2 flushes, the fewest possible.\n"
  stderr = note(2, "data") + note(5, "commit")
  with_tool(() => {
    expect run_on("check", journal, schedule) == CommandResult { stdout, stderr }
  })
}

test "a flush doesn't vouch for a write that's sent again after it" with scenarios {
  stdout = """
    Unsafe. The protocol says:
      data must be durable before commit begins (line 5): a file must never show stale blocks

    Suppose the power fails just after line 4 of the schedule:
      flushed: descriptor metadata
      on disk, though not flushed: commit
      lost from the cache: data
      not yet written: checkpoint

    Then commit is on the disk, but data isn't.

    """
  stderr = note(3, "data")
  with_tool(() => {
    expect run_on("check", journal, resent_journal)
      == CommandResult { exit_code: 1, stdout, stderr }
  })
}

test "a write isn't yet written until its last attempt has been sent" with scenarios {
  schedule = """
    write data descriptor metadata
    flush
    write commit
    flush
    write data
    flush
    announce fsync-done
    write checkpoint
    """
  stdout = """
    Unsafe. The protocol says:
      data must be durable before commit begins (line 5): a file must never show stale blocks

    Suppose the power fails just after line 3 of the schedule:
      flushed: descriptor metadata
      on disk, though not flushed: commit
      not yet written: data checkpoint

    Then commit is on the disk, but data isn't.

    """
  stderr = note(5, "data")
  with_tool(() => {
    expect run_on("check", journal, schedule) == CommandResult { exit_code: 1, stdout, stderr }
  })
}

test "a write begins with its first attempt" with scenarios {
  stdout = """
    Unsafe. The protocol says:
      log must be durable before page begins (line 2)

    Suppose the power fails just after line 2 of the schedule:
      on disk, though not flushed: page
      lost from the cache: log

    Then page is on the disk, but log isn't.

    """
  with_tool(() => {
    expect run_on("check", log_then_page, "write log\nwrite page\nflush\nwrite page\n")
      == CommandResult { exit_code: 1, stdout, stderr: note(4, "page") }
  })
}

test "a first attempt that comes too soon can lose, however safe the last one is" with scenarios {
  protocol = "write a b c\nneed a before b"
  stdout = """
    Unsafe. The protocol says:
      a must be durable before b begins (line 2)

    Suppose the power fails just after line 4 of the schedule:
      on disk, though not flushed: b c
      lost from the cache: a

    Then b is on the disk, but a isn't.

    """
  too_soon = "write c\nflush\nwrite a b\nwrite c\nflush\nwrite b c"
  backward = "write a c\nwrite b\nwrite a\nflush\nwrite b"
  with_tool(() => {
    expect run_on("check", protocol, too_soon).stdout == stdout
    revised = run_on("revise", protocol, backward)
    expect revised.stdout.ends_with("has b (line 2) ahead of a (line 3).\n")
  })
}

test "an announcement waits for the last attempt of a covered write" with scenarios {
  schedule = """
    write frame1 frame2 commit
    flush
    write frame1
    announce committed
    flush
    write page1 page2
    flush
    write log-reset
    """
  stdout = """
    Unsafe. The protocol says:
      commit must be durable before committed is announced (line 11)
      commit holds a checksum of frame2, and doesn't count without it (line 6)
      frame2 holds a checksum of frame1, and doesn't count without it (line 5)

    Suppose the power fails just after line 4 of the schedule:
      flushed: frame2 commit
      lost from the cache: frame1
      not yet written: page1 page2 log-reset
      announced: committed

    Then committed has been announced, but frame1 isn't on the disk.

    """
  stderr = note(3, "frame1")
  with_tool(() => {
    expect run_on("check", wal, schedule) == CommandResult { exit_code: 1, stdout, stderr }
  })
}

test "a revision moves a flush to after the last attempt" with scenarios {
  schedule = """
    write data descriptor metadata
    flush
    write data commit
    flush
    announce fsync-done
    write checkpoint
    """
  stdout = """
    # As written, the schedule is unsafe.
    # 2 flushes, the fewest for this order: 1 kept, 1 added, 1 removed.
    write data descriptor metadata
    # removed: flush (line 2)
    write data
    flush  # 1, added
    write commit
    flush  # 2, kept (line 4)
    announce fsync-done
    write checkpoint

    # Why each flush remains. These don't overlap, so no two can share a flush:
    #   flush 1: descriptor must be durable before commit begins (line 4): replay must never see half a transaction
    #   flush 2: commit must be durable before fsync-done is announced (line 7): the caller relies on it

    """
  stderr = note(3, "data")
  with_tool(() => {
    expect run_on("revise", journal, schedule) == CommandResult { stdout, stderr }
  })
}

test "a revision prints every attempt where it stood" with scenarios {
  schedule = """
    write a a
    flush
    write c a c
    flush
    write c b
    """
  stdout = """
    # As written, the schedule is safe.
    # 1 flush, the fewest for this order: 1 kept, 0 added, 1 removed.
    write a a
    # removed: flush (line 2)
    write c a c
    flush  # 1, kept (line 4)
    write c b

    # Why each flush remains. These don't overlap, so no two can share a flush:
    #   flush 1: a must be durable before b begins (line 2)

    """
  stderr = note(1, "a") + note(3, "c")
  with_tool(() => {
    expect run_on("revise", "write a b c\nneed a before b\n", schedule)
      == CommandResult { stdout, stderr }
  })
}

test "a revision can put a flush between two attempts" with scenarios {
  with_tool(() => {
    revised = run_on("revise", "write a b c\nneed a before b", "write a c b c b")
    expect revised.stdout.contains("\nwrite a c\nflush  # 1, added\nwrite b c b\n")
  })
}

// ## Notes on repeated writes

test "a name that's reused for different contents gets a note" with scenarios {
  stdout = """
    # As written, the schedule is safe.
    # 1 flush, the fewest for this order: 1 kept, 0 added, 1 removed.
    write sb
    # removed: flush (line 2)
    write sb
    flush  # 1, kept (line 4)
    announce ok

    # Why each flush remains. These don't overlap, so no two can share a flush:
    #   flush 1: sb must be durable before ok is announced (line 2)

    """
  with_tool(() => {
    write_file("s.schedule", "write sb: dirty\nflush\nwrite sb: clean\nflush\nannounce ok\n")
    expect run_command("revise - s.schedule", input: "write sb\nannounce ok after sb\n")
      == CommandResult { stdout, stderr: note(3, "sb", "s.schedule") }
  })
}

test "a repeated write gets a note even if the answer is a cycle" with scenarios {
  protocol = "write a b\nchecksum a covers b\nchecksum b covers a\n"
  stdout = """
    No schedule is possible, because these requirements form a cycle:
      a holds a checksum of b, and doesn't count without it (line 2)
      b holds a checksum of a, and doesn't count without it (line 3)

    """
  with_tool(() => {
    expect run_on("revise", protocol, "write a b\nwrite a\n")
      == CommandResult { exit_code: 1, stdout, stderr: note(2, "a") }
  })
}

test "after ten notes, the rest get one line" with scenarios {
  writes = List.filled_by(12, at => "w{at + 1}").join(" ")
  protocol = "write {writes}\nannounce ok after {writes}\n"
  schedule = "write {writes}\nwrite w1 {writes}\nflush\nannounce ok\n"
  stdout = "Safe: no crash can break a requirement. It has 1 flush, the fewest possible.\n"
  stderr =
    List.filled_by(10, at => note(2, "w{at + 1}")).join("") + "flushes: -: note: and 2 more\n"
  with_tool(() => {
    expect run_on("check", protocol, schedule) == CommandResult { stdout, stderr }
  })
}

test "each write that's repeated is noted or counted, and nothing else is" (seed: u64)
    with scenarios {
  var rng = random.new(seed)
  writes = List.filled_by(13, at => "w{at}")
  var attempts = copy writes
  for write in rng.sample(writes, rng.between(0, writes.size)) {
    attempts.grow_by(rng.between(1, 3), write)
  }

  rng.shuffle(edit attempts)
  var schedule = "write", notes = List<Text>()
  for at, write in attempts {
    if at > 0 {
      schedule.add(["", "\nwrite", "\nflush\n\nwrite"][rng.below(3)])
    }

    schedule.add(" {write}")
    if attempts[..at].count(earlier => earlier == write) == 1 {
      notes.push(note(schedule.lines().size, write))
    }
  }

  var stderr = notes.first_items(10).join("")
  if notes.size > 10 { stderr.add("flushes: -: note: and {notes.size - 10} more\n") }

  // These give safe, unsafe and hopeless schedules, and a cycle.
  with_tool(() => {
    for need in ["", "need w0 before w1", "need w0 before w0"] {
      protocol = "write {writes.join(" ")}\nannounce ok after w0\n{need}"
      expect run_on("check", protocol, "{schedule}\nflush\nannounce ok").stderr == stderr
      expect run_on("revise", protocol, "{schedule}\nflush\nannounce ok").stderr == stderr
      expect run_on("check", protocol, schedule) == refusal("-: the schedule leaves out `ok`")
    }
  })
}
