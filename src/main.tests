// These tests run the real main on a simulated machine.
import server/scenarios { CommandResult, run_command, write_file }

const journal: [u8] = embed "../examples/journal.protocol"

fn with_tool(scene: fn()) { scenarios.run(main, autostart: false, scene) }

fn refusal(message: Str) -> CommandResult {
  CommandResult { exit_code: 2, stderr: "flushes: {message}\n" }
}

test "input that can't be used is refused, with its place" with scenarios {
  with_tool(() => {
    write_file("typo", "write a\nneed a before b\n")
    expect run_command("plan typo") == refusal("typo:2: `b` hasn't been declared")
    expect run_command("plan absent") == refusal("absent: no such file or folder")
    expect run_command("plan -", input: [0xff]) == refusal("-: the text isn't UTF-8")
    expect run_command("plan").exit_code == 2
  })
}

test "circular requirements are reported as a cycle" with scenarios {
  protocol = """
    write inode directory bitmap
    need bitmap before inode
    need inode before directory: creating a file
    need directory before inode: removing another
    """
  stdout = """
    No schedule is possible, because these requirements form a cycle:
      inode must be durable before directory begins (line 3): creating a file
      directory must be durable before inode begins (line 4): removing another

    """
  with_tool(() => {
    expect run_command("plan -", input: protocol) == CommandResult { exit_code: 1, stdout }
  })
}

test "a journal needs two flushes, and each has a reason" with scenarios {
  stdout = """
    # 2 flushes, the fewest possible.
    write data descriptor metadata
    flush  # 1
    write commit
    flush  # 2
    announce fsync-done
    write checkpoint

    # Why each flush remains. These form one chain, so no two can share a flush:
    #   flush 1: descriptor must be durable before commit begins (line 4): replay must never see half a transaction
    #   flush 2: commit must be durable before checkpoint begins (line 6): a torn checkpoint is repaired from the journal

    """
  with_tool(() => {
    expect run_command("plan -", input: journal) == CommandResult { stdout }
  })
}

test "an empty protocol needs no flush" with scenarios {
  with_tool(() => {
    expect run_command("plan -") == CommandResult { stdout: "# 0 flushes, the fewest possible.\n" }
  })
}

test "a checksum saves a flush, and still passes a dependency on" with scenarios {
  protocol = """
    write erase record commit
    need erase before record
    need record before commit
    checksum commit covers record
    announce done after commit
    """
  stdout = """
    # 2 flushes, the fewest possible.
    write erase
    flush  # 1
    write record commit
    flush  # 2
    announce done

    # Why each flush remains. These form one chain, so no two can share a flush:
    #   flush 1: erase must be durable before record begins (line 2)
    #        and commit holds a checksum of record, and doesn't count without it (line 4)
    #   flush 2: commit must be durable before done is announced (line 5)

    # Dropped, because the later write's checksum covers the earlier one:
    #   record before commit (line 3)

    """
  with_tool(() => {
    expect run_command("plan -", input: protocol) == CommandResult { stdout }
  })
}
