// These tests run the real main on a simulated machine.
import server/scenarios { CommandResult, run_command, write_file }

fn with_tool(scene: fn()) { scenarios.run(main, autostart: false, scene) }

fn refusal(message: Str) -> CommandResult {
  CommandResult { exit_code: 2, stderr: "flushes: {message}\n" }
}

test "input that can't be used is refused, with its place" with scenarios {
  with_tool(() => {
    write_file("typo", "write a\nneed a before b\n")
    expect run_command("plan typo") == refusal("typo:2: `b` hasn't been declared")
    expect run_command("plan absent") == refusal("absent: no such file or folder")
    expect run_command("plan -", input: [0xff]) == refusal("-: the text isn't UTF-8")
    expect run_command("plan").exit_code == 2
  })
}

test "circular requirements are reported as a cycle" with scenarios {
  protocol = """
    write inode directory bitmap
    need bitmap before inode
    need inode before directory: creating a file
    need directory before inode: removing another
    """
  stdout = """
    No schedule is possible, because these requirements form a cycle:
      inode must be durable before directory begins (line 3): creating a file
      directory must be durable before inode begins (line 4): removing another

    """
  with_tool(() => {
    expect run_command("plan -", input: protocol) == CommandResult { exit_code: 1, stdout }
  })
}
