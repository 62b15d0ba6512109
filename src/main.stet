// The command line, the files and the exit codes. No other module uses a port.
import cli
import io
import ./checksums
import ./dependencies { Dependencies }
import ./planner
import ./protocol { Link, Protocol }
import ./report
import ./syntax { Mistake }

// Places as few disk flushes as a commit protocol allows, and explains each one.
type Command =
  | plan(protocol: cli.FileOrDash)  // print a schedule with the fewest flushes

Command is cli.Cli

table Exit    | code: u8 {
  sound       | 0
  faulty      | 1
  bad_input   | 2
  lost_output | 3
}

type Answer { text: Text, exit: Exit }

// Input that can't be read or understood.
type BadInput { message: Text }

// Reads and parses a file, and names it in any failure.
fn load<T: Owned>(file: cli.FileOrDash, parse: fn(Str) -> T fails Mistake) -> T {
  bytes = io.reader_or_stdin(file.path()).read_all(syntax.max_input_bytes) catch error {
    fail BadInput { message: "{error.unquoted()}" }
  }

  text = bytes.utf8() else fail BadInput { message: "{file.text()}: the text isn't UTF-8" }
  parse(text) catch mistake {
    place = if mistake.line is some(line) { "{file.text()}:{line}" } else { "{file.text()}" }
    fail BadInput { message: "{place}: {mistake.message}" }
  }
}

// Returns the dependency graph, and the orderings that checksums let it leave out.
fn analyze(protocol: Protocol) -> (Dependencies, List<Link>) {
  pruned = checksums.prune(protocol.events.size, protocol.links)
  (Dependencies(protocol.events.size, pruned.kept), pruned.dropped)
}

fn run(command: Command) -> Answer {
  :plan(file) = command
  protocol = load(file, Protocol.parse)
  (dependencies, dropped) = analyze(protocol) catch cycle {
    return Answer { text: report.cycle(protocol, cycle), exit: :faulty }
  }

  Answer { text: report.plan(protocol, planner.plan(dependencies), dropped), exit: :sound }
}

fn complain(exit: Exit, message: Str) -> u8 {
  io.print_error("flushes: {message}")
  exit.code
}

fn main() -> u8 {
  command = cli.read<Command>("flushes") catch error { return cli.report(error) }
  answer = run(command) catch bad { return complain(:bad_input, bad.message) }
  io.with_stdout(add => add(answer.text)) catch error {
    return complain(:lost_output, "the output is incomplete: {error}")
  }

  answer.exit.code
}
