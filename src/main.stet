// The command line, the files and the exit codes. No other module uses a port.
import cli
import io
import ./commands { Answer }
import ./protocol { Protocol }
import ./report
import ./schedule { HandWritten }
import ./schedule_parser
import ./syntax { Mistake }

// Places as few disk flushes as a commit protocol allows, and explains each one.
type Command =
  | plan(protocol: cli.FileOrDash)  // print a schedule with the fewest flushes
  | check(protocol: cli.FileOrDash, schedule: cli.FileOrDash)  // look for a losing crash
  | revise(protocol: cli.FileOrDash, schedule: cli.FileOrDash)  // keep only the needed flushes

Command is cli.Cli

table Exit    | code: u8 {
  sound       | 0
  faulty      | 1
  bad_input   | 2
  lost_output | 3
}

// Input that can't be read or understood.
type BadInput { message: Text }

// Reads and parses a file, and names it in any failure.
fn load<T: Owned>(file: cli.FileOrDash, parse: fn(Str) -> T fails Mistake) -> T {
  bytes = io.reader_or_stdin(file.path()).read_all(syntax.max_input_bytes) catch error {
    fail BadInput { message: "{error.unquoted()}" }
  }

  text = bytes.utf8() else fail BadInput { message: "{file.text()}: the text isn't UTF-8" }
  parse(text) catch mistake {
    place = if mistake.line is some(line) { "{file.text()}:{line}" } else { "{file.text()}" }
    fail BadInput { message: "{place}: {mistake.message}" }
  }
}

// Once both files are accepted, this also notes the writes that the schedule repeats.
fn load_both(
  protocol_file: cli.FileOrDash,
  schedule_file: cli.FileOrDash,
) -> (Protocol, HandWritten) {
  if protocol_file.file() is none and schedule_file.file() is none {
    fail BadInput { message: "only one of the two files can be standard input" }
  }

  protocol = load(protocol_file, Protocol.parse)
  written = load(schedule_file, text => schedule_parser.parse(text, protocol))
  for note in report.repeat_notes(protocol, written, schedule_file.text()) { tell(note) }
  (protocol, written)
}

fn run(command: Command) -> Answer {
  match command {
    :plan(protocol_file) => commands.plan(load(protocol_file, Protocol.parse))
    :check(protocol_file, schedule_file) => {
      (protocol, written) = load_both(protocol_file, schedule_file)
      commands.check(protocol, written)
    }
    :revise(protocol_file, schedule_file) => {
      (protocol, written) = load_both(protocol_file, schedule_file)
      commands.revise(protocol, written)
    }
  }
}

fn tell(message: Str) { io.print_error("flushes: {message}") }

fn complain(exit: Exit, message: Str) -> u8 {
  tell(message)
  exit.code
}

fn main() -> u8 {
  command = cli.read<Command>("flushes") catch error { return cli.report(error) }
  answer = run(command) catch bad { return complain(:bad_input, bad.message) }
  io.with_stdout(add => add(answer.text)) catch error {
    return complain(:lost_output, "the output is incomplete: {error}")
  }

  if answer.is_faulty { Exit.faulty.code } else { Exit.sound.code }
}
