// The command line, the files and the exit codes. No other module uses a port.
import cli
import io
import ./protocol { Protocol }
import ./syntax { Mistake }

// Places as few disk flushes as a commit protocol allows, and explains each one.
type Command =
  | plan(protocol: cli.FileOrDash)  // print a schedule with the fewest flushes

Command is cli.Cli

// Input that can't be read or understood.
type BadInput { message: Text }

// Reads and parses a file, and names it in any failure.
fn load<T: Owned>(file: cli.FileOrDash, parse: fn(Str) -> T fails Mistake) -> T {
  bytes = io.reader_or_stdin(file.path()).read_all(syntax.max_input_bytes) catch error {
    fail BadInput { message: "{error.unquoted()}" }
  }

  text = bytes.utf8() else fail BadInput { message: "{file.text()}: the text isn't UTF-8" }
  parse(text) catch mistake {
    place = if mistake.line is some(line) { "{file.text()}:{line}" } else { "{file.text()}" }
    fail BadInput { message: "{place}: {mistake.message}" }
  }
}

fn main() -> u8 {
  :plan(file) = cli.read<Command>("flushes") catch error { return cli.report(error) }
  protocol = load(file, Protocol.parse) catch bad {
    io.print_error("flushes: {bad.message}")
    return 2
  }

  Console.print("{protocol.events.size} events and {protocol.links.size} links")
  0
}
