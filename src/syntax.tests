// Both parsers have to read all that a person sees in the text, or else refuse it.
import ./protocol { Protocol }
import ./schedule_parser

// Names with each one or two visible ASCII characters in the middle.
fn odd_names() -> List<Text> {
  marks = List.filled_by(94, at => "{Char(u8(33 + at))}")
  marks.flat_map(first => (marks + ["", "é"]).map(second => "a{first}{second}1"))
}

test "a protocol keeps each name whole and every write after it, or is refused" {
  for name in odd_names() {
    text = "write z y {name}\nchecksum z covers {name} y\nannounce ok after {name} z"
    protocol = Protocol.parse(text) catch _ {
      expect name.has(',') or name.has(':') or name.has('#')
      continue
    }

    expect protocol.events.keys() == ["z", "y", name, "ok"]
    expect protocol.links.map(link => protocol.name(link.earlier)).join(" ") == "{name} y {name} z"
  }
}

test "no statement takes an undeclared name for the one that it begins with" {
  protocol = Protocol.parse("write z a")
  for name in odd_names() {
    for start in ["need z before", "checksum z covers", "announce ok after"] {
      expect Protocol.parse("write z a\n{start} {name}") fails Mistake { line: 2, .. }
    }

    expect schedule_parser.parse("write z {name}", protocol) fails Mistake { line: 1, .. }
  }
}

test "a reason or a comment that's set apart from the names is accepted" {
  ending =
    each(":", ": why", " :\twhy", ": at 0:7", ": # note", " #note", "\t# a:b", " #", " ## a #")
  protocol = Protocol.parse("#note\nwrite a b{ending}{each("", "\n", "\r\n")}")
  expect protocol.events.keys() == ["a", "b"]
}

// Every way to put a colon after one or more of a statement's words.
fn with_colons(statement: Str) -> List<Text> {
  var lines: List<Text> = [""]
  for word in statement.words() {
    lines = lines.flat_map(line => [" ", ": ", " :\t"].map(gap => "{line}{word}{gap}"))
  }

  lines.filter(line => line.has(':'))
}

const declared = "write a b é\nannounce ok after a"

test "wherever colons fall in a protocol's statement, it keeps every write or is refused" {
  statement = each("need a b before é", "checksum a covers b é", "announce done after a b é")
  whole = Protocol.parse("{declared}\n{statement}")
  for line in with_colons(statement) {
    protocol = Protocol.parse("{declared}\n{line}") catch mistake {
      expect mistake.line == 3
      continue
    }

    expect protocol.links == whole.links
  }
}

test "wherever colons fall in a schedule's statement, it keeps every attempt or is refused" {
  protocol = Protocol.parse(declared)
  start = "write a b é\nannounce ok"
  statement = each("write a a", "write é b a")
  whole = schedule_parser.parse("{start}\n{statement}", protocol)
  for line in with_colons(statement) {
    written = schedule_parser.parse("{start}\n{line}# note", protocol) catch mistake {
      expect mistake.line == 3
      continue
    }

    expect written == whole
  }
}

table Word     | text: Str | is_like_name: Bool {
  write        | "a"       | true
  accented     | "é"       | true
  with_colon   | "b:"      | true
  label        | "jbd2:"   | true
  colon        | ":"       | true
  plain        | "why"     | false
  capital      | "A"       | false
  with_comma   | "a,"      | false
  inner_colon  | "a:b"     | false
  announcement | "ok"      | false
}

type Reason = List<Word> where it.size <= 3

fn first_mistake(protocol: Str, schedule: Str) -> Mistake? {
  _ = schedule_parser.parse(schedule, Protocol.parse(protocol)) catch mistake { return mistake }
  none
}

test "a reason is refused just when all its words look like names" (words: Reason) {
  reason = words.map(word => word.text).join(" ")
  message = "this reason looks like more names, so remove the colon or reword it"
  is_refused = not words.is_empty() and words.all(word => word.is_like_name)
  expected = if is_refused { Mistake { line: 3, message } } else { none }

  schedule = "write a b é\nannounce ok"
  for (statement, step) in [
    ("write c", "write c"),
    ("need a before b", ""),
    ("checksum b covers a", ""),
    ("announce done after b", "announce done"),
  ] {
    expect first_mistake("{declared}\n{statement}: {reason}", "{schedule}\n{step}") == expected
    if step.is_empty() { continue }
    expect first_mistake("{declared}\n{statement}", "{schedule}\n{step}: {reason}") == expected
  }

  expect first_mistake(declared, "{schedule}\nflush: {reason}") is none
}

test "a reason's words are compared with the writes that are declared ahead of its colon" {
  expect Protocol.parse("write a b: a") fails Mistake { line: 1, .. }
  expect Protocol.parse("write a: b\nwrite b").events.keys() == ["a", "b"]
}

// Unicode's line breaks, and what takes a terminal's cursor back over a comment's `#`.
table Break       | text: Str {
  line_feed       | "\n"
  cr_lf           | "\r\n"
  carriage_return | "\r"
  vertical_tab    | "\u{b}"
  form_feed       | "\u{c}"
  next_line       | "\u{85}"
  line_separator  | "\u{2028}"
  paragraph       | "\u{2029}"
  backspace       | "\u{8}"
  first_column    | "\u{1b}[G"
}

// Tries a break ahead of each line in turn, with and without a comment before it.
fn interrupted(text: Str, ending: Break) -> List<Text> {
  lines = text.lines()
  ["", " # note", "\n#", " # é"].flat_map(comment => List.filled_by(lines.size, at => {
    "{lines[..at].join("\n")}{comment}{ending.text}{lines[at..].join("\n")}"
  }))
}

const statements = "write a b\nneed a before b\nannounce ok after b"

test "whatever looks like a line of a protocol is read as one, or is refused" {
  ending = each(Break.all)
  for text in interrupted(statements, ending) {
    protocol = Protocol.parse(text) catch _ {
      expect ending is not :line_feed | :cr_lf
      continue
    }

    expect protocol.events.keys() == ["a", "b", "ok"]
    expect protocol.links.map(link => (link.earlier, link.later)) == [(0, 1), (1, 2)]
  }
}

test "whatever looks like a line of a schedule is read as one, or is refused" {
  protocol = Protocol.parse(statements)
  ending = each(Break.all)
  for text in interrupted("write a b\nflush\nannounce ok", ending) {
    written = schedule_parser.parse(text, protocol) catch _ {
      expect ending is not :line_feed | :cr_lf
      continue
    }

    expect written.schedule.rounds.map(round => (round.first, round.last))
      == [(0, 0), (0, 0), (1, 1)]
  }
}
