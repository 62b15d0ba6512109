// Both parsers have to read all that a person sees in the text, or else refuse it.
import ./protocol { Protocol }
import ./schedule { HandWritten }

// Names with each one or two visible ASCII characters in the middle.
fn odd_names() -> List<Text> {
  marks = List.filled_by(94, at => "{Char(u8(33 + at))}")
  marks.flat_map(first => (marks + ["", "é"]).map(second => "a{first}{second}1"))
}

test "a protocol keeps each name whole and every write after it, or is refused" {
  for name in odd_names() {
    text = "write z y {name}\nchecksum z covers {name} y\nannounce ok after {name} z"
    protocol = Protocol.parse(text) catch _ {
      expect name.has(',') or name.has(':') or name.has('#')
      continue
    }

    expect protocol.events.keys() == ["z", "y", name, "ok"]
    expect protocol.links.map(link => protocol.name(link.earlier)).join(" ") == "{name} y {name} z"
  }
}

test "no statement takes an undeclared name for the one that it begins with" {
  protocol = Protocol.parse("write z a")
  for name in odd_names() {
    for start in ["need z before", "checksum z covers", "announce ok after"] {
      expect Protocol.parse("write z a\n{start} {name}") fails Mistake { line: 2, .. }
    }

    expect HandWritten.parse("write z {name}", protocol) fails Mistake { line: 1, .. }
  }
}

test "a reason or a comment that's set apart from the names is accepted" {
  ending =
    each(":", ": why", " :\twhy", ": at 0:7", ": # note", " #note", "\t# a:b", " #", " ## a #")
  protocol = Protocol.parse("#note\nwrite a b{ending}{each("", "\n", "\r\n")}")
  expect protocol.events.keys() == ["a", "b"]
}

// Unicode's line breaks, and what takes a terminal's cursor back over a comment's `#`.
table Break       | text: Str {
  line_feed       | "\n"
  cr_lf           | "\r\n"
  carriage_return | "\r"
  vertical_tab    | "\u{b}"
  form_feed       | "\u{c}"
  next_line       | "\u{85}"
  line_separator  | "\u{2028}"
  paragraph       | "\u{2029}"
  backspace       | "\u{8}"
  first_column    | "\u{1b}[G"
}

// Tries a break ahead of each line in turn, with and without a comment before it.
fn interrupted(text: Str, ending: Break) -> List<Text> {
  lines = text.lines()
  ["", " # note", "\n#", " # é"].flat_map(comment => List.filled_by(lines.size, at => {
    "{lines[..at].join("\n")}{comment}{ending.text}{lines[at..].join("\n")}"
  }))
}

const statements = "write a b\nneed a before b\nannounce ok after b"

test "whatever looks like a line of a protocol is read as one, or is refused" {
  ending = each(Break.all)
  for text in interrupted(statements, ending) {
    protocol = Protocol.parse(text) catch _ {
      expect ending is not :line_feed | :cr_lf
      continue
    }

    expect protocol.events.keys() == ["a", "b", "ok"]
    expect protocol.links.map(link => (link.earlier, link.later)) == [(0, 1), (1, 2)]
  }
}

test "whatever looks like a line of a schedule is read as one, or is refused" {
  protocol = Protocol.parse(statements)
  ending = each(Break.all)
  for text in interrupted("write a b\nflush\nannounce ok", ending) {
    written = HandWritten.parse(text, protocol) catch _ {
      expect ending is not :line_feed | :cr_lf
      continue
    }

    expect written.schedule.rounds.map(round => (round.first, round.last))
      == [(0, 0), (0, 0), (1, 1)]
  }
}
