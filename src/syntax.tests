// Both parsers have to read all that a person sees in the text, or else refuse it.
import ./protocol { Protocol }
import ./schedule { HandWritten }

// Names with each one or two visible ASCII characters in the middle.
fn odd_names() -> List<Text> {
  marks = List.filled_by(94, at => "{Char(u8(33 + at))}")
  marks.flat_map(first => (marks + ["", "é"]).map(second => "a{first}{second}1"))
}

test "a protocol keeps each name whole and every write after it, or is refused" {
  for name in odd_names() {
    text = "write z y {name}\nchecksum z covers {name} y\nannounce ok after {name} z"
    protocol = Protocol.parse(text) catch _ {
      expect name.has(',') or name.has(':') or name.has('#')
      continue
    }

    expect protocol.events.keys() == ["z", "y", name, "ok"]
    expect protocol.links.map(link => protocol.name(link.earlier)).join(" ") == "{name} y {name} z"
  }
}

test "no statement takes an undeclared name for the one that it begins with" {
  protocol = Protocol.parse("write z a")
  for name in odd_names() {
    for start in ["need z before", "checksum z covers", "announce ok after"] {
      expect Protocol.parse("write z a\n{start} {name}") fails Mistake { line: 2, .. }
    }

    expect HandWritten.parse("write z {name}", protocol) fails Mistake { line: 1, .. }
  }
}

test "a reason or a comment that's set apart from the names is accepted" {
  ending = each(":", ": why", " :\twhy", ": at 0:7", ": # note", " #note", "\t# a:b", " #")
  protocol = Protocol.parse("#note\nwrite a b{ending}{each("", "\n", "\r\n")}")
  expect protocol.events.keys() == ["a", "b"]
}
