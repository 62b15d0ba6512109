import ./syntax { Mistake }

test "each statement becomes events and links" {
  protocol = Protocol.parse("""
    # A comment: it may have a colon.
    write data log commit

    need data log before commit: no stale data  # not part of the reason
    checksum commit covers log commit
    announce done after commit
    """)

  expect protocol.events.keys() == ["data", "log", "commit", "done"]
  expect protocol.events.values() == [:write, :write, :write, :announcement]
  expect protocol.links == [
    Link { earlier: 0, later: 2, kind: :ordering, line: 4 },
    Link { earlier: 1, later: 2, kind: :ordering, line: 4 },
    Link { earlier: 1, later: 2, kind: :checksum, line: 5 },
    Link { earlier: 2, later: 3, kind: :ordering, line: 6 },
  ]
  expect protocol.reason(protocol.links[1]) == "no stale data"
  expect protocol.reason(protocol.links[2]) is none
}

test "a long statement links every write that it names" {
  count = 1000
  names = List.filled_by(count, id => "w{id}").join(" ")
  statement =
    each("need {names} before z", "checksum z covers {names}", "announce ok after {names}")
  protocol = Protocol.parse("write {names} z\n{statement}")
  expect protocol.links.map(link => link.earlier) == List.filled_by(count, id => u32(id))
}

test "tabs, CR LF, a byte order mark and other alphabets are accepted" {
  protocol = Protocol.parse("\u{feff}write\tdonnées log[0]\r\nneed données before log[0]\r\n")
  expect protocol.events.keys() == ["données", "log[0]"] and protocol.links.size == 1
}

table Slip   | statement: Str               | message: Str {
  keyword    | "sync a"                     | "expected write, need, checksum or announce, but found `sync`"
  no_keyword | ": why"                      | "expected a statement before the colon"
  no_names   | "write"                      | "expected `write NAME...`"
  repeated   | "write a"                    | "`a` is declared twice"
  reserved   | "write c before d"           | "`before` can't be a name"
  as_after   | "write after"                | "`after` can't be a name"
  as_covers  | "write covers"               | "`covers` can't be a name"
  as_flush   | "announce flush after a"     | "`flush` can't be a name"
  comma      | "write c, d"                 | "`c,` can't be a name"
  unknown    | "need a before c"            | "`c` hasn't been declared"
  no_earlier | "need before b"              | "expected `need WRITE... before WRITE`"
  two_later  | "need a before a b"          | "expected `need WRITE... before WRITE`"
  wrong_kind | "need ok before b"           | "`ok` is an announcement, not a write"
  as_later   | "need a before ok"           | "`ok` is an announcement, not a write"
  as_holder  | "checksum ok covers a"       | "`ok` is an announcement, not a write"
  as_covered | "checksum a covers ok"       | "`ok` is an announcement, not a write"
  as_awaited | "announce done after ok"     | "`ok` is an announcement, not a write"
  no_covered | "checksum a covers"          | "expected `checksum WRITE covers WRITE...`"
  no_awaited | "announce done"              | "expected `announce NAME after WRITE...`"
  escape     | "need a before b: \u{1b}[2J" | "there's a control character"
  c1_escape  | "write c\u{9b}2J"            | "there's a control character"
}

test "a mistake is reported with its line" {
  slip = each(Slip.all)
  _ = Protocol.parse("write a b\nannounce ok after a\n{slip.statement}") catch mistake {
    expect mistake == Mistake { line: 3, message: slip.message }
    return
  }

  panic("`{slip.statement}` was accepted")
}
