import ./protocol { Protocol }
import ./schedule_parser

fn stretches_of(statements: Str, order: Str) -> List<Stretch> {
  protocol = Protocol.parse("write a b c d\n{statements}")
  written = schedule_parser.parse("write {order}", protocol)
  find(Dependencies(protocol.events.size, protocol.links), written.positions)
}

fn ends(statements: Str, order: Str) -> List<(Position, Position)> {
  stretches_of(statements, order).map(stretch => (stretch.start, stretch.end))
}

test "a stretch runs from the awaited write to the one that waits" {
  expect ends("need a before b", "c a d b") == [(1, 3)]
  expect ends("checksum b covers a", "b a c d") == []
}

test "a stretch starts at the last write that the awaited one covers, directly or not" {
  statements = "checksum c covers b\nchecksum b covers a\nneed c before d"
  expect ends(statements, each("a b c d", "a c b d", "c b a d")) == [(2, 3)]
  expect ends(statements, "c b d a") == [(3, 2)]
}

test "stretches with the same end are in the protocol's order" {
  statements = "need c a before d\nneed a before c\nneed b before d"
  expect ends(statements, "a b c d").filter(pair => pair.1 == 3) == [(2, 3), (0, 3), (1, 3)]
}

test "the hopeless stretch that ends first is the one that's blamed" {
  statements = "need a before b\nneed d a before c"
  expect first_hopeless(stretches_of(statements, "a d b c")) is none
  expect first_hopeless(stretches_of(statements, "c b a d"))
    is some(Stretch { start: 3, end: 0, .. })
}
