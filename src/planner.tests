import ./protocol { Protocol }

// Returns each event's round, and the lines of the chain.
fn outline(description: Str) -> (List<Round>, List<u32>) {
  protocol = Protocol.parse(description)
  found = plan(Dependencies(protocol.events.size, protocol.links))
  (found.schedule.rounds.map(round => round.last), found.chain.map(link => link.line))
}

test "with no orderings there are no flushes" {
  expect outline("") == ([], [])
  expect outline("write a b") == ([0, 0], [])
}

test "independent orderings share a flush" {
  expect outline("write a b c d\nneed a before b\nneed c before d") == ([0, 1, 0, 1], [2])
}

test "the longest chain decides, and not the most direct" {
  expect outline("write c b a\nneed a b before c\nneed a before b") == ([2, 1, 0], [3, 2])
}

test "whatever waits for a checksum waits for what it covers" {
  description = "write a b c\nneed a before b\nchecksum c covers b\nannounce ok after c"
  expect outline(description) == ([0, 1, 1, 2], [2, 3, 4])
}
