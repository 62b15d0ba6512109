fn orderings(pairs: [(EventId, EventId)]) -> List<Link> {
  List.filled_by(pairs.size, at => {
    Link { earlier: pairs[at].0, later: pairs[at].1, kind: :ordering, line: u32(at + 1) }
  })
}

fn cycle_lines(pairs: [(EventId, EventId)]) -> List<u32> {
  _ = Dependencies(5, orderings(pairs)) catch cycle { return cycle.links.map(link => link.line) }
  []
}

test "links are sorted, whatever order they were stated in" {
  sorted = Dependencies(4, orderings([(1, 0), (3, 2), (2, 1)]))
  expect sorted.links.map(link => link.line) == [2, 3, 1]
}

test "a cycle leaves out the links that only lead into it or out of it" {
  expect cycle_lines([(0, 1), (2, 3), (1, 2), (3, 4), (3, 1)]) == [2, 5, 3]
}

test "a write that needs itself is a cycle" { expect cycle_lines([(0, 1), (1, 1)]) == [2] }

test "neither a diamond nor a repeated link is a cycle" {
  expect cycle_lines([(0, 1), (0, 2), (1, 3), (2, 3), (0, 1)]) == []
}
