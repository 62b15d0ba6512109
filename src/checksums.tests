import random
import ./dependencies { Cycle }
import ./protocol { Protocol }

fn dropped(statements: Str) -> List<Text> {
  protocol = Protocol.parse("write a b c d\n{statements}")
  pruned = prune(protocol.events.size, protocol.links)
  pruned.dropped.map(link => "{protocol.name(link.earlier)} before {protocol.name(link.later)}")
}

test "only an ordering from a covered write to its holder is dropped" {
  expect dropped("checksum c covers a\nneed a b before c\nneed a c before d") == ["a before c"]
  expect dropped("checksum c covers a b\nneed a before b\nneed c before a") == []
}

test "a checksum covers what the writes below it cover" {
  expect dropped("checksum c covers b\nchecksum b covers a\nneed a before c") == ["a before c"]
}

test "a write's own checksum doesn't let it come before itself" {
  expect dropped("checksum a covers a b\nneed a before a") == []
}

test "checksums of each other are a cycle" {
  expect dropped("checksum a covers b\nchecksum b covers a") fails Cycle { .. }
}

// There are enough writes here to need several sweeps.
test "tangled checksums drop what a plain closure says that they cover" {
  size = 300
  var rng = random.new(each(0..5))
  var ids = List.filled_by(size, id => u32(id))
  rng.shuffle(edit ids)

  most_covered = each(1, 2, 4)
  var links = List<Link>(), below = List.filled(size, Set<EventId>())
  for rank in 1..size {
    later = ids[rank]
    for _ in 0..rng.between(0, most_covered) {
      earlier = ids[rng.below(rank)]
      links.push(Link { earlier, later, kind: :checksum, line: 1 })
      below[later] = below[later].union(below[earlier])
      below[later].add(earlier)
    }
  }

  for earlier in ids {
    for later in ids {
      links.push(Link { earlier, later, kind: :ordering, line: 2 })
    }
  }

  var expected = Pruned { kept: [], dropped: [] }
  for link in links {
    is_covered = link.kind == :ordering and below[link.later].has(link.earlier)
    if is_covered { expected.dropped.push(link) } else { expected.kept.push(link) }
  }

  expect prune(size, links) == expected
}
