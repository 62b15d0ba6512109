import random
import ./coverage/indexes { Coverage, Index }
import ./coverage/searches { Search }
import ./dependencies { Cycle }
import ./protocol { EventId, Protocol }

fn dropped(statements: Str) -> List<Text> {
  protocol = Protocol.parse("write a b c d\n{statements}")
  pruned = prune(protocol.events.size, protocol.links)
  pruned.dropped.map(link => "{protocol.name(link.earlier)} before {protocol.name(link.later)}")
}

test "only an ordering from a covered write to its holder is dropped" {
  expect dropped("checksum c covers a\nneed a b before c\nneed a c before d") == ["a before c"]
  expect dropped("checksum c covers a b\nneed a before b\nneed c before a") == []
}

test "a checksum covers what the writes below it cover" {
  expect dropped("checksum c covers b\nchecksum b covers a\nneed a before c") == ["a before c"]
}

test "a write's own checksum doesn't let it come before itself" {
  expect dropped("checksum a covers a b\nneed a before a") == []
}

test "checksums of each other are a cycle" {
  expect dropped("checksum a covers b\nchecksum b covers a") fails Cycle { .. }
}

// `ids` are in dependency order, and `below` has all that each write covers.
type Tangle { ids: List<EventId>, links: List<Link>, below: List<Set<EventId>> }

fn Tangle.random(size: Size, most_covered: Int, seed: Int) -> Tangle {
  var rng = random.new(seed)
  var ids = List.filled_by(size, id => u32(id))
  rng.shuffle(edit ids)

  var links = List<Link>(), below = List.filled(size, Set<EventId>())
  for rank in 1..size {
    later = ids[rank]
    for _ in 0..rng.between(0, most_covered) {
      earlier = ids[rng.below(rank)]
      links.push(Link { earlier, later, kind: :checksum, line: 1 })
      below[later] = below[later].union(below[earlier])
      below[later].add(earlier)
    }
  }

  Tangle { ids, links, below }
}

// Adds an ordering for each pair of ranks that's chosen, and expects the covered ones to be
// dropped.
fn Tangle.expect_pruned(self, is_chosen: fn(Int, Int) -> Bool) {
  var links = copy @links
  for earlier_rank, earlier in @ids {
    for later_rank, later in @ids {
      if is_chosen(earlier_rank, later_rank) {
        links.push(Link { earlier, later, kind: :ordering, line: 2 })
      }
    }
  }

  var expected = Pruned { kept: [], dropped: [] }
  for link in links {
    is_covered = link.kind == :ordering and @below[link.later].has(link.earlier)
    if is_covered { expected.dropped.push(link) } else { expected.kept.push(link) }
  }

  expect prune(@ids.size, links) == expected
}

// There are enough writes here to need several sweeps.
test "tangled checksums drop what a plain closure says that they cover" {
  Tangle.random(300, each(1, 2, 4), each(0..5)).expect_pruned((_, _) => true)
}

test "a tangle is pruned rightly when all wait for a few headers, and a seal waits for all" {
  Tangle.random(1000, each(2, 4), each(0..3))
    .expect_pruned((earlier, later) => earlier < 8 or later == 999)
}

// Sweeps are so cheap at this size that `prune` never searches.
test "a search gives the plain closure's answer, unless it runs out of steps" {
  tangle = Tangle.random(60, each(2, 4), each(0..3))
  checksums = Dependencies(tangle.ids.size, tangle.links)
  index = Index(checksums)
  search = Search(checksums, index)
  for holder in tangle.ids {
    for write in tangle.ids {
      expected: Coverage = if tangle.below[holder].has(write) { :yes } else { :no }

      expect search.covers(holder, write, 1_000_000) == expected
      expect every steps in 0..4 { [expected, :maybe].has(search.covers(holder, write, steps)) }
    }
  }
}
