import random
import ./protocol { Link }

const attempt_count = 10

// Each stretch gets the next line, from 1.
fn numbered(ends: [(Position, Position)]) -> List<Stretch> {
  List.filled_by(ends.size, at => {
    link = Link { earlier: 0, later: 1, kind: :ordering, line: u32(at + 1) }
    Stretch { link, start: ends[at].0, end: ends[at].1 }
  })
}

fn placed(ends: [(Position, Position)], own: [Position]) -> List<Position> {
  best(numbered(ends), own, attempt_count).flushes
}

test "a flush goes as late as it can, unless one of the schedule's own will do" {
  expect placed([], [0, 3, 10]) == []
  expect placed([(1, 5)], [0, 1, 6, 10]) == [5]
  expect placed([(1, 5)], [2, 3, 3]) == [3]
}

test "no flush is kept at the price of another flush" {
  expect placed([(0, 2), (1, 3)], [1, 3]) == [2]
}

test "an early flush isn't kept if that loses two later ones" {
  expect placed([(0, 2), (1, 3), (2, 4), (3, 5), (4, 6)], [1, 4, 6]) == [2, 4, 6]
}

test "if keeping one flush would cost another that's kept, the later placing wins" {
  expect placed([(0, 2), (1, 3), (2, 4)], [1, 4]) == [2, 4]
  expect placed([(0, 1), (1, 3), (2, 4), (3, 5)], [2, 5]) == [1, 3, 5]
}

test "of the witnesses that end together, the first that's listed is given" {
  ends: List<(Position, Position)> = [(5, 8), (1, 3), (2, 8), (0, 3), (2, 3), (3, 8), (7, 8)]
  expect best(numbered(ends), [], attempt_count).witnesses.map(witness => witness.link.line)
    == [2, 1]
}

// Tries every set of positions.
fn slow_best(stretches: [Stretch], own: [Position]) -> List<Position> {
  positions = List.filled_by(attempt_count + 1, position => u32(position))
  all = List.filled_by(1 << positions.size, bits => positions.filter(at => (bits >> at) & 1 == 1))
  safe = all.filter(flushes => {
    stretches.all(stretch => flushes.any(flush => stretch.start < flush <= stretch.end))
  })

  safe.max_by(flushes => (-flushes.size, flushes.count(flush => own.has(flush)), flushes[..]))
    else panic("a flush at every position is safe")
}

test "the placing is the best of all, and each witness has its own flush" (seed: u64) {
  var rng = random.new(seed)
  longest = rng.between(1, 5)
  stretches = numbered(List.filled_by(rng.below(12), _ => {
    start = rng.below(attempt_count - 1)
    (u32(start), u32(rng.between(start + 1, min(start + longest, attempt_count - 1))))
  }))

  own = List.filled_by(rng.below(8), _ => u32(rng.between(0, attempt_count))).sorted()
  found = best(stretches, own, attempt_count)
  expect found.flushes == slow_best(stretches, own)
  expect found.witnesses.map(
    witness => found.flushes.filter(at => witness.start < at <= witness.end)
  ) == found.flushes.map(flush => List.filled(1, flush))
}
