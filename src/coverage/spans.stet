// Numbers a forest of checksums, so that comparing two writes' spans says whether one is below the
// other.
import ../lemmas/covering
import ../protocol { Link }
import ../terms/promises { are_checksums, are_within, covers }
import ../terms/steps { are_in_order }

pub data Span { start: u32, end: u32 }

pub fn Span.contains(self, other: Span) -> Bool { @start <= other.start and other.end <= @end }

pub fn Span.joined(self, other: Span) -> Span {
  Span { start: min(@start, other.start), end: max(@end, other.end) }
}

// Each branch leads from a write to its only parent, and they're in dependency order.
pub spec fn is_forest(has_parent: [Bool], branches: [Link]) -> Bool {
  are_checksums(branches)
    and are_within(branches, has_parent.size)
    and are_in_order(branches)
    and (every j in 0..branches.size {
      every i in 0..j { branches[i].earlier != branches[j].earlier }
    })
    and (every branch in branches { has_parent[branch.earlier] })
    and every event in 0..has_parent.size {
      if has_parent[event] {
        any branch in branches { branch.earlier == event }
      }
    }
}

// Gives each event a span as long as its subtree is large, inside its parent's.
pub fn nested(has_parent: [Bool], branches: [Link]) -> List<Span> {
  proved require is_forest(has_parent, branches)
  claim result.size == has_parent.size
  claim every holder, outer in result {
    every write, inner in result {
      if holder != write and outer.contains(inner) { covers(branches, holder, write) }
    }
  }

  var sizes = List.filled(has_parent.size, u32(1))
  var starts = List.filled(has_parent.size, u32(0))

  // Going up, place each child relative to its parent.
  for at, branch in branches {
    invariant are_packed(starts, sizes, branches[..at])

    starts[branch.earlier] = sizes[branch.later]
    sizes[branch.later] += sizes[branch.earlier]
  }

  spec offsets = starts

  // Put the trees side by side.
  var free: u32 = 0
  for event, size in sizes {
    invariant every i in 0..event {
      if not has_parent[i] { starts[i] + sizes[i] <= free }
    }

    invariant every j in 0..event {
      every i in 0..j {
        if not has_parent[i] and not has_parent[j] { starts[i] + sizes[i] <= starts[j] }
      }
    }

    if has_parent[event] { continue }
    starts[event] = free
    free += size
  }

  spec placed = starts
  for at, branch in reverse branches {
    invariant every i in 0..sizes.size {
      if not has_parent[i] { starts[i] == placed[i] }
    }

    invariant every i in 0..at { starts[branches[i].earlier] == offsets[branches[i].earlier] }
    invariant every i in at..branches.size {
      starts[branches[i].earlier] == offsets[branches[i].earlier] + starts[branches[i].later]
    }

    starts[branch.earlier] += starts[branch.later]
  }

  spans = List.filled_by(sizes.size, event => Span {
    start: starts[event],
    end: starts[event] + sizes[event],
  })

  // This is what the three passes achieve, and the rest follows from it alone.
  prove are_nested(spans, has_parent, branches)
  prove every holder, outer in spans {
    every write, inner in spans {
      if holder != write and outer.contains(inner) { covers(branches, holder, write) }
    }
  } by {
    inside_is_covered(spans, has_parent, branches, holder, write)
  }

  spans
}

// Each child fits in its parent at its offset, after the parent's own place and its older siblings.
spec fn are_packed(offsets: [u32], sizes: [u32], branches: [Link]) -> Bool {
  offsets.size == sizes.size
    and are_within(branches, sizes.size)
    and (every branch in branches {
      offsets[branch.earlier] >= 1
        and offsets[branch.earlier] + sizes[branch.earlier] <= sizes[branch.later]
    })
    and every j in 0..branches.size {
      every i in 0..j {
        if branches[i].later == branches[j].later {
          offsets[branches[i].earlier] + sizes[branches[i].earlier] <= offsets[branches[j].earlier]
        }
      }
    }
}

spec fn Span.is_apart(self, other: Span) -> Bool { @end <= other.start or other.end <= @start }

// Each child is strictly inside its parent, and neither siblings nor roots overlap.
spec fn are_nested(spans: [Span], has_parent: [Bool], branches: [Link]) -> Bool {
  spans.size == has_parent.size
    and are_within(branches, spans.size)
    and (every span in spans { span.start < span.end })
    and (every branch in branches {
      spans[branch.later].start < spans[branch.earlier].start
        and spans[branch.earlier].end <= spans[branch.later].end
    })
    and (every a in branches {
      every b in branches {
        if a.later == b.later and a.earlier != b.earlier {
          spans[a.earlier].is_apart(spans[b.earlier])
        }
      }
    })
    and (every a in 0..spans.size {
      every b in 0..spans.size {
        if a != b and not has_parent[a] and not has_parent[b] { spans[a].is_apart(spans[b]) }
      }
    })
    and every event in 0..spans.size {
      if has_parent[event] {
        any branch in branches { branch.earlier == event }
      }
    }
}

spec fn starts_inside(spans: [Span], outer: Int, inner: Int) -> Bool {
  0 <= outer < spans.size
    and 0 <= inner < spans.size
    and outer != inner
    and spans[outer].start <= spans[inner].start < spans[outer].end
}

// Climbs from the inner write, a parent at a time, until it reaches the outer one.
proof fn inside_is_covered(
  spans: [Span],
  has_parent: [Bool],
  branches: [Link],
  outer: Int,
  inner: Int,
) {
  require are_nested(spans, has_parent, branches),
    are_checksums(branches),
    starts_inside(spans, outer, inner)
  claim covers(branches, outer, inner)
  decreases spans[inner].start

  parent_starts_inside(spans, has_parent, branches, outer, inner)
  branch = branches.first_where(each => each.earlier == inner) else return
  covering.link_covers(branches, branch)
  if branch.later != outer {
    inside_is_covered(spans, has_parent, branches, outer, branch.later)
    covering.covering_is_transitive(branches, outer, branch.later, inner)
  }
}

// If a span starts inside another, it has a parent, which starts no sooner than the other.
proof fn parent_starts_inside(
  spans: [Span],
  has_parent: [Bool],
  branches: [Link],
  outer: Int,
  inner: Int,
) {
  require are_nested(spans, has_parent, branches), starts_inside(spans, outer, inner)
  claim branches.first_where(each => each.earlier == inner) is some(branch)
    and spans[outer].start <= spans[branch.later].start
  decreases spans[outer].start + spans[inner].start

  above_outer = branches.first_where(each => each.earlier == outer)
  above_inner = branches.first_where(each => each.earlier == inner)
  if above_outer is some(branch) and branch.later != inner {
    parent_starts_inside(spans, has_parent, branches, branch.later, inner)
  }

  if above_inner is some(branch) and spans[branch.later].start < spans[outer].start {
    parent_starts_inside(spans, has_parent, branches, branch.later, outer)
    if above_outer is some(other) and other.later != branch.later {
      parent_starts_inside(spans, has_parent, branches, other.later, branch.later)
    }
  }
}
