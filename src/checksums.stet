// Finds the orderings that checksums make unnecessary. Recovery ignores a write unless all that its
// checksum covers is intact, so it needn't wait for those writes, or for what they cover in turn.
//
// That's a question of reachability for each ordering, and a search for each would take quadratic
// time on a log whose checksums are chained. So an index answers in constant time wherever the
// checksums form trees, and the questions that it leaves open are answered 64 holders at a time.
import ./dependencies { Cycle, Dependencies }
import ./protocol { EventId, Link }
import ./rules { is_cycle }
import ./sweeps { Question }

// Both lists keep the description's order.
pub data Pruned { kept: List<Link>, dropped: List<Link> }

// No link is lost or made up, and no checksum is dropped.
pub spec fn Pruned.accounts_for(self, links: [Link]) -> Bool {
  (every link in links { @kept.has(link) or @dropped.has(link) })
    and (every link in @kept { links.has(link) })
    and every link in @dropped { links.has(link) and link.kind == :ordering }
}

// Fails with a Cycle if checksums cover each other.
pub fn prune(event_count: Size, links: [Link]) -> Pruned {
  claim if succeeds { result.accounts_for(links) }
  claim if fails Cycle(cycle) { is_cycle(cycle.links, links) }

  checksums = Dependencies(event_count, links.filter(link => link.kind == :checksum))
  index = Index(checksums)
  var is_covered = List.filled(links.size, false), open = List<Question>()
  for at, link in links {
    if link.kind == :checksum { continue }
    match index.covers(link.later, link.earlier) {
      :yes => is_covered[at] = true
      :no => {}
      :maybe => open.push(Question { holder: link.later, write: link.earlier, link_at: at })
    }
  }

  for question in sweeps.answered_yes(checksums, open) { is_covered[question.link_at] = true }

  var pruned = Pruned { kept: [], dropped: [] }
  for at, link in links {
    invariant pruned.accounts_for(links[..at])

    if link.kind == :ordering and is_covered[at] {
      pruned.dropped.push(link)
    } else {
      pruned.kept.push(link)
    }
  }

  pruned
}

type Span { start: u32, end: u32 }

fn Span.contains(self, other: Span) -> Bool { @start <= other.start and other.end <= @end }

fn Span.joined(self, other: Span) -> Span {
  Span { start: min(@start, other.start), end: max(@end, other.end) }
}

// Each covered write takes its first holder as its parent, which makes a forest.
type Index {
  subtrees: List<Span>,  // A write's span contains just the spans of the writes below it.
  hulls: List<Span>,  // A write's hull contains the hull of all that it covers, and maybe others.
  outside_forest: Set<(EventId, EventId)>,  // The other holders, each with the write it covers.
}

type Coverage = yes | no | maybe

fn Index.new(checksums: Dependencies) -> Index {
  var has_parent = List.filled(checksums.event_count, false)
  var outside_forest = Set<(EventId, EventId)>()
  var branches = List<Link>()
  for link in checksums.links {
    if not has_parent[link.earlier] {
      has_parent[link.earlier] = true
      branches.push(link)
    } else {
      outside_forest.add((link.later, link.earlier))
    }
  }

  subtrees = nested_spans(has_parent, branches)
  var hulls = copy subtrees
  for link in checksums.links {
    hulls[link.later] = hulls[link.later].joined(hulls[link.earlier])
  }

  Index { subtrees, hulls, outside_forest }
}

fn Index.covers(self, holder: EventId, write: EventId) -> Coverage {
  if holder == write or not @hulls[holder].contains(@hulls[write]) { return :no }
  if @subtrees[holder].contains(@subtrees[write]) { return :yes }
  if @outside_forest.has((holder, write)) { :yes } else { :maybe }
}

// Gives each event a span as long as its subtree is large, inside its parent's. The branches have
// to be in dependency order.
fn nested_spans(has_parent: [Bool], branches: [Link]) -> List<Span> {
  var sizes = List.filled(has_parent.size, u32(1))
  var starts = List.filled(has_parent.size, u32(0))

  // Going up, place each child relative to its parent.
  for branch in branches {
    starts[branch.earlier] = sizes[branch.later]
    sizes[branch.later] += sizes[branch.earlier]
  }

  // Put the trees side by side.
  var free: u32 = 0
  for event, size in sizes {
    if has_parent[event] { continue }
    starts[event] = free
    free += size
  }

  for branch in reverse branches { starts[branch.earlier] += starts[branch.later] }
  List.filled_by(sizes.size, event => Span {
    start: starts[event],
    end: starts[event] + sizes[event],
  })
}
