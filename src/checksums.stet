// Finds the orderings that checksums make unnecessary. Recovery ignores a write unless all that its
// checksum covers is intact, so it needn't wait for those writes, or for what they cover in turn.
//
// That's a question of reachability for each ordering, and a search for each would take quadratic
// time on a log whose checksums are chained. So an index answers in constant time wherever the
// checksums form trees, and the questions that it leaves open are answered 64 holders at a time.
import ./dependencies { Cycle, Dependencies }
import ./protocol { EventId, Link }
import ./rules { are_checksums, is_cycle }
import ./spans { Span }
import ./sweeps { Question }

// Both lists keep the description's order.
pub data Pruned { kept: List<Link>, dropped: List<Link> }

// No link is lost or made up, and no checksum is dropped.
pub spec fn Pruned.accounts_for(self, links: [Link]) -> Bool {
  (every link in links { @kept.has(link) or @dropped.has(link) })
    and (every link in @kept { links.has(link) })
    and every link in @dropped { links.has(link) and link.kind == :ordering }
}

// Fails with a Cycle if checksums cover each other.
pub fn prune(event_count: Size, links: [Link]) -> Pruned {
  claim if succeeds { result.accounts_for(links) }
  claim if fails Cycle(cycle) { is_cycle(cycle.links, links) }

  checksums = Dependencies(event_count, links.filter(link => link.kind == :checksum))
  index = Index(checksums)
  var is_covered = List.filled(links.size, false), open = List<Question>()
  for at, link in links {
    if link.kind == :checksum { continue }
    match index.covers(link.later, link.earlier) {
      :yes => is_covered[at] = true
      :no => {}
      :maybe => open.push(Question { holder: link.later, write: link.earlier, link_at: at })
    }
  }

  for question in sweeps.answered_yes(checksums, open) { is_covered[question.link_at] = true }

  var pruned = Pruned { kept: [], dropped: [] }
  for at, link in links {
    invariant pruned.accounts_for(links[..at])

    if link.kind == :ordering and is_covered[at] {
      pruned.dropped.push(link)
    } else {
      pruned.kept.push(link)
    }
  }

  pruned
}

// Each covered write takes its first holder as its parent, which makes a forest.
type Index {
  subtrees: List<Span>,  // A write's span contains just the spans of the writes below it.
  hulls: List<Span>,  // A write's hull contains the hull of all that it covers, and maybe others.
  outside_forest: Set<(EventId, EventId)>,  // The other holders, each with the write it covers.
}

type Coverage = yes | no | maybe

fn Index.new(checksums: Dependencies) -> Index {
  proved require are_checksums(checksums.links)

  var has_parent = List.filled(checksums.event_count, false)
  var outside_forest = Set<(EventId, EventId)>()
  var branches = List<Link>()
  for at, link in checksums.links {
    invariant spans.is_forest(has_parent, branches)
    invariant every branch in branches { checksums.links[..at].has(branch) }

    if not has_parent[link.earlier] {
      has_parent[link.earlier] = true
      branches.push(link)
    } else {
      outside_forest.add((link.later, link.earlier))
    }
  }

  subtrees = spans.nested(has_parent, branches)
  var hulls = copy subtrees
  for link in checksums.links {
    hulls[link.later] = hulls[link.later].joined(hulls[link.earlier])
  }

  Index { subtrees, hulls, outside_forest }
}

fn Index.covers(self, holder: EventId, write: EventId) -> Coverage {
  if holder == write or not @hulls[holder].contains(@hulls[write]) { return :no }
  if @subtrees[holder].contains(@subtrees[write]) { return :yes }
  if @outside_forest.has((holder, write)) { :yes } else { :maybe }
}
