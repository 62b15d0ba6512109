// Finds the orderings that checksums make unnecessary. Recovery ignores a write unless all that its
// checksum covers is intact, so it needn't wait for those writes, or for what they cover in turn.
//
// That's a question of reachability for each ordering, and a search for each would take quadratic
// time on a log whose checksums are chained. So an index answers in constant time wherever the
// checksums form trees, and the questions that it leaves open are answered 64 holders at a time.
import ./covering { covers, is_needless }
import ./dependencies { Cycle, Dependencies }
import ./protocol { EventId, Link }
import ./rules { are_checksums, are_in_order, are_within, is_cycle }
import ./spans { Span }
import ./sweeps { Question }

// Both lists keep the description's order.
pub data Pruned { kept: List<Link>, dropped: List<Link> }

// Fails with a Cycle if checksums cover each other.
pub fn prune(event_count: Size, links: [Link]) -> Pruned {
  claim if succeeds {
    result.dropped == links.filter(link => is_needless(links, link))
  }

  claim if succeeds {
    result.kept == links.filter(link => not is_needless(links, link))
  }

  claim if fails Cycle(cycle) { is_cycle(cycle.links, links) }

  checksums = Dependencies(event_count, links.filter(link => link.kind == :checksum))
  proof covering.covering_is_kept(links, checksums.links)
  proof covering.covering_is_kept(checksums.links, links)

  is_covered = find_covered(checksums, links)
  var pruned = Pruned { kept: [], dropped: [] }
  for at, link in links {
    if is_covered[at] { pruned.dropped.push(link) } else { pruned.kept.push(link) }
  }

  pruned
}

// Says of each link whether it's an ordering that these checksums cover.
fn find_covered(checksums: Dependencies, links: [Link]) -> List<Bool> {
  proved require are_checksums(checksums.links)
  claim result.size == links.size
  claim every at, link in links { result[at] == is_needless(checksums.links, link) }

  index = Index(checksums)
  var is_covered = List.filled(links.size, false), open = List<Question>()
  for at, link in links {
    invariant every question in open { asks_about(question, links) }
    invariant every i in 0..at {
      if is_needless(checksums.links, links[i]) {
        is_covered[i] or any question in open { question.link_at == i }
      }
    }

    if link.kind == :checksum { continue }
    proof index_is_right(index, checksums.links, link.later, link.earlier)
    match index.covers(link.later, link.earlier) {
      :yes => is_covered[at] = true
      :no => {}
      :maybe => open.push(Question { holder: link.later, write: link.earlier, link_at: at })
    }
  }

  spec known = is_covered
  answered = sweeps.answered_yes(checksums, open)
  for at, question in answered {
    invariant every i in 0..links.size {
      if is_covered[i] { is_needless(checksums.links, links[i]) }
    }

    invariant every i in 0..links.size {
      if known[i] { is_covered[i] }
    }

    invariant every i in 0..at { is_covered[answered[i].link_at] }

    is_covered[question.link_at] = true
  }

  is_covered
}

spec fn asks_about(question: Question, links: [Link]) -> Bool {
  links.get(question.link_at) is some(link)
    and link.kind == :ordering
    and question.holder == link.later
    and question.write == link.earlier
    and question.holder != question.write
}

// Each covered write takes its first holder as its parent, which makes a forest.
type Index {
  subtrees: List<Span>,  // A write's span contains just the spans of the writes below it.
  hulls: List<Span>,  // A write's hull contains the hull of all that it covers, and maybe others.
  outside_forest: Set<(EventId, EventId)>,  // The other holders, each with the write it covers.
}

spec fn Index.describes(self, links: [Link]) -> Bool {
  are_in_order(links)
    and (every holder, outer in @subtrees {
      every write, inner in @subtrees {
        if holder != write and outer.contains(inner) { covers(links, holder, write) }
      }
    })
    and (every pair in @outside_forest { covers(links, pair.0, pair.1) })
    and hulls_nest(@hulls, links)
}

spec fn hulls_nest(hulls: [Span], links: [Link]) -> Bool {
  are_within(links, hulls.size)
    and every link in links { hulls[link.later].contains(hulls[link.earlier]) }
}

type Coverage = yes | no | maybe

fn Index.new(checksums: Dependencies) -> Index {
  proved require are_checksums(checksums.links)
  claim result.describes(checksums.links)

  var has_parent = List.filled(checksums.event_count, false)
  var outside_forest = Set<(EventId, EventId)>()
  var branches = List<Link>()
  for at, link in checksums.links {
    invariant every branch in branches { checksums.links[..at].has(branch) }
    invariant every pair in outside_forest { covers(checksums.links, pair.0, pair.1) }

    proof covering.link_covers(checksums.links, link)
    if not has_parent[link.earlier] {
      has_parent[link.earlier] = true
      branches.push(link)
    } else {
      outside_forest.add((link.later, link.earlier))
    }
  }

  subtrees = spans.nested(has_parent, branches)
  proof covering.covering_is_kept(branches, checksums.links)

  var hulls = copy subtrees
  for at, link in checksums.links {
    invariant hulls.size == checksums.event_count and hulls_nest(hulls, checksums.links[..at])

    hulls[link.later] = hulls[link.later].joined(hulls[link.earlier])
  }

  Index { subtrees, hulls, outside_forest }
}

fn Index.covers(self, holder: EventId, write: EventId) -> Coverage {
  if holder == write or not @hulls[holder].contains(@hulls[write]) { return :no }
  if @subtrees[holder].contains(@subtrees[write]) { return :yes }
  if @outside_forest.has((holder, write)) { :yes } else { :maybe }
}

// An index never gives a wrong yes or no.
proof fn index_is_right(index: Index, links: [Link], holder: EventId, write: EventId) {
  require index.describes(links)
  claim if index.covers(holder, write) returns :yes { covers(links, holder, write) }
  claim if index.covers(holder, write) returns :no { not covers(links, holder, write) }

  covering.nothing_covers_itself(links, write)
  if covers(links, holder, write) {
    covering.covering_rises(index.hulls.map(hull => -Int(hull.start)), links, holder, write)
    covering.covering_rises(index.hulls.map(hull => Int(hull.end)), links, holder, write)
  }
}
