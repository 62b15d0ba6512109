// Says in constant time whether a holder covers a write. It always knows where the checksums form
// trees, and elsewhere it may not.
import ../dependencies { Dependencies }
import ../lemmas/covering
import ../protocol { EventId, Link }
import ../terms/promises { are_checksums, are_within, covers }
import ../terms/steps { are_in_order, rises }
import ./spans { Span }

// Whether a holder covers a write, directly or through other checksums. No write covers itself.
pub type Coverage = yes | no | maybe

// Each covered write takes its first holder as its parent, which makes a forest.
pub type Index {
  subtrees: List<Span>,  // A write's span contains just the spans of the writes below it.
  hulls: List<Span>,  // A write's hull contains the hull of all that it covers, and maybe others.
  outside_forest: Set<(EventId, EventId)>,  // The other holders, each with the write it covers.
  levels: List<u32>,  // No write has a higher level than its holders.
}

pub spec fn Index.describes(self, links: [Link]) -> Bool {
  are_in_order(links)
    and (every holder, outer in @subtrees {
      every write, inner in @subtrees {
        if holder != write and outer.contains(inner) { covers(links, holder, write) }
      }
    })
    and (every pair in @outside_forest { covers(links, pair.0, pair.1) })
    and hulls_nest(@hulls, links)
    and rises(@levels.map(level => Int(level)), links)
}

spec fn hulls_nest(hulls: [Span], links: [Link]) -> Bool {
  are_within(links, hulls.size)
    and every link in links { hulls[link.later].contains(hulls[link.earlier]) }
}

pub fn Index.new(checksums: Dependencies) -> Index {
  proved require are_checksums(checksums.links)
  claim result.describes(checksums.links)

  var has_parent = List.filled(checksums.event_count, false)
  var outside_forest = Set<(EventId, EventId)>()
  var branches = List<Link>()
  for at, link in checksums.links {
    invariant every branch in branches { checksums.links[..at].has(branch) }
    invariant every pair in outside_forest { covers(checksums.links, pair.0, pair.1) }

    proof covering.link_covers(checksums.links, link)
    if not has_parent[link.earlier] {
      has_parent[link.earlier] = true
      branches.push(link)
    } else {
      outside_forest.add((link.later, link.earlier))
    }
  }

  subtrees = spans.nested(has_parent, branches)
  proof covering.covering_is_kept(branches, checksums.links)

  var hulls = copy subtrees
  for at, link in checksums.links {
    invariant hulls.size == checksums.event_count and hulls_nest(hulls, checksums.links[..at])

    hulls[link.later] = hulls[link.later].joined(hulls[link.earlier])
  }

  Index { subtrees, hulls, outside_forest, levels: levels(checksums) }
}

// A write's level is the position of the first checksum on it, or the end if there's none.
//
// Any number that never falls from a write to its holder would be right. This one doesn't, since in
// dependency order the checksums that a write holds come before those on it. And unlike a depth, it
// differs for every covered write. So it rules out more pairs, and stops a search as soon as that
// has passed the write that it's looking for.
fn levels(checksums: Dependencies) -> List<u32> {
  spec links = checksums.links
  claim result.size == checksums.event_count
  claim every link in links { result[link.earlier] <= result[link.later] }

  var positions = List.filled(checksums.event_count, u32(checksums.links.size))
  for at, link in reverse checksums.links {
    // Each write has the first of the checksums on it that have been passed so far.
    invariant every i in at..links.size { positions[links[i].earlier] <= i }
    invariant every write, i in positions {
      i == links.size or (i < links.size and links[i].earlier == write)
    }

    positions[link.earlier] = u32(at)
  }

  positions
}

pub fn Index.covers(self, holder: EventId, write: EventId) -> Coverage {
  if holder == write or not @hulls[holder].contains(@hulls[write]) { return :no }
  if @subtrees[holder].contains(@subtrees[write]) { return :yes }
  if @levels[holder] < @levels[write] { return :no }
  if @outside_forest.has((holder, write)) { :yes } else { :maybe }
}

// An index never gives a wrong yes or no.
pub proof fn index_is_right(index: Index, links: [Link], holder: EventId, write: EventId) {
  require index.describes(links)
  claim if index.covers(holder, write) returns :yes { covers(links, holder, write) }
  claim if index.covers(holder, write) returns :no { not covers(links, holder, write) }

  covering.nothing_covers_itself(links, write)
  if covers(links, holder, write) {
    covering.covering_rises(index.hulls.map(hull => -Int(hull.start)), links, holder, write)
    covering.covering_rises(index.hulls.map(hull => Int(hull.end)), links, holder, write)
  }
}
