// Finds the part of a hand-written order in which each requirement needs a flush.
import ./completion { Completion }
import ./dependencies { Dependencies }
import ./protocol { Link }
import ./schedule { Attempts, Position }
import ./terms/promises { is_last }

// A stretch starts at the last attempt of the link's earlier write or of any that it covers, and
// ends at the first attempt of the link's later event. It needs a flush at a position above
// `start`, and up to `end`.
pub data Stretch { link: Link, start: Position, end: Position }

pub spec fn Stretch.holds(self, flush: Int) -> Bool { @start < flush <= @end }

// This is the stretch of one of these links' orderings.
pub spec fn Stretch.is_of(self, links: [Link], positions: [Attempts]) -> Bool {
  links.has(@link)
    and @link.kind == :ordering
    and is_last(@start, @link.earlier, links, positions)
    and positions.get(@link.later)?.first == @end
}

// Each stretch has one of these flushes in it.
pub spec fn are_served(stretches: [Stretch], flushes: [Position]) -> Bool {
  every stretch in stretches {
    any flush in flushes { stretch.holds(flush) }
  }
}

// Returns a stretch for each ordering. Those with the same end are in the protocol's order, which
// is how ties are settled.
pub fn find(dependencies: Dependencies, positions: [Attempts]) -> List<Stretch> {
  require positions.size == dependencies.event_count
  claim every stretch in result { stretch.is_of(dependencies.links, positions) }
  claim every link in dependencies.links {
    if link.kind == :ordering {
      any stretch in result { stretch.link == link }
    }
  }

  starts = Completion(dependencies.links, positions).times
  var stretches = List<Stretch>()
  for link in dependencies.links {
    if link.kind == :checksum { continue }
    stretches.push(Stretch { link, start: starts[link.earlier], end: positions[link.later].first })
  }

  stretches
}

// Of the stretches that have no room for a flush, returns the one that ends first.
pub fn first_hopeless(stretches: [Stretch]) -> Stretch? {
  claim if result is some(found) { stretches.has(found) and found.start >= found.end }
  claim if result is none {
    every stretch in stretches { stretch.start < stretch.end }
  }

  stretches.filter(stretch => stretch.start >= stretch.end).min_by(stretch => stretch.end)
}
