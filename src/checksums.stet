// Finds the orderings that checksums make unnecessary. Recovery ignores a write unless all that its
// checksum covers is intact, so it needn't wait for those writes, or for what they cover in turn.
import ./coverage/strategy
import ./dependencies { Cycle, Dependencies }
import ./lemmas/covering
import ./protocol { Link }
import ./terms/promises { is_cycle, is_needless }

// Both lists keep the description's order.
pub data Pruned { kept: List<Link>, dropped: List<Link> }

// Fails with a Cycle if checksums cover each other.
pub fn prune(event_count: Size, links: [Link]) -> Pruned {
  claim if succeeds {
    result.dropped == links.filter(link => is_needless(links, link))
  }

  claim if succeeds {
    result.kept == links.filter(link => not is_needless(links, link))
  }

  claim if fails Cycle(cycle) { is_cycle(cycle.links, links) }

  checksums = Dependencies(event_count, links.filter(link => link.kind == :checksum))
  proof covering.covering_is_kept(links, checksums.links)
  proof covering.covering_is_kept(checksums.links, links)

  is_covered = strategy.find_covered(checksums, links)
  var pruned = Pruned { kept: [], dropped: [] }
  for at, link in links {
    if is_covered[at] { pruned.dropped.push(link) } else { pruned.kept.push(link) }
  }

  pruned
}
