// Finds when a write can first count, which is once all that its checksum covers has been issued.
// The times are rounds in the search for a crash, and positions in a revision.
import ./lemmas/covering
import ./protocol { EventId, Link }
import ./schedule { Attempts, Time }
import ./terms/promises { are_within, covers, depends_on, is_chain, is_last }
import ./terms/steps { are_in_order, leads_back }

// The time by which each write, and all that its checksum covers, has had its last attempt. If
// that's after the write's own last, its cause is the position of the checksum link that delays it.
pub type Completion { pub readonly times: List<Time>, causes: List<u32> }

// Whether each write that's completed late has a cause among `links` that accounts for it.
spec fn delays_have_causes(
  times: [Time],
  causes: [u32],
  links: [Link],
  issued: [Attempts],
) -> Bool {
  times.size == issued.size and causes.size == issued.size and every write in 0..issued.size {
    times[write] == issued[write].last
      or (times[write] > issued[write].last
        and links.get(causes[write]) is some(cause)
        and cause.kind == :checksum
        and cause.later == write
        and times.get(cause.earlier) == times[write])
  }
}

spec fn follows_checksums(times: [Time], links: [Link]) -> Bool {
  are_within(links, times.size) and every link in links {
    if link.kind == :checksum { times[link.earlier] <= times[link.later] }
  }
}

pub fn Completion.new(links: [Link], issued: [Attempts]) -> Completion {
  proved require are_within(links, issued.size), are_in_order(links)
  claim follows_checksums(result.times, links)
  claim delays_have_causes(result.times, result.causes, links, issued)
  claim every write, time in result.times { is_last(time, write, links, issued) }

  var times = issued.map(attempts => attempts.last)
  var causes = List.filled(issued.size, u32(0))
  for at, link in links {
    if link.kind == :checksum and times[link.earlier] > times[link.later] {
      times[link.later] = times[link.earlier]
      causes[link.later] = u32(at)
    }
  }

  prove every write, time in times { is_last(time, write, links, issued) } by {
    causes_lead_down(times, causes, links, issued, write)
    prove every part in 0..issued.size {
      if covers(links, write, part) { issued[part].last <= time }
    } by {
      covering.covering_rises(times.map(each => Int(each)), links, write, part)
    }
  }

  Completion { times, causes }
}

// Following the causes from a write leads to the one whose time it has.
proof fn causes_lead_down(
  times: [Time],
  causes: [u32],
  links: [Link],
  issued: [Attempts],
  write: Int,
) {
  require are_in_order(links),
    delays_have_causes(times, causes, links, issued),
    0 <= write < issued.size
  claim any part in 0..issued.size {
    depends_on(links, write, part) and issued[part].last == times[write]
  }

  decreases if times[write] == issued[write].last { 0 } else { causes[write] + 1 }

  if times[write] == issued[write].last { return }
  cause = links[causes[write]]
  causes_lead_down(times, causes, links, issued, cause.earlier)
  covering.link_covers(links, cause)
  prove every part in 0..issued.size {
    if covers(links, cause.earlier, part) { covers(links, write, part) }
  } by {
    covering.covering_is_transitive(links, write, cause.earlier, part)
  }
}

// Follows checksums down from a broken ordering to a write that isn't flushed in time for it.
pub fn Completion.unflushed_part(
  self,
  broken: Link,
  links: [Link],
  issued: [Attempts],
) -> (EventId, List<Link>) {
  proved require are_within(links, issued.size), are_in_order(links), links.has(broken)
  proved require delays_have_causes(@times, @causes, links, issued)
  proved require @times[broken.earlier] >= issued[broken.later].first
  claim result.0 < issued.size and issued[result.0].last >= issued[broken.later].first
  claim result.0 != broken.later
  claim is_chain(result.1 + [broken], links) and (result.1 + [broken])[0].earlier == result.0
  claim every link in result.1 { link.kind == :checksum }

  var checksums = List<Link>(), write = broken.earlier
  spec broken_at = links.find(broken) else 0
  spec var at = broken_at
  while issued[write].last < issued[broken.later].first {
    invariant 0 <= at <= broken_at and links[at].earlier == write
    invariant @times[write] >= issued[broken.later].first
    invariant leads_back(checksums, links, broken.earlier, write)

    spec at = Int(@causes[write])
    cause = links[@causes[write]]
    checksums.push(cause)
    write = cause.earlier
  }

  checksums.reverse()
  (write, checksums)
}
