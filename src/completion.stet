// Finds when a write can first count, which is once all that its checksum covers has been issued.
import ./covering { covers, depends_on }
import ./protocol { EventId, Link }
import ./rules { are_in_order, are_within, is_chain }
import ./schedule { Attempts, Round }

// The round by which each write, and all that its checksum covers, has had its last attempt. If
// that's after the write's own last, its cause is the position of the checksum link that delays it.
pub type Completion { pub readonly rounds: List<Round>, causes: List<u32> }

// Whether each write that's completed late has a cause among `links` that accounts for it.
spec fn are_explained(rounds: [Round], causes: [u32], links: [Link], issued: [Attempts]) -> Bool {
  rounds.size == issued.size and causes.size == issued.size and every write in 0..issued.size {
    rounds[write] == issued[write].last
      or (rounds[write] > issued[write].last
        and links.get(causes[write]) is some(cause)
        and cause.kind == :checksum
        and cause.later == write
        and rounds.get(cause.earlier) == rounds[write])
  }
}

spec fn follows_checksums(rounds: [Round], links: [Link]) -> Bool {
  are_within(links, rounds.size) and every link in links {
    if link.kind == :checksum { rounds[link.earlier] <= rounds[link.later] }
  }
}

// This is the last attempt of the write itself or of one that it covers, whichever is latest.
pub spec fn is_last(round: Int, write: Int, links: [Link], issued: [Attempts]) -> Bool {
  (any part in 0..issued.size {
    depends_on(links, write, part) and issued[part].last == round
  })
    and every part in 0..issued.size {
      if depends_on(links, write, part) { issued[part].last <= round }
    }
}

pub fn Completion.new(links: [Link], issued: [Attempts]) -> Completion {
  proved require are_within(links, issued.size), are_in_order(links)
  claim follows_checksums(result.rounds, links)
  claim are_explained(result.rounds, result.causes, links, issued)
  claim every write, round in result.rounds { is_last(round, write, links, issued) }

  var rounds = issued.map(attempts => attempts.last)
  var causes = List.filled(issued.size, u32(0))
  for at, link in links {
    if link.kind == :checksum and rounds[link.earlier] > rounds[link.later] {
      rounds[link.later] = rounds[link.earlier]
      causes[link.later] = u32(at)
    }
  }

  prove every write, round in rounds { is_last(round, write, links, issued) } by {
    causes_lead_down(rounds, causes, links, issued, write)
    prove every part in 0..issued.size {
      if covers(links, write, part) { issued[part].last <= round }
    } by {
      covering.covering_rises(rounds.map(each => Int(each)), links, write, part)
    }
  }

  Completion { rounds, causes }
}

// Following the causes from a write leads to the one whose round it has.
proof fn causes_lead_down(
  rounds: [Round],
  causes: [u32],
  links: [Link],
  issued: [Attempts],
  write: Int,
) {
  require are_in_order(links),
    are_explained(rounds, causes, links, issued),
    0 <= write < issued.size
  claim any part in 0..issued.size {
    depends_on(links, write, part) and issued[part].last == rounds[write]
  }

  decreases if rounds[write] == issued[write].last { 0 } else { causes[write] + 1 }

  if rounds[write] == issued[write].last { return }
  cause = links[causes[write]]
  causes_lead_down(rounds, causes, links, issued, cause.earlier)
  covering.link_covers(links, cause)
  prove every part in 0..issued.size {
    if covers(links, cause.earlier, part) { covers(links, write, part) }
  } by {
    covering.covering_is_transitive(links, write, cause.earlier, part)
  }
}

// Follows checksums down from a broken ordering to a write that isn't flushed in time for it.
pub fn Completion.unflushed_part(
  self,
  broken: Link,
  links: [Link],
  issued: [Attempts],
) -> (EventId, List<Link>) {
  proved require are_within(links, issued.size), are_in_order(links), links.has(broken)
  proved require are_explained(@rounds, @causes, links, issued)
  proved require @rounds[broken.earlier] >= issued[broken.later].first
  claim result.0 < issued.size and issued[result.0].last >= issued[broken.later].first
  claim result.0 != broken.later
  claim is_chain(result.1 + [broken], links) and (result.1 + [broken])[0].earlier == result.0
  claim every link in result.1 { link.kind == :checksum }

  var checksums = List<Link>(), write = broken.earlier
  spec broken_at = links.find(broken) else 0
  spec var at = broken_at
  while issued[write].last < issued[broken.later].first {
    invariant 0 <= at <= broken_at and links[at].earlier == write
    invariant @rounds[write] >= issued[broken.later].first
    invariant rules.leads_back(checksums, links, broken.earlier, write)

    spec at = Int(@causes[write])
    cause = links[@causes[write]]
    checksums.push(cause)
    write = cause.earlier
  }

  checksums.reverse()
  (write, checksums)
}
