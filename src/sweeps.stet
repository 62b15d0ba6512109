// Finds out whether holders cover writes, for any tangle of checksums. It gives each of 64 holders
// a bit, and passes the bits down all the checksums in one sweep.
import ./covering { covers, depends_on }
import ./dependencies { Dependencies }
import ./protocol { EventId, Link }
import ./rules { are_checksums }

// Asks whether `holder` covers `write`, for the ordering at `link_at`.
pub data Question { holder: EventId, write: EventId, link_at: Size }

pub spec fn Question.is_yes(self, links: [Link]) -> Bool { depends_on(links, @holder, @write) }

// Returns the questions whose holder is their write or covers it.
pub fn answered_yes(checksums: Dependencies, take questions: List<Question>) -> List<Question> {
  spec links = checksums.links
  proved require are_checksums(links)
  claim every question in result { (old questions).has(question) and question.is_yes(links) }
  claim every question in old questions {
    if question.is_yes(links) { result.has(question) }
  }

  questions.sort_by_int(question => question.holder)
  by_holder = questions.chunks_by(question => question.holder)
  prove every question in questions {
    any group in by_holder { group.has(question) }
  }

  var covered = List<Question>(), bits = List.filled(checksums.event_count, u64(0))
  for at, group in by_holder {
    invariant every question in covered { questions.has(question) and question.is_yes(links) }
    invariant every i in 0..at {
      every question in by_holder[i] {
        if question.is_yes(links) { covered.has(question) }
      }
    }

    // Between sweeps, the bits are right for the rest of this batch of 64.
    invariant at % 64 == 0 or every i in at..min(at - at % 64 + 64, by_holder.size) {
      marks(bits, i % 64, by_holder[i][0].holder, links)
    }

    bit = at % 64
    if bit == 0 {
      sweep(checksums, by_holder[at..].first_items(64).map(next => next[0].holder), edit bits)
    }

    covered.append(group.filter(question => (bits[question.write] >> bit) & 1 == 1))
  }

  covered
}

// This bit is set for just the writes that the holder depends on.
spec fn marks(bits: [u64], bit: Int, holder: EventId, links: [Link]) -> Bool {
  every write in 0..bits.size {
    has_bit(bits[write], bit) == depends_on(links, holder, write)
  }
}

// Sets each write's bits to say which of the holders depend on it.
fn sweep(checksums: Dependencies, holders: [EventId], edit bits: [u64]) {
  spec links = checksums.links
  proved require are_checksums(links), bits.size == checksums.event_count, holders.size <= 64
  claim every bit, holder in holders { marks(bits, bit, holder, links) }

  bits.fill(0)
  for bit, holder in holders { bits[holder] |= u64(1) << bit }

  for at, link in reverse checksums.links {
    // A holder keeps its bit, no bit is set wrongly, and each link that's done has passed its on.
    invariant every k, holder in holders { holder < bits.size and has_bit(bits[holder], k) }
    invariant every write in 0..bits.size {
      every k, holder in holders {
        if has_bit(bits[write], k) { depends_on(links, holder, write) }
      }
    }

    invariant every i in at..links.size {
      every k in 0..64 {
        if has_bit(bits[links[i].later], k) { has_bit(bits[links[i].earlier], k) }
      }
    }

    proof covering.link_covers(links, link)
    prove every holder in holders {
      if covers(links, holder, link.later) { covers(links, holder, link.earlier) }
    } by {
      covering.covering_is_transitive(links, holder, link.later, link.earlier)
    }

    bits[link.earlier] |= bits[link.later]
  }

  prove every write in 0..bits.size {
    every bit, holder in holders {
      if covers(links, holder, write) { has_bit(bits[write], bit) }
    }
  } by {
    covering.covering_rises(bits.map(word => Int(not has_bit(word, bit))), links, holder, write)
  }
}
