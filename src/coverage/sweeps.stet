// Finds out whether holders cover writes, for any tangle of checksums. It gives each of a batch of
// holders a bit, and passes the bits down all the checksums in one sweep. Or it gives the bits to
// the writes, and passes them up.
import ../dependencies { Dependencies }
import ../lemmas/covering
import ../protocol { EventId, Link }
import ../terms/promises { are_checksums, covers, depends_on }

// How many holders share a sweep. Each needs one bit of a u64.
pub const batch_size = 64

// Asks whether `holder` covers `write`, for the ordering at `link_at`.
pub data Question { holder: EventId, write: EventId, link_at: Size } where holder != write

pub spec fn Question.is_yes(self, links: [Link]) -> Bool { covers(links, @holder, @write) }

fn Question.flipped(self) -> Question { Question { ..self, holder: @write, write: @holder } }

// Returns the questions whose holder covers their write, with a sweep for each batch of holders.
pub fn swept_down(checksums: Dependencies, take questions: List<Question>) -> List<Question> {
  spec links = checksums.links
  proved require are_checksums(links)
  claim every question in result { (old questions).has(question) and question.is_yes(links) }
  claim every question in old questions {
    if question.is_yes(links) { result.has(question) }
  }

  questions.sort_by_int(question => question.holder)
  by_holder = questions.chunks_by(question => question.holder)
  prove every question in questions {
    any group in by_holder { group.has(question) }
  }

  var covered = List<Question>(), bits = List.filled(checksums.event_count, u64(0))
  for at, group in by_holder {
    // No question is kept wrongly, and none has been missed so far.
    invariant every question in covered { questions.has(question) and question.is_yes(links) }
    invariant every i in 0..at {
      every question in by_holder[i] {
        if question.is_yes(links) { covered.has(question) }
      }
    }

    // Between sweeps, the bits are right for the rest of this batch.
    invariant at % batch_size == 0
      or every i in at..min(at - at % batch_size + batch_size, by_holder.size) {
        marks(bits, i % batch_size, by_holder[i][0].holder, links)
      }

    bit = at % batch_size
    if bit == 0 {
      sweep(
        checksums,
        by_holder[at..].first_items(batch_size).map(next => next[0].holder),
        edit bits,
      )
    }

    covered.append(group.filter(question => (bits[question.write] >> bit) & 1 == 1))
  }

  covered
}

// Returns the same questions, with a sweep for each batch of writes. Sweeping up the checksums is
// sweeping down them once they've been flipped.
pub fn swept_up(checksums: Dependencies, questions: [Question]) -> List<Question> {
  spec links = checksums.links
  proved require are_checksums(links)
  claim every question in result { questions.has(question) and question.is_yes(links) }
  claim every question in questions {
    if question.is_yes(links) { result.has(question) }
  }

  flipped = checksums.flipped()
  prove every question in questions {
    question.flipped().is_yes(flipped.links) == question.is_yes(links)
  } by {
    // Flipping neither loses a covered write nor gains one.
    covering.covering_flips(links, flipped.links, question.holder, question.write)
    covering.covering_flips(flipped.links, links, question.write, question.holder)
  }

  found = swept_down(flipped, questions.map(question => question.flipped()))
  found.map(question => question.flipped())
}

// This bit is set for just the writes that the holder depends on.
spec fn marks(bits: [u64], bit: Int, holder: EventId, links: [Link]) -> Bool {
  every write in 0..bits.size {
    has_bit(bits[write], bit) == depends_on(links, holder, write)
  }
}

// Sets each write's bits to say which of the holders depend on it.
fn sweep(checksums: Dependencies, holders: [EventId], edit bits: [u64]) {
  spec links = checksums.links
  proved require are_checksums(links),
    bits.size == checksums.event_count,
    holders.size <= batch_size
  claim every bit, holder in holders { marks(bits, bit, holder, links) }

  bits.fill(0)
  for bit, holder in holders { bits[holder] |= u64(1) << bit }

  for at, link in reverse checksums.links {
    // A holder keeps its bit, no bit is set wrongly, and each link that's done has passed its on.
    invariant every k, holder in holders { holder < bits.size and has_bit(bits[holder], k) }
    invariant every write in 0..bits.size {
      every k, holder in holders {
        if has_bit(bits[write], k) { depends_on(links, holder, write) }
      }
    }

    invariant every i in at..links.size {
      every k in 0..batch_size {
        if has_bit(bits[links[i].later], k) { has_bit(bits[links[i].earlier], k) }
      }
    }

    proof covering.link_covers(links, link)
    prove every holder in holders {
      if covers(links, holder, link.later) { covers(links, holder, link.earlier) }
    } by {
      covering.covering_is_transitive(links, holder, link.later, link.earlier)
    }

    bits[link.earlier] |= bits[link.later]
  }

  prove every write in 0..bits.size {
    every bit, holder in holders {
      if covers(links, holder, write) { has_bit(bits[write], bit) }
    }
  } by {
    covering.covering_rises(bits.map(word => Int(not has_bit(word, bit))), links, holder, write)
  }
}
