// Finds out whether holders cover writes, for any tangle of checksums. It gives each of 64 holders
// a bit, and passes the bits down all the checksums in one sweep. Where many holders ask about
// the same write, such as a log's header, that write gets the bit instead, and passes it up.
import ../covering { covers, depends_on }
import ../dependencies { Dependencies }
import ../protocol { EventId, Link }
import ../rules { are_checksums }

// Asks whether `holder` covers `write`, for the ordering at `link_at`.
pub data Question { holder: EventId, write: EventId, link_at: Size } where holder != write

pub spec fn Question.is_yes(self, links: [Link]) -> Bool { covers(links, @holder, @write) }

fn Question.flipped(self) -> Question { Question { ..self, holder: @write, write: @holder } }

// How many questions each event has a part in, and so how many its bit would answer.
pub type Tally { as_holder: List<u32>, as_write: List<u32> }

pub fn Tally.new(event_count: Size, questions: [Question]) -> Tally {
  var as_holder = List.filled(event_count, u32(0)), as_write = List.filled(event_count, u32(0))
  for question in questions {
    as_holder[question.holder] += 1
    as_write[question.write] += 1
  }

  Tally { as_holder, as_write }
}

// About how many of a sweep's steps are taken for this question's sake.
pub fn Tally.share_of_sweep(self, checksums: Dependencies, question: Question) -> Int {
  sharing_bit = Int(max(@as_holder[question.holder], @as_write[question.write]))
  (checksums.event_count + checksums.links.size) / (64 * sharing_bit)
}

fn Tally.favors_write(self, question: Question) -> Bool {
  @as_write[question.write] > @as_holder[question.holder]
}

// Whether giving bits to the favored writes would save more than half of the sweeps.
fn Tally.is_worth_flipping(self, questions: [Question]) -> Bool {
  var goes_up = List.filled(@as_write.size, false), goes_down = List.filled(@as_holder.size, false)
  for question in questions {
    if @favors_write(question) {
      goes_up[question.write] = true
    } else {
      goes_down[question.holder] = true
    }
  }

  split = [goes_up, goes_down].sum(events => events.count(goes => goes).ceil_div(64))
  2 * split < @as_holder.count(count => count > 0).ceil_div(64)
}

// Returns the questions whose holder covers their write.
pub fn answered_yes(checksums: Dependencies, take questions: List<Question>) -> List<Question> {
  spec links = checksums.links
  proved require are_checksums(links)
  claim every question in result { (old questions).has(question) and question.is_yes(links) }
  claim every question in old questions {
    if question.is_yes(links) { result.has(question) }
  }

  tally = Tally(checksums.event_count, questions)
  if not tally.is_worth_flipping(questions) { return swept_down(checksums, questions) }

  down = questions.filter(question => not tally.favors_write(question))
  up = questions.filter(question => tally.favors_write(question))
  swept_down(checksums, down) + swept_up(checksums, up)
}

// Sweeping up the checksums is sweeping down them once they've been flipped.
fn swept_up(checksums: Dependencies, questions: [Question]) -> List<Question> {
  spec links = checksums.links
  proved require are_checksums(links)
  claim every question in result { questions.has(question) and question.is_yes(links) }
  claim every question in questions {
    if question.is_yes(links) { result.has(question) }
  }

  flipped = checksums.flipped()
  prove every question in questions {
    question.flipped().is_yes(flipped.links) == question.is_yes(links)
  } by {
    // Flipping neither loses a covered write nor gains one.
    covering.covering_flips(links, flipped.links, question.holder, question.write)
    covering.covering_flips(flipped.links, links, question.write, question.holder)
  }

  found = swept_down(flipped, questions.map(question => question.flipped()))
  found.map(question => question.flipped())
}

fn swept_down(checksums: Dependencies, take questions: List<Question>) -> List<Question> {
  spec links = checksums.links
  proved require are_checksums(links)
  claim every question in result { (old questions).has(question) and question.is_yes(links) }
  claim every question in old questions {
    if question.is_yes(links) { result.has(question) }
  }

  questions.sort_by_int(question => question.holder)
  by_holder = questions.chunks_by(question => question.holder)
  prove every question in questions {
    any group in by_holder { group.has(question) }
  }

  var covered = List<Question>(), bits = List.filled(checksums.event_count, u64(0))
  for at, group in by_holder {
    invariant every question in covered { questions.has(question) and question.is_yes(links) }
    invariant every i in 0..at {
      every question in by_holder[i] {
        if question.is_yes(links) { covered.has(question) }
      }
    }

    // Between sweeps, the bits are right for the rest of this batch of 64.
    invariant at % 64 == 0 or every i in at..min(at - at % 64 + 64, by_holder.size) {
      marks(bits, i % 64, by_holder[i][0].holder, links)
    }

    bit = at % 64
    if bit == 0 {
      sweep(checksums, by_holder[at..].first_items(64).map(next => next[0].holder), edit bits)
    }

    covered.append(group.filter(question => (bits[question.write] >> bit) & 1 == 1))
  }

  covered
}

// This bit is set for just the writes that the holder depends on.
spec fn marks(bits: [u64], bit: Int, holder: EventId, links: [Link]) -> Bool {
  every write in 0..bits.size {
    has_bit(bits[write], bit) == depends_on(links, holder, write)
  }
}

// Sets each write's bits to say which of the holders depend on it.
fn sweep(checksums: Dependencies, holders: [EventId], edit bits: [u64]) {
  spec links = checksums.links
  proved require are_checksums(links), bits.size == checksums.event_count, holders.size <= 64
  claim every bit, holder in holders { marks(bits, bit, holder, links) }

  bits.fill(0)
  for bit, holder in holders { bits[holder] |= u64(1) << bit }

  for at, link in reverse checksums.links {
    // A holder keeps its bit, no bit is set wrongly, and each link that's done has passed its on.
    invariant every k, holder in holders { holder < bits.size and has_bit(bits[holder], k) }
    invariant every write in 0..bits.size {
      every k, holder in holders {
        if has_bit(bits[write], k) { depends_on(links, holder, write) }
      }
    }

    invariant every i in at..links.size {
      every k in 0..64 {
        if has_bit(bits[links[i].later], k) { has_bit(bits[links[i].earlier], k) }
      }
    }

    proof covering.link_covers(links, link)
    prove every holder in holders {
      if covers(links, holder, link.later) { covers(links, holder, link.earlier) }
    } by {
      covering.covering_is_transitive(links, holder, link.later, link.earlier)
    }

    bits[link.earlier] |= bits[link.later]
  }

  prove every write in 0..bits.size {
    every bit, holder in holders {
      if covers(links, holder, write) { has_bit(bits[write], bit) }
    }
  } by {
    covering.covering_rises(bits.map(word => Int(not has_bit(word, bit))), links, holder, write)
  }
}
