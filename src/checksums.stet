// Finds the orderings that checksums make unnecessary. Recovery ignores a write unless all that its
// checksum covers is intact, so it needn't wait for those writes, or for what they cover in turn.
//
// That's a question of reachability for each ordering, and a search for each would take quadratic
// time on a log whose checksums are chained. So an index answers in constant time wherever the
// checksums form trees. A short search answers for writes that are near each other, and the
// questions that are still open are answered by sweeps over all the checksums.
import ./coverage/indexes { Index, index_is_right }
import ./coverage/searches { Search }
import ./covering { is_needless }
import ./dependencies { Cycle, Dependencies }
import ./protocol { Link }
import ./rules { are_checksums, is_cycle }
import ./coverage/sweeps { Question, Tally }

// A search's steps are far slower than a sweep's. This keeps the time that's lost on searches that
// give up to a few percent of what the sweeps take.
const sweep_steps_per_search_step = 512

// Both lists keep the description's order.
pub data Pruned { kept: List<Link>, dropped: List<Link> }

// Fails with a Cycle if checksums cover each other.
pub fn prune(event_count: Size, links: [Link]) -> Pruned {
  claim if succeeds {
    result.dropped == links.filter(link => is_needless(links, link))
  }

  claim if succeeds {
    result.kept == links.filter(link => not is_needless(links, link))
  }

  claim if fails Cycle(cycle) { is_cycle(cycle.links, links) }

  checksums = Dependencies(event_count, links.filter(link => link.kind == :checksum))
  proof covering.covering_is_kept(links, checksums.links)
  proof covering.covering_is_kept(checksums.links, links)

  is_covered = find_covered(checksums, links)
  var pruned = Pruned { kept: [], dropped: [] }
  for at, link in links {
    if is_covered[at] { pruned.dropped.push(link) } else { pruned.kept.push(link) }
  }

  pruned
}

// Says of each link whether it's an ordering that these checksums cover.
fn find_covered(checksums: Dependencies, links: [Link]) -> List<Bool> {
  proved require are_checksums(checksums.links)
  claim result.size == links.size
  claim every at, link in links { result[at] == is_needless(checksums.links, link) }

  index = Index(checksums)
  var is_covered = List.filled(links.size, false), open = List<Question>()
  for at, link in links {
    invariant every question in open { asks_about(question, links) }
    invariant every i in 0..at {
      if is_needless(checksums.links, links[i]) {
        is_covered[i] or any question in open { question.link_at == i }
      }
    }

    if link.kind == :checksum { continue }
    proof index_is_right(index, checksums.links, link.later, link.earlier)
    match index.covers(link.later, link.earlier) {
      :yes => is_covered[at] = true
      :no => {}
      :maybe => open.push(Question { holder: link.later, write: link.earlier, link_at: at })
    }
  }

  spec known = is_covered
  answered = answered_yes(checksums, index, open)
  for at, question in answered {
    invariant every i in 0..links.size {
      if is_covered[i] { is_needless(checksums.links, links[i]) }
    }

    invariant every i in 0..links.size {
      if known[i] { is_covered[i] }
    }

    invariant every i in 0..at { is_covered[answered[i].link_at] }

    is_covered[question.link_at] = true
  }

  is_covered
}

spec fn asks_about(question: Question, links: [Link]) -> Bool {
  links.get(question.link_at) is some(link)
    and link.kind == :ordering
    and question.holder == link.later
    and question.write == link.earlier
}

// Returns the questions whose holder covers their write.
fn answered_yes(
  checksums: Dependencies,
  index: Index,
  take questions: List<Question>,
) -> List<Question> {
  spec links = checksums.links
  proved require are_checksums(links), index.describes(links)
  claim every question in result { (old questions).has(question) and question.is_yes(links) }
  claim every question in old questions {
    if question.is_yes(links) { result.has(question) }
  }

  if questions.is_empty() { return [] }

  search = Search(checksums, index)
  tally = Tally(checksums.event_count, questions)
  spec asked = questions

  // The questions that stay open are moved to the front.
  var found = List<Question>(), open_count = 0
  for at in 0..questions.size {
    invariant open_count <= at and questions.size == asked.size
    invariant every i in at..asked.size { questions[i] == asked[i] }
    invariant every i in 0..open_count { asked.has(questions[i]) }
    invariant every question in found { asked.has(question) and question.is_yes(links) }
    invariant every i in 0..at {
      if asked[i].is_yes(links) {
        found.has(asked[i]) or any j in 0..open_count { questions[j] == asked[i] }
      }
    }

    question = questions[at]
    steps = tally.share_of_sweep(checksums, question) / sweep_steps_per_search_step
    match search.covers(question.holder, question.write, steps) {
      :yes => found.push(question)
      :no => {}
      :maybe => {
        questions[open_count] = question
        open_count += 1
      }
    }
  }

  questions.truncate(open_count)
  sweeps.answered_yes(checksums, questions) + found
}
