// Chooses how to find out whether each ordering's later write covers its earlier one.
//
// That's a question of reachability, and a full search for each would take quadratic time on a log
// whose checksums are chained. So a question goes to the first of these that can answer it:
// 1. The index, which takes constant time, and always knows where the checksums form trees.
// 2. A search, which suits writes that are near each other, and gives up when its budget is spent.
// 3. A sweep, which always knows. It goes over all the checksums, for a batch of questions at once.
//
// Each of them is proved right, so the choices here only affect the speed.
import ../dependencies { Dependencies }
import ../protocol { Link }
import ../terms/promises { are_checksums, is_needless }
import ./indexes { Index, index_is_right }
import ./searches { Search }
import ./sweeps { Question, batch_size, swept_down, swept_up }

// A search's steps are far slower than a sweep's. This keeps the time that's lost on searches that
// give up to a few percent of what the sweeps take.
const sweep_steps_per_search_step = 512

// Says of each link whether it's an ordering that these checksums cover.
pub fn find_covered(checksums: Dependencies, links: [Link]) -> List<Bool> {
  proved require are_checksums(checksums.links)
  claim result.size == links.size
  claim every at, link in links { result[at] == is_needless(checksums.links, link) }

  index = Index(checksums)
  var is_covered = List.filled(links.size, false), open = List<Question>()
  for at, link in links {
    invariant every question in open { asks_about(question, links) }
    invariant every i in 0..at {
      if is_needless(checksums.links, links[i]) {
        is_covered[i] or any question in open { question.link_at == i }
      }
    }

    if link.kind == :checksum { continue }
    proof index_is_right(index, checksums.links, link.later, link.earlier)
    match index.covers(link.later, link.earlier) {
      :yes => is_covered[at] = true
      :no => {}
      :maybe => open.push(Question { holder: link.later, write: link.earlier, link_at: at })
    }
  }

  spec known = is_covered
  covered = search_then_sweep(checksums, index, open)
  for at, question in covered {
    invariant every i in 0..links.size {
      if is_covered[i] { is_needless(checksums.links, links[i]) }
    }

    invariant every i in 0..links.size {
      if known[i] { is_covered[i] }
    }

    invariant every i in 0..at { is_covered[covered[i].link_at] }

    is_covered[question.link_at] = true
  }

  is_covered
}

spec fn asks_about(question: Question, links: [Link]) -> Bool {
  links.get(question.link_at) is some(link)
    and link.kind == :ordering
    and question.holder == link.later
    and question.write == link.earlier
}

// Tries a search for each question that the index left open, and sweeps for those where it gives
// up. Returns the ones whose answer is yes.
fn search_then_sweep(
  checksums: Dependencies,
  index: Index,
  take questions: List<Question>,
) -> List<Question> {
  spec links = checksums.links
  proved require are_checksums(links), index.describes(links)
  claim every question in result { (old questions).has(question) and question.is_yes(links) }
  claim every question in old questions {
    if question.is_yes(links) { result.has(question) }
  }

  if questions.is_empty() { return [] }

  search = Search(checksums, index)
  tally = Tally(checksums.event_count, questions)
  spec asked = questions

  // The questions that stay open are moved to the front.
  var found = List<Question>(), open_count = 0
  for at in 0..questions.size {
    invariant open_count <= at and questions.size == asked.size
    invariant every i in at..asked.size { questions[i] == asked[i] }
    invariant every i in 0..open_count { asked.has(questions[i]) }
    invariant every question in found { asked.has(question) and question.is_yes(links) }
    invariant every i in 0..at {
      if asked[i].is_yes(links) {
        found.has(asked[i]) or any j in 0..open_count { questions[j] == asked[i] }
      }
    }

    question = questions[at]
    steps = search_budget(checksums, tally, question)
    match search.covers(question.holder, question.write, steps) {
      :yes => found.push(question)
      :no => {}
      :maybe => {
        questions[open_count] = question
        open_count += 1
      }
    }
  }

  questions.truncate(open_count)
  sweep_cheapest_way(checksums, questions) + found
}

// Chooses which way to sweep for each question, and returns the ones whose answer is yes.
fn sweep_cheapest_way(checksums: Dependencies, take questions: List<Question>) -> List<Question> {
  spec links = checksums.links
  proved require are_checksums(links)
  claim every question in result { (old questions).has(question) and question.is_yes(links) }
  claim every question in old questions {
    if question.is_yes(links) { result.has(question) }
  }

  tally = Tally(checksums.event_count, questions)
  if not is_worth_flipping(tally, questions) { return swept_down(checksums, questions) }

  down = questions.filter(question => not favors_up(tally, question))
  up = questions.filter(question => favors_up(tally, question))
  swept_down(checksums, down) + swept_up(checksums, up)
}

// ## What the sweeps would cost

// How many questions each event has a part in, and so how many its bit in a sweep would answer.
type Tally { as_holder: List<u32>, as_write: List<u32> }

fn Tally.new(event_count: Size, questions: [Question]) -> Tally {
  var as_holder = List.filled(event_count, u32(0)), as_write = List.filled(event_count, u32(0))
  for question in questions {
    as_holder[question.holder] += 1
    as_write[question.write] += 1
  }

  Tally { as_holder, as_write }
}

// How many checksums a search may follow. That's in proportion to the question's share of a sweep,
// which is all that the search could save.
fn search_budget(checksums: Dependencies, tally: Tally, question: Question) -> Int {
  sharing_bit = Int(max(tally.as_holder[question.holder], tally.as_write[question.write]))
  share_of_sweep = (checksums.event_count + checksums.links.size) / (batch_size * sharing_bit)
  share_of_sweep / sweep_steps_per_search_step
}

// Whether a bit that goes up from the write would answer more than one down from the holder.
fn favors_up(tally: Tally, question: Question) -> Bool {
  tally.as_write[question.write] > tally.as_holder[question.holder]
}

// Whether sweeping up, for the questions that favor it, would save more than half of the sweeps.
//
// It takes a flipped copy of all the checksums, and copies of the questions, so a small saving
// isn't worth the time and memory. Half is only a rough line. The logs that this is meant for, in
// which many writes wait for one header, save nearly all of their sweeps.
fn is_worth_flipping(tally: Tally, questions: [Question]) -> Bool {
  var goes_up = List.filled(tally.as_write.size, false)
  var goes_down = List.filled(tally.as_holder.size, false)
  for question in questions {
    if favors_up(tally, question) {
      goes_up[question.write] = true
    } else {
      goes_down[question.holder] = true
    }
  }

  both_ways = [goes_up, goes_down].sum(events => events.count(goes => goes).ceil_div(batch_size))
  only_down = tally.as_holder.count(count => count > 0).ceil_div(batch_size)
  2 * both_ways < only_down
}
