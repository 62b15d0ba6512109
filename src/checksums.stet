// Finds the orderings that checksums make unnecessary. Recovery ignores a write unless all that its
// checksum covers is intact, so it needn't wait for those writes, or for what they cover in turn.
//
// That's a question of reachability for each ordering, and a search for each would take quadratic
// time on a log whose checksums are chained. So an index answers in constant time wherever the
// checksums form trees. A short search answers for writes that are near each other, and the
// questions that are still open are answered by sweeps over all the checksums.
import graph { Graph }
import ./covering { covers, depends_on, is_needless }
import ./dependencies { Cycle, Dependencies, is_graph_of }
import ./protocol { EventId, Link }
import ./rules { are_checksums, are_in_order, are_within, is_cycle }
import ./spans { Span }
import ./sweeps { Question, Tally }

// A search's steps are far slower than a sweep's. This keeps the time that's lost on searches that
// give up to a few percent of what the sweeps take.
const sweep_steps_per_search_step = 512

// Both lists keep the description's order.
pub data Pruned { kept: List<Link>, dropped: List<Link> }

// Fails with a Cycle if checksums cover each other.
pub fn prune(event_count: Size, links: [Link]) -> Pruned {
  claim if succeeds {
    result.dropped == links.filter(link => is_needless(links, link))
  }

  claim if succeeds {
    result.kept == links.filter(link => not is_needless(links, link))
  }

  claim if fails Cycle(cycle) { is_cycle(cycle.links, links) }

  checksums = Dependencies(event_count, links.filter(link => link.kind == :checksum))
  proof covering.covering_is_kept(links, checksums.links)
  proof covering.covering_is_kept(checksums.links, links)

  is_covered = find_covered(checksums, links)
  var pruned = Pruned { kept: [], dropped: [] }
  for at, link in links {
    if is_covered[at] { pruned.dropped.push(link) } else { pruned.kept.push(link) }
  }

  pruned
}

// Says of each link whether it's an ordering that these checksums cover.
fn find_covered(checksums: Dependencies, links: [Link]) -> List<Bool> {
  proved require are_checksums(checksums.links)
  claim result.size == links.size
  claim every at, link in links { result[at] == is_needless(checksums.links, link) }

  index = Index(checksums)
  var is_covered = List.filled(links.size, false), open = List<Question>()
  for at, link in links {
    invariant every question in open { asks_about(question, links) }
    invariant every i in 0..at {
      if is_needless(checksums.links, links[i]) {
        is_covered[i] or any question in open { question.link_at == i }
      }
    }

    if link.kind == :checksum { continue }
    proof index_is_right(index, checksums.links, link.later, link.earlier)
    match index.covers(link.later, link.earlier) {
      :yes => is_covered[at] = true
      :no => {}
      :maybe => open.push(Question { holder: link.later, write: link.earlier, link_at: at })
    }
  }

  spec known = is_covered
  answered = answered_yes(checksums, index, open)
  for at, question in answered {
    invariant every i in 0..links.size {
      if is_covered[i] { is_needless(checksums.links, links[i]) }
    }

    invariant every i in 0..links.size {
      if known[i] { is_covered[i] }
    }

    invariant every i in 0..at { is_covered[answered[i].link_at] }

    is_covered[question.link_at] = true
  }

  is_covered
}

spec fn asks_about(question: Question, links: [Link]) -> Bool {
  links.get(question.link_at) is some(link)
    and link.kind == :ordering
    and question.holder == link.later
    and question.write == link.earlier
    and question.holder != question.write
}

// Returns the questions whose holder is their write or covers it.
fn answered_yes(
  checksums: Dependencies,
  index: Index,
  take questions: List<Question>,
) -> List<Question> {
  spec links = checksums.links
  proved require are_checksums(links), index.describes(links)
  claim every question in result { (old questions).has(question) and question.is_yes(links) }
  claim every question in old questions {
    if question.is_yes(links) { result.has(question) }
  }

  if questions.is_empty() { return [] }

  search = Search(checksums, index)
  tally = Tally(checksums.event_count, questions)
  spec asked = questions

  // The questions that stay open are moved to the front.
  var found = List<Question>(), open_count = 0
  for at in 0..questions.size {
    invariant open_count <= at and questions.size == asked.size
    invariant every i in at..asked.size { questions[i] == asked[i] }
    invariant every i in 0..open_count { asked.has(questions[i]) }
    invariant every question in found { asked.has(question) and question.is_yes(links) }
    invariant every i in 0..at {
      if asked[i].is_yes(links) {
        found.has(asked[i]) or any j in 0..open_count { questions[j] == asked[i] }
      }
    }

    question = questions[at]
    steps = tally.share_of_sweep(checksums, question) / sweep_steps_per_search_step
    match search.answer(question, steps) {
      :yes => found.push(question)
      :no => {}
      :maybe => {
        questions[open_count] = question
        open_count += 1
      }
    }
  }

  questions.truncate(open_count)
  sweeps.answered_yes(checksums, questions) + found
}

// Each covered write takes its first holder as its parent, which makes a forest.
type Index {
  subtrees: List<Span>,  // A write's span contains just the spans of the writes below it.
  hulls: List<Span>,  // A write's hull contains the hull of all that it covers, and maybe others.
  outside_forest: Set<(EventId, EventId)>,  // The other holders, each with the write it covers.
  levels: List<u32>,  // No write has a higher level than its holders.
}

spec fn Index.describes(self, links: [Link]) -> Bool {
  are_in_order(links)
    and (every holder, outer in @subtrees {
      every write, inner in @subtrees {
        if holder != write and outer.contains(inner) { covers(links, holder, write) }
      }
    })
    and (every pair in @outside_forest { covers(links, pair.0, pair.1) })
    and hulls_nest(@hulls, links)
    and covering.rises(@levels.map(level => Int(level)), links)
}

spec fn hulls_nest(hulls: [Span], links: [Link]) -> Bool {
  are_within(links, hulls.size)
    and every link in links { hulls[link.later].contains(hulls[link.earlier]) }
}

type Coverage = yes | no | maybe

fn Index.new(checksums: Dependencies) -> Index {
  proved require are_checksums(checksums.links)
  claim result.describes(checksums.links)

  var has_parent = List.filled(checksums.event_count, false)
  var outside_forest = Set<(EventId, EventId)>()
  var branches = List<Link>()
  for at, link in checksums.links {
    invariant every branch in branches { checksums.links[..at].has(branch) }
    invariant every pair in outside_forest { covers(checksums.links, pair.0, pair.1) }

    proof covering.link_covers(checksums.links, link)
    if not has_parent[link.earlier] {
      has_parent[link.earlier] = true
      branches.push(link)
    } else {
      outside_forest.add((link.later, link.earlier))
    }
  }

  subtrees = spans.nested(has_parent, branches)
  proof covering.covering_is_kept(branches, checksums.links)

  var hulls = copy subtrees
  for at, link in checksums.links {
    invariant hulls.size == checksums.event_count and hulls_nest(hulls, checksums.links[..at])

    hulls[link.later] = hulls[link.later].joined(hulls[link.earlier])
  }

  Index { subtrees, hulls, outside_forest, levels: levels(checksums) }
}

// A write's level is the position of the first checksum on it, or the end if there's none.
fn levels(checksums: Dependencies) -> List<u32> {
  spec links = checksums.links
  claim result.size == checksums.event_count
  claim every link in links { result[link.earlier] <= result[link.later] }

  var positions = List.filled(checksums.event_count, u32(checksums.links.size))
  for at, link in reverse checksums.links {
    // Each write has the first of the checksums on it that have been passed so far.
    invariant every i in at..links.size { positions[links[i].earlier] <= i }
    invariant every write, i in positions {
      i == links.size or (i < links.size and links[i].earlier == write)
    }

    positions[link.earlier] = u32(at)
  }

  positions
}

fn Index.covers(self, holder: EventId, write: EventId) -> Coverage {
  if holder == write or not @hulls[holder].contains(@hulls[write]) { return :no }
  if @subtrees[holder].contains(@subtrees[write]) { return :yes }
  if @levels[holder] < @levels[write] { return :no }
  if @outside_forest.has((holder, write)) { :yes } else { :maybe }
}

// An index never gives a wrong yes or no.
proof fn index_is_right(index: Index, links: [Link], holder: EventId, write: EventId) {
  require index.describes(links)
  claim if index.covers(holder, write) returns :yes { covers(links, holder, write) }
  claim if index.covers(holder, write) returns :no { not covers(links, holder, write) }

  covering.nothing_covers_itself(links, write)
  if covers(links, holder, write) {
    covering.covering_rises(index.hulls.map(hull => -Int(hull.start)), links, holder, write)
    covering.covering_rises(index.hulls.map(hull => Int(hull.end)), links, holder, write)
  }
}

// `below` leads from each holder to the writes that its checksum names.
type Search { index: read Index, below: Graph, links: ProofOnly<List<Link>> }
  claim are_checksums(@links) and @index.describes(@links) and is_graph_of(@below, @links)

fn Search.new(checksums: Dependencies, index: Index) -> Search {
  proved require are_checksums(checksums.links), index.describes(checksums.links)
  claim result.links == checksums.links

  below = dependencies.graph_of(checksums.event_count, checksums.links)
  Search { index, below, links: proof_only(checksums.links) }
}

// Looks down from the holder, nearest first, wherever the index doesn't rule the write out. It
// gives up rather than follow more than `steps` checksums.
fn Search.answer(self, question: Question, steps: Int) -> Coverage {
  spec links = @links
  claim if result == :yes { question.is_yes(links) }
  claim if result == :no { not question.is_yes(links) }

  Question { holder, write, .. } = question
  if holder == write { return :yes }
  if steps == 0 { return :maybe }

  var reached: List<EventId> = [holder], done = 0, steps_left = steps
  while reached.get(done) is some(event) {
    invariant if covers(links, holder, write) {
      any i in done..reached.size { covers(links, reached[i], write) }
    }

    decreases max(steps_left, 0) + reached.size - done

    proof covering.covering_takes_a_step(links, event, write)
    named = @below.successors(event)
    for at, covered in named {
      invariant every other in reached {
        if covers(links, other, write) { covers(links, holder, write) }
      }

      invariant if covers(links, holder, write) {
        (any i in done + 1..reached.size { covers(links, reached[i], write) })
          or any i in at..named.size { depends_on(links, named[i], write) }
      }

      if steps_left <= 0 { return :maybe }
      steps_left -= 1
      if covered == write { return :yes }

      proof index_is_right(@index, links, covered, write)
      match @index.covers(covered, write) {
        :yes => return :yes
        :no => {}
        :maybe => reached.push(covered)
      }
    }

    done += 1
  }

  :no
}
