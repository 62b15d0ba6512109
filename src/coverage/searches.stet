// Finds out whether a holder covers a write, if the two are only a few checksums apart.
import graph { Graph }
import ../dependencies { Dependencies, is_graph_of }
import ../lemmas/covering
import ../protocol { EventId, Link }
import ../terms/promises { are_checksums, covers, depends_on }
import ./indexes { Coverage, Index, index_is_right }

// `below` leads from each holder to the writes that its checksum names.
pub type Search { index: read Index, below: Graph, pub readonly links: ProofOnly<List<Link>> }
  claim are_checksums(@links) and @index.describes(@links) and is_graph_of(@below, @links)

pub fn Search.new(checksums: Dependencies, index: Index) -> Search {
  proved require are_checksums(checksums.links), index.describes(checksums.links)
  claim result.links == checksums.links

  below = dependencies.graph_of(checksums.event_count, checksums.links)
  Search { index, below, links: proof_only(checksums.links) }
}

// Looks down from the holder, nearest first, wherever the index doesn't rule the write out. It
// gives up rather than follow more than `steps` checksums.
pub fn Search.covers(self, holder: EventId, write: EventId, steps: Int) -> Coverage {
  spec links = @links
  claim if result == :yes { covers(links, holder, write) }
  claim if result == :no { not covers(links, holder, write) }

  proof covering.nothing_covers_itself(links, write)
  if holder == write { return :no }
  if steps == 0 { return :maybe }

  var reached: List<EventId> = [holder], done = 0, steps_left = steps
  while reached.get(done) is some(event) {
    invariant if covers(links, holder, write) {
      any i in done..reached.size { covers(links, reached[i], write) }
    }

    decreases max(steps_left, 0) + reached.size - done

    proof covering.covering_takes_a_step(links, event, write)
    named = @below.successors(event)
    for at, covered in named {
      invariant every other in reached {
        if covers(links, other, write) { covers(links, holder, write) }
      }

      invariant if covers(links, holder, write) {
        (any i in done + 1..reached.size { covers(links, reached[i], write) })
          or any i in at..named.size { depends_on(links, named[i], write) }
      }

      if steps_left <= 0 { return :maybe }
      steps_left -= 1
      if covered == write { return :yes }

      proof index_is_right(@index, links, covered, write)
      match @index.covers(covered, write) {
        :yes => return :yes
        :no => {}
        :maybe => reached.push(covered)
      }
    }

    done += 1
  }

  :no
}
