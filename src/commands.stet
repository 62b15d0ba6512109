// The two commands, from parsed input to a finished answer.
import ./checksums
import ./covering { is_circular, is_needless, is_pruned }
import ./crashes
import ./dependencies { Cycle, Dependencies }
import ./planner
import ./protocol { Link, Protocol }
import ./report
import ./rules { is_cycle }
import ./schedule { HandWritten }

// An answer is faulty if it reports a cycle or a losing crash.
pub data Answer { text: Text, is_faulty: Bool = false }

pub fn plan(protocol: Protocol) -> Answer {
  claim result.is_faulty == is_circular(protocol.links)
  claim if result.is_faulty {
    report.cycle returned result.text
  } else {
    report.plan returned result.text
  }

  claim before report.cycle(_, cycle) { is_cycle(cycle.links, protocol.links) }

  (dependencies, dropped) = analyze(protocol) catch cycle {
    return Answer { text: report.cycle(protocol, cycle), is_faulty: true }
  }

  Answer { text: report.plan(protocol, planner.plan(dependencies), dropped) }
}

pub fn check(protocol: Protocol, written: HandWritten) -> Answer {
  (dependencies, _) = analyze(protocol) catch cycle {
    return Answer { text: report.cycle(protocol, cycle), is_faulty: true }
  }

  if crashes.find(dependencies, protocol.events.values(), written.schedule) is some(crash) {
    return Answer { text: report.crash(protocol, written, crash), is_faulty: true }
  }

  fewest = planner.plan(dependencies).schedule.flush_count
  Answer { text: report.safe(written.schedule.flush_count, fewest) }
}

// Returns the dependency graph, and the orderings that checksums let it leave out.
fn analyze(protocol: Protocol) -> (Dependencies, List<Link>) {
  spec links = protocol.links
  claim fails == is_circular(links)
  claim if fails Cycle(cycle) { is_cycle(cycle.links, links) }
  claim if succeeds {
    result.0.event_count == protocol.events.size and is_pruned(result.0.links, links)
  }

  claim if succeeds { result.1 == links.filter(link => is_needless(links, link)) }

  proof covering.cycles_are_circular(links)
  pruned = checksums.prune(protocol.events.size, protocol.links)
  dependencies = Dependencies(protocol.events.size, pruned.kept)
  proof covering.pruning_keeps_cycles(dependencies.links, links)
  (dependencies, pruned.dropped)
}
