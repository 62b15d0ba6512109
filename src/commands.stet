// The two commands, from parsed input to a finished answer.
import ./checksums
import ./crashes
import ./dependencies { Cycle, Dependencies }
import ./planner
import ./protocol { Link, Protocol }
import ./report
import ./rules { is_cycle }
import ./schedule { HandWritten }

// An answer is faulty if it reports a cycle or a losing crash.
pub data Answer { text: Text, is_faulty: Bool = false }

pub fn plan(protocol: Protocol) -> Answer {
  (dependencies, dropped) = analyze(protocol) catch cycle {
    return Answer { text: report.cycle(protocol, cycle), is_faulty: true }
  }

  Answer { text: report.plan(protocol, planner.plan(dependencies), dropped) }
}

pub fn check(protocol: Protocol, written: HandWritten) -> Answer {
  (dependencies, _) = analyze(protocol) catch cycle {
    return Answer { text: report.cycle(protocol, cycle), is_faulty: true }
  }

  if crashes.find(dependencies, protocol.events.values(), written.schedule) is some(crash) {
    return Answer { text: report.crash(protocol, written, crash), is_faulty: true }
  }

  fewest = planner.plan(dependencies).schedule.flush_count
  Answer { text: report.safe(written.schedule.flush_count, fewest) }
}

// Returns the dependency graph, and the orderings that checksums let it leave out.
fn analyze(protocol: Protocol) -> (Dependencies, List<Link>) {
  claim if succeeds {
    every link in protocol.links { result.0.links.has(link) or result.1.has(link) }
  }

  claim if succeeds {
    every link in result.0.links { protocol.links.has(link) }
  }

  claim if fails Cycle(cycle) { is_cycle(cycle.links, protocol.links) }

  pruned = checksums.prune(protocol.events.size, protocol.links)
  (Dependencies(protocol.events.size, pruned.kept), pruned.dropped)
}
