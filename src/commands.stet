// The two commands, from parsed input to a finished answer.
import ./checksums
import ./covering { is_circular, is_needless, is_pruned }
import ./crashes
import ./dependencies { Cycle, Dependencies }
import ./outages { has_every_flush }
import ./planner
import ./promises { announcements_wait, explains, is_fewest, is_sound }
import ./protocol { Link, Protocol }
import ./report
import ./rules { is_cycle }
import ./schedule { HandWritten }

// An answer is faulty if it reports a cycle or a losing crash.
pub data Answer { text: Text, is_faulty: Bool = false }

// Each command claims which report it returns, and what's true of the facts that it puts in it.
pub fn plan(protocol: Protocol) -> Answer {
  spec links = protocol.links
  claim result.is_faulty == is_circular(links)
  claim if is_circular(links) {
    report.cycle returned result.text
  } else {
    report.plan returned result.text
  }

  claim before report.cycle(_, cycle) { is_cycle(cycle.links, links) }
  claim before report.plan(_, found, _) {
    has_every_flush(found.schedule.rounds, links)
      and announcements_wait(found.schedule.rounds, protocol)
  }

  claim before report.plan(_, found, _) {
    is_sound(found.schedule, protocol) and is_fewest(found.schedule.flush_count, protocol)
  }

  claim before report.plan(_, found, _) { explains(found.chain, found.schedule.flush_count, links) }
  claim before report.plan(_, _, dropped) {
    dropped == links.filter(link => is_needless(links, link))
  }

  (dependencies, dropped) = analyze(protocol) catch cycle {
    return Answer { text: report.cycle(protocol, cycle), is_faulty: true }
  }

  found = planner.plan(dependencies)
  proof promises.plan_is_best(found.schedule, dependencies.links, protocol)
  proof promises.flushes_hold_announcements(found.schedule.rounds, protocol)
  Answer { text: report.plan(protocol, found, dropped) }
}

pub fn check(protocol: Protocol, written: HandWritten) -> Answer {
  (dependencies, _) = analyze(protocol) catch cycle {
    return Answer { text: report.cycle(protocol, cycle), is_faulty: true }
  }

  if crashes.find(dependencies, protocol.events.values(), written.schedule) is some(crash) {
    return Answer { text: report.crash(protocol, written, crash), is_faulty: true }
  }

  fewest = planner.plan(dependencies).schedule.flush_count
  Answer { text: report.safe(written.schedule.flush_count, fewest) }
}

// Returns the dependency graph, and the orderings that checksums let it leave out.
fn analyze(protocol: Protocol) -> (Dependencies, List<Link>) {
  spec links = protocol.links
  claim fails == is_circular(links)
  claim if fails Cycle(cycle) { is_cycle(cycle.links, links) }
  claim if succeeds {
    result.0.event_count == protocol.events.size and is_pruned(result.0.links, links)
  }

  claim if succeeds { result.1 == links.filter(link => is_needless(links, link)) }

  proof covering.cycles_are_circular(links)
  pruned = checksums.prune(protocol.events.size, protocol.links)
  dependencies = Dependencies(protocol.events.size, pruned.kept)
  proof covering.pruning_keeps_cycles(dependencies.links, links)
  (dependencies, pruned.dropped)
}
