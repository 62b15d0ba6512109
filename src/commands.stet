// The commands, from parsed input to a finished answer. Their claims are the promises to the user,
// in the terms of terms/promises.stet.
import ./checksums
import ./crashes { Crash }
import ./dependencies { Cycle, Dependencies }
import ./lemmas/answers
import ./lemmas/covering
import ./lemmas/safety
import ./placing
import ./planner
import ./protocol { Link, Protocol }
import ./report
import ./schedule { HandWritten, Schedule }
import ./stretches
import ./terms/promises {
  announcements_wait, are_best, attempts_wait, explains, flushed_in_time, has_every_flush,
  is_circular, is_cycle, is_fewest, is_hopeless, is_needless, is_real_loss, is_required, is_sound,
  never_loses,
}
import ./terms/steps { is_pruned }

// An answer is faulty if it reports a cycle, a losing crash or an order that no flush can help.
pub data Answer { text: Text, is_faulty: Bool = false }

// Each command claims which report it returns, and what's true of the facts that it puts in it.
pub fn plan(protocol: Protocol) -> Answer {
  spec links = protocol.links
  claim terminates
  claim result.is_faulty == is_circular(links)
  claim if is_circular(links) {
    report.cycle returned result.text
  } else {
    report.plan returned result.text
  }

  claim before report.cycle(_, cycle) { is_cycle(cycle.links, links) }
  claim before report.plan(_, found, _) {
    has_every_flush(found.schedule.rounds, links)
      and announcements_wait(found.schedule.rounds, protocol)
  }

  claim before report.plan(_, found, _) {
    is_sound(found.schedule, protocol) and is_fewest(found.schedule.flush_count, protocol)
  }

  claim before report.plan(_, found, _) { explains(found.chain, found.schedule.flush_count, links) }
  claim before report.plan(_, _, dropped) {
    dropped == links.filter(link => is_needless(links, link))
  }

  (dependencies, dropped) = analyze(protocol) catch cycle {
    return Answer { text: report.cycle(protocol, cycle), is_faulty: true }
  }

  found = planner.plan(dependencies)
  proof answers.plan_is_best(found.schedule, dependencies.links, protocol)
  proof safety.flushes_hold_announcements(found.schedule.rounds, protocol)
  Answer { text: report.plan(protocol, found, dropped) }
}

pub fn check(protocol: Protocol, written: HandWritten) -> Answer {
  spec links = protocol.links
  spec rounds = written.schedule.rounds
  proved require written.schedule.places(protocol.events.size), written.orders(protocol.events.size)
  proved require written.counts_flushes()
  claim terminates
  claim result.is_faulty == (is_circular(links) or not never_loses(rounds, links))
  claim if is_circular(links) {
    report.cycle returned result.text
  } else if never_loses(rounds, links) {
    report.safe returned result.text
  } else {
    report.crash returned result.text
  }

  claim before report.cycle(_, cycle) { is_cycle(cycle.links, links) }
  claim before report.crash(_, shown, crash) {
    shown == written and is_real_loss(crash, rounds, protocol)
  }

  claim before report.crash(_, _, crash) { flushed_in_time(crash, written.order, written.flushes) }
  claim before report.safe(_, _) { attempts_wait(written.order, written.flushes, links) }
  claim before report.safe(_, _) {
    has_every_flush(rounds, links) and announcements_wait(rounds, protocol)
  }

  claim before report.safe(used, fewest) {
    used == written.schedule.flush_count and is_fewest(fewest, protocol) and fewest <= used
  }

  (dependencies, _) = analyze(protocol) catch cycle {
    return Answer { text: report.cycle(protocol, cycle), is_faulty: true }
  }

  if find_crash(protocol, dependencies, written.schedule) is some(crash) {
    proof safety.rounds_have_flushes(written, protocol.events.size)
    return Answer { text: report.crash(protocol, written, crash), is_faulty: true }
  }

  proof safety.flushes_hold_announcements(rounds, protocol)
  proof safety.own_flushes_hold_attempts(written, protocol.events.size, links)
  Answer { text: report.safe(written.schedule.flush_count, fewest_flushes(protocol, dependencies)) }
}

pub fn revise(protocol: Protocol, written: HandWritten) -> Answer {
  spec links = protocol.links
  spec positions = written.positions
  proved require written.schedule.places(protocol.events.size), written.orders(protocol.events.size)
  claim terminates
  claim result.is_faulty == (is_circular(links) or is_hopeless(positions, links))
  claim if is_circular(links) {
    report.cycle returned result.text
  } else if is_hopeless(positions, links) {
    report.hopeless returned result.text
  } else {
    report.revision returned result.text
  }

  claim before report.cycle(_, cycle) { is_cycle(cycle.links, links) }
  claim before report.hopeless(_, shown, stretch) {
    shown == written and is_required(stretch, positions, links) and stretch.start >= stretch.end
  }

  claim before report.revision(_, shown, found, _, _) {
    shown == written and are_best(found.flushes, written.flushes, positions, links)
  }

  claim before report.revision(_, _, found, _, _) {
    attempts_wait(written.order, found.flushes, links)
  }

  claim before report.revision(_, _, found, _, _) {
    found.is_explained()
      and every witness in found.witnesses { is_required(witness, positions, links) }
  }

  claim before report.revision(_, _, _, was_safe, fewest) {
    was_safe == never_loses(written.schedule.rounds, links) and is_fewest(fewest, protocol)
  }

  (dependencies, _) = analyze(protocol) catch cycle {
    return Answer { text: report.cycle(protocol, cycle), is_faulty: true }
  }

  needs = stretches.find(dependencies, written.positions)
  proof answers.pruning_keeps_stretches(needs, positions, dependencies.links, links)
  proof safety.safety_needs_stretches(needs, positions, links)
  if stretches.first_hopeless(needs) is some(stretch) {
    return Answer { text: report.hopeless(protocol, written, stretch), is_faulty: true }
  }

  spec required = needs
  found = placing.best(needs, written.flushes, written.order.size)
  proof safety.stretches_give_safety(required, found.flushes, positions, links)
  proof safety.stretches_hold_attempts(
    written, protocol.events.size, required, found.flushes, links,
  )

  was_safe = find_crash(protocol, dependencies, written.schedule) is none
  fewest = fewest_flushes(protocol, dependencies)
  Answer { text: report.revision(protocol, written, found, was_safe, fewest) }
}

fn find_crash(protocol: Protocol, dependencies: Dependencies, schedule: Schedule) -> Crash? {
  spec links = protocol.links
  spec rounds = schedule.rounds
  proved require is_pruned(dependencies.links, links)
  claim (result is none) == never_loses(rounds, links)
  claim if result is some(crash) {
    is_real_loss(crash, rounds, protocol)
  } else {
    has_every_flush(rounds, links)
  }

  if crashes.find(dependencies, protocol.events.values(), schedule) is some(crash) {
    proof answers.crash_is_real(crash, rounds, dependencies.links, protocol)
    return crash
  }

  proof safety.safe_has_every_flush(rounds, dependencies.links, links)
  proof safety.flushes_prevent_loss(rounds, links)
  none
}

// Returns how many flushes a plan has.
fn fewest_flushes(protocol: Protocol, dependencies: Dependencies) -> Int {
  proved require dependencies.event_count == protocol.events.size,
    is_pruned(dependencies.links, protocol.links)
  claim is_fewest(result, protocol)

  best = planner.plan(dependencies).schedule
  proof answers.plan_is_best(best, dependencies.links, protocol)
  best.flush_count
}

// Returns the dependency graph, and the orderings that checksums let it leave out.
fn analyze(protocol: Protocol) -> (Dependencies, List<Link>) {
  spec links = protocol.links
  claim fails == is_circular(links)
  claim if fails Cycle(cycle) { is_cycle(cycle.links, links) }
  claim if succeeds {
    result.0.event_count == protocol.events.size and is_pruned(result.0.links, links)
  }

  claim if succeeds { result.1 == links.filter(link => is_needless(links, link)) }

  proof covering.cycles_are_circular(links)
  pruned = checksums.prune(protocol.events.size, protocol.links)
  dependencies = Dependencies(protocol.events.size, pruned.kept)
  proof covering.pruning_keeps_cycles(dependencies.links, links)
  (dependencies, pruned.dropped)
}
