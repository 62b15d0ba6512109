// Puts the answers into words.
import ./changes { Change }
import ./crashes { Crash }
import ./dependencies { Cycle }
import ./disk { Fate }
import ./placing { Placing }
import ./planner { Plan }
import ./protocol { EventId, EventKind, Link, Protocol }
import ./repeats
import ./schedule { HandWritten, Schedule }
import ./stretches { Stretch }

// The explanations are comments, so that the whole report can be read back as a schedule.
pub fn plan(protocol: Protocol, found: Plan, dropped: [Link]) -> Text {
  var out = "# {flush_count_text(found.schedule.flush_count)}, the fewest possible.\n"
  out.add(planned_schedule(protocol, found.schedule))

  if not found.chain.is_empty() {
    out.add("\n# Why each flush remains. These form one chain, so no two can share a flush:\n")
  }

  for link in found.chain {
    label = match link.kind {
      :ordering => "flush {found.schedule.rounds[link.later].first}:"
      :checksum => "     and"
    }

    out.add("#   {label} {describe(protocol, link)}\n")
  }

  if not dropped.is_empty() {
    out.add("\n# Dropped, because the later write's checksum covers the earlier one:\n")
  }

  // A statement's orderings share a line, which names each write once.
  var listed_for_line = List.filled(protocol.events.size, u32(0))
  for group in dropped.chunks_by(link => (link.line, link.later)) {
    out.add("#  ")
    for link in group {
      if listed_for_line[link.earlier] != link.line { out.add(" {protocol.name(link.earlier)}") }
      listed_for_line[link.earlier] = link.line
    }

    out.add(" before {protocol.name(group[0].later)} (line {group[0].line})\n")
  }

  out
}

// The schedule mustn't repeat a write.
fn planned_schedule(protocol: Protocol, schedule: Schedule) -> Text {
  var out = ""
  for round, events in schedule.groups() {
    if round > 0 { out.add("flush  # {round}\n") }

    // Announcements go first, so that nobody waits for writes that they don't need.
    var writes = ""
    for event in events {
      match protocol.kind(event) {
        :announcement => out.add("announce {protocol.name(event)}\n")
        :write => writes.add(" {protocol.name(event)}")
      }
    }

    if not writes.is_empty() { out.add("write{writes}\n") }
  }

  out
}

pub fn cycle(protocol: Protocol, found: Cycle) -> Text {
  var out = "No schedule is possible, because these requirements form a cycle:\n"
  for link in found.links { out.add("  {describe(protocol, link)}\n") }
  out
}

pub fn safe(used: Int, fewest: Int) -> Text {
  verdict = if used == fewest {
    "the fewest possible"
  } else {
    "where {fewest.with_commas()} would do"
  }

  "Safe: no crash can break a requirement. It has {flush_count_text(used)}, {verdict}.\n"
}

pub fn crash(protocol: Protocol, written: HandWritten, found: Crash) -> Text {
  var out = "Unsafe. The protocol says:\n  {describe(protocol, found.broken)}\n"
  for link in reverse found.checksums { out.add("  {describe(protocol, link)}\n") }

  rounds = written.schedule.rounds
  round = rounds[found.broken.later].first
  out.add("\nSuppose the power fails just after line {written.last_line(round)} of the schedule:\n")
  for fate in Fate.all {
    out.add(row(protocol, fate.label, :write, event => found.fates[event] == fate))
  }

  out.add(row(protocol, "announced", :announcement, event => rounds[event].first <= round))

  later = protocol.name(found.broken.later)
  missing = protocol.name(found.missing)
  out.add(match protocol.kind(found.broken.later) {
    :write => "\nThen {later} is on the disk, but {missing} isn't.\n"
    :announcement => "\nThen {later} has been announced, but {missing} isn't on the disk.\n"
  })

  out
}

// Lists the events of one kind that belong under a label, or returns nothing if none do.
fn row(protocol: Protocol, label: Str, kind: EventKind, belongs: fn(EventId) -> Bool) -> Text {
  var names = ""
  for event in 0..u32(protocol.events.size) {
    if protocol.kind(event) == kind and belongs(event) { names.add(" {protocol.name(event)}") }
  }

  if names.is_empty() { "" } else { "  {label}:{names}\n" }
}

// Like a plan, this can be read back as a schedule. `fewest` is for the best order.
pub fn revision(
  protocol: Protocol,
  written: HandWritten,
  found: Placing,
  was_safe: Bool,
  fewest: Int,
) -> Text {
  count = found.flushes.size
  flush_changes = changes.between(written, found.flushes)
  kept = flush_changes.count(change => change.kind is :kept(_))
  added = flush_changes.count(change => change.kind is :added)
  removed = flush_changes.count(change => change.kind is :removed(_))

  var out = "# As written, the schedule is {if was_safe { "safe" } else { "unsafe" }}.\n"
  out.add("# {flush_count_text(count)}, the fewest for this order: {kept.with_commas()} kept, ")
  out.add("{added.with_commas()} added, {removed.with_commas()} removed.\n")
  if fewest < count {
    out.add("# In another order, {fewest.with_commas()} would do.\n")
  }

  out.add(revised_schedule(protocol, written, flush_changes))

  if not found.witnesses.is_empty() {
    out.add("\n# Why each flush remains. These don't overlap, so no two can share a flush:\n")
  }

  for at, witness in found.witnesses {
    out.add("#   flush {at + 1}: {describe(protocol, witness.link)}\n")
    if covered_start(protocol, written, witness) is some(line) { out.add("#     {line}\n") }
  }

  out
}

fn revised_schedule(protocol: Protocol, written: HandWritten, flush_changes: [Change]) -> Text {
  var out = "", start = 0, number = 0
  for change in flush_changes {
    add_statements(edit out, protocol, written, start, change.position)
    start = change.position
    if change.kind is not :removed(_) { number += 1 }
    match change.kind {
      :kept(line) => out.add("flush  # {number}, kept (line {line})\n")
      :added => out.add("flush  # {number}, added\n")
      :removed(line) => out.add("# removed: flush (line {line})\n")
    }
  }

  add_statements(edit out, protocol, written, start, written.order.size)
  out
}

// Prints the events at the positions from `start` up to `end`. Those that shared a line still do.
fn add_statements(edit out: Text, protocol: Protocol, written: HandWritten, start: Int, end: Int) {
  lines = written.lines[start..end]
  for at, event in written.order[start..end] {
    if lines.get(at - 1) != lines[at] { out.add(protocol.kind(event).keyword) }
    out.add(" {protocol.name(event)}")
    if lines.get(at + 1) != lines[at] { out.add("\n") }
  }
}

pub fn hopeless(protocol: Protocol, written: HandWritten, stretch: Stretch) -> Text {
  var out = "No flush can make this order safe. The protocol says:\n"
  out.add("  {describe(protocol, stretch.link)}\n")
  if covered_start(protocol, written, stretch) is some(line) { out.add("  {line}\n") }

  waiting = stretch.link.later
  awaited = written.order[stretch.start]
  out.add("But the schedule has {protocol.name(waiting)} (line {written.lines[stretch.end]}) ")
  out.add("ahead of {protocol.name(awaited)} (line {written.lines[stretch.start]}).\n")
  out
}

// Names the write that a stretch starts at, unless it's the one that the requirement names.
fn covered_start(protocol: Protocol, written: HandWritten, stretch: Stretch) -> Text? {
  write = written.order[stretch.start]
  if write == stretch.link.earlier { return none }
  "and so must {protocol.name(write)}, which {protocol.name(stretch.link.earlier)} covers"
}

const max_notes = 10

// A name that's reused for different contents looks just like a retry, so each is pointed out.
pub fn repeat_notes(protocol: Protocol, written: HandWritten, file: Str) -> List<Text> {
  seconds = repeats.second_attempts(written)
  var notes = seconds.first_items(max_notes).map(position => {
    name = protocol.name(written.order[position])
    "{file}:{written.lines[position]}: note: `{name}` is taken as the same bytes sent again"
  })

  if seconds.size > max_notes {
    notes.push("{file}: note: and {(seconds.size - max_notes).with_commas()} more")
  }

  notes
}

fn flush_count_text(count: Int) -> Text { count.with_noun("flush", "flushes") }

// Says what a link asks for, where it's stated, and why.
fn describe(protocol: Protocol, link: Link) -> Text {
  earlier = protocol.name(link.earlier)
  later = protocol.name(link.later)
  var text = match (link.kind, protocol.kind(link.later)) {
    (:ordering, :write) => "{earlier} must be durable before {later} begins"
    (:ordering, :announcement) => "{earlier} must be durable before {later} is announced"
    (:checksum, _) => "{later} holds a checksum of {earlier}, and doesn't count without it"
  }

  text.add(" (line {link.line})")
  if protocol.reason(link) is some(reason) { text.add(": {reason}") }
  text
}
