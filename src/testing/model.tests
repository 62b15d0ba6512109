// A slow model of a small protocol, which tries every crash. It knows nothing of rounds or
// longest chains, and calls none of the program's code.
import random { Rng }

const write_names: List<Text> = ["a", "b", "c", "d", "e", "f"]
const announcement_names: List<Text> = ["ok", "done", "acked"]

pub data Rule { earlier: Text, later: Text, is_checksum: Bool, line: Int, reason: Text }

// The names are in the order that `lines` declares them.
pub data Model {
  writes: List<Text> = [],
  announcements: List<Text> = [],
  rules: List<Rule> = [],
  lines: List<Text> = [],
}

// A protocol has up to six writes and three announcements, and its statements come in any order.
// A statement may name a write several times. Three protocols in four have no cycle by
// construction, and the rest may have one.
pub fn Model.random(edit rng: Rng) -> Model {
  var names = rng.sample(write_names, rng.between(0, write_names.size))
  rng.shuffle(edit names)
  var model = Model {}
  if names.is_empty() { return model }

  var keywords = List.filled(rng.between(0, announcement_names.size), "announce")
  checksum_share = rng.float()
  for _ in 0..rng.below(3 * names.size) {
    keywords.push(if rng.chance(checksum_share) { "checksum" } else { "need" })
  }

  rng.shuffle(edit keywords)
  is_wild = rng.chance(0.25)
  model.declare(write_names.filter(name => names.has(name) and rng.chance(0.5)))
  for keyword in keywords {
    at = rng.below(names.size)
    pool = if is_wild or keyword == "announce" { names[..] } else { names[..at] }
    if pool.is_empty() { continue }

    most = if rng.chance(0.25) { pool.size } else { min(2, pool.size) }
    var earlier = rng.sample(pool, rng.between(1, most))
    while rng.chance(0.2) {
      earlier.insert(rng.between(0, earlier.size), earlier[rng.below(earlier.size)])
    }

    later = if keyword == "announce" {
      announcement_names[model.announcements.size]
    } else {
      names[at]
    }

    model.state(
      keyword,
      earlier,
      later,
      if rng.chance(0.3) { ": why {model.lines.size}" } else { "" },
    )
  }

  model.declare(names)
  model
}

// Declares those of these writes that are new, on a line that's blank if none are.
fn Model.declare(edit self, names: [Text]) {
  size_before = @writes.size
  for name in names { @writes.push_unique(name) }
  @lines.push(
    if @writes.size == size_before { "" } else { "write {@writes[size_before..].join(" ")}" }
  )
}

fn Model.state(edit self, keyword: Str, writes: [Text], later: Str, reason: Str) {
  @declare(writes)
  if keyword == "announce" { @announcements.push(later) } else { @declare([later]) }
  @lines.push(match keyword {
    "need" => "need {writes.join(" ")} before {later}{reason}"
    "checksum" => "checksum {later} covers {writes.join(" ")}{reason}"
    else => "announce {later} after {writes.join(" ")}{reason}"
  })

  is_checksum = keyword == "checksum"
  for earlier in writes {
    if is_checksum and earlier == later { continue }
    @rules.push(Rule { earlier, later, is_checksum, line: @lines.size, reason })
  }
}

pub fn Model.description(self) -> Text { @lines.join("\n") }
pub fn Model.events(self) -> List<Text> { @writes + @announcements }

fn leads_to(rules: [Rule], from: Str, to: Str, hops_left: Int = write_names.size) -> Bool {
  hops_left > 0 and rules.any(rule => {
    rule.earlier == from and (rule.later == to or leads_to(rules, rule.later, to, hops_left - 1))
  })
}

pub fn Model.is_circular(self) -> Bool { @writes.any(write => leads_to(@rules, write, write)) }

pub fn Model.covers(self, holder: Str, write: Str) -> Bool {
  leads_to(@rules.filter(rule => rule.is_checksum), write, holder)
}

// What a crash leaves. An announcement that was made counts as whole.
pub data Aftermath { whole: List<Text>, torn: List<Text> = [] }

// Whether recovery accepts a write.
fn Model.accepts(self, write: Str, aftermath: Aftermath) -> Bool {
  aftermath.whole.has(write) and @rules.all(rule => {
    not (rule.is_checksum and rule.later == write) or @accepts(rule.earlier, aftermath)
  })
}

pub fn Model.is_broken(self, rule: Rule, aftermath: Aftermath) -> Bool {
  if rule.is_checksum or @accepts(rule.earlier, aftermath) { return false }
  if not aftermath.whole.has(rule.later) and not aftermath.torn.has(rule.later) { return false }
  not @covers(rule.later, rule.earlier) or @accepts(rule.later, aftermath)
}

// All that a power cut can leave after these steps, each of which is a name or "flush". An attempt
// timed out if its name comes again, here or in the steps that are still `to_come`.
pub fn Model.aftermaths(self, steps: [Text], to_come: [Text] = []) -> List<Aftermath> {
  var all: List<Aftermath> = [Aftermath { whole: [] }]
  for at, step in steps {
    // The attempts have the same bytes, so an earlier one can't leave anything that this can't.
    if step == "flush" or steps[at + 1..].has(step) { continue }
    is_certain = @announcements.has(step) or (steps[at..].has("flush") and not to_come.has(step))
    var next = List<Aftermath>()
    for aftermath in all {
      if not is_certain {
        next.push(aftermath)
        next.push(Aftermath { ..aftermath, torn: aftermath.torn + [step] })
      }

      next.push(Aftermath { ..aftermath, whole: (aftermath.whole + [step]).sorted() })
    }

    all = next
  }

  all
}

// The rules that a power cut can break just after these steps.
pub fn Model.at_risk(self, steps: [Text], to_come: [Text] = []) -> List<Rule> {
  possible = @aftermaths(steps, to_come)
  @rules.filter(rule => possible.any(aftermath => @is_broken(rule, aftermath)))
}

pub fn Model.is_safe(self, steps: [Text]) -> Bool {
  every done in 0..=steps.size { @at_risk(steps[..done], steps[done..]).is_empty() }
}

// Tries every safe schedule with no flush, then with one, and so on. There mustn't be a cycle.
pub fn Model.fewest_flushes(self) -> Int {
  var tried = Set<(List<Text>, List<Text>)>(), open: List<List<Text>> = [[]], flush_count = 0
  loop {
    var flushed = List<List<Text>>()
    while open.pop() is some(steps) {
      left = @events().filter(name => not steps.has(name))
      if not tried.add((left, unflushed(steps).sorted())) or not @at_risk(steps).is_empty() {
        continue
      }

      if left.is_empty() { return flush_count }

      for name in left { open.push(steps + [name]) }
      flushed.push(steps + ["flush"])
    }

    if flushed.is_empty() { panic("no schedule is safe") }
    open = flushed
    flush_count += 1
  }
}

// Tries a flush and no flush ahead of each of these events, and returns every safe way, as the
// positions that have one.
pub fn Model.safe_placings(self, order: [Text]) -> List<List<Int>> {
  var safe: List<(List<Int>, List<Text>)> = [([], [])]
  for position, name in order {
    flushed = safe.map(((placing, steps)) => (placing + [position], steps + ["flush"]))
    longer = (safe + flushed).map(((placing, steps)) => (placing, steps + [name]))
    safe = longer.filter(((_, steps)) => @at_risk(steps, order[position + 1..]).is_empty())
  }

  safe.map(((placing, _)) => placing)
}

// A rule that isn't dropped, and the positions at which its stretch starts and ends.
pub data Requirement { rule: Rule, start: Int, end: Int }

// These are in the protocol's order.
pub fn Model.requirements(self, order: [Text]) -> List<Requirement> {
  kept = @rules.filter(rule => not rule.is_checksum and not @covers(rule.later, rule.earlier))
  kept.map(rule => Requirement {
    rule,
    start: order.find_last_where(name => name == rule.earlier or @covers(rule.earlier, name))
      else panic("the order has every event"),
    end: order.find(rule.later) else panic("the order has every event"),
  })
}

// The steps since the last flush.
pub fn unflushed(steps: [Text]) -> [Text] {
  steps[(steps.find_last_where(step => step == "flush") else -1) + 1..]
}
