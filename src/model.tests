// A slow model of a small protocol, which tries every crash. It knows nothing of rounds or
// longest chains, and calls none of the program's code.
import random { Rng }

pub const writes: List<Text> = ["a", "b", "c", "d"]
pub const announcement = "ok"

pub data Rule { earlier: Text, later: Text, is_checksum: Bool, line: Int }
pub data Model { rules: List<Rule> }

// Three in four of these have no cycle by construction, and the rest may have one.
pub fn Model.random(edit rng: Rng) -> Model {
  var names = copy writes
  rng.shuffle(edit names)
  is_wild = rng.chance(0.25)

  var rules = List<Rule>()
  count = rng.below(9)
  for at in 0..count {
    first = rng.below(if is_wild { 4 } else { 3 })
    second = if is_wild { rng.below(4) } else { rng.between(first + 1, 3) }
    is_checksum = first != second and rng.chance(0.35)
    rules.push(Rule { earlier: names[first], later: names[second], is_checksum, line: at + 2 })
  }

  for earlier in rng.sample(names, rng.between(1, 2)) {
    rules.push(Rule { earlier, later: announcement, is_checksum: false, line: count + 2 })
  }

  Model { rules }
}

pub fn Model.description(self) -> Text {
  var text = "write {writes.join(" ")}\n", awaited = ""
  for rule in @rules {
    if rule.later == announcement {
      awaited.add(" {rule.earlier}")
    } else if rule.is_checksum {
      text.add("checksum {rule.later} covers {rule.earlier}\n")
    } else {
      text.add("need {rule.earlier} before {rule.later}\n")
    }
  }

  "{text}announce {announcement} after{awaited}\n"
}

fn leads_to(rules: [Rule], from: Str, to: Str, hops_left: Int = 4) -> Bool {
  hops_left > 0 and rules.any(rule => {
    rule.earlier == from and (rule.later == to or leads_to(rules, rule.later, to, hops_left - 1))
  })
}

pub fn Model.is_circular(self) -> Bool { writes.any(write => leads_to(@rules, write, write)) }

pub fn Model.covers(self, holder: Str, write: Str) -> Bool {
  leads_to(@rules.filter(rule => rule.is_checksum), write, holder)
}

// What a crash leaves. An announcement that was made counts as whole.
pub data Aftermath { whole: List<Text>, torn: List<Text> = [] }

// Whether recovery accepts a write.
fn Model.accepts(self, write: Str, aftermath: Aftermath) -> Bool {
  aftermath.whole.has(write) and @rules.all(rule => {
    not (rule.is_checksum and rule.later == write) or @accepts(rule.earlier, aftermath)
  })
}

pub fn Model.is_broken(self, rule: Rule, aftermath: Aftermath) -> Bool {
  if rule.is_checksum or @accepts(rule.earlier, aftermath) { return false }
  if not aftermath.whole.has(rule.later) and not aftermath.torn.has(rule.later) { return false }
  not @covers(rule.later, rule.earlier) or @accepts(rule.later, aftermath)
}

// All that a power cut can leave after these steps, each of which is a name or "flush".
pub fn aftermaths(steps: [Text]) -> List<Aftermath> {
  var all: List<Aftermath> = [Aftermath { whole: [] }]
  for at, step in steps {
    if step == "flush" { continue }
    is_certain = step == announcement or steps[at..].has("flush")
    var next = List<Aftermath>()
    for aftermath in all {
      if not is_certain {
        next.push(aftermath)
        next.push(Aftermath { ..aftermath, torn: aftermath.torn + [step] })
      }

      next.push(Aftermath { ..aftermath, whole: (aftermath.whole + [step]).sorted() })
    }

    all = next
  }

  all
}

pub fn Model.is_safe(self, steps: [Text]) -> Bool {
  for done in 0..=steps.size {
    for aftermath in aftermaths(steps[..done]) {
      if @rules.any(rule => @is_broken(rule, aftermath)) { return false }
    }
  }

  true
}

// Whether these steps can be finished safely with at most this many more flushes.
pub fn Model.can_finish(self, steps: List<Text>, flushes: Int) -> Bool {
  if flushes < 0 or not @is_safe(steps) { return false }
  left = (writes + [announcement]).filter(name => not steps.has(name))
  left.is_empty()
    or left.any(name => @can_finish(steps + [name], flushes))
    or left.any(name => @can_finish(steps + ["flush", name], flushes - 1))
}
