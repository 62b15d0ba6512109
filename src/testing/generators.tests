// Makes random schedules for a model's protocol, and input that's damaged or unusually long.
import random { Rng }
import ../commands { plan }
import ../protocol { Protocol }
import ./model { Model }
import ./readers { steps_in }

// Half of these are near misses: a planned schedule with up to two spare flushes and one step
// moved.
pub fn random_steps(model: Model, protocol: Protocol, edit rng: Rng) -> List<Text> {
  planned = plan(protocol)
  if not planned.is_faulty and rng.chance(0.5) {
    var steps = steps_in(planned.text)
    for _ in 0..rng.below(3) { steps.insert(rng.between(0, steps.size), "flush") }
    if steps.is_empty() { return steps }

    moved = steps.remove(rng.below(steps.size))
    steps.insert(rng.between(0, steps.size), moved)
    return steps
  }

  var shuffled = model.events()
  shuffled.grow_by(rng.below(shuffled.size + 3), "flush")
  rng.shuffle(edit shuffled)
  shuffled
}

// Mostly, each event comes after all that it waits for, since few shuffled orders can be made safe.
pub fn random_order(model: Model, edit rng: Rng) -> List<Text> {
  var order = model.events()
  rng.shuffle(edit order)
  for _ in 0..rng.below(30) {
    backward = model.requirements(order).first_where(need => need.start > need.end) else break
    moved = order.remove(backward.end)
    order.insert(backward.start, moved)
  }

  order
}

// Adds this many attempts. Most are near another of the same write, which often keeps it safe.
pub fn resent(model: Model, take steps: List<Text>, repeats: Int, edit rng: Rng) -> List<Text> {
  for _ in 0..repeats {
    write = rng.choice(model.writes) else break
    at = steps.find(write) else panic("the steps have every write")
    reach = if rng.chance(0.7) { 2 } else { steps.size }
    steps.insert(rng.between(max(at - reach, 0), min(at + 1 + reach, steps.size)), write)
  }

  steps
}

pub fn statement(model: Model, step: Text) -> Text {
  if step == "flush" { return "flush" }
  if model.announcements.has(step) { "announce {step}" } else { "write {step}" }
}

// Returns a schedule's lines, some of which have several names.
pub fn random_lines(model: Model, order: [Text], edit rng: Rng) -> List<Text> {
  var lines = List<Text>()
  for name in order {
    while rng.chance(0.3) { lines.push("flush") }
    line = statement(model, name)
    if edit lines.last() is some(last) and last.cut(' ').0 == line.cut(' ').0 and rng.chance(0.5) {
      last.add(" {name}")
    } else {
      lines.push(line)
    }
  }

  while rng.chance(0.3) { lines.push("flush") }
  lines
}

// Changes one byte, or cuts the text off there.
pub fn damaged(text: [u8], position: u16, new_byte: u8?) -> Text {
  var bytes = copy text
  at = Int(position) % bytes.size
  if new_byte is some(byte) { bytes[at] = byte } else { bytes.truncate(at) }
  bytes.utf8_lossy()
}

// Makes one word very long, and has each requirement name its first write many times over.
pub fn stretched(text: Str, long_word: Str) -> Text {
  lines = text.replace(":", " :").lines().map(line => {
    var words = line.words().map(word => word.repeat(if word == long_word { 500 } else { 1 }))
    if line.starts_with("need") { words[1] = "{words[1]} ".repeat(100) }
    if words.has("covers") or words.has("after") { words[3] = "{words[3]} ".repeat(100) }
    words.join(" ")
  })

  lines.join("\n")
}
