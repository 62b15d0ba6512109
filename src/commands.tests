// These tests read the printed answers back, and judge them by the model.
import random { Rng }
import tasks
import ./model { Aftermath, Model, Rule }

fn sentence(rule: Rule) -> Text {
  text = if rule.is_checksum {
    "{rule.later} holds a checksum of {rule.earlier}, and doesn't count without it"
  } else if rule.later == model.announcement {
    "{rule.earlier} must be durable before {rule.later} is announced"
  } else {
    "{rule.earlier} must be durable before {rule.later} begins"
  }

  "{text} (line {rule.line})"
}

// The rules that an answer cites, in order. Each has to be one of the model's.
fn cited(world: Model, answer: Answer) -> List<Rule> {
  lines = answer.text.lines().filter(line => line.contains(" must ") or line.contains(" holds "))
  lines.map(line => {
    world.rules.first_where(rule => line.ends_with(sentence(rule)))
      else panic("no rule says {line}")
  })
}

fn is_connected(rules: [Rule]) -> Bool {
  every at in 1..rules.size { rules[at - 1].later == rules[at].earlier }
}

// The words that follow `label`, on every line that starts with it.
fn listed(answer: Answer, label: Str) -> List<Text> {
  rests = answer.text.lines().filter_map(line => line.trim().strip_prefix(label))
  rests.flat_map(rest => rest.words().map(word => "{word}"))
}

fn printed_steps(answer: Answer) -> List<Text> {
  words = answer.text.lines().flat_map(line => line.cut('#').0.words().map(word => "{word}"))
  words.filter(word => word != "write" and word != "announce")
}

test "a plan is safe, shortest and explained, or else there's a real cycle" (seed: u64) {
  var rng = random.new(seed)
  world = Model.random(edit rng)
  answer = plan(Protocol.parse(world.description()))
  chain = cited(world, answer)
  expect is_connected(chain)
  expect answer.is_faulty == world.is_circular()
  if answer.is_faulty {
    expect chain[chain.size - 1].later == chain[0].earlier
    return
  }

  steps = printed_steps(answer)
  flushes = steps.count(step => step == "flush")
  expect steps.filter(step => step != "flush").sorted() == ["a", "b", "c", "d", "ok"]
  expect answer.text.starts_with("# {flushes} flush")
  expect world.is_safe(steps)
  expect world.can_finish([], flushes) and not world.can_finish([], flushes - 1)

  needless =
    world.rules.filter(rule => not rule.is_checksum and world.covers(rule.later, rule.earlier))
  expect chain.count(rule => not rule.is_checksum and not needless.has(rule)) == flushes
  expect (answer.text.cut_text("the earlier one:\n").1 else "")
    == needless.map(rule => "#   {rule.earlier} before {rule.later} (line {rule.line})\n").join("")
}

// Half of these are near misses: a planned schedule, with one step moved.
fn random_steps(protocol: Protocol, edit rng: Rng) -> List<Text> {
  planned = plan(protocol)
  if not planned.is_faulty and rng.chance(0.5) {
    var steps = printed_steps(planned)
    moved = steps.remove(rng.below(steps.size))
    steps.insert(rng.between(0, steps.size), moved)
    return steps
  }

  var shuffled = model.writes + [model.announcement]
  shuffled.grow_by(rng.below(7), "flush")
  rng.shuffle(edit shuffled)
  shuffled
}

table statement(step: Str) -> Text {
  "flush" => "flush"
  "ok"    => "announce ok"
  else    => "write {step}"
}

test "a schedule gets a crash just if one can lose, and that crash can happen" (seed: u64) {
  var rng = random.new(seed)
  world = Model.random(edit rng)
  protocol = Protocol.parse(world.description())
  for _ in 0..10 {
    steps = random_steps(protocol, edit rng)
    text = steps.map(step => statement(step)).join("\n")
    answer = check(protocol, HandWritten.parse(text, protocol))
    if world.is_circular() {
      expect answer == plan(protocol)
    } else {
      expect answer.is_faulty == not world.is_safe(steps)
      if answer.is_faulty { expect_losing_crash(world, steps, answer) }
    }
  }
}

fn expect_losing_crash(world: Model, steps: [Text], answer: Answer) {
  line = listed(answer, "Suppose the power fails just after line")[0].to_int() else panic("no line")
  done = steps[..line]
  whole = listed(answer, "flushed:")
    + listed(answer, "on disk, though not flushed:")
    + listed(answer, "announced:")
  aftermath = Aftermath { whole: whole.sorted() }
  expect model.aftermaths(done).has(aftermath)

  flushed = done[..done.find_last_where(step => step == "flush") else 0]
  expect listed(answer, "flushed:") == model.writes.filter(write => flushed.has(write))
  expect listed(answer, "not yet written:") == model.writes.filter(write => not done.has(write))
  expect listed(answer, "lost from the cache:")
    == model.writes.filter(write => done.has(write) and not whole.has(write))

  reasons = cited(world, answer)
  expect world.is_broken(reasons[0], aftermath) and is_connected(reasons.reversed())
  missing = reasons[reasons.size - 1].earlier
  expect not whole.has(missing) and answer.text.contains(", but {missing} isn't")
}

const wal: [u8] = embed "../examples/wal.protocol"

// Changes one byte, or cuts the text off there.
fn damaged(text: [u8], position: u16, new_byte: u8?) -> Text {
  var bytes = copy text
  at = Int(position) % bytes.size
  if new_byte is some(byte) { bytes[at] = byte } else { bytes.truncate(at) }
  bytes.utf8_lossy()
}

test "damaged input gets an answer or a refusal, and no panic or hang" (position: u16, byte: u8?) {
  intact = Protocol.parse(wal.utf8_lossy())
  schedule = damaged(plan(intact).text, position, byte)
  tasks.isolated(limits: tasks.Limits { cpu: :total(1s), memory: 1 << 28 }, () => {
    _ = plan(Protocol.parse(damaged(wal, position, byte))) catch _ {}
    _ = check(intact, HandWritten.parse(schedule, intact)) catch _ {}
  })
}
