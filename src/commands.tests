// These tests read the printed answers back, and judge them by the model.
import random { Rng }
import tasks
import ./model { Aftermath, Model, Rule }

fn sentence(world: Model, rule: Rule) -> Text {
  text = if rule.is_checksum {
    "{rule.later} holds a checksum of {rule.earlier}, and doesn't count without it"
  } else if world.announcements.has(rule.later) {
    "{rule.earlier} must be durable before {rule.later} is announced"
  } else {
    "{rule.earlier} must be durable before {rule.later} begins"
  }

  "{text} (line {rule.line}){rule.remark}"
}

// The rules that an answer cites, in order. Each has to be one of the model's.
fn cited(world: Model, answer: Answer) -> List<Rule> {
  lines = answer.text.lines().filter(line => line.contains(" must ") or line.contains(" holds "))
  lines.map(line => {
    world.rules.first_where(rule => line.ends_with(" {sentence(world, rule)}"))
      else panic("no rule says {line}")
  })
}

fn is_connected(rules: [Rule]) -> Bool {
  every at in 1..rules.size { rules[at - 1].later == rules[at].earlier }
}

// The words that follow `label`, on every line that starts with it.
fn listed(answer: Answer, label: Str) -> List<Text> {
  rests = answer.text.lines().filter_map(line => line.trim().strip_prefix(label))
  rests.flat_map(rest => rest.words().map(word => "{word}"))
}

fn printed_steps(answer: Answer) -> List<Text> {
  words = answer.text.lines().flat_map(line => line.cut('#').0.words().map(word => "{word}"))
  words.filter(word => word != "write" and word != "announce")
}

test "a plan is safe, shortest and explained, or else there's a real cycle" (seed: u64) {
  var rng = random.new(seed)
  for _ in 0..10 { expect_right_plan(Model.random(edit rng)) }
}

fn expect_right_plan(world: Model) {
  answer = plan(Protocol.parse(world.description()))
  chain = cited(world, answer)
  expect is_connected(chain)
  expect answer.is_faulty == world.is_circular()
  if answer.is_faulty {
    expect chain[chain.size - 1].later == chain[0].earlier
    expect chain.all(rule => rule.line >= chain[0].line)
    return
  }

  steps = printed_steps(answer)
  flushes = steps.count(step => step == "flush")
  expect steps.filter(step => step != "flush").sorted() == world.events().sorted()
  expect answer.text.starts_with("# {flushes} flush")
  expect world.is_safe(steps)
  expect flushes == world.fewest_flushes()
  expect listed(answer, "flush  #") == List.filled_by(flushes, at => "{at + 1}")
  expect answer.text.lines().filter_map(line => line.strip_prefix("#   flush ")?.cut(':').0)
    == listed(answer, "flush  #").map(number => number[..])

  needless =
    world.rules.filter(rule => not rule.is_checksum and world.covers(rule.later, rule.earlier))
  expect chain.count(rule => not rule.is_checksum and not needless.has(rule)) == flushes
  statements = needless.group_by(rule => rule.line).map((line, group) => {
    "#   {group.map(rule => rule.earlier).join(" ")} before {group[0].later} (line {line})\n"
  })

  expect (answer.text.cut_text("the earlier one:\n").1 else "") == statements.join("")
}

// Half of these are near misses: a planned schedule with up to two spare flushes and one step
// moved.
fn random_steps(world: Model, protocol: Protocol, edit rng: Rng) -> List<Text> {
  planned = plan(protocol)
  if not planned.is_faulty and rng.chance(0.5) {
    var steps = printed_steps(planned)
    for _ in 0..rng.below(3) { steps.insert(rng.between(0, steps.size), "flush") }
    if steps.is_empty() { return steps }

    moved = steps.remove(rng.below(steps.size))
    steps.insert(rng.between(0, steps.size), moved)
    return steps
  }

  var shuffled = world.events()
  shuffled.grow_by(rng.below(shuffled.size + 3), "flush")
  rng.shuffle(edit shuffled)
  shuffled
}

fn statement(world: Model, step: Text) -> Text {
  if step == "flush" { return "flush" }
  if world.announcements.has(step) { "announce {step}" } else { "write {step}" }
}

test "a schedule gets a crash that can happen and lose, or else its count of flushes" (seed: u64) {
  var rng = random.new(seed)
  for _ in 0..5 { expect_right_checks(Model.random(edit rng), edit rng) }
}

fn expect_right_checks(world: Model, edit rng: Rng) {
  protocol = Protocol.parse(world.description())
  fewest = if world.is_circular() { none } else { world.fewest_flushes() }
  for _ in 0..10 {
    steps = random_steps(world, protocol, edit rng)
    text = steps.map(step => statement(world, step)).join("\n")
    answer = check(protocol, HandWritten.parse(text, protocol))
    match fewest {
      none => expect answer == plan(protocol)
      some(count) if world.is_safe(steps) => expect answer == safe_verdict(steps, count)
      some(_) => expect_losing_crash(world, steps, answer)
    }
  }
}

fn safe_verdict(steps: [Text], fewest: Int) -> Answer {
  used = steps.count(step => step == "flush")
  noun = if used == 1 { "flush" } else { "flushes" }
  advice = if used > fewest { "where {fewest} would do" } else { "the fewest possible" }
  Answer { text: "Safe: no crash can break a requirement. It has {used} {noun}, {advice}.\n" }
}

fn expect_losing_crash(world: Model, steps: [Text], answer: Answer) {
  expect answer.is_faulty
  line = listed(answer, "Suppose the power fails just after line")[0].to_int() else panic("no line")
  done = steps[..line]
  whole = listed(answer, "flushed:")
    + listed(answer, "on disk, though not flushed:")
    + listed(answer, "announced:")
  aftermath = Aftermath { whole: whole.sorted() }
  expect world.aftermaths(done).has(aftermath)

  flushed = done[..done.find_last_where(step => step == "flush") else 0]
  expect listed(answer, "flushed:") == world.writes.filter(write => flushed.has(write))
  expect listed(answer, "not yet written:") == world.writes.filter(write => not done.has(write))
  expect listed(answer, "lost from the cache:")
    == world.writes.filter(write => done.has(write) and not whole.has(write))

  reasons = cited(world, answer)
  expect world.is_broken(reasons[0], aftermath) and is_connected(reasons.reversed())
  missing = reasons[reasons.size - 1].earlier
  later = reasons[0].later
  expect whole.has(later) and not whole.has(missing)
  expect answer.text.ends_with(
    if world.announcements.has(later) {
      "Then {later} has been announced, but {missing} isn't on the disk.\n"
    } else {
      "Then {later} is on the disk, but {missing} isn't.\n"
    }
  )

  // It's the first crash that can lose, and the simplest.
  expect world.is_safe(flushed) and (line == steps.size or steps[line] == "flush")
  expect world.at_risk(done).all(rule => rule.line >= reasons[0].line)
  expect listed(answer, "lost from the cache:").all(write => write == missing)
}

// The model's protocols are too small to show a list or a number that's cut short.
test "a plan and a crash name every write of a wide round" {
  writes = List.filled_by(1000, id => "w{id}").join(" ")
  protocol = Protocol.parse("write a {writes}\nannounce ok after a")
  expect plan(protocol).text.contains("\nwrite a {writes}\n")

  answer = check(protocol, HandWritten.parse("write a {writes}\nannounce ok", protocol))
  expect answer.text.contains("on disk, though not flushed: {writes}\n")
}

test "a safe verdict gives both of its numbers in full" {
  chain = List.filled_by(1000, id => "write w{id + 1}\nneed w{id} before w{id + 1}").join("\n")
  protocol = Protocol.parse("write w0\n{chain}")
  answer = check(protocol, HandWritten.parse("{plan(protocol).text}flush", protocol))
  expect answer.text.ends_with("It has 1,001 flushes, where 1,000 would do.\n")
}

const wal: [u8] = embed "../examples/wal.protocol"

// Changes one byte, or cuts the text off there.
fn damaged(text: [u8], position: u16, new_byte: u8?) -> Text {
  var bytes = copy text
  at = Int(position) % bytes.size
  if new_byte is some(byte) { bytes[at] = byte } else { bytes.truncate(at) }
  bytes.utf8_lossy()
}

test "damaged input gets an answer or a refusal, and no panic or hang" (position: u16, byte: u8?) {
  intact = Protocol.parse(wal.utf8_lossy())
  schedule = damaged(plan(intact).text, position, byte)
  tasks.isolated(limits: tasks.Limits { cpu: :total(1s), memory: 1 << 28 }, () => {
    _ = plan(Protocol.parse(damaged(wal, position, byte))) catch _ {}
    _ = check(intact, HandWritten.parse(schedule, intact)) catch _ {}
  })
}

test "a long name isn't printed again for each ordering that its checksum drops" {
  holder = "c".repeat(1000)
  writes = List.filled_by(1000, id => "w{id}").join(" ")
  text = "write {writes} {holder}\nchecksum {holder} covers {writes}\nneed {writes} before {holder}"
  expect plan(Protocol.parse(text)).text.size <= text.size
}

// Makes one word very long, and has each requirement name its first write many times over.
fn stretched(text: Str, long_word: Str) -> Text {
  lines = text.replace(":", " :").lines().map(line => {
    var words = line.words().map(word => word.repeat(if word == long_word { 500 } else { 1 }))
    if line.starts_with("need") { words[1] = "{words[1]} ".repeat(100) }
    if words.has("covers") or words.has("after") { words[3] = "{words[3]} ".repeat(100) }
    words.join(" ")
  })

  lines.join("\n")
}

test "no answer is much longer than its protocol, whichever word is long" (seed: u64) {
  var rng = random.new(seed)
  world = Model.random(edit rng)
  steps = random_steps(world, Protocol.parse(world.description()), edit rng)
  schedule = steps.map(step => statement(world, step)).join("\n")

  // This is room for the sentences around the names, in a protocol of up to nine events.
  wording = 1000
  for long_word in world.events() + ["why"] {
    text = stretched(world.description(), long_word)
    protocol = Protocol.parse(text)
    written = HandWritten.parse(stretched(schedule, long_word), protocol)
    expect plan(protocol).text.size <= 3 * text.size + wording
    expect check(protocol, written).text.size <= 3 * text.size + wording
  }
}
