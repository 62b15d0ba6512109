// These tests read the printed answers back, and judge them by the model.
import random { Rng }
import tasks
import ./model { Aftermath, Model, Requirement, Rule }

fn sentence(model: Model, rule: Rule) -> Text {
  text = if rule.is_checksum {
    "{rule.later} holds a checksum of {rule.earlier}, and doesn't count without it"
  } else if model.announcements.has(rule.later) {
    "{rule.earlier} must be durable before {rule.later} is announced"
  } else {
    "{rule.earlier} must be durable before {rule.later} begins"
  }

  "{text} (line {rule.line}){rule.remark}"
}

// The rules that an answer cites, in order. Each has to be one of the model's.
fn cited(model: Model, answer: Answer) -> List<Rule> {
  lines = answer.text.lines().filter(line => line.contains(" must ") or line.contains(" holds "))
  lines.map(line => {
    model.rules.first_where(rule => line.ends_with(" {sentence(model, rule)}"))
      else panic("no rule says {line}")
  })
}

fn is_connected(rules: [Rule]) -> Bool {
  every at in 1..rules.size { rules[at - 1].later == rules[at].earlier }
}

// The words that follow `label`, on every line that starts with it.
fn listed(answer: Answer, label: Str) -> List<Text> {
  rests = answer.text.lines().filter_map(line => line.trim().strip_prefix(label))
  rests.flat_map(rest => rest.words().map(word => "{word}"))
}

fn printed_steps(answer: Answer) -> List<Text> {
  words = answer.text.lines().flat_map(line => line.cut('#').0.words().map(word => "{word}"))
  words.filter(word => word != "write" and word != "announce")
}

test "a plan is safe, shortest and explained, or else there's a real cycle" (seed: u64) {
  var rng = random.new(seed)
  for _ in 0..10 { expect_right_plan(Model.random(edit rng)) }
}

fn expect_right_plan(model: Model) {
  answer = plan(Protocol.parse(model.description()))
  chain = cited(model, answer)
  expect is_connected(chain)
  expect answer.is_faulty == model.is_circular()
  if answer.is_faulty {
    expect chain[chain.size - 1].later == chain[0].earlier
    expect chain.all(rule => rule.line >= chain[0].line)
    return
  }

  steps = printed_steps(answer)
  flushes = steps.count(step => step == "flush")
  expect steps.filter(step => step != "flush").sorted() == model.events().sorted()
  expect answer.text.starts_with("# {flushes} flush")
  expect model.is_safe(steps)
  expect flushes == model.fewest_flushes()
  expect listed(answer, "flush  #") == List.filled_by(flushes, at => "{at + 1}")
  expect answer.text.lines().filter_map(line => line.strip_prefix("#   flush ")?.cut(':').0)
    == listed(answer, "flush  #").map(number => number[..])

  needless =
    model.rules.filter(rule => not rule.is_checksum and model.covers(rule.later, rule.earlier))
  expect chain.count(rule => not rule.is_checksum and not needless.has(rule)) == flushes
  statements = needless.group_by(rule => rule.line).map((line, group) => {
    writes = Set.of(group.map(rule => rule.earlier)).keys()
    "#   {writes.join(" ")} before {group[0].later} (line {line})\n"
  })

  expect (answer.text.cut_text("the earlier one:\n").1 else "") == statements.join("")
}

// Half of these are near misses: a planned schedule with up to two spare flushes and one step
// moved.
fn random_steps(model: Model, protocol: Protocol, edit rng: Rng) -> List<Text> {
  planned = plan(protocol)
  if not planned.is_faulty and rng.chance(0.5) {
    var steps = printed_steps(planned)
    for _ in 0..rng.below(3) { steps.insert(rng.between(0, steps.size), "flush") }
    if steps.is_empty() { return steps }

    moved = steps.remove(rng.below(steps.size))
    steps.insert(rng.between(0, steps.size), moved)
    return steps
  }

  var shuffled = model.events()
  shuffled.grow_by(rng.below(shuffled.size + 3), "flush")
  rng.shuffle(edit shuffled)
  shuffled
}

fn statement(model: Model, step: Text) -> Text {
  if step == "flush" { return "flush" }
  if model.announcements.has(step) { "announce {step}" } else { "write {step}" }
}

test "a schedule gets a crash that can happen and lose, or else its count of flushes" (seed: u64) {
  var rng = random.new(seed)
  for _ in 0..5 { expect_right_checks(Model.random(edit rng), 0, edit rng) }
}

test "check is right about writes that are sent again" (seed: u64) {
  var rng = random.new(seed)
  for repeats in 1..=5 {
    expect_right_checks(Model.random(edit rng), repeats, edit rng)
  }
}

// Adds this many attempts. Most are near another of the same write, which often keeps it safe.
fn resent(model: Model, take steps: List<Text>, repeats: Int, edit rng: Rng) -> List<Text> {
  for _ in 0..repeats {
    write = rng.choice(model.writes) else break
    at = steps.find(write) else panic("the steps have every write")
    reach = if rng.chance(0.7) { 2 } else { steps.size }
    steps.insert(rng.between(max(at - reach, 0), min(at + 1 + reach, steps.size)), write)
  }

  steps
}

fn expect_right_checks(model: Model, repeats: Int, edit rng: Rng) {
  protocol = Protocol.parse(model.description())
  fewest = if model.is_circular() { none } else { model.fewest_flushes() }
  for _ in 0..10 {
    steps = resent(model, random_steps(model, protocol, edit rng), repeats, edit rng)
    text = steps.map(step => statement(model, step)).join("\n")
    answer = check(protocol, HandWritten.parse(text, protocol))
    match fewest {
      none => expect answer == plan(protocol)
      some(count) if model.is_safe(steps) => expect answer == safe_verdict(steps, count)
      some(_) => expect_losing_crash(model, steps, answer)
    }
  }
}

fn safe_verdict(steps: [Text], fewest: Int) -> Answer {
  used = steps.count(step => step == "flush")
  noun = if used == 1 { "flush" } else { "flushes" }
  advice = if used > fewest { "where {fewest} would do" } else { "the fewest possible" }
  Answer { text: "Safe: no crash can break a requirement. It has {used} {noun}, {advice}.\n" }
}

fn expect_losing_crash(model: Model, steps: [Text], answer: Answer) {
  expect answer.is_faulty
  line = listed(answer, "Suppose the power fails just after line")[0].to_int() else panic("no line")
  done = steps[..line]
  to_come = steps[line..]
  whole = listed(answer, "flushed:")
    + listed(answer, "on disk, though not flushed:")
    + listed(answer, "announced:")
  aftermath = Aftermath { whole: whole.sorted() }
  expect model.aftermaths(done, to_come).has(aftermath)

  flushed = done[..done.find_last_where(step => step == "flush") else 0]
  not_flushed = steps[flushed.size..]
  expect listed(answer, "flushed:") == model.writes.filter(write => not not_flushed.has(write))
  expect listed(answer, "not yet written:")
    == model.writes.filter(write => to_come.has(write) and not whole.has(write))
  expect listed(answer, "lost from the cache:")
    == model.writes.filter(write => not to_come.has(write) and not whole.has(write))

  reasons = cited(model, answer)
  expect model.is_broken(reasons[0], aftermath) and is_connected(reasons.reversed())
  missing = reasons[reasons.size - 1].earlier
  later = reasons[0].later
  expect whole.has(later) and not whole.has(missing)
  expect answer.text.ends_with(
    if model.announcements.has(later) {
      "Then {later} has been announced, but {missing} isn't on the disk.\n"
    } else {
      "Then {later} is on the disk, but {missing} isn't.\n"
    }
  )

  // It's the first crash that can lose, and the simplest.
  expect every at in 0..=flushed.size { model.at_risk(steps[..at], steps[at..]).is_empty() }
  expect line == steps.size or steps[line] == "flush"
  expect model.at_risk(done, to_come).all(rule => rule.line >= reasons[0].line)
  expect model.writes.all(write => whole.has(write) or not done.has(write) or write == missing)
}

// Mostly, each event comes after all that it waits for, since few shuffled orders can be made safe.
fn random_order(model: Model, edit rng: Rng) -> List<Text> {
  var order = model.events()
  rng.shuffle(edit order)
  for _ in 0..rng.below(30) {
    backward = model.requirements(order).first_where(need => need.start > need.end) else break
    moved = order.remove(backward.end)
    order.insert(backward.start, moved)
  }

  order
}

// Returns a schedule's lines, some of which have several names.
fn random_lines(model: Model, order: [Text], edit rng: Rng) -> List<Text> {
  var lines = List<Text>()
  for name in order {
    while rng.chance(0.3) { lines.push("flush") }
    line = statement(model, name)
    if edit lines.last() is some(last) and last.cut(' ').0 == line.cut(' ').0 and rng.chance(0.5) {
      last.add(" {name}")
    } else {
      lines.push(line)
    }
  }

  while rng.chance(0.3) { lines.push("flush") }
  lines
}

test "a revision is the best for its order, unless no flush can help" (seed: u64) {
  var rng = random.new(seed)
  for _ in 0..3 {
    model = Model.random(edit rng)
    order = random_order(model, edit rng)
    expect_right_revision(model, order, random_lines(model, order, edit rng))
  }
}

test "revise is right about writes that are sent again" (seed: u64) {
  var rng = random.new(seed)
  model = Model.random(edit rng)
  order = resent(model, random_order(model, edit rng), rng.between(1, 3), edit rng)
  expect_right_revision(model, order, random_lines(model, order, edit rng))
}

fn expect_right_revision(model: Model, order: [Text], lines: [Text]) {
  protocol = Protocol.parse(model.description())
  answer = revise(protocol, HandWritten.parse(lines.join("\n"), protocol))
  if model.is_circular() {
    expect answer == plan(protocol)
    return
  }

  steps = printed_steps(Answer { text: lines.join("\n") })
  own = flush_positions(steps)
  best = model.safe_placings(order).max_by(placing => {
    (-placing.size, placing.count(position => own.has(position)), placing[..])
  }) else {
    expect answer == Answer { text: hopeless_text(model, order, lines), is_faulty: true }
    return
  }

  expect printed_steps(answer).filter(step => step != "flush") == order
  text = heading(model, steps, best) + revised_lines(lines, best) + reasons_text(model, order)
  expect answer == Answer { text }

  again = revise(protocol, HandWritten.parse(answer.text, protocol))
  expect printed_steps(again) == printed_steps(answer)
  expect again.text.starts_with("# As written, the schedule is safe.\n")
  expect again.text.contains(" {best.size} kept, 0 added, 0 removed.\n")
}

// How many events come before each flush.
fn flush_positions(steps: [Text]) -> List<Int> {
  var positions = List<Int>()
  for at, step in steps {
    if step == "flush" { positions.push(at - positions.size) }
  }

  positions
}

fn heading(model: Model, steps: [Text], placing: [Int]) -> Text {
  own = flush_positions(steps)
  kept = placing.count(position => own.has(position))
  verdict = if model.is_safe(steps) { "safe" } else { "unsafe" }
  noun = if placing.size == 1 { "flush" } else { "flushes" }
  fewest = model.fewest_flushes()
  "# As written, the schedule is {verdict}.\n"
    + "# {placing.size} {noun}, the fewest for this order: "
    + "{kept} kept, {placing.size - kept} added, {own.size - kept} removed.\n"
    + if fewest < placing.size { "# In another order, {fewest} would do.\n" } else { "" }
}

fn revised_lines(lines: [Text], placing: [Int]) -> Text {
  var out = "", position = 0, placed = 0
  for at, line in lines {
    if line == "flush" and placing.get(placed) == position {
      placed += 1
      out.add("flush  # {placed}, kept (line {at + 1})\n")
    } else if line == "flush" {
      out.add("# removed: flush (line {at + 1})\n")
    } else {
      words = line.words().list()
      var part = "{words[0]}"
      for name in words[1..] {
        if placing.get(placed) == position {
          placed += 1
          if part != words[0] { out.add("{part}\n") }
          out.add("flush  # {placed}, added\n")
          part = words[0]
        }

        part.add(" {name}")
        position += 1
      }

      out.add("{part}\n")
    }
  }

  out
}

fn covered_line(order: [Text], need: Requirement, indent: Str) -> Text {
  if order[need.start] == need.rule.earlier { return "" }
  "{indent}and so must {order[need.start]}, which {need.rule.earlier} covers\n"
}

fn reasons_text(model: Model, order: [Text]) -> Text {
  var out = "", left = model.requirements(order), number = 0
  while left.min_by(need => need.end) is some(reason) {
    number += 1
    out.add("#   flush {number}: {sentence(model, reason.rule)}\n")
    out.add(covered_line(order, reason, "#     "))
    left = left.filter(need => need.start >= reason.end)
  }

  if out.is_empty() { return "" }
  "\n# Why each flush remains. These don't overlap, so no two can share a flush:\n{out}"
}

fn hopeless_text(model: Model, order: [Text], lines: [Text]) -> Text {
  blamed = model.requirements(order).filter(need => need.start > need.end).min_by(need => need.end)
    else panic("no placing is safe, but no stretch is backward")

  "No flush can make this order safe. The protocol says:\n  {sentence(model, blamed.rule)}\n"
    + covered_line(order, blamed, "  ")
    + "But the schedule has {located(blamed.end, lines)} "
    + "ahead of {located(blamed.start, lines)}.\n"
}

fn located(position: Int, lines: [Text]) -> Text {
  var names = List<Text>()
  for at, line in lines {
    for name in line.words().list()[1..] { names.push("{name} (line {at + 1})") }
  }

  names[position]
}

// The model's protocols are too small to show a list or a number that's cut short.
test "a plan and a crash name every write of a wide round" {
  writes = List.filled_by(1000, id => "w{id}").join(" ")
  protocol = Protocol.parse("write a {writes}\nannounce ok after a")
  expect plan(protocol).text.contains("\nwrite a {writes}\n")

  answer = check(protocol, HandWritten.parse("write a {writes}\nannounce ok", protocol))
  expect answer.text.contains("on disk, though not flushed: {writes}\n")
}

test "a safe verdict gives both of its numbers in full" {
  chain = List.filled_by(1000, id => "write w{id + 1}\nneed w{id} before w{id + 1}").join("\n")
  protocol = Protocol.parse("write w0\n{chain}")
  answer = check(protocol, HandWritten.parse("{plan(protocol).text}flush", protocol))
  expect answer.text.ends_with("It has 1,001 flushes, where 1,000 would do.\n")
}

const wal: [u8] = embed "../examples/wal.protocol"

// Changes one byte, or cuts the text off there.
fn damaged(text: [u8], position: u16, new_byte: u8?) -> Text {
  var bytes = copy text
  at = Int(position) % bytes.size
  if new_byte is some(byte) { bytes[at] = byte } else { bytes.truncate(at) }
  bytes.utf8_lossy()
}

test "damaged input gets an answer or a refusal, and no panic or hang" (position: u16, byte: u8?) {
  intact = Protocol.parse(wal.utf8_lossy())
  schedule = damaged(plan(intact).text, position, byte)
  tasks.isolated(limits: tasks.Limits { cpu: :total(1s), memory: 1 << 28 }, () => {
    _ = plan(Protocol.parse(damaged(wal, position, byte))) catch _ {}
    _ = check(intact, HandWritten.parse(schedule, intact)) catch _ {}
    _ = revise(intact, HandWritten.parse(schedule, intact)) catch _ {}
  })
}

test "a long name isn't printed again for each ordering that its checksum drops" {
  holder = "c".repeat(1000)
  writes = List.filled_by(1000, id => "w{id}").join(" ")
  text = "write {writes} {holder}\nchecksum {holder} covers {writes}\nneed {writes} before {holder}"
  expect plan(Protocol.parse(text)).text.size <= text.size
}

// Makes one word very long, and has each requirement name its first write many times over.
fn stretched(text: Str, long_word: Str) -> Text {
  lines = text.replace(":", " :").lines().map(line => {
    var words = line.words().map(word => word.repeat(if word == long_word { 500 } else { 1 }))
    if line.starts_with("need") { words[1] = "{words[1]} ".repeat(100) }
    if words.has("covers") or words.has("after") { words[3] = "{words[3]} ".repeat(100) }
    words.join(" ")
  })

  lines.join("\n")
}

test "no answer is much longer than its protocol, whichever word is long" (seed: u64) {
  var rng = random.new(seed)
  model = Model.random(edit rng)
  steps = random_steps(model, Protocol.parse(model.description()), edit rng)
  schedule = steps.map(step => statement(model, step)).join("\n")

  // This is room for the sentences around the names, in a protocol of up to nine events.
  wording = 1000
  for long_word in model.events() + ["why"] {
    text = stretched(model.description(), long_word)
    protocol = Protocol.parse(text)
    written = HandWritten.parse(stretched(schedule, long_word), protocol)
    expect plan(protocol).text.size <= 3 * text.size + wording
    expect check(protocol, written).text.size <= 3 * text.size + wording

    // A revision also repeats the schedule, and says what became of each flush.
    expect revise(protocol, written).text.size <= 3 * text.size + 2 * wording
  }
}

test "a first attempt that comes too soon can lose, however safe the last one is" {
  protocol = Protocol.parse("write a b c\nneed a before b")
  text = "write c\nflush\nwrite a b\nwrite c\nflush\nwrite b c"
  expect check(protocol, HandWritten.parse(text, protocol)).text == """
    Unsafe. The protocol says:
      a must be durable before b begins (line 2)

    Suppose the power fails just after line 4 of the schedule:
      on disk, though not flushed: b c
      lost from the cache: a

    Then b is on the disk, but a isn't.

    """

  backward = HandWritten.parse("write a c\nwrite b\nwrite a\nflush\nwrite b", protocol)
  expect revise(protocol, backward).text.ends_with("has b (line 2) ahead of a (line 3).\n")
}

test "a revision can put a flush between two attempts" {
  protocol = Protocol.parse("write a b c\nneed a before b")
  answer = revise(protocol, HandWritten.parse("write a c b c b", protocol))
  expect answer.text.contains("\nwrite a c\nflush  # 1, added\nwrite b c b\n")
}
