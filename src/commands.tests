// These tests give the commands random input, and judge the printed answers by the model. The fixed
// examples are in main.tests and report.tests.
import random { Rng }
import tasks
import ./schedule_parser
import ./testing/generators {
  damaged, random_lines, random_order, random_steps, resent, statement, stretched,
}
import ./testing/model { Aftermath, Model, Rule }
import ./testing/readers { cited, flush_positions, listed, steps_in }
import ./testing/wording { hopeless_text, revision_text, safe_text }

const wal: [u8] = embed "../examples/wal.protocol"

fn is_connected(rules: [Rule]) -> Bool {
  every at in 1..rules.size { rules[at - 1].later == rules[at].earlier }
}

// ## Plans

fn expect_right_plan(model: Model) {
  answer = plan(Protocol.parse(model.description()))
  chain = cited(model, answer)
  expect is_connected(chain)
  expect answer.is_faulty == model.is_circular()
  if answer.is_faulty {
    expect chain[chain.size - 1].later == chain[0].earlier
    expect chain.all(rule => rule.line >= chain[0].line)
    return
  }

  steps = steps_in(answer.text)
  flush_count = steps.count(step => step == "flush")
  expect steps.filter(step => step != "flush").sorted() == model.events().sorted()
  expect answer.text.starts_with("# {flush_count} flush")
  expect model.is_safe(steps)
  expect flush_count == model.fewest_flushes()
  expect listed(answer, "flush  #") == List.filled_by(flush_count, at => "{at + 1}")
  expect answer.text.lines().filter_map(line => line.strip_prefix("#   flush ")?.cut(':').0)
    == listed(answer, "flush  #").map(number => number[..])

  needless =
    model.rules.filter(rule => not rule.is_checksum and model.covers(rule.later, rule.earlier))
  expect chain.count(rule => not rule.is_checksum and not needless.has(rule)) == flush_count
  statements = needless.group_by(rule => rule.line).map((line, group) => {
    writes = Set.of(group.map(rule => rule.earlier)).keys()
    "#   {writes.join(" ")} before {group[0].later} (line {line})\n"
  })

  expect (answer.text.cut_text("the earlier one:\n").1 else "") == statements.join("")
}

test "a plan is safe, shortest and explained, or else there's a real cycle" (seed: u64) {
  var rng = random.new(seed)
  for _ in 0..10 { expect_right_plan(Model.random(edit rng)) }
}

// ## Checks

fn expect_losing_crash(model: Model, steps: [Text], answer: Answer) {
  expect answer.is_faulty
  line = listed(answer, "Suppose the power fails just after line")[0].to_int() else panic("no line")
  done = steps[..line]
  to_come = steps[line..]
  whole = listed(answer, "flushed:")
    + listed(answer, "on disk, though not flushed:")
    + listed(answer, "announced:")
  aftermath = Aftermath { whole: whole.sorted() }
  expect model.aftermaths(done, to_come).has(aftermath)

  flushed = done[..done.find_last_where(step => step == "flush") else 0]
  not_flushed = steps[flushed.size..]
  expect listed(answer, "flushed:") == model.writes.filter(write => not not_flushed.has(write))
  expect listed(answer, "not yet written:")
    == model.writes.filter(write => to_come.has(write) and not whole.has(write))
  expect listed(answer, "lost from the cache:")
    == model.writes.filter(write => not to_come.has(write) and not whole.has(write))

  chain = cited(model, answer)
  expect model.is_broken(chain[0], aftermath) and is_connected(chain.reversed())
  missing = chain[chain.size - 1].earlier
  later = chain[0].later
  expect whole.has(later) and not whole.has(missing)
  expect answer.text.ends_with(
    if model.announcements.has(later) {
      "Then {later} has been announced, but {missing} isn't on the disk.\n"
    } else {
      "Then {later} is on the disk, but {missing} isn't.\n"
    }
  )

  // It's the first crash that can lose, and the simplest.
  expect every at in 0..=flushed.size { model.at_risk(steps[..at], steps[at..]).is_empty() }
  expect line == steps.size or steps[line] == "flush"
  expect model.at_risk(done, to_come).all(rule => rule.line >= chain[0].line)
  expect model.writes.all(write => whole.has(write) or not done.has(write) or write == missing)
}

fn expect_right_checks(model: Model, repeats: Int, edit rng: Rng) {
  protocol = Protocol.parse(model.description())
  fewest = if model.is_circular() { none } else { model.fewest_flushes() }
  for _ in 0..10 {
    steps = resent(model, random_steps(model, protocol, edit rng), repeats, edit rng)
    text = steps.map(step => statement(model, step)).join("\n")
    answer = check(protocol, schedule_parser.parse(text, protocol))
    match fewest {
      none => expect answer == plan(protocol)
      some(count) if model.is_safe(steps) => expect answer
        == Answer { text: safe_text(steps, count) }
      some(_) => expect_losing_crash(model, steps, answer)
    }
  }
}

test "a schedule gets a crash that can happen and lose, or else its count of flushes" (seed: u64) {
  var rng = random.new(seed)
  for _ in 0..5 { expect_right_checks(Model.random(edit rng), 0, edit rng) }
}

test "check is right about writes that are sent again" (seed: u64) {
  var rng = random.new(seed)
  for repeats in 1..=5 {
    expect_right_checks(Model.random(edit rng), repeats, edit rng)
  }
}

// ## Revisions

fn expect_right_revision(model: Model, order: [Text], lines: [Text]) {
  protocol = Protocol.parse(model.description())
  answer = revise(protocol, schedule_parser.parse(lines.join("\n"), protocol))
  if model.is_circular() {
    expect answer == plan(protocol)
    return
  }

  own = flush_positions(steps_in(lines.join("\n")))
  best = model.safe_placings(order).max_by(placing => {
    (-placing.size, placing.count(position => own.has(position)), placing[..])
  }) else {
    expect answer == Answer { text: hopeless_text(model, order, lines), is_faulty: true }
    return
  }

  expect steps_in(answer.text).filter(step => step != "flush") == order
  expect answer == Answer { text: revision_text(model, order, lines, best) }

  again = revise(protocol, schedule_parser.parse(answer.text, protocol))
  expect steps_in(again.text) == steps_in(answer.text)
  expect again.text.starts_with("# As written, the schedule is safe.\n")
  expect again.text.contains(" {best.size} kept, 0 added, 0 removed.\n")
}

test "a revision is the best for its order, unless no flush can help" (seed: u64) {
  var rng = random.new(seed)
  for _ in 0..3 {
    model = Model.random(edit rng)
    order = random_order(model, edit rng)
    expect_right_revision(model, order, random_lines(model, order, edit rng))
  }
}

test "revise is right about writes that are sent again" (seed: u64) {
  var rng = random.new(seed)
  model = Model.random(edit rng)
  order = resent(model, random_order(model, edit rng), rng.between(1, 3), edit rng)
  expect_right_revision(model, order, random_lines(model, order, edit rng))
}

// ## Every command

test "damaged input gets an answer or a refusal, and no panic or hang" (position: u16, byte: u8?) {
  intact = Protocol.parse(wal.utf8_lossy())
  schedule = damaged(plan(intact).text, position, byte)
  tasks.isolated(limits: tasks.Limits { cpu: :total(1s), memory: 1 << 28 }, () => {
    _ = plan(Protocol.parse(damaged(wal, position, byte))) catch _ {}
    _ = check(intact, schedule_parser.parse(schedule, intact)) catch _ {}
    _ = revise(intact, schedule_parser.parse(schedule, intact)) catch _ {}
  })
}

test "no answer is much longer than its protocol, whichever word is long" (seed: u64) {
  var rng = random.new(seed)
  model = Model.random(edit rng)
  steps = random_steps(model, Protocol.parse(model.description()), edit rng)
  schedule = steps.map(step => statement(model, step)).join("\n")

  // This is room for the sentences around the names, in a protocol of up to nine events.
  wording = 1000
  for long_word in model.events() + ["why"] {
    text = stretched(model.description(), long_word)
    protocol = Protocol.parse(text)
    written = schedule_parser.parse(stretched(schedule, long_word), protocol)
    expect plan(protocol).text.size <= 3 * text.size + wording
    expect check(protocol, written).text.size <= 3 * text.size + wording

    // A revision also repeats the schedule, and says what became of each flush.
    expect revise(protocol, written).text.size <= 3 * text.size + 2 * wording
  }
}
