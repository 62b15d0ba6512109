// The text that an answer should have, worked out from the model and none of the program's code.
import ./model { Model, Requirement, Rule }
import ./readers { flush_positions, steps_in }

pub fn sentence(model: Model, rule: Rule) -> Text {
  text = if rule.is_checksum {
    "{rule.later} holds a checksum of {rule.earlier}, and doesn't count without it"
  } else if model.announcements.has(rule.later) {
    "{rule.earlier} must be durable before {rule.later} is announced"
  } else {
    "{rule.earlier} must be durable before {rule.later} begins"
  }

  "{text} (line {rule.line}){rule.reason}"
}

pub fn safe_text(steps: [Text], fewest: Int) -> Text {
  used = steps.count(step => step == "flush")
  noun = if used == 1 { "flush" } else { "flushes" }
  advice = if used > fewest { "where {fewest} would do" } else { "the fewest possible" }
  "Safe: no crash can break a requirement. It has {used} {noun}, {advice}.\n"
}

// The revision of a schedule with these lines, whose flushes are at the positions in `placing`.
pub fn revision_text(model: Model, order: [Text], lines: [Text], placing: [Int]) -> Text {
  heading(model, steps_in(lines.join("\n")), placing)
    + revised_lines(lines, placing)
    + explanation(model, order)
}

fn heading(model: Model, steps: [Text], placing: [Int]) -> Text {
  own = flush_positions(steps)
  kept = placing.count(position => own.has(position))
  verdict = if model.is_safe(steps) { "safe" } else { "unsafe" }
  noun = if placing.size == 1 { "flush" } else { "flushes" }
  fewest = model.fewest_flushes()
  "# As written, the schedule is {verdict}.\n"
    + "# {placing.size} {noun}, the fewest for this order: "
    + "{kept} kept, {placing.size - kept} added, {own.size - kept} removed.\n"
    + if fewest < placing.size { "# In another order, {fewest} would do.\n" } else { "" }
}

fn revised_lines(lines: [Text], placing: [Int]) -> Text {
  var out = "", position = 0, placed = 0
  for at, line in lines {
    if line == "flush" and placing.get(placed) == position {
      placed += 1
      out.add("flush  # {placed}, kept (line {at + 1})\n")
    } else if line == "flush" {
      out.add("# removed: flush (line {at + 1})\n")
    } else {
      words = line.words().list()
      var part = "{words[0]}"
      for name in words[1..] {
        if placing.get(placed) == position {
          placed += 1
          if part != words[0] { out.add("{part}\n") }
          out.add("flush  # {placed}, added\n")
          part = words[0]
        }

        part.add(" {name}")
        position += 1
      }

      out.add("{part}\n")
    }
  }

  out
}

fn explanation(model: Model, order: [Text]) -> Text {
  var out = "", left = model.requirements(order), number = 0
  while left.min_by(need => need.end) is some(witness) {
    number += 1
    out.add("#   flush {number}: {sentence(model, witness.rule)}\n")
    out.add(covered_line(order, witness, "#     "))
    left = left.filter(need => need.start >= witness.end)
  }

  if out.is_empty() { return "" }
  "\n# Why each flush remains. These don't overlap, so no two can share a flush:\n{out}"
}

fn covered_line(order: [Text], need: Requirement, indent: Str) -> Text {
  if order[need.start] == need.rule.earlier { return "" }
  "{indent}and so must {order[need.start]}, which {need.rule.earlier} covers\n"
}

pub fn hopeless_text(model: Model, order: [Text], lines: [Text]) -> Text {
  blamed = model.requirements(order).filter(need => need.start > need.end).min_by(need => need.end)
    else panic("no placing is safe, but no stretch is backward")

  "No flush can make this order safe. The protocol says:\n  {sentence(model, blamed.rule)}\n"
    + covered_line(order, blamed, "  ")
    + "But the schedule has {located(blamed.end, lines)} "
    + "ahead of {located(blamed.start, lines)}.\n"
}

fn located(position: Int, lines: [Text]) -> Text {
  var names = List<Text>()
  for at, line in lines {
    for name in line.words().list()[1..] { names.push("{name} (line {at + 1})") }
  }

  names[position]
}
