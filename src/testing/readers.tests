// Reads the program's printed answers back, without its own parsers.
import ../commands { Answer }
import ./model { Model, Rule }
import ./wording { sentence }

// A schedule's steps, each of which is a name or "flush". A plan or a revision is a schedule too.
pub fn steps_in(schedule: Str) -> List<Text> {
  words = schedule.lines().flat_map(line => line.cut('#').0.words().map(word => "{word}"))
  words.filter(word => word != "write" and word != "announce")
}

// How many events come before each flush.
pub fn flush_positions(steps: [Text]) -> List<Int> {
  var positions = List<Int>()
  for at, step in steps {
    if step == "flush" { positions.push(at - positions.size) }
  }

  positions
}

// The rules that an answer cites, in order. Each has to be one of the model's.
pub fn cited(model: Model, answer: Answer) -> List<Rule> {
  lines = answer.text.lines().filter(line => line.contains(" must ") or line.contains(" holds "))
  lines.map(line => {
    model.rules.first_where(rule => line.ends_with(" {sentence(model, rule)}"))
      else panic("no rule says {line}")
  })
}

// The words that follow `label`, on every line that starts with it.
pub fn listed(answer: Answer, label: Str) -> List<Text> {
  rests = answer.text.lines().filter_map(line => line.trim().strip_prefix(label))
  rests.flat_map(rest => rest.words().map(word => "{word}"))
}
