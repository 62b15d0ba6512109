// Works out which flushes a revision keeps, adds and removes.
import ./schedule { HandWritten, Position }

// The lines are those of the schedule's own flushes.
pub type ChangeKind = kept(line: u32) | added | removed(line: u32)

pub data Change { position: Position, kind: ChangeKind }

// Merges the schedule's own flushes with the rising ones that replace them, in order of position.
// Of several of its own at one position, only the first can be kept.
pub fn between(written: HandWritten, flushes: [Position]) -> List<Change> {
  var changes = List<Change>(), placed = 0
  for at, own in written.flushes {
    while flushes.get(placed) is some(position) and position < own {
      changes.push(Change { position, kind: :added })
      placed += 1
    }

    line = written.flush_lines[at]
    if flushes.get(placed) == own {
      changes.push(Change { position: own, kind: :kept(line) })
      placed += 1
    } else {
      changes.push(Change { position: own, kind: :removed(line) })
    }
  }

  for position in flushes[placed..] { changes.push(Change { position, kind: :added }) }

  changes
}
