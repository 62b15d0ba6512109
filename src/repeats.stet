// Finds the writes that a schedule sends again.
import ./protocol { EventId }
import ./schedule { HandWritten }

// Returns the position of each repeated write's second attempt, in order.
pub fn second_attempts(written: HandWritten) -> List<Int> {
  claim result
    == range_list(0, written.order.size).filter(position => is_second(written.order, position))

  var counts = List.filled(written.positions.size, u32(0)), seconds = List<Int>()
  for position, event in written.order {
    invariant every write, count in counts {
      count == written.order[..position].count(other => other == write)
    }

    counts[event] += 1
    if counts[event] == 2 { seconds.push(position) }
  }

  seconds
}

spec fn is_second(order: [EventId], position: Int) -> Bool {
  order.get(position) is some(event) and order[..position].count(other => other == event) == 1
}
