// A schedule, and its text.
import ./protocol { EventId, Protocol }

// A round is the stretch between two flushes, numbered by how many flushes come before it. The disk
// may reorder the writes in a round, so a schedule doesn't keep their order.
pub type Round = u32

// `rounds` has each event's round.
pub data Schedule { rounds: List<Round>, flush_count: Round }

// Returns the events of each round.
pub fn Schedule.groups(self) -> List<List<EventId>> {
  var groups = List.filled(Int(@flush_count) + 1, List<EventId>())
  for event, round in @rounds { groups[round].push(u32(event)) }
  groups
}

pub fn Schedule.format(self, protocol: Protocol) -> Text {
  var out = ""
  for round, events in @groups() {
    if round > 0 { out.add("flush  # {round}\n") }

    // Announcements go first, so that nobody waits for writes that they don't need.
    var writes = ""
    for event in events {
      match protocol.kind(event) {
        :announcement => out.add("announce {protocol.name(event)}\n")
        :write => writes.add(" {protocol.name(event)}")
      }
    }

    if not writes.is_empty() { out.add("write{writes}\n") }
  }

  out
}
