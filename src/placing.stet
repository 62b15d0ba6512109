// Places the fewest flushes that leave one in every stretch, and keeps as many as it can of a
// schedule's own.
import ./schedule { Position }
import ./stretches { Stretch }

// The reasons don't overlap, and each has the flush with the same index in it.
pub data Placing { flushes: List<Position>, reasons: List<Stretch> }

// `own` has the positions of the schedule's flushes. Of the placings that are equally good, this
// returns the one whose first flush is latest, then its second, and so on.
pub fn best(take stretches: List<Stretch>, own: [Position], event_count: Size) -> Placing {
  require every stretch in stretches { stretch.start < stretch.end < event_count }

  urgent = most_urgent(stretches)
  routes = best_routes(urgent, latest_own(own, event_count))
  Placing { flushes: follow(routes, urgent.size), reasons: reasons(urgent) }
}

// For each position, finds the stretch that ends first among those that start there or later. So
// after a flush at that position, the next is due by that stretch's end. The list stops where no
// stretch is left.
fn most_urgent(take stretches: List<Stretch>) -> List<Stretch> {
  stretches.sort_by_int(stretch => stretch.end)
  var urgent = List<Stretch>()
  for stretch in stretches { urgent.grow_to(Int(stretch.start) + 1, stretch) }
  urgent
}

// For each position, finds the last of the schedule's flushes that's no later, or else 0.
fn latest_own(own: [Position], event_count: Size) -> List<Position> {
  var latest = List.filled(event_count + 1, u32(0))
  for position in own { latest[position] = position }
  for position in 1..latest.size {
    latest[position] = max(latest[position], latest[position - 1])
  }

  latest
}

// The best way to go on from some position: where the next flush goes, how many there are from that
// one on, and how many of those aren't the schedule's own.
type Route { next: Position = 0, flushes: u32 = 0, added: u32 = 0 }

fn Route.is_cheaper(self, other: Route) -> Bool {
  @flushes < other.flushes or (@flushes == other.flushes and @added < other.added)
}

// A later flush never leaves more to do. So only two places are worth trying for the next one: the
// last that's in time, and the last of the schedule's own that's in time.
fn best_routes(urgent: [Stretch], latest_own: [Position]) -> List<Route> {
  var routes = List.filled(latest_own.size, Route {})
  for position, stretch in reverse urgent {
    due = stretch.end
    own = latest_own[due]
    adding = Route { next: due, flushes: routes[due].flushes + 1, added: routes[due].added + 1 }
    keeping = Route { next: own, flushes: routes[own].flushes + 1, added: routes[own].added }
    routes[position] = if own > position and keeping.is_cheaper(adding) { keeping } else { adding }
  }

  routes
}

// Lists the flushes of the route from the start. No stretch starts at `done` or later.
fn follow(routes: [Route], done: Size) -> List<Position> {
  var flushes = List<Position>(), position: Position = 0
  while position < done {
    position = routes[position].next
    flushes.push(position)
  }

  flushes
}

fn reasons(urgent: [Stretch]) -> List<Stretch> {
  var found = List<Stretch>(), position: Position = 0
  while urgent.get(position) is some(stretch) {
    found.push(stretch)
    position = stretch.end
  }

  found
}
