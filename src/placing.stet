// Places the fewest flushes that leave one in every stretch, and keeps as many as it can of a
// schedule's own.
import ./schedule { Position }
import ./stretches { Stretch, are_served }
import ./terms/promises { are_rising, is_as_good, kept_count }

// Each flush has a witness, which is a stretch that needs it and can't share another's.
pub data Placing { flushes: List<Position>, witnesses: List<Stretch> }

// There's a witness for each flush, which is the only one in it, and no two witnesses overlap.
pub spec fn Placing.is_explained(self) -> Bool {
  @witnesses.size == @flushes.size and are_apart(@witnesses) and every i, witness in @witnesses {
    every j, flush in @flushes { witness.holds(flush) == (i == j) }
  }
}

spec fn are_apart(witnesses: [Stretch]) -> Bool {
  every at in 1..witnesses.size { witnesses[at - 1].end <= witnesses[at].start }
}

// `own` has the positions of the schedule's flushes. Of the placings that are equally good, this
// returns the one whose first flush is latest, then its second, and so on.
pub fn best(take stretches: List<Stretch>, own: [Position], attempt_count: Size) -> Placing {
  proved require every stretch in stretches { stretch.start < stretch.end < attempt_count }
  claim terminates
  claim result.flushes.size <= u32.max_value()
  claim are_rising(result.flushes) and are_served(old stretches, result.flushes)
  claim every other: [Position] {
    if are_served(old stretches, other) { is_as_good(result.flushes, other, own) }
  }

  claim result.is_explained() and every witness in result.witnesses { (old stretches).has(witness) }

  urgent = most_urgent(stretches)
  flushes = best_flushes(urgent, own, attempt_count)
  witnesses = find_witnesses(urgent)

  // The witnesses' ends would serve too, so there are no more flushes than witnesses.
  spec ends = witnesses.map(witness => witness.end)
  prove are_served(urgent, ends)
  proof each_has_one(witnesses, flushes)
  Placing { flushes, witnesses }
}

// The stretch at each position starts there or later, and has room for a flush.
spec fn lie_ahead(urgent: [Stretch], attempt_count: Int) -> Bool {
  urgent.size <= attempt_count and every position, stretch in urgent {
    position <= stretch.start < stretch.end < attempt_count
  }
}

// Until this stretch starts, the next flush is always due by its end.
spec fn is_in_time(urgent: [Stretch], stretch: Stretch) -> Bool {
  stretch.start < urgent.size
    and every position in 0..stretch.start + 1 { urgent[position].end <= stretch.end }
}

// For each position, finds the stretch that ends first among those that start there or later. So
// after a flush at that position, the next is due by that stretch's end. The list stops where no
// stretch is left.
fn most_urgent(take stretches: List<Stretch>) -> List<Stretch> {
  claim every position, found in result { (old stretches).has(found) and position <= found.start }
  claim every stretch in old stretches { is_in_time(result, stretch) }

  stretches.sort_by_int(stretch => stretch.end)
  var urgent = List<Stretch>()
  for at, stretch in stretches {
    invariant every position, found in urgent {
      stretches[..at].has(found) and position <= found.start
    }

    invariant every done in stretches[..at] { is_in_time(urgent, done) }

    urgent.grow_to(Int(stretch.start) + 1, stretch)
  }

  urgent
}

fn best_flushes(urgent: [Stretch], own: [Position], attempt_count: Size) -> List<Position> {
  proved require lie_ahead(urgent, attempt_count)
  claim terminates
  claim are_rising(result) and result.size <= u32.max_value()
  claim every stretch: Stretch {
    if is_in_time(urgent, stretch) {
      any flush in result { stretch.holds(flush) }
    }
  }

  claim every other: [Position] {
    if are_served(urgent, other) { is_as_good(result, other, own) }
  }

  latest = latest_own(own, attempt_count)
  routes = best_routes(urgent, latest)
  var flushes = List<Position>(), position: Position = 0
  while position < urgent.size {
    invariant every flush in flushes { flush <= position }

    // The flushes so far and the route from here add up to the route from the start.
    invariant flushes.size + routes[position].flush_count == routes[0].flush_count
    invariant flushes.size - kept_count(flushes, own) + routes[position].added_count
      <= routes[0].added_count
    decreases routes.size - position

    position = routes[position].next
    flushes.push(position)
  }

  prove every other: [Position] {
    if are_served(urgent, other) { is_as_good(flushes, other, own) }
  } by {
    route_is_best(routes, urgent, latest, own, other, 0)
  }

  flushes
}

spec fn are_latest(latest: [Position], own: [Position]) -> Bool {
  every position, found in latest {
    found <= position and (found == 0 or own.has(found)) and every flush in own {
      if flush <= position { flush <= found }
    }
  }
}

// For each position, finds the last of the schedule's flushes that's no later, or else 0.
fn latest_own(own: [Position], attempt_count: Size) -> List<Position> {
  claim result.size == attempt_count + 1 and are_latest(result, own)

  var latest = List.filled(attempt_count + 1, u32(0))
  for position in own { latest[position] = position }
  for position in 1..latest.size {
    latest[position] = max(latest[position], latest[position - 1])
  }

  latest
}

// The best way to go on from some position: where the next flush goes, how many there are from that
// one on, and how many of those aren't the schedule's own.
type Route { next: Position = 0, flush_count: u32 = 0, added_count: u32 = 0 }

fn Route.is_cheaper(self, other: Route) -> Bool {
  @flush_count < other.flush_count
    or (@flush_count == other.flush_count and @added_count < other.added_count)
}

spec fn Route.costs_at_most(self, flush_count: Int, added_count: Int) -> Bool {
  @flush_count < flush_count or (@flush_count == flush_count and @added_count <= added_count)
}

// The route from this position is in time, and is the cheaper of the two that are worth trying.
spec fn is_chosen(routes: [Route], urgent: [Stretch], latest: [Position], position: Int) -> Bool {
  route = routes.get(position) else return false
  stretch = urgent.get(position) else return route.flush_count == 0 and route.added_count == 0
  own = latest.get(stretch.end) else return false
  after_next = routes.get(route.next) else return false
  after_due = routes.get(stretch.end) else return false
  after_own = routes.get(own) else return false
  position < route.next <= stretch.end
    and route.flush_count == after_next.flush_count + 1
    and (route.added_count == after_next.added_count + 1
      or (route.added_count == after_next.added_count and route.next == own))
    and route.costs_at_most(after_due.flush_count + 1, after_due.added_count + 1)
    and (own <= position or route.costs_at_most(after_own.flush_count + 1, after_own.added_count))
}

spec fn are_chosen(routes: [Route], urgent: [Stretch], latest: [Position]) -> Bool {
  routes.size == latest.size
    and lie_ahead(urgent, routes.size - 1)
    and every position in 0..routes.size { is_chosen(routes, urgent, latest, position) }
}

// A later flush never leaves more to do. So only two places are worth trying for the next one: the
// last that's in time, and the last of the schedule's own that's in time.
fn best_routes(urgent: [Stretch], latest: [Position]) -> List<Route> {
  proved require lie_ahead(urgent, latest.size - 1)
  proved require every position, own in latest { own <= position }
  claim are_chosen(result, urgent, latest)

  var routes = List.filled(latest.size, Route {})
  for position, stretch in reverse urgent {
    invariant every done in position..routes.size { is_chosen(routes, urgent, latest, done) }

    due = stretch.end
    own = latest[due]
    adding = Route {
      next: due,
      flush_count: routes[due].flush_count + 1,
      added_count: routes[due].added_count + 1,
    }

    keeping = Route {
      next: own,
      flush_count: routes[own].flush_count + 1,
      added_count: routes[own].added_count,
    }

    routes[position] = if own > position and keeping.is_cheaper(adding) { keeping } else { adding }
  }

  routes
}

// Any other way to go on has a flush in the most urgent stretch. Moving that to one of the two
// places costs nothing, and the rest of its flushes serve all that's left from there.
proof fn route_is_best(
  routes: [Route],
  urgent: [Stretch],
  latest: [Position],
  own: [Position],
  other: [Position],
  position: Int,
) {
  require are_chosen(routes, urgent, latest), are_latest(latest, own), 0 <= position < routes.size
  require every at in position..urgent.size {
    any flush in other { urgent[at].holds(flush) }
  }

  claim routes[position].costs_at_most(other.size, other.size - kept_count(other, own))
  decreases other.size

  stretch = urgent.get(position) else return
  at = other.find_where(flush => stretch.holds(flush)) else return
  rest = other[..at] + other[at + 1..]
  next = if own.has(other[at]) { latest[stretch.end] } else { stretch.end }
  route_is_best(routes, urgent, latest, own, rest, next)
}

// Each is the most urgent of the stretches that start where the last one ended, or later.
fn find_witnesses(urgent: [Stretch]) -> List<Stretch> {
  proved require every at, stretch in urgent { at <= stretch.start < stretch.end }
  claim terminates
  claim are_apart(result) and every witness in result { urgent.has(witness) }
  claim every stretch: Stretch {
    if is_in_time(urgent, stretch) {
      any witness in result { stretch.holds(witness.end) }
    }
  }

  var found = List<Stretch>(), position: Position = 0
  while urgent.get(position) is some(stretch) {
    decreases max(urgent.size - position, 0)

    found.push(stretch)
    position = stretch.end
  }

  found
}

// Stretches that don't overlap need a flush each, so if there's none to spare, each has just one.
proof fn each_has_one(witnesses: [Stretch], flushes: [Position]) {
  require are_apart(witnesses), are_rising(flushes), are_served(witnesses, flushes)
  require flushes.size <= witnesses.size
  claim witnesses.size == flushes.size
  claim every i, witness in witnesses {
    every j, flush in flushes { witness.holds(flush) == (i == j) }
  }

  prove every i, witness in witnesses {
    every j, flush in flushes {
      if witness.holds(flush) { i == j }
    }
  } by {
    later_have_theirs(witnesses, flushes, i)
  }
}

// Each later witness has a later flush.
proof fn later_have_theirs(witnesses: [Stretch], flushes: [Position], at: Int) {
  require are_apart(witnesses),
    are_rising(flushes),
    are_served(witnesses, flushes),
    0 <= at < witnesses.size
  claim every j, flush in flushes {
    if witnesses[at].holds(flush) { flushes.size - j >= witnesses.size - at }
  }

  decreases witnesses.size - at

  if at + 1 < witnesses.size { later_have_theirs(witnesses, flushes, at + 1) }
}
