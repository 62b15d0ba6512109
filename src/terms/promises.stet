// The terms in which the claims in commands.stet make their promises to the user. They speak of the
// protocol as it was written, with nothing dropped. A slip here would change what's proved, so this
// is the file to review. None of it is built into the program.
//
// There are six ways to say that a schedule is safe:
//
//   never_loses      promise  No crash can break a requirement. This is what "safe" means to users.
//   is_sound         promise  `never_loses`, of a schedule that has every event.
//   are_enough       promise  `never_loses`, of a hand-written order with other flushes in it.
//   has_every_flush  promise  Each ordering that isn't dropped has a flush between its ends. This
//                             holds just when `never_loses` does.
//   attempts_wait    promise  The same, said of every attempt and without rounds. This follows from
//                             `has_every_flush`, and for a revision from `are_enough`.
//   is_safe          step     Each chain that ends in an ordering has a flush. Of the links that
//                             are kept, this holds just when `has_every_flush` does of them all.
//
// The planner and the search for a crash prove `is_safe`, and lemmas/safety.stet leads from there
// to the rest. It's in steps.stet, with the other shared terms that are only steps in a proof.
//
// The promises also use a few methods, which have to be beside their types: `Crash.is_possible`,
// `Crash.is_losing`, `Placing.is_explained`, `State.can_leave`, `Stretch.holds` and
// `Stretch.is_of`.
import ../crashes { Crash }
import ../disk { State, Trace }
import ../protocol { EventId, EventKind, Link, Protocol }
import ../schedule { Attempts, Position, Round, Schedule }
import ../stretches { Stretch }

// ## Chains and cycles

pub spec fn are_within(links: [Link], event_count: Int) -> Bool {
  every link in links { link.earlier < event_count and link.later < event_count }
}

// A list of links with no limit on its size, for claims about every chain or some chain.
pub spec data Chain { links: List<Link> }

// Each link of the chain is one of `links`, and leads to the next.
pub spec fn is_chain(chain: [Link], links: [Link]) -> Bool {
  (every link in chain { links.has(link) })
    and every at in 1..chain.size { chain[at - 1].later == chain[at].earlier }
}

pub spec fn is_cycle(chain: [Link], links: [Link]) -> Bool {
  is_chain(chain, links) and chain.size > 0 and chain[chain.size - 1].later == chain[0].earlier
}

// Some requirements form a cycle.
pub spec fn is_circular(links: [Link]) -> Bool {
  any chain: Chain { is_cycle(chain.links, links) }
}

pub spec fn ordering_count(chain: [Link]) -> Int { chain.count(link => link.kind == :ordering) }

// ## What a checksum covers

pub spec fn are_checksums(links: [Link]) -> Bool {
  every link in links { link.kind == :checksum }
}

pub spec fn is_checksum_chain(chain: [Link], links: [Link], first: Int, last: Int) -> Bool {
  is_chain(chain, links)
    and chain.size > 0
    and chain[0].earlier == first
    and chain[chain.size - 1].later == last
    and are_checksums(chain)
}

// The holder's checksum covers the write, directly or through other checksums.
pub spec fn covers(links: [Link], holder: Int, write: Int) -> Bool {
  opaque
  any chain: Chain { is_checksum_chain(chain.links, links, write, holder) }
}

// Recovery ignores the holder unless this write is intact.
pub spec fn depends_on(links: [Link], holder: Int, write: Int) -> Bool {
  holder == write or covers(links, holder, write)
}

// A checksum makes this ordering unnecessary.
pub spec fn is_needless(links: [Link], link: Link) -> Bool {
  link.kind == :ordering and covers(links, link.later, link.earlier)
}

// This is the last attempt of the write itself or of one that it covers, whichever is latest.
pub spec fn is_last(time: Int, write: Int, links: [Link], issued: [Attempts]) -> Bool {
  (any part in 0..issued.size { depends_on(links, write, part) and issued[part].last == time })
    and every part in 0..issued.size {
      if depends_on(links, write, part) { issued[part].last <= time }
    }
}

// ## Every crash that the simulated disk could produce

// The power fails at some point in a round. `traces` has what's left of each event, where an
// announcement that was made counts as whole.
pub spec data Outage { round: Int, traces: List<Trace> }

// The state of a write once all of this round's have been issued. A power cut that comes sooner
// leaves nothing new, since any attempt may be lost until it's flushed.
pub spec fn state_at(round: Int, issued: Attempts) -> State {
  if round < issued.first { return :unwritten }
  if round < issued.last { :timed_out } else if round == issued.last { :cached } else { :durable }
}

pub spec fn Outage.is_possible(self, rounds: [Attempts]) -> Bool {
  @traces.size == rounds.size
    and every event, trace in @traces { state_at(@round, rounds[event]).can_leave(trace) }
}

// Recovery accepts a write if it's whole, and so is all that its checksum covers.
pub spec fn Outage.accepts(self, links: [Link], write: Int) -> Bool {
  every part, trace in @traces {
    if depends_on(links, write, part) { trace == :whole }
  }
}

// The later event has had an effect, though recovery doesn't accept the earlier write. Even a torn
// write has one, unless it holds a checksum of the earlier write, which lets recovery ignore it.
pub spec fn Outage.breaks(self, links: [Link], link: Link) -> Bool {
  has_effect = if covers(links, link.later, link.earlier) {
    @accepts(links, link.later)
  } else {
    @traces.get(link.later) is some(:torn | :whole)
  }

  link.kind == :ordering and has_effect and not @accepts(links, link.earlier)
}

// ## Safe schedules

// No crash can break a requirement.
pub spec fn never_loses(rounds: [Attempts], links: [Link]) -> Bool {
  every outage: Outage {
    if outage.is_possible(rounds) {
      every link in links { not outage.breaks(links, link) }
    }
  }
}

// The schedule has every event, and no crash can break a requirement.
pub spec fn is_sound(schedule: Schedule, protocol: Protocol) -> Bool {
  schedule.places(protocol.events.size) and never_loses(schedule.rounds, protocol.links)
}

// No schedule has more flushes than a Round can count.
spec fn round_at(position: Int, flushes: [Position]) -> Round {
  u32(min(flushes.count(flush => flush <= position), u32.max_value()))
}

// Each event's rounds, if the attempts stay at their positions and these are the only flushes.
pub spec fn rounds_with(flushes: [Position], positions: [Attempts]) -> [Attempts] {
  positions.map(at => Attempts {
    first: round_at(at.first, flushes),
    last: round_at(at.last, flushes),
  })
}

// No crash can break a requirement, if these are the flushes for this order.
pub spec fn are_enough(flushes: [Position], positions: [Attempts], links: [Link]) -> Bool {
  never_loses(rounds_with(flushes, positions), links)
}

// If this is an ordering that no checksum makes unnecessary, it has a flush between its two ends,
// and so has each write that its earlier end covers.
pub spec fn has_its_flush(link: Link, rounds: [Attempts], links: [Link]) -> Bool {
  if link.kind == :ordering and not is_needless(links, link) {
    link.later < rounds.size and every write, round in rounds {
      if depends_on(links, link.earlier, write) { round.last < rounds[link.later].first }
    }
  }
}

pub spec fn has_every_flush(rounds: [Attempts], links: [Link]) -> Bool {
  are_within(links, rounds.size) and every link in links { has_its_flush(link, rounds, links) }
}

// Success is only announced once all that it waits for is flushed, whatever the checksums say.
pub spec fn announcements_wait(rounds: [Attempts], protocol: Protocol) -> Bool {
  rounds.size == protocol.events.size and every link in protocol.links {
    if protocol.events.values()[link.later] == :announcement {
      every write, round in rounds {
        if depends_on(protocol.links, link.earlier, write) { round.last < rounds[link.later].first }
      }
    }
  }
}

// One of the flushes follows every attempt of this write, and is no later than `deadline`.
pub spec fn is_flushed_by(
  write: Int,
  deadline: Int,
  order: [EventId],
  flushes: [Position],
) -> Bool {
  every sent, event in order {
    if event == write {
      any flush in flushes { sent < flush <= deadline }
    }
  }
}

// Nothing is attempted or announced until a flush has followed every attempt of what it waits for.
pub spec fn attempts_wait(order: [EventId], flushes: [Position], links: [Link]) -> Bool {
  every link in links {
    if link.kind == :ordering and not is_needless(links, link) {
      every begun, event in order {
        every write in order {
          if event == link.later and depends_on(links, link.earlier, write) {
            is_flushed_by(write, begun, order, flushes)
          }
        }
      }
    }
  }
}

// ## Plans

// Some sound schedule has this many flushes, and none has fewer.
pub spec fn is_fewest(flush_count: Int, protocol: Protocol) -> Bool {
  (any best: Schedule { is_sound(best, protocol) and best.flush_count == flush_count })
    and every other: Schedule {
      if is_sound(other, protocol) { flush_count <= other.flush_count }
    }
}

// The chain has an ordering for each flush, and no checksum makes one of those unnecessary.
pub spec fn explains(chain: [Link], flush_count: Int, links: [Link]) -> Bool {
  is_chain(chain, links)
    and ordering_count(chain) == flush_count
    and every link in chain { not is_needless(links, link) }
}

// ## Crash examples

// What a crash example leaves. It tears no write, and its round's announcements have been made.
pub spec fn outage_of(crash: Crash, kinds: [EventKind], rounds: [Attempts]) -> Outage {
  round = rounds.get(crash.broken.later)?.first else 0
  traces = range_list(0, rounds.size).map(event => {
    is_announced = kinds.get(event) is some(:announcement)
      and rounds.get(event) is some(made)
      and made.first <= round
    if is_announced or crash.fates.get(event) is some(:flushed | :landed) {
      Trace.whole
    } else {
      Trace.absent
    }
  })

  Outage { round, traces }
}

// The disk could produce this crash, and it breaks the requirement that it cites.
pub spec fn is_real_loss(crash: Crash, rounds: [Attempts], protocol: Protocol) -> Bool {
  kinds = protocol.events.values()
  outage = outage_of(crash, kinds, rounds)
  crash.is_possible(kinds, rounds)
    and crash.is_losing(kinds, protocol.links)
    and outage.is_possible(rounds)
    and outage.breaks(protocol.links, crash.broken)
}

// A crash only calls a write flushed if a flush followed all its attempts, before the event that
// came too soon.
pub spec fn flushed_in_time(crash: Crash, order: [EventId], flushes: [Position]) -> Bool {
  every write, fate in crash.fates {
    every begun, event in order {
      if fate == :flushed and event == crash.broken.later {
        is_flushed_by(write, begun, order, flushes)
      }
    }
  }
}

// ## Revisions

// No flushes can make this order safe.
pub spec fn is_hopeless(positions: [Attempts], links: [Link]) -> Bool {
  every flushes: [Position] { not are_enough(flushes, positions, links) }
}

pub spec fn are_rising(flushes: [Position]) -> Bool {
  every j in 0..flushes.size {
    every i in 0..j { flushes[i] < flushes[j] }
  }
}

pub spec fn kept_count(flushes: [Position], own: [Position]) -> Int {
  flushes.count(flush => own.has(flush))
}

// `other` doesn't have fewer flushes, and if it has as few, it doesn't keep more.
pub spec fn is_as_good(flushes: [Position], other: [Position], own: [Position]) -> Bool {
  flushes.size < other.size
    or (flushes.size == other.size and kept_count(other, own) <= kept_count(flushes, own))
}

// These flushes are enough. No fewer would be, and no others as few keep more of `own`.
pub spec fn are_best(
  flushes: [Position],
  own: [Position],
  positions: [Attempts],
  links: [Link],
) -> Bool {
  are_rising(flushes) and are_enough(flushes, positions, links) and every other: [Position] {
    if are_enough(other, positions, links) { is_as_good(flushes, other, own) }
  }
}

// This is the stretch of one of the protocol's orderings, which no checksum makes unnecessary.
pub spec fn is_required(stretch: Stretch, positions: [Attempts], links: [Link]) -> Bool {
  stretch.is_of(links, positions) and not is_needless(links, stretch.link)
}
