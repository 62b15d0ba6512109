// Puts the answers into words.
import ./dependencies { Cycle }
import ./planner { Plan }
import ./protocol { Link, Protocol }

// The explanations are comments, so that the whole report can be read back as a schedule.
pub fn plan(protocol: Protocol, found: Plan, dropped: [Link]) -> Text {
  var out = "# {flushes(found.schedule.flush_count)}, the fewest possible.\n"
  out.add(found.schedule.format(protocol))

  if not found.chain.is_empty() {
    out.add("\n# Why each flush remains. These form one chain, so no two can share a flush:\n")
  }

  for link in found.chain {
    label = match link.kind {
      :ordering => "flush {found.schedule.rounds[link.later]}:"
      :checksum => "     and"
    }

    out.add("#   {label} {describe(protocol, link)}\n")
  }

  if not dropped.is_empty() {
    out.add("\n# Dropped, because the later write's checksum covers the earlier one:\n")
  }

  for link in dropped {
    earlier = protocol.name(link.earlier)
    out.add("#   {earlier} before {protocol.name(link.later)} (line {link.line})\n")
  }

  out
}

pub fn cycle(protocol: Protocol, found: Cycle) -> Text {
  var out = "No schedule is possible, because these requirements form a cycle:\n"
  for link in found.links { out.add("  {describe(protocol, link)}\n") }
  out
}

fn flushes(count: Int) -> Text { count.with_noun("flush", "flushes") }

// Says what a link asks for, where it's stated, and why.
fn describe(protocol: Protocol, link: Link) -> Text {
  earlier = protocol.name(link.earlier)
  later = protocol.name(link.later)
  var text = match (link.kind, protocol.kind(link.later)) {
    (:ordering, :write) => "{earlier} must be durable before {later} begins"
    (:ordering, :announcement) => "{earlier} must be durable before {later} is announced"
    (:checksum, _) => "{later} holds a checksum of {earlier}, and doesn't count without it"
  }

  text.add(" (line {link.line})")
  if protocol.remark(link) is some(remark) { text.add(": {remark}") }
  text
}
