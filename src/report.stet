// Puts the answers into words.
import ./dependencies { Cycle }
import ./protocol { Link, Protocol }

pub fn cycle(protocol: Protocol, found: Cycle) -> Text {
  var out = "No schedule is possible, because these requirements form a cycle:\n"
  for link in found.links { out.add("  {describe(protocol, link)}\n") }
  out
}

// Says what a link asks for, where it's stated, and why.
fn describe(protocol: Protocol, link: Link) -> Text {
  earlier = protocol.name(link.earlier)
  later = protocol.name(link.later)
  var text = match (link.kind, protocol.kind(link.later)) {
    (:ordering, :write) => "{earlier} must be durable before {later} begins"
    (:ordering, :announcement) => "{earlier} must be durable before {later} is announced"
    (:checksum, _) => "{later} holds a checksum of {earlier}, and doesn't count without it"
  }

  text.add(" (line {link.line})")
  if protocol.remark(link) is some(remark) { text.add(": {remark}") }
  text
}
