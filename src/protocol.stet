// A commit protocol, and the parser for its description.
import ./syntax { Statement }

// An event's position in `Protocol.events`.
pub type EventId = u32

// The things that a schedule has to place.
pub table EventKind | keyword: Str | noun: Str {
  write             | "write"      | "a write"
  announcement      | "announce"   | "an announcement"
}

pub type LinkKind =
  | ordering  // `earlier` has to be durable before `later` begins.
  | checksum  // `later` holds a checksum of `earlier`, and only counts once that is durable too.

// An edge of the dependency graph, and the line of the description that it comes from.
pub data Link { earlier: EventId, later: EventId, kind: LinkKind, line: u32 }

pub fn Link.flipped(self) -> Link { Link { ..self, earlier: @later, later: @earlier } }

pub type Protocol {
  pub readonly events: Map<Text, EventKind> = Map(),
  pub readonly links: List<Link> = [],
  reasons: Map<u32, Text> = Map(),  // By line.
}
  claim every link in @links { link.fits(@events.values()) }

// Only a write can be waited for, be covered or hold a checksum. So no checksum can excuse an
// announcement from waiting.
pub spec fn Link.fits(self, kinds: [EventKind]) -> Bool {
  kinds.get(@earlier) is some(:write)
    and kinds.get(@later) is some(kind)
    and (kind == :write or @kind == :ordering)
}

pub fn Protocol.name(self, event: EventId) -> Str { @events.key_at(event) }
pub fn Protocol.kind(self, event: EventId) -> EventKind { @events.value_at(event) }

// Returns the reason that the description gives for a link, if it gives one.
pub fn Protocol.reason(self, link: Link) -> Str? { (try @reasons.get(link.line))[..] }

// Finds the event that a statement names, which has to be of this kind.
pub fn Protocol.find(self, name: Str, kind: EventKind, statement: Statement) -> EventId {
  claim if succeeds { @events.values().get(result) == kind }

  position = @events.position(name) else fail statement.mistake("`{name}` hasn't been declared")
  event = u32(position)
  if @kind(event) != kind {
    fail statement.mistake("`{name}` is {@kind(event).noun}, not {kind.noun}")
  }

  event
}

// A colon at the end of a name, as in `after C: D:`, would pass the names after it off as a reason.
pub fn Protocol.refuse_hidden_writes(self, statement: Statement) {
  if statement.reason.is_empty() { return }
  if statement.reason.words().all(word => word.ends_with(":") or @events.get(word) == :write) {
    fail statement.mistake("this reason looks like more names, so remove the colon or reword it")
  }
}

pub fn Protocol.parse(text: Str) -> Protocol {
  var protocol = Protocol {}
  syntax.each_statement(text, statement => protocol.add(statement))
  protocol
}

fn Protocol.add(edit self, statement: Statement) {
  match statement.keyword {
    "write" => @add_writes(statement)
    "need" => @add_need(statement)
    "checksum" => @add_checksum(statement)
    "announce" => @add_announcement(statement)
    else => fail statement.mistake(
      "expected write, need, checksum or announce, but found `{statement.keyword}`"
    )
  }

  @refuse_hidden_writes(statement)
  if not statement.reason.is_empty() { @reasons[statement.line] = statement.reason }
}

fn Protocol.add_writes(edit self, statement: Statement) {
  if statement.words.is_empty() { fail statement.mistake("expected `write NAME...`") }
  for name in statement.words { _ = @declare(name, :write, statement) }
}

fn Protocol.add_need(edit self, statement: Statement) {
  words = statement.words
  [_, .., "before", name] =
    words else fail statement.mistake("expected `need WRITE... before WRITE`")

  @link(words[..words.size - 2], @find(name, :write, statement), :ordering, statement)
}

fn Protocol.add_checksum(edit self, statement: Statement) {
  [name, "covers", _, ..] =
    statement.words else fail statement.mistake("expected `checksum WRITE covers WRITE...`")

  @link(statement.words[2..], @find(name, :write, statement), :checksum, statement)
}

fn Protocol.add_announcement(edit self, statement: Statement) {
  [name, "after", _, ..] =
    statement.words else fail statement.mistake("expected `announce NAME after WRITE...`")

  announcement = @declare(name, :announcement, statement)
  @link(statement.words[2..], announcement, :ordering, statement)
}

// The names that are refused here would hide a slip, as in `write a before b` or `write a, b`.
fn Protocol.declare(edit self, name: Str, kind: EventKind, statement: Statement) -> EventId {
  claim if succeeds { @events.values().get(result) == kind }

  if name is "before" | "after" | "covers" | "flush" or name.has(',') {
    fail statement.mistake("`{name}` can't be a name")
  }

  event = u32(@events.size)
  if @events.position_or_insert(name, kind) != event {
    fail statement.mistake("`{name}` is declared twice")
  }

  event
}

fn Protocol.link(edit self, writes: [Str], later: EventId, kind: LinkKind, statement: Statement) {
  proved require @events.values().get(later) is some(found)
    and (found == :write or kind == :ordering)

  for name in writes {
    earlier = @find(name, :write, statement)

    // A block's checksum of itself is common, and orders nothing.
    if kind == :checksum and earlier == later { continue }
    @links.push(Link { earlier, later, kind, line: statement.line })
  }
}
