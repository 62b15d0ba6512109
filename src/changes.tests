import ./protocol { Protocol }
import ./schedule_parser

fn changes_for(flushes: [Position]) -> List<(Position, ChangeKind)> {
  text = "write a b\nflush\nflush\nwrite c d"
  written = schedule_parser.parse(text, Protocol.parse("write a b c d"))
  between(written, flushes).map(change => (change.position, change.kind))
}

test "each flush is kept, added or removed, in order of position" {
  expect changes_for([]) == [(2, :removed(2)), (2, :removed(3))]
  expect changes_for([1, 2, 3]) == [(1, :added), (2, :kept(2)), (2, :removed(3)), (3, :added)]
}
