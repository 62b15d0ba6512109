import ./commands
import ./schedule_parser

// ## Long lists, numbers and names

// The model's protocols are too small to show a list or a number that's cut short.
test "a plan and a crash name every write of a wide round" {
  writes = List.filled_by(1000, id => "w{id}").join(" ")
  protocol = Protocol.parse("write a {writes}\nannounce ok after a")
  expect commands.plan(protocol).text.contains("\nwrite a {writes}\n")

  answer =
    commands.check(protocol, schedule_parser.parse("write a {writes}\nannounce ok", protocol))
  expect answer.text.contains("on disk, though not flushed: {writes}\n")
}

test "a safe verdict gives both of its numbers in full" {
  chain = List.filled_by(1000, id => "write w{id + 1}\nneed w{id} before w{id + 1}").join("\n")
  protocol = Protocol.parse("write w0\n{chain}")
  answer =
    commands.check(protocol, schedule_parser.parse("{commands.plan(protocol).text}flush", protocol))
  expect answer.text.ends_with("It has 1,001 flushes, where 1,000 would do.\n")
}

test "a long name isn't printed again for each ordering that its checksum drops" {
  holder = "c".repeat(1000)
  writes = List.filled_by(1000, id => "w{id}").join(" ")
  text = "write {writes} {holder}\nchecksum {holder} covers {writes}\nneed {writes} before {holder}"
  expect commands.plan(Protocol.parse(text)).text.size <= text.size
}
