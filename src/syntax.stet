// What protocols and schedules have in common: a statement on each line, written as
// `KEYWORD WORD... : reason  # comment`.

// Events and links take at least two bytes of input each, so this keeps them within the 2^30 that a
// graph can hold, and keeps line numbers within a u32.
pub const max_input_bytes = 1 << 31

const byte_order_mark = "\u{feff}"

pub data Statement { line: u32, keyword: Str, words: [Str], reason: Str }
pub data Mistake { line: u32?, message: Text }

pub fn Statement.mistake(self, message: Str) -> Mistake { Mistake { line: @line, message } }

// Calls `handle` for each line that has a statement.
pub fn each_statement(text: Str, handle: fn(Statement) fails Mistake) {
  var words = List<Str>(), line: u32 = 0
  for whole_line in text.trim_prefix(byte_order_mark).split('\n') {
    line += 1
    content = whole_line.trim_suffix("\r")
    if not is_printable(content) {
      fail Mistake { line, message: "there's a control character" }
    }

    (code, _) = content.cut('#')
    (head, reason) = code.cut(':')
    refuse_cut_name(content, head.size, line)
    words.clear()
    for word in head.words() { words.push(word) }
    if words.first() is some(keyword) {
      handle(Statement { line, keyword, words: words[1..], reason: (reason else "").trim() })
    } else if reason is not none {
      fail Mistake { line, message: "expected a statement before the colon" }
    }
  }
}

// A statement's words end at `end`. If that's inside a name such as `inode:7` or `page#1`, the rest
// of the line would pass for a reason or a comment, and its requirements would be lost.
fn refuse_cut_name(content: [u8], end: Size, line: u32) {
  if content[end..] is [':', next, ..] and not next.is_space() {
    fail Mistake {
      line,
      message: "a name can't hold a colon, and a reason needs a space after its colon",
    }
  }

  if content[end..] is ['#', ..] and content[..end] is [.., previous] and not previous.is_space() {
    fail Mistake {
      line,
      message: "a name can't hold a `#`, and a comment needs a space before its `#`",
    }
  }
}

const plain_ascii = ascii_set_where(c => c is ' '..='~' | '\t')

// Names and reasons are printed back, so they mustn't hold anything that a terminal would act on.
// Nor may a comment, where a lone CR would make the rest look like a statement.
fn is_printable(content: Str) -> Bool {
  content.bytes.skip(0, plain_ascii) == content.size
    or content.chars.all(c => c == '\t' or not c.is_unsafe_to_print())
}
