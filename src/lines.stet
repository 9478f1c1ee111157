// What the primer file and the FASTA file share in how a line is read.
import ./invalid { Problem }

pub const blanks = ascii_set(" \t")

// The claims on fields share this set with the code, so they rely on what's in it.
claim every byte: u8 { blanks.has(byte) == (byte is ' ' | '\t') }

const byte_order_mark = "\u{feff}"

// Returns where a line's text starts, after any byte-order marks. Joined files can have one on any
// line, or several if a file had nothing but its mark.
pub fn text_start(line: [u8]) -> Size {
  var start = 0
  while line[start..].starts_with(byte_order_mark) { start += byte_order_mark.size }
  start
}

// Call this on free text, such as a comment. A CR inside it may be another system's line ending,
// and then the lines after it would be skipped along with the text.
pub fn check_one_line(text: [u8]) {
  if text.has('\r') { fail Problem.lone_carriage_return }
}

// Names go into the report as they are, so they mustn't be able to break its rows.
pub fn read_name(bytes: [u8]) -> Text {
  claim if succeeds {
    result == bytes and not result.has('\t') and not result.has('\n')
  }

  name = bytes.utf8() else fail Problem.not_text
  if name.chars.any(char => char.is_unsafe_to_print()) { fail Problem.not_text }
  name
}
