// A mistake in one of the input files.
pub data Invalid { line_number: Int?, problem: Problem }

pub type Problem =
  | not_text
  | wrong_field_count
  | blank_in_field
  | duplicate_pair(name: Text)
  | not_a_nucleotide(u8)
  | too_ambiguous(primer: Text, limit: Int)
  | no_pairs
  | missing_header
  | unnamed_sequence
  | lost_header
  | lone_carriage_return
  | no_sequences
  | no_bases

pub fn Invalid.message(self) -> Text {
  if @line_number is some(number) {
    "line {number}: {@problem.message()}"
  } else {
    @problem.message()
  }
}

fn Problem.message(self) -> Text {
  match self {
    :not_text => "a name has to be UTF-8 text with no control characters"
    :wrong_field_count => "expected a name, a forward primer and a reverse primer"
    :blank_in_field => "a name or a primer can't have a space or a tab in it"
    :duplicate_pair(name) => "there's already a pair named {name}"
    :not_a_nucleotide(byte) => "{describe(byte)} isn't a nucleotide code"
    :too_ambiguous(primer, limit) => "{primer} stands for more than {limit.with_noun("sequence", "sequences")} (see --max-expansions)"
    :no_pairs => "there are no primer pairs"
    :missing_header => "expected a FASTA header, which starts with '>'"
    :unnamed_sequence => "the header has no name"
    :lost_header =>
      "this comment has a '>' and lies within a sequence, so a header may be lost in it"
    :lone_carriage_return => "lines have to end with LF or CR LF, not with CR alone"
    :no_sequences => "there are no sequences"
    :no_bases => "there are no bases (a sequence goes on the lines below its header)"
  }
}

fn describe(byte: u8) -> Text {
  if byte is '!'..='~' { "'{Char(byte)}'" } else { "byte 0x{byte.hex(2)}" }
}

pub const blanks = ascii_set(" \t")

// The claims on fields share this set with the code, so they rely on what's in it.
claim every byte: u8 { blanks.has(byte) == (byte is ' ' | '\t') }

const byte_order_mark = "\u{feff}"

// Returns where a line's text starts, after any byte-order marks. Joined files can have one on any
// line, or several if a file had nothing but its mark.
pub fn text_start(line: [u8]) -> Size {
  var start = 0
  while line[start..].starts_with(byte_order_mark) { start += byte_order_mark.size }
  start
}

// Call this on free text, such as a comment. A CR inside it may be another system's line ending,
// and then the lines after it would be skipped along with the text.
pub fn check_one_line(text: [u8]) {
  if text.has('\r') { fail Problem.lone_carriage_return }
}

// Names go into the report as they are, so they mustn't be able to break its rows.
pub fn read_name(bytes: [u8]) -> Text {
  claim if succeeds {
    result == bytes and not result.has('\t') and not result.has('\n')
  }

  name = bytes.utf8() else fail Problem.not_text
  if name.chars.any(char => char.is_unsafe_to_print()) { fail Problem.not_text }
  name
}
