// The mistakes that an input file can have, and their messages.

// `line_number` is none for a mistake in the file as a whole.
pub data Invalid { line_number: Int?, problem: Problem }

pub type Problem =
  | not_text
  | wrong_field_count
  | blank_in_field
  | duplicate_pair(name: Text)
  | not_a_nucleotide(u8)
  | too_ambiguous(primer: Text, limit: Int)
  | no_pairs
  | missing_header
  | unnamed_sequence
  | lost_header
  | lone_carriage_return
  | no_sequences
  | no_bases

pub fn Invalid.message(self) -> Text {
  if @line_number is some(number) {
    "line {number}: {@problem.message()}"
  } else {
    @problem.message()
  }
}

fn Problem.message(self) -> Text {
  match self {
    :not_text => "a name has to be UTF-8 text with no control characters"
    :wrong_field_count => "expected a name, a forward primer and a reverse primer"
    :blank_in_field => "a name or a primer can't have a space or a tab in it"
    :duplicate_pair(name) => "there's already a pair named {name}"
    :not_a_nucleotide(byte) => "{describe(byte)} isn't a nucleotide code"
    :too_ambiguous(primer, limit) => "{primer} stands for more than {limit.with_noun("sequence", "sequences")} (see --max-expansions)"
    :no_pairs => "there are no primer pairs"
    :missing_header => "expected a FASTA header, which starts with '>'"
    :unnamed_sequence => "the header has no name"
    :lost_header =>
      "this comment has a '>' and lies within a sequence, so a header may be lost in it"
    :lone_carriage_return => "lines have to end with LF or CR LF, not with CR alone"
    :no_sequences => "there are no sequences"
    :no_bases => "there are no bases (a sequence goes on the lines below its header)"
  }
}

fn describe(byte: u8) -> Text {
  if byte is '!'..='~' { "'{Char(byte)}'" } else { "byte 0x{byte.hex(2)}" }
}
