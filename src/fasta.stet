// Reads FASTA a line at a time, so that only one sequence is ever in memory.
import ./invalid { Invalid, Problem }
import ./lines

// `bases` keeps the file's letter case, and has T for U.
pub data Template { name: Text, bases: List<u8> = [] }

pub type Parser {
  full_names: Bool,
  line_number: Int = 0,
  current: Template? = none,
  has_bases: Bool = false,    // whether any template so far has one
  suspect_line: Int? = none,  // the first comment with a '>' after the current template's bases
}

// A template is named by its whole header if `full_names` is set, and otherwise by its first word.
pub fn Parser.new(full_names: Bool) -> Parser { Parser { full_names } }

// If this line starts a template, passes the previous one to `handle`.
pub fn Parser.add_line<E>(edit self, line: [u8], handle: fn(Template) fails E) {
  @line_number += 1
  text = line[lines.text_start(line)..].trim()

  // This comes first, so that a mistake in a header doesn't lose the whole template above it.
  if text.starts_with(">") and @current.take() is some(template) { handle(template) }
  @read(text) catch Problem(problem) { fail Invalid { line_number: @line_number, problem } }
}

// Returns the last template.
pub fn Parser.finish(take self) -> Template {
  last = take @current else fail Invalid { line_number: none, problem: :no_sequences }
  if not @has_bases { fail Invalid { line_number: none, problem: :no_bases } }
  last
}

fn Parser.read(edit self, line: [u8]) {
  if line.is_empty() { return }
  if line.starts_with(";") { return @read_comment(line) }
  if line.strip_prefix(">") is some(header) {
    @current = Template { name: name_in(header, @full_names) }
    @suspect_line = none
    return
  }

  edit template = @current else fail Problem.missing_header
  add_bases(edit template.bases, line)
  @has_bases = true

  // The mistake only shows now that more bases have come, but the line to mend is the comment's.
  if @suspect_line is some(line_number) { fail Invalid { line_number, problem: :lost_header } }
}

// If a file ends in a comment with no line break, that takes in the header of one that's joined to
// it. Any more bases would then be added to the wrong template.
fn Parser.read_comment(edit self, line: [u8]) {
  lines.check_one_line(line)
  follows_bases = @current is some(template) and not template.bases.is_empty()
  if follows_bases and line.has('>') and @suspect_line is none { @suspect_line = @line_number }
}

fn name_in(header: [u8], full_names: Bool) -> Text {
  lines.check_one_line(header)
  first_word = header.words().first() else fail Problem.unnamed_sequence
  if not full_names { return lines.read_name(first_word) }

  // `words` would also split at a form feed, which a name can't have.
  lines.read_name(header.split_in(lines.blanks).filter(word => not word.is_empty()).join(" "))
}

// The letters that are kept as they are. X is how some programs mask repeats.
const kept = ascii_set("ACGTRYSWKMBDHVNXacgtryswkmbdhvnx")

spec fn is_blank(byte: u8) -> Bool { byte is ' ' | '\t' }

spec fn is_allowed(byte: u8) -> Bool {
  is_blank(byte) or byte.upper_ascii() is 'A'..='D' | 'G' | 'H' | 'K' | 'M' | 'N' | 'R'..='Y'
}

spec fn bases_in(line: [u8]) -> [u8] {
  line
    .filter(byte => not is_blank(byte))
    .map(byte => if byte == 'U' { 'T' } else if byte == 'u' { 't' } else { byte })
}

fn add_bases(edit bases: List<u8>, line: [u8]) {
  // Each letter takes up one position, so that no later site is shifted.
  claim if succeeds { bases == old bases + bases_in(line) }
  claim succeeds == line.all(byte => is_allowed(byte))

  plain_end = line.skip(0, kept)
  bases.extend(line[..plain_end])
  prove bases_in(line[..plain_end]) == line[..plain_end]
  for at, byte in line[plain_end..] {
    invariant bases == old bases + bases_in(line[..plain_end + at])
    invariant line[..plain_end + at].all(each => is_allowed(each))

    match byte {
      ' ' | '\t' => {}
      'U' => bases.push('T')
      'u' => bases.push('t')
      _ if kept.has(byte) => bases.push(byte)
      else => fail Problem.not_a_nucleotide(byte)
    }
  }
}
