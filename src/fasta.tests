// Returns each template as NAME=BASES, or else the message for the mistake.
fn parsed(text: Str, full_names: Bool = false) -> Text {
  var parser = Parser.new(full_names), templates = List<Template>()
  {
    for line in text.lines() { parser.add_line(line, template => templates.push(template)) }
    templates.push(parser.finish())
  } catch e {
    return e.message()
  }

  templates.map(template => "{template.name}={template.bases.utf8_lossy()}").join(" ")
}

expect parsed(">one a description\nACG\ntt\n\n> two\n; a comment\nNNxR") == "one=ACGtt two=NNxR"
expect parsed(">empty\n>rna\nAU gu\tC \n>last") == "empty= rna=ATgtC last="
expect parsed(">same\nA\n>same\nC") == "same=A same=C"

expect parsed("\n") == "there are no sequences"
expect parsed("ACGT") == "line 1: expected a FASTA header, which starts with '>'"
expect parsed(">one\nA\n> \nC") == "line 3: the header has no name"
expect parsed(">aligned\nAC--GT") == "line 2: '-' isn't a nucleotide code"
expect parsed(">protein\nMKLV") == "line 2: 'L' isn't a nucleotide code"
expect parsed(">one\nACGT>two\nACGT") == "line 2: '>' isn't a nucleotide code"
expect parsed(">one\rACGT\r") == "line 1: lines have to end with LF or CR LF, not with CR alone"
expect parsed(">\rACGT\r") == "line 1: lines have to end with LF or CR LF, not with CR alone"

test "a full name is the whole header, with one space between words" {
  expect parsed(">\t E. coli \t K12\t\nA\n>E. coli K12\nC", full_names: true)
    == "E. coli K12=A E. coli K12=C"
  expect parsed(">a\u{a0}β > ;b\u{c}\r\r\nA", full_names: true) == "a\u{a0}β > ;b=A"
  expect parsed("> \t\nA", full_names: true) == "line 1: the header has no name"
  expect parsed(">a b\rA\r", full_names: true)
    == "line 1: lines have to end with LF or CR LF, not with CR alone"
}

test "what a name can't have is refused anywhere in a full name" {
  char = each("\u{0}", "\u{b}", "\u{c}", "\u{1b}", "\u{7f}", "\u{85}", "\u{2028}", "\u{202e}")
  header = each(">{char}a b", ">a{char}b", ">a {char} b", ">a b{char}c")
  expect parsed(header, full_names: true)
    == "line 1: a name has to be UTF-8 text with no control characters"
  expect parsed(">a b{char}c\nA") == "a=A"
}

fn has_base_before_a_header(lines: [Str]) -> Bool {
  lines.first_where(line => line == "N" or line == ">t") == "N"
}

test "just a comment with a '>' between two bases of one template is refused" {
  var lines: List<Str> = [">t"]
  for _ in 0..each(0..=5) { lines.push(each(">t", "N", " ", ";a", " ;a>b")) }

  lost = List.filled_by(lines.size, at => at).first_where(at => {
    lines[at] == " ;a>b"
      and has_base_before_a_header(lines[..at].reversed())
      and has_base_before_a_header(lines[at..])
  })

  result = parsed(lines.join("\n"))
  if lost is some(at) {
    expect result.starts_with("line {at + 1}: ") and result.contains("a header may be lost")
  } else {
    expect result == parsed(lines.filter(line => not line.contains(";")).join("\n"))
  }
}
