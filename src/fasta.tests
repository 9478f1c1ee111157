// Returns each template as NAME=BASES, or else the message for the mistake.
fn parsed(text: Str) -> Text {
  var parser = Parser.new(), templates = List<Template>()
  {
    for line in text.lines() { parser.add_line(line, template => templates.push(template)) }
    templates.push(parser.finish())
  } catch e {
    return e.message()
  }

  templates.map(template => "{template.name}={template.bases.utf8_lossy()}").join(" ")
}

expect parsed(">one a description\nACG\ntt\n\n> two\n; a comment\nNNxR") == "one=ACGtt two=NNxR"
expect parsed(">empty\n>rna\nAU gu\tC \n>last") == "empty= rna=ATgtC last="
expect parsed(">same\nA\n>same\nC") == "same=A same=C"

expect parsed("\n") == "there are no sequences"
expect parsed("ACGT") == "line 1: expected a FASTA header, which starts with '>'"
expect parsed(">one\nA\n> \nC") == "line 3: the header has no name"
expect parsed(">aligned\nAC--GT") == "line 2: '-' isn't a nucleotide code"
expect parsed(">protein\nMKLV") == "line 2: 'L' isn't a nucleotide code"
expect parsed(">one\nACGT>two\nACGT") == "line 2: '>' isn't a nucleotide code"
expect parsed(">one\rACGT\r") == "line 1: lines have to end with LF or CR LF, not with CR alone"
expect parsed(">\rACGT\r") == "line 1: lines have to end with LF or CR LF, not with CR alone"
