import ./helpers { codes }

test "fields are split at spaces, tabs or commas, and comments are skipped" {
  panel = parse("\u{feff}# name forward reverse\r\n\r\none\tacg \t TTR\r\ntwo,GG, CC", 2)
  expect panel.pairs
    == [Pair { name: "one", forward: 0, reverse: 1 }, Pair { name: "two", forward: 2, reverse: 3 }]
  expect panel.primers.map(primer => primer.name) == ["one.F", "one.R", "two.F", "two.R"]
  expect panel.primers[1].codes == codes("TTR")
}

test "a sequence that's listed again is the same primer" {
  panel = parse("one ACG TT\ntwo GG acg\nthree CC CC", 1)
  expect panel.pairs.map(pair => (pair.forward, pair.reverse)) == [(0, 1), (2, 0), (3, 3)]
  expect [0, 1, 2, 3].map(primer => panel.pairs_with(primer, primer)) == [[0, 1], [0], [1], [2]]
  expect [0, 1, 2, 3].map(primer => panel.pairs_with(primer, 0)) == [[0, 1], [0], [1], []]
}

fn refusal(text: Str) -> Text {
  _ = parse(text, 8) catch e { return e.message() }
  "accepted"
}

expect refusal("# nothing\n") == "there are no primer pairs"
expect refusal("\none ACG") == "line 2: expected a name, a forward primer and a reverse primer"
expect refusal("one A C G") == "line 1: expected a name, a forward primer and a reverse primer"
expect refusal("one,,ACG") == "line 1: expected a name, a forward primer and a reverse primer"
expect refusal("one,A,C,G") == "line 1: expected a name, a forward primer and a reverse primer"
expect refusal("one\tacg  TTR") == "line 1: expected a name, a forward primer and a reverse primer"
expect refusal("one AACG,CNGA") == "line 1: expected a name, a forward primer and a reverse primer"
expect refusal("gene A,A,C") == "line 1: a name or a primer can't have a space or a tab in it"
expect refusal("one,A,C\tG") == "line 1: a name or a primer can't have a space or a tab in it"
expect refusal(",,,\n # one, two\t,,x\n") == "there are no primer pairs"
expect refusal("one A C\none G T") == "line 2: there's already a pair named one"
expect refusal("one AIG C") == "line 1: 'I' isn't a nucleotide code"
expect refusal("one A Cé") == "line 1: byte 0xc3 isn't a nucleotide code"
expect refusal("o\u{1b}ne A C") == "line 1: a name has to be UTF-8 text with no control characters"

expect refusal("one A C\rtwo G T")
  == "line 1: lines have to end with LF or CR LF, not with CR alone"

expect refusal("# one\r\r\ntwo G T") == "accepted"
expect refusal("one NR NY") == "accepted"

expect refusal("one A BB")
  == "line 1: one.R stands for more than 8 sequences (see --max-expansions)"

type Cell = empty | one_word | two_words

// Every word would do as a name or a primer, so a row that's split wrongly isn't refused by luck.
const cell_words: List<Text> = ["AA", "CC", "GG", "TT", "AC"]

fn cell_text(cell: Cell, column: Int, gap: Str) -> Text {
  match cell {
    :empty => ""
    :one_word => cell_words[column]
    :two_words => "{cell_words[column]}{gap}GT"
  }
}

test "every row of up to five cells is read as it was written, or refused" {
  // `gap` goes around each cell, and between its words. It's never of a kind that would separate.
  (separator, gap) = each((",", " "), (",", "\t"), ("\t", " "), (" ", ""))
  (padding, margin) = each(("", ""), (gap, " \t"))
  var cells = List<Cell>()
  for _ in 0..each(1..=5) { cells.push(each(Cell.all)) }

  texts = List.filled_by(cells.size, column => cell_text(cells[column], column, gap))
  row = margin + texts.map(text => padding + text + padding).join(separator) + margin
  file = "first A C\n{row}\n"
  filled = texts.filter(text => not text.is_empty())
  is_pair = filled.size == 3
    and filled.all(text => text.words().count() == 1)
    and (separator != "," or filled == texts[..3])

  if filled.is_empty() {
    expect parse(file, 1).pairs.size == 1
  } else if is_pair {
    panel = parse(file, 1)
    expect panel.pairs.map(pair => pair.name) == ["first", filled[0]]
    expect panel.primers[panel.pairs[1].forward].codes == codes(filled[1])
    expect panel.primers[panel.pairs[1].reverse].codes == codes(filled[2])
  } else {
    expect parse(file, 1) fails Invalid { line_number: some(2), .. }
  }
}
