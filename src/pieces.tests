import ./helpers { codes }

fn cut_up(letters: Str, count: Int) -> Text {
  cut(codes(letters), count).map(piece => letters[piece.start..piece.end]).join(" ")
}

expect cut_up("NACGTN", 1) == "NACGTN"
expect cut_up("ACGTACGTACGTACGTACGT", 4) == "ACGTA CGTAC GTACG TACGT"
expect cut_up("GTAAAACGACGGCCAGT", 4) == "GTAAA ACGA CGGC CAGT"

test "ambiguous letters make a piece longer, and Ns between pieces are left out" {
  expect cut_up("RYRYRYACG", 2) == "RYRYRY ACG"
  expect cut_up("ANCNGTAC", 2) == "ANCNG TAC"
  expect cut_up("NNACGNNTACNN", 2) == "ACG TAC"
}

test "every piece has a letter, however little there is to share" {
  expect cut_up("NNNNN", 4) == "N N N N"
  expect cut_up("NNNA", 4) == "N N N A"
  expect cut_up("ANNN", 3) == "A N N"
}

fn narrow(letters: Str, budget: Budget, strand: Strand = :forward) -> Text {
  part = Piece { start: 0, end: letters.size }.narrowed(codes(letters), strand, budget)
  letters[part.start..part.end]
}

test "a piece is kept whole if it's within the budget" {
  expect narrow("ACGTACGTACGTACGTACGTACGT", 1) == "ACGTACGTACGTACGTACGTACGT"
  expect narrow("NACGTR", 8) == "NACGTR"
  expect narrow("NACGTR", 7) == "ACGTR"
}

test "a larger budget takes in more ambiguous letters, but no Ns at the ends" {
  expect [1, 2, 3, 13].map(budget => narrow("NACNGTACNGGTNNN", budget))
    == ["GTAC", "GTACNGG", "GTACNGGT", "ACNGTACNGGT"]
  expect narrow("NNNN", each(1, 255)) == "N"
}

test "of the parts that are ample, the one nearest the 3' end is taken" {
  (long, short) = ("ACGT".repeat(8), "GGCC".repeat(4))
  expect narrow("{long}NNNNNN{short}", 256, :forward) == short
  expect narrow("{short}NNNNNN{long}", 256, :reverse) == short
  expect narrow("{long}NNNNNN{short[1..]}", 256, :forward) == long
}

test "an ambiguous part stops as soon as it's ample" {
  expect narrow("ARC{"G".repeat(30)}NNNNN", 256, :reverse) == "ARC{"G".repeat(14)}"
}
