import ./helpers { codes }

fn cut_up(letters: Str, count: Int) -> Text {
  cut(codes(letters), count).map(piece => letters[piece.start..piece.end]).join(" ")
}

expect cut_up("NACGTN", 1) == "NACGTN"
expect cut_up("ACGTACGTACGTACGTACGT", 4) == "ACGTA CGTAC GTACG TACGT"
expect cut_up("GTAAAACGACGGCCAGT", 4) == "GTAAA ACGA CGGC CAGT"

test "ambiguous letters make a piece longer, and Ns between pieces are left out" {
  expect cut_up("RYRYRYACG", 2) == "RYRYRY ACG"
  expect cut_up("ANCNGTAC", 2) == "ANCNG TAC"
  expect cut_up("NNACGNNTACNN", 2) == "ACG TAC"
}

test "every piece has a letter, however little there is to share" {
  expect cut_up("NNNNN", 4) == "N N N N"
  expect cut_up("NNNA", 4) == "N N N A"
  expect cut_up("ANNN", 3) == "A N N"
}
