import ./helpers { codes }

fn positions(primer: Str, strand: Strand, letters: Str) -> List<Int> {
  mismatch_positions(codes(primer), strand, letters)
}

test "positions count from the primer's last letter, on either strand" {
  expect positions("AACGG", :forward, "aAcGg").is_empty()
  expect positions("AACGG", :reverse, "cCgTt").is_empty()
  expect positions("AACGG", :forward, "CACTG") == [2, 5]
  expect positions("AACGG", :reverse, "CAGTG") == [2, 5]
}

test "an ambiguous letter of a primer matches its own bases, read on the primer's strand" {
  expect positions("RRRR", :forward, "ACGT") == [1, 3]
  expect positions("BBBB", :reverse, "ACGT") == [4]
}

test "an ambiguity code or an X in a template is a mismatch, even against an N" {
  letter = each("RYSWKMBDHVNXryswkmbdhvnx".char_list())
  expect positions("NNN", :forward, "{letter}AC") == [3]
  expect positions("NNN", :reverse, "{letter}AC") == [1]
}

fn accepts(mismatches: MismatchLimit, exact_end: LetterCount, letters: Str) -> Bool {
  Tolerance { mismatches, exact_end }.accepts(codes("AAAAA"), :forward, letters)
}

test "a site has to be within both limits" {
  expect accepts(2, 3, "CCAAA") and not accepts(1, 3, "CCAAA") and not accepts(2, 4, "CCAAA")
  expect accepts(1, 0, "AAAAC") and not accepts(3, 1, "AAAAC") and not accepts(0, 0, "AAAAC")
}

test "a primer that's no longer than the exact end has to match throughout" {
  exact_end = each(5, 6, Int.max_value())
  expect accepts(3, exact_end, "AAAAA") and not accepts(3, exact_end, "CAAAA")
}
