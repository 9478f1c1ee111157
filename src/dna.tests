import ./helpers { codes }

expect codes("acgu") == codes("ACGT")
expect reverse_complement(codes("AACG")) == codes("CGTT")
expect reverse_complement(codes("ACGTRYSWKMBDHVN")) == codes("NBDHVKMWSRYACGT")
expect reverse_complement([]).is_empty()

test "only the nucleotide letters are codes" {
  letter = u8(each(0..256))
  is_code = "ACGTURYSWKMBDHVNacgturyswkmbdhvn".bytes.has(letter)
  expect (Code.from_letter(letter) is not none) == is_code
}
