import ./helpers { codes }

expect codes("acgu") == codes("ACGT")
expect reverse_complement(codes("AACG")) == codes("CGTT")
expect reverse_complement(codes("ACGTRYSWKMBDHVN")) == codes("NBDHVKMWSRYACGT")
expect reverse_complement([]).is_empty()

test "only the nucleotide letters are codes" {
  letter = u8(each(0..256))
  is_code = "ACGTURYSWKMBDHVNacgturyswkmbdhvn".bytes.has(letter)
  expect (Code.from_letter(letter) is not none) == is_code
}

fn expanded(letters: Str) -> Text { expand(codes(letters)).join(" ").utf8_lossy() }

expect expanded("acgt") == "ACGT"
expect expanded("RcY") == "ACC ACT GCC GCT"
expect expanded("S") + expanded("W") + expanded("K") + expanded("M") == "C GA TG TA C"
expect expanded("B") == "C G T" and expanded("D") == "A G T"
expect expanded("H") == "A C T" and expanded("V") == "A C G"
expect expanded("N") == "A C G T"

expect expands_within(codes("ANB"), 12)
expect not expands_within(codes("ANB"), 11)
expect not expands_within(codes("N".repeat(100)), Int.max_value())
