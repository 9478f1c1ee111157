// The IUPAC nucleotide codes, and sequences of them.

// `bases` holds the concrete bases that a code stands for.
pub table Code | bases: Str {
  a            | "A"
  c            | "C"
  g            | "G"
  t            | "T"
  r            | "AG"
  y            | "CT"
  s            | "CG"
  w            | "AT"
  k            | "GT"
  m            | "AC"
  b            | "CGT"
  d            | "AGT"
  h            | "ACT"
  v            | "ACG"
  n            | "ACGT"
}

// Reads a letter in either case. RNA's U binds as T does, so it's read as T.
pub fn Code.from_letter(letter: u8) -> Code? {
  lower = letter.lower_ascii()
  if lower == 'u' { :t } else { Code.from_name("{Char(lower)}") }
}

pub fn Code.complement(self) -> Code {
  // A pairs with T and C with G, whichever of its bases a code turns out to be.
  claim @bases.has('A') == result.bases.has('T'), @bases.has('T') == result.bases.has('A')
  claim @bases.has('C') == result.bases.has('G'), @bases.has('G') == result.bases.has('C')

  match self {
    :a => :t
    :t => :a
    :c => :g
    :g => :c
    :r => :y
    :y => :r
    :k => :m
    :m => :k
    :b => :v
    :v => :b
    :d => :h
    :h => :d
    :s | :w | :n => self
  }
}

// Returns the opposite strand, read from its own 5' end.
pub fn reverse_complement(codes: [Code]) -> List<Code> {
  claim result.size == codes.size
  claim every at in 0..codes.size { result[at] == codes[codes.size - 1 - at].complement() }

  codes.reversed().map(code => code.complement())
}

pub proof fn reverse_complement_undoes_itself(codes: [Code]) {
  claim reverse_complement(reverse_complement(codes)) == codes
}
