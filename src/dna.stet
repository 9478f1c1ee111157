// The IUPAC nucleotide codes, and sequences of them.

// `bases` holds the concrete bases that a code stands for.
pub table Code | bases: Str {
  a            | "A"
  c            | "C"
  g            | "G"
  t            | "T"
  r            | "AG"
  y            | "CT"
  s            | "CG"
  w            | "AT"
  k            | "GT"
  m            | "AC"
  b            | "CGT"
  d            | "AGT"
  h            | "ACT"
  v            | "ACG"
  n            | "ACGT"
}

// Reads a letter in either case. RNA's U binds as T does, so it's read as T.
pub fn Code.from_letter(letter: u8) -> Code? {
  lower = letter.lower_ascii()
  if lower == 'u' { :t } else { Code.from_name("{Char(lower)}") }
}

// Whether a template's letter, in either case, is a base that the code stands for.
pub fn Code.matches(self, letter: u8) -> Bool { @bases.bytes.has(letter.upper_ascii()) }

pub fn Code.complement(self) -> Code {
  // A pairs with T and C with G, whichever of its bases a code turns out to be.
  claim @bases.has('A') == result.bases.has('T'), @bases.has('T') == result.bases.has('A')
  claim @bases.has('C') == result.bases.has('G'), @bases.has('G') == result.bases.has('C')

  match self {
    :a => :t
    :t => :a
    :c => :g
    :g => :c
    :r => :y
    :y => :r
    :k => :m
    :m => :k
    :b => :v
    :v => :b
    :d => :h
    :h => :d
    :s | :w | :n => self
  }
}

// Returns the opposite strand, read from its own 5' end.
pub fn reverse_complement(codes: [Code]) -> List<Code> {
  claim result.size == codes.size
  claim every at in 0..codes.size { result[at] == codes[codes.size - 1 - at].complement() }
  claim degeneracy(result) == degeneracy(codes) by { strands_are_equally_ambiguous(codes, result) }

  codes.reversed().map(code => code.complement())
}

pub proof fn reverse_complement_undoes_itself(codes: [Code]) {
  claim reverse_complement(reverse_complement(codes)) == codes
}

// Whether `bases` is one of the concrete sequences that `codes` stands for.
pub spec fn stands_for(codes: [Code], bases: [u8]) -> Bool {
  bases.size == codes.size and every at in 0..codes.size { codes[at].bases.bytes.has(bases[at]) }
}

// How many concrete sequences `codes` stands for.
pub spec fn degeneracy(codes: [Code]) -> Int {
  claim result >= 1

  last = codes.last() else return 1
  degeneracy(codes[..codes.size - 1]) * last.bases.size
}

proof fn degeneracy_from_the_front(codes: [Code]) {
  require codes.size > 0
  claim degeneracy(codes) == codes[0].bases.size * degeneracy(codes[1..])

  if codes.size > 1 { degeneracy_from_the_front(codes[..codes.size - 1]) }
}

proof fn strands_are_equally_ambiguous(codes: [Code], opposite: [Code]) {
  require opposite.size == codes.size
  require every at in 0..codes.size { opposite[at] == codes[codes.size - 1 - at].complement() }
  claim degeneracy(opposite) == degeneracy(codes)

  if codes.size > 0 {
    degeneracy_from_the_front(opposite)
    strands_are_equally_ambiguous(codes[..codes.size - 1], opposite[1..])
  }
}

// Counts without expanding, so that a long run of Ns is refused at once.
pub fn expands_within(codes: [Code], limit: Int) -> Bool {
  claim result == (degeneracy(codes) <= limit)

  var count: Int? = 1
  for at, code in codes {
    invariant if count is some(n) {
      n == degeneracy(codes[..at])
    } else {
      degeneracy(codes[..at]) > Int.max_value()
    }

    count = count?.checked_mul(code.bases.size)
  }

  count is some(total) and total <= limit
}

// Returns the concrete sequences that `codes` stands for, in upper case.
pub fn expand(codes: [Code]) -> List<List<u8>> {
  claim every bases in result { stands_for(codes, bases) }
  claim every bases: List<u8> {
    if stands_for(codes, bases) { result.has(bases) }
  }

  claim result.size == degeneracy(codes), result.all_distinct(bases => bases)

  var prefixes: List<List<u8>> = [[]]
  for at, code in codes {
    invariant every bases in prefixes { stands_for(codes[..at], bases) }
    invariant every bases: List<u8> {
      if stands_for(codes[..at], bases) { prefixes.has(bases) }
    }

    invariant prefixes.size == degeneracy(codes[..at]), prefixes.all_distinct(bases => bases)

    spec shorter = prefixes
    prefixes = extend_each(prefixes, code.bases.bytes)
    prove every bases: List<u8> {
      if stands_for(codes[..at + 1], bases) { prefixes.has(bases) }
    } by {
      prove stands_for(codes[..at], bases[..at])
      prove shorter.has(bases[..at])
      prove bases == bases[..at] + [bases[at]]
    }
  }

  prefixes
}

fn extend_each(prefixes: [List<u8>], bases: [u8]) -> List<List<u8>> {
  claim result.size == prefixes.size * bases.size
  claim every prefix in prefixes {
    every base in bases { result.has(prefix + [base]) }
  }

  claim if prefixes.all_distinct(prefix => prefix) and bases.all_distinct(base => base) {
    result.all_distinct(longer => longer)
  } by {
    extensions_are_distinct(prefixes, bases)
  }

  prefixes.flat_map(prefix => bases.map(base => prefix + [base]))
}

proof fn extensions_are_distinct(prefixes: [List<u8>], bases: [u8]) {
  claim if prefixes.all_distinct(prefix => prefix) and bases.all_distinct(base => base) {
    prefixes.flat_map(prefix => bases.map(base => prefix + [base])).all_distinct(longer => longer)
  }

  claim every longer in prefixes.flat_map(prefix => bases.map(base => prefix + [base])) {
    longer.size > 0 and prefixes.has(longer[..longer.size - 1])
  }

  if prefixes.size > 0 {
    extensions_are_distinct(prefixes[..prefixes.size - 1], bases)
  }
}
