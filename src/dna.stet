// The IUPAC nucleotide codes, and sequences of them.

// `bases` holds the concrete bases that a code stands for, and `bits` has each one's `base_bit`.
pub table Code | bases: Str | bits: u8 {
  a            | "A"        | 0b0001
  c            | "C"        | 0b0010
  g            | "G"        | 0b0100
  t            | "T"        | 0b1000
  r            | "AG"       | 0b0101
  y            | "CT"       | 0b1010
  s            | "CG"       | 0b0110
  w            | "AT"       | 0b1001
  k            | "GT"       | 0b1100
  m            | "AC"       | 0b0011
  b            | "CGT"      | 0b1110
  d            | "AGT"      | 0b1101
  h            | "ACT"      | 0b1011
  v            | "ACG"      | 0b0111
  n            | "ACGT"     | 0b1111
}

// Reads a letter in either case. RNA's U binds as T does, so it's read as T.
pub fn Code.from_letter(letter: u8) -> Code? {
  lower = letter.lower_ascii()
  if lower == 'u' { :t } else { Code.from_name("{Char(lower)}") }
}

// Returns a different bit for each of the four bases, in either case, and 0 for any other letter.
pub inline fn base_bit(letter: u8) -> u8 {
  match letter | 0x20 {
    'a' => 0b0001
    'c' => 0b0010
    'g' => 0b0100
    't' => 0b1000
    else => 0
  }
}

// Whether a template's letter, in either case, is a base that the code stands for.
pub inline fn Code.matches(self, letter: u8) -> Bool {
  claim result == @bases.bytes.has(letter.upper_ascii())

  (@bits & base_bit(letter)) != 0
}

pub fn Code.complement(self) -> Code {
  // A pairs with T and C with G, whichever of its bases a code turns out to be.
  claim @bases.has('A') == result.bases.has('T'), @bases.has('T') == result.bases.has('A')
  claim @bases.has('C') == result.bases.has('G'), @bases.has('G') == result.bases.has('C')

  match self {
    :a => :t
    :t => :a
    :c => :g
    :g => :c
    :r => :y
    :y => :r
    :k => :m
    :m => :k
    :b => :v
    :v => :b
    :d => :h
    :h => :d
    :s | :w | :n => self
  }
}

// Returns the opposite strand, read from its own 5' end.
pub fn reverse_complement(codes: [Code]) -> List<Code> {
  claim result.size == codes.size
  claim every at in 0..codes.size { result[at] == codes[codes.size - 1 - at].complement() }
  claim degeneracy(result) == degeneracy(codes) by { strands_are_equally_ambiguous(codes, result) }

  codes.reversed().map(code => code.complement())
}

pub proof fn reverse_complement_undoes_itself(codes: [Code]) {
  claim reverse_complement(reverse_complement(codes)) == codes
}

// Whether `bases` is one of the concrete sequences that `codes` stands for.
pub spec fn stands_for(codes: [Code], bases: [u8]) -> Bool {
  bases.size == codes.size and every at in 0..codes.size { codes[at].bases.bytes.has(bases[at]) }
}

// Whether the code at this index doesn't stand for the letter at the same index, in either case.
pub spec fn differs(codes: [Code], letters: [u8], at: Int) -> Bool {
  codes.get(at) is some(code)
    and letters.get(at) is some(letter)
    and not code.bases.bytes.has(letter.upper_ascii())
}

// How many indexes differ, from `start` up to but not including `end`.
pub spec fn differences(codes: [Code], letters: [u8], start: Int, end: Int) -> Int {
  claim result >= 0
  decreases max(end - start, 0)

  if end <= start { return 0 }
  differences(codes, letters, start, end - 1) + Int(differs(codes, letters, end - 1))
}

pub proof fn differences_add_up(codes: [Code], letters: [u8], start: Int, middle: Int, end: Int) {
  require start <= middle <= end
  claim differences(codes, letters, start, end)
    == differences(codes, letters, start, middle) + differences(codes, letters, middle, end)
}

pub proof fn no_differences(codes: [Code], letters: [u8], start: Int, end: Int) {
  claim (differences(codes, letters, start, end) == 0)
    == every at in start..end { not differs(codes, letters, at) }
}

// How many concrete sequences `codes` stands for.
pub spec fn degeneracy(codes: [Code]) -> Int {
  claim result >= 1

  last = codes.last() else return 1
  degeneracy(codes[..codes.size - 1]) * last.bases.size
}

proof fn degeneracy_from_the_front(codes: [Code]) {
  require codes.size > 0
  claim degeneracy(codes) == codes[0].bases.size * degeneracy(codes[1..])

  if codes.size > 1 { degeneracy_from_the_front(codes[..codes.size - 1]) }
}

proof fn strands_are_equally_ambiguous(codes: [Code], opposite: [Code]) {
  require opposite.size == codes.size
  require every at in 0..codes.size { opposite[at] == codes[codes.size - 1 - at].complement() }
  claim degeneracy(opposite) == degeneracy(codes)

  if codes.size > 0 {
    degeneracy_from_the_front(opposite)
    strands_are_equally_ambiguous(codes[..codes.size - 1], opposite[1..])
  }
}

pub proof fn a_part_is_no_more_ambiguous(codes: [Code], start: Int, end: Int) {
  require 0 <= start <= end <= codes.size
  claim degeneracy(codes[start..end]) <= degeneracy(codes)
  decreases codes.size

  if end < codes.size {
    a_part_is_no_more_ambiguous(codes[..codes.size - 1], start, end)
  } else if start > 0 {
    a_part_is_no_more_ambiguous(codes[1..], start - 1, end - 1)
  }
}

// Counts without expanding, so that a long run of Ns is refused at once.
pub fn expands_within(codes: [Code], limit: Int) -> Bool {
  claim result == (degeneracy(codes) <= limit)

  var count: Int? = 1
  for at, code in codes {
    invariant if count is some(n) {
      n == degeneracy(codes[..at])
    } else {
      degeneracy(codes[..at]) > Int.max_value()
    }

    count = count?.checked_mul(code.bases.size)
  }

  count is some(total) and total <= limit
}

// Returns the concrete sequences that `codes` stands for, in upper case.
pub fn expand(codes: [Code]) -> List<List<u8>> {
  claim every bases in result { stands_for(codes, bases) }
  claim every bases: List<u8> {
    if stands_for(codes, bases) { result.has(bases) }
  }

  claim result.size == degeneracy(codes), result.all_distinct(bases => bases)

  var prefixes: List<List<u8>> = [[]]
  for at, code in codes {
    invariant every bases in prefixes { stands_for(codes[..at], bases) }
    invariant every bases: List<u8> {
      if stands_for(codes[..at], bases) { prefixes.has(bases) }
    }

    invariant prefixes.size == degeneracy(codes[..at]), prefixes.all_distinct(bases => bases)

    spec shorter = prefixes
    prefixes = extend_each(prefixes, code.bases.bytes)
    prove every bases: List<u8> {
      if stands_for(codes[..at + 1], bases) { prefixes.has(bases) }
    } by {
      prove stands_for(codes[..at], bases[..at])
      prove shorter.has(bases[..at])
      prove bases == bases[..at] + [bases[at]]
    }
  }

  prefixes
}

fn extend_each(prefixes: [List<u8>], bases: [u8]) -> List<List<u8>> {
  claim result.size == prefixes.size * bases.size
  claim every prefix in prefixes {
    every base in bases { result.has(prefix + [base]) }
  }

  claim if prefixes.all_distinct(prefix => prefix) and bases.all_distinct(base => base) {
    result.all_distinct(longer => longer)
  } by {
    extensions_are_distinct(prefixes, bases)
  }

  prefixes.flat_map(prefix => bases.map(base => prefix + [base]))
}

proof fn extensions_are_distinct(prefixes: [List<u8>], bases: [u8]) {
  claim if prefixes.all_distinct(prefix => prefix) and bases.all_distinct(base => base) {
    prefixes.flat_map(prefix => bases.map(base => prefix + [base])).all_distinct(longer => longer)
  }

  claim every longer in prefixes.flat_map(prefix => bases.map(base => prefix + [base])) {
    longer.size > 0 and prefixes.has(longer[..longer.size - 1])
  }

  if prefixes.size > 0 {
    extensions_are_distinct(prefixes[..prefixes.size - 1], bases)
  }
}
