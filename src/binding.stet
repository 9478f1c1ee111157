// When a primer binds a stretch of a template, and which of its letters mismatch there.
part proofs/binding

import ./dna { Code }

// Whether a site reads as its primer, or as the primer's reverse complement.
pub type Strand = forward | reverse

// Whether `pattern` is what a template reads as where it matches the primer on this strand.
pub spec fn is_pattern(pattern: [Code], primer: [Code], strand: Strand) -> Bool {
  pattern.size == primer.size and every at, code in pattern {
    match strand {
      :forward => code == primer[at]
      :reverse => code == primer[primer.size - 1 - at].complement()
    }
  }
}

pub fn Strand.pattern(self, primer: [Code]) -> List<Code> {
  claim is_pattern(result, primer, self), dna.degeneracy(result) == dna.degeneracy(primer)
  claim every bases: List<u8> { dna.stands_for(result, bases) == binds(primer, self, bases) } by {
    if self is :reverse { opposite_strand_binds(primer, result, bases) }
  }

  match self {
    :forward => copy primer
    :reverse => dna.reverse_complement(primer)
  }
}

pub const max_mismatches = 3

pub type MismatchLimit = Int where 0 <= it <= max_mismatches, "has to be from 0 to 3"
pub type LetterCount = Int where it >= 0, "has to be 0 or more"

// How many of a primer's letters may mismatch, and how many at its 3' end have to match regardless.
pub data Tolerance { mismatches: MismatchLimit, exact_end: LetterCount }

// The limits of a run without `--mismatches`.
pub spec fn Tolerance.exact(self) -> Tolerance { Tolerance { ..self, mismatches: 0 } }

pub spec fn upper_case(letters: [u8]) -> [u8] { letters.map(letter => letter.upper_ascii()) }

// The base that pairs with this one. Any other letter pairs with nothing.
spec fn partner(base: u8) -> u8 {
  match base {
    'A' => 'T'
    'T' => 'A'
    'C' => 'G'
    'G' => 'C'
    else => 0
  }
}

// Whether these upper-case bases are a site for the primer. This is worded from the chemistry, and
// doesn't use `expand` or `reverse_complement`, so that it can't share a mistake with them.
pub spec fn binds(primer: [Code], strand: Strand, bases: [u8]) -> Bool {
  bases.size == primer.size and every at, code in primer {
    match strand {
      :forward => code.bases.bytes.has(bases[at])
      :reverse => code.bases.bytes.has(partner(bases[bases.size - 1 - at]))
    }
  }
}

// Whether the primer's letter at this position doesn't stand for the base at its place, read on the
// primer's strand. The 3' letter is at position 1. Like `binds`, this is worded from the chemistry.
pub spec fn is_mismatch(primer: [Code], strand: Strand, letters: [u8], position: Int) -> Bool {
  if letters.size != primer.size or not 1 <= position <= primer.size { return false }
  base = match strand {
    :forward => letters[letters.size - position].upper_ascii()
    :reverse => partner(letters[position - 1].upper_ascii())
  }

  not primer[primer.size - position].bases.bytes.has(base)
}

// The positions that mismatch, in rising order.
pub spec fn mismatched(primer: [Code], strand: Strand, letters: [u8]) -> [Int] {
  claim every position in result { is_mismatch(primer, strand, letters, position) }

  range_list(1, primer.size + 1).filter(position => is_mismatch(primer, strand, letters, position))
}

// Whether these letters of a template are a site for the primer, within both limits.
pub spec fn Tolerance.admits(self, primer: [Code], strand: Strand, letters: [u8]) -> Bool {
  letters.size == primer.size
    and mismatched(primer, strand, letters).size <= @mismatches
    and every position in mismatched(primer, strand, letters) { position > @exact_end }
}

// With no mismatches allowed, the sites are the exact matches, whatever the exact end is.
pub proof fn exact_sites_bind(tolerance: Tolerance, primer: [Code], strand: Strand, letters: [u8]) {
  require tolerance.mismatches == 0
  claim tolerance.admits(primer, strand, letters) == binds(primer, strand, upper_case(letters))

  if letters.size == primer.size {
    prove if tolerance.admits(primer, strand, letters) {
      every at in 0..primer.size { not is_mismatch(primer, strand, letters, primer.size - at) }
    } by {
      prove every position in 1..primer.size + 1 {
        not is_mismatch(primer, strand, letters, position)
      } by {
        mismatch_is_listed(primer, strand, letters, position)
      }
    }

    prove if binds(primer, strand, upper_case(letters)) {
      every position in 1..primer.size + 1 { not is_mismatch(primer, strand, letters, position) }
    }
  }
}

// An ambiguity code or an X in a template is always a mismatch, even against a primer's N.
pub proof fn only_plain_bases_match(primer: [Code], strand: Strand, letters: [u8], at: Int) {
  require letters.size == primer.size, 0 <= at < letters.size
  require letters[at].upper_ascii() is not 'A' | 'C' | 'G' | 'T'
  claim mismatched(primer, strand, letters)
    .has(if strand is :forward { primer.size - at } else { at + 1 })

  mismatch_is_listed(
    primer,
    strand,
    letters,
    if strand is :forward { primer.size - at } else { at + 1 },
  )
}

inline fn matches_at(primer: [Code], strand: Strand, letters: [u8], position: Int) -> Bool {
  require letters.size == primer.size, 1 <= position <= primer.size
  claim result == not is_mismatch(primer, strand, letters, position)

  code = primer[primer.size - position]
  match strand {
    :forward => code.matches(letters[letters.size - position])
    :reverse => code.complement().matches(letters[position - 1])
  }
}

pub fn mismatch_positions(primer: [Code], strand: Strand, letters: [u8]) -> List<Int> {
  require letters.size == primer.size
  claim result == mismatched(primer, strand, letters)

  var positions = List<Int>()
  for position in 1..primer.size + 1 {
    if not matches_at(primer, strand, letters, position) { positions.push(position) }
  }

  positions
}

// Most of the places that are tried aren't sites, so this stops early and makes no list.
pub fn Tolerance.accepts(self, primer: [Code], strand: Strand, letters: [u8]) -> Bool {
  require letters.size == primer.size
  claim result == @admits(primer, strand, letters)

  var count = 0
  for position in 1..primer.size + 1 {
    invariant count == mismatches_below(primer, strand, letters, position), count <= @mismatches
    invariant every earlier in 1..position {
      if is_mismatch(primer, strand, letters, earlier) { earlier > @exact_end }
    }

    if matches_at(primer, strand, letters, position) { continue }
    count += 1
    proof mismatch_is_listed(primer, strand, letters, position)
    proof mismatches_only_grow(primer, strand, letters, position + 1, primer.size + 1)
    if count > @mismatches or position <= @exact_end { return false }
  }

  true
}
