// Rules out most places in a few vector instructions. A short piece of a primer matches by chance
// all along a genome, and checking each such place a letter at a time would take most of a run.
import ./binding { Strand, is_pattern }
import ./dna { Code }

const width = 32

// Has the `bits` of each of the first letters of a pattern, and 0 past its end.
pub type Screen { pub readonly pattern: ProofOnly<List<Code>>, bits: [u8; width] }
  claim every at in 0..width {
    @bits[at] == if at < @pattern.size { @pattern[at].bits } else { 0 }
  }

pub fn Screen.new(pattern: [Code]) -> Screen {
  claim result.pattern == pattern

  var bits = [u8(0); width]
  for at, code in pattern.first_items(width) { bits[at] = code.bits }
  Screen { pattern: proof_only(pattern), bits }
}

// Whether the pattern is sure to have more than `limit` mismatches if it's laid at `start`. Near
// the template's ends, nothing is ruled out.
pub inline fn Screen.rules_out(self, template: [u8], start: Int, limit: Int) -> Bool {
  claim if result and template.slice(start, start + @pattern.size) is some(site) {
    dna.differences(@pattern, site, 0, @pattern.size) > limit
  }

  if start < 0 or start > template.size - width { return false }

  letters = template[start..start + width]
  spec site = template[start..min(start + @pattern.size, template.size)]
  var count: u8 = 0
  for at in 0..width {
    invariant count == dna.differences(@pattern, site, 0, at), count <= at

    proof bits_tell_matches(@pattern, at, letters[at])
    count += u8(@bits[at] != 0) & u8((@bits[at] & dna.base_bit(letters[at])) == 0)
  }

  count > limit
}

proof fn bits_tell_matches(pattern: [Code], at: Int, letter: u8) {
  claim if pattern.get(at) is some(code) {
    code.bits != 0
      and ((code.bits & dna.base_bit(letter)) != 0) == code.bases.bytes.has(letter.upper_ascii())
  }
}

// One primer's screen for each strand, in the order of Strand's cases.
pub type Screens { by_strand: [Screen; 2] }

pub spec fn Screens.are_for(self, primer: [Code]) -> Bool {
  is_pattern(@on(:forward).pattern, primer, :forward)
    and is_pattern(@on(:reverse).pattern, primer, :reverse)
}

pub fn Screens.new(primer: [Code]) -> Screens {
  claim result.are_for(primer)

  Screens {
    by_strand: [Screen(Strand.forward.pattern(primer)), Screen(Strand.reverse.pattern(primer))],
  }
}

// `Int(strand)` is the case's position, and `new` proves that each screen is at its strand's. A
// `match` would be an unpredictable branch, and made a search with three mismatches 40% slower.
pub inline fn Screens.on(self, strand: Strand) -> read Screen { @by_strand[Int(strand)] }
