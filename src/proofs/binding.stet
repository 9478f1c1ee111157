// Why a primer's mismatches, counted from its 3' end, are its pattern's differences from a
// template.
part of binding

proof fn opposite_strand_binds(primer: [Code], opposite: [Code], bases: [u8]) {
  require opposite.size == primer.size
  require every at in 0..primer.size { opposite[at] == primer[primer.size - 1 - at].complement() }
  claim dna.stands_for(opposite, bases) == binds(primer, :reverse, bases)
}

proof fn mismatch_is_listed(primer: [Code], strand: Strand, letters: [u8], position: Int) {
  claim mismatched(primer, strand, letters).has(position)
    == is_mismatch(primer, strand, letters, position)

  if 1 <= position <= primer.size {
    prove range_list(1, primer.size + 1)[position - 1] == position
  }
}

spec fn mismatches_below(primer: [Code], strand: Strand, letters: [u8], end: Int) -> Int {
  claim result
    == range_list(1, end).count(position => is_mismatch(primer, strand, letters, position))

  if end <= 1 { return 0 }
  mismatches_below(primer, strand, letters, end - 1)
    + Int(is_mismatch(primer, strand, letters, end - 1))
}

proof fn mismatches_only_grow(primer: [Code], strand: Strand, letters: [u8], near: Int, far: Int) {
  require near <= far
  claim mismatches_below(primer, strand, letters, near)
    <= mismatches_below(primer, strand, letters, far)
}

pub proof fn mismatches_are_differences(
  pattern: [Code],
  primer: [Code],
  strand: Strand,
  letters: [u8],
) {
  require is_pattern(pattern, primer, strand), letters.size == primer.size
  claim mismatched(primer, strand, letters).size
    == dna.differences(pattern, letters, 0, pattern.size)

  mismatches_near_the_end(pattern, primer, strand, letters, primer.size)
}

// The same, for the first `count` positions. They're at the right of a forward site.
proof fn mismatches_near_the_end(
  pattern: [Code],
  primer: [Code],
  strand: Strand,
  letters: [u8],
  count: Int,
) {
  require is_pattern(pattern, primer, strand),
    letters.size == primer.size,
    0 <= count <= primer.size
  claim mismatches_below(primer, strand, letters, count + 1) == match strand {
    :forward => dna.differences(pattern, letters, primer.size - count, primer.size)
    :reverse => dna.differences(pattern, letters, 0, count)
  }

  if count > 0 {
    mismatches_near_the_end(pattern, primer, strand, letters, count - 1)
    at = if strand is :forward { primer.size - count } else { count - 1 }
    prove is_mismatch(primer, strand, letters, count) == dna.differs(pattern, letters, at)
    dna.differences_add_up(pattern, letters, at, at + 1, primer.size)
  }
}
