// Lists the concrete sequences that a template is searched for.
import ./binding { Strand, Tolerance, binds, upper_case }
import ./dna { Code }
import ./panel { Panel }
import ./pieces { Budget, Piece }

// One of the sequences that a piece of a primer stands for.
pub data Needle {
  bases: List<u8>,  // in upper case
  primer: Int,      // an index
  strand: Strand,
  offset: Size,   // how far into a site the piece starts
  is_part: Bool,  // whether it's shorter than its primer, so that a match of it may not be a site
}

// Whether the needle fits within the primer, and binds it unless it's just a part.
spec fn Needle.fits(self, codes: [Code]) -> Bool {
  @offset + @bases.size <= codes.size
    and @is_part == (@bases.size < codes.size)
    and (@is_part or binds(codes, @strand, @bases))
}

pub spec fn Needle.belongs_to(self, panel: Panel) -> Bool {
  panel.primers.get(@primer) is some(primer) and @fits(primer.codes)
}

// Whether the needle is at its place among these letters.
pub spec fn Needle.is_in(self, letters: [u8]) -> Bool {
  @offset + @bases.size <= letters.size
    and upper_case(letters[@offset..@offset + @bases.size]) == @bases
}

// What the searcher reports: the needle with this index ends here.
pub data Hit { end: Int, needle: Int }

pub spec fn Hit.is_real(self, listed: [Needle], template: [u8]) -> Bool {
  listed.get(@needle) is some(needle)
    and needle.bases.size <= @end <= template.size
    and upper_case(template[@end - needle.bases.size..@end]) == needle.bases
}

// Whether each site that the primer with this index could have on this strand holds one of its
// needles.
pub spec fn cover(
  listed: [Needle],
  primer: Int,
  codes: [Code],
  strand: Strand,
  tolerance: Tolerance,
) -> Bool {
  every letters: List<u8> {
    if tolerance.admits(codes, strand, letters) {
      any needle in listed {
        needle.primer == primer and needle.strand == strand and needle.is_in(letters)
      }
    }
  }
}

// Whether the needles cover both strands of the first `count` primers, but for any that are too
// short.
pub spec fn cover_primers(
  listed: [Needle],
  panel: Panel,
  count: Int,
  tolerance: Tolerance,
) -> Bool {
  every index, primer in panel.primers {
    every strand: Strand {
      if index < count and not is_too_short(primer.codes, tolerance) {
        cover(listed, index, primer.codes, strand, tolerance)
      }
    }
  }
}

// Every letter of such a primer may mismatch, so it has no needles.
pub fn is_too_short(codes: [Code], tolerance: Tolerance) -> Bool {
  codes.size <= tolerance.mismatches
}

// Needles with this many letters take under a gigabyte, along with the searcher's tables.
const spare_letters = 24_000_000

// Few real primers stand for more than this, and a part of one that does is as quick to search for.
const max_budget = 256

// Shares out the spare letters, so a larger panel has a smaller budget. A budget of 1 takes the
// letters of the primers' two strands, and each one more may take as many again.
fn budget_for(panel: Panel) -> Budget {
  letters = 2 * panel.primers.sum(primer => primer.codes.size)
  min(1 + spare_letters / max(letters, 1), max_budget)
}

// How many letters a primer's needles may have beyond their budget. Each piece has room for at
// least one letter, but may keep an N. A strand has one more piece than there may be mismatches.
const excess_per_piece = pieces.max_letter_cost - 1
const excess_per_strand = (binding.max_mismatches + 1) * excess_per_piece
const excess_per_primer = 2 * excess_per_strand

spec fn letters_in(listed: [Needle]) -> Int { listed.sum(needle => needle.bases.size) }

pub fn of_panel(panel: Panel, tolerance: Tolerance) -> List<Needle> {
  claim cover_primers(result, panel, panel.primers.size, tolerance)

  // However ambiguous the primers are, there's little more to search for than their two strands.
  // 24 is `excess_per_primer`, and 24 million, which is unrelated, is `spare_letters`. They're
  // written out as README.md gives them, so that raising a constant can't loosen the claim.
  claim letters_in(result)
    <= 2 * panel.primers.sum(primer => primer.codes.size) + 24 * panel.primers.size + 24_000_000

  // A needle that's as long as its primer is one of the sequences that the primer stands for.
  claim every needle in result { needle.belongs_to(panel) }

  // Nothing that's over the limit is ever expanded.
  claim before dna.expand(codes) { dna.degeneracy(codes) <= panel.max_expansions }

  budget = budget_for(panel)
  var needles = List<Needle>()
  for index, primer in panel.primers {
    invariant cover_primers(needles, panel, index, tolerance)
    invariant every needle in needles { needle.belongs_to(panel) }
    invariant letters_in(needles)
      <= 2 * budget * panel.primers[..index].sum(each => each.codes.size)
        + excess_per_primer * index

    if is_too_short(primer.codes, tolerance) { continue }
    needles.append(of_primer(index, primer.codes, :forward, tolerance, budget))
    needles.append(of_primer(index, primer.codes, :reverse, tolerance, budget))
  }

  needles
}

fn of_primer(
  primer: Int,
  codes: [Code],
  strand: Strand,
  tolerance: Tolerance,
  budget: Budget,
) -> List<Needle> {
  require not is_too_short(codes, tolerance)
  claim cover(result, primer, codes, strand, tolerance)
  claim every needle in result { needle.primer == primer and needle.fits(codes) }
  claim letters_in(result) <= budget * codes.size + excess_per_strand
  claim before dna.expand(part) { dna.degeneracy(part) <= dna.degeneracy(codes) }

  pattern = strand.pattern(codes)
  cut = pieces.cut(pattern, tolerance.mismatches + 1)
  narrowed = cut.map(piece => piece.narrowed(pattern, strand, budget))
  var needles = List<Needle>()
  for done, piece in narrowed {
    invariant letters_in(needles)
      <= budget * (if done == 0 { 0 } else { cut[done - 1].end }) + excess_per_piece * done

    proof dna.a_part_is_no_more_ambiguous(pattern, piece.start, piece.end)
    needles.append(of_piece(primer, strand, pattern, piece))
  }

  prove every letters: List<u8> {
    if tolerance.admits(codes, strand, letters) {
      any needle in needles {
        needle.primer == primer and needle.strand == strand and needle.is_in(letters)
      }
    }
  } by {
    binding.mismatches_are_differences(pattern, codes, strand, letters)
    some_needle_is_in(needles, primer, strand, pattern, narrowed, letters)
  }

  needles
}

spec fn Needle.spells(self, primer: Int, strand: Strand, pattern: [Code], piece: Piece) -> Bool {
  @primer == primer
    and @strand == strand
    and @offset == piece.start
    and @is_part == (@bases.size < pattern.size)
    and piece.end <= pattern.size
    and dna.stands_for(pattern[piece.start..piece.end], @bases)
}

fn of_piece(primer: Int, strand: Strand, pattern: [Code], piece: Piece) -> List<Needle> {
  require piece.end <= pattern.size
  claim every needle: Needle {
    result.count_of(needle) == Int(needle.spells(primer, strand, pattern, piece))
  }

  claim letters_in(result) == piece.cost(pattern)

  is_part = piece.end - piece.start < pattern.size
  dna.expand(pattern[piece.start..piece.end])
    .map(bases => Needle { bases, primer, strand, offset: piece.start, is_part })
}

// The letters under a piece that matches are one of the sequences that it stands for.
proof fn some_needle_is_in(
  listed: [Needle],
  primer: Int,
  strand: Strand,
  pattern: [Code],
  narrowed: [Piece],
  letters: List<u8>,
) {
  require letters.size == pattern.size, pieces.are_apart(narrowed, pattern.size)
  require dna.differences(pattern, letters, 0, pattern.size) < narrowed.size
  require every needle: Needle {
    listed.count_of(needle)
      == narrowed.count(piece => needle.spells(primer, strand, pattern, piece))
  }

  claim any needle in listed {
    needle.primer == primer and needle.strand == strand and needle.is_in(letters)
  }

  pieces.some_piece_matches(narrowed, pattern, letters, pattern.size)
  if narrowed.first_where(piece => dna.differences(pattern, letters, piece.start, piece.end) == 0)
      is some(piece) {
    dna.no_differences(pattern, letters, piece.start, piece.end)
    needle = Needle {
      bases: upper_case(letters[piece.start..piece.end]),
      primer,
      strand,
      offset: piece.start,
      is_part: piece.end - piece.start < pattern.size,
    }

    prove every at in 0..needle.bases.size {
      pattern[piece.start..piece.end][at].bases.bytes.has(needle.bases[at])
    }
  }
}
