// Lists the concrete sequences that a template is searched for.
import ./binding { Strand, Tolerance, binds }
import ./dna { Code }
import ./panel { Panel }
import ./pieces

// One of the sequences that a piece of a primer stands for. `bases` is in upper case, `primer` is
// an index, and `offset` is how far into a site the piece starts.
pub data Needle { bases: List<u8>, primer: Int, strand: Strand, offset: Size }

// Whether the needle is one of the sequences that a whole primer stands for.
pub spec fn Needle.belongs_to(self, panel: Panel) -> Bool {
  @offset == 0
    and panel.primers.get(@primer) is some(primer)
    and binds(primer.codes, @strand, @bases)
}

// Every letter of such a primer may mismatch, so it has no needles.
pub fn is_too_short(codes: [Code], tolerance: Tolerance) -> Bool {
  codes.size <= tolerance.mismatches
}

pub fn of_panel(panel: Panel, tolerance: Tolerance) -> List<Needle> {
  // Without mismatches, each primer is searched for on both strands as every sequence that it
  // stands for, once, and as no other.
  claim if tolerance.mismatches == 0 {
    every needle: Needle { result.count_of(needle) == Int(needle.belongs_to(panel)) }
  }

  // Nothing that's over the limit is ever expanded.
  claim before dna.expand(codes) { dna.degeneracy(codes) <= panel.max_expansions }

  var needles = List<Needle>()
  for index, primer in panel.primers {
    if is_too_short(primer.codes, tolerance) { continue }
    needles.append(of_primer(index, primer.codes, :forward, tolerance))
    needles.append(of_primer(index, primer.codes, :reverse, tolerance))
  }

  needles
}

fn of_primer(primer: Int, codes: [Code], strand: Strand, tolerance: Tolerance) -> List<Needle> {
  pattern = strand.pattern(codes)
  var needles = List<Needle>()
  for piece in pieces.cut(pattern, tolerance.mismatches + 1) {
    sequences = dna.expand(pattern[piece.start..piece.end])
    needles.append(sequences.map(bases => Needle { bases, primer, strand, offset: piece.start }))
  }

  needles
}
