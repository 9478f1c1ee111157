// Lists the concrete sequences that a template is searched for.
import ./binding { Strand, binds }
import ./dna { Code }
import ./panel { Panel }

// `bases` is in upper case, and `primer` is an index.
pub data Needle { bases: List<u8>, primer: Int, strand: Strand }

pub spec fn Needle.belongs_to(self, panel: Panel) -> Bool {
  panel.primers.get(@primer) is some(primer) and binds(primer.codes, @strand, @bases)
}

pub fn of_panel(panel: Panel) -> List<Needle> {
  // Each primer is searched for on both strands as every sequence that it stands for, once, and as
  // no other.
  claim every needle: Needle { result.count_of(needle) == Int(needle.belongs_to(panel)) }

  // Nothing that's over the limit is ever expanded.
  claim before dna.expand(codes) { dna.degeneracy(codes) <= panel.max_expansions }

  var needles = List<Needle>()
  for index, primer in panel.primers {
    invariant every needle: Needle {
      needles.count_of(needle) == Int(needle.primer < index and needle.belongs_to(panel))
    }

    needles.append(of_primer(index, primer.codes, :forward))
    needles.append(of_primer(index, primer.codes, :reverse))
  }

  needles
}

fn of_primer(primer: Int, codes: [Code], strand: Strand) -> List<Needle> {
  claim every needle: Needle {
    result.count_of(needle) == Int(
      needle.primer == primer and needle.strand == strand and binds(codes, strand, needle.bases)
    )
  }

  pattern = match strand {
    :forward => copy codes
    :reverse => dna.reverse_complement(codes)
  }

  prove every bases: List<u8> {
    dna.stands_for(pattern, bases) == binds(codes, strand, bases)
  } by {
    if strand is :reverse { opposite_strand_binds(codes, pattern, bases) }
  }

  dna.expand(pattern).map(bases => Needle { bases, primer, strand })
}

proof fn opposite_strand_binds(primer: [Code], opposite: [Code], bases: [u8]) {
  require opposite.size == primer.size
  require every at in 0..primer.size { opposite[at] == primer[primer.size - 1 - at].complement() }
  claim dna.stands_for(opposite, bases) == binds(primer, :reverse, bases)
}
