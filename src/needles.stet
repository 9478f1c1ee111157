// Lists the concrete sequences that a template is searched for.
import ./dna { Code }
import ./panel { Panel }

// Whether a site reads as its primer, or as the primer's reverse complement.
pub type Strand = forward | reverse

// `bases` is in upper case, and `primer` is an index.
pub data Needle { bases: List<u8>, primer: Int, strand: Strand }

// The base that pairs with this one. Any other letter pairs with nothing.
spec fn partner(base: u8) -> u8 {
  match base {
    'A' => 'T'
    'T' => 'A'
    'C' => 'G'
    'G' => 'C'
    else => 0
  }
}

// Whether these upper-case bases are a site for the primer. This is worded from the chemistry, and
// doesn't use `expand` or `reverse_complement`, so that it can't share a mistake with them.
pub spec fn binds(primer: [Code], strand: Strand, bases: [u8]) -> Bool {
  bases.size == primer.size and every at, code in primer {
    match strand {
      :forward => code.bases.bytes.has(bases[at])
      :reverse => code.bases.bytes.has(partner(bases[bases.size - 1 - at]))
    }
  }
}

// An ambiguity code or an X in a template matches nothing, not even a primer's N.
pub proof fn only_plain_bases_bind(primer: [Code], strand: Strand, bases: [u8]) {
  require binds(primer, strand, bases)
  claim every base in bases { base is 'A' | 'C' | 'G' | 'T' }
}

pub spec fn Needle.belongs_to(self, panel: Panel) -> Bool {
  panel.primers.get(@primer) is some(primer) and binds(primer.codes, @strand, @bases)
}

pub fn of_panel(panel: Panel) -> List<Needle> {
  // Each primer is searched for on both strands as every sequence that it stands for, once, and as
  // no other.
  claim every needle: Needle { result.count_of(needle) == Int(needle.belongs_to(panel)) }

  // Nothing that's over the limit is ever expanded.
  claim before dna.expand(codes) { dna.degeneracy(codes) <= panel.max_expansions }

  var needles = List<Needle>()
  for index, primer in panel.primers {
    invariant every needle: Needle {
      needles.count_of(needle) == Int(needle.primer < index and needle.belongs_to(panel))
    }

    needles.append(of_primer(index, primer.codes, :forward))
    needles.append(of_primer(index, primer.codes, :reverse))
  }

  needles
}

fn of_primer(primer: Int, codes: [Code], strand: Strand) -> List<Needle> {
  claim every needle: Needle {
    result.count_of(needle) == Int(
      needle.primer == primer and needle.strand == strand and binds(codes, strand, needle.bases)
    )
  }

  pattern = match strand {
    :forward => copy codes
    :reverse => dna.reverse_complement(codes)
  }

  prove every bases: List<u8> {
    dna.stands_for(pattern, bases) == binds(codes, strand, bases)
  } by {
    if strand is :reverse { opposite_strand_binds(codes, pattern, bases) }
  }

  dna.expand(pattern).map(bases => Needle { bases, primer, strand })
}

proof fn opposite_strand_binds(primer: [Code], opposite: [Code], bases: [u8]) {
  require opposite.size == primer.size
  require every at in 0..primer.size { opposite[at] == primer[primer.size - 1 - at].complement() }
  claim dna.stands_for(opposite, bases) == binds(primer, :reverse, bases)
}
