// Whether a template is a line or a circle, and how a circle reads across its origin.

pub type Topology = linear | circular

// The letters that sites and products are laid along. Nothing starts after a circle's first lap or
// is longer than one, so two laps hold everything.
pub spec fn Topology.unrolled(self, bases: [u8]) -> [u8] {
  match self {
    :linear => bases
    :circular => bases + bases
  }
}

// Returns the bases around a circle's origin: up to `reach` before it, and as many after it.
pub fn seam(bases: [u8], reach: Size) -> List<u8> {
  spec side = min(reach, bases.size)
  claim result == (bases + bases)[bases.size - side..bases.size + side]

  concat([bases.last_items(reach), bases.first_items(reach)])
}

// Returns a stretch of a circle that ends in its second lap.
pub fn past_origin(bases: [u8], start: Size, end: Size) -> List<u8> {
  claim result == (bases + bases)[start..end]

  concat([bases[min(start, bases.size)..], bases[max(start - bases.size, 0)..end - bases.size]])
}
