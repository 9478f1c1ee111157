// Why the first lap, the seam and the second lap hold all of a circle's sites.
part of circle

// Whether the site is one of `sites`, which are counted from `offset`.
spec fn is_among(site: Site, sites: [Site], offset: Int) -> Bool {
  any other in sites {
    other.start + offset == site.start
      and other.end + offset == site.end
      and other.primer == site.primer
  }
}

// Whether `sites` has no site but those of `letters` on this strand.
spec fn are_real(finder: Finder, sites: [Site], strand: Strand, letters: [u8]) -> Bool {
  every site in sites {
    site.is_real(strand, finder.panel, letters, finder.tolerance)
  }
}

// Whether `sites` has every site of `letters` on this strand.
spec fn are_all(finder: Finder, sites: [Site], strand: Strand, letters: [u8]) -> Bool {
  every site: Site {
    if site.is_real(strand, finder.panel, letters, finder.tolerance) { sites.has(site) }
  }
}

// The sites of a stretch of `letters` are the sites of `letters` that lie within it.
proof fn site_of_a_stretch(
  finder: Finder,
  letters: [u8],
  stretch: [u8],
  offset: Int,
  strand: Strand,
  sites: [Site],
  site: Site,
) {
  require 0 <= offset <= letters.size - stretch.size,
    stretch == letters[offset..offset + stretch.size]
  require are_real(finder, sites, strand, stretch)

  spec is_within = offset <= site.start and site.end <= offset + stretch.size
  spec is_real = site.is_real(strand, finder.panel, letters, finder.tolerance)
  claim if is_among(site, sites, offset) { is_within and is_real }
  claim if are_all(finder, sites, strand, stretch) and is_within and is_real {
    is_among(site, sites, offset)
  }

  if is_within {
    inner = Site { start: site.start - offset, end: site.end - offset, primer: site.primer }
    prove stretch[inner.start..inner.end] == letters[site.start..site.end]
  }
}

// A site is in the first lap, across the origin or in the second lap. No primer is long enough to
// lie across the origin and reach out of the seam.
proof fn circle_is_covered(
  finder: Finder,
  bases: [u8],
  seam: [u8],
  strand: Strand,
  reach: Int,
  whole: [Site],
  around: [Site],
  joined: [Site],
) {
  spec size = bases.size
  spec side = min(finder.longest_primer, size)

  require reach >= 0, seam == (bases + bases)[size - side..size + side]
  require are_real(finder, whole, strand, bases), are_real(finder, around, strand, seam)
  require every site: Site {
    joined.has(site)
      == (whole.has(site)
        or (site.start < size < site.end and is_among(site, around, size - side))
        or (site.start < size + reach and is_among(site, whole, size)))
  }

  claim every site: Site {
    (if joined.has(site) {
      site.start < size + reach
        and site.is_real(strand, finder.panel, bases + bases, finder.tolerance)
    })
      and (if are_all(finder, whole, strand, bases)
          and are_all(finder, around, strand, seam)
          and site.start < size + reach
          and site.is_real(strand, finder.panel, bases + bases, finder.tolerance) {
            joined.has(site)
          })
  } by {
    // These are the first lap, the seam and the second lap.
    site_of_a_stretch(finder, bases + bases, bases, 0, strand, whole, site)
    site_of_a_stretch(finder, bases + bases, seam, size - side, strand, around, site)
    site_of_a_stretch(finder, bases + bases, bases, size, strand, whole, site)
  }
}
