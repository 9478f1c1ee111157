// Joins up the sites of a circle, from those of its bases in a line and those around its origin.
part proofs/circle

import ./binding { Strand }
import ./finder { Finder }
import ./sites { Site, Sites }
import ./topology

// Returns the sites of a circle, counting on past its origin: those that start in the first lap,
// and the second lap's reverse sites that start within `reach` of the origin. Only the few bases
// around the origin are copied or searched again.
pub fn find_sites(finder: Finder, bases: [u8], reach: Size) -> Sites {
  // Each of those sites is found once, on the right strand, and no other place is.
  claim if finder.misses_no_hit(bases, :circular) {
    result.are_exact_up_to(bases.size, reach, finder.panel, bases + bases, finder.tolerance)
  }

  // Even if the searcher is wrong, no site is false or kept twice.
  claim every site: Site {
    result.forward.count_of(site) <= 1 and result.reverse.count_of(site) <= 1
  }

  claim every site in result.forward {
    site.start < bases.size
      and site.is_real(:forward, finder.panel, bases + bases, finder.tolerance)
  }

  claim every site in result.reverse {
    site.is_real(:reverse, finder.panel, bases + bases, finder.tolerance)
  }

  seam = topology.seam(bases, finder.longest_primer)
  around = finder.find(seam)
  linear = finder.find(bases)
  spec whole = linear

  forward = across_origin(around.forward, seam.size / 2, bases.size)
  var reverse = across_origin(around.reverse, seam.size / 2, bases.size)
  reverse.append(next_lap(linear.reverse, reach, bases.size))
  joined = linear.with_more(forward, reverse)

  proof circle_is_covered(
    finder,
    bases,
    seam,
    :forward,
    0,
    whole.forward,
    around.forward,
    joined.forward,
  )
  proof circle_is_covered(
    finder, bases, seam, :reverse, reach, whole.reverse, around.reverse, joined.reverse,
  )
  joined
}

// Returns those of a seam's sites that lie across its middle, at their places on the circle.
fn across_origin(sites: [Site], middle: Size, circle_size: Size) -> List<Site> {
  claim every site: Site {
    result.has(site)
      == (site.start < circle_size < site.end and is_among(site, sites, circle_size - middle))
  }

  sites.filter(site => site.start < middle < site.end).map(site => site.moved(circle_size - middle))
}

// Returns the sites that start within `reach` of the origin, at their places in the second lap.
fn next_lap(sites: [Site], reach: Size, circle_size: Size) -> List<Site> {
  claim every site: Site {
    result.has(site) == (site.start < circle_size + reach and is_among(site, sites, circle_size))
  }

  sites.filter(site => site.start < reach).map(site => site.moved(circle_size))
}
