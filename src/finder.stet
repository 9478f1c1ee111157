// Finds where primers bind, with one pass over a template for all of them and both strands.
part collector, proofs/finder

import extra/multi_search
import ./binding { Strand, Tolerance }
import ./dna { Code }
import ./needles { Hit, Needle }
import ./panel { Panel }
import ./screen { Screens }
import ./sites { Site, Sites }
import ./topology { Topology }

// `needles` is in the order of the searcher's. `short_primers` has the indexes of the primers that
// have no needles, and so are tried at every place. `screens` is in the order of the primers. Only
// a part of a primer is screened, so it's none if no needle is one, which saves a large panel's
// time.
pub type Finder {
  pub readonly panel: read Panel,
  pub readonly tolerance: Tolerance,
  pub readonly longest_primer: Size,
  searcher: multi_search.Searcher,
  needles: List<Needle>,
  short_primers: List<Int>,
  screens: List<Screens>?,
}
  claim needles.cover_primers(@needles, @panel, @panel.primers.size, @tolerance)
  claim every needle in @needles { needle.belongs_to(@panel) }
  claim every index, primer in @panel.primers {
    if needles.is_too_short(primer.codes, @tolerance) { @short_primers.has(index) }
  }
  claim every primer in @panel.primers { primer.codes.size <= @longest_primer }
  claim (@screens is not none) == any needle in @needles { needle.is_part }
  claim if @screens is some(screens) {
    screens.size == @panel.primers.size
      and every index, primer in @panel.primers { screens[index].are_for(primer.codes) }
  }

// Returns none if the panel has more letters than the searcher can hold, which is over 100 million.
pub fn Finder.compile(panel: Panel, tolerance: Tolerance) -> Finder? {
  claim if result is some(finder) { finder.panel == panel and finder.tolerance == tolerance }

  listed = needles.of_panel(panel, tolerance)
  searcher = try multi_search.compile(
    listed.map(needle => needle.bases[..]),
    :overlapping,
    ignore_case: true,
  )

  var short_primers = List<Int>()
  for index, primer in panel.primers {
    if needles.is_too_short(primer.codes, tolerance) { short_primers.push(index) }
  }

  screens: List<Screens>? = if listed.any(needle => needle.is_part) {
    panel.primers.map(primer => Screens(primer.codes))
  } else {
    none
  }

  longest_primer = panel.primers.map(primer => primer.codes.size).max() else 0
  Finder { panel, tolerance, longest_primer, searcher, needles: listed, short_primers, screens }
}

// Whether the searcher reported each occurrence of each needle. extra/multi_search promises this,
// but doesn't prove it for overlapping matches.
pub spec fn Finder.searched_well(self, template: [u8], hits: [Hit]) -> Bool {
  every hit: Hit {
    if hit.is_real(@needles, template) { hits.has(hit) }
  }
}

// The same, for each search that a template takes: one of its bases, and on a circle, one of its
// seam.
pub spec fn Finder.misses_no_hit(self, bases: [u8], shape: Topology) -> Bool {
  @misses_none_in(bases)
    and (shape is :linear or @misses_none_in(topology.seam(bases, @longest_primer)))
}

spec fn Finder.misses_none_in(self, letters: [u8]) -> Bool {
  @searched_well(letters, @find(letters).hits)
}

pub fn Finder.find(self, bases: [u8]) -> Sites {
  // Each place where a primer binds is found once, on the right strand, and no other place is.
  claim if @searched_well(bases, result.hits) { result.are_exact(@panel, bases, @tolerance) }

  // Even if the searcher is wrong, no site is false or kept twice. Each hit is checked at run time.
  claim every site: Site {
    result.forward.count_of(site) <= 1 and result.reverse.count_of(site) <= 1
  }

  claim every site in result.forward { site.is_real(:forward, @panel, bases, @tolerance) }
  claim every site in result.reverse { site.is_real(:reverse, @panel, bases, @tolerance) }

  var collector = Collector { finder: self, template: bases }
  @searcher.each_end(bases, (end, needle) => collector.add(Hit { end, needle }))
  for primer in @short_primers { collector.try_everywhere(primer) }

  proof every_site_is_kept(collector)
  Sites(take collector.forward, take collector.reverse, collector.hits)
}
