// Finds where primers bind, with one pass over a template for all of them and both strands.
part proofs/sites

import extra/multi_search
import ./binding { Strand, Tolerance, upper_case }
import ./dna { Code }
import ./needles { Needle }
import ./panel { Panel }
import ./screen { Screen }

// `start` counts from 0, and `end` is just past the last base. `primer` is an index.
pub data Site { start: Size, end: Size, primer: Int } where start < end

// Whether the site's primer really binds the template there, on this strand.
pub spec fn Site.is_real(
  self,
  strand: Strand,
  panel: Panel,
  template: [u8],
  tolerance: Tolerance,
) -> Bool {
  @end <= template.size
    and panel.primers.get(@primer) is some(primer)
    and tolerance.admits(primer.codes, strand, template[@start..@end])
}

pub fn Site.moved(self, distance: Int) -> Site {
  Site { start: @start + distance, end: @end + distance, primer: @primer }
}

// What the searcher reports: the needle with this index ends here.
pub data Hit { end: Int, needle: Int }

// The places where a template reads as a primer, and as a primer's reverse complement. `hits` is
// what the searcher reported.
pub type Sites {
  pub readonly forward: List<Site>,
  pub readonly reverse: List<Site>,
  pub readonly hits: ProofOnly<List<Hit>>,
}
  claim every i in 0..@forward.size {
    every j in 0..i { @forward[j].start <= @forward[i].start }
  }
  claim every i in 0..@reverse.size {
    every j in 0..i { @reverse[j].end <= @reverse[i].end }
  }

// Keeps one of each site. Their order becomes that of the rows, so it mustn't depend on how they
// were found. Ties go as the searcher reports whole primers: the one that's listed last is first.
pub fn Sites.new(
  take forward: List<Site>,
  take reverse: List<Site>,
  hits: ProofOnly<List<Hit>>,
) -> Sites {
  claim every site: Site {
    result.forward.count_of(site) == Int((old forward).has(site))
      and result.reverse.count_of(site) == Int((old reverse).has(site))
  }

  claim result.hits == hits

  Sites { forward: by_start(forward), reverse: by_end(reverse), hits }
}

pub fn Sites.with_more(take self, take forward: List<Site>, take reverse: List<Site>) -> Sites {
  claim every site: Site {
    result.forward.count_of(site) == Int((old @forward).has(site) or (old forward).has(site))
      and result.reverse.count_of(site) == Int((old @reverse).has(site) or (old reverse).has(site))
  }

  var all_forward = take @forward, all_reverse = take @reverse
  all_forward.append(forward)
  all_reverse.append(reverse)
  Sites(all_forward, all_reverse, @hits)
}

fn by_start(take sites: List<Site>) -> List<Site> {
  claim every site: Site { result.count_of(site) == Int((old sites).has(site)) }
  claim result.sorted((a, b) => a.start < b.start)

  sites.sort_by(site => (site.start, site.end, -site.primer))
  sites.dedup()
  prove every site: Site { sites.has(site) == (old sites).has(site) }
  proof distinct_sites_count_once(sites)
  sites
}

fn by_end(take sites: List<Site>) -> List<Site> {
  claim every site: Site { result.count_of(site) == Int((old sites).has(site)) }
  claim result.sorted((a, b) => a.end < b.end)

  sites.sort_by(site => (site.end, site.start, -site.primer))
  sites.dedup()
  prove every site: Site { sites.has(site) == (old sites).has(site) }
  proof distinct_sites_count_once(sites)
  sites
}

// Whether these are all of the template's sites, each once and on its own strand, and nothing else.
pub spec fn Sites.are_exact(self, panel: Panel, template: [u8], tolerance: Tolerance) -> Bool {
  every site: Site {
    @forward.count_of(site) == Int(site.is_real(:forward, panel, template, tolerance))
      and @reverse.count_of(site) == Int(site.is_real(:reverse, panel, template, tolerance))
  }
}

// The same, but for just the forward sites that start before `end`, and the reverse sites that
// start within `reach` of it.
pub spec fn Sites.are_exact_up_to(
  self,
  end: Int,
  reach: Int,
  panel: Panel,
  letters: [u8],
  tolerance: Tolerance,
) -> Bool {
  every site: Site {
    @forward.count_of(site)
        == Int(site.start < end and site.is_real(:forward, panel, letters, tolerance))
      and @reverse.count_of(site)
        == Int(site.start < end + reach and site.is_real(:reverse, panel, letters, tolerance))
  }
}

// `needles` is in the order of the searcher's. `short_primers` has the indexes of the primers that
// have no needles, and so are tried at every place. If any needle is just a part of its primer,
// `screens` has one for each primer on each strand.
pub type Finder {
  pub readonly panel: read Panel,
  pub readonly tolerance: Tolerance,
  pub readonly longest_primer: Size,
  searcher: multi_search.Searcher,
  needles: List<Needle>,
  short_primers: List<Int>,
  screens: List<[Screen; 2]>,
}
  claim needles.cover_primers(@needles, @panel, @panel.primers.size, @tolerance)
  claim every needle in @needles { needle.belongs_to(@panel) }
  claim every index, primer in @panel.primers {
    if needles.is_too_short(primer.codes, @tolerance) { @short_primers.has(index) }
  }
  claim every primer in @panel.primers { primer.codes.size <= @longest_primer }
  claim @screens.size <= @panel.primers.size
  claim if @tolerance.mismatches > 0 or any needle in @needles { needle.is_part(@panel) } {
    @screens.size == @panel.primers.size
  }
  claim every index, both in @screens {
    binding.is_pattern(both[0].pattern, @panel.primers[index].codes, :forward)
      and binding.is_pattern(both[1].pattern, @panel.primers[index].codes, :reverse)
  }

// Returns none if the panel has more letters than the searcher can hold, which is over 100 million.
pub fn Finder.compile(panel: Panel, tolerance: Tolerance) -> Finder? {
  claim if result is some(finder) { finder.panel == panel and finder.tolerance == tolerance }

  listed = needles.of_panel(panel, tolerance)
  searcher = try multi_search.compile(
    listed.map(needle => needle.bases[..]),
    :overlapping,
    ignore_case: true,
  )

  var short_primers = List<Int>()
  for index, primer in panel.primers {
    if needles.is_too_short(primer.codes, tolerance) { short_primers.push(index) }
  }

  has_parts = tolerance.mismatches > 0 or listed.any(needle => needle.is_part(panel))
  screens: List<[Screen; 2]> = if has_parts {
    panel.primers.map(primer => [
      Screen(Strand.forward.pattern(primer.codes)),
      Screen(Strand.reverse.pattern(primer.codes)),
    ])
  } else {
    []
  }

  longest_primer = panel.primers.map(primer => primer.codes.size).max() else 0
  Finder { panel, tolerance, longest_primer, searcher, needles: listed, short_primers, screens }
}

spec fn Hit.is_real(self, listed: [Needle], template: [u8]) -> Bool {
  listed.get(@needle) is some(needle)
    and needle.bases.size <= @end <= template.size
    and upper_case(template[@end - needle.bases.size..@end]) == needle.bases
}

// Whether the searcher reported each occurrence of each needle. extra/multi_search promises this,
// but doesn't prove it for overlapping matches.
pub spec fn Finder.searched_well(self, template: [u8], hits: [Hit]) -> Bool {
  every hit: Hit {
    if hit.is_real(@needles, template) { hits.has(hit) }
  }
}

// Whether the hit's needle would be at its place in this site.
spec fn Hit.points_to(self, site: Site, strand: Strand, listed: [Needle]) -> Bool {
  listed.get(@needle) is some(needle)
    and needle.primer == site.primer
    and needle.strand == strand
    and site.start + needle.offset + needle.bases.size == @end
}

// Checks each hit as it's reported, so that the hits never take up memory.
type Collector {
  finder: read Finder,
  template: [u8],
  forward: List<Site> = [],
  reverse: List<Site> = [],
  hits: ProofOnly<List<Hit>> = proof_only([]),
}
  claim every site in @forward { @is_real(site, :forward) }
  claim every site in @reverse { @is_real(site, :reverse) }
  claim every site: Site {
    every strand: Strand {
      if @is_real(site, strand)
          and any hit in @hits { hit.points_to(site, strand, @finder.needles) } {
        @has(site, strand)
      }
    }
  }

spec fn Collector.is_real(self, site: Site, strand: Strand) -> Bool {
  site.is_real(strand, @finder.panel, @template, @finder.tolerance)
}

spec fn Collector.has(self, site: Site, strand: Strand) -> Bool {
  match strand {
    :forward => @forward.has(site)
    :reverse => @reverse.has(site)
  }
}

// Whether the primer's site at this place has been kept, if it has one there.
spec fn Collector.has_tried(self, start: Int, primer: Int, strand: Strand) -> Bool {
  every site: Site {
    if site.start == start and site.primer == primer and @is_real(site, strand) {
      @has(site, strand)
    }
  }
}

simd fn Collector.add(edit self, hit: Hit) {
  claim @hits == old @hits + [hit]

  needle = @finder.needles[hit.needle]
  start = hit.end - needle.bases.size - needle.offset
  if @finder.tolerance.mismatches > 0 or needle.is_part(@finder.panel) {
    primer_screen = @finder.screens[needle.primer][Int(needle.strand)]
    if not primer_screen.rules_out(@template, start, @finder.tolerance.mismatches) {
      @try_place(start, needle.primer, needle.strand)
    } else {
      prove @has_tried(start, needle.primer, needle.strand) by {
        no_site_is_screened_out(self, primer_screen.pattern, start, needle.primer, needle.strand)
      }
    }
  } else if @template[start..hit.end].equals_no_case_ascii(needle.bases) {
    proof matching_site_is_real(
      Site { start, end: hit.end, primer: needle.primer },
      hit.needle,
      @finder,
      @template,
    )
    @keep(Site { start, end: hit.end, primer: needle.primer }, needle.strand)
  } else {
    panic("the searcher reported a needle that isn't there")
  }

  @hits = proof_only(@hits + [hit])
}

// Keeps the site that starts here, if there is one. The place may be partly outside the template.
fn Collector.try_place(edit self, start: Int, primer: Int, strand: Strand) {
  claim @has_tried(start, primer, strand)
  claim (old @forward).is_prefix_of(@forward), (old @reverse).is_prefix_of(@reverse)

  codes = @finder.panel.primers[primer].codes
  end = start + codes.size
  if @template.slice(start, end) is some(letters)
      and @finder.tolerance.accepts(codes, strand, letters) {
    @keep(Site { start, end, primer }, strand)
  }
}

// Whether all of the primer's sites that start before `end` have been kept.
spec fn Collector.has_tried_all(self, primer: Int, end: Int) -> Bool {
  every site: Site {
    every strand: Strand {
      if site.start < end and site.primer == primer and @is_real(site, strand) {
        @has(site, strand)
      }
    }
  }
}

fn Collector.try_everywhere(edit self, primer: Int) {
  claim @has_tried_all(primer, @template.size)
  claim (old @forward).is_prefix_of(@forward), (old @reverse).is_prefix_of(@reverse)

  for start in 0..@template.size {
    invariant @has_tried_all(primer, start)
    invariant (old @forward).is_prefix_of(@forward), (old @reverse).is_prefix_of(@reverse)

    @try_place(start, primer, :forward)
    @try_place(start, primer, :reverse)
  }
}

fn Collector.keep(edit self, site: Site, strand: Strand) {
  proved require @is_real(site, strand)
  claim @has(site, strand)
  claim (old @forward).is_prefix_of(@forward), (old @reverse).is_prefix_of(@reverse)

  match strand {
    :forward => @forward.push(site)
    :reverse => @reverse.push(site)
  }
}

pub fn Finder.find(self, bases: [u8]) -> Sites {
  // Each place where a primer binds is found once, on the right strand, and no other place is.
  claim if @searched_well(bases, result.hits) { result.are_exact(@panel, bases, @tolerance) }

  // Even if the searcher is wrong, no site is false or kept twice. Each hit is checked at run time.
  claim every site: Site {
    result.forward.count_of(site) <= 1 and result.reverse.count_of(site) <= 1
  }

  claim every site in result.forward { site.is_real(:forward, @panel, bases, @tolerance) }
  claim every site in result.reverse { site.is_real(:reverse, @panel, bases, @tolerance) }

  var collector = Collector { finder: self, template: bases }
  @searcher.each_end(bases, (end, needle) => collector.add(Hit { end, needle }))
  for primer in @short_primers { collector.try_everywhere(primer) }

  proof every_site_is_kept(collector)
  Sites(take collector.forward, take collector.reverse, collector.hits)
}
