// Finds where primers bind, with one pass over a template for all of them and both strands.
part proofs/sites

import extra/multi_search
import ./binding { Strand, binds, upper_case }
import ./needles { Needle }
import ./panel { Panel }

// `start` counts from 0, and `end` is just past the last base. `primer` is an index.
pub data Site { start: Size, end: Size, primer: Int } where start < end

// Whether the site's primer really binds the template there, on this strand.
pub spec fn Site.is_real(self, strand: Strand, panel: Panel, template: [u8]) -> Bool {
  @end <= template.size
    and panel.primers.get(@primer) is some(primer)
    and binds(primer.codes, strand, upper_case(template[@start..@end]))
}

// What the searcher reports: the needle with this index ends here.
pub data Hit { end: Int, needle: Int }

// The places where a template reads as a primer, and as a primer's reverse complement. `hits` is
// what the searcher reported.
pub type Sites {
  pub readonly forward: List<Site>,
  pub readonly reverse: List<Site>,
  pub readonly hits: ProofOnly<List<Hit>>,
}
  claim every i in 0..@forward.size {
    every j in 0..i { @forward[j].start <= @forward[i].start }
  }
  claim every i in 0..@reverse.size {
    every j in 0..i { @reverse[j].end <= @reverse[i].end }
  }

// Keeps one of each site. Their order becomes that of the rows, so it mustn't depend on how they
// were found. Ties go as the searcher reports whole primers: the one that's listed last is first.
pub fn Sites.new(
  take forward: List<Site>,
  take reverse: List<Site>,
  hits: ProofOnly<List<Hit>>,
) -> Sites {
  claim every site: Site {
    result.forward.count_of(site) == Int((old forward).has(site))
      and result.reverse.count_of(site) == Int((old reverse).has(site))
  }

  claim result.hits == hits

  forward.sort_by(site => (site.start, site.end, -site.primer))
  forward.dedup()
  reverse.sort_by(site => (site.end, site.start, -site.primer))
  reverse.dedup()
  Sites { forward, reverse, hits }
}

// Whether these are all of the template's sites, each once and on its own strand, and nothing else.
pub spec fn Sites.are_exact(self, panel: Panel, template: [u8]) -> Bool {
  every site: Site {
    @forward.count_of(site) == Int(site.is_real(:forward, panel, template))
      and @reverse.count_of(site) == Int(site.is_real(:reverse, panel, template))
  }
}

// `needles` is in the order of the searcher's.
pub type Finder {
  pub readonly panel: read Panel,
  searcher: multi_search.Searcher,
  needles: List<Needle>,
}
  claim every needle: Needle { @needles.count_of(needle) == Int(needle.belongs_to(@panel)) }

// Returns none if the primers expand to more than the searcher can hold.
pub fn Finder.compile(panel: Panel) -> Finder? {
  claim if result is some(finder) { finder.panel == panel }

  listed = needles.of_panel(panel)
  searcher = try multi_search.compile(
    listed.map(needle => needle.bases[..]),
    :overlapping,
    ignore_case: true,
  )
  Finder { panel, searcher, needles: listed }
}

spec fn Hit.is_real(self, listed: [Needle], template: [u8]) -> Bool {
  listed.get(@needle) is some(needle)
    and needle.bases.size <= @end <= template.size
    and upper_case(template[@end - needle.bases.size..@end]) == needle.bases
}

// Whether the searcher reported each occurrence of each needle once, and nothing else.
// extra/multi_search promises this, but doesn't prove it for overlapping matches.
pub spec fn Finder.searched_well(self, template: [u8], hits: [Hit]) -> Bool {
  every hit: Hit { hits.count_of(hit) == Int(hit.is_real(@needles, template)) }
}

spec fn Hit.gives(self, site: Site, strand: Strand, listed: [Needle]) -> Bool {
  listed.get(@needle) is some(needle)
    and needle.primer == site.primer
    and needle.strand == strand
    and @end == site.end
    and needle.bases.size == site.end - site.start
}

// Turns each hit into a site as it's reported, so that the hits never take up memory.
type Collector {
  finder: read Finder,
  template: [u8],
  forward: List<Site> = [],
  reverse: List<Site> = [],
  hits: ProofOnly<List<Hit>> = proof_only([]),
}
  claim every site: Site {
    @forward.count_of(site) == @hits.count(hit => hit.gives(site, :forward, @finder.needles))
      and @reverse.count_of(site) == @hits.count(hit => hit.gives(site, :reverse, @finder.needles))
  }
  claim every site in @forward { site.is_real(:forward, @finder.panel, @template) }
  claim every site in @reverse { site.is_real(:reverse, @finder.panel, @template) }

fn Collector.add(edit self, hit: Hit) {
  claim @hits == old @hits + [hit]

  needle = @finder.needles[hit.needle]
  site = Site { start: hit.end - needle.bases.size, end: hit.end, primer: needle.primer }
  if not @template[site.start..site.end].equals_no_case_ascii(needle.bases) {
    panic("the searcher reported a needle that isn't there")
  }

  proof matching_site_is_real(site, hit.needle, @finder, @template)
  match needle.strand {
    :forward => @forward.push(site)
    :reverse => @reverse.push(site)
  }

  @hits = proof_only(@hits + [hit])
}

pub fn Finder.find(self, bases: [u8]) -> Sites {
  // Each place where a primer binds is found once, on the right strand, and no other place is.
  claim if @searched_well(bases, result.hits) { result.are_exact(@panel, bases) }

  // Even if the searcher is wrong, no site is false. Each hit is checked at run time.
  claim every site in result.forward { site.is_real(:forward, @panel, bases) }
  claim every site in result.reverse { site.is_real(:reverse, @panel, bases) }

  var collector = Collector { finder: self, template: bases }
  @searcher.each_end(bases, (end, needle) => collector.add(Hit { end, needle }))
  proof sites_follow_from_hits(collector)
  Sites(take collector.forward, take collector.reverse, collector.hits)
}
