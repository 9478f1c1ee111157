// The places where primers bind, and the order that they're kept in.
import ./binding { Strand, Tolerance }
import ./needles { Hit }
import ./panel { Panel }

// `start` counts from 0, and `end` is just past the last base. `primer` is an index.
pub data Site { start: Size, end: Size, primer: Int } where start < end

// Whether the site's primer really binds the template there, on this strand.
pub spec fn Site.is_real(
  self,
  strand: Strand,
  panel: Panel,
  template: [u8],
  tolerance: Tolerance,
) -> Bool {
  @end <= template.size
    and panel.primers.get(@primer) is some(primer)
    and tolerance.admits(primer.codes, strand, template[@start..@end])
}

pub fn Site.moved(self, distance: Int) -> Site {
  Site { start: @start + distance, end: @end + distance, primer: @primer }
}

// The places where a template reads as a primer, and as a primer's reverse complement. `hits` is
// what the searcher reported.
pub type Sites {
  pub readonly forward: List<Site>,
  pub readonly reverse: List<Site>,
  pub readonly hits: ProofOnly<List<Hit>>,
}
  claim every i in 0..@forward.size {
    every j in 0..i { @forward[j].start <= @forward[i].start }
  }
  claim every i in 0..@reverse.size {
    every j in 0..i { @reverse[j].end <= @reverse[i].end }
  }

// Keeps one of each site. Their order becomes that of the rows, so it mustn't depend on how they
// were found. Forward sites go by their starts and then their ends, and reverse sites by their ends
// and then their starts. Of two in the same place, that of the primer that's listed later is first.
pub fn Sites.new(
  take forward: List<Site>,
  take reverse: List<Site>,
  hits: ProofOnly<List<Hit>>,
) -> Sites {
  claim every site: Site {
    result.forward.count_of(site) == Int((old forward).has(site))
      and result.reverse.count_of(site) == Int((old reverse).has(site))
  }

  claim result.hits == hits

  Sites { forward: by_start(forward), reverse: by_end(reverse), hits }
}

pub fn Sites.with_more(take self, take forward: List<Site>, take reverse: List<Site>) -> Sites {
  claim every site: Site {
    result.forward.count_of(site) == Int((old @forward).has(site) or (old forward).has(site))
      and result.reverse.count_of(site) == Int((old @reverse).has(site) or (old reverse).has(site))
  }

  var all_forward = take @forward, all_reverse = take @reverse
  all_forward.append(forward)
  all_reverse.append(reverse)
  Sites(all_forward, all_reverse, @hits)
}

fn by_start(take sites: List<Site>) -> List<Site> {
  claim every site: Site { result.count_of(site) == Int((old sites).has(site)) }
  claim result.sorted((a, b) => a.start < b.start)

  sites.sort_by(site => (site.start, site.end, -site.primer))
  sites.dedup()
  prove every site: Site { sites.has(site) == (old sites).has(site) }
  proof distinct_sites_count_once(sites)
  sites
}

fn by_end(take sites: List<Site>) -> List<Site> {
  claim every site: Site { result.count_of(site) == Int((old sites).has(site)) }
  claim result.sorted((a, b) => a.end < b.end)

  sites.sort_by(site => (site.end, site.start, -site.primer))
  sites.dedup()
  prove every site: Site { sites.has(site) == (old sites).has(site) }
  proof distinct_sites_count_once(sites)
  sites
}

proof fn distinct_sites_count_once(sites: [Site]) {
  require sites.all_distinct(site => site)
  claim every site: Site { sites.count_of(site) == Int(sites.has(site)) }
}

// Whether these are all of the template's sites, each once and on its own strand, and nothing else.
pub spec fn Sites.are_exact(self, panel: Panel, template: [u8], tolerance: Tolerance) -> Bool {
  every site: Site {
    @forward.count_of(site) == Int(site.is_real(:forward, panel, template, tolerance))
      and @reverse.count_of(site) == Int(site.is_real(:reverse, panel, template, tolerance))
  }
}

// The same, but for just the forward sites that start before `end`, and the reverse sites that
// start within `reach` of it.
pub spec fn Sites.are_exact_up_to(
  self,
  end: Int,
  reach: Int,
  panel: Panel,
  letters: [u8],
  tolerance: Tolerance,
) -> Bool {
  every site: Site {
    @forward.count_of(site)
        == Int(site.start < end and site.is_real(:forward, panel, letters, tolerance))
      and @reverse.count_of(site)
        == Int(site.start < end + reach and site.is_real(:reverse, panel, letters, tolerance))
  }
}
