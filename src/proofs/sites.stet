// Why a hit that matches is a real site, and why the sites are exact if the hits are.
part of sites

proof fn matching_site_is_real(site: Site, index: Int, finder: Finder, template: [u8]) {
  require 0 <= index < finder.needles.size, site.end <= template.size
  require site.primer == finder.needles[index].primer
  require template[site.start..site.end].equals_no_case_ascii(finder.needles[index].bases)
  claim site.is_real(finder.needles[index].strand, finder.panel, template)

  // Every needle that the finder lists binds its primer.
  needle = finder.needles[index]
  prove needle.belongs_to(finder.panel)
}

proof fn sites_follow_from_hits(collector: Collector) {
  spec finder = collector.finder
  spec template = collector.template
  claim if finder.searched_well(template, collector.hits) {
    every site: Site {
      collector.forward.count_of(site) == Int(site.is_real(:forward, finder.panel, template))
        and collector.reverse.count_of(site) == Int(site.is_real(:reverse, finder.panel, template))
    }
  }

  if finder.searched_well(template, collector.hits) {
    prove every site: Site {
      collector.forward.count_of(site) == Int(site.is_real(:forward, finder.panel, template))
        and collector.reverse.count_of(site) == Int(site.is_real(:reverse, finder.panel, template))
    } by {
      only_one_hit_can_give(site, :forward, finder, template)
      only_one_hit_can_give(site, :reverse, finder, template)
      hits_giving(site, :forward, finder.needles, template, collector.hits)
      hits_giving(site, :reverse, finder.needles, template, collector.hits)
    }
  }
}

spec fn Hit.really_gives(
  self,
  site: Site,
  strand: Strand,
  listed: [Needle],
  template: [u8],
) -> Bool {
  @is_real(listed, template) and @gives(site, strand, listed)
}

spec fn has_one_hit_at_most(site: Site, strand: Strand, listed: [Needle], template: [u8]) -> Bool {
  every a: Hit {
    every b: Hit {
      if a.really_gives(site, strand, listed, template)
          and b.really_gives(site, strand, listed, template) {
        a == b
      }
    }
  }
}

// A site can only come from the needle that has its own bases, and that's listed once if it binds.
proof fn only_one_hit_can_give(site: Site, strand: Strand, finder: Finder, template: [u8]) {
  claim site.is_real(strand, finder.panel, template)
    == any hit: Hit { hit.really_gives(site, strand, finder.needles, template) }
  claim has_one_hit_at_most(site, strand, finder.needles, template)

  listed = finder.needles
  if site.end <= template.size {
    needle = Needle {
      bases: upper_case(template[site.start..site.end]),
      primer: site.primer,
      strand,
    }

    if listed.find(needle) is some(index) {
      // The needle is listed only here, so no other hit can give the site.
      prove every other in 0..listed.size { other == index or listed[other] != needle }
      prove Hit { end: site.end, needle: index }.really_gives(site, strand, listed, template)
    }
  }
}

proof fn hits_giving(site: Site, strand: Strand, listed: [Needle], template: [u8], hits: [Hit]) {
  require every hit: Hit { hits.count_of(hit) == Int(hit.is_real(listed, template)) }
  require has_one_hit_at_most(site, strand, listed, template)
  claim hits.count(hit => hit.gives(site, strand, listed))
    == Int(any hit: Hit { hit.really_gives(site, strand, listed, template) })
}
