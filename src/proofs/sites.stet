// Why no site is false, and why none is missed if the searcher reports every needle.
part of sites

proof fn distinct_sites_count_once(sites: [Site]) {
  require sites.all_distinct(site => site)
  claim every site: Site { sites.count_of(site) == Int(sites.has(site)) }
}

proof fn matching_site_is_real(site: Site, index: Int, finder: Finder, template: [u8]) {
  require finder.tolerance.mismatches == 0
  require 0 <= index < finder.needles.size, site.end <= template.size
  require site.primer == finder.needles[index].primer
  require not finder.needles[index].is_part(finder.panel)
  require template[site.start..site.end].equals_no_case_ascii(finder.needles[index].bases)
  claim site.is_real(finder.needles[index].strand, finder.panel, template, finder.tolerance)

  // A needle that's as long as its primer binds it.
  needle = finder.needles[index]
  prove needle.belongs_to(finder.panel)
  binding.exact_sites_bind(
    finder.tolerance,
    finder.panel.primers[site.primer].codes,
    needle.strand,
    template[site.start..site.end],
  )
}

proof fn no_site_is_screened_out(
  collector: Collector,
  pattern: [Code],
  start: Int,
  primer: Int,
  strand: Strand,
) {
  spec finder = collector.finder

  require 0 <= primer < finder.panel.primers.size
  require binding.is_pattern(pattern, finder.panel.primers[primer].codes, strand)
  require if collector.template.slice(start, start + pattern.size) is some(letters) {
    dna.differences(pattern, letters, 0, pattern.size) > finder.tolerance.mismatches
  }

  claim collector.has_tried(start, primer, strand)

  if collector.template.slice(start, start + pattern.size) is some(letters) {
    binding.mismatches_are_differences(pattern, finder.panel.primers[primer].codes, strand, letters)
  }
}

proof fn every_site_is_kept(collector: Collector) {
  spec finder = collector.finder

  require every primer in finder.short_primers {
    collector.has_tried_all(primer, collector.template.size)
  }

  claim if finder.searched_well(collector.template, collector.hits) {
    every site: Site {
      collector.forward.has(site) == collector.is_real(site, :forward)
        and collector.reverse.has(site) == collector.is_real(site, :reverse)
    }
  }

  if finder.searched_well(collector.template, collector.hits) {
    prove every site: Site {
      every strand: Strand {
        if collector.is_real(site, strand) { collector.has(site, strand) }
      }
    } by {
      if collector.is_real(site, strand) and not finder.short_primers.has(site.primer) {
        some_hit_points_to(site, strand, finder, collector.template, collector.hits)
      }
    }
  }
}

// The site holds one of its primer's needles, so the searcher reports that.
proof fn some_hit_points_to(
  site: Site,
  strand: Strand,
  finder: Finder,
  template: [u8],
  hits: [Hit],
) {
  require site.is_real(strand, finder.panel, template, finder.tolerance)
  require not finder.short_primers.has(site.primer), finder.searched_well(template, hits)
  claim any hit in hits { hit.points_to(site, strand, finder.needles) }

  letters = template[site.start..site.end]
  prove needles.cover(
    finder.needles,
    site.primer,
    finder.panel.primers[site.primer].codes,
    strand,
    finder.tolerance,
  )
  prove any needle in finder.needles {
    needle.primer == site.primer and needle.strand == strand and needle.is_in(letters)
  }

  if finder.needles.find_where(
    needle => needle.primer == site.primer and needle.strand == strand and needle.is_in(letters)
  ) is some(index) {
    needle = finder.needles[index]
    hit = Hit { end: site.start + needle.offset + needle.bases.size, needle: index }
    prove template[hit.end - needle.bases.size..hit.end]
      == letters[needle.offset..needle.offset + needle.bases.size]
    prove hit.is_real(finder.needles, template)
    prove hits.has(hit) and hit.points_to(site, strand, finder.needles)
  }
}

// Whether this is one of `sites`, which are counted from `offset`.
spec fn Site.is_among(self, sites: [Site], offset: Int) -> Bool {
  any site in sites {
    site.start + offset == @start and site.end + offset == @end and site.primer == @primer
  }
}

// Whether `sites` has no site but those of `letters` on this strand.
spec fn Finder.are_real(self, sites: [Site], strand: Strand, letters: [u8]) -> Bool {
  every site in sites { site.is_real(strand, @panel, letters, @tolerance) }
}

// Whether `sites` has every site of `letters` on this strand.
spec fn Finder.are_all(self, sites: [Site], strand: Strand, letters: [u8]) -> Bool {
  every site: Site {
    if site.is_real(strand, @panel, letters, @tolerance) { sites.has(site) }
  }
}

// The sites of a stretch of `letters` are the sites of `letters` that lie within it.
proof fn site_of_a_stretch(
  finder: Finder,
  letters: [u8],
  stretch: [u8],
  offset: Int,
  strand: Strand,
  sites: [Site],
  site: Site,
) {
  require 0 <= offset <= letters.size - stretch.size,
    stretch == letters[offset..offset + stretch.size]
  require finder.are_real(sites, strand, stretch)

  spec is_within = offset <= site.start and site.end <= offset + stretch.size
  spec is_real = site.is_real(strand, finder.panel, letters, finder.tolerance)
  claim if site.is_among(sites, offset) { is_within and is_real }
  claim if finder.are_all(sites, strand, stretch) and is_within and is_real {
    site.is_among(sites, offset)
  }

  if is_within {
    inner = Site { start: site.start - offset, end: site.end - offset, primer: site.primer }
    prove stretch[inner.start..inner.end] == letters[site.start..site.end]
  }
}

// A site is in the first lap, across the origin or in the second lap. No primer is long enough to
// lie across the origin and reach out of the seam.
proof fn circle_is_covered(
  finder: Finder,
  bases: [u8],
  seam: [u8],
  strand: Strand,
  reach: Int,
  whole: [Site],
  around: [Site],
  joined: [Site],
) {
  spec size = bases.size
  spec side = min(finder.longest_primer, size)

  require reach >= 0, seam == (bases + bases)[size - side..size + side]
  require finder.are_real(whole, strand, bases), finder.are_real(around, strand, seam)
  require every site: Site {
    joined.has(site)
      == (whole.has(site)
        or (site.start < size < site.end and site.is_among(around, size - side))
        or (site.start < size + reach and site.is_among(whole, size)))
  }

  claim every site: Site {
    (if joined.has(site) {
      site.start < size + reach
        and site.is_real(strand, finder.panel, bases + bases, finder.tolerance)
    })
      and (if finder.are_all(whole, strand, bases)
          and finder.are_all(around, strand, seam)
          and site.start < size + reach
          and site.is_real(strand, finder.panel, bases + bases, finder.tolerance) {
            joined.has(site)
          })
  } by {
    // These are the first lap, the seam and the second lap.
    site_of_a_stretch(finder, bases + bases, bases, 0, strand, whole, site)
    site_of_a_stretch(finder, bases + bases, seam, size - side, strand, around, site)
    site_of_a_stretch(finder, bases + bases, bases, size, strand, whole, site)
  }
}
