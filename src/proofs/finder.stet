// Why no site is false, and why none is missed if the searcher reports every needle.
part of finder

proof fn matching_site_is_real(site: Site, index: Int, finder: Finder, template: [u8]) {
  require 0 <= index < finder.needles.size, site.end <= template.size
  require site.primer == finder.needles[index].primer
  require not finder.needles[index].is_part
  require template[site.start..site.end].equals_no_case_ascii(finder.needles[index].bases)
  claim site.is_real(finder.needles[index].strand, finder.panel, template, finder.tolerance)

  // A needle that's as long as its primer binds it.
  needle = finder.needles[index]
  prove needle.belongs_to(finder.panel)
  binding.exact_sites_bind(
    finder.tolerance.exact(),
    finder.panel.primers[site.primer].codes,
    needle.strand,
    template[site.start..site.end],
  )
}

proof fn no_site_is_screened_out(
  collector: Collector,
  pattern: [Code],
  start: Int,
  primer: Int,
  strand: Strand,
) {
  spec finder = collector.finder

  require 0 <= primer < finder.panel.primers.size
  require binding.is_pattern(pattern, finder.panel.primers[primer].codes, strand)
  require if collector.template.slice(start, start + pattern.size) is some(letters) {
    dna.differences(pattern, letters, 0, pattern.size) > finder.tolerance.mismatches
  }

  claim collector.has_tried(start, primer, strand)

  if collector.template.slice(start, start + pattern.size) is some(letters) {
    binding.mismatches_are_differences(pattern, finder.panel.primers[primer].codes, strand, letters)
  }
}

proof fn every_site_is_kept(collector: Collector) {
  spec finder = collector.finder

  require every primer in finder.short_primers {
    collector.has_tried_all(primer, collector.template.size)
  }

  claim if finder.searched_well(collector.template, collector.hits) {
    every site: Site {
      collector.forward.has(site) == collector.is_real(site, :forward)
        and collector.reverse.has(site) == collector.is_real(site, :reverse)
    }
  }

  if finder.searched_well(collector.template, collector.hits) {
    prove every site: Site {
      every strand: Strand {
        if collector.is_real(site, strand) { collector.has(site, strand) }
      }
    } by {
      if collector.is_real(site, strand) and not finder.short_primers.has(site.primer) {
        some_hit_points_to(site, strand, finder, collector.template, collector.hits)
      }
    }
  }
}

// The site holds one of its primer's needles, so the searcher reports that.
proof fn some_hit_points_to(
  site: Site,
  strand: Strand,
  finder: Finder,
  template: [u8],
  hits: [Hit],
) {
  require site.is_real(strand, finder.panel, template, finder.tolerance)
  require not finder.short_primers.has(site.primer), finder.searched_well(template, hits)
  claim any hit in hits { points_to(hit, site, strand, finder.needles) }

  letters = template[site.start..site.end]
  prove needles.cover(
    finder.needles,
    site.primer,
    finder.panel.primers[site.primer].codes,
    strand,
    finder.tolerance,
  )
  prove any needle in finder.needles {
    needle.primer == site.primer and needle.strand == strand and needle.is_in(letters)
  }

  if finder.needles.find_where(
    needle => needle.primer == site.primer and needle.strand == strand and needle.is_in(letters)
  ) is some(index) {
    needle = finder.needles[index]
    hit = Hit { end: site.start + needle.offset + needle.bases.size, needle: index }
    prove template[hit.end - needle.bases.size..hit.end]
      == letters[needle.offset..needle.offset + needle.bases.size]
    prove hit.is_real(finder.needles, template)
    prove hits.has(hit) and points_to(hit, site, strand, finder.needles)
  }
}
