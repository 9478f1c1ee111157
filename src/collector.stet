// Checks the searcher's hits against the template, and keeps the sites among them.
part of finder

// Whether the hit's needle would be at its place in this site.
spec fn points_to(hit: Hit, site: Site, strand: Strand, listed: [Needle]) -> Bool {
  listed.get(hit.needle) is some(needle)
    and needle.primer == site.primer
    and needle.strand == strand
    and site.start + needle.offset + needle.bases.size == hit.end
}

// Checks each hit as it's reported, so that the hits never take up memory.
type Collector {
  finder: read Finder,
  template: [u8],
  forward: List<Site> = [],
  reverse: List<Site> = [],
  hits: ProofOnly<List<Hit>> = proof_only([]),
}
  claim every site in @forward { @is_real(site, :forward) }
  claim every site in @reverse { @is_real(site, :reverse) }
  claim every site: Site {
    every strand: Strand {
      if @is_real(site, strand)
          and any hit in @hits { points_to(hit, site, strand, @finder.needles) } {
        @has(site, strand)
      }
    }
  }

spec fn Collector.is_real(self, site: Site, strand: Strand) -> Bool {
  site.is_real(strand, @finder.panel, @template, @finder.tolerance)
}

spec fn Collector.has(self, site: Site, strand: Strand) -> Bool {
  match strand {
    :forward => @forward.has(site)
    :reverse => @reverse.has(site)
  }
}

// Whether the primer's site at this place has been kept, if it has one there.
spec fn Collector.has_tried(self, start: Int, primer: Int, strand: Strand) -> Bool {
  every site: Site {
    if site.start == start and site.primer == primer and @is_real(site, strand) {
      @has(site, strand)
    }
  }
}

fn Collector.add(edit self, hit: Hit) {
  claim @hits == old @hits + [hit]

  needle = @finder.needles[hit.needle]
  start = hit.end - needle.bases.size - needle.offset
  if needle.is_part {
    @screen_and_try(start, needle.primer, needle.strand)
  } else {
    @keep_whole(start, hit.needle)
  }

  @hits = proof_only(@hits + [hit])
}

// A needle that's a whole primer only has to be there. `index` is the needle's.
fn Collector.keep_whole(edit self, start: Int, index: Int) {
  proved require 0 <= index < @finder.needles.size, not @finder.needles[index].is_part
  claim @has_tried(start, @finder.needles[index].primer, @finder.needles[index].strand)
  claim (old @forward).is_prefix_of(@forward), (old @reverse).is_prefix_of(@reverse)

  needle = @finder.needles[index]
  end = start + needle.bases.size
  if not @template[start..end].equals_no_case_ascii(needle.bases) {
    panic("the searcher reported a needle that isn't there")
  }

  site = Site { start, end, primer: needle.primer }
  proof matching_site_is_real(site, index, @finder, @template)
  @keep(site, needle.strand)
}

// Does what `try_place` does, but sooner where there's no site. Most of a part's hits are by
// chance.
simd fn Collector.screen_and_try(edit self, start: Int, primer: Int, strand: Strand) {
  claim @has_tried(start, primer, strand)
  claim (old @forward).is_prefix_of(@forward), (old @reverse).is_prefix_of(@reverse)

  if @finder.screens is some(screens)
      and screens[primer].on(strand).rules_out(@template, start, @finder.tolerance.mismatches) {
    proof no_site_is_screened_out(self, screens[primer].on(strand).pattern, start, primer, strand)
    return
  }

  @try_place(start, primer, strand)
}

// Keeps the site that starts here, if there is one. The place may be partly outside the template.
fn Collector.try_place(edit self, start: Int, primer: Int, strand: Strand) {
  claim @has_tried(start, primer, strand)
  claim (old @forward).is_prefix_of(@forward), (old @reverse).is_prefix_of(@reverse)

  codes = @finder.panel.primers[primer].codes
  end = start + codes.size
  if @template.slice(start, end) is some(letters)
      and @finder.tolerance.accepts(codes, strand, letters) {
    @keep(Site { start, end, primer }, strand)
  }
}

// Whether all of the primer's sites that start before `end` have been kept.
spec fn Collector.has_tried_all(self, primer: Int, end: Int) -> Bool {
  every site: Site {
    every strand: Strand {
      if site.start < end and site.primer == primer and @is_real(site, strand) {
        @has(site, strand)
      }
    }
  }
}

fn Collector.try_everywhere(edit self, primer: Int) {
  claim @has_tried_all(primer, @template.size)
  claim (old @forward).is_prefix_of(@forward), (old @reverse).is_prefix_of(@reverse)

  for start in 0..@template.size {
    invariant @has_tried_all(primer, start)
    invariant (old @forward).is_prefix_of(@forward), (old @reverse).is_prefix_of(@reverse)

    @try_place(start, primer, :forward)
    @try_place(start, primer, :reverse)
  }
}

fn Collector.keep(edit self, site: Site, strand: Strand) {
  proved require @is_real(site, strand)
  claim @has(site, strand)
  claim (old @forward).is_prefix_of(@forward), (old @reverse).is_prefix_of(@reverse)

  match strand {
    :forward => @forward.push(site)
    :reverse => @reverse.push(site)
  }
}
