// Finds where primers bind, with one pass over a template for all of them and both strands.
import extra/multi_search
import ./dna
import ./panel { Panel }

// `start` counts from 0, and `end` is just past the last base. `primer` is an index.
pub data Site { start: Size, end: Size, primer: Int } where start < end

// The places where a template reads as a primer, and as a primer's reverse complement.
pub type Sites { pub readonly forward: List<Site>, pub readonly reverse: List<Site> }
  claim every i in 0..@forward.size {
    every j in 0..i { @forward[j].start <= @forward[i].start }
  }
  claim every i in 0..@reverse.size {
    every j in 0..i { @reverse[j].end <= @reverse[i].end }
  }

pub fn Sites.new(take forward: List<Site>, take reverse: List<Site>) -> Sites {
  claim is_permutation(result.forward, old forward), is_permutation(result.reverse, old reverse)

  forward.sort_by_int(site => site.start)
  reverse.sort_by_int(site => site.end)
  Sites { forward, reverse }
}

type Strand = forward | reverse
type Origin { primer: Int, strand: Strand }

// `origins` says what each of the searcher's needles was made from.
pub type Finder { searcher: multi_search.Searcher, origins: List<Origin> }

// Returns none if the primers expand to more than the searcher can hold.
pub fn Finder.compile(panel: Panel) -> Finder? {
  // Nothing that's over the limit is ever expanded, on either strand.
  claim before dna.expand(codes) { dna.degeneracy(codes) <= panel.max_expansions }

  var needles = List<List<u8>>(), origins = List<Origin>()
  for index, primer in panel.primers {
    needles.append(dna.expand(primer.codes))
    origins.grow_to(needles.size, Origin { primer: index, strand: :forward })
    needles.append(dna.expand(dna.reverse_complement(primer.codes)))
    origins.grow_to(needles.size, Origin { primer: index, strand: :reverse })
  }

  searcher =
    try multi_search.compile(needles.map(needle => needle[..]), :overlapping, ignore_case: true)
  Finder { searcher, origins }
}

pub fn Finder.find(self, bases: [u8]) -> Sites {
  var forward = List<Site>(), reverse = List<Site>()
  @searcher.each_end(bases, (end, needle) => {
    origin = @origins[needle]
    site = Site { start: end - @searcher.needle_size(needle), end, primer: origin.primer }
    match origin.strand {
      :forward => forward.push(site)
      :reverse => reverse.push(site)
    }
  })

  Sites(forward, reverse)
}
