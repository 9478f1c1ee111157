// Finds where primers bind, with one pass over a template for all of them and both strands.
import extra/multi_search
import ./needles { Needle }
import ./panel { Panel }

// `start` counts from 0, and `end` is just past the last base. `primer` is an index.
pub data Site { start: Size, end: Size, primer: Int } where start < end

// The places where a template reads as a primer, and as a primer's reverse complement.
pub type Sites { pub readonly forward: List<Site>, pub readonly reverse: List<Site> }
  claim every i in 0..@forward.size {
    every j in 0..i { @forward[j].start <= @forward[i].start }
  }
  claim every i in 0..@reverse.size {
    every j in 0..i { @reverse[j].end <= @reverse[i].end }
  }

pub fn Sites.new(take forward: List<Site>, take reverse: List<Site>) -> Sites {
  claim is_permutation(result.forward, old forward), is_permutation(result.reverse, old reverse)

  forward.sort_by_int(site => site.start)
  reverse.sort_by_int(site => site.end)
  Sites { forward, reverse }
}

// `needles` is in the order of the searcher's.
pub type Finder { searcher: multi_search.Searcher, needles: List<Needle> }

// Returns none if the primers expand to more than the searcher can hold.
pub fn Finder.compile(panel: Panel) -> Finder? {
  listed = needles.of_panel(panel)
  searcher = try multi_search.compile(
    listed.map(needle => needle.bases[..]),
    :overlapping,
    ignore_case: true,
  )
  Finder { searcher, needles: listed }
}

pub fn Finder.find(self, bases: [u8]) -> Sites {
  var forward = List<Site>(), reverse = List<Site>()
  @searcher.each_end(bases, (end, index) => {
    needle = @needles[index]
    site = Site { start: end - needle.bases.size, end, primer: needle.primer }
    match needle.strand {
      :forward => forward.push(site)
      :reverse => reverse.push(site)
    }
  })

  Sites(forward, reverse)
}
