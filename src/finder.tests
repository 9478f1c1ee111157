import random
import ./binding { MismatchLimit }
import ./helpers { describe, finder_for, panel_of }
import ./panel

fn found(
  primers: [Str],
  bases: Str,
  mismatches: MismatchLimit = 0,
  exact_end: Size = 0,
) -> (Text, Text) {
  tube = panel_of(primers)
  describe(finder_for(tube, mismatches, exact_end).find(bases))
}

test "sites are found on both strands, in any case, up to the template's ends" {
  expect found(["AAC"], "aAcCCgTt") == ("0:0-3", "0:5-8")
  expect found(["AAC"], "") == ("", "")
}

test "overlapping and nested sites are all found" {
  expect found(["AAA"], "AAAAATTTT") == ("0:0-3 0:1-4 0:2-5", "0:5-8 0:6-9")
  expect found(["CAAC", "AA"], "CAAC") == ("0:0-4 1:1-3", "")
}

test "one stretch can be a site for several primers and strands" {
  expect found(["GAATTC"], "GAATTC") == ("0:0-6", "0:0-6")
  expect found(["AAR", "ARG", "CTT"], "AAG") == ("0:0-3 1:0-3", "2:0-3")
}

test "an ambiguity code matches concrete bases only" {
  expect found(["ARC"], "AAC AGC ATC GYT GCT") == ("0:0-3 0:4-7", "0:16-19")
  expect found(["ANC"], "ANC") == ("", "")
}

test "a site is found once, whichever of its letters mismatch, unless they're in the exact end" {
  at = each(0..8)
  (top, bottom) = ("AACGGTCA", "TGACCGTT")
  expected = if at < 6 { "0:0-8" } else { "" }
  mismatches = each(1..=3)
  expect found([top], top[..at] + "N" + top[at + 1..], mismatches, 2) == (expected, "")
  expect found([top], bottom[..7 - at] + "N" + bottom[8 - at..], mismatches, 2) == ("", expected)
}

test "a site can't hang over an end of the template" {
  template = each("ACGGTCA", "AACGGTC", "GACCGTT", "TGACCGT")
  expect found(["AACGGTCA"], template, 3) == ("", "")
}

test "an ambiguous primer has one site at a place, however many of its sequences come close" {
  expect found(["ANRCGY"], "ATTCGC", 2) == ("0:0-6", "")
}

test "a primer whose letters may all mismatch binds everywhere" {
  expect found(["AC"], "NXG", 2) == ("0:0-2 0:1-3", "0:0-2 0:1-3")
  expect found(["AC"], "NCGN", 2, 1) == ("0:0-2", "0:2-4")
  expect found(["ACG"], "NN", 3) == ("", "")
}

fn draw(edit rng: random.Rng, letters: Str, max_size: Int) -> Text {
  size = 1 + rng.below(max_size)
  List.filled_by(size, _ => letters[rng.below(letters.size)]).utf8_lossy()
}

// This is `searched_well`, which the proof of `find` takes for granted. The searcher has an extra
// table above 64 needles, and two letters make needles that overlap and nest.
test "the searcher reports each occurrence of each needle once" (seed: u64) {
  var rng = random.new(seed), primers = ""
  letters = if rng.below(2) == 0 { "AAAATTTTW" } else { "ACGTACGTACGTACGTRN" }
  for index in 0..1 + rng.below(20) {
    primers.add("p{index} {draw(edit rng, letters, 4)} {draw(edit rng, letters, 6)}\n")
  }

  tube = panel.parse(primers, 4096)
  template = draw(edit rng, letters + letters.lower_ascii(), 200)
  finder = finder_for(tube, each(0, 1 + rng.below(3)), exact_end: 0)
  upper = template.upper_ascii()

  var reported = List<(Int, Int)>(), expected = List<(Int, Int)>()
  finder.searcher.each_end(template, (end, index) => reported.push((index, end)))
  for index, needle in finder.needles {
    for end in 0..=upper.size {
      if upper.bytes[..end].ends_with(needle.bases) { expected.push((index, end)) }
    }
  }

  expect reported.sorted() == expected
}
