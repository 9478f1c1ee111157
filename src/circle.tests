import ./binding { MismatchLimit }
import ./helpers { describe, finder_for, panel_of }

fn found(
  primers: [Str],
  bases: Str,
  reach: Size = 0,
  mismatches: MismatchLimit = 0,
) -> (Text, Text) {
  tube = panel_of(primers)
  describe(find_sites(finder_for(tube, mismatches, exact_end: 0), bases, reach))
}

test "a circle's site is found once on either strand, wherever the origin is" {
  cut = each(0..12)
  (top, bottom) = ("AACGGTCAcccc", "TGACCGTTcccc")
  start = (12 - cut) % 12
  expected = "1:{start}-{start + 8}"
  expect found(["TTT", "AACGGTCA"], top[cut..] + top[..cut]) == (expected, "")
  expect found(["TTT", "AACGGTCA"], bottom[cut..] + bottom[..cut]) == ("", expected)
}

test "a site across the origin may mismatch on either side of it" {
  expect found(["AACGGTCA"], "GTNAccccANCG", mismatches: 2) == ("0:8-16", "")
  expect found(["AACGGTCA"], "GTNAccccANCG", mismatches: 1) == ("", "")
  expect found(["AC"], "NXG", mismatches: 2) == ("0:0-2 0:1-3 0:2-4", "0:0-2 0:1-3 0:2-4")
}

test "a circle's reverse sites come up again, as far as they're asked for" {
  expect found(["AAC"], "GTTAACGTTc", 6) == ("0:3-6", "0:0-3 0:6-9 0:10-13")
  expect found(["AAC"], "GTTAACGTTc", 99) == ("0:3-6", "0:0-3 0:6-9 0:10-13 0:16-19")
}

test "a circle may be empty, or shorter than a primer" {
  expect found(["AAC"], "", 99, mismatches: each(0, 3)) == ("", "")
  expect found(["AACGGTCA", "AAC"], "ACA", 99) == ("1:2-5", "")
}
