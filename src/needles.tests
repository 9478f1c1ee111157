import ./panel

test "each primer is listed on both strands, even if it's its own reverse complement" {
  listed = of_panel(panel.parse("p AAR AT", 2), Tolerance { mismatches: 0, exact_end: 3 })
    .map(needle => "{needle.primer} {needle.strand.name} {needle.bases.utf8_lossy()}")
  expect listed == [
    "0 forward AAA", "0 forward AAG", "0 reverse CTT", "0 reverse TTT", "1 forward AT",
    "1 reverse AT",
  ]
}

test "with mismatches, each piece is listed, and a primer that's too short to cut isn't" {
  listed = of_panel(panel.parse("p ACGGAT A", 1), Tolerance { mismatches: 1, exact_end: 3 })
    .map(needle => "{needle.strand.name} {needle.offset} {needle.bases.utf8_lossy()}")
  expect listed == ["forward 0 ACG", "forward 3 GAT", "reverse 0 ATC", "reverse 3 CGT"]
}

test "a very ambiguous primer is listed by a part of it" {
  listed = of_panel(panel.parse("p ACNNNNNGGRT A", 2048), Tolerance { mismatches: 0, exact_end: 3 })
    .filter(needle => needle.primer == 0)
    .map(needle => "{needle.strand.name} {needle.offset} {needle.bases.utf8_lossy()}")
  expect listed == ["forward 7 GGAT", "forward 7 GGGT", "reverse 0 ACCC", "reverse 0 ATCC"]
}
