import ./panel

test "each primer is listed on both strands, even if it's its own reverse complement" {
  listed = of_panel(panel.parse("p AAR AT", 2))
    .map(needle => "{needle.primer} {needle.strand.name} {needle.bases.utf8_lossy()}")
  expect listed == [
    "0 forward AAA", "0 forward AAG", "0 reverse CTT", "0 reverse TTT", "1 forward AT",
    "1 reverse AT",
  ]
}
