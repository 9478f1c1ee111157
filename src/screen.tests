import ./helpers { codes }

test "a place is ruled out just when the pattern's first 32 letters have too many mismatches" {
  size = each(4, 20, 31, 32, 33, 60)
  screen = Screen(codes("R".repeat(size)))
  template = "CCcN{"g".repeat(size - 3)}X{"T".repeat(40)}"
  mismatches = if size <= 32 { 3 } else { 2 }
  expect screen.rules_out(template, 2, mismatches - 1)
  expect not screen.rules_out(template, 2, mismatches)
}

test "nothing is ruled out near the template's ends" {
  screen = Screen(codes("AAAA"))
  template = "C".repeat(33)
  start = each(-2..4)
  expect screen.rules_out(template, start, 3) == (0 <= start <= 1)
}
