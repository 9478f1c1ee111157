// Returns the ends of the products from a forward site at 10 to 14.
fn ends(reverse: [(Size, Size)], min: Size, max: Size) -> List<Size> {
  sites = Sites([], reverse.map(((start, end)) => Site { start, end, primer: 1 }), proof_only([]))
  starting_at(Site { start: 10, end: 14, primer: 0 }, sites, Window { min, max })
    .map(product => product.end)
}

test "a reverse site has to be wholly downstream" {
  expect ends([(2, 6), (10, 14), (8, 20), (13, 17), (14, 18), (30, 34)], 0, 100) == [18, 34]
}

test "the window includes both of its ends" {
  expect ends([(25, 29), (26, 30), (36, 40), (37, 41)], 20, 30) == [30, 40]
  expect ends([(25, 29), (26, 30), (27, 31)], 20, 20) == [30]
}

test "sites may be missing, unsorted, tied or far away" {
  expect ends([], 0, 100).is_empty()
  expect ends([(40, 44), (20, 24), (18, 24)], 0, 100) == [24, 24, 44]
  expect ends([(1 << 40, 1 << 41)], 0, 1 << 56) == [1 << 41]
}
