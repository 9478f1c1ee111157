test "each site is kept once, in an order that doesn't depend on how it was found" {
  (early, short, later_primer, long) = (
    Site { start: 0, end: 5, primer: 2 },
    Site { start: 1, end: 4, primer: 0 },
    Site { start: 1, end: 5, primer: 3 },
    Site { start: 1, end: 5, primer: 1 },
  )
  listed: List<Site> = [long, early, later_primer, long, short, early]
  order = each(listed, listed.reversed())
  sites = Sites(order, order, proof_only([]))
  expect sites.forward == [early, short, later_primer, long]
  expect sites.reverse == [short, early, later_primer, long]
}
