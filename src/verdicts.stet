// Counts each pair's products, and flags the pairs that need another look.
import ./kinds { Source, is_cross, makes_alone }
import ./panel { Pair, Panel, listed_once }
import ./products { Product }

pub type Count = Int where it >= 0

// The products that one pair's primers take part in.
pub data Counts {
  own: Count,          // those that the pair would make by itself
  exact: Count,        // those of its own that have no mismatch
  self_primed: Count,  // those of its own that have one primer at both ends
  cross: Count,        // those that also take another pair's primer
}

pub table Flag | label: Str {
  no_product   | "no-product"
  no_exact     | "no-exact-product"
  multiple     | "multiple-products"
  self_primed  | "self-priming"
  cross        | "cross-priming"
}

pub fn Counts.flags(self) -> List<Flag> {
  claim result.has(:no_product) == (@own == 0), result.has(:multiple) == (@own >= 2)
  claim result.has(:no_exact) == (@own > 0 and @exact == 0)
  claim result.has(:self_primed) == (@self_primed > 0), result.has(:cross) == (@cross > 0)

  // Nobody orders an unflagged pair and gets anything but the one exact product of its two primers.
  claim result.is_empty() == (@own == 1 and @self_primed == 0 and @cross == 0 and @exact != 0)

  var flags = List<Flag>()
  if @own == 0 { flags.push(:no_product) }
  if @own > 0 and @exact == 0 { flags.push(:no_exact) }
  if @own > 1 { flags.push(:multiple) }
  if @self_primed > 0 { flags.push(:self_primed) }
  if @cross > 0 { flags.push(:cross) }
  flags
}

// Whether one of the pair's primers is at either end of the product.
spec fn takes_part(pair: Pair, product: Product) -> Bool {
  pair.lists(product.left) or pair.lists(product.right)
}

// Whether these are the counts of `pair`, for the products that the tally has been given.
spec fn Counts.are_for(self, pair: Pair, tally: Tally) -> Bool {
  @own == own_count(pair, tally.products)
    and @exact == own_count(pair, tally.exact_products)
    and @self_primed == self_primed_count(pair, tally.products)
    and @cross == tally.products.count(
      product => takes_part(pair, product) and is_cross(product, tally.panel.pairs)
    )
}

// How many of the products the pair would make by itself.
spec fn own_count(pair: Pair, products: [Product]) -> Int {
  products.count(product => makes_alone(pair, product))
}

// How many of the products have the pair's two primers, one at each end.
spec fn paired_count(pair: Pair, products: [Product]) -> Int {
  products.count(product => makes_alone(pair, product) and product.left != product.right)
}

// How many of the products have one of the pair's primers at both ends.
spec fn self_primed_count(pair: Pair, products: [Product]) -> Int {
  products.count(product => makes_alone(pair, product) and product.left == product.right)
}

// How many of the products have this primer at both ends.
spec fn self_count(primer: Int, products: [Product]) -> Int {
  products.count(product => product.left == primer and product.right == primer)
}

// How many of the products are cross products with this primer at one end.
spec fn cross_count(primer: Int, pairs: [Pair], products: [Product]) -> Int {
  products.count(
    product => (product.left == primer) != (product.right == primer) and is_cross(product, pairs)
  )
}

// Counts the products that pairs would make by themselves. Self products are counted by primer,
// since any number of pairs may share one.
type OwnTally { paired_by_pair: List<Size>, self_by_primer: List<Size> }

spec fn OwnTally.is_for(self, panel: Panel, products: [Product]) -> Bool {
  @paired_by_pair.size == panel.pairs.size
    and @self_by_primer.size == panel.primers.size
    and (every index, count in @paired_by_pair {
      count == paired_count(panel.pairs[index], products)
    })
    and every primer, count in @self_by_primer { count == self_count(primer, products) }
}

fn OwnTally.new(panel: Panel) -> OwnTally {
  OwnTally { paired_by_pair: panel.pairs.map(_ => 0), self_by_primer: panel.primers.map(_ => 0) }
}

fn OwnTally.add(edit self, product: Product, source: Source) {
  match source.kind {
    :paired => count_each(edit @paired_by_pair, source.pairs)
    :self_primed => @self_by_primer[product.left] += 1
    :cross => {}
  }
}

fn count_each(edit counts: List<Size>, indexes: [Int]) {
  claim counts.size == old counts.size
  claim every index, count in counts { count == (old counts)[index] + indexes.count_of(index) }

  for index in indexes { counts[index] += 1 }
}

// `index` is the pair's.
fn OwnTally.total(self, pair: Pair, index: Int) -> Count {
  @paired_by_pair[index] + total_for(pair, @self_by_primer)
}

// `products` is all that has been added, and `exact_products` is those with no mismatch. Cross
// products are counted by primer, as self products are.
pub type Tally {
  pub readonly panel: read Panel,
  own: OwnTally,
  exact: OwnTally,
  cross_by_primer: List<Size>,
  pub readonly products: ProofOnly<List<Product>> = proof_only([]),
  pub readonly exact_products: ProofOnly<List<Product>> = proof_only([]),
}
  claim @own.is_for(@panel, @products), @exact.is_for(@panel, @exact_products)
  claim @cross_by_primer.size == @panel.primers.size
  claim every primer, count in @cross_by_primer {
    count == cross_count(primer, @panel.pairs, @products)
  }
  claim every product in @exact_products { @products.has(product) }

pub fn Tally.new(panel: Panel) -> Tally {
  claim result.panel == panel, result.products.is_empty(), result.exact_products.is_empty()

  Tally {
    panel,
    own: OwnTally(panel),
    exact: OwnTally(panel),
    cross_by_primer: panel.primers.map(_ => 0),
  }
}

// Counts the product, and returns whose it is.
pub fn Tally.add(edit self, product: Product, is_exact: Bool) -> Source {
  claim @products == old @products + [product]
  claim @exact_products == old @exact_products + if is_exact { [product] } else { [] }
  claim result.describes(product, @panel.pairs)

  source = kinds.source_of(product, @panel)
  @own.add(product, source)
  if is_exact { @exact.add(product, source) }
  if source.kind is :cross {
    @cross_by_primer[product.left] += 1
    @cross_by_primer[product.right] += 1
  }

  // Each pair that would make the product by itself is credited with it once.
  prove every index in 0..@panel.pairs.size {
    source.pairs.count_of(index) == Int(makes_alone(@panel.pairs[index], product))
  } by {
    listed_once(@panel.pairs, product.left, product.right, index)
  }

  @products = proof_only(@products + [product])
  @exact_products = proof_only(@exact_products + if is_exact { [product] } else { [] })
  source
}

// Returns the counts of the pair with this index.
pub fn Tally.counts(self, index: Int) -> Counts {
  require 0 <= index < @panel.pairs.size
  claim result.are_for(@panel.pairs[index], self)

  pair = @panel.pairs[index]
  proof primers_add_up(@products, @panel.pairs, index)
  proof primers_add_up(@exact_products, @panel.pairs, index)

  // A pair's own products are its paired ones and its self-primed ones.
  proof own_products_split(@products, pair)
  proof own_products_split(@exact_products, pair)
  Counts {
    own: @own.total(pair, index),
    exact: @exact.total(pair, index),
    self_primed: total_for(pair, @own.self_by_primer),
    cross: total_for(pair, @cross_by_primer),
  }
}

// A pair may list the same primer twice, which counts once.
fn total_for(pair: Pair, by_primer: [Size]) -> Count {
  by_primer[pair.forward] + if pair.reverse == pair.forward { 0 } else { by_primer[pair.reverse] }
}

// No self or cross product has both of a pair's primers, so none is counted twice.
proof fn primers_add_up(products: [Product], pairs: [Pair], index: Int) {
  require 0 <= index < pairs.size

  spec pair = pairs[index]
  spec primers = if pair.reverse == pair.forward {
    [pair.forward]
  } else {
    [pair.forward, pair.reverse]
  }

  claim self_primed_count(pair, products) == primers.sum(primer => self_count(primer, products))
  claim products.count(product => takes_part(pair, product) and is_cross(product, pairs))
    == primers.sum(primer => cross_count(primer, pairs, products))
}

// The verdicts, in terms of the products themselves and not of the counts.
pub proof fn flags_describe_the_products(tally: Tally, index: Int) {
  require 0 <= index < tally.panel.pairs.size

  spec pair = tally.panel.pairs[index]
  spec flags = tally.counts(index).flags()
  spec own = tally.products.filter(product => makes_alone(pair, product))
  claim flags.has(:no_product) == own.is_empty(), flags.has(:multiple) == (own.size > 1)
  claim flags.has(:no_exact)
    == (own.size > 0 and every product in own { not tally.exact_products.has(product) })
  claim flags.has(:self_primed) == any product in own { product.left == product.right }
  claim flags.has(:cross) == any product in tally.products {
    takes_part(pair, product) and is_cross(product, tally.panel.pairs)
  }

  // Someone who orders an unflagged pair gets one band, which is exact and has both of its primers.
  claim if flags.is_empty() {
    own.size == 1 and own[0].left != own[0].right and tally.exact_products.has(own[0])
  }

  own_products_split(tally.products, pair)
}

proof fn own_products_split(products: [Product], pair: Pair) {
  claim own_count(pair, products)
    == paired_count(pair, products) + self_primed_count(pair, products)
}
