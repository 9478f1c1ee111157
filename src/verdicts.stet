// Counts each pair's products, and flags the pairs that need another look.
import cost
import ./kinds { Kind, Source, is_cross, makes_alone }
import ./panel { Pair, Panel, listed_once }
import ./products { Product }

// The products of each kind that one pair's primers take part in.
pub data Counts { paired: Size = 0, self_primed: Size = 0, cross: Size = 0 }

// How many products the pair would make by itself.
pub fn Counts.own(self) -> Int { @paired + @self_primed }

pub table Flag | label: Str {
  no_product   | "no-product"
  multiple     | "multiple-products"
  self_primed  | "self-priming"
  cross        | "cross-priming"
}

pub fn Counts.flags(self) -> List<Flag> {
  claim result.has(:no_product) == (@paired == 0 and @self_primed == 0)
  claim result.has(:multiple) == (@paired + @self_primed >= 2)
  claim result.has(:self_primed) == (@self_primed > 0), result.has(:cross) == (@cross > 0)

  // Nobody orders an unflagged pair and gets anything but the one product of its two primers.
  claim result.is_empty() == (@paired == 1 and @self_primed == 0 and @cross == 0)

  var flags = List<Flag>()
  if @own() == 0 { flags.push(:no_product) }
  if @own() > 1 { flags.push(:multiple) }
  if @self_primed > 0 { flags.push(:self_primed) }
  if @cross > 0 { flags.push(:cross) }
  flags
}

// Whether one of the pair's primers is at either end of the product.
spec fn takes_part(pair: Pair, product: Product) -> Bool {
  pair.lists(product.left) or pair.lists(product.right)
}

// Whether these are the counts of `pair`, in a tube of `pairs` that has made `products`.
spec fn Counts.are_for(self, pair: Pair, pairs: [Pair], products: [Product]) -> Bool {
  @paired == products.count(product => makes_alone(pair, product) and product.left != product.right)
    and @self_primed
      == products.count(product => makes_alone(pair, product) and product.left == product.right)
    and @cross == products.count(product => takes_part(pair, product) and is_cross(product, pairs))
}

// `by_pair` is in the order of the panel's pairs. `products` is all that has been added.
pub type Tally {
  pub readonly panel: read Panel,
  pub readonly by_pair: List<Counts>,
  pub readonly products: ProofOnly<List<Product>> = proof_only([]),
}
  claim @by_pair.size == @panel.pairs.size
  claim every index, counts in @by_pair {
    counts.are_for(@panel.pairs[index], @panel.pairs, @products)
  }

pub fn Tally.new(panel: Panel) -> Tally {
  claim result.panel == panel, result.products.is_empty()

  Tally { panel, by_pair: panel.pairs.map(_ => Counts {}) }
}

// Counts the product, and returns whose it is.
pub fn Tally.add(edit self, product: Product) -> Source {
  claim @products == old @products + [product]
  claim result.describes(product, @panel.pairs)

  // The work grows only with the pairs that the product's row names, however many share a primer.
  claim cost.steps() <= 10 + 10 * result.pairs.size

  source = kinds.source_of(product, @panel)
  match source.kind {
    :paired | :self_primed => count_one(edit @by_pair, source.pairs, source.kind)
    // No pair has both primers, so none is counted twice.
    :cross => {
      count_one(edit @by_pair, @panel.primers[product.left].pairs, :cross)
      count_one(edit @by_pair, @panel.primers[product.right].pairs, :cross)
    }
  }

  prove every index, counts in @by_pair {
    counts.are_for(@panel.pairs[index], @panel.pairs, @products + [product])
  } by {
    // Each list names a pair once if the pair belongs in it, and otherwise not at all.
    listed_once(@panel.pairs, product.left, index)
    listed_once(@panel.pairs, product.right, index)
    prove source.pairs.count_of(index) == Int(makes_alone(@panel.pairs[index], product))
    cases source.kind
  }

  @products = proof_only(@products + [product])
  source
}

// Whether `after` is `before` with `added` more products of this kind.
spec fn has_grown(before: Counts, after: Counts, kind: Kind, added: Int) -> Bool {
  after.paired == before.paired + (if kind is :paired { added } else { 0 })
    and after.self_primed == before.self_primed + (if kind is :self_primed { added } else { 0 })
    and after.cross == before.cross + (if kind is :cross { added } else { 0 })
}

// Counts one more product of this kind for each of the pairs.
fn count_one(edit by_pair: List<Counts>, pairs: [Int], kind: Kind) {
  claim by_pair.size == old by_pair.size
  claim every index, counts in by_pair {
    has_grown((old by_pair)[index], counts, kind, pairs.count_of(index))
  }

  for pair in pairs {
    match kind {
      :paired => by_pair[pair].paired += 1
      :self_primed => by_pair[pair].self_primed += 1
      :cross => by_pair[pair].cross += 1
    }
  }
}

// The verdicts, in terms of the products themselves and not of the counts.
pub proof fn flags_describe_the_products(tally: Tally, index: Int) {
  require 0 <= index < tally.panel.pairs.size

  spec pair = tally.panel.pairs[index]
  spec flags = tally.by_pair[index].flags()
  spec own = tally.products.filter(product => makes_alone(pair, product))
  claim flags.has(:no_product) == own.is_empty(), flags.has(:multiple) == (own.size > 1)
  claim flags.has(:self_primed) == any product in own { product.left == product.right }
  claim flags.has(:cross) == any product in tally.products {
    takes_part(pair, product) and is_cross(product, tally.panel.pairs)
  }

  // Someone who orders an unflagged pair gets one band, which has both of its primers.
  claim if flags.is_empty() { own.size == 1 and own[0].left != own[0].right }

  own_products_split(tally.products, pair)
}

proof fn own_products_split(products: [Product], pair: Pair) {
  claim products.count(product => makes_alone(pair, product))
    == products.count(product => makes_alone(pair, product) and product.left != product.right)
      + products.count(product => makes_alone(pair, product) and product.left == product.right)
}
