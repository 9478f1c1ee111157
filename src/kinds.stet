// Says whose product each product is.
import ./panel { Panel }
import ./products { Product }

pub table Kind | label: Str {
  paired       | "pair"   // From the two primers of a pair, in either order.
  self_primed  | "self"   // From one primer at both ends.
  cross        | "cross"  // From two primers that no pair lists together.
}

// `pairs` holds the indexes of the pairs that would make the product by themselves.
pub data Source { kind: Kind, pairs: List<Int> }

pub fn source_of(product: Product, panel: Panel) -> Source {
  claim (result.kind is :self_primed) == (product.left == product.right)

  pairs = panel.primers[product.left].pairs.filter(index => {
    pair = panel.pairs[index]
    pair.forward == product.right or pair.reverse == product.right
  })

  kind: Kind = if product.left == product.right {
    :self_primed
  } else if pairs.is_empty() {
    :cross
  } else {
    :paired
  }

  Source { kind, pairs }
}
