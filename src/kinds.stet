// Says whose product each product is.
import ./panel { Pair, Panel }
import ./products { Product }

pub table Kind | label: Str {
  paired       | "pair"   // From the two primers of a pair, in either order.
  self_primed  | "self"   // From one primer at both ends.
  cross        | "cross"  // From two primers that no pair lists together.
}

// `pairs` holds the indexes of the pairs that would make the product by themselves.
pub data Source { kind: Kind, pairs: List<Int> }

// Whether the pair would make the product in a tube of its own.
pub spec fn makes_alone(pair: Pair, product: Product) -> Bool {
  pair.lists(product.left) and pair.lists(product.right)
}

// Whether it takes primers from two pairs to make the product.
pub spec fn is_cross(product: Product, pairs: [Pair]) -> Bool {
  every pair in pairs { not makes_alone(pair, product) }
}

// The product is credited to each pair that would make it alone, once, and to no other.
pub spec fn Source.describes(self, product: Product, pairs: [Pair]) -> Bool {
  @pairs == range_list(0, pairs.size).filter(index => makes_alone(pairs[index], product))
    and match @kind {
      :self_primed => product.left == product.right
      :paired => product.left != product.right and not is_cross(product, pairs)
      :cross => product.left != product.right and is_cross(product, pairs)
    }
}

pub fn source_of(product: Product, panel: Panel) -> Source {
  claim (result.kind is :self_primed) == (product.left == product.right)
  claim result.describes(product, panel.pairs)

  // A product is never shown as a pair's unless it has that pair's two primers, one at each end.
  claim if result.kind is :paired {
    result.pairs.size > 0 and every index in result.pairs {
      panel.pairs.get(index) is some(pair)
        and ((pair.forward, pair.reverse) == (product.left, product.right)
          or (pair.forward, pair.reverse) == (product.right, product.left))
    }
  }

  pairs = panel.pairs_with(product.left, product.right)
  kind: Kind = if product.left == product.right {
    :self_primed
  } else if pairs.is_empty() {
    :cross
  } else {
    :paired
  }

  Source { kind, pairs }
}
