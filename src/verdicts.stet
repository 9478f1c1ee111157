// Counts each pair's products, and flags the pairs that need another look.
import ./kinds { Source }
import ./panel { Panel }
import ./products { Product }

// The products of each kind that one pair's primers take part in.
pub data Counts { paired: Size = 0, self_primed: Size = 0, cross: Size = 0 }

// How many products the pair would make by itself.
pub fn Counts.own(self) -> Int { @paired + @self_primed }

pub table Flag | label: Str {
  no_product   | "no-product"
  multiple     | "multiple-products"
  self_primed  | "self-priming"
  cross        | "cross-priming"
}

pub fn Counts.flags(self) -> List<Flag> {
  claim result.has(:no_product) == (@paired == 0 and @self_primed == 0)
  claim result.has(:multiple) == (@paired + @self_primed >= 2)
  claim result.has(:self_primed) == (@self_primed > 0), result.has(:cross) == (@cross > 0)

  // Nobody orders an unflagged pair and gets anything but the one product of its two primers.
  claim result.is_empty() == (@paired == 1 and @self_primed == 0 and @cross == 0)

  var flags = List<Flag>()
  if @own() == 0 { flags.push(:no_product) }
  if @own() > 1 { flags.push(:multiple) }
  if @self_primed > 0 { flags.push(:self_primed) }
  if @cross > 0 { flags.push(:cross) }
  flags
}

// `by_pair` is in the order of the panel's pairs.
pub type Tally { pub readonly by_pair: List<Counts> }

pub fn Tally.new(panel: Panel) -> Tally { Tally { by_pair: panel.pairs.map(_ => Counts {}) } }

pub fn Tally.add(edit self, product: Product, source: Source, panel: Panel) {
  match source.kind {
    :paired => for pair in source.pairs { @by_pair[pair].paired += 1 }
    :self_primed => for pair in source.pairs { @by_pair[pair].self_primed += 1 }
    // No pair has both primers, so none is counted twice.
    :cross => for primer in [product.left, product.right] {
      for pair in panel.primers[primer].pairs { @by_pair[pair].cross += 1 }
    }
  }
}
