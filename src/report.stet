// The text that the command prints.
import ./kinds { Source }
import ./panel { Panel }
import ./products { Product }

pub const product_header = "template\tstart\tend\tlength\tkind\tpair\tleft\tright\n"

pub fn product_row(template: Str, product: Product, source: Source, panel: Panel) -> Text {
  names = source.pairs.map(index => panel.pairs[index].name)
  pairs = if names.is_empty() { "-" } else { names.join(",") }
  left = panel.primers[product.left].name
  right = panel.primers[product.right].name
  place = "{template}\t{product.start}\t{product.end}\t{product.length()}"
  "{place}\t{source.kind.label}\t{pairs}\t{left}\t{right}\n"
}
