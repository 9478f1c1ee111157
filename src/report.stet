// The text that the command prints.
import unicode
import ./kinds { Source }
import ./panel { Panel }
import ./products { Product }
import ./verdicts { Tally }

pub const product_header = "template\tstart\tend\tlength\tkind\tpair\tleft\tright\n"

pub fn product_row(template: Str, product: Product, source: Source, panel: Panel) -> Text {
  names = source.pairs.map(index => panel.pairs[index].name)
  pairs = if names.is_empty() { "-" } else { names.join(",") }
  left = panel.primers[product.left].name
  right = panel.primers[product.right].name
  place = "{template}\t{product.start}\t{product.end}\t{product.length()}"
  "{place}\t{source.kind.label}\t{pairs}\t{left}\t{right}\n"
}

pub fn pair_table(tally: Tally) -> Text {
  var rows: List<List<Text>> = [["pair", "products", "self", "cross", "flags"]]
  for index, pair in tally.panel.pairs {
    counts = tally.counts(index)
    labels = counts.flags().map(flag => flag.label)
    flags = if labels.is_empty() { "ok" } else { labels.join(",") }
    rows.push([pair.name, "{counts.own()}", "{counts.self_primed}", "{counts.cross}", flags])
  }

  unicode.format_table(rows, [:left, :right, :right, :right])
}
