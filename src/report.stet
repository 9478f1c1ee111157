// The text that the command prints.
import unicode
import ./binding { Tolerance }
import ./kinds { Source }
import ./panel { Panel }
import ./products { Mismatches, Product }
import ./verdicts { Tally }

pub fn product_header(tolerance: Tolerance) -> Text {
  more = if tolerance.mismatches > 0 { "\tmismatches\tleft_positions\tright_positions" } else { "" }
  "template\tstart\tend\tlength\tkind\tpair\tleft\tright{more}\n"
}

// `mismatches` is none if the run allows none, and then the row has no columns for them.
pub fn product_row(
  template: Str,
  product: Product,
  source: Source,
  panel: Panel,
  mismatches: Mismatches?,
) -> Text {
  names = source.pairs.map(index => panel.pairs[index].name)
  pairs = if names.is_empty() { "-" } else { names.join(",") }
  left = panel.primers[product.left].name
  right = panel.primers[product.right].name
  place = "{template}\t{product.start}\t{product.end}\t{product.length()}"
  more = if mismatches is some(found) { mismatch_columns(found) } else { "" }
  "{place}\t{source.kind.label}\t{pairs}\t{left}\t{right}{more}\n"
}

fn mismatch_columns(mismatches: Mismatches) -> Text {
  "\t{mismatches.total()}\t{position_list(mismatches.left)}\t{position_list(mismatches.right)}"
}

fn position_list(positions: [Int]) -> Text {
  if positions.is_empty() { "-" } else { positions.map(position => "{position}").join(",") }
}

pub fn pair_table(tally: Tally, tolerance: Tolerance) -> Text {
  var rows: List<List<Text>> = [["pair", "products", "self", "cross", "flags"]]
  has_exact = tolerance.mismatches > 0
  if has_exact { rows[0].insert(2, "exact") }
  for index, pair in tally.panel.pairs {
    counts = tally.counts(index)
    labels = counts.flags().map(flag => flag.label)
    flags = if labels.is_empty() { "ok" } else { labels.join(",") }
    var row: List<Text> = [
      pair.name,
      "{counts.own}",
      "{counts.self_primed}",
      "{counts.cross}",
      flags,
    ]
    if has_exact { row.insert(2, "{counts.exact}") }
    rows.push(row)
  }

  unicode.format_table(rows, [
    :left,
    :right,
    :right,
    :right,
    if has_exact { :right } else { :left },
  ])
}
