// The text that the command prints.
import unicode { Align }
import ./binding { Tolerance }
import ./kinds { Source }
import ./panel { Pair, Panel }
import ./products { Mismatches, Product }
import ./verdicts { Counts, Tally }

pub fn product_header(tolerance: Tolerance) -> Text {
  more = if tolerance.mismatches > 0 { "\tmismatches\tleft_positions\tright_positions" } else { "" }
  "template\tstart\tend\tlength\tkind\tpair\tleft\tright{more}\n"
}

// `mismatches` is none if the run allows none, and then the row has no columns for them.
pub fn product_row(
  template: Str,
  product: Product,
  source: Source,
  panel: Panel,
  mismatches: Mismatches?,
) -> Text {
  names = source.pairs.map(index => panel.pairs[index].name)
  pairs = if names.is_empty() { "-" } else { names.join(",") }
  left = panel.primers[product.left].name
  right = panel.primers[product.right].name
  place = "{template}\t{product.start}\t{product.end}\t{product.length()}"
  more = if mismatches is some(found) { mismatch_columns(found) } else { "" }
  "{place}\t{source.kind.label}\t{pairs}\t{left}\t{right}{more}\n"
}

fn mismatch_columns(mismatches: Mismatches) -> Text {
  "\t{mismatches.total()}\t{position_list(mismatches.left)}\t{position_list(mismatches.right)}"
}

fn position_list(positions: [Int]) -> Text {
  if positions.is_empty() { "-" } else { positions.map(position => "{position}").join(",") }
}

// The columns of the verdicts, in order.
table Column  | heading: Str | alignment: Align {
  pair        | "pair"       | :left
  own         | "products"   | :right
  exact       | "exact"      | :right
  self_primed | "self"       | :right
  cross       | "cross"      | :right
  flags       | "flags"      | :left
}

fn Column.cell(self, pair: Pair, counts: Counts) -> Text {
  match self {
    :pair => pair.name
    :own => "{counts.own}"
    :exact => "{counts.exact}"
    :self_primed => "{counts.self_primed}"
    :cross => "{counts.cross}"
    :flags => flag_list(counts)
  }
}

fn flag_list(counts: Counts) -> Text {
  labels = counts.flags().map(flag => flag.label)
  if labels.is_empty() { "ok" } else { labels.join(",") }
}

pub fn pair_table(tally: Tally, tolerance: Tolerance) -> Text {
  columns = Column.all.filter(column => column is not :exact or tolerance.mismatches > 0)
  var rows: List<List<Text>> = [columns.map(column => "{column.heading}")]
  for index, pair in tally.panel.pairs {
    counts = tally.counts(index)
    rows.push(columns.map(column => column.cell(pair, counts)))
  }

  unicode.format_table(rows, columns.map(column => column.alignment))
}
