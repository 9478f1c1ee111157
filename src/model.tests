// A slow model of the whole command, which calls nothing of the program's. agreement.tests compares
// the two.

pub const code_letters = "ACGTRYSWKMBDHVN"

const code_bases: List<Text> = [
  "A", "C", "G", "T", "AG", "CT", "CG", "AT", "GT", "AC", "CGT", "AGT", "ACT", "ACG", "ACGT",
]

pub data Pair { name: Text, forward: Text, reverse: Text }
pub data Limits { min: Int, max: Int, mismatches: Int, exact_end: Int, is_circular: Bool = false }

pub data Product {
  template: Int,
  start: Int,
  end: Int,
  left: Text,
  right: Text,
  left_positions: List<Int>,
  right_positions: List<Int>,
}

fn Product.mismatches(self) -> Int { @left_positions.size + @right_positions.size }

pub fn bases_of(code: u8) -> Text { code_bases[code_letters.find(code) else panic("not a code")] }
fn allows(code: u8, base: u8) -> Bool { bases_of(code).bytes.has(base) }

pub fn expansion_count(primer: Str) -> Int {
  var count = 1
  for code in primer.bytes { count *= bases_of(code).size }
  count
}

// If the primer reads along `bases` from `at`, within the limits, returns which letters mismatch.
fn site_at(primer: Str, bases: [u8], at: Int, limits: Limits) -> List<Int>? {
  if at + primer.size > bases.size { return none }
  var positions = List<Int>()
  for offset, code in primer.bytes {
    if not allows(code, bases[at + offset]) { positions.insert(0, primer.size - offset) }
    if positions.size > limits.mismatches { return none }
  }

  if positions.any(position => position <= limits.exact_end) { none } else { positions }
}

// Any other letter stays as it is, since it matches nothing on either strand.
pub fn other_strand(bases: [u8]) -> List<u8> {
  bases.reversed().map(base => if "ACGT".find(base) is some(at) { "TGCA".bytes[at] } else { base })
}

// The bases that come up in reading on from `start`. On a circle, that's each of them once.
fn read_from(bases: [u8], start: Int, limits: Limits) -> List<u8> {
  size = if limits.is_circular { bases.size } else { bases.size - start }
  List.filled_by(size, offset => bases[(start + offset) % bases.size])
}

// Tries every span with every two primers. The right primer has to read along the other strand.
pub fn model_products(pairs: [Pair], templates: [Text], limits: Limits) -> List<Product> {
  primers = Set.of(pairs.map(pair => pair.forward) + pairs.map(pair => pair.reverse))
  var found = List<Product>()
  for template, text in templates {
    bases = text.bytes.upper_ascii().replace("U", "T")
    for start in 0..bases.size {
      top = read_from(bases, start, limits)
      for left in primers {
        left_positions = site_at(left, top, 0, limits) else continue
        bottom = other_strand(top)
        for length in 0..=top.size {
          for right in primers {
            fits = left.size + right.size <= length and limits.min <= length <= limits.max
            if fits and site_at(right, bottom, top.size - length, limits) is some(right_positions) {
              found.push(Product {
                template,
                start,
                end: start + length,
                left,
                right,
                left_positions,
                right_positions,
              })
            }
          }
        }
      }
    }
  }

  found
}

fn Pair.lists(self, primer: Str) -> Bool { @forward == primer or @reverse == primer }
fn Pair.makes(self, product: Product) -> Bool { @lists(product.left) and @lists(product.right) }

fn primer_name(primer: Str, pairs: [Pair]) -> Text {
  pair = pairs.first_where(each => each.lists(primer)) else panic("not listed")
  if pair.forward == primer { "{pair.name}.F" } else { "{pair.name}.R" }
}

pub fn template_name(index: Int, full_names: Bool) -> Text {
  if full_names { "t{index} clone {index}" } else { "t{index}" }
}

fn positions_text(positions: [Int]) -> Text {
  if positions.is_empty() { "-" } else { positions.map(position => "{position}").join(",") }
}

pub fn model_row(product: Product, pairs: [Pair], full_names: Bool, limits: Limits) -> Text {
  makers = pairs.filter(pair => pair.makes(product)).map(pair => pair.name).join(",")
  kind = if product.left == product.right { "self" } else { "pair" }
  source = if makers.is_empty() { "cross\t-" } else { "{kind}\t{makers}" }
  template = template_name(product.template, full_names)
  place = "{template}\t{product.start}\t{product.end}\t{product.end - product.start}"
  primers = [product.left, product.right].map(primer => primer_name(primer, pairs)).join("\t")
  row = "{place}\t{source}\t{primers}"
  if limits.mismatches == 0 { return row }
  positions = "{positions_text(product.left_positions)}\t{positions_text(product.right_positions)}"
  "{row}\t{product.mismatches()}\t{positions}"
}

pub fn model_verdict(pair: Pair, pairs: [Pair], products: [Product], limits: Limits) -> Text {
  own = products.count(product => pair.makes(product))
  exact = products.count(product => pair.makes(product) and product.mismatches() == 0)
  selfs = products.count(product => pair.makes(product) and product.left == product.right)
  cross = products
    .filter(product => pair.lists(product.left) or pair.lists(product.right))
    .count(product => not pairs.any(other => other.makes(product)))

  var flags = List<Text>()
  if own > 0 and exact == 0 { flags.push("no-exact-product") }
  if own == 0 { flags.push("no-product") }
  if own > 1 { flags.push("multiple-products") }
  if selfs > 0 { flags.push("self-priming") }
  if cross > 0 { flags.push("cross-priming") }
  if flags.is_empty() { flags.push("ok") }
  counts = if limits.mismatches > 0 { "{own} {exact}" } else { "{own}" }
  "{pair.name} {counts} {selfs} {cross} {flags.join(",")}"
}
