// Compares the whole command with a slow model, which calls nothing of the program's but main.
import random
import server/scenarios { run_command }
import ./main

const code_letters = "ACGTRYSWKMBDHVN"

const code_bases: List<Text> = [
  "A", "C", "G", "T", "AG", "CT", "CG", "AT", "GT", "AC", "CGT", "AGT", "ACT", "ACG", "ACGT",
]

data Pair { name: Text, forward: Text, reverse: Text }
data Limits { min: Int, max: Int, mismatches: Int, exact_end: Int, is_circular: Bool = false }

data Product {
  template: Int,
  start: Int,
  end: Int,
  left: Text,
  right: Text,
  left_positions: List<Int>,
  right_positions: List<Int>,
}

fn Product.mismatches(self) -> Int { @left_positions.size + @right_positions.size }

fn bases_of(code: u8) -> Text { code_bases[code_letters.find(code) else panic("not a code")] }
fn allows(code: u8, base: u8) -> Bool { bases_of(code).bytes.has(base) }

// If the primer reads along `bases` from `at`, within the limits, returns which letters mismatch.
fn site_at(primer: Str, bases: [u8], at: Int, limits: Limits) -> List<Int>? {
  if at + primer.size > bases.size { return none }
  var positions = List<Int>()
  for offset, code in primer.bytes {
    if not allows(code, bases[at + offset]) { positions.insert(0, primer.size - offset) }
    if positions.size > limits.mismatches { return none }
  }

  if positions.any(position => position <= limits.exact_end) { none } else { positions }
}

// Any other letter stays as it is, since it matches nothing on either strand.
fn other_strand(bases: [u8]) -> List<u8> {
  bases.reversed().map(base => if "ACGT".find(base) is some(at) { "TGCA".bytes[at] } else { base })
}

// The bases that come up in reading on from `start`. On a circle, that's each of them once.
fn read_from(bases: [u8], start: Int, limits: Limits) -> List<u8> {
  size = if limits.is_circular { bases.size } else { bases.size - start }
  List.filled_by(size, offset => bases[(start + offset) % bases.size])
}

// Tries every span with every two primers. The right primer has to read along the other strand.
fn model_products(pairs: [Pair], templates: [Text], limits: Limits) -> List<Product> {
  primers = Set.of(pairs.map(pair => pair.forward) + pairs.map(pair => pair.reverse))
  var found = List<Product>()
  for template, text in templates {
    bases = text.bytes.upper_ascii().replace("U", "T")
    for start in 0..bases.size {
      top = read_from(bases, start, limits)
      for left in primers {
        left_positions = site_at(left, top, 0, limits) else continue
        bottom = other_strand(top)
        for length in 0..=top.size {
          for right in primers {
            fits = left.size + right.size <= length and limits.min <= length <= limits.max
            if fits and site_at(right, bottom, top.size - length, limits) is some(right_positions) {
              found.push(Product {
                template,
                start,
                end: start + length,
                left,
                right,
                left_positions,
                right_positions,
              })
            }
          }
        }
      }
    }
  }

  found
}

fn Pair.lists(self, primer: Str) -> Bool { @forward == primer or @reverse == primer }
fn Pair.makes(self, product: Product) -> Bool { @lists(product.left) and @lists(product.right) }

fn primer_name(primer: Str, pairs: [Pair]) -> Text {
  pair = pairs.first_where(each => each.lists(primer)) else panic("not listed")
  if pair.forward == primer { "{pair.name}.F" } else { "{pair.name}.R" }
}

fn template_name(index: Int, full_names: Bool) -> Text {
  if full_names { "t{index} clone {index}" } else { "t{index}" }
}

fn positions_text(positions: [Int]) -> Text {
  if positions.is_empty() { "-" } else { positions.map(position => "{position}").join(",") }
}

fn model_row(product: Product, pairs: [Pair], full_names: Bool, limits: Limits) -> Text {
  makers = pairs.filter(pair => pair.makes(product)).map(pair => pair.name).join(",")
  kind = if product.left == product.right { "self" } else { "pair" }
  source = if makers.is_empty() { "cross\t-" } else { "{kind}\t{makers}" }
  template = template_name(product.template, full_names)
  place = "{template}\t{product.start}\t{product.end}\t{product.end - product.start}"
  primers = [product.left, product.right].map(primer => primer_name(primer, pairs)).join("\t")
  row = "{place}\t{source}\t{primers}"
  if limits.mismatches == 0 { return row }
  positions = "{positions_text(product.left_positions)}\t{positions_text(product.right_positions)}"
  "{row}\t{product.mismatches()}\t{positions}"
}

fn model_verdict(pair: Pair, pairs: [Pair], products: [Product], limits: Limits) -> Text {
  own = products.count(product => pair.makes(product))
  exact = products.count(product => pair.makes(product) and product.mismatches() == 0)
  selfs = products.count(product => pair.makes(product) and product.left == product.right)
  cross = products
    .filter(product => pair.lists(product.left) or pair.lists(product.right))
    .count(product => not pairs.any(other => other.makes(product)))

  var flags = List<Text>()
  if own > 0 and exact == 0 { flags.push("no-exact-product") }
  if own == 0 { flags.push("no-product") }
  if own > 1 { flags.push("multiple-products") }
  if selfs > 0 { flags.push("self-priming") }
  if cross > 0 { flags.push("cross-priming") }
  if flags.is_empty() { flags.push("ok") }
  counts = if limits.mismatches > 0 { "{own} {exact}" } else { "{own}" }
  "{pair.name} {counts} {selfs} {cross} {flags.join(",")}"
}

fn draw(edit rng: random.Rng, letters: Str, size: Int) -> Text {
  List.filled_by(size, _ => letters[rng.below(letters.size)]).utf8_lossy()
}

// Drawing the primers from a pool makes pairs share them.
fn draw_pairs(edit rng: random.Rng, pool: [Text]) -> List<Pair> {
  List.filled_by(1 + rng.below(3), index => Pair {
    name: "p{index}",
    forward: pool[rng.below(pool.size)],
    reverse: pool[rng.below(pool.size)],
  })
}

// Writes some of the letters in lower case, and some of the Ts as U.
fn respelled(edit rng: random.Rng, letters: Str) -> Text {
  letters.bytes
    .map(letter => {
      base: u8 = if letter == 'T' and rng.below(4) == 0 { 'U' } else { letter }
      if rng.below(2) == 0 { base.lower_ascii() } else { base }
    })
    .utf8_lossy()
}

fn pick(edit rng: random.Rng, choices: [Str]) -> Text { choices[rng.below(choices.size)] }

fn primer_file(edit rng: random.Rng, pairs: [Pair]) -> Text {
  var text = ""
  for pair in pairs {
    fields = [pair.name, respelled(edit rng, pair.forward), respelled(edit rng, pair.reverse)]
    separator = pick(edit rng, [" ", "  ", "\t", "\t \t", ",", " ,\t"])
    start = pick(edit rng, ["", "\t", "\u{feff}"])
    end = pick(edit rng, ["", "\t", separator.repeat(2)])
    text.add("{start}{fields.join(separator)}{end}\n")
  }

  text
}

const line_breaks: List<Text> = ["\n", "\n", "\r\n", " \n\n", "\n;ACGT\n", " ", "\t"]

fn fasta_file(edit rng: random.Rng, templates: [Text]) -> Text {
  width = 1 + rng.below(20)
  var text = ""
  for index, template in templates {
    start = pick(edit rng, [">", "> ", "\u{feff}>"])
    gap = pick(edit rng, [" ", "\t", " \t "])
    text.add("\n{start}t{index}{gap}clone{gap}{index}{pick(edit rng, ["", gap])}\n")
    for line in template.bytes.chunks(width) {
      text.add(line.utf8_lossy() + line_breaks[rng.below(line_breaks.size)])
    }
  }

  text
}

data Case { pairs: List<Pair>, templates: List<Text>, limits: Limits, max_expansions: Int? = none }

fn Limits.options(self) -> Text {
  "--min-size {@min} --max-size {@max} --mismatches {@mismatches} --exact-end {@exact_end}"
    + if @is_circular { " --circular" } else { "" }
}

// A file is a mistake if it has no bases at all.
fn model_exit_code(templates: [Text]) -> Int { Int(templates.all(template => template.is_empty())) }

fn expect_agreement(edit rng: random.Rng, case: Case) {
  Case { pairs, templates, limits, .. } = case
  primers = primer_file(edit rng, pairs)
  fasta = fasta_file(edit rng, templates)
  products = model_products(pairs, templates, limits)
  full_names = rng.below(2) == 0
  var option: Text = if full_names { "--full-names" } else { "" }
  if case.max_expansions is some(limit) { option.add(" --max-expansions {limit}") }
  scenarios.run(main.main, autostart: false, files: [("primers", primers)], () => {
    result = run_command("primers - {limits.options()} {option}", input: fasta)
    expect result.exit_code == model_exit_code(templates)

    rows = result.stdout.lines()[1..].map(line => "{line}")
    expect rows.sorted()
      == products.map(product => model_row(product, pairs, full_names, limits)).sorted()
    expect rows.map(row => row.split('\t').list()[..2].join("\t"))
      == products.map(product => "{template_name(product.template, full_names)}\t{product.start}")
    if result.exit_code == 0 {
      expect result.stderr.lines()[1..].map(line => line.words().list().join(" "))
        == pairs.map(pair => model_verdict(pair, pairs, products, limits))
    } else {
      expect result.stderr.lines().size == 1 and result.stderr.contains("there are no bases")
    }
  })
}

// Primers this short bind often, so their sites overlap and nest.
fn draw_short_pairs(edit rng: random.Rng) -> List<Pair> {
  pool = List.filled_by(5, _ => {
    size = 1 + rng.below(4)
    draw(edit rng, "ACGTACGT{code_letters}", size)
  })

  draw_pairs(edit rng, pool)
}

const template_letters = "{"ACGT".repeat(16)}{code_letters}X"

fn draw_short_case(edit rng: random.Rng, mismatches: Int) -> Case {
  pairs = draw_short_pairs(edit rng)
  templates = List.filled_by(1 + rng.below(3), _ => {
    size = rng.below(30)
    letters = draw(edit rng, template_letters, size)
    respelled(edit rng, letters)
  })

  min = rng.below(12)
  max = min + rng.below(20)
  Case { pairs, templates, limits: Limits { min, max, mismatches, exact_end: rng.below(5) } }
}

test "short primers' products and verdicts match the model's" (seed: u64) with scenarios {
  var rng = random.new(seed)
  case = draw_short_case(edit rng, 0)
  expect_agreement(edit rng, case)
}

test "short primers match the model with mismatches" (seed: u64) with scenarios {
  var rng = random.new(seed)
  mismatches = 1 + rng.below(3)
  case = draw_short_case(edit rng, mismatches)
  expect_agreement(edit rng, case)
}

fn with_letter_changed(edit rng: random.Rng, text: Str, letters: Str) -> Text {
  at = rng.below(text.size)
  text[..at] + draw(edit rng, letters, 1) + text[at + 1..]
}

// Has 5 to 70 bases, of which up to two are ambiguous.
fn draw_long_primer(edit rng: random.Rng) -> Text {
  size = 5 + rng.below(66)
  var primer = draw(edit rng, "ACGT", size)
  for _ in 0..2 { primer = with_letter_changed(edit rng, primer, code_letters) }
  primer
}

// A long primer never binds by chance, so this makes a site on either strand, or a near miss.
fn draw_site(edit rng: random.Rng, primer: Str, mismatches: Int) -> Text {
  var site = primer.bytes.map(code => draw(edit rng, bases_of(code), 1)).join("")
  for _ in 0..rng.below(mismatches + 1) + Int(rng.below(4) == 0) {
    site = with_letter_changed(edit rng, site, "ACGTACGT{code_letters}X")
  }

  if rng.below(2) == 0 { site } else { other_strand(site).utf8_lossy() }
}

fn draw_long_case(edit rng: random.Rng, mismatches: Int) -> Case {
  pool = List.filled_by(3, _ => draw_long_primer(edit rng))
  draw_planted_case(edit rng, pool, mismatches)
}

fn draw_planted_case(edit rng: random.Rng, pool: [Text], mismatches: Int) -> Case {
  pairs = draw_pairs(edit rng, pool)
  templates = List.filled_by(1 + rng.below(2), _ => {
    var letters = ""
    for _ in 0..rng.below(7) {
      primer = pool[rng.below(pool.size)]
      gap = rng.below(4)
      letters.add(draw_site(edit rng, primer, mismatches) + draw(edit rng, template_letters, gap))
    }

    respelled(edit rng, letters)
  })

  min = rng.below(80)
  max = min + rng.below(300)
  exact_end = rng.below(if rng.below(4) == 0 { 72 } else { 5 })
  Case { pairs, templates, limits: Limits { min, max, mismatches, exact_end } }
}

test "long primers' products and verdicts match the model's" (seed: u64) with scenarios {
  var rng = random.new(seed)
  case = draw_long_case(edit rng, 0)
  expect_agreement(edit rng, case)
}

test "long primers match the model with mismatches" (seed: u64) with scenarios {
  var rng = random.new(seed)
  mismatches = 1 + rng.below(3)
  case = draw_long_case(edit rng, mismatches)
  expect_agreement(edit rng, case)
}

// A list of positions has one fewer comma than it has positions.
fn has_at_most(row: [Str], mismatches: Int) -> Bool {
  row[9..].all(positions => positions == "-" or positions.count(",") < mismatches)
}

// This needs no model, and it also covers the order of rows that have the same start.
test "allowing more mismatches only adds rows, and leaves the others in order" (seed: u64)
    with scenarios {
  var rng = random.new(seed)
  fewer = rng.below(3)
  more = fewer + 1 + rng.below(3 - fewer)
  Case { pairs, templates, limits: linear, .. } = if rng.below(2) == 0 {
    draw_short_case(edit rng, more)
  } else {
    draw_long_case(edit rng, more)
  }

  limits = Limits { ..linear, is_circular: each(false, true) }
  primers = primer_file(edit rng, pairs)
  fasta = fasta_file(edit rng, templates)
  scenarios.run(main.main, autostart: false, files: [("primers", primers)], () => {
    strict_limits = Limits { ..limits, mismatches: fewer }
    strict = run_command("primers - {strict_limits.options()}", input: fasta)
    loose = run_command("primers - {limits.options()}", input: fasta)
    expect strict.exit_code == model_exit_code(templates) and loose.exit_code == strict.exit_code

    columns = if fewer == 0 { 8 } else { 11 }
    kept = loose.stdout.lines()[1..]
      .map(line => line.split('\t').list())
      .filter(row => has_at_most(row, fewer))
    expect kept.map(row => row[..columns].join("\t"))
      == strict.stdout.lines()[1..].map(line => "{line}")
  })
}

fn recut(template: Str, cut: Int) -> Text { template[cut..] + template[..cut] }

fn draw_cut(edit rng: random.Rng, template: Str) -> Int { rng.below(template.size + 1) }

// Each circle is cut anew, so that a long primer's site can lie across the origin.
fn draw_circular_case(edit rng: random.Rng, has_long_primers: Bool) -> Case {
  mismatches = if rng.below(2) == 0 { 0 } else { 1 + rng.below(3) }
  Case { pairs, templates, limits, .. } = if has_long_primers {
    draw_long_case(edit rng, mismatches)
  } else {
    draw_short_case(edit rng, mismatches)
  }

  Case {
    pairs,
    templates: templates.map(template => recut(template, draw_cut(edit rng, template))),
    limits: Limits { ..limits, is_circular: true },
  }
}

test "circles' products and verdicts match the model's" (seed: u64) with scenarios {
  var rng = random.new(seed)
  case = draw_circular_case(edit rng, each(false, true))
  expect_agreement(edit rng, case)
}

data Row { template: Int, start: Int, end: Int, rest: Text }

// Returns the rows, and the text of the verdicts.
fn run_case(edit rng: random.Rng, case: Case) -> (List<Row>, Text) {
  primers = primer_file(edit rng, case.pairs)
  fasta = fasta_file(edit rng, case.templates)
  var rows = List<Row>(), verdicts = ""
  scenarios.run(main.main, autostart: false, files: [("primers", primers)], () => {
    result = run_command("primers - {case.limits.options()}", input: fasta)
    expect result.exit_code == model_exit_code(case.templates)
    verdicts = result.stderr
    rows = result.stdout.lines()[1..].map(line => {
      cells = line.split('\t').list()
      numbers = cells[..3].map(cell => cell.trim_prefix("t").to_int() else panic("not a number"))
      Row { template: numbers[0], start: numbers[1], end: numbers[2], rest: cells[3..].join(" ") }
    })
  })

  (rows, verdicts)
}

test "--circular only adds the rows that cross an origin, and leaves the others in order" (
  seed: u64,
) with scenarios {
  var rng = random.new(seed)
  case = draw_circular_case(edit rng, each(false, true))
  (circular, _) = run_case(edit rng, case)
  (linear, _) =
    run_case(edit rng, Case { ..case, limits: Limits { ..case.limits, is_circular: false } })
  expect circular.filter(row => row.end <= case.templates[row.template].size) == linear
}

test "cutting a circle elsewhere only moves its rows" (seed: u64) with scenarios {
  var rng = random.new(seed)
  case = draw_circular_case(edit rng, each(false, true))
  cuts = case.templates.map(template => draw_cut(edit rng, template))
  templates = List.filled_by(cuts.size, index => recut(case.templates[index], cuts[index]))
  (rows, verdicts) = run_case(edit rng, case)
  (new_rows, new_verdicts) = run_case(edit rng, Case { ..case, templates })
  expect new_verdicts == verdicts

  moved = rows.map(row => {
    start = (row.start - cuts[row.template]).floor_mod(templates[row.template].size)
    Row { ..row, start, end: start + row.end - row.start }
  })

  expect new_rows == moved.sorted_by(row => (row.template, row.start))
}

fn expansion_count(primer: Str) -> Int {
  var count = 1
  for code in primer.bytes { count *= bases_of(code).size }
  count
}

test "a run is refused just when a primer is over the limit" (seed: u64) with scenarios {
  var rng = random.new(seed)
  pairs = draw_short_pairs(edit rng)
  counts = pairs.map(pair => max(expansion_count(pair.forward), expansion_count(pair.reverse)))
  limit = max(1, counts[rng.below(counts.size)] - rng.below(2))
  primers = primer_file(edit rng, pairs)
  mismatches = each(0, 1 + rng.below(3))
  scenarios.run(main.main, autostart: false, files: [("primers", primers)], () => {
    result =
      run_command("primers - --max-expansions {limit} --mismatches {mismatches}", input: ">t\nACGT")
    if counts.find_where(count => count > limit) is some(index) {
      name = if expansion_count(pairs[index].forward) > limit { "F" } else { "R" }
      expect result.exit_code == 1 and result.stdout == ""
      expect result.stderr.contains(
        "line {index + 1}: p{index}.{name} stands for more than {limit} "
      )
    } else {
      expect result.exit_code == 0
    }
  })
}

// Up to 31 letters are ambiguous, in runs or scattered. With 32 Ns, no limit would be high enough.
fn draw_ambiguous_primer(edit rng: random.Rng) -> Text {
  size = 12 + rng.below(59)
  letters = pick(edit rng, ["N", "NNNRYB", code_letters])
  var primer = draw(edit rng, "ACGT", size), count = rng.below(min(32, size - 5))
  while count > 0 {
    run = if rng.below(2) == 0 { 1 } else { 1 + rng.below(count) }
    at = rng.below(size - run + 1)
    primer = primer[..at] + draw(edit rng, letters, run) + primer[at + run..]
    count -= run
  }

  primer
}

test "primers within the limit match the model, however ambiguous they are" (seed: u64)
    with scenarios {
  var rng = random.new(seed)
  pool = List.filled_by(3, _ => draw_ambiguous_primer(edit rng))
  mismatches = each(0, 1 + rng.below(3))
  case = draw_planted_case(edit rng, pool, mismatches)
  expect_agreement(edit rng, Case {
    ..case,
    templates: case.templates.map(template => recut(template, draw_cut(edit rng, template))),
    limits: Limits { ..case.limits, is_circular: rng.below(2) == 0 },
    max_expansions: pool.map(primer => expansion_count(primer)).max(),
  })
}
