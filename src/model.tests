// Compares the whole command with a slow model, which calls nothing of the program's but main.
import random
import server/scenarios { run_command }
import ./main

const code_letters = "ACGTRYSWKMBDHVN"

const code_bases: List<Text> = [
  "A", "C", "G", "T", "AG", "CT", "CG", "AT", "GT", "AC", "CGT", "AGT", "ACT", "ACG", "ACGT",
]

data Pair { name: Text, forward: Text, reverse: Text }
data Product { template: Int, start: Int, end: Int, left: Text, right: Text }

fn allows(code: u8, base: u8) -> Bool {
  code_bases[code_letters.find(code) else panic("not a code")].bytes.has(base)
}

// Whether the primer reads along `bases` from `at`.
fn reads_at(primer: Str, bases: [u8], at: Int) -> Bool {
  if at + primer.size > bases.size { return false }
  for offset, code in primer.bytes {
    if not allows(code, bases[at + offset]) { return false }
  }

  true
}

fn other_strand(bases: [u8]) -> List<u8> {
  bases.reversed().map(base => "TGCAN".bytes["ACGTN".find(base) else panic("not a base")])
}

// Tries every span with every two primers. The right primer has to read along the other strand.
fn model_products(pairs: [Pair], templates: [Text], min: Int, max: Int) -> List<Product> {
  primers = Set.of(pairs.map(pair => pair.forward) + pairs.map(pair => pair.reverse))
  var found = List<Product>()
  for template, text in templates {
    top = text.bytes.upper_ascii()
    bottom = other_strand(top)
    for start in 0..top.size {
      for left in primers {
        if not reads_at(left, top, start) { continue }
        for end in start..=top.size {
          for right in primers {
            fits = left.size + right.size <= end - start and min <= end - start <= max
            if fits and reads_at(right, bottom, top.size - end) {
              found.push(Product { template, start, end, left, right })
            }
          }
        }
      }
    }
  }

  found
}

fn Pair.lists(self, primer: Str) -> Bool { @forward == primer or @reverse == primer }
fn Pair.makes(self, product: Product) -> Bool { @lists(product.left) and @lists(product.right) }

fn primer_name(primer: Str, pairs: [Pair]) -> Text {
  pair = pairs.first_where(each => each.lists(primer)) else panic("not listed")
  if pair.forward == primer { "{pair.name}.F" } else { "{pair.name}.R" }
}

fn model_row(product: Product, pairs: [Pair]) -> Text {
  makers = pairs.filter(pair => pair.makes(product)).map(pair => pair.name).join(",")
  kind = if product.left == product.right { "self" } else { "pair" }
  source = if makers.is_empty() { "cross\t-" } else { "{kind}\t{makers}" }
  place = "t{product.template}\t{product.start}\t{product.end}\t{product.end - product.start}"
  "{place}\t{source}\t{primer_name(product.left, pairs)}\t{primer_name(product.right, pairs)}"
}

fn model_verdict(pair: Pair, pairs: [Pair], products: [Product]) -> Text {
  own = products.count(product => pair.makes(product))
  selfs = products.count(product => pair.makes(product) and product.left == product.right)
  cross = products
    .filter(product => pair.lists(product.left) or pair.lists(product.right))
    .count(product => not pairs.any(other => other.makes(product)))

  var flags = List<Text>()
  if own == 0 { flags.push("no-product") }
  if own > 1 { flags.push("multiple-products") }
  if selfs > 0 { flags.push("self-priming") }
  if cross > 0 { flags.push("cross-priming") }
  if flags.is_empty() { flags.push("ok") }
  "{pair.name} {own} {selfs} {cross} {flags.join(",")}"
}

fn draw(edit rng: random.Rng, letters: Str, size: Int) -> Text {
  List.filled_by(size, _ => letters[rng.below(letters.size)]).utf8_lossy()
}

// Primers this short bind often, and drawing them from a pool makes pairs share them.
fn draw_pairs(edit rng: random.Rng) -> List<Pair> {
  pool = List.filled_by(5, _ => {
    size = 1 + rng.below(4)
    draw(edit rng, "ACGTACGT{code_letters}", size)
  })

  List.filled_by(1 + rng.below(3), index => Pair {
    name: "p{index}",
    forward: pool[rng.below(pool.size)],
    reverse: pool[rng.below(pool.size)],
  })
}

test "the products and the verdicts match the model's" (seed: u64) with scenarios {
  var rng = random.new(seed)
  pairs = draw_pairs(edit rng)
  templates = List.filled_by(1 + rng.below(3), _ => {
    size = rng.below(30)
    draw(edit rng, "ACGTACGTacgtacgtN", size)
  })

  min = rng.below(12)
  max = min + rng.below(20)
  width = 1 + rng.below(20)

  primers = pairs.map(pair => "{pair.name} {pair.forward} {pair.reverse.lower_ascii()}\n").join("")
  var fasta = ""
  for index, template in templates {
    fasta.add(">t{index}\n")
    for line in template.bytes.chunks(width) { fasta.add("{line.utf8_lossy()}\n") }
  }

  products = model_products(pairs, templates, min, max)
  scenarios.run(main.main, autostart: false, files: [("primers", primers)], () => {
    result = run_command("primers - --min-size {min} --max-size {max}", input: fasta)
    expect result.exit_code == 0

    rows = result.stdout.lines()[1..].map(line => "{line}")
    expect rows.sorted() == products.map(product => model_row(product, pairs)).sorted()
    expect rows.map(row => row.split('\t').list()[..2].join("\t"))
      == products.map(product => "t{product.template}\t{product.start}")
    expect result.stderr.lines()[1..].map(line => line.words().list().join(" "))
      == pairs.map(pair => model_verdict(pair, pairs, products))
  })
}
