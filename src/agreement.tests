// Compares the whole command with the model, on random cases.
import random
import server/scenarios { CommandResult }
import ./cases { Case }
import ./command { run_on, verdicts_of }
import ./model { Limits, expansion_count, model_products, model_row, model_verdict, template_name }

fn expect_agreement(edit rng: random.Rng, case: Case) {
  Case { pairs, templates, limits, .. } = case
  products = model_products(pairs, templates, limits)
  full_names = rng.below(2) == 0
  result = case.run(edit rng, if full_names { "--full-names" } else { "" })

  rows = result.stdout.lines()[1..].map(line => "{line}")
  expect rows.sorted()
    == products.map(product => model_row(product, pairs, full_names, limits)).sorted()
  expect rows.map(row => row.split('\t').list()[..2].join("\t"))
    == products.map(product => "{template_name(product.template, full_names)}\t{product.start}")
  if result.exit_code == 0 {
    expect verdicts_of(result) == pairs.map(pair => model_verdict(pair, pairs, products, limits))
  } else {
    expect result.stderr.lines().size == 1 and result.stderr.contains("there are no bases")
  }
}

test "short primers' products and verdicts match the model's" (seed: u64) with scenarios {
  var rng = random.new(seed)
  case = cases.draw_short_case(edit rng, 0)
  expect_agreement(edit rng, case)
}

test "short primers match the model with mismatches" (seed: u64) with scenarios {
  var rng = random.new(seed)
  mismatches = 1 + rng.below(3)
  case = cases.draw_short_case(edit rng, mismatches)
  expect_agreement(edit rng, case)
}

test "long primers' products and verdicts match the model's" (seed: u64) with scenarios {
  var rng = random.new(seed)
  case = cases.draw_long_case(edit rng, 0)
  expect_agreement(edit rng, case)
}

test "long primers match the model with mismatches" (seed: u64) with scenarios {
  var rng = random.new(seed)
  mismatches = 1 + rng.below(3)
  case = cases.draw_long_case(edit rng, mismatches)
  expect_agreement(edit rng, case)
}

test "circles' products and verdicts match the model's" (seed: u64) with scenarios {
  var rng = random.new(seed)
  case = cases.draw_circular_case(edit rng, each(false, true))
  expect_agreement(edit rng, case)
}

test "primers within the limit match the model, however ambiguous they are" (seed: u64)
    with scenarios {
  var rng = random.new(seed)
  pool = List.filled_by(3, _ => cases.draw_ambiguous_primer(edit rng))
  mismatches = each(0, 1 + rng.below(3))
  case = cases.draw_planted_case(edit rng, pool, mismatches)
  expect_agreement(edit rng, Case {
    ..case,
    templates: case.templates.map(
      template => cases.recut(template, cases.draw_cut(edit rng, template))
    ),
    limits: Limits { ..case.limits, is_circular: rng.below(2) == 0 },
    max_expansions: pool.map(primer => expansion_count(primer)).max(),
  })
}

// A list of positions has one fewer comma than it has positions.
fn has_at_most(row: [Str], mismatches: Int) -> Bool {
  row[9..].all(positions => positions == "-" or positions.count(",") < mismatches)
}

// This needs no model, and it also covers the order of rows that have the same start.
test "allowing more mismatches only adds rows, and leaves the others in order" (seed: u64)
    with scenarios {
  var rng = random.new(seed)
  fewer = rng.below(3)
  more = fewer + 1 + rng.below(3 - fewer)
  case = if rng.below(2) == 0 {
    cases.draw_short_case(edit rng, more)
  } else {
    cases.draw_long_case(edit rng, more)
  }

  limits = Limits { ..case.limits, is_circular: each(false, true) }
  strict = Case { ..case, limits: Limits { ..limits, mismatches: fewer } }.run(edit rng)
  loose = Case { ..case, limits }.run(edit rng)

  columns = if fewer == 0 { 8 } else { 11 }
  kept = loose.stdout.lines()[1..]
    .map(line => line.split('\t').list())
    .filter(row => has_at_most(row, fewer))
  expect kept.map(row => row[..columns].join("\t"))
    == strict.stdout.lines()[1..].map(line => "{line}")
}

data Row { template: Int, start: Int, end: Int, rest: Text }

fn placed_rows(result: CommandResult) -> List<Row> {
  result.stdout.lines()[1..].map(line => {
    cells = line.split('\t').list()
    numbers = cells[..3].map(cell => cell.trim_prefix("t").to_int() else panic("not a number"))
    Row { template: numbers[0], start: numbers[1], end: numbers[2], rest: cells[3..].join(" ") }
  })
}

test "--circular only adds the rows that cross an origin, and leaves the others in order" (
  seed: u64,
) with scenarios {
  var rng = random.new(seed)
  case = cases.draw_circular_case(edit rng, each(false, true))
  circular = case.run(edit rng)
  linear = Case { ..case, limits: Limits { ..case.limits, is_circular: false } }.run(edit rng)
  expect placed_rows(circular).filter(row => row.end <= case.templates[row.template].size)
    == placed_rows(linear)
}

test "cutting a circle elsewhere only moves its rows" (seed: u64) with scenarios {
  var rng = random.new(seed)
  case = cases.draw_circular_case(edit rng, each(false, true))
  cuts = case.templates.map(template => cases.draw_cut(edit rng, template))
  templates = List.filled_by(cuts.size, index => cases.recut(case.templates[index], cuts[index]))
  before = case.run(edit rng)
  after = Case { ..case, templates }.run(edit rng)
  expect after.stderr == before.stderr

  moved = placed_rows(before).map(row => {
    start = (row.start - cuts[row.template]).floor_mod(templates[row.template].size)
    Row { ..row, start, end: start + row.end - row.start }
  })

  expect placed_rows(after) == moved.sorted_by(row => (row.template, row.start))
}

test "a run is refused just when a primer is over the limit" (seed: u64) with scenarios {
  var rng = random.new(seed)
  pairs = cases.draw_short_pairs(edit rng)
  counts = pairs.map(pair => max(expansion_count(pair.forward), expansion_count(pair.reverse)))
  limit = max(1, counts[rng.below(counts.size)] - rng.below(2))
  primers = cases.primer_file(edit rng, pairs)
  mismatches = each(0, 1 + rng.below(3))
  result = run_on(primers, ">t\nACGT", "--max-expansions {limit} --mismatches {mismatches}")
  if counts.find_where(count => count > limit) is some(index) {
    name = if expansion_count(pairs[index].forward) > limit { "F" } else { "R" }
    expect result.exit_code == 1 and result.stdout == ""
    expect result.stderr.contains("line {index + 1}: p{index}.{name} stands for more than {limit} ")
  } else {
    expect result.exit_code == 0
  }
}
