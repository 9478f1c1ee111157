// Compares the whole command with the model, on random cases.
import random
import server/scenarios
import ./cases { Case }
import ./command { verdicts_of }
import ./model { Limits, expansion_count, model_products, model_row, model_verdict, template_name }

fn expect_agreement(edit rng: random.Rng, case: Case) {
  Case { pairs, templates, limits, .. } = case
  products = model_products(pairs, templates, limits)
  full_names = rng.below(2) == 0
  result = case.run(edit rng, if full_names { "--full-names" } else { "" })

  rows = result.stdout.lines()[1..].map(line => "{line}")
  expect rows.sorted()
    == products.map(product => model_row(product, pairs, full_names, limits)).sorted()
  expect rows.map(row => row.split('\t').list()[..2].join("\t"))
    == products.map(product => "{template_name(product.template, full_names)}\t{product.start}")
  if result.exit_code == 0 {
    expect verdicts_of(result) == pairs.map(pair => model_verdict(pair, pairs, products, limits))
  } else {
    expect result.stderr.lines().size == 1 and result.stderr.contains("there are no bases")
  }
}

test "short primers' products and verdicts match the model's" (seed: u64) with scenarios {
  var rng = random.new(seed)
  case = cases.draw_short_case(edit rng, 0)
  expect_agreement(edit rng, case)
}

test "short primers match the model with mismatches" (seed: u64) with scenarios {
  var rng = random.new(seed)
  mismatches = 1 + rng.below(3)
  case = cases.draw_short_case(edit rng, mismatches)
  expect_agreement(edit rng, case)
}

test "long primers' products and verdicts match the model's" (seed: u64) with scenarios {
  var rng = random.new(seed)
  case = cases.draw_long_case(edit rng, 0)
  expect_agreement(edit rng, case)
}

test "long primers match the model with mismatches" (seed: u64) with scenarios {
  var rng = random.new(seed)
  mismatches = 1 + rng.below(3)
  case = cases.draw_long_case(edit rng, mismatches)
  expect_agreement(edit rng, case)
}

test "circles' products and verdicts match the model's" (seed: u64) with scenarios {
  var rng = random.new(seed)
  case = cases.draw_circular_case(edit rng, each(false, true))
  expect_agreement(edit rng, case)
}

test "primers within the limit match the model, however ambiguous they are" (seed: u64)
    with scenarios {
  var rng = random.new(seed)
  pool = List.filled_by(3, _ => cases.draw_ambiguous_primer(edit rng))
  mismatches = each(0, 1 + rng.below(3))
  case = cases.draw_planted_case(edit rng, pool, mismatches)
  expect_agreement(edit rng, Case {
    ..case,
    templates: case.templates.map(
      template => cases.recut(template, cases.draw_cut(edit rng, template))
    ),
    limits: Limits { ..case.limits, is_circular: rng.below(2) == 0 },
    max_expansions: pool.map(primer => expansion_count(primer)).max(),
  })
}
