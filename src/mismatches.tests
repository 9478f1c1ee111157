// These tests run the whole command with --mismatches.
import random
import server/scenarios
import ./cases { Case }
import ./command { header, m13, predict, run_on, t7 }
import ./model { Limits }

const v4 = "v4 GTGYCAGCMGCCGCGGTAA GGACTACNVGGGTWTCTAAT\n"

test "a product with a mismatch is shown, with its position" with scenarios {
  templates = ">clone1\nCCGGAAAACGACGGCCAGTTTTTTGTCATAGCTGTTTCCTGGG\n"
  outcome = predict(m13, templates, "--mismatches 1")
  expect outcome.rows == ["clone1 2 41 39 pair m13 m13.F m13.R 1 16 -"]
  expect outcome.verdicts == ["m13 1 0 0 0 no-exact-product"]
}

test "by default, the three letters at each primer's 3' end have to match" with scenarios {
  templates = ">f3\nCCGTAAAACGACGGCCCGTTTTTTGTCATAGCTGTTTCCTGGG\n"
    + ">f4\nCCGTAAAACGACGGCAAGTTTTTTGTCATAGCTGTTTCCTGGG\n"
    + ">r3\nCCGTAAAACGACGGCCAGTTTTTTGTAATAGCTGTTTCCTGGG\n"
    + ">r4\nCCGTAAAACGACGGCCAGTTTTTTGTCCTAGCTGTTTCCTGGG\n"
    + ">flipped\ncccaggaaacagctctgacaaaaaactggccgtcgttttaagg\n"
  outcome = predict(m13, templates, "--mismatches 1")
  expect outcome.rows == [
    "f4 2 41 39 pair m13 m13.F m13.R 1 4 -",
    "r4 2 41 39 pair m13 m13.F m13.R 1 - 4",
    "flipped 2 41 39 pair m13 m13.R m13.F 2 5 17",
  ]
  expect outcome.verdicts == ["m13 3 0 0 0 no-exact-product,multiple-products"]
}

test "the limit is for each primer, and a site has no gaps" with scenarios {
  templates = ">two_each\nCCGTAAAACTCCGGCCAGTTTTTTTTCATAGCTGTTTCCTTGG\n"
    + ">three_left\nCCGTAAAACTCCGTCCAGTTTTTTGTCATAGCTGTTTCCTGGG\n"
    + ">gap\nCCGTAAAACGAGGCCAGTTTTTTGTCATAGCTGTTTCCTGGG\n"
  outcome = predict(m13, templates, "--mismatches 2 --exact-end 0")
  expect outcome.rows == ["two_each 2 41 39 pair m13 m13.F m13.R 4 9,10 1,17"]
  expect outcome.verdicts == ["m13 1 0 0 0 no-exact-product"]
}

test "mismatches don't count toward the expansion limit" with scenarios {
  templates = ">exact\nCCGTGCCAGCAGCCGCGGTAATTTTTATTAGATACCCTGGTAGTCCGG\n"
    + ">variant\nCCGTGCCAGCGGCCGCGGTAATTTTTATTAGAGACCCAGGTAGTCTGG\n"
  outcome = predict(v4, templates, "--mismatches 3 --max-expansions 24")
  expect outcome.rows
    == ["exact 2 46 44 pair v4 v4.F v4.R 0 - -", "variant 2 46 44 pair v4 v4.F v4.R 4 11 7,12,20"]
  expect outcome.verdicts == ["v4 2 1 0 0 multiple-products"]
}

test "a template's ambiguity codes mismatch, and a site can't hang over its ends" with scenarios {
  templates = ">read 1\nCCGTAAAACNACGGCCAGTTTTTTGTCATAGRTGTTTCCTGGG\n"
    + ">read 2\nCCGTAAAACGACGGCCANTTTTTTGTCATAGCTGTTTCCTGGG\n"
    + ">read 3\nTAAAACGACGGCCAGTTTTTTGTCATAGCTGTTTCCTGGG\n"
    + ">read 4\nCCGTAAAACGACGGCCAGTTTTTTGTCATAGCTGTTTCCT\n"
  outcome = predict(m13, templates, "--mismatches 1 --full-names")
  expect outcome.rows == ["read 1 2 41 39 pair m13 m13.F m13.R 2 10 8"]
  expect outcome.verdicts == ["m13 1 0 0 0 no-exact-product"]
}

test "sites with mismatches make self and cross products too" with scenarios {
  templates = ">clone\nCCGTAAAACGACGGCCAGTTTTTTGTCATAGCTGTTTCCTGGG\n"
    + ">inverted\nCCGTAAAACGACGGCCAGTTTTTTACTGGACGTCGGTTTACGG\n"
    + ">mixed\nCCGAATACGACTCACTATAGGGTTTTTGTCATAGCTGTTTCCTGGG\n"
    + ">blocked\nCCTAATACGACTCACTAGAGGGTTTTTCCGCTGAGCAATAACTAGCGG\n"
  outcome = predict(m13 + t7, templates, "--mismatches 2 --exact-end 5")
  expect outcome.rows == [
    "clone 2 41 39 pair m13 m13.F m13.R 0 - -",
    "inverted 2 41 39 self m13 m13.F m13.F 2 - 6,12",
    "mixed 2 44 42 cross - t7.F m13.R 1 20 -",
  ]
  expect outcome.verdicts == [
    "m13 2 1 1 1 multiple-products,self-priming,cross-priming",
    "t7 0 0 0 1 no-product,cross-priming",
  ]
}

test "a pair's exact products include its self products, and not its cross products"
    with scenarios {
  primers = "p AACGG CAGAC\nq ATTAC TATCA"
  inexact = ">t\nCACGGGTCTG\n"
  expect predict(primers, inexact + ">u\nAACGGCCGTT", "--mismatches 1").verdicts[0]
    == "p 2 1 1 0 multiple-products,self-priming"
  expect predict(primers, inexact + ">u\nAACGGTGATA", "--mismatches 1").verdicts[0]
    == "p 1 0 0 1 no-exact-product,cross-priming"
}

test "a pair with one exact product is ok, in a table whose numbers line up" with scenarios {
  expect run_on("p AACGG CAGAC", ">t\nAACGGGTCTG", "--mismatches 1").stderr.lines()
    == ["pair  products  exact  self  cross  flags", "p            1      1     0      0  ok"]
}

test "with no mismatches allowed, the output is as it is without the options" with scenarios {
  templates = ">clone1\nCCGGAAAACGACGGCCAGTTTTTTGTCATAGCTGTTTCCTGGG\n"
    + ">clone2\nCCGTAAAACGACGGCCAGTTTTTTGTCATAGCTGTTTCCTGGG\n"
  result = run_on(m13, templates, "--mismatches 0 --exact-end 0")
  expect result == run_on(m13, templates)
  expect result.exit_code == 0
  expect result.stdout == "{header}clone2\t2\t41\t39\tpair\tm13\tm13.F\tm13.R\n"
  expect result.stderr == "pair  products  self  cross  flags\nm13          1     0      0  ok\n"
}

test "a primer whose letters may all mismatch binds at every place, even an N" with scenarios {
  options = "--mismatches 1 --exact-end 0 --min-size 18"
  outcome = predict("p A CAGGAAACAGCTATGAC\n", ">t\nNAGTCATAGCTGTTTCCTG\n", options)
  expect outcome.rows == [
    "t 0 18 18 self p p.F p.F 1 1 -",
    "t 0 19 19 pair p p.F p.R 1 1 -",
    "t 0 19 19 self p p.F p.F 2 1 1",
    "t 1 19 18 pair p p.F p.R 0 - -",
    "t 1 19 18 self p p.F p.F 1 - 1",
  ]
  expect outcome.verdicts == ["p 5 1 3 0 multiple-products,self-priming"]
}

test "an exact end of any length is accepted" with scenarios {
  options = "--mismatches 3 --exact-end {each(4, Int.max_value())}"
  expect predict("p AACG CAGA", ">t\nAACGTCTG\n>u\nCACGTCTG", options).rows
    == ["t 0 8 8 pair p p.F p.R 0 - -"]
}

test "any other value is a wrong option" with scenarios {
  (option, value) = each(
    ("--mismatches", "4"),
    ("--mismatches", "-1"),
    ("--mismatches", "1.5"),
    ("--exact-end", "-1"),
    ("--exact-end", "all"),
  )
  result = run_on(m13, ">t\nACGT", "{option} {value}")
  expect result.exit_code == 2 and result.stdout == "" and result.stderr.contains(option)
}

test "a 5' tail counts as mismatches" with scenarios {
  templates = ">clone\ncacgacgttGTAAAACGACGGCCAGTgaattcGTCATAGCTGTTTCCTG\n"
  options = "--circular --mismatches 3"
  expect predict(m13, templates, options).verdicts == ["m13 1 1 0 0 ok"]
  expect predict("m13 GCGGAATTCGTAAAACGACGGCCAGT CAGGAAACAGCTATGAC", templates, options).verdicts
    == ["m13 0 0 0 0 no-product"]
}

// A list of positions has one fewer comma than it has positions.
fn has_at_most(row: [Str], mismatches: Int) -> Bool {
  row[9..].all(positions => positions == "-" or positions.count(",") < mismatches)
}

// Unlike the model, this covers the order of rows that have the same start.
test "allowing more mismatches only adds rows, and leaves the others in order" (seed: u64)
    with scenarios {
  var rng = random.new(seed)
  fewer = rng.below(3)
  more = fewer + 1 + rng.below(3 - fewer)
  case = if rng.below(2) == 0 {
    cases.draw_short_case(edit rng, more)
  } else {
    cases.draw_long_case(edit rng, more)
  }

  limits = Limits { ..case.limits, is_circular: each(false, true) }
  strict = Case { ..case, limits: Limits { ..limits, mismatches: fewer } }.run(edit rng)
  loose = Case { ..case, limits }.run(edit rng)

  columns = if fewer == 0 { 8 } else { 11 }
  kept = loose.stdout.lines()[1..]
    .map(line => line.split('\t').list())
    .filter(row => has_at_most(row, fewer))
  expect kept.map(row => row[..columns].join("\t"))
    == strict.stdout.lines()[1..].map(line => "{line}")
}
