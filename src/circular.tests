// These tests run the whole command with --circular.
import random
import server/scenarios { CommandResult }
import ./cases { Case }
import ./command { Outcome, m13, predict }
import ./model { Limits }

// Primers of 12 letters leave room for a product on a circle that fits on one line.
const short_pair = "p GTAAAACGACGG CAGGAAACAGCT\n"

test "a product across the origin is found with the option, whatever the header says"
    with scenarios {
  templates = ">p1 circular\nCCTCATGCAATTCAGCTGTTTCCTGAAAACCATGTCCGTAATGTAGGCGAAATAGTAAAC\n"
    + "CATTTGTAAAACGACGGTTT\n"
  outcome = predict(short_pair, templates, "--circular --max-size 50")
  expect outcome.rows == ["p1 65 105 40 pair p p.F p.R"]
  expect outcome.verdicts == ["p 1 0 0 ok"]
  expect predict(short_pair, templates, "--max-size 50")
    == Outcome { verdicts: ["p 0 0 0 no-product"] }
}

test "the origin may be within either site, between them or at an end" with scenarios {
  templates =
    ">a\nTAAAACGACGGTACGGAGGATACCAAAAGCTGTTTCCTGTTCCTCCTTATTCAGGACCTAACCTGAGGTAAACCAGGTCG\n"
      + ">b\ngtacggaggataccaaaagctgtttcctgttcctccttattcaggacctaacctgaggtaaaccaggtcgtaaaacgacg\n"
      + ">c\nGCTGTTTCCTGTTCCTCCTTATTCAGGACCTAACCTGAGGTAAACCAGGTCGTAAAACGACGGTACGGAGGATACCAAAA\n"
      + ">d\nGTTCCTCCTTATTCAGGACCTAACCTGAGGTAAACCAGGTCGTAAAACGACGGTACGGAGGATACCAAAAGCTGTTTCCT\n"
      + ">e\nTTCCTCCTTATTCAGGACCTAACCTGAGGTAAACCAGGTCGTAAAACGACGGTACGGAGGATACCAAAAGCTGTTTCCTG\n"
      + ">f\nGTAAAACGACGGTACGGAGGATACCAAAAGCTGTTTCCTGTTCCTCCTTATTCAGGACCTAACCTGAGGTAAACCAGGTC\n"
  outcome = predict(short_pair, templates, "--circular --max-size 50")
  expect outcome.rows == [
    "a 79 119 40 pair p p.F p.R",
    "b 69 109 40 pair p p.F p.R",
    "c 51 91 40 pair p p.F p.R",
    "d 41 81 40 pair p p.F p.R",
    "e 40 80 40 pair p p.F p.R",
    "f 0 40 40 pair p p.F p.R",
  ]
  expect outcome.verdicts == ["p 6 0 0 multiple-products"]
}

test "the size window holds across the origin" with scenarios {
  templates =
    ">n39\nCCCTTATAGCTGTTTCCTGAAAAGCTGTTGCACCTAGCCAAGTTCAACGGCAGCTGCAATGTAAAACGACGGTCTCCGCC\n"
      + ">n40\nGCAATGACAGCTGTTTCCTGGGATATATATTAAAAAGTGTTTTAAGATACATTGAGGCCCGTAAAACGACGGGGAAATAG\n"
      + ">n41\nTCCTCGCCCAGCTGTTTCCTGTGAAGCATTGCTTTGTGAAGAGGGACTTCAGCCAATAGAGTAAAACGACGGGTTCGTGC\n"
      + ">n42\nCCGGCTCATTAGCTGTTTCCTGCTTCATGTGCAACCTAGGGAGAATGTGTACATACGCTCGTAAAACGACGGCCTGCATA\n"
  outcome = predict(short_pair, templates, "--circular --min-size 40 --max-size 41")
  expect outcome.rows == ["n40 60 100 40 pair p p.F p.R", "n41 60 101 41 pair p p.F p.R"]
  expect outcome.verdicts == ["p 2 0 0 multiple-products"]
}

test "two sites may touch at the origin, but not overlap" with scenarios {
  templates = ">touch\nGGGAACTGACCTTTACTGCGGTCGCGTCTAATAATATACATTTGCTTCGTAAAACGACGG\n"
    + ">overlap\nGGAACTGACCTGTTGACTAGCAACCCAGGGCTATAGCTATTCCCCCCGGTAAAACGACGG\n"
  outcome = predict("back GTAAAACGACGG AGGTCAGTTCCC", templates, "--circular --max-size 50")
  expect outcome.rows == ["touch 48 72 24 pair back back.F back.R"]
  expect outcome.verdicts == ["back 1 0 0 ok"]
}

test "a site across the origin has its mismatches listed, and its exact end has to match"
    with scenarios {
  templates =
    ">a\nCGCCGGCGGCCCACCCAGTATTAGCTGTTTCCTTCCTAACGGAGCATAAATCCCACCCGAACTAAGTTTGTCGAGTCAAA\n"
      + ">b\nTTACTGGGGACTCGGTCTCCAGGTAAGACGGGCTCATTCATAAACGGTAAAACGACGGACCTTGGTCCAAGATCAGCTTT\n"
      + ">c\nCGAAGGTTACTAAGGGGTATAAAGCTGTTTCCTGTCTTCTATTTGTGGGTGGGAACACTTAGTAGACTTGCAATGTAAAA\n"
  outcome = predict(short_pair, templates, "--circular --max-size 50 --mismatches 2")
  expect outcome.rows
    == ["a 74 114 40 pair p p.F p.R 3 4,10 12", "b 46 86 40 pair p p.F p.R 2 - 5,9"]
  expect outcome.verdicts == ["p 2 0 0 0 no-exact-product,multiple-products"]
}

test "each template is a circle of its own, and makes self and cross products too" with scenarios {
  templates = ">self\nATTCCGTCGTTTTACACAGCAGTCTTGTGCGCCTAGGGGCGCCCCGTAAAACGACGGCCA\n"
    + ">empty\n"
    + ">cross\nACGAAGCTGTTTCCTGACCGTTGCGGTCAATCTTGTCGCGTAATACGACTCAAAAGGTAA\n"
    + ">x\nGCTGATGAATTTGAAGCAGTGGCCGGGAGTGTGTGCTCAGGAGTTCTAATACGACTCAGT\n"
    + ">y\nCCGCAATAACTAGCCATGACACGATAGAGAGAGAACATCCTGTTGGGCTTAATGATATAG\n"
  outcome =
    predict(short_pair + "q TAATACGACTCA GCTAGTTATTGC", templates, "--circular --max-size 50")
  expect outcome.rows == ["self 45 75 30 self p p.F p.F", "cross 40 76 36 cross - q.F p.R"]
  expect outcome.verdicts
    == ["p 1 1 1 self-priming,cross-priming", "q 0 0 1 no-product,cross-priming"]
}

test "the default window reaches across a plasmid's origin, from the other strand" with scenarios {
  plasmid = "{"a".repeat(488)}CCGTCGTTTTAC{"a".repeat(4300)}CAGGAAACAGCT{"a".repeat(388)}"
  expect predict(short_pair, ">clone\n{plasmid}", "--circular")
    == Outcome { rows: ["clone 4800 5700 900 pair p p.R p.F"], verdicts: ["p 1 0 0 ok"] }
}

test "two sites make one product, even if the window has room for another lap" with scenarios {
  plasmid = "GTAAAACGACGG{"a".repeat(879)}AGCTGTTTCCTG{"a".repeat(2583)}"
  cut = each(0, 1, 11, 12, 500, 891, 902, 903, 3485)
  start = (3486 - cut) % 3486
  templates = ">clone\n{plasmid[cut..]}{plasmid[..cut]}"
  expect predict(short_pair, templates, "--circular {each("", "--max-size {1 << 56}")}")
    == Outcome {
      rows: ["clone {start} {start + 903} 903 pair p p.F p.R"],
      verdicts: ["p 1 0 0 ok"],
    }

  expect predict(short_pair, templates, "--circular --min-size 904").rows.is_empty()
}

test "primers that face away make the whole circle if they touch, and nothing if they overlap"
    with scenarios {
  templates = ">touch\nccAGCTGTTTCCTGGTAAAACGACGGcc\n>overlap\nccAGCTGTTTCCTGTAAAACGACGGcc\n"
  expect predict(short_pair, templates, "--circular").rows == ["touch 14 42 28 pair p p.F p.R"]
}

test "a whole circle is counted along with a product that doesn't reach the origin" with scenarios {
  templates = ">touch\nccGTCATAGCTGTTTCCTGGTAAAACGACGGCCAGTcc\n"
    + ">overlap\nccGTCATAGCTGTTTCCTGTAAAACGACGGCCAGTcc\n"
    + ">inside\nGTAAAACGACGGCCAGTccGTCATAGCTGTTTCCTGaaaa\n"
  outcome = predict(m13, templates, "--circular")
  expect outcome.rows
    == ["touch 19 57 38 pair m13 m13.F m13.R", "inside 0 36 36 pair m13 m13.F m13.R"]
  expect outcome.verdicts == ["m13 2 0 0 multiple-products"]
}

test "a circle that's too small for two sites makes nothing" with scenarios {
  expect predict("p AT AT", ">a\nA\n>b\nTA\n>c\nTAT\n>d\nTATA", "--circular").rows
    == ["d 1 5 4 self p p.F p.F", "d 3 7 4 self p p.F p.F"]
}

test "tied rows are in the order of their ends, on whichever side of the origin a site starts"
    with scenarios {
  primers = "p GGAGG TGTAATT\nq GGAGG GT"
  expect predict(primers, ">t\nTACAgGGAGGAAT", "--circular").rows
    == ["t 5 16 11 pair q p.F q.R", "t 5 17 12 pair p p.F p.R"]
}

data Row { template: Int, start: Int, end: Int, rest: Text }

fn placed_rows(result: CommandResult) -> List<Row> {
  result.stdout.lines()[1..].map(line => {
    cells = line.split('\t').list()
    numbers = cells[..3].map(cell => cell.trim_prefix("t").to_int() else panic("not a number"))
    Row { template: numbers[0], start: numbers[1], end: numbers[2], rest: cells[3..].join(" ") }
  })
}

test "--circular only adds the rows that cross an origin, and leaves the others in order" (
  seed: u64,
) with scenarios {
  var rng = random.new(seed)
  case = cases.draw_circular_case(edit rng, each(false, true))
  circular = case.run(edit rng)
  linear = Case { ..case, limits: Limits { ..case.limits, is_circular: false } }.run(edit rng)
  expect placed_rows(circular).filter(row => row.end <= case.templates[row.template].size)
    == placed_rows(linear)
}

test "cutting a circle elsewhere only moves its rows" (seed: u64) with scenarios {
  var rng = random.new(seed)
  case = cases.draw_circular_case(edit rng, each(false, true))
  cuts = case.templates.map(template => cases.draw_cut(edit rng, template))
  templates = List.filled_by(cuts.size, index => cases.recut(case.templates[index], cuts[index]))
  before = case.run(edit rng)
  after = Case { ..case, templates }.run(edit rng)
  expect after.stderr == before.stderr

  moved = placed_rows(before).map(row => {
    start = (row.start - cuts[row.template]).floor_mod(templates[row.template].size)
    Row { ..row, start, end: start + row.end - row.start }
  })

  expect placed_rows(after) == moved.sorted_by(row => (row.template, row.start))
}
