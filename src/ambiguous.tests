// These tests run the whole command on ambiguous primers, and try --max-expansions.
import random
import server/scenarios { CommandResult }
import ./cases
import ./command { m13, m13_product, predict, refusal_of, run_on }
import ./model { expansion_count }

test "by default, a primer may stand for 4,096 sequences" with scenarios {
  expect predict("p NNNNNN CAGA", ">t\nAACGTTTCTG").rows.size == 1
}

test "a primer of 4,374 sequences is over the default limit" with scenarios {
  expect refusal_of(run_on("p AACG BBBBBBBR", ">t\nAACGTAAAAAAA"))
    == (
      1,
      "amplicons: primers: line 1: p.R stands for more than 4,096 sequences (see --max-expansions)",
    )
}

test "the limit can be raised above its default" with scenarios {
  expect predict("p AACG BBBBBBBR", ">t\nAACGTAAAAAAA", "--max-expansions 4374").rows
    == ["t 0 12 12 pair p p.F p.R"]
}

test "a run is refused just when a primer is over the limit" (seed: u64) with scenarios {
  var rng = random.new(seed)
  pairs = cases.draw_short_pairs(edit rng)
  counts = pairs.map(pair => max(expansion_count(pair.forward), expansion_count(pair.reverse)))
  limit = max(1, counts[rng.below(counts.size)] - rng.below(2))
  primers = cases.primer_file(edit rng, pairs)
  mismatches = each(0, 1 + rng.below(3))
  result = run_on(primers, ">t\nACGT", "--max-expansions {limit} --mismatches {mismatches}")
  if counts.find_where(count => count > limit) is some(index) {
    name = if expansion_count(pairs[index].forward) > limit { "F" } else { "R" }
    expect result.exit_code == 1 and result.stdout == ""
    expect result.stderr.contains("line {index + 1}: p{index}.{name} stands for more than {limit} ")
  } else {
    expect result.exit_code == 0
  }
}

const adapter = "TCGTCGGCAGCGTCAGATGTGTATAAGAGACAG"
const tagged = "u {adapter}NNNNNNNNNNNGTAAAACGACGGCCAGT CAGGAAACAGCTATGAC\n"

const reads = ">minus\ncccaggaaacagctatgacgaattcactggccgtcgttttac"
  + "tagctgaatccctgtctcttatacacatctgacgctgccgacgaa\n"
  + ">unread\n{adapter}ACGTANGTACG{m13_product}\n"
  + ">short\n{adapter}ACGTACGTAC{m13_product}\n"
  + ">adapter\nG{adapter[1..]}ACGTACGTACG{m13_product}\n"
  + ">cut\nCATGCA{m13_product}cctagg{adapter}TTGAC\n"

test "a primer with a tag of 11 Ns is taken at its limit, and refused below it" with scenarios {
  templates = ">t\n{adapter}ACGTACGTACG{m13_product}\n"
  outcome = predict(tagged, templates, "--max-expansions 4194304")
  expect outcome.rows == ["t 0 84 84 pair u u.F u.R"]
  expect outcome.verdicts == ["u 1 0 0 ok"]

  expect run_on(tagged, templates, "--max-expansions 4194303") == CommandResult {
    exit_code: 1,
    stderr: "amplicons: primers: line 1: "
      + "u.F stands for more than 4,194,303 sequences (see --max-expansions)\n",
  }
}

test "all of a tagged primer has to match, on either strand or across an origin" with scenarios {
  outcome = predict(tagged, reads, "--max-expansions 4194304 --circular")
  expect outcome.rows == ["minus 2 86 84 pair u u.R u.F", "cut 52 136 84 pair u u.F u.R"]
  expect outcome.verdicts == ["u 2 0 0 multiple-products"]
}

test "a tagged primer may mismatch in its tag or its adapter" with scenarios {
  outcome = predict(tagged, reads, "--max-expansions 4194304 --mismatches 1")
  expect outcome.rows == [
    "minus 2 86 84 pair u u.R u.F 0 - -",
    "unread 0 84 84 pair u u.F u.R 1 23 -",
    "adapter 0 84 84 pair u u.F u.R 1 61 -",
  ]
  expect outcome.verdicts == ["u 3 1 0 0 multiple-products"]
}

test "a very ambiguous primer has to match whole, in a panel that also has plain ones"
    with scenarios {
  primers = m13 + "tag ACGTACNNNNNNTAATACGACTCACTATAGGG GCTAGTTATTGCTCAGCGG\n"
  rest = "gattacTAATACGACTCACTATAGGGccCCGCTGAGCAATAACTAGC"
  templates = ">both\nGTAAAACGACGGCCAGTccGTCATAGCTGTTTCCTG\n"
    + ">tagged\nACGTAC{rest}\n>wrong_start\nTCGTAC{rest}\n>cut_off\nGTAC{rest}\n"
  outcome = predict(primers, templates)
  expect outcome.rows
    == ["both 0 36 36 pair m13 m13.F m13.R", "tagged 0 53 53 pair tag tag.F tag.R"]
  expect outcome.verdicts == ["m13 1 0 0 ok", "tag 1 0 0 ok"]
}

test "a primer that's mostly Ns gets its answer" with scenarios {
  primers = "n ACGTNNNNNNNNNNNNNNACGT ACGTACGTACGTAGGA"
  templates = ">t\n{m13_product}\n>u\nACGTgattacagattacaACGTccTCCTACGTACGTACGT"
  outcome = predict(primers, templates, "--max-expansions 300000000")
  expect outcome.rows == ["u 0 40 40 pair n n.F n.R"]
}

test "the limit is for each primer, with no total" with scenarios {
  var rng = random.new(1)
  primers = List.filled_by(1200, _ => {
    "NNNNNN" + List.filled_by(54, _ => "ACGT"[rng.below(4)]).utf8_lossy()
  })

  lines = List.filled_by(600, index => "p{index} {primers[2 * index]} {primers[2 * index + 1]}")
  outcome = predict(lines.join("\n"), ">t\n{m13_product}")
  expect outcome.rows.is_empty()
  expect outcome.verdicts == List.filled_by(600, index => "p{index} 0 0 0 no-product")
}
