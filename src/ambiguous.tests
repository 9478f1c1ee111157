// These tests run the real main on primers that stand for very many sequences.
import random
import server/scenarios { CommandResult, run_command }
import ./main

fn predict(primers: Str, templates: Str, options: Str) -> CommandResult {
  var result = CommandResult {}
  scenarios.run(main.main, autostart: false, files: [("primers", primers)], () => {
    result = run_command("{options} primers -", input: templates)
  })

  result
}

// The lines below the header, with one space between cells.
fn cells(output: Str) -> List<Text> {
  output.lines()[1..].map(line => line.words().list().join(" "))
}

const adapter = "TCGTCGGCAGCGTCAGATGTGTATAAGAGACAG"
const tagged = "u {adapter}NNNNNNNNNNNGTAAAACGACGGCCAGT CAGGAAACAGCTATGAC\n"
const insert = "GTAAAACGACGGCCAGTgaattcGTCATAGCTGTTTCCTG"

const reads = ">minus\ncccaggaaacagctatgacgaattcactggccgtcgttttac"
  + "tagctgaatccctgtctcttatacacatctgacgctgccgacgaa\n"
  + ">unread\n{adapter}ACGTANGTACG{insert}\n"
  + ">short\n{adapter}ACGTACGTAC{insert}\n"
  + ">adapter\nG{adapter[1..]}ACGTACGTACG{insert}\n"
  + ">cut\nCATGCA{insert}cctagg{adapter}TTGAC\n"

test "a primer with a tag of 11 Ns is taken at its limit, and refused below it" with scenarios {
  templates = ">t\n{adapter}ACGTACGTACG{insert}\n"
  result = predict(tagged, templates, "--max-expansions 4194304")
  expect result.exit_code == 0
  expect cells(result.stdout) == ["t 0 84 84 pair u u.F u.R"]
  expect cells(result.stderr) == ["u 1 0 0 ok"]

  expect predict(tagged, templates, "--max-expansions 4194303") == CommandResult {
    exit_code: 1,
    stderr: "amplicons: primers: line 1: "
      + "u.F stands for more than 4,194,303 sequences (see --max-expansions)\n",
  }
}

test "all of a tagged primer has to match, on either strand or across an origin" with scenarios {
  result = predict(tagged, reads, "--max-expansions 4194304 --circular")
  expect result.exit_code == 0
  expect cells(result.stdout) == ["minus 2 86 84 pair u u.R u.F", "cut 52 136 84 pair u u.F u.R"]
  expect cells(result.stderr) == ["u 2 0 0 multiple-products"]
}

test "a tagged primer may mismatch in its tag or its adapter" with scenarios {
  result = predict(tagged, reads, "--max-expansions 4194304 --mismatches 1")
  expect result.exit_code == 0
  expect cells(result.stdout) == [
    "minus 2 86 84 pair u u.R u.F 0 - -",
    "unread 0 84 84 pair u u.F u.R 1 23 -",
    "adapter 0 84 84 pair u u.F u.R 1 61 -",
  ]
  expect cells(result.stderr) == ["u 3 1 0 0 multiple-products"]
}

test "a primer that's mostly Ns gets its answer" with scenarios {
  primers = "n ACGTNNNNNNNNNNNNNNACGT ACGTACGTACGTAGGA"
  templates = ">t\n{insert}\n>u\nACGTgattacagattacaACGTccTCCTACGTACGTACGT"
  result = predict(primers, templates, "--max-expansions 300000000")
  expect result.exit_code == 0
  expect cells(result.stdout) == ["u 0 40 40 pair n n.F n.R"]
}

test "the limit is for each primer, with no total" with scenarios {
  var rng = random.new(1)
  primers = List.filled_by(1200, _ => {
    "NNNNNN" + List.filled_by(54, _ => "ACGT"[rng.below(4)]).utf8_lossy()
  })

  lines = List.filled_by(600, index => "p{index} {primers[2 * index]} {primers[2 * index + 1]}")
  result = predict(lines.join("\n"), ">t\n{insert}", "")
  expect result.exit_code == 0 and cells(result.stdout).is_empty()
  expect cells(result.stderr) == List.filled_by(600, index => "p{index} 0 0 0 no-product")
}
