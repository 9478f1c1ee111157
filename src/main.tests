// These tests run the whole command, for its products, verdicts, options and exit codes.
import server/scenarios { run_command, start_command }
import ./command { Outcome, m13, m13_product, predict, refusal_of, run_on, with_files }

test "a pair makes a product on either strand, across line breaks" with scenarios {
  expect predict("p AACG CAGA", ">top\nccAA\r\nCGccccTCTGcc\n>bottom\nggcagaggggcgttgg").rows
    == ["top 2 14 12 pair p p.F p.R", "bottom 2 14 12 pair p p.R p.F"]
  with_files("p AACG CAGA", ">t\nccAACGccccTCTGcc\n", () => {
    expect run_command("primers t.fa").stdout.ends_with("t\t2\t14\t12\tpair\tp\tp.F\tp.R\n")
  })
}

test "sites that face away or are on different sequences make nothing" with scenarios {
  primers = "p AACG CAGA"
  expect predict(primers, ">away\nTCTGccccAACG").rows.is_empty()
  expect predict(primers, ">one\nAACGcc\n>two\nccccccTCTG").rows.is_empty()
}

test "the options set the size window" with scenarios {
  primers = "p AACG CAGA"
  template = ">t\nAACGTCTGTCTGTCTG"
  expect predict(primers, template).rows.size == 3
  expect predict(primers, template, "--min-size 12 --max-size 12").rows
    == ["t 0 12 12 pair p p.F p.R"]
  expect predict(primers, ">t\nAACG{"c".repeat(4992)}TCTG").rows.size == 1
  expect predict(primers, ">t\nAACG{"c".repeat(4993)}TCTG").rows.is_empty()
}

test "each of a repeat's overlapping sites makes a product, if that fits the window"
    with scenarios {
  templates = ">repeat\nCACACACACACACACAGTCATAGCTGTTTCCTG\n"
  outcome = predict("ca CACACACACA CAGGAAACAGCTATGAC\n", templates, "--min-size 27 --max-size 31")
  expect outcome.rows == [
    "repeat 2 33 31 pair ca ca.F ca.R",
    "repeat 4 33 29 pair ca ca.F ca.R",
    "repeat 6 33 27 pair ca ca.F ca.R",
  ]
  expect outcome.verdicts == ["ca 3 0 0 multiple-products"]
}

test "by default, no product is too short" with scenarios {
  expect predict("p A G", ">t\nAC").rows == ["t 0 2 2 pair p p.F p.R"]
}

test "every product of one forward site is printed, up to a full window of them" with scenarios {
  expect predict("p AACG AAAA", ">t\nAACG{"T".repeat(5000)}").rows
    == List.filled_by(4993, index => "t 0 {8 + index} {8 + index} pair p p.F p.R")
}

test "self and cross products are marked" with scenarios {
  expect predict("p AACG CAGA\nq ATTA TATC", ">t\nAACGccCGTTccGATA").rows
    == ["t 0 10 10 self p p.F p.F", "t 0 16 16 cross - p.F q.R"]
}

test "a primer that two pairs share makes each product once" with scenarios {
  expect predict("p AACG CAGA\nq AACG TATC", ">t\nAACGccCGTTccGATA").rows
    == ["t 0 10 10 self p,q p.F p.F", "t 0 16 16 pair q p.F q.R"]
}

test "tied rows put the shorter left site first, then the longer right one, then the later primer"
    with scenarios {
  expect predict("p AAC GGA\nq AAY GG\nr AA GGR", ">t\nAACTCC").rows
      .map(row => row.words().list().last_items(2).join(" "))
    == [
      "r.F r.R", "r.F p.R", "r.F q.R", "q.F r.R", "q.F p.R", "q.F q.R", "p.F r.R", "p.F p.R",
      "p.F q.R",
    ]
}

test "a pair is flagged for no product or several, over the whole file" with scenarios {
  primers = "p AACG CAGA"
  expect predict(primers, ">t\nAACG").verdicts == ["p 0 0 0 no-product"]
  expect predict(primers, ">t\nAACGTCTG\n>u\nCCCC").verdicts == ["p 1 0 0 ok"]
  expect predict(primers, ">t\nAACGTCTG\n>u\nAACGTCTG").verdicts == ["p 2 0 0 multiple-products"]
}

test "an unintended product is never ok, even if it's the only one" with scenarios {
  primers = "p AACG CAGA\nq ATTA TATC"
  expect predict(primers, ">t\nAACGccCGTT").verdicts
    == ["p 1 1 0 self-priming", "q 0 0 0 no-product"]
  expect predict(primers, ">t\nAACGccTCTGccGATA").verdicts
    == ["p 1 0 1 cross-priming", "q 0 0 1 no-product,cross-priming"]
}

test "pairs that share a primer aren't flagged for each other's products" with scenarios {
  expect predict("p AACG CAGA\nq AACG TATC", ">t\nAACGccTCTGccGATA").verdicts
    == ["p 1 0 0 ok", "q 1 0 0 ok"]
}

test "a shared primer keeps its first name, and its self product counts for each pair that lists it"
    with scenarios {
  primers = m13
    + "in gtaaaacgacggccagt GTCGACTCTAGAGGATC\n"
    + "mix TAATACGACTCACTATAGGG CAGGAAACAGCTATGAC\n"
  templates = ">nested\nGTAAAACGACGGCCAGTccGATCCTCTAGAGTCGACttGTCATAGCTGTTTCCTG\n"
    + ">inverted\nGTAAAACGACGGCCAGTaaaaACTGGCCGTCGTTTTAC\n"
    + ">t7\nTAATACGACTCACTATAGGGccGTCATAGCTGTTTCCTG\n"
  outcome = predict(primers, templates)
  expect outcome.rows == [
    "nested 0 36 36 pair in m13.F in.R",
    "nested 0 55 55 pair m13 m13.F m13.R",
    "inverted 0 38 38 self m13,in m13.F m13.F",
    "t7 0 39 39 pair mix mix.F m13.R",
  ]
  expect outcome.verdicts == [
    "m13 2 1 0 multiple-products,self-priming",
    "in 2 1 0 multiple-products,self-priming",
    "mix 1 0 0 ok",
  ]
}

test "different primers that bind the same site make separate products" with scenarios {
  primers = "a GTAAAACGACGGCCAGT CAGGAAACAGCTATGAC\n"
    + "b GTAAAACGACGGCCAGY CAGGAAACAGCTATG\n"
    + "c GTAAAACGACGGCC CAGGAAACAGCTATGAY\n"
  outcome = predict(primers, ">t\ncc{m13_product}cc\n")
  expect outcome.rows == [
    "t 2 42 40 pair c c.F c.R",
    "t 2 42 40 cross - c.F a.R",
    "t 2 42 40 cross - c.F b.R",
    "t 2 42 40 cross - b.F c.R",
    "t 2 42 40 cross - b.F a.R",
    "t 2 42 40 pair b b.F b.R",
    "t 2 42 40 cross - a.F c.R",
    "t 2 42 40 pair a a.F a.R",
    "t 2 42 40 cross - a.F b.R",
  ]
  expect outcome.verdicts
    == ["a 1 0 4 cross-priming", "b 1 0 4 cross-priming", "c 1 0 4 cross-priming"]
}

test "U is read as T, and a template's N or X takes up a place but matches nothing" with scenarios {
  templates = ">rna\r\nNNxx guaaaacga\r\ncggccagu\tRY\r\n\r\nGUCAUAGCUGUUUCCUG\r\n"
    + ">masked\r\nGTAAAXCGACGGCCAGTccGTCATAGCTGTTTCCTG\r\n"
  expect predict("m13 GUAAAACGACGGCCAGU caggaaacagctatgac\r\n", templates)
    == Outcome { rows: ["rna 4 40 36 pair m13 m13.F m13.R"], verdicts: ["m13 1 0 0 ok"] }
}

test "each line has its own separator, and empty cells may follow a pair" with scenarios {
  primers = "m13 , GTAAAACGACGGCCAGT,\tCAGGAAACAGCTATGAC,,\r\n,,,,\r\n"
    + "t7\t\tTAATACGACTCACTATAGGG \tGCTAGTTATTGCTCAGCGG\t\n"
    + "sp6  ATTTAGGTGACACTATAG ATTAACCCTCACTAAAGGGA\t\n"
  templates = ">clone1\nCCGTAAAACGACGGCCAGTTTTTGTCATAGCTGTTTCCTG\n"
    + ">clone2\nTAATACGACTCACTATAGGGACACCGCTGAGCAATAACTAGCG\n"
    + ">clone3\nGATTTAGGTGACACTATAGCCTCCCTTTAGTGAGGGTTAAT\n"
  expect predict(primers, templates).rows == [
    "clone1 2 40 38 pair m13 m13.F m13.R",
    "clone2 0 42 42 pair t7 t7.F t7.R",
    "clone3 1 41 40 pair sp6 sp6.F sp6.R",
  ]
}

test "--full-names tells apart templates whose headers share a first word" with scenarios {
  templates = ">clone 1\nCCGTAAAACGACGGCCAGTTTTTGTCATAGCTGTTTCCTG\n>clone 2\nCCCC\n"
    + "> clone\t 3  (miniprep) \nGTAAAACGACGGCCAGTTTGTCATAGCTGTTTCCTG\n"
  (option, first, third) =
    each(("--full-names", "clone 1", "clone 3 (miniprep)"), ("", "clone", "clone"))
  result = run_on(m13, templates, option)
  expect result.exit_code == 0 and result.stderr.contains("multiple-products")
  expect result.stdout.lines()[1..] == [
    "{first}\t2\t40\t38\tpair\tm13\tm13.F\tm13.R",
    "{third}\t0\t36\t36\tpair\tm13\tm13.F\tm13.R",
  ]
}

fn after_first_column(output: Str) -> List<Str?> { output.lines().map(line => line.cut('\t').1) }

test "whatever byte a header has, --full-names changes only the template column" with scenarios {
  primers = "p AACG CAGA"
  for byte in 0..256 {
    input = concat([">t one\nAACGTCTG\n>u\tA", [u8(byte)], "C\nAACGcTCTG\n"])
    short = run_on(primers, input)
    full = run_on(primers, input, "--full-names")
    expect full.exit_code == if byte is '\t' | '\n' | ' '..='~' { 0 } else { 1 }
    expect full.stdout.lines().all(line => line.split('\t').count() == 8)
    if full.exit_code == 0 {
      expect short.exit_code == 0 and full.stderr == short.stderr
      expect after_first_column(full.stdout) == after_first_column(short.stdout)
    } else {
      expect full.stderr.starts_with("amplicons: standard input: line 3: ")
      expect full.stdout.lines()[1..] == ["t one\t0\t8\t8\tpair\tp\tp.F\tp.R"]
    }
  }
}

test "each mistake has a message and an exit code" with scenarios {
  with_files("p AACG CNGA", ">t\nccAACGccccTCTGcc\n", () => {
    expect refusal_of(run_command("primers t.fa --max-expansions 3"))
      == (
        1,
        "amplicons: primers: line 1: p.R stands for more than 3 sequences (see --max-expansions)",
      )
    expect refusal_of(run_command("primers primers"))
      == (1, "amplicons: primers: line 1: expected a FASTA header, which starts with '>'")
    expect refusal_of(run_command("primers -"))
      == (1, "amplicons: standard input: there are no sequences")
    expect refusal_of(run_command("x t.fa")) == (2, "amplicons: \"x\": no such file or folder")
    expect refusal_of(run_command("primers x")) == (2, "amplicons: \"x\": no such file or folder")
    expect refusal_of(run_command("primers t.fa --min-size 9 --max-size 8"))
      == (2, "amplicons: --min-size is above --max-size (see --help)")
    expect refusal_of(run_command("primers t.fa --max-size -1")).0 == 2
    expect refusal_of(run_command("primers t.fa --max-expansions 0")).0 == 2
    expect refusal_of(run_command("primers t.fa --full-names=yes")).0 == 2
  })
}

test "a reader that goes away ends the tool with 141" with scenarios {
  with_files("p AACG CAGA", ">t\nccAACGccccTCTGcc\n", () => {
    process = start_command("primers t.fa")
    process.close_output()
    expect process.wait_for_exit(1m) == 141
  })
}
