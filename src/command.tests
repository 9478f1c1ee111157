// How the tests run the real main, on a simulated machine, and the samples that they share.
import server/scenarios { CommandResult, run_command }
import ./main

pub const m13 = "m13 GTAAAACGACGGCCAGT CAGGAAACAGCTATGAC\n"
pub const t7 = "t7 TAATACGACTCACTATAGGG GCTAGTTATTGCTCAGCGG\n"

// What m13 makes of a cloning site. It has 40 bases.
pub const m13_product = "GTAAAACGACGGCCAGTgaattcGTCATAGCTGTTTCCTG"

const columns = "template\tstart\tend\tlength\tkind\tpair\tleft\tright"
pub const header = "{columns}\n"
const mismatch_header = "{columns}\tmismatches\tleft_positions\tright_positions\n"

// Runs `scene` on a machine that has the files `primers` and `t.fa`. This is for a test that writes
// its own command line.
pub fn with_files(primers: [u8], templates: [u8], scene: fn()) {
  files: List<(Str, [u8])> = [("primers", primers), ("t.fa", templates)]
  scenarios.run(main.main, autostart: false, files: files, scene)
}

// Runs the command once, with the templates on its standard input.
pub fn run_on(primers: [u8], templates: [u8], options: Str = "") -> CommandResult {
  var result = CommandResult {}
  with_files(primers, "", () => {
    result = run_command("{options} primers -", input: templates)
  })

  result
}

// The lines below each table's header, with one space between cells.
pub data Outcome { rows: List<Text> = [], verdicts: List<Text> = [] }

pub fn rows_of(result: CommandResult) -> List<Text> {
  result.stdout.lines()[1..].map(line => line.replace("\t", " "))
}

pub fn verdicts_of(result: CommandResult) -> List<Text> {
  result.stderr.lines()[1..].map(line => single_spaced(line))
}

fn single_spaced(line: Str) -> Text { line.words().list().join(" ") }

// Like `run_on`, but the command has to succeed, with the columns that its options call for.
pub fn predict(primers: Str, templates: Str, options: Str = "") -> Outcome {
  result = run_on(primers, templates, options)
  expect result.exit_code == 0

  has_mismatches = options.contains("--mismatches") and not options.contains("--mismatches 0")
  (expected_header, width, headings) = if has_mismatches {
    (mismatch_header, 11, "pair products exact self cross flags")
  } else {
    (header, 8, "pair products self cross flags")
  }

  expect result.stdout.starts_with(expected_header)
  expect result.stdout.lines().all(line => line.split('\t').count() == width)
  expect single_spaced(result.stderr.lines()[0]) == headings
  Outcome { rows: rows_of(result), verdicts: verdicts_of(result) }
}

// The exit code, and the first line of the message.
pub fn refusal_of(result: CommandResult) -> (Int, Text) {
  (result.exit_code, result.stderr.lines()[0])
}
