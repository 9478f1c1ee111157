// These tests run the whole command on files that are damaged, were pasted or joined wrongly, or
// have another system's line endings or byte-order marks.
import server/scenarios { CommandResult, run_command }
import ./command { header, m13, m13_product, predict, refusal_of, run_on, with_files }

const m13_template = ">clone1\nCCGTAAAACGACGGCCAGTTTTTGTCATAGCTGTTTCCTG\n"

test "no verdict is given on a file that can't be read to its end" with scenarios {
  result = run_on("p AACG CAGA", ">t\nAACGTCTG\n>u\nAC?")
  expect result.exit_code == 1
  expect result.stderr == "amplicons: standard input: line 4: '?' isn't a nucleotide code\n"
}

test "a mistake in a header or a sequence keeps the rows of the templates above it" with scenarios {
  mistake = each(">\nA", ">u\rA\rA", ">u\u{1b}", ">u\nAACGTCTG?")
  result = run_on("p AACG CAGA", ">t\nAACGTCTG\n{mistake}")
  expect result.exit_code == 1
  expect result.stdout.lines()[1..] == ["t\t0\t8\t8\tpair\tp\tp.F\tp.R"]
}

test "a primer file has to be text" with scenarios {
  expect refusal_of(run_on(concat(["p AACG CAGA\n#", [u8(0xff)]]), ">t\nAACGTCTG"))
    == (1, "amplicons: primers: the file isn't UTF-8 text")
}

test "a row with a missing primer is refused" with scenarios {
  row = each(
    "gene A,CAGGAAACAGCTATGAC,",
    "gene A\tCAGGAAACAGCTATGAC\t",
    "m13,GTAAAACGA CGGCCAGT,",
    "m13\tGTAAAACGA CGGCCAGT\t",
    "m13,GTAAAACGACGGCCAGT,,NA",
  )
  above = each("", "t7,TAATACGACTCACTATAGGG,GCTAGTTATTGCTCAGCGG\n")
  result = run_on("{above}{row}\n", m13_template)
  expect result.exit_code == 1 and result.stdout == ""
  expect result.stderr.starts_with("amplicons: primers: line {above.lines().size + 1}: ")
}

// Changes one byte of a valid input, or cuts the input off there.
fn damaged(text: Str, position: u8, new_byte: u8?) -> List<u8> {
  var bytes = copy text.bytes
  at = Int(position) % bytes.size
  if new_byte is some(byte) { bytes[at] = byte } else { bytes.truncate(at) }
  bytes
}

test "damaged input gives whole rows or a message" (in_primers: Bool, position: u8, new_byte: u8?)
    with scenarios {
  primers = "# set\np,AACG,CNGA\r\n"
  templates = ">t one\nccAACG\r\n;c\nuCTGcc\n>u\nA"
  result = if in_primers {
    run_on(damaged(primers, position, new_byte), templates)
  } else {
    run_on(primers, damaged(templates, position, new_byte))
  }

  expect result.exit_code == if result.stderr.starts_with("amplicons: ") { 1 } else { 0 }
  expect result.stdout.lines().all(line => line.split('\t').count() == 8)
}

test "a file whose sequences are all on their headers' lines is refused" with scenarios {
  expect run_on(m13, ">a\t{m13_product}\n>b\t{m13_product}\n; pasted from a spreadsheet\n\n")
    == CommandResult {
      exit_code: 1,
      stdout: header,
      stderr: "amplicons: standard input: "
        + "there are no bases (a sequence goes on the lines below its header)\n",
    }
}

test "empty templates are allowed beside one that has a base, even an N or an X" with scenarios {
  result = run_on(m13, ">a\t{m13_product}\n>gap\n{each("N", "X")}\n>last\n")
  expect result.exit_code == 0 and result.stdout == header
  expect result.stderr.ends_with("  no-product\n")
}

table Line     | text: Str     | has_base: Bool {
  bare_header  | ">t"          | false
  pasted_row   | ">t\tACGT"    | false
  comment      | "; ACGT"      | false
  blank        | "\u{feff} \t" | false
  unknown_base | "n"           | true
  masked_base  | " X"          | true
  product      | m13_product   | true
}

test "there's no verdict unless a base was searched" with scenarios {
  var lines: List<Line> = [each(:bare_header, :pasted_row)]
  for _ in 0..each(0..=3) { lines.push(each(Line.all)) }

  result = run_on(m13, lines.map(line => line.text).join("\n"))
  if lines.any(line => line.has_base) {
    expect result.exit_code == 0 and result.stderr.starts_with("pair ")
  } else {
    expect result.exit_code == 1 and result.stdout == header
    expect result.stderr.lines().size == 1 and result.stderr.contains("there are no bases")
  }
}

test "a header that's lost in a comment is refused, after earlier templates' rows" with scenarios {
  expect run_on(m13, ">first\n{m13_product}\n>a\ntt{m13_product}tt\n; end>b\n\ntt{m13_product}tt\n")
    == CommandResult {
      exit_code: 1,
      stdout: header + "first\t0\t40\t40\tpair\tm13\tm13.F\tm13.R\n",
      stderr: "amplicons: standard input: line 5: "
        + "this comment has a '>' and lies within a sequence, so a header may be lost in it\n",
    }
}

test "a wrong character on the next line is reported in place of a lost header" with scenarios {
  product = "GTAAAACGACGGCCAGTccGTCATAGCTGTTTCCTG"
  expect run_on(m13, ">good\n{product}\n>aligned\n{product}\n; end>b\nAC--GT\n") == CommandResult {
    exit_code: 1,
    stdout: header + "good\t0\t36\t36\tpair\tm13\tm13.F\tm13.R\n",
    stderr: "amplicons: standard input: line 6: '-' isn't a nucleotide code\n",
  }
}

test "a comment may have a '>' unless it's between two bases of one template" with scenarios {
  result = run_on(
    m13,
    "; all written 5'->3'\n>a\n; has 12A>G\nttGTAAAACGACGGCCAGT\n; the cloning site\n"
      + "gaattcGTCATAGCTGTTTCCTGtt\n; b has 30C>T\n>b\n{m13_product}\n; a -> b",
  )
  expect result.exit_code == 0 and result.stderr.ends_with("  multiple-products\n")
  expect result.stdout.lines()[1..]
    == ["a\t2\t42\t40\tpair\tm13\tm13.F\tm13.R", "b\t0\t40\t40\tpair\tm13\tm13.F\tm13.R"]
}

// The rows without their templates' names, which a join can run together.
fn places(output: Str) -> List<Text> {
  output.lines()[1..].map(line => line.split('\t').list()[1..].join(" "))
}

// Each file has a product, so one across the join would be a row that neither has by itself.
test "joining two files never makes a product across the join" with scenarios {
  var first = ">a\n{m13_product}"
  for _ in 0..each(0..=2) { first.add("\n" + each(Line.all).text) }
  first.add(each("", "\r", "\n"))
  second = each("", "\u{feff}", "; start\n") + ">b\n" + each("", "\n; one\n") + m13_product

  apart = places(run_on(m13, first).stdout) + places(run_on(m13, second).stdout)
  joined = run_on(m13, first + second)
  rows = places(joined.stdout)
  if joined.exit_code == 0 {
    expect rows == apart
  } else {
    expect joined.exit_code == 1 and not first.ends_with("\n")
    expect rows == apart.first_items(rows.size)
  }
}

test "a comment that ends with CR alone doesn't hide the templates after it" with scenarios {
  expect refusal_of(run_on("p AACG CAGA", ">t\nAACGTCTG\n; second file\r>u\rAACGTCTG\r"))
    == (
      1,
      "amplicons: standard input: line 3: lines have to end with LF or CR LF, not with CR alone",
    )
}

test "a comment that ends with CR alone doesn't hide the pairs after it" with scenarios {
  expect refusal_of(run_on("p AACG CAGA\n# second file\rq ATTA TATC\r", ">t\nAACGTCTG"))
    == (1, "amplicons: primers: line 2: lines have to end with LF or CR LF, not with CR alone")
}

table LineEnd | bytes: Str {
  lf          | "\n"
  cr_lf       | "\r\n"
  cr          | "\r"
  lf_cr       | "\n\r"
  cr_cr_lf    | "\r\r\n"
}

// Ends the lines from `first` on with each of `ends` in turn, and the other lines with LF.
fn with_line_ends(text: Str, first: Int, ends: [LineEnd]) -> Text {
  var changed = ""
  for index, line in text.lines() {
    end: LineEnd = if index >= first { ends.get(index - first) else :lf } else { :lf }
    changed.add(line + end.bytes)
  }

  changed
}

test "line endings never change the answer, though odd ones may be refused" (
  in_primers: Bool,
  position: u8,
  ends: List<LineEnd>,
) with scenarios {
  // Each kind of line is followed by one that the answer depends on.
  primers = "# one\np AACG CAGA\n# two\nq ATTA TATC\n\nr CCAA CAGA\ns GGGG TTTT\n"
  templates = ";one\n>t\nccAACG\n;two\nTCTG\n\nGATA\n;three\n>u four\nAACG\n>v\nCCAATCTG\n"
  text = if in_primers { primers } else { templates }
  changed = with_line_ends(text, Int(position) % text.lines().size, ends)
  expected = run_on(primers, templates)
  expect expected.exit_code == 0

  result = if in_primers { run_on(changed, templates) } else { run_on(primers, changed) }
  if result.exit_code == 1 {
    expect ends.any(end => end is not :lf | :cr_lf)
  } else {
    expect result == expected
  }
}

test "files that each begin with a byte-order mark can be joined" with scenarios {
  primers = "\u{feff}m13,GTAAAACGACGGCCAGT,CAGGAAACAGCTATGAC\r\n"
    + "\u{feff}# more primers\r\nt7,TAATACGACTCACTATAGGG,GCTAGTTATTGCTCAGCGG\r\n"
  templates = "\u{feff}>a\r\nGTAAAACGACGGCCAGTTTGTCATAGCTGTTTCCTG\r\n"
    + "\u{feff}>b\r\nTAATACGACTCACTATAGGGACACCGCTGAGCAATAACTAGCG\r\n"
  expect predict(primers, templates).rows
    == ["a 0 36 36 pair m13 m13.F m13.R", "b 0 42 42 pair t7 t7.F t7.R"]
}

test "a byte-order mark doesn't hide that two pairs have the same name" with scenarios {
  primers = "\u{feff}m13,GTAAAACGACGGCCAGT,CAGGAAACAGCTATGAC\n"
    + "\u{feff}m13,TAATACGACTCACTATAGGG,GCTAGTTATTGCTCAGCGG\n"
  expect run_on(primers, m13_template) == CommandResult {
    exit_code: 1,
    stderr: "amplicons: primers: line 2: there's already a pair named m13\n",
  }
}

// Joining a file that's empty but for its mark leaves two marks in a row.
type MarkCount = Int where 0 <= it <= 3

// Begins the lines from `first` on with each of `counts` byte-order marks in turn. What follows the
// last LF counts as a line.
fn with_marks(text: [u8], first: Int, counts: [MarkCount]) -> List<u8> {
  var lines = List<List<u8>>()
  for index, line in text.split('\n').list() {
    count = counts.get(index - first) else 0
    lines.push(concat(["\u{feff}".repeat(count), line]))
  }

  lines.join("\n")
}

test "byte-order marks at the starts of lines never change the answer, or the message" (
  in_primers: Bool,
  first: u8,
  counts: List<MarkCount>,
  damage: (u8, u8?)?,
) with scenarios {
  primers = "p,AACG,CAGA\r\n# one\n\n q\tATTA\tTATC\n,,,\n  # two\nr CCAA CAGA\n"
  templates = ";one\n>t\r\nccAACG\n;two\n TCTG\n\nGATA\n >u three\n>v\nCCAATCTG\n"
  valid = if in_primers { primers } else { templates }
  text = if damage is some((at, byte)) { damaged(valid, at, byte) } else { copy valid.bytes }
  marked = with_marks(text, Int(first) % text.split('\n').count(), counts)
  with_files(primers, templates, () => {
    results = [text, marked].map(contents => {
      scenarios.write_file(if in_primers { "primers" } else { "t.fa" }, contents)
      run_command("primers t.fa")
    })

    expect results[1] == results[0]
    if damage is none { expect results[0].exit_code == 0 }
  })
}
