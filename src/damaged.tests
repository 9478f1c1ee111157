// These tests run the real main on FASTA files that were pasted or joined wrongly.
import server/scenarios { CommandResult }
import ./command { header, m13, m13_product, run_on }

test "a file whose sequences are all on their headers' lines is refused" with scenarios {
  expect run_on(m13, ">a\t{m13_product}\n>b\t{m13_product}\n; pasted from a spreadsheet\n\n")
    == CommandResult {
      exit_code: 1,
      stdout: header,
      stderr: "amplicons: standard input: "
        + "there are no bases (a sequence goes on the lines below its header)\n",
    }
}

test "empty templates are allowed beside one that has a base, even an N or an X" with scenarios {
  result = run_on(m13, ">a\t{m13_product}\n>gap\n{each("N", "X")}\n>last\n")
  expect result.exit_code == 0 and result.stdout == header
  expect result.stderr.ends_with("  no-product\n")
}

table Line     | text: Str     | has_base: Bool {
  bare_header  | ">t"          | false
  pasted_row   | ">t\tACGT"    | false
  comment      | "; ACGT"      | false
  blank        | "\u{feff} \t" | false
  unknown_base | "n"           | true
  masked_base  | " X"          | true
  product      | m13_product   | true
}

test "there's no verdict unless a base was searched" with scenarios {
  var lines: List<Line> = [each(:bare_header, :pasted_row)]
  for _ in 0..each(0..=3) { lines.push(each(Line.all)) }

  result = run_on(m13, lines.map(line => line.text).join("\n"))
  if lines.any(line => line.has_base) {
    expect result.exit_code == 0 and result.stderr.starts_with("pair ")
  } else {
    expect result.exit_code == 1 and result.stdout == header
    expect result.stderr.lines().size == 1 and result.stderr.contains("there are no bases")
  }
}

test "a header that's lost in a comment is refused, after earlier templates' rows" with scenarios {
  expect run_on(m13, ">first\n{m13_product}\n>a\ntt{m13_product}tt\n; end>b\n\ntt{m13_product}tt\n")
    == CommandResult {
      exit_code: 1,
      stdout: header + "first\t0\t40\t40\tpair\tm13\tm13.F\tm13.R\n",
      stderr: "amplicons: standard input: line 5: "
        + "this comment has a '>' and lies within a sequence, so a header may be lost in it\n",
    }
}

test "a comment may have a '>' unless it's between two bases of one template" with scenarios {
  result = run_on(
    m13,
    "; all written 5'->3'\n>a\n; has 12A>G\nttGTAAAACGACGGCCAGT\n; the cloning site\n"
      + "gaattcGTCATAGCTGTTTCCTGtt\n; b has 30C>T\n>b\n{m13_product}\n; a -> b",
  )
  expect result.exit_code == 0 and result.stderr.ends_with("  multiple-products\n")
  expect result.stdout.lines()[1..]
    == ["a\t2\t42\t40\tpair\tm13\tm13.F\tm13.R", "b\t0\t40\t40\tpair\tm13\tm13.F\tm13.R"]
}

// The rows without their templates' names, which a join can run together.
fn places(output: Str) -> List<Text> {
  output.lines()[1..].map(line => line.split('\t').list()[1..].join(" "))
}

// Each file has a product, so one across the join would be a row that neither has by itself.
test "joining two files never makes a product across the join" with scenarios {
  var first = ">a\n{m13_product}"
  for _ in 0..each(0..=2) { first.add("\n" + each(Line.all).text) }
  first.add(each("", "\r", "\n"))
  second = each("", "\u{feff}", "; start\n") + ">b\n" + each("", "\n; one\n") + m13_product

  apart = places(run_on(m13, first).stdout) + places(run_on(m13, second).stdout)
  joined = run_on(m13, first + second)
  rows = places(joined.stdout)
  if joined.exit_code == 0 {
    expect rows == apart
  } else {
    expect joined.exit_code == 1 and not first.ends_with("\n")
    expect rows == apart.first_items(rows.size)
  }
}
