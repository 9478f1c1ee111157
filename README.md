# amplicons

amplicons predicts the PCR products that a set of primer pairs makes on the sequences in a FASTA
file, including the unintended ones, so that you can check primers before you order them. It only
compares letters, and doesn't predict melting temperature or yield.

## A first run
The file example/primers.txt lists three pairs:

    # name  forward               reverse
    m13     GTAAAACGACGGCCAGT     CAGGAAACAGCTATGAC
    t7      TAATACGACTCACTATA     GCTAGTTATTGCTCAGC
    16s     AGAGTTTGATCMTGGCTCAG  GGTTACCTTGTTACGACTT

Build the program, and run those pairs on the three templates in example/templates.fa:

    stet release -o out/amplicons
    out/amplicons example/primers.txt example/templates.fa

It prints a row for each product, and then a verdict on each pair:

    template  start  end  length  kind  pair  left   right
    clone1    7      110  103     pair  m13   m13.F  m13.R
    clone2    2      63   61      pair  t7    t7.F   t7.R
    clone2    2      88   86      self  t7    t7.F   t7.F
    pair  products  self  cross  flags
    m13          1     0      0  ok
    t7           2     1      0  multiple-products,self-priming
    16s          0     0      0  no-product

So m13 makes just one product, of 103 bases. t7 makes two, and one of those has its forward primer
at both ends. 16s makes none.

## What can hide a product
Matches are exact, apart from letter case and the primers' ambiguity codes, unless you allow a few
mismatches with `--mismatches`. Each of these can hide a product with no warning, so that a pair is
wrongly called ok:
- **A site with too many mismatches isn't found.** By default one is too many, and you can allow up
  to three in each primer.
- **A site that mismatches at the primer's 3' end isn't found.** By default that end is the primer's
  last three letters.
- **A 5' tail counts as mismatches,** so a primer with a restriction site or an adapter that the
  template lacks isn't found. Leave the tail off, and add its length to the product's.
- **A site has no gaps,** so one with an inserted or a missing base isn't found. Nor is one that
  hangs over an end of a linear template.
- **Templates are linear unless you give `--circular`,** whatever their headers say. Without it, a
  product across a plasmid's origin isn't found.
- **A product goes at most once round a circle.** So back-to-back primers whose sites overlap make
  none.
- **An ambiguity code or an X in a template is always a mismatch,** even against a primer's N. So by
  default a site with an N or an R in it isn't found.
- **A product outside the size window,** which by default ends at 5,000 bases, isn't counted.

## The input files
The command is `amplicons [OPTIONS] PRIMERS FASTA`. Give `-` for the FASTA file to read standard
input. In either file, a byte-order mark at the start of a line is ignored, so files can be joined
with `cat` as long as each ends with a line break.

### The primer file
The primer file has a line of `NAME FORWARD REVERSE` for each pair, with both primers written 5' to
3'. A primer is made of IUPAC codes, in either case. U is read as T. Inosine (I) is refused, so
write N for it.

A line that starts with `#` is a comment. Any other line has one kind of separator, leaving aside
the spaces and tabs at its ends:
- If it has a comma, only commas separate, and each one ends a cell. The first three cells must be
  filled, and any after them must be empty. A line of empty cells alone, such as `,,,`, is skipped.
- Otherwise, if it has a tab, only tabs separate. Empty fields are dropped, so columns can be lined
  up with tabs.
- Otherwise spaces separate.

Spaces and tabs around a field are dropped, and one inside a name or a primer is an error. Without
commas, an empty cell can't always be seen: if a row with tabs has no reverse primer, and the note
`NA` in the next column, that note is read as the primer. So save a spreadsheet with commas.

### The FASTA file
A sequence goes on the lines below its header. It's made of IUPAC codes and X, in either case, and U
is read as T. Spaces, tabs and blank lines are skipped. Any other character, such as an alignment's
`-`, is a mistake.

A file that has headers but not one base, not even an N or an X, is a mistake too. **An empty
template is allowed if another has a base,** so there's no warning if only some of the sequences are
on their headers' lines, and those aren't searched.

A line that starts with `;` is a comment. One that has a `>` in it is a mistake if it lies between
two bases of one template, since a header may be lost in it. That happens if a file ends in a
comment with no line break, and another is joined to it. If the first file's last template is empty,
the comment is allowed, and the next template's rows get the empty one's name.

## The options
| Option | Default | Meaning |
|-|-|-|
| `--min-size N` | 1 | The shortest product to report |
| `--max-size N` | 5000 | The longest product to report |
| `--max-expansions N` | 4096 | How many sequences one ambiguous primer may stand for. More is an error |
| `--mismatches N` | 0 | How many letters of each primer may mismatch, from 0 to 3. They don't count toward `--max-expansions` |
| `--exact-end N` | 3 | How many letters at each primer's 3' end must match regardless. A primer that's no longer than this must match throughout |
| `--circular` | off | Read every template as a circle of its own, whose last base is followed by its first |
| `--full-names` | off | Name each template by its whole header, and not just the first word |

## The output
The products go to standard output, with tabs between the columns.
- `template` is the first word of the header. With `--full-names` it's the whole header after the
  `>`, with one space between words, so split the rows at tabs alone. Templates may have the same
  name.
- As in a BED file, `start` counts from 0 and `end` is just past the last base.
- `kind` is `pair` for a pair's two primers, `self` for one primer at both ends, and `cross` for
  primers from different pairs.
- `left` and `right` are the primers at the two ends.

The verdicts then go to standard error. A pair with no flags is called `ok`.
- `products` counts what the pair would make by itself, including its `self` products. The pair is
  flagged `no-product` if that's 0, and `multiple-products` if it's more than 1.
- `self` counts its products that have one primer at both ends, which are flagged `self-priming`.
- `cross` counts what its primers make with other pairs' primers, since all pairs share one tube.
  Both pairs are flagged `cross-priming`. But if those two primers are also listed as a pair, the
  product counts for that pair alone.

The exit code is 0 whatever the flags, 1 for a mistake in an input file, 2 for a wrong option or a
file that can't be read, and 3 if the products or the verdicts couldn't be written. If the reader of
the products goes away, as with `| head`, it's 141.

## With mismatches
The 16s pair doesn't quite match the template rrs. To find its product, allow two mismatches in each
primer:

    out/amplicons --mismatches 2 example/primers.txt example/templates.fa

With `--mismatches` above 0, each row has three more columns:

    template  start  end  length  kind  pair  left   right  mismatches  left_positions  right_positions
    clone1    7      110  103     pair  m13   m13.F  m13.R  0           -               -
    clone2    2      63   61      pair  t7    t7.F   t7.R   0           -               -
    clone2    2      88   86      self  t7    t7.F   t7.F   0           -               -
    rrs       2      91   89      pair  16s   16s.F  16s.R  3           10              17,19

`mismatches` is the total for both ends. The positions say which letters of each primer mismatch,
counting its 3' letter as 1. That's its last letter as you wrote it, whichever strand it binds.

The verdicts have one more column too:

    pair  products  exact  self  cross  flags
    m13          1      1     0      0  ok
    t7           2      2     1      0  multiple-products,self-priming
    16s          1      0     0      0  no-exact-product

Products with mismatches are counted and flagged as any others are. `exact` is how many of the
pair's `products` have none, and a pair that has products but no exact one is flagged
`no-exact-product`.

## With a plasmid
To find a product that crosses a plasmid's origin, give `--circular`:

    out/amplicons --circular example/primers.txt example/plasmid.fa

This plasmid has 150 bases, and was cut between its M13 sites. Without the option, m13 is flagged
`no-product`. With it, m13 is ok:

    template  start  end  length  kind  pair  left   right
    pclone    97     200  103     pair  m13   m13.F  m13.R

`start` is always below the template's size, but `end` goes on counting past the origin, so `length`
is still `end` minus `start`. **If `end` is above the template's size, subtract the size** to see
where the product stops. Here 200 - 150 is 50, so the product is the last 53 bases, from 97 on, and
then the first 50. Split such a row in two before you use it in a BED file.

A site may lie across the origin too, with or without mismatches. Products that cross it are counted
and flagged as any others are. Two sites make at most one product, which is never longer than the
circle, even if `--max-size` has room for another lap. Primers that face away from each other make
the whole circle if their sites touch.

## Speed and memory
The program keeps one sequence in memory at a time. With no mismatches, 10,000 pairs on a billion
random bases, in four sequences, took 4 seconds and 270 MB.

Searching for ambiguous primers took less than 1 GB more than for plain ones, however many sequences
they stood for. The primers in this table have 26 letters, with six Ns at random places, and were
run on 5 million bases:

| Pairs | Mismatches | Seconds | Memory |
|-|-|-|-|
| 1,000 | 0 | 1 | 330 MB |
| 1,000 | 1 | 0.5 | 130 MB |
| 10,000 | 1 | 4 | 200 MB |
| 100,000 | 0 | 6 | 470 MB |

The search library holds about 100 million letters of primers, whether they're plain or ambiguous,
and a panel that it can't hold is refused. 2 million plain pairs of 25 letters took a minute and
9.4 GB.

`--circular` only searches again within a primer's length of the origin, whatever `--max-size` is.
For 100 pairs on 250 million bases, it made no difference to the time or the memory.

With mismatches, the time grows with the number of primers, and is longer for short or ambiguous
ones. On 5 million bases, 10,000 pairs of 20 letters take under a second with one mismatch, about 5
seconds with two, and 40 to 55 seconds with three. This table is for 100 pairs on 250 million random
bases, with `--mismatches 3`:

| Each primer | Seconds | Memory |
|-|-|-|
| 20 letters | 9 | 240 MB |
| 18 letters | 23 | 240 MB |
| 60 letters, with or without six Ns | 1 | 260 MB |
| 26 letters with six Ns | 17 | 250 MB |
| 20 letters with six Ns, which makes 28 million products by chance | 135 | 400 MB |

## What's proved, and what's tested
The proofs start from a line of the primer file and a template's bases, and stop at the values that
go into a row or a verdict. They don't rule out a crash, or running out of memory. A *site* is a
place where a primer binds within the limits of `--mismatches` and `--exact-end`.

These rules are proved for every input:
- Taking the reverse complement of a sequence of codes twice gives back the original.
- A pair's name and primers are each one whole field of its line. If it has commas, they're its
  first three cells, in order.
- A pair's primers have the letters of those fields. A primer with valid letters is refused exactly
  when it's over `--max-expansions`, and nothing that's over that limit is ever expanded.
- However ambiguous a panel is, the sequences that are searched for have no more letters in all than
  both strands of its primers, plus 24 for each primer, plus 24 million.
- Each letter of a FASTA sequence line takes up one position, U is read as T, and any character
  within the line that isn't a code, an X, a space or a tab is refused.
- A product's length is its end minus its start.
- A product's kind is right, and it's credited to just the pairs that would make it by themselves.
- A row's positions are exactly those that mismatch, in rising order. A product is counted as exact
  just when a run without mismatches should make it.
- A pair's counts and flags are right for the products that were found. It's only called ok if just
  one of them is its own, and that one is exact and has both of its primers.
- A run doesn't succeed unless the whole table of verdicts was written.

A library does the searching. It looks for just a part of a primer that's very ambiguous or may
mismatch. On every run, the whole primer is checked against the template at each match that it
reports, and a false one is dropped or stops the program. From that check it's proved that:
- No site is false, or kept twice.
- No product is false. Its left primer has a site at its start, its right primer has one on the
  other strand at its end, the two don't overlap, and it fits the size window.
- On a circle, a product starts below the template's size, and is no longer than the circle.

**That the search misses no match is only tested.** That goes for the library, how it's set up, and
passing on what it reports. If it misses none, it's proved that:
- Every site is found, on either strand, even if it overlaps another, is in lower case or lies
  across a circle's origin.
- A forward site makes one product with each reverse site that's wholly downstream and within the
  size window. On a circle, the product also has to fit in one lap. Each product is counted once,
  and has one row.
- Allowing more mismatches never loses a product.
- `--circular` keeps every product of the linear run, with the same mismatches, and adds only those
  that cross an origin.
- Beginning a circle at another base gives the same products, with other starts and ends. Their
  rows may come in another order.

These parts of the program are also only tested:
- The table of what each code stands for, and which letter is which code.
- Splitting the files into lines and templates, ignoring byte-order marks, and searching every
  template.
- That a FASTA file with no bases is refused, or one with a comment that may hold a lost header, and
  that joining two files makes no product across the join.
- Which lines of the primer file are skipped or refused, and the order of a line's fields if it has
  no commas.
- The templates' names, that `--full-names` changes nothing else in a run that succeeds, and that
  every row has eight columns, or eleven with mismatches.
- That the options you give, including `--circular`, are the ones that the proved code gets.
- That the search library accepts a set of primers that are within `--max-expansions`, and the time
  that a search takes.
- That each row is printed, the text and the order of the rows and the verdicts, a row's total of
  mismatches, the primers' names, and the exit codes.

The tests compare the whole command with a brute-force model on generated inputs, which have
primers of up to 70 letters, up to 31 of them ambiguous, up to three mismatches, and linear and
circular templates with every letter that's allowed. They also compare the built command with
regular expressions on 300,000 bases, or 40,000 with mismatches. They run it with 500 pairs on 50
million bases, and time it with 100 pairs and three mismatches on 250 million. With `--circular`,
they run it on all 3,486 cuts of a plasmid, and time it on 50 million bases. Other timed tests check
that a primer that 40,000 pairs share doesn't slow a run down, and that a primer with 31 Ns, or
1,000 pairs with six in every primer, take under 10 seconds.
