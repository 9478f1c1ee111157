# Reviews

## 2027-01-07, after `--circular`
**No bug found.**

### What was tried
- 20,000 random runs against a brute-force model written for this review: 15 million rows, of which
  7 million cross an origin. They had ambiguous, shared and nested primers of 1 to 90 letters, 0 to 3
  mismatches, empty circles and ones shorter than a primer, and windows that end at a circle's size.
  All rows and verdicts agreed. Without `--circular` or `--mismatches`, the rows that were left kept
  their order.
- Input: the same file twice, joined files, one cut short, one replaced during a run, links, pipes,
  a 12-second stall, gzip, UTF-16, swapped arguments, and the program's own output. Also full and
  closed outputs, and the edges of the options.
- Size: 300 million bases on one line (under a second), a million short circles, long runs of A or
  N, and 20,000-letter primers. 20,000 pairs tiled round a circle of 5 million bases were all ok.
  With 10-letter primers and three mismatches on 300 million bases, `--circular` cost at most 15%
  more time and 4% more memory.

### For the owner to decide
README.md or NOTES.md names each of these gaps. They could still hurt a user, and none gives a
warning. m13 is the pair in example/primers.txt.
1. **Back-to-back primers whose sites overlap get `no-product`** (NOTES.md, question 2). With
   `--circular` on example/plasmid.fa, `x TTATCCGCTCACAAAGGGTT CAATTTCACACAGGAAACAG` is ok, and
   makes all 150 bases. Move the second primer by one base, to `ACAATTTCACACAGGAAACA`, and there's no
   product. Reading on past the origin, as the ticket says, would give one of 151 bases. Such primers
   are a usual way to mutate a plasmid. Should they make a product, or get a flag of their own?
2. **There's no second lap** (question 1). On that plasmid, `--circular --min-size 200` gives m13
   `no-product`, where the ticket's words would give products of 253 bases, 403 and so on. This seems
   the better answer, but it isn't what the ticket says.
3. **A pair is called ok when a second product is just out of sight.** m13 stayed ok beside a second
   template whose product had:
   - one base missing from a site, a site one base off the template's end, a wrong base at the 3'
     end, or a length of 5,001, even with `--mismatches 3`
   - an N or an R in a site, without `--mismatches`
   - its two sites on either side of the origin, with `[topology=circular]` in the header but without
     `--circular`
4. **A 5' tail counts as mismatches.** With the EcoRI tail `GCGGAATTC` before m13's forward primer,
   the plasmid gives `no-product`, even with `--circular --mismatches 3`. Cloning primers often have
   such a tail. Should README.md say to leave it off?
5. **A spreadsheet's row can be misread.** A pair named `#1` is skipped as a comment, and gets no
   verdict. With tabs, an empty reverse primer followed by the note `NA` is read as the primer NA,
   which made 1,347 products on the circular plasmid.
6. **Nothing limits the total of expansions.** 1,000 pairs with six Ns in each primer are within the
   default limit, and took 30 seconds and 10 GB on 5 million bases.

## 2027-01-07, a second look after `--circular`
**One minor bug found.** It's a refusal with a message. No run gave a wrong row or verdict.

### Bug: primers that are within `--max-expansions` can be refused
**Input 1,** with the default options. It's 600 pairs of 60 letters, with six Ns in each primer:

    python3 -c "
    import random
    random.seed(1)
    for i in range(600):
        print(f'p{i}', *('N' * 6 + ''.join(random.choices('ACGT', k=54)) for _ in 'FR'))" > many.txt
    tmp/main many.txt example/plasmid.fa

**Input 2,** with the limit raised to just what the primer needs. It's one pair, whose forward
primer has a sequencing adapter and a tag of 11 Ns:

    A=TCGTCGGCAGCGTCAGATGTGTATAAGAGACAG
    echo "u ${A}NNNNNNNNNNNGTAAAACGACGGCCAGT CAGGAAACAGCTATGAC" > tag.txt
    printf ">t\n${A}ACGTACGTACGGTAAAACGACGGCCAGTgaattcGTCATAGCTGTTTCCTG\n" > tag.fa
    tmp/main --max-expansions 4194304 tag.txt tag.fa

**The right answer** is `no-product` for every pair of input 1. For input 2 it's one product, from 0
to 84, and `ok`. No primer is over the limit. NOTES.md says that the limit "is for each primer, with
no total". README.md says that "nothing limits the total", and that a valid primer "is refused
exactly when it's over `--max-expansions`". Neither gives any other limit.

**What the program did:** on each input it worked for about 35 seconds, took 4.5 GB, and exited with
1, the code for a mistake in an input file. It printed no rows and no verdicts, but only:

    amplicons: the primers stand for too many sequences to search for at once

With 12 Ns and `--max-expansions 16777216`, that took 102 seconds. Both inputs get the right answer
with `--mismatches 1`, input 1 in 0.02 seconds. 450 pairs like input 1's were accepted, and took 40
seconds and 14 GB. That's 1.9 KB for each sequence on each strand, where README.md says "up to about
1.5 KB".

### What else was tried
- Misses in the search, which is only tested: a million planted products, packed closely, on both
  strands and in mixed case, with 1 to 70,000 pairs and up to three mismatches. Some panels had a
  shared adapter, 5 million expansions, or primers of 300,000 letters. None was missed.
- One template of 4.4 billion bases, wrapped and on one line, with products across base 2^31, base
  2^32 and the origin. All were right, in about 10 seconds or less.
- 1,500 repetitive templates against their own reverse complements, half of them as circles, with
  lines of any width. All 3.6 million rows were mirrored, and the verdicts were the same.
- A million short reads, a gap of 50 million Ns, and a million pairs (35 seconds and 5 GB).
- Names with wide, invisible or quoted characters. Quoted and semicolon CSV, heading rows, FASTQ,
  protein, NULs, stray CRs, odd file names, and other spellings of the options.
- Input that comes a byte at a time, non-blocking pipes, a terminal, both outputs in one file or slow
  pipe, stopping and resuming, and signals.

### For the owner to decide
These add to the six above. README.md or NOTES.md names each, and none gives a warning.
1. **Two pairs that share a primer are both ok, though that primer makes two bands in their tube.**
   On example/templates.fa, list m13 and `in GTAAAACGACGGCCAGT GTCGACTCTAGAGGATC`. Both are ok, with
   products of 103 and 56 bases from the same site. That suits two separate reactions, but may not
   suit a multiplex. Should a shared primer get a flag?
2. **A sequence on its header's line isn't searched.** Two columns pasted from a spreadsheet, as in
   `>a`, a tab and `GTAAAACGACGGCCAGTgaattcGTCATAGCTGTTTCCTG`, are an empty template, and m13 gets
   `no-product` with exit code 0. Should a file with no bases at all be an error?
3. **Joining files can merge two templates.** If the first ends in a `;` comment with no line break,
   the next header is lost in the comment. Two templates of 44 bases then gave a false product of 84
   bases across the join, and all three rows had the first one's name.
4. **A large panel is slow with three mismatches.** 10,000 pairs of 20 letters on 5 million bases
   took 0.3 seconds with one mismatch, 4 with two and 40 with three. At that rate a human genome
   would take about seven hours. README.md only gives times for 100 pairs.
