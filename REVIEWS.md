# Reviews

## 2027-01-07, after `--circular`
**No bug found.**

### What was tried
- 20,000 random runs against a brute-force model written for this review: 15 million rows, of which
  7 million cross an origin. They had ambiguous, shared and nested primers of 1 to 90 letters, 0 to 3
  mismatches, empty circles and ones shorter than a primer, and windows that end at a circle's size.
  All rows and verdicts agreed. Without `--circular` or `--mismatches`, the rows that were left kept
  their order.
- Input: the same file twice, joined files, one cut short, one replaced during a run, links, pipes,
  a 12-second stall, gzip, UTF-16, swapped arguments, and the program's own output. Also full and
  closed outputs, and the edges of the options.
- Size: 300 million bases on one line (under a second), a million short circles, long runs of A or
  N, and 20,000-letter primers. 20,000 pairs tiled round a circle of 5 million bases were all ok.
  With 10-letter primers and three mismatches on 300 million bases, `--circular` cost at most 15%
  more time and 4% more memory.

### For the owner to decide
README.md or NOTES.md names each of these gaps. They could still hurt a user, and none gives a
warning. m13 is the pair in example/primers.txt.
1. **Back-to-back primers whose sites overlap get `no-product`** (NOTES.md, question 2). With
   `--circular` on example/plasmid.fa, `x TTATCCGCTCACAAAGGGTT CAATTTCACACAGGAAACAG` is ok, and
   makes all 150 bases. Move the second primer by one base, to `ACAATTTCACACAGGAAACA`, and there's no
   product. Reading on past the origin, as the ticket says, would give one of 151 bases. Such primers
   are a usual way to mutate a plasmid. Should they make a product, or get a flag of their own?
2. **There's no second lap** (question 1). On that plasmid, `--circular --min-size 200` gives m13
   `no-product`, where the ticket's words would give products of 253 bases, 403 and so on. This seems
   the better answer, but it isn't what the ticket says.
3. **A pair is called ok when a second product is just out of sight.** m13 stayed ok beside a second
   template whose product had:
   - one base missing from a site, a site one base off the template's end, a wrong base at the 3'
     end, or a length of 5,001, even with `--mismatches 3`
   - an N or an R in a site, without `--mismatches`
   - its two sites on either side of the origin, with `[topology=circular]` in the header but without
     `--circular`
4. **A 5' tail counts as mismatches.** With the EcoRI tail `GCGGAATTC` before m13's forward primer,
   the plasmid gives `no-product`, even with `--circular --mismatches 3`. Cloning primers often have
   such a tail. Should README.md say to leave it off?
5. **A spreadsheet's row can be misread.** A pair named `#1` is skipped as a comment, and gets no
   verdict. With tabs, an empty reverse primer followed by the note `NA` is read as the primer NA,
   which made 1,347 products on the circular plasmid.
6. **Nothing limits the total of expansions.** 1,000 pairs with six Ns in each primer are within the
   default limit, and took 30 seconds and 10 GB on 5 million bases.
