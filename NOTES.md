# Notes

## Open questions about the spec
None.

## Rules that must always hold
1. Every product that I'm shown has a forward site upstream of a reverse-complement site on the same
   sequence, and fits my size window. Every such pair of sites is shown, once.
2. Every site within my two limits, `--mismatches` and `--exact-end`, is found once, and no other,
   on either strand, even if it overlaps another or is in lower case. Its listed positions are
   exactly those that mismatch.
3. A product's length is its end minus its start.
4. Taking the reverse complement twice gives back the original sequence.
5. An ambiguous primer matches as every sequence that it stands for, and no other. One that's over
   the limit is refused, and the run gives no rows. Mismatches don't count toward that limit.
6. A pair with no product or more than one is flagged, and so is a product of a primer with itself.
   A pair is only called ok if its one product is exact and comes from its two primers together.
7. `--full-names` changes only the template column of a run that succeeds, and every row has eight
   columns, or eleven if `--mismatches` is above 0.
8. A pair's name and primers are each one whole field of its line: never a part of one, and never
   from past an empty cell between commas.
9. A byte-order mark at the start of a line never changes the answer.
10. Allowing more mismatches never loses a product or changes its values. The rows with 0 mismatches
    are exactly the products of a run without the option.
11. `--circular` never loses or changes a row of the linear run.
12. Where a circle was cut doesn't matter: beginning it at another base changes only starts, ends
    and the order of the rows.
13. A panel isn't refused for being ambiguous unless one of its primers is over `--max-expansions`.
14. Joining two FASTA files never makes a product across the join.

## Other rules
- A product's two sites may touch, but not overlap. On a circle, the reverse site also ends by the
  time that the forward site comes round again. So no product is longer than its circle, even if
  `--max-size` has room for another lap and `--min-size` hides the shorter product.
- Products are counted for the whole file, and not for each template.
- A primer sequence that's listed more than once is one primer, named after its first listing. Each
  of its products has one row, whose `pair` column lists every pair that makes it.
- Two different primers that bind the same site make separate products.
- Products are in the order of their templates, and then of their starts. Mismatches play no part in
  the order, so allowing more of them only adds rows between the others.
- With `--exact-end 0`, a primer with no more letters than `--mismatches` binds at every place, even
  in a run of Ns.
- `--exact-end` is checked even with `--mismatches 0`, where it changes nothing. A number above
  2^63 - 1 is a wrong option.
- Two pairs can't have the same name. A file with no pairs or no sequences is an error.
- A name has to be UTF-8 text with no control characters. With `--full-names` that goes for the
  whole header, so a form feed is refused there unless it's at an end of the line.
- Lines end with LF or CR LF. In either file, a CR within a line is an error, even in a comment.
- A form feed or an extra CR at either end of a FASTA line is ignored, as spaces are.
- Several byte-order marks in a row at the start of a line are all ignored. One that's anywhere
  else, even after a space, is read as any other character is.
- The message for a header that may be lost in a comment gives the comment's line, or the first
  one's if there are several. If the next line of sequence has a wrong character, that's reported
  instead.
- If the FASTA file has a mistake, the rows for earlier templates stay printed, but no verdicts are.
  That includes the template just above a bad header.
- Very ambiguous primers get their answer in under 10 seconds and 1 GB, with no mismatches or with
  one. That goes for one primer with 14 Ns, and for 1,000 pairs with six in each primer on 5 million
  bases.
- README.md has to give near its top each thing that can hide a product: the limits on mismatches, a
  5' tail and what to do about it, a gap, a linear template's ends and origin, a circle's one lap,
  and an ambiguity code or an X in a template. It also has to say that counting letters doesn't
  predict melting or yield, and give the rules for empty templates and for a comment with a `>`.
