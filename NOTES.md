# Notes

## Open questions about the spec
- **May a product's two sites overlap?** "Upstream" is read as wholly before: the forward site ends
  at or before the start of the reverse site. Sites that touch make a product, and sites that
  overlap don't.
- **Are all the pairs in one tube?** The spec asks for a primer set's unintended products too, so
  primers from different pairs make products, marked `cross`. These are flagged for both pairs, but
  don't count toward "no product" or "more than one", which describe a pair run by itself.
- **Is "more than one product" per template or per file?** Per file: it's read as one sample, such
  as a genome's chromosomes. A primer's products with itself count too, as they'd show on a gel.
- **What are the size window and the expansion limit?** The spec gives no numbers, so they're
  options: 1 to 5,000 bases inclusive, and 4,096 sequences for each primer.
- **Should the whole panel have an expansion limit too?** It has none, so many ambiguous primers can
  run out of memory. A total would refuse them at once, along with panels that a large machine
  holds.
- **Should an ambiguity code in a template match?** It matches nothing, with no warning. So a pair
  can be called ok though it would make a second product on a consensus sequence with an R in a
  site.
- **Should circular templates be supported?** A product across a plasmid's origin is missed.
- **Is another pair's product unintended?** If p.F and q.R are also listed as a pair r, their
  product is r's alone, and p and q aren't flagged. That suits a shared primer, but in one tube it's
  an extra band, and adding r takes `cross-priming` off p and q.
- **Should a comma or a tab always end a field?** Runs of separators count as one, and a space is a
  separator too. So `p,AACG CAGA,`, a row with a space in one primer and the other left empty, is
  read as a pair. Keeping empty cells would refuse it, and also files that are lined up with tabs.
- **Should templates with the same name be refused?** They're accepted, so the rows of
  `>E. coli K12` and `>E. coli B` both say `E.`.

## Rules that must always hold
1. Every product that I'm shown has a forward site upstream of a reverse-complement site on the same
   sequence, and fits my size window. Every such pair of sites is shown, once.
2. No binding site is missed, even if it overlaps another or is in lower case.
3. A product's length is its end minus its start.
4. Taking the reverse complement twice gives back the original sequence.
5. An ambiguous primer is searched for as every sequence that it stands for, and no other. One that's
   over the limit is refused, and never searched in part.
6. A pair with no product or more than one is flagged, and so is a product of a primer with itself.
   A pair is only called ok if its one product comes from its two primers together.

## Other rules
- Templates are linear, so no product crosses a plasmid's origin.
- An ambiguity code or an X in a template takes up a position, but matches nothing, not even a
  primer's N.
- U is read as T, in primers and templates. Inosine (I) is refused: write N for it.
- Any other character in a sequence, such as an alignment's `-`, is an error. Spaces, tabs, blank
  lines and lines that start with `;` are skipped.
- Lines end with LF or CR LF. In either file, a CR within a line is an error, even in a comment.
- A form feed or an extra CR at either end of a FASTA line is ignored, as spaces are.
- A template's name is the first word of its header. Templates may be empty or have the same name.
- Two pairs can't have the same name. A file with no pairs or no sequences is an error.
- A primer sequence that's listed more than once is one primer, named after its first listing. Each
  of its products has one row, whose `pair` column lists every pair that makes it.
- Two different primers that bind the same site make separate products.
- Products are in the order of their templates, and then of their starts.
- If the FASTA file has a mistake, the rows for earlier templates stay printed, but no verdicts are.
  That includes the template just above a bad header.
