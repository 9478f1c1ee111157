# amplicons

Predicts the PCR products that a set of primer pairs makes on the sequences in a FASTA file,
including the unintended ones. Matches are exact, apart from letter case and the primers' ambiguity
codes: there's no model of mismatches or melting temperature.

    stet release -o out/amplicons
    out/amplicons example/primers.txt example/templates.fa

The primer file has a line of `NAME FORWARD REVERSE` for each pair, with both primers written 5' to
3'. Spaces, tabs or commas separate the fields, and a line that starts with `#` is a comment. Give
`-` for the FASTA file to read standard input.

| Option | Default | Meaning |
|-|-|-|
| `--min-size N` | 1 | The shortest product to report |
| `--max-size N` | 5000 | The longest product to report |
| `--max-expansions N` | 4096 | How many sequences one ambiguous primer may stand for. More is an error |

## The output
The products go to standard output, separated by tabs:

    template  start  end  length  kind  pair  left   right
    clone1    7      110  103     pair  m13   m13.F  m13.R
    clone2    2      63   61      pair  t7    t7.F   t7.R
    clone2    2      88   86      self  t7    t7.F   t7.F

As in a BED file, `start` counts from 0 and `end` is just past the last base. `left` and `right` are
the primers at the two ends. The `kind` is `pair` for a pair's two primers, `self` for one primer at
both ends, and `cross` for primers from different pairs.

A verdict on each pair then goes to standard error:

    pair  products  self  cross  flags
    m13          1     0      0  ok
    t7           2     1      0  multiple-products,self-priming
    16s          0     0      0  no-product

`products` counts what the pair would make by itself, including its `self` products. `cross` counts
what its primers make with other pairs' primers in the same tube, which is flagged `cross-priming`.

The exit code is 0 whatever the flags, 1 for a mistake in an input file, 2 for a wrong option or a
file that can't be read, and 3 if output was lost.

## What's proved, and what's tested
Proved, for every input:
- Taking the reverse complement of a sequence of codes twice gives back the original.
- A primer expands to every sequence that its codes stand for, and no other, and the count that's
  compared with the limit is exact. The table of what each code stands for is only tested.
- A forward site makes one product with each reverse site that's wholly downstream and within the
  size window, and no other. Finding the sites is only tested.
- A product's length is its end minus its start.
- A product is classed as `self` exactly when it has the same primer at both ends.
- A pair's flags follow from its counts, and it has none only if its one product comes from its two
  primers. The counting is only tested.

Also only tested: reading the files, refusing a primer that's over the limit, keeping each
sequence's sites apart, and printing. The tests compare the whole command with a brute-force model
on generated inputs, and run it with 500 pairs on 50 million bases.

One sequence is in memory at a time. 10,000 pairs on a billion random bases, in four sequences,
took 4 seconds and 270 MB. Ambiguous primers cost about 1.5 KB for each sequence that they stand
for, on each strand.
