#!/usr/bin/env python3
# Runs the built program, $PROGRAM, with mismatches: against regular expressions, and on a genome.
# Run it by `stet test --thorough --scripts`. Without --thorough, $PROGRAM isn't optimized, and is
# too slow for the time limit on a genome.
import itertools
import re

from helpers import CODES, random_bases, reverse_complement, rng, run, timed_run


def mismatch_positions(primer, site):
    letters = zip(reversed(primer), reversed(site.decode().upper()))
    return [at + 1 for at, (code, base) in enumerate(letters) if base not in CODES[code]]


def position_cells(left, right):
    lists = (",".join(map(str, positions)) or "-" for positions in (left, right))
    return [str(len(left) + len(right)), *lists]


def near_site_starts(primer, strand, mismatches, exact_end):
    """Tries every choice of the letters that may mismatch, each as a regular expression."""
    patterns = (
        "".join("." if at in free else f"[{CODES[code]}]" for at, code in enumerate(primer))
        for free in itertools.combinations(range(len(primer) - exact_end), mismatches)
    )
    return [match.start() for match in re.finditer(f"(?={'|'.join(patterns)})".encode(), strand)]


def test_chance_sites_with_mismatches(mismatches, exact_end):
    bases = rng.randbytes(40_000).translate(b"ACGTacgt" * 30 + b"UuNnXxRYSWKMBDHV")
    top = bases.upper().replace(b"U", b"T")
    bottom = reverse_complement(top)
    named = {}
    for index in range(20):
        size = 6 + 2 * mismatches + rng.randrange(3)
        primer = "".join(rng.choices("ACGT" * 8 + "".join(CODES), k=size))
        named[f"p{index // 2}.{'FR'[index % 2]}"] = primer

    def sites(strand):
        return [
            (start, name, mismatch_positions(primer, strand[start : start + len(primer)]))
            for name, primer in named.items()
            for start in near_site_starts(primer, strand, mismatches, exact_end)
        ]

    ends = [(len(top) - start, name, positions) for start, name, positions in sites(bottom)]
    expected = [
        [str(start), str(end), left, right, *position_cells(left_positions, right_positions)]
        for start, left, left_positions in sites(top)
        for end, right, right_positions in ends
        if len(named[left]) + len(named[right]) <= end - start <= 1000
    ]
    assert len(expected) > 1000

    text = "".join(f"p{i} {named[f'p{i}.F']} {named[f'p{i}.R']}\n" for i in range(10))
    limits = f"--max-size 1000 --mismatches {mismatches} --exact-end {exact_end}".split()
    products, _ = run(text, bases, *limits)
    assert sorted(row[1:3] + row[6:] for row in products) == sorted(expected)


def test_a_genome_with_three_mismatches(bases, pairs, size, n_count):
    """Each pair has a product with up to three mismatches at each end. Others are by chance."""

    def primer_for(site):
        letters = list(site.decode().upper())
        places = rng.sample(range(size - 3), n_count + rng.randrange(4))
        for count, at in enumerate(places):
            letters[at] = "N" if count < n_count else rng.choice("ACGT".replace(letters[at], ""))
        return "".join(letters)

    def cells(start, end, left, right):
        top, bottom = bases[start : start + size], reverse_complement(bases[end - size : end])
        positions = mismatch_positions(named[left], top), mismatch_positions(named[right], bottom)
        assert all(len(each) <= 3 and min(each, default=4) > 3 for each in positions)
        return [left, right, *position_cells(*positions)]

    named, text, expected = {}, "", []
    for index in range(pairs):
        name, start = f"p{index}", index * (len(bases) // pairs)
        end = start + 500
        named[f"{name}.F"] = primer_for(bases[start : start + size])
        named[f"{name}.R"] = primer_for(reverse_complement(bases[end - size : end]))
        text += f"{name} {named[f'{name}.F']} {named[f'{name}.R']}\n"
        place = f"t {start} {end} 500 pair {name}".split()
        expected.append(place + cells(start, end, f"{name}.F", f"{name}.R"))

    products, _, seconds = timed_run(text, bases, "--mismatches", "3")
    assert [row for row in products if row in expected] == expected
    assert all(row[6:] == cells(int(row[1]), int(row[2]), row[6], row[7]) for row in products)
    assert seconds < 60, f"{seconds:.1f} s for {pairs} pairs of {size} letters (is it optimized?)"


for limits in (1, 3), (2, 0), (3, 2):
    test_chance_sites_with_mismatches(*limits)

genome = random_bases(250_000_000)
test_a_genome_with_three_mismatches(genome, pairs=100, size=20, n_count=0)
test_a_genome_with_three_mismatches(genome, pairs=100, size=60, n_count=6)
test_a_genome_with_three_mismatches(genome, pairs=2, size=20, n_count=6)
