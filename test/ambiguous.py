#!/usr/bin/env python3
# Times the built program, $PROGRAM, on primers that stand for very many sequences.
from helpers import random_bases, reverse_complement, rng, timed_run

ADAPTER = "TCGTCGGCAGCGTCAGATGTGTATAAGAGACAG"


def expect_products(pairs, bases, spans, *options):
    """Each pair has to make just the product at its span, soon, with no mismatches or with one."""
    primers = "".join(f"p{i} {forward} {reverse}\n" for i, (forward, reverse) in enumerate(pairs))
    expected = [
        f"t {start} {end} {end - start} pair p{i} p{i}.F p{i}.R".split()
        for i, (start, end) in enumerate(spans)
    ]
    for mismatches in "0", "1":
        rows, verdicts, seconds = timed_run(primers, bases, "--mismatches", mismatches, *options)
        assert [row[:8] for row in rows] == expected
        assert [row[-1] for row in verdicts] == ["ok"] * len(pairs)
        assert seconds < 10, f"{seconds:.1f} s for {len(pairs)} pairs, with {mismatches} mismatches"


def test_a_panel_with_six_ns_in_each_primer(count, size, draw_places):
    def primer_for(site):
        places = draw_places()
        return "".join("N" if at in places else base for at, base in enumerate(site.decode()))

    bases = random_bases(5_000_000)
    spans = [(index * 5000, index * 5000 + 200) for index in range(count)]
    products = [bases[start:end] for start, end in spans]
    pairs = [
        (primer_for(one[:size]), primer_for(reverse_complement(one)[:size])) for one in products
    ]
    expect_products(pairs, bases, spans, "--max-size", "1000")


def test_one_primer_with_a_run_of_ns(forward):
    reverse = b"CAGGAAACAGCTATGAC"
    bases = forward.replace("N", "G").encode() + b"gaattc" + reverse_complement(reverse)
    limit = str(4 ** forward.count("N"))
    pair = forward, reverse.decode()
    expect_products([pair], bases, [(0, len(bases))], "--max-expansions", limit)


test_a_panel_with_six_ns_in_each_primer(600, 60, lambda: range(6))
test_a_panel_with_six_ns_in_each_primer(1000, 26, lambda: rng.sample(range(26), 6))
test_one_primer_with_a_run_of_ns(f"{ADAPTER}{'N' * 11}GTAAAACGACGGCCAGT")
test_one_primer_with_a_run_of_ns(f"ACGT{'N' * 14}ACGA")
test_one_primer_with_a_run_of_ns(f"ACGT{'N' * 31}ACGA")
