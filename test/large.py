#!/usr/bin/env python3
# Runs the built program, $PROGRAM, on a chromosome-sized template and on a dense repeat, and
# compares it with regular expressions on a template where primers bind by chance.
# Run it by `stet test --thorough --scripts`. Without --thorough, $PROGRAM isn't optimized, and is
# too slow for the time limit on a genome.
import bisect
import itertools
import os
import random
import re
import resource
import subprocess

rng = random.Random(1)
TO_BASES = bytes(b"ACGTacgt"[byte % 8] for byte in range(256))


def random_bases(size):
    return rng.randbytes(size).translate(TO_BASES)


def reverse_complement(bases):
    return bases.upper().translate(bytes.maketrans(b"ACGT", b"TGCA"))[::-1]


def run(primers, bases, *options):
    """Returns the product rows and the rows of the pair table, each split into cells."""
    with open("primers", "w") as file:
        file.write(primers)
    lines = (bases[at : at + 60] for at in range(0, len(bases), 60))
    result = subprocess.run(
        [os.environ["PROGRAM"], "primers", "-", *options],
        input=b">t\n" + b"\n".join(lines),
        capture_output=True,
        check=True,
    )
    return [
        [line.split() for line in output.decode().splitlines()[1:]]
        for output in (result.stdout, result.stderr)
    ]


def test_many_ambiguous_pairs_on_a_chromosome():
    bases = random_bases(50_000_000)
    primers, expected = "", []
    for index in range(500):
        name, start, length = f"p{index}", index * 100_000, 100 + index * 9
        end = start + length
        forward = bases[start : start + 28].decode()
        reverse = reverse_complement(bases[end - 28 : end]).decode()
        primers += f"{name} {forward[:10]}NNN{forward[13:]} {reverse}\n"
        expected.append(f"t {start} {end} {length} pair {name} {name}.F {name}.R".split())

    products, verdicts = run(primers, bases)
    assert products == expected
    assert verdicts == [[f"p{index}", "1", "0", "0", "ok"] for index in range(500)]


def test_a_repeat_with_a_site_at_every_other_base():
    # The primer is its own reverse complement, so every site but the last 40 starts a product.
    repeats = 200_000
    primers = f"p {'AT' * 10} GGGGCCCCGG\n"
    products, verdicts = run(primers, b"AT" * repeats, "--min-size", "100", "--max-size", "100")
    assert [int(row[1]) for row in products] == list(range(0, 2 * repeats - 99, 2))
    count = str(len(products))
    assert verdicts == [["p", count, count, "0", "multiple-products,self-priming"]]


def timed_run(primers, bases, *options):
    """Returns what `run` does, and the seconds of CPU time that the program took."""
    before = resource.getrusage(resource.RUSAGE_CHILDREN).ru_utime
    products, verdicts = run(primers, bases, *options)
    return products, verdicts, resource.getrusage(resource.RUSAGE_CHILDREN).ru_utime - before


def test_a_primer_that_many_pairs_share_costs_no_more_time():
    pairs, copies = 40_000, 5
    own, reverse = [[random_bases(24) for _ in range(pairs)] for _ in range(2)]

    def seconds(forward):
        lines = (f"p{i} {forward[i].decode()} {reverse[i].decode()}\n" for i in range(pairs))
        library = b"".join(forward[i] + reverse_complement(reverse[i]) + b"N" for i in range(pairs))
        products, verdicts, taken = timed_run("".join(lines), library * copies, "--max-size", "48")
        assert len(products) == pairs * copies
        assert verdicts == [f"p{i} {copies} 0 0 multiple-products".split() for i in range(pairs)]
        return taken

    apart, shared = seconds(own), seconds([own[0]] * pairs)
    assert shared < 3 * apart, f"{shared:.1f} s with a shared primer, and {apart:.1f} s without"


def test_no_two_primers_make_a_slow_product():
    # Each of two universal primers is in 40,000 pairs. The products of two different primers, in
    # either order and whether or not they're a pair, should cost about what an unshared pair's do.
    pairs, copies = 40_000, 200_000
    one, two, forward, reverse = (random_bases(24) for _ in range(4))
    partners = [random_bases(24) for _ in range(2 * pairs)]
    listed = [(forward, reverse)] + [((one, two)[i % 2], each) for i, each in enumerate(partners)]
    primers = "".join(f"p{i} {f.decode()} {r.decode()}\n" for i, (f, r) in enumerate(listed))

    def seconds(left, right, kind):
        library = (left + reverse_complement(right) + b"N") * copies
        products, _, taken = timed_run(primers, library, "--max-size", "48")
        assert [row[4] for row in products] == [kind] * copies
        return taken

    apart = seconds(forward, reverse, "pair")
    for other, kind in (partners[0], "pair"), (forward, "cross"), (two, "cross"):
        for ends in (one, other), (other, one):
            shared = seconds(*ends, kind)
            assert shared < 3 * apart, f"{kind}: {shared:.1f} s, and {apart:.1f} s without sharing"


CODES = dict(zip("ACGTRYSWKMBDHVN", "A C G T AG CT CG AT GT AC CGT AGT ACT ACG ACGT".split()))


def site_starts(primer, strand):
    pattern = "".join(f"[{CODES[code]}]" for code in primer)
    return [match.start() for match in re.finditer(f"(?={pattern})".encode(), strand)]


def test_chance_sites_against_regular_expressions():
    letters = b"ACGTacgt" * 30 + b"UuNnXxRYSWKMBDHV"
    bases = rng.randbytes(300_000).translate(letters)
    top = bases.upper().replace(b"U", b"T")
    bottom = reverse_complement(top)
    primers = set()
    while len(primers) < 60:
        primers.add("".join(rng.choices("ACGT" * 8 + "".join(CODES), k=rng.randint(6, 9))))
    named = {f"p{index // 2}.{'FR'[index % 2]}": each for index, each in enumerate(sorted(primers))}

    ends = sorted(
        (len(top) - start, name) for name in named for start in site_starts(named[name], bottom)
    )
    expected = [
        (start, end, left, right)
        for left in named
        for start in site_starts(named[left], top)
        for end, right in ends[bisect.bisect(ends, (start,)) : bisect.bisect(ends, (start + 101,))]
        if end - start >= len(named[left]) + len(named[right])
    ]
    assert len(expected) > 1000

    text = "".join(f"p{i} {named[f'p{i}.F']} {named[f'p{i}.R']}\n" for i in range(30))
    products, _ = run(text, bases, "--max-size", "100")
    found = [(int(row[1]), int(row[2]), row[6], row[7]) for row in products]
    assert sorted(found) == sorted(expected)


def mismatch_positions(primer, site):
    letters = zip(reversed(primer), reversed(site.decode().upper()))
    return [at + 1 for at, (code, base) in enumerate(letters) if base not in CODES[code]]


def position_cells(left, right):
    lists = (",".join(map(str, positions)) or "-" for positions in (left, right))
    return [str(len(left) + len(right)), *lists]


def near_site_starts(primer, strand, mismatches, exact_end):
    """Tries every choice of the letters that may mismatch, each as a regular expression."""
    patterns = (
        "".join("." if at in free else f"[{CODES[code]}]" for at, code in enumerate(primer))
        for free in itertools.combinations(range(len(primer) - exact_end), mismatches)
    )
    return [match.start() for match in re.finditer(f"(?={'|'.join(patterns)})".encode(), strand)]


def test_chance_sites_with_mismatches(mismatches, exact_end):
    bases = rng.randbytes(40_000).translate(b"ACGTacgt" * 30 + b"UuNnXxRYSWKMBDHV")
    top = bases.upper().replace(b"U", b"T")
    bottom = reverse_complement(top)
    named = {}
    for index in range(20):
        size = 6 + 2 * mismatches + rng.randrange(3)
        primer = "".join(rng.choices("ACGT" * 8 + "".join(CODES), k=size))
        named[f"p{index // 2}.{'FR'[index % 2]}"] = primer

    def sites(strand):
        return [
            (start, name, mismatch_positions(primer, strand[start : start + len(primer)]))
            for name, primer in named.items()
            for start in near_site_starts(primer, strand, mismatches, exact_end)
        ]

    ends = [(len(top) - start, name, positions) for start, name, positions in sites(bottom)]
    expected = [
        [str(start), str(end), left, right, *position_cells(left_positions, right_positions)]
        for start, left, left_positions in sites(top)
        for end, right, right_positions in ends
        if len(named[left]) + len(named[right]) <= end - start <= 1000
    ]
    assert len(expected) > 1000

    text = "".join(f"p{i} {named[f'p{i}.F']} {named[f'p{i}.R']}\n" for i in range(10))
    limits = f"--max-size 1000 --mismatches {mismatches} --exact-end {exact_end}".split()
    products, _ = run(text, bases, *limits)
    assert sorted(row[1:3] + row[6:] for row in products) == sorted(expected)


def test_a_genome_with_three_mismatches(bases, pairs, size, n_count):
    """Each pair has a product with up to three mismatches at each end. Others are by chance."""

    def primer_for(site):
        letters = list(site.decode().upper())
        places = rng.sample(range(size - 3), n_count + rng.randrange(4))
        for count, at in enumerate(places):
            letters[at] = "N" if count < n_count else rng.choice("ACGT".replace(letters[at], ""))
        return "".join(letters)

    def cells(start, end, left, right):
        top, bottom = bases[start : start + size], reverse_complement(bases[end - size : end])
        positions = mismatch_positions(named[left], top), mismatch_positions(named[right], bottom)
        assert all(len(each) <= 3 and min(each, default=4) > 3 for each in positions)
        return [left, right, *position_cells(*positions)]

    named, text, expected = {}, "", []
    for index in range(pairs):
        name, start = f"p{index}", index * (len(bases) // pairs)
        end = start + 500
        named[f"{name}.F"] = primer_for(bases[start : start + size])
        named[f"{name}.R"] = primer_for(reverse_complement(bases[end - size : end]))
        text += f"{name} {named[f'{name}.F']} {named[f'{name}.R']}\n"
        place = f"t {start} {end} 500 pair {name}".split()
        expected.append(place + cells(start, end, f"{name}.F", f"{name}.R"))

    products, _, seconds = timed_run(text, bases, "--mismatches", "3")
    assert [row for row in products if row in expected] == expected
    assert all(row[6:] == cells(int(row[1]), int(row[2]), row[6], row[7]) for row in products)
    assert seconds < 60, f"{seconds:.1f} s for {pairs} pairs of {size} letters (is it optimized?)"


test_many_ambiguous_pairs_on_a_chromosome()
test_chance_sites_against_regular_expressions()
test_a_repeat_with_a_site_at_every_other_base()
test_a_primer_that_many_pairs_share_costs_no_more_time()
test_no_two_primers_make_a_slow_product()

for limits in (1, 3), (2, 0), (3, 2):
    test_chance_sites_with_mismatches(*limits)

genome = random_bases(250_000_000)
test_a_genome_with_three_mismatches(genome, pairs=100, size=20, n_count=0)
test_a_genome_with_three_mismatches(genome, pairs=100, size=60, n_count=6)
test_a_genome_with_three_mismatches(genome, pairs=2, size=20, n_count=6)
