#!/usr/bin/env python3
# Runs the built program, $PROGRAM, on a chromosome-sized template and on a dense repeat, and
# compares it with regular expressions on a template where primers bind by chance.
import bisect
import re

from helpers import CODES, random_bases, reverse_complement, rng, run, timed_run


def test_many_ambiguous_pairs_on_a_chromosome():
    bases = random_bases(50_000_000)
    primers, expected = "", []
    for index in range(500):
        name, start, length = f"p{index}", index * 100_000, 100 + index * 9
        end = start + length
        forward = bases[start : start + 28].decode()
        reverse = reverse_complement(bases[end - 28 : end]).decode()
        primers += f"{name} {forward[:10]}NNN{forward[13:]} {reverse}\n"
        expected.append(f"t {start} {end} {length} pair {name} {name}.F {name}.R".split())

    products, verdicts = run(primers, bases)
    assert products == expected
    assert verdicts == [[f"p{index}", "1", "0", "0", "ok"] for index in range(500)]


def test_a_repeat_with_a_site_at_every_other_base():
    # The primer is its own reverse complement, so every site but the last 40 starts a product.
    repeats = 200_000
    primers = f"p {'AT' * 10} GGGGCCCCGG\n"
    products, verdicts = run(primers, b"AT" * repeats, "--min-size", "100", "--max-size", "100")
    assert [int(row[1]) for row in products] == list(range(0, 2 * repeats - 99, 2))
    count = str(len(products))
    assert verdicts == [["p", count, count, "0", "multiple-products,self-priming"]]


def test_a_primer_that_many_pairs_share_costs_no_more_time():
    pairs, copies = 40_000, 5
    own, reverse = [[random_bases(24) for _ in range(pairs)] for _ in range(2)]

    def seconds(forward):
        lines = (f"p{i} {forward[i].decode()} {reverse[i].decode()}\n" for i in range(pairs))
        library = b"".join(forward[i] + reverse_complement(reverse[i]) + b"N" for i in range(pairs))
        products, verdicts, taken = timed_run("".join(lines), library * copies, "--max-size", "48")
        assert len(products) == pairs * copies
        assert verdicts == [f"p{i} {copies} 0 0 multiple-products".split() for i in range(pairs)]
        return taken

    apart, shared = seconds(own), seconds([own[0]] * pairs)
    assert shared < 3 * apart, f"{shared:.1f} s with a shared primer, and {apart:.1f} s without"


def test_no_two_primers_make_a_slow_product():
    # Each of two universal primers is in 40,000 pairs. The products of two different primers, in
    # either order and whether or not they're a pair, should cost about what an unshared pair's do.
    pairs, copies = 40_000, 200_000
    one, two, forward, reverse = (random_bases(24) for _ in range(4))
    partners = [random_bases(24) for _ in range(2 * pairs)]
    listed = [(forward, reverse)] + [((one, two)[i % 2], each) for i, each in enumerate(partners)]
    primers = "".join(f"p{i} {f.decode()} {r.decode()}\n" for i, (f, r) in enumerate(listed))

    def seconds(left, right, kind):
        library = (left + reverse_complement(right) + b"N") * copies
        products, _, taken = timed_run(primers, library, "--max-size", "48")
        assert [row[4] for row in products] == [kind] * copies
        return taken

    apart = seconds(forward, reverse, "pair")
    for other, kind in (partners[0], "pair"), (forward, "cross"), (two, "cross"):
        for ends in (one, other), (other, one):
            shared = seconds(*ends, kind)
            assert shared < 3 * apart, f"{kind}: {shared:.1f} s, and {apart:.1f} s without sharing"


def site_starts(primer, strand):
    pattern = "".join(f"[{CODES[code]}]" for code in primer)
    return [match.start() for match in re.finditer(f"(?={pattern})".encode(), strand)]


def test_chance_sites_against_regular_expressions():
    letters = b"ACGTacgt" * 30 + b"UuNnXxRYSWKMBDHV"
    bases = rng.randbytes(300_000).translate(letters)
    top = bases.upper().replace(b"U", b"T")
    bottom = reverse_complement(top)
    primers = set()
    while len(primers) < 60:
        primers.add("".join(rng.choices("ACGT" * 8 + "".join(CODES), k=rng.randint(6, 9))))
    named = {f"p{index // 2}.{'FR'[index % 2]}": each for index, each in enumerate(sorted(primers))}

    ends = sorted(
        (len(top) - start, name) for name in named for start in site_starts(named[name], bottom)
    )
    expected = [
        (start, end, left, right)
        for left in named
        for start in site_starts(named[left], top)
        for end, right in ends[bisect.bisect(ends, (start,)) : bisect.bisect(ends, (start + 101,))]
        if end - start >= len(named[left]) + len(named[right])
    ]
    assert len(expected) > 1000

    text = "".join(f"p{i} {named[f'p{i}.F']} {named[f'p{i}.R']}\n" for i in range(30))
    products, _ = run(text, bases, "--max-size", "100")
    found = [(int(row[1]), int(row[2]), row[6], row[7]) for row in products]
    assert sorted(found) == sorted(expected)


test_many_ambiguous_pairs_on_a_chromosome()
test_chance_sites_against_regular_expressions()
test_a_repeat_with_a_site_at_every_other_base()
test_a_primer_that_many_pairs_share_costs_no_more_time()
test_no_two_primers_make_a_slow_product()
