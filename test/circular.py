#!/usr/bin/env python3
# Runs the built program, $PROGRAM, with --circular: on every cut of a plasmid, and on a chromosome.
from helpers import random_bases, reverse_complement, run, timed_run


def test_every_cut_of_a_plasmid():
    size, length = 3486, 903
    forward, reverse = b"GTAAAACGACGGCCAGT", b"CAGGAAACAGCTATGAC"
    product = forward + random_bases(length - 34) + reverse_complement(reverse)
    plasmid = product + random_bases(size - length)
    primers = f"m13 {forward.decode()} {reverse.decode()}\n"
    for cut in range(size):
        start = -cut % size
        products, verdicts = run(primers, plasmid[cut:] + plasmid[:cut], "--circular")
        assert products == [f"t {start} {start + length} {length} pair m13 m13.F m13.R".split()]
        assert verdicts == [["m13", "1", "0", "0", "ok"]]


def test_a_chromosome_costs_little_more_time():
    """The window has room for the whole circle, and the last forward site is across the origin."""
    size, primers, planted = 50_000_000, "", []
    bases = random_bases(size)
    for index in range(100):
        name, start = f"p{index}", (index + 1) * (size // 100) - 10
        product = bytes(bases[at % size] for at in range(start, start + 500))
        primers += f"{name} {product[:20].decode()} {reverse_complement(product[-20:]).decode()}\n"
        planted.append(f"t {start} {start + 500} 500 pair {name} {name}.F {name}.R 0 - -".split())

    # The quickest of three runs is the least affected by the rest of the machine.
    options = f"--mismatches 3 --max-size {2 * size}".split()
    before = after = float("inf")
    for _ in range(3):
        linear, _, linear_seconds = timed_run(primers, bases, *options)
        circular, _, circular_seconds = timed_run(primers, bases, "--circular", *options)
        before, after = min(before, linear_seconds), min(after, circular_seconds)

    assert [row for row in circular if row in planted] == planted
    assert [row for row in circular if int(row[2]) <= size] == linear
    assert after < 1.5 * before, f"{after:.1f} s with --circular, and {before:.1f} s without"


test_every_cut_of_a_plasmid()
test_a_chromosome_costs_little_more_time()
