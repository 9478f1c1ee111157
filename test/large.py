#!/usr/bin/env python3
# Runs the built program, $PROGRAM, on a chromosome-sized template and on a dense repeat.
import os
import random
import subprocess

rng = random.Random(1)
TO_BASES = bytes(b"ACGTacgt"[byte % 8] for byte in range(256))


def random_bases(size):
    return rng.randbytes(size).translate(TO_BASES)


def reverse_complement(bases):
    return bases.upper().translate(bytes.maketrans(b"ACGT", b"TGCA"))[::-1]


def run(primers, bases, *options):
    """Returns the product rows and the rows of the pair table, each split into cells."""
    with open("primers", "w") as file:
        file.write(primers)
    lines = (bases[at : at + 60] for at in range(0, len(bases), 60))
    result = subprocess.run(
        [os.environ["PROGRAM"], "primers", "-", *options],
        input=b">t\n" + b"\n".join(lines),
        capture_output=True,
        check=True,
    )
    return [
        [line.split() for line in output.decode().splitlines()[1:]]
        for output in (result.stdout, result.stderr)
    ]


def test_many_ambiguous_pairs_on_a_chromosome():
    bases = random_bases(50_000_000)
    primers, expected = "", []
    for index in range(500):
        name, start, length = f"p{index}", index * 100_000, 100 + index * 9
        end = start + length
        forward = bases[start : start + 28].decode()
        reverse = reverse_complement(bases[end - 28 : end]).decode()
        primers += f"{name} {forward[:10]}NNN{forward[13:]} {reverse}\n"
        expected.append(f"t {start} {end} {length} pair {name} {name}.F {name}.R".split())

    products, verdicts = run(primers, bases)
    assert products == expected
    assert verdicts == [[f"p{index}", "1", "0", "0", "ok"] for index in range(500)]


def test_a_repeat_with_a_site_at_every_other_base():
    # The primer is its own reverse complement, so every site but the last 40 starts a product.
    repeats = 200_000
    primers = f"p {'AT' * 10} GGGGCCCCGG\n"
    products, verdicts = run(primers, b"AT" * repeats, "--min-size", "100", "--max-size", "100")
    assert [int(row[1]) for row in products] == list(range(0, 2 * repeats - 99, 2))
    count = str(len(products))
    assert verdicts == [["p", count, count, "0", "multiple-products,self-priming"]]


test_many_ambiguous_pairs_on_a_chromosome()
test_a_repeat_with_a_site_at_every_other_base()
