# What the Python scripts here share.
import os
import random
import resource
import subprocess

rng = random.Random(1)
TO_BASES = bytes(b"ACGTacgt"[byte % 8] for byte in range(256))
CODES = dict(zip("ACGTRYSWKMBDHVN", "A C G T AG CT CG AT GT AC CGT AGT ACT ACG ACGT".split()))


def random_bases(size):
    return rng.randbytes(size).translate(TO_BASES)


def reverse_complement(bases):
    return bases.upper().translate(bytes.maketrans(b"ACGT", b"TGCA"))[::-1]


def run(primers, bases, *options):
    """Returns the product rows and the rows of the pair table, each split into cells."""
    with open("primers", "w") as file:
        file.write(primers)
    lines = (bases[at : at + 60] for at in range(0, len(bases), 60))
    result = subprocess.run(
        [os.environ["PROGRAM"], "primers", "-", *options],
        input=b">t\n" + b"\n".join(lines),
        capture_output=True,
        check=True,
    )
    return [
        [line.split() for line in output.decode().splitlines()[1:]]
        for output in (result.stdout, result.stderr)
    ]


def timed_run(primers, bases, *options):
    """Returns what `run` does, and the seconds of CPU time that the program took."""
    before = resource.getrusage(resource.RUSAGE_CHILDREN).ru_utime
    products, verdicts = run(primers, bases, *options)
    return products, verdicts, resource.getrusage(resource.RUSAGE_CHILDREN).ru_utime - before
