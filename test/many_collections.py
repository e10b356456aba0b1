#!/usr/bin/env python3
"""Checks that $PROGRAM packs 3,000 small collections about as quickly, however they're sold.

Each list of bundles is compared with selling the same library only as a whole.
"""
import random
import sys

sys.dont_write_bytecode = True
from harness import run_with_bundles, write

DIGESTS = [f"digest{number}" for number in range(3000)]
SOURCES = ["statutes", "appeals", "forms"]


def write_library(rng):
    """The sources are large and full of stock phrases, and each digest quotes a few of those."""
    phrases = [rng.randbytes(20).hex() for _ in range(20_000)]
    for name in SOURCES + DIGESTS:
        chosen = rng.choices(phrases, k=150_000 if name in SOURCES else 5)
        write(f"library/{name}/text", "".join(rng.randbytes(4).hex() + p for p in chosen))


def seconds_to_pack(bundles):
    return run_with_bundles("pack library bundles", bundles).processor_seconds


def check(description, bundles, usual_seconds):
    seconds = seconds_to_pack(bundles)
    print(f"{description}: {seconds:.2f} s, against {usual_seconds:.2f} s")
    assert seconds < 2.5 * usual_seconds, f"packing is slow with {description}"


def main():
    rng = random.Random(1)
    write_library(rng)
    usual_seconds = seconds_to_pack([SOURCES + DIGESTS])

    alternating = [[digest] + SOURCES * (number % 2) for number, digest in enumerate(DIGESTS)]
    check("every other digest sold with the sources", alternating, usual_seconds)

    # Each source comes with a share of the digests, which are sold one or a few at a time.
    for size in [1, 2]:
        shares = {source: rng.uniform(0.2, 0.8) for source in SOURCES}
        digests = rng.sample(DIGESTS, len(DIGESTS))
        drawn = [
            digests[first:first + size] + [name for name in SOURCES if rng.random() < shares[name]]
            for first in range(0, len(digests), size)
        ]
        check(f"drawn bundles of {size}", drawn, usual_seconds)


main()
