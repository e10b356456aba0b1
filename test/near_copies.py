#!/usr/bin/env python3
"""Checks that $PROGRAM packs near copies about as quickly when they can't quote one another.

A thousand towns each adopt a model code, and change one word in 400. Each case is compared with
selling them all together. The optional argument is the number of words in the code.
"""
import os
import random
import sys

sys.dont_write_bytecode = True
from harness import run_with_bundles, write

TOWNS = [f"town{number}" for number in range(1000)]


def invent_word(rng):
    return "".join(rng.choices("abcdefghijklmnopqrstuvwxyz", k=rng.randint(2, 9)))


def adopt(model, rng):
    code = model[:]
    for _ in range(len(code) // 400):
        code[rng.randrange(len(code))] = invent_word(rng)
    return " ".join(code)


def seconds_for(command, bundles):
    return run_with_bundles(f"{command} bundles", bundles).processor_seconds


def is_quick(description, command, bundles, usual_seconds):
    seconds = seconds_for(command, bundles)
    print(f"{description}: {seconds:.2f} s, against {usual_seconds:.2f} s")
    return seconds < 3 * usual_seconds


def main():
    [words] = map(int, sys.argv[1:] or [1200])
    rng = random.Random(1)
    model = [invent_word(rng) for _ in range(words)]

    # A digest is all short quotations, so at a depth of 1 it can't be quoted in its turn.
    sections = [rng.randbytes(18).hex() for _ in range(words // 8)]
    digest = [part for section in sections for part in [*rng.sample(model, 3), section]]
    write("digests/statutes/act.txt", "\n".join(sections))
    for town in TOWNS:
        code = adopt(model, rng)
        write(f"towns/{town}/code.txt", code)
        write(f"one/codes/{town}.txt", code)
        write(f"digests/{town}/digest.txt", adopt(digest, rng))
        write(f"earlier/{town}/code.txt", rng.choice([code, ""]))

    alone = [[town] for town in TOWNS]
    drawn = [rng.sample(TOWNS, rng.randint(1, 5)) for _ in TOWNS]
    alternating = [[town] + TOWNS[:500] * (number % 2) for number, town in enumerate(TOWNS[500:])]
    seconds_for("pack earlier", alone)
    os.rename("out", "issued")

    usual_seconds = seconds_for("pack towns", [TOWNS])
    cases = [
        ("each town sold alone", "pack towns", alone),
        ("one collection at depth 0", "pack one --depth 0", []),
        ("drawn bundles", "pack towns", drawn),
        ("every other town sold with the first 500", "pack towns", alternating),
        ("no bundles, and longer passages", "pack towns --min-length 100", []),
        ("digests at depth 1", "pack digests --depth 1", [["statutes", *TOWNS]]),
        ("an update of half of the towns", "update issued towns", alone),
    ]
    slow = [case[0] for case in cases if not is_quick(*case, usual_seconds)]
    assert not slow, f"packing is slow with {slow}"


main()
