#!/usr/bin/env python3
"""Checks that $PROGRAM packs near copies about as quickly when they can't quote one another.

A thousand towns each adopt a model code, and change one word in 400. Each case is compared with
selling them all together. The optional argument is the number of words in the code.
"""
import os
import random
import resource
import shutil
import subprocess
import sys
from pathlib import Path

TOWNS = [f"town{number}" for number in range(1000)]


def invent_word(rng):
    return "".join(rng.choices("abcdefghijklmnopqrstuvwxyz", k=rng.randint(2, 9)))


def adopt(model, rng):
    code = model[:]
    for _ in range(len(code) // 400):
        code[rng.randrange(len(code))] = invent_word(rng)
    return " ".join(code)


def write(path, text):
    Path(path).parent.mkdir(parents=True, exist_ok=True)
    Path(path).write_text(text)


def seconds_for(command, bundles):
    """Returns the processor's time, which depends little on what else the machine is doing."""
    lines = [f"bundle {number}: {', '.join(members)}\n" for number, members in enumerate(bundles)]
    Path("bundles").write_text("".join(lines))
    shutil.rmtree("packs", ignore_errors=True)
    before = resource.getrusage(resource.RUSAGE_CHILDREN).ru_utime
    arguments = [os.environ["PROGRAM"], *command.split(), "bundles", "packs"]
    subprocess.run(arguments, check=True, stdout=subprocess.DEVNULL)
    return resource.getrusage(resource.RUSAGE_CHILDREN).ru_utime - before


def check(description, command, bundles, usual_seconds):
    seconds = seconds_for(command, bundles)
    print(f"{description}: {seconds:.2f} s, against {usual_seconds:.2f} s")
    assert seconds < 3 * usual_seconds, f"packing is slow with {description}"


def main():
    [words] = map(int, sys.argv[1:] or [1200])
    rng = random.Random(1)
    model = [invent_word(rng) for _ in range(words)]
    for town in TOWNS:
        code = adopt(model, rng)
        write(f"towns/{town}/code.txt", code)
        write(f"one/codes/{town}.txt", code)

    usual_seconds = seconds_for("pack towns", [TOWNS])
    check("each town sold alone", "pack towns", [[town] for town in TOWNS], usual_seconds)
    check("one collection at depth 0", "pack one --depth 0", [], usual_seconds)


main()
