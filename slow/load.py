#!/usr/bin/env python3
"""Times quotepack on a law publisher's library: 200 MB, in 12 collections and 12 bundles.

Usage: slow/load.py FOLDER PROGRAM...

The library is invented in FOLDER, unless it's already there. Each program packs it, unpacks it and
reads 1,000 documents as a buyer of three collections, and all of them have to write the same packs.
"""
import itertools
import os
import random
import subprocess
import sys
import tempfile
import time
from pathlib import Path

SIZE = 200_000_000
AREAS = "tax family company insolvency shipping crime land labour patents planning".split()
BUNDLES = {
    "statutes only": ["statutes"],
    "general": ["statutes", "appeals"],
    "tax": ["statutes", "appeals", "tax"],
    "high street": ["statutes", "appeals", "family", "crime", "land"],
    "business": ["statutes", "appeals", "tax", "company", "insolvency"],
    "employer": ["statutes", "appeals", "company", "labour"],
    "property": ["statutes", "appeals", "land", "planning"],
    "harbour": ["statutes", "shipping"],
    "inventor": ["statutes", "appeals", "company", "patents"],
    "defence": ["statutes", "appeals", "crime"],
    "private client": ["statutes", "appeals", "tax", "family", "land"],
    "everything": ["statutes", "appeals", *AREAS],
}


def invent_prose(rng):
    """Returns a function that makes a paragraph, from common words and some set phrases."""
    letters = "etaoinshrdlcumwfgypbvkjxqz"
    shares = [127, 91, 82, 75, 70, 67, 63, 61, 60, 43, 40, 28, 28, 24, 24, 22, 20, 20, 19, 15, 10, 8]
    words = "the of to and a in that is was for it by be not as on or with which this court".split()
    for _ in range(30_000):
        words.append("".join(rng.choices(letters, shares + [2, 2, 1, 1], k=rng.randint(3, 10))))
    weights = list(itertools.accumulate(1 / rank for rank in range(1, len(words) + 1)))
    for rank in range(200, len(words), 20):
        words[rank] = " ".join(rng.choices(words[:200], cum_weights=weights[:200], k=rng.randint(2, 6)))

    def sentence():
        return " ".join(rng.choices(words, cum_weights=weights, k=rng.randint(8, 35))).capitalize()

    return lambda: ". ".join(sentence() for _ in range(rng.randint(2, 8))) + ".\n"


def invent_library():
    rng = random.Random(1)
    paragraph = invent_prose(rng)
    stock = [paragraph() for _ in range(20)]
    statutes, judgments, total = [], [], 0
    while total < SIZE:
        is_statute = total < SIZE // 10
        size, text = rng.triangular(5_000, 60_000, 19_000), ""
        while len(text) < size:
            if is_statute or rng.random() > 0.25:
                text += paragraph()
            elif rng.random() < 0.1:
                text += rng.choice(stock)
            else:
                source = rng.choice(judgments if judgments and rng.random() < 0.6 else statutes)
                length = rng.randint(200, 2_000)
                start = rng.randrange(len(source) - length)
                text += f'"{source[start:start + length]}"\n'

        folder = Path("library", "statutes" if is_statute else rng.choice(["appeals"] * 3 + AREAS))
        folder.mkdir(parents=True, exist_ok=True)
        (folder / f"{len(statutes) + len(judgments):06}.txt").write_text(text)
        (statutes if is_statute else judgments).append(text)
        total += len(text)

    lines = [f"{name}: {', '.join(members)}\n" for name, members in BUNDLES.items()]
    Path("bundles").write_text("".join(lines))


def timed(program, *arguments):
    start = time.monotonic()
    child = subprocess.Popen([program, *arguments], stdout=subprocess.PIPE)
    output = child.stdout.read()
    _, status, usage = os.wait4(child.pid, 0)
    assert status == 0
    print(f"  {arguments[0]}: {time.monotonic() - start:.2f} s, {usage.ru_maxrss // 1000} MB")
    return output


def run_load(program, out):
    """Returns the report and a checksum of each pack."""
    print(program)
    report = timed(program, "pack", "library", "bundles", out / "packs")
    timed(program, "unpack", out / "packs", out / "unpacked")
    subprocess.run(["diff", "-r", "library", out / "unpacked"], check=True)

    (out / "bought").mkdir()
    names = []
    for collection in BUNDLES["tax"]:
        os.link(out / "packs" / f"{collection}.qpk", out / "bought" / f"{collection}.qpk")
        names += [f"{collection}/{name}" for name in sorted(os.listdir(f"library/{collection}"))]

    seconds = 0
    for name in random.Random(1).sample(names, 1_000):
        start = time.monotonic()
        text = subprocess.check_output([program, "read", out / "bought", name])
        seconds += time.monotonic() - start
        assert text == Path("library", name).read_bytes()
    print(f"  1,000 reads: {seconds:.2f} s")
    return report, subprocess.check_output("sha256sum *", shell=True, cwd=out / "packs")


def main():
    programs = [os.path.abspath(program) for program in sys.argv[2:]]
    os.makedirs(sys.argv[1], exist_ok=True)
    os.chdir(sys.argv[1])
    if not Path("bundles").exists():
        invent_library()

    results = set()
    for program in programs:
        os.sync()
        with tempfile.TemporaryDirectory(dir=".") as out:
            results.add(run_load(program, Path(out)))
    assert len(results) == 1, "the programs' packs or reports differ"


main()
