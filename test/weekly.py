#!/usr/bin/env python3
"""Updates an invented library every week with $PROGRAM, and checks what each buyer ends up with.

The files are read by decoder.py. The optional arguments are the library's megabytes and the number
of weeks.
"""
import filecmp
import os
import random
import shutil
import subprocess
import sys
from pathlib import Path

sys.dont_write_bytecode = True
from decoder import Buyer
from harness import run, write_bundles, write_library
from invented import BUNDLES, COLLECTIONS, invent_library

DEPTH = 4  # the default


def save(library, collection, name, text):
    library[collection][name] = text
    Path("library", collection, name).write_bytes(text)


def invent_words(count, rng):
    letters = b"abcdefghijklmnopqrstuvwxyz"
    return [bytes(rng.choices(letters, k=rng.randint(3, 10))) for _ in range(count)]


def revise_judgments(library, week, recent, rng):
    """Adds twenty, which often quote recent ones, and corrects, renames and withdraws one each."""
    for number in range(20):
        parts = []
        for _ in range(30):
            others = list(library[rng.choice(COLLECTIONS)].values())
            source = rng.choice(rng.choice([recent, others]))
            start = rng.randrange(len(source))
            parts += [source[start:start + rng.randint(100, 1000)], *invent_words(60, rng)]
        recent.append(b" ".join(parts))
        name = f"{rng.randrange(200):06}-{week}-{number}.txt"
        save(library, rng.choice(COLLECTIONS[1:]), name, recent[-1])

    for step in ["correct", "rename", "withdraw"]:
        collection = rng.choice(COLLECTIONS[1:])
        name = rng.choice(sorted(library[collection]))
        text = library[collection].pop(name)
        Path("library", collection, name).unlink()
        if step == "correct":
            save(library, collection, name, text[:500] + b"[sic]" + text[500:])
        elif step == "rename":
            save(library, collection, f"re {name}", text)


def main():
    megabytes, weeks = map(int, sys.argv[1:] or [5, 20])
    rng = random.Random(2)
    library = invent_library(megabytes * 1_000_000)
    act = invent_words(135_000, rng)
    library["statutes"]["act.txt"] = b" ".join(act)
    write_library(library)
    write_bundles(BUNDLES)

    # From here on, each buyer only gets what the program says to send them.
    run("pack", "library", "bundles", "issued")
    for bundle, members in BUNDLES.items():
        Path(bundle).mkdir()
        for collection in members:
            shutil.copy(f"issued/{collection}.qpk", bundle)

    recent, slowest, largest_amendment = list(library["appeals"].values())[-5:], 0, 0
    for week in range(1, weeks + 1):
        revise_judgments(library, week, recent, rng)
        [act[rng.randrange(len(act))]] = invent_words(1, rng)
        save(library, "statutes", "act.txt", b" ".join(act))

        notice, seconds, _ = run("update", "issued", "library", "bundles", "next")
        slowest = max(slowest, seconds)
        for line in notice.decode().splitlines():
            if line.startswith("Send to "):
                bundle, files = line.removeprefix("Send to ").split(": ")
                for file in files.split(", "):
                    shutil.copy(f"next/{file}", bundle)

        largest_amendment = max(largest_amendment, os.path.getsize(f"next/statutes.{week}.qps"))
        assert week > 20 or largest_amendment < 1000
        assert all(filecmp.cmp(old, f"next/{old.name}", False) for old in Path("issued").iterdir())
        shutil.rmtree("issued")
        os.rename("next", "issued")

    print(f"the slowest update took {slowest:.2f} s")
    print(f"the largest amendment of the act took {largest_amendment} bytes")
    for bundle, members in BUNDLES.items():
        buyer = Buyer(bundle, members, DEPTH)
        for collection in members:
            assert buyer.current_documents(collection) == library[collection]

    # A new subscriber gets just what a buyer from the first week has by now.
    for bundle in BUNDLES:
        line, seconds, _ = run("deliver", "issued", "bundles", bundle, "delivered")
        sizes = [path.stat().st_size for path in Path(bundle).iterdir()]
        assert line.decode() == f"{bundle}: {len(sizes):,} files, {sum(sizes):,} bytes\n"
        subprocess.run(["diff", "-r", bundle, "delivered"], check=True)
        shutil.rmtree("delivered")
        print(f"deliver took {seconds:.2f} s for {line.decode()}", end="")

    run("pack", "library", "bundles", "fresh")
    assert run("list", "everything").output == run("list", "fresh").output
    print(f"unpack took {run('unpack', 'everything', 'unpacked').seconds:.2f} s")
    subprocess.run(["diff", "-r", "library", "unpacked"], check=True)

    times = []
    for collection in COLLECTIONS:
        for name in rng.sample(sorted(library[collection]), 5) + [min(library[collection])]:
            text, seconds, _ = run("read", "everything", f"{collection}/{name}")
            assert text == library[collection][name]
            times.append(seconds)
    print(f"the slowest read took {max(times):.4f} s")


main()
