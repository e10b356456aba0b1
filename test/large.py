#!/usr/bin/env python3
"""Packs a large invented library with $PROGRAM, and checks the spec's rules on the result.

The packs are read by decoder.py. The optional argument is the library's size in megabytes.
"""
import itertools
import os
import random
import re
import subprocess
import sys
import time
from pathlib import Path

sys.dont_write_bytecode = True
from decoder import Buyer

DEPTH = 3
BUNDLES = {
    "statutes only": ["statutes"],
    "tax": ["statutes", "appeals", "tax"],
    "family": ["statutes", "appeals", "family"],
    "business": ["statutes", "appeals", "tax", "company", "insolvency"],
    "shipping": ["shipping"],
    "everything": ["statutes", "appeals", "tax", "family", "company", "insolvency", "shipping"],
}
COLLECTIONS = BUNDLES["everything"]


def invent_library(size):
    """Returns each collection's documents by name. Judgments quote anything that came before."""
    rng = random.Random(1)
    words = ["".join(rng.choices("etaoinshrdlu", k=rng.randint(2, 9))) for _ in range(20_000)]
    weights = list(itertools.accumulate(1 / rank for rank in range(1, len(words) + 1)))
    library = {name: {} for name in COLLECTIONS}
    earlier, total = [], 0
    while total < size:
        is_statute = total < size // 10
        parts = [f"IN THE INVENTED REALM, IN THE REIGN OF THE GOOSE. No. {len(earlier)}\n"]
        for _ in range(40):
            if not is_statute and rng.random() < 0.35:
                source = rng.choice(earlier)
                start = rng.randrange(len(source))
                parts.append(f'"{source[start:start + rng.randint(100, 2000)]}"\n')
            else:
                chosen = rng.choices(words, cum_weights=weights, k=rng.randint(40, 160))
                parts.append(" ".join(chosen) + ".\n")

        text = "".join(parts)
        collection = "statutes" if is_statute else rng.choice(COLLECTIONS[1:])
        library[collection][f"{len(earlier):06}.txt"] = text.encode()
        earlier.append(text)
        total += len(text)

    return library


def run(*arguments):
    start = time.monotonic()
    command = [os.environ["PROGRAM"], *arguments]
    output = subprocess.run(command, check=True, stdout=subprocess.PIPE).stdout
    print(f"{arguments[0]} took {time.monotonic() - start:.2f} s")
    return output


def check_nothing_is_missed(packing_order):
    """With no boundaries and depth to spare, no passage of 32 bytes is stored if it came before.

    A slip in the suffix sort only makes packs larger, so no other check here would notice it. This
    tries the passages that begin with one pair of bytes, which is about one in a hundred.
    """
    run("pack", "--depth", "255", "library", "one-bundle", "deep")
    buyer, first_ends, offset, repeats = Buyer("deep", packing_order, 255), {}, 0, 0
    for collection in packing_order:
        text, depths, _, _ = buyer.volume(collection)
        for match in re.finditer(rb"(?=( e.{30}))", text, re.DOTALL):
            at = match.start()
            if first_ends.setdefault(bytes(match[1]), offset + at + 32) <= offset + at:
                assert depths[at] > 0, f"{collection} stores a repeated passage at {at}"
                repeats += 1
        offset += len(text)

    assert repeats > 0


def main():
    library = invent_library(int(sys.argv[1] if len(sys.argv) > 1 else 20) * 1_000_000)
    for collection, documents in library.items():
        Path("library", collection).mkdir(parents=True)
        for name, text in documents.items():
            Path("library", collection, name).write_bytes(text)
    lines = [f"{name}: {', '.join(members)}\n" for name, members in BUNDLES.items()]
    Path("bundles").write_text("".join(lines))

    report = run("pack", "--depth", str(DEPTH), "library", "bundles", "packs").decode()
    print(report)
    rows = {row[0]: row[1:] for row in map(str.split, report.replace(",", "").splitlines()) if row}
    for bought in BUNDLES.values():
        buyer = Buyer("packs", bought, DEPTH)
        for collection in bought:
            _, depths, documents, _ = buyer.volume(collection)
            assert documents == library[collection], f"{collection} doesn't decode exactly"
            assert max(depths) == int(rows[collection][4]) <= DEPTH
            assert Path(f"packs/{collection}.qpk").stat().st_size == int(rows[collection][1])

    # The cost is what the publisher would really save by only selling everything together.
    packing_order = [name for name in rows if name in COLLECTIONS]
    Path("one-bundle").write_text(f"everything: {', '.join(packing_order)}")
    run("pack", "--depth", str(DEPTH), "library", "one-bundle", "together")
    original, packed, unbounded, cost = map(int, rows["total"][:4])
    assert unbounded == sum(pack.stat().st_size for pack in Path("together").iterdir())
    assert cost == packed - unbounded > 0
    assert packed < original * 0.8
    check_nothing_is_missed(packing_order)

    run("unpack", "packs", "unpacked")
    subprocess.run(["diff", "-r", "library", "unpacked"], check=True)
    assert run("list", "packs").count(b"\n") == sum(map(len, library.values()))
    name, text = library["insolvency"].popitem()
    assert run("read", "packs", f"insolvency/{name}") == text


if __name__ == "__main__":
    main()
