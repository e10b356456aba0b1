#!/usr/bin/env python3
"""Packs a large invented library with $PROGRAM, and checks the spec's rules on the result.

The packs are read by decoder.py. The optional argument is the library's size in megabytes.
"""
import re
import subprocess
import sys
from pathlib import Path

sys.dont_write_bytecode = True
import harness
from decoder import Buyer
from invented import BUNDLES, COLLECTIONS, invent_library

DEPTH = 3


def run(*arguments):
    done = harness.run(*arguments)
    print(f"{arguments[0]} took {done.seconds:.2f} s")
    return done.output


def check_nothing_is_missed(packing_order):
    """With no boundaries and depth to spare, no passage of 32 bytes is stored if it came before.

    A slip in the suffix sort only makes packs larger, so no other check here would notice it. This
    tries the passages that begin with one pair of bytes, which is about one in a hundred.
    """
    run("pack", "--depth", "255", "library", "one-bundle", "deep")
    buyer, first_ends, offset, repeats = Buyer("deep", packing_order, 255), {}, 0, 0
    for collection in packing_order:
        text, depths, _, _ = buyer.volume(collection)
        for match in re.finditer(rb"(?=( e.{30}))", text, re.DOTALL):
            at = match.start()
            if first_ends.setdefault(bytes(match[1]), offset + at + 32) <= offset + at:
                assert depths[at] > 0, f"{collection} stores a repeated passage at {at}"
                repeats += 1
        offset += len(text)

    assert repeats > 0


def main():
    library = invent_library(int(sys.argv[1] if len(sys.argv) > 1 else 20) * 1_000_000)
    harness.write_library(library)
    harness.write_bundles(BUNDLES)

    report = run("pack", "--depth", str(DEPTH), "library", "bundles", "packs").decode()
    print(report)
    rows = {row[0]: row[1:] for row in map(str.split, report.replace(",", "").splitlines()) if row}
    for bought in BUNDLES.values():
        buyer = Buyer("packs", bought, DEPTH)
        for collection in bought:
            _, depths, documents, _ = buyer.volume(collection)
            assert documents == library[collection], f"{collection} doesn't decode exactly"
            assert max(depths) == int(rows[collection][4]) <= DEPTH
            assert Path(f"packs/{collection}.qpk").stat().st_size == int(rows[collection][1])

    # The cost is what the publisher would really save by only selling everything together.
    packing_order = [name for name in rows if name in COLLECTIONS]
    harness.write_bundles({"everything": packing_order}, "one-bundle")
    run("pack", "--depth", str(DEPTH), "library", "one-bundle", "together")
    original, packed, unbounded, cost = map(int, rows["total"][:4])
    assert unbounded == sum(pack.stat().st_size for pack in Path("together").iterdir())
    assert cost == packed - unbounded > 0
    assert packed < original * 0.8
    check_nothing_is_missed(packing_order)

    run("unpack", "packs", "unpacked")
    subprocess.run(["diff", "-r", "library", "unpacked"], check=True)
    assert run("list", "packs").count(b"\n") == sum(map(len, library.values()))
    name, text = library["insolvency"].popitem()
    assert run("read", "packs", f"insolvency/{name}") == text


main()
