#!/usr/bin/env python3
"""Checks that $PROGRAM still updates quickly after three years, compared with a delivery.

Making 15,700 files by 156 updates would take minutes, so they're written here, from the description
in src/format.stet.
"""
import os
import random
import struct
import sys
from collections import namedtuple
from pathlib import Path

sys.dont_write_bytecode = True
from harness import run_with_bundles

COLLECTIONS = [f"collection-{number:02}" for number in range(100)]
STATUTES = COLLECTIONS[0]
WEEKS = 156
DEPTH = 4

Issued = namedtuple("Issued", "fingerprint opening")

P1, P2, P3 = 0x9E3779B185EBCA87, 0xC2B2AE3D27D4EB4F, 0x165667B19E3779F9
P4, P5, MASK = 0x85EBCA77C2B2AE63, 0x27D4EB2F165667C5, 2**64 - 1


def xxh64(data, seed):
    """This leaves out the case of fewer than 32 bytes."""
    rotate = lambda x, bits: (x << bits | (x & MASK) >> 64 - bits) & MASK
    mix = lambda lane, word: rotate(lane + word * P2, 31) * P1 & MASK
    stripes, words, halves = (len(data) // size * size for size in (32, 8, 4))
    lanes = [seed + P1 + P2, seed + P2, seed, seed - P1]
    for stripe in struct.iter_unpack("<4Q", data[:stripes]):
        lanes = list(map(mix, lanes, stripe))

    state = sum(map(rotate, lanes, (1, 7, 12, 18)))
    for lane in lanes:
        state = (state ^ mix(0, lane)) * P1 + P4
    state += len(data)
    for [word] in struct.iter_unpack("<Q", data[stripes:words]):
        state = rotate(state ^ mix(0, word), 27) * P1 + P4
    for [half] in struct.iter_unpack("<I", data[words:halves]):
        state = rotate(state ^ half * P1, 23) * P2 + P3
    for byte in data[halves:]:
        state = rotate(state ^ byte * P5, 11) * P1
    for shift, factor in [(33, P2), (29, P3), (32, 1)]:
        state = (state ^ (state & MASK) >> shift) * factor
    return struct.pack("<Q", state & MASK)


def number(value):
    return bytes([value]) if value < 128 else bytes([value & 127 | 128]) + number(value >> 7)


def name(text):
    return number(len(text)) + text.encode()


def add_document(collection, week, issued, rng):
    """Returns its text, its own words, and the earlier files whose openings it goes on to quote."""
    letters = b"abcdefghijklmnopqrstuvwxyz"
    words = b" ".join(bytes(rng.choices(letters, k=rng.randint(2, 9))) for _ in range(30))
    owners = rng.choices([STATUTES, collection], k=rng.randrange(3) if week else 0)
    quoted = [(owner, rng.randrange(week)) for owner in owners]
    text = words + b"".join(issued[file].opening for file in quoted)
    Path("library", collection, f"week{week:03}.txt").write_bytes(text)
    return text, words, quoted


def issue(collection, week, issued, rng):
    """Writes a file with one new document, and notes it in `issued`."""
    text, words, quoted = add_document(collection, week, issued, rng)
    needs = list(dict.fromkeys([(collection, week - 1), *quoted])) if week else []
    title = lambda owner, count: f"{owner}/{count}" if count else owner

    index = name(title(collection, week)) + bytes([DEPTH]) + number(len(needs))
    for owner, count in needs:
        index += name(title("" if owner == collection else owner, count))
        index += issued[owner, count].fingerprint
    index += number(1) + name(f"week{week:03}.txt") + number(len(text)) + xxh64(text, 0)[:4]
    index += number(2 * len(words))
    for file in quoted:
        index += number(2 * len(issued[file].opening) + 1)
        index += number(needs.index(file) + 1) + number(0)

    fingerprint = xxh64(index, 3 if week else 2)
    issued[collection, week] = Issued(fingerprint, words[:40])
    header = (b"QPS1" if week else b"QPK2") + struct.pack("<Q", len(index)) + fingerprint
    file_name = f"{collection}.{week}.qps" if week else f"{collection}.qpk"
    Path("issued", file_name).write_bytes(header + index + words)


def check(description, bundles, new_files, usual_seconds):
    output, _, seconds = run_with_bundles("update issued library bundles", bundles)
    assert output.count(b": 1 added, 0 changed, 0 withdrawn\n") == new_files
    assert new_files or output == b"Nothing has changed.\n"
    print(f"{description}, {new_files} new files: {seconds:.2f} s, against {usual_seconds:.2f} s")
    assert seconds < 20 * usual_seconds, f"updating is slow with {description}"


def main():
    rng, issued = random.Random(1), {}
    for folder in ["issued"] + [f"library/{collection}" for collection in COLLECTIONS]:
        os.makedirs(folder)
    for week in range(WEEKS + 1):
        for collection in COLLECTIONS:
            issue(collection, week, issued, rng)

    usual_seconds = run_with_bundles("deliver issued bundles b0", [COLLECTIONS]).processor_seconds
    cases = [
        ("one bundle", [COLLECTIONS]),
        ("300 bundles", [COLLECTIONS[:10] + rng.sample(COLLECTIONS[10:], 30) for _ in range(300)]),
        ("nested bundles", [COLLECTIONS[:size] for size in range(1, 101)]),
        ("large bundles", [[STATUTES, *rng.sample(COLLECTIONS, 98)] for _ in range(100)]),
        ("small bundles", [[STATUTES, collection] for collection in COLLECTIONS]),
    ]
    for case in cases[:2]:
        check(*case, 0, usual_seconds)

    for collection in COLLECTIONS:
        add_document(collection, WEEKS + 1, issued, rng)
    for case in cases:
        check(*case, len(COLLECTIONS), usual_seconds)


main()
