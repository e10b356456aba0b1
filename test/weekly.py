#!/usr/bin/env python3
"""Updates an invented library every week with $PROGRAM, and checks what each buyer ends up with.

The files are read by a second decoder, written from the description in src/format.stet, which keeps
the depth of every byte. The optional arguments are the library's megabytes and the number of weeks.
"""
import filecmp
import os
import random
import shutil
import subprocess
import sys
import time
from pathlib import Path

sys.dont_write_bytecode = True
from large import BUNDLES, COLLECTIONS, ONE_DEEPER, Reader, invent_library

DEPTH = 4  # the default


def decode(title, folder, decoded):
    """Adds a file's text, depths and documents to `decoded`, along with those of all it needs."""
    if title in decoded:
        return decoded[title]

    collection, _, number = title.partition("/")
    data = (folder / (f"{collection}.{number}.qps" if number else f"{title}.qpk")).read_bytes()
    index, stored = Reader(data[20:]), Reader(data[20 + int.from_bytes(data[4:12], "little"):])
    assert data[:4] == (b"QPS1" if number else b"QPK2")
    assert (index.name(), index.take(1)[0]) == (title, DEPTH)

    text, depths, sizes = bytearray(), bytearray(), {}
    sources = [(text, depths)]
    for _ in range(index.number()):
        need = index.name()
        source = decode(collection + need if need[:1] in ("", "/") else need, folder, decoded)
        assert index.take(8) == source[3]
        sources.append(source[:2])
    for _ in range(index.number()):
        name = index.name()
        sizes[name] = index.number()
        index.take(4)

    total = sum(sizes.values())
    while len(text) < total:
        size, is_quoted = divmod(index.number(), 2)
        if is_quoted:
            source_text, source_depths = sources[index.number()]
            start = index.number()
            assert start + size <= len(source_text), "a reference points forward"
            text += source_text[start:start + size]
            depths += source_depths[start:start + size].translate(ONE_DEEPER)
        else:
            text += stored.take(size)
            depths += bytes(size)

    assert max(depths, default=0) <= DEPTH
    rest = Reader(text)
    documents = {name: rest.take(size) for name, size in sizes.items()}
    decoded[title] = (text, depths, documents, data[12:20])
    return decoded[title]


def current_documents(collection, folder, decoded):
    numbers = [int(path.name.split(".")[1]) for path in folder.glob(f"{collection}.*.qps")]
    documents = dict(decode(collection, folder, decoded)[2])
    for number in range(1, max(numbers, default=0) + 1):
        for name, text in decode(f"{collection}/{number}", folder, decoded)[2].items():
            if name.startswith("/"):
                del documents[name[1:]]
            else:
                documents[name] = text

    return documents


def run(*arguments):
    """Returns what the program printed, and how many seconds it took."""
    start = time.monotonic()
    done = subprocess.run([os.environ["PROGRAM"], *arguments], check=True, stdout=subprocess.PIPE)
    return done.stdout, time.monotonic() - start


def save(library, collection, name, text):
    library[collection][name] = text
    Path("library", collection, name).write_bytes(text)


def invent_words(count, rng):
    letters = b"abcdefghijklmnopqrstuvwxyz"
    return [bytes(rng.choices(letters, k=rng.randint(3, 10))) for _ in range(count)]


def revise_judgments(library, week, recent, rng):
    """Adds twenty, which often quote recent ones, and corrects, renames and withdraws one each."""
    for number in range(20):
        parts = []
        for _ in range(30):
            others = list(library[rng.choice(COLLECTIONS)].values())
            source = rng.choice(rng.choice([recent, others]))
            start = rng.randrange(len(source))
            parts += [source[start:start + rng.randint(100, 1000)], *invent_words(60, rng)]
        recent.append(b" ".join(parts))
        name = f"{rng.randrange(200):06}-{week}-{number}.txt"
        save(library, rng.choice(COLLECTIONS[1:]), name, recent[-1])

    for step in ["correct", "rename", "withdraw"]:
        collection = rng.choice(COLLECTIONS[1:])
        name = rng.choice(sorted(library[collection]))
        text = library[collection].pop(name)
        Path("library", collection, name).unlink()
        if step == "correct":
            save(library, collection, name, text[:500] + b"[sic]" + text[500:])
        elif step == "rename":
            save(library, collection, f"re {name}", text)


def main():
    megabytes, weeks = map(int, sys.argv[1:] or [5, 20])
    rng = random.Random(2)
    library = invent_library(megabytes * 1_000_000)
    act = invent_words(135_000, rng)
    library["statutes"]["act.txt"] = b" ".join(act)
    for collection, documents in library.items():
        Path("library", collection).mkdir(parents=True)
        for name, text in documents.items():
            Path("library", collection, name).write_bytes(text)
    lines = [f"{name}: {', '.join(members)}\n" for name, members in BUNDLES.items()]
    Path("bundles").write_text("".join(lines))

    # From here on, each buyer only gets what the program says to send them.
    run("pack", "library", "bundles", "issued")
    for bundle, members in BUNDLES.items():
        Path(bundle).mkdir()
        for collection in members:
            shutil.copy(f"issued/{collection}.qpk", bundle)

    recent, slowest, largest_amendment = list(library["appeals"].values())[-5:], 0, 0
    for week in range(1, weeks + 1):
        revise_judgments(library, week, recent, rng)
        [act[rng.randrange(len(act))]] = invent_words(1, rng)
        save(library, "statutes", "act.txt", b" ".join(act))

        notice, seconds = run("update", "issued", "library", "bundles", "next")
        slowest = max(slowest, seconds)
        for line in notice.decode().splitlines():
            if line.startswith("Send to "):
                bundle, files = line.removeprefix("Send to ").split(": ")
                for file in files.split(", "):
                    shutil.copy(f"next/{file}", bundle)

        largest_amendment = max(largest_amendment, os.path.getsize(f"next/statutes.{week}.qps"))
        assert week > 20 or largest_amendment < 1000
        assert all(filecmp.cmp(old, f"next/{old.name}", False) for old in Path("issued").iterdir())
        shutil.rmtree("issued")
        os.rename("next", "issued")

    print(f"the slowest update took {slowest:.2f} s")
    print(f"the largest amendment of the act took {largest_amendment} bytes")
    for bundle, members in BUNDLES.items():
        decoded = {}
        for collection in members:
            assert current_documents(collection, Path(bundle), decoded) == library[collection]

    # A new subscriber gets just what a buyer from the first week has by now.
    for bundle in BUNDLES:
        line, seconds = run("deliver", "issued", "bundles", bundle, "delivered")
        sizes = [path.stat().st_size for path in Path(bundle).iterdir()]
        assert line.decode() == f"{bundle}: {len(sizes):,} files, {sum(sizes):,} bytes\n"
        subprocess.run(["diff", "-r", bundle, "delivered"], check=True)
        shutil.rmtree("delivered")
        print(f"deliver took {seconds:.2f} s for {line.decode()}", end="")

    run("pack", "library", "bundles", "fresh")
    assert run("list", "everything")[0] == run("list", "fresh")[0]
    print(f"unpack took {run('unpack', 'everything', 'unpacked')[1]:.2f} s")
    subprocess.run(["diff", "-r", "library", "unpacked"], check=True)

    times = []
    for collection in COLLECTIONS:
        for name in rng.sample(sorted(library[collection]), 5) + [min(library[collection])]:
            text, seconds = run("read", "everything", f"{collection}/{name}")
            assert text == library[collection][name]
            times.append(seconds)
    print(f"the slowest read took {max(times):.4f} s")


main()
