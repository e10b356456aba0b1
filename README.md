# quotepack

Compresses legal collections by storing quoted passages as references, without sending any buyer to a
collection that they didn't buy. It finds the passages with a suffix array, limits how long a chain
of references can get, writes one pack for each collection, and reports what the sales boundaries
cost in bytes.

## Using it
Build it with `stet build -o quotepack`. A library is a folder with a subfolder of documents for each
collection. A list such as example/bundles.txt says which collections are sold together:

    country practice: statutes, appeals, farming
    harbour practice: statutes, shipping
    complete: statutes, appeals, farming, shipping

The publisher packs the library:

    $ ./quotepack pack example/library example/bundles.txt packs
    collection  original  packed  no boundaries  cost  depth  quotes
    statutes         606     682            682     0      0
    appeals          543     432            432     0      1  statutes
    farming        1,079     549            549     0      2  appeals, statutes
    shipping         734     633            299   334      1  statutes
    total          2,962   2,296          1,962   334      2

    The sales boundaries cost 334 bytes.

"No boundaries" is the size that a pack would have if everything were only sold together. Here a
shipping judgment quotes an appeal and a farming case, which a harbour practice doesn't get, so those
passages are stored again.

| Option | Default | Meaning |
|-|-|-|
| `--depth N` | 4 | Reading any byte follows at most N references, from 0 to 255 |
| `--min-length N` | 32 | Only passages of at least N bytes are quoted. Under about 8, a reference takes more room than it saves |

A buyer gets the packs of their bundle, and reads one document or unpacks them all:

    mkdir harbour && cp packs/statutes.qpk packs/shipping.qpk harbour
    ./quotepack list harbour
    ./quotepack read harbour shipping/the-marigold.txt
    ./quotepack unpack harbour documents

`pack` and `unpack` write a new folder, which appears whole or not at all. The exit code is 1 for a
failure, and 2 for a wrong command line.

Text that isn't quoted is stored as it is, so `read` checks the indexes, and fetches only the bytes
that it needs. The format is described at the top of src/format.stet.

## Size and speed
These times are for 200 MB of invented statutes and judgments, on four cores with AVX-512.
`slow/load.py FOLDER PROGRAM` makes that library and measures them.

| Command | Time | Memory |
|-|-|-|
| `pack` | 1.2 s | 450 MB |
| `unpack` | 0.25 s | 170 MB |
| `read` | under 1 ms | 3 MB |

A library can have up to 2 GiB of documents, and one of that size packed in 13 s and 4.4 GB. Without
AVX-512, packing takes about 40% longer. `unpack` holds the packs in memory if they add up to no
more than 512 MiB.

`pack` sorts all of the text's positions, a part of the suffix array at a time, and keeps only the
rows that the rest of each repeated passage follows from (src/anchors.stet). It builds the whole
array at once if `--min-length` is under 16, or if more than a fifth of the text is a few patterns
repeated over and over. That's 5 to 20 times slower, and takes about 11 bytes of memory for each
byte. A `--min-length` of a few bytes can be hundreds of times slower, and take 35 bytes for each.

## What's proved, checked and tested
**Proved**
- The collections that a sold collection is allowed to quote are exactly those that come in every
  bundle that has it.
- No document is read through a chain that's longer than its pack's depth limit.
- Reading from packs that are in memory comes to an end, even if they're forged and their references
  form a loop. `read`, and `unpack` above 512 MiB, follow references by the same code, but they fetch
  from files as they go, which the proof doesn't cover.
- No bytes can crash the decoding of a pack's header and index, short of running out of memory.

**Checked on every run.** It's proved that `pack` saves nothing unless its audit has passed. The
audit reads the finished packs back, and checks that:
- every document decodes exactly;
- every bundle that has a pack also has each pack that it quotes;
- no chain is longer than the chosen depth.

`read` and `unpack` check each document against its CRC-32, and each quoted pack against its
fingerprint. Those catch accidents, and not forgery.

**Only tested**
- The suffix array, the choice of references, and the writing and reading of packs, against plain
  versions and generated libraries. test/large.py checks the three rules above on 20 MB with a second
  decoder, and slow/largest.sh does so on 300 MB.
- Reading the library and the list of bundles, the report's numbers, and that a crash or a failing
  disk leaves no partial output in place.

The choice of references is greedy, so the packs aren't always the smallest possible.
