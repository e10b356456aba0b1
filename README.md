# quotepack

quotepack compresses a law publisher's documents. Judgments quote statutes and one another at length,
so it stores each quoted passage as a reference to an earlier copy. But customers buy different
*bundles* of *collections*, so it never sends a buyer to a collection that they didn't buy. It writes
one *pack* for each collection, and reports what those sales boundaries cost in bytes. Each week's
changes can then be sent as small *supplements*.

## Packing a library
A library is a folder with a subfolder of documents for each collection. A list such as
example/bundles.txt says which collections are sold together:

    country practice: statutes, appeals, farming
    harbour practice: statutes, shipping
    complete: statutes, appeals, farming, shipping

Build the program with `stet build -o quotepack`, and pack the example into the new folder packs:

    $ ./quotepack pack example/library example/bundles.txt packs
    collection  original  packed  no boundaries  cost  depth  quotes
    statutes         606     682            682     0      0
    appeals          543     432            432     0      1  statutes
    farming        1,079     549            549     0      2  appeals, statutes
    shipping         734     633            299   334      1  statutes
    total          2,962   2,296          1,962   334      2

    The sales boundaries cost 334 bytes.

"No boundaries" is the size that a pack would have if everything were only sold together. Here a
shipping judgment quotes an appeal and a farming case, which a harbour practice doesn't get, so those
passages are stored again.

| Option | Default | Meaning |
|-|-|-|
| `--depth N` | 4 | Reading any byte follows at most N references, from 0 to 255. |
| `--min-length N` | 32 | Only passages of at least N bytes are quoted. Under about 8, a reference takes more room than it saves. |

`deliver` copies one bundle's files, and nothing else, to a new folder. The buyer can then list the
documents, read one, or unpack them all:

    $ ./quotepack deliver packs example/bundles.txt 'harbour practice' harbour
    harbour practice: 2 files, 1,315 bytes
    $ ./quotepack list harbour
    shipping/the-marigold.txt
    statutes/ferries-act.txt
    statutes/geese-act.txt
    $ ./quotepack read harbour shipping/the-marigold.txt > marigold.txt
    $ ./quotepack unpack harbour documents

A new folder appears whole or not at all. The exit code is 1 for a failure, and 2 for a wrong command
line.

## A week's routine
The publisher keeps a folder of every file issued so far, and updates it from today's whole library:

    $ cp -R example/library today
    $ echo 'The appeal is dismissed.' > today/shipping/the-heron.txt
    $ echo 'Section 9 is repealed.' >> today/statutes/ferries-act.txt
    $ ./quotepack update packs today example/bundles.txt week-1
    shipping.1.qps: 1 added, 0 changed, 0 withdrawn
    statutes.1.qps: 0 added, 1 changed, 0 withdrawn
    Send to country practice: statutes.1.qps
    Send to harbour practice: shipping.1.qps, statutes.1.qps
    Send to complete: shipping.1.qps, statutes.1.qps

week-1 has the issued files as they were, a supplement for each collection that's changed, and a pack
for each new one. Next week's update starts from it. The depth limit is that of the packs,
`--min-length` is as for `pack`, and `--cost` adds `pack`'s report for the new files alone.

A buyer copies the new files into their folder, which then gives the documents that a fresh `pack`
would. A new subscriber needs all of the files, which `deliver` gathers:

    $ cp week-1/shipping.1.qps week-1/statutes.1.qps harbour
    $ ./quotepack read harbour statutes/ferries-act.txt | tail -n 1
    Section 9 is repealed.
    $ ./quotepack deliver week-1 example/bundles.txt 'harbour practice' newcomer
    harbour practice: 4 files, 1,496 bytes

`update` refuses to drop a collection, to sell one apart from what it quotes, or to follow packs in
the old QPK1 format. For any of those, pack again. `deliver` likewise refuses a bundle whose files
quote a collection that it doesn't have.

## Warnings

### What buyers get
- **Keep packs out of the library.** If one were sold as a document, its buyers could read a
  collection that they didn't buy. So `pack` and `update` refuse a document whose name ends in .qpk or
  .qps and whose first four bytes are QPK1, QPK2 or QPS1. Renamed, zipped or unpacked copies go
  unnoticed. If one was already issued, `update` can withdraw it, but only packing again keeps it from
  new buyers.
- **Hidden files inside a collection are sold as documents,** such as an editor's swap file.
- **Withdrawn text stays in issued files,** and so does replaced text. Anyone who has the files can
  recover it, and a new buyer gets it too. To be rid of it, pack again and issue those packs instead.
- **After packing again, a buyer needs a new folder** with the whole of their bundle, since an old
  supplement may still fit.

### Updates
- **A bundle must stay listed while it has subscribers.** Otherwise new files may quote collections
  that those buyers don't have, and nothing says what to send them.
- **When a bundle gains a collection, its present buyers need a fresh `deliver`,** and not just the
  "Send to" files, which are only the new ones.
- **A missing last supplement may go unnoticed,** even by `deliver`. Unless another file quotes it,
  its collection just reads as it did before. If the publisher loses one, `update` may issue a
  different one under the same name.
- **After large amendments, a one-word change takes some KB,** and not a few hundred bytes. It took
  5 KB after four amendments of 1,000 words to a 1 MB act.
- **Older programs ignore supplements,** and give the old text with no warning. They also refuse a
  new pack that quotes a supplement, and the oldest say of any new pack that "it isn't a pack". So
  send buyers this program along with new files.

### Damage and mixed editions
Packs are written in the format QPK2 and supplements in QPS1, and the older QPK1 still reads. The top
of src/format.stet describes all three. A damaged or renamed file gives an error, and so does a gap in
a collection's files, or a file that quotes or follows one from another edition or format.

- **The chance of missing an accidental change to a document is about 1 in 4.3 billion (2^32),**
  whatever kind of file it is and however small the change. For an index, it's about 1 in 2^64.
- **QPK1 packs have a hole.** They know a document's text by its size and CRC-32. If a document
  carries its own CRC-32, of all of it or of one block, a mix of two editions can give wrong text
  with no error. Packing again closes the hole.
- **The checks are for accidents, and not forgery.** Packs aren't signed, and a small one can unpack
  to a great size: 182 bytes can stand for 1 GiB.

## Comments in the list of bundles
Blank lines are ignored, and a bundle's name can't begin with #. Ignoring white space around it, a
line that begins with # is a comment if it has no colon, or if its opening # signs are followed by a
space or a tab, as in `#note` and `# old: tax`. Any other, such as `#1 seller: tax`, is an error,
since it could be meant either way. A # later in a line is an ordinary character.

A comment is an error too if, after its opening #, it has a CR, vertical tab, form feed, U+0085,
U+2028 or U+2029, with anything but white space later in the line. An editor may show that as two
lines.

## Size and speed
`slow/load.py FOLDER PROGRAM` times the program on 200 MB of invented statutes and judgments. In one
run on four cores, `pack` took 3.3 s and 460 MB of memory, `unpack` took 0.6 s and 220 MB, and `read`
took 2 ms. Those cores had AVX-512, without which packing takes about 40% longer.

A library can have up to 2 GiB of documents, and for `update` that counts replaced and withdrawn ones
too. `update` needs about twice the memory of `pack`, and `deliver` holds all of the issued files in
memory. Some inputs are slower than others:

- Packing is 5 to 20 times slower, and takes 11 to 14 bytes of memory for each byte, if `--min-length`
  is under 16, or if over a fifth of the text is a few patterns repeated over and over. A
  `--min-length` of a few bytes can be hundreds of times slower, and take 35 bytes for each.
- Hundreds of near copies of one document, such as the versions of an act, are slow to pack.
- Part of the time to pack or update grows with the number of files times the number of bundles.
- To notice a renamed file, even `read` looks at the start of every file in the folder.

## What's proved and what's only tested
The proofs are about what the files' bytes say. A reviewer should start with layout.stet,
meaning.stet, rules.stet, update_rules.stet and delivery_rules.stet in src/, which share no code with
the program. A few claims assume that some unproved library code works as its authors say.

**These are checked on every run.** `pack` and `update` read their files back in an audit, and
`update` also compares them with today's documents. If either finds a flaw, it panics and saves
nothing. The other commands check each index and document that they use against its checksum.

**These are proved,** of the library, the list and the issued files that a command loaded:
- Files that pass those checks are what `pack` and `update` save. Any bundle's files alone give just
  today's documents of its collections, exactly, through no chain of references that loops or is over
  the depth limit. `update` saves each issued file again, byte for byte.
- Each line of an accepted list is blank, is a comment, or gave a bundle of just the collections that
  it names. No document in a loaded library has both the name and the first bytes of a pack.
- `deliver` saves all of the named bundle's files, byte for byte, and no others. None of them needs a
  file of a collection outside the bundle.
- If the reader gives a document's text, it's what the files say, and matches its checksum, so long
  as the disk gives their real bytes. Checking an index and reading a document come to an end if the
  disk answers, even for forged files. No index can crash the decoder, short of using up memory.
- No command writes a file except through src/new_folder.stet.

**These are only tested,** on drawn inputs, on a simulated disk that fails, and by the scripts in
test/ and slow/, which read large libraries back with a second decoder:
- The audit and the comparison never do find a flaw, and sound files are never refused.
- No document or issued file is overlooked in loading, and the new folder has the right names and is
  saved whole or not at all.
- `list`, `read` and `unpack` put the proved reader to the right use. Above all, **`read` gives a
  document's latest version, and never a withdrawn one.**
- Damage, gaps, renamed files and mixed editions are noticed, and QPK1 packs still read.
- `update` keeps the issued files' depth limit, and issues only what has changed. `deliver` refuses
  what `unpack` would, and its subscriber can read what they're given.
- The messages, the report and the "Send to" lines are right.
- The suffix array misses no passage, and the longest is taken. If more than 32 copies of one are cut
  short, as by the depth limit, a shorter one may be. The choice is greedy, so packs aren't always
  the smallest possible.
