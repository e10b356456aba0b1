# quotepack

Compresses legal collections by storing quoted passages as references, without sending any buyer to a
collection that they didn't buy. It finds the passages with a suffix array, limits how long a chain
of references can get, writes one pack for each collection, and reports what the sales boundaries
cost in bytes. Each week's changes can then be sent as small supplements.

## Using it
Build it with `stet build -o quotepack`. A library is a folder with a subfolder of documents for each
collection. A list such as example/bundles.txt says which collections are sold together:

    country practice: statutes, appeals, farming
    harbour practice: statutes, shipping
    complete: statutes, appeals, farming, shipping

Blank lines are ignored. A bundle's name can't begin with #. Ignoring white space around it, a line
that begins with # is:
- a comment, if it has no colon, or if its opening run of # signs is followed by a space or a tab, as
  in `#note`, `# old: tax` and `## Part 2: practices`;
- otherwise an error, as in `#1 seller: tax` and `#old: tax`, since it could be meant either way.

A comment is an error too if, after its opening #, it has a CR, vertical tab, form feed, U+0085,
U+2028 or U+2029, with anything but white space later in the line. An editor may show that as two
lines.

A # later in a line is an ordinary character, as in `seller #1: tax`.

The publisher packs the library:

    $ ./quotepack pack example/library example/bundles.txt packs
    collection  original  packed  no boundaries  cost  depth  quotes
    statutes         606     682            682     0      0
    appeals          543     432            432     0      1  statutes
    farming        1,079     549            549     0      2  appeals, statutes
    shipping         734     633            299   334      1  statutes
    total          2,962   2,296          1,962   334      2

    The sales boundaries cost 334 bytes.

"No boundaries" is the size that a pack would have if everything were only sold together. Here a
shipping judgment quotes an appeal and a farming case, which a harbour practice doesn't get, so those
passages are stored again.

| Option | Default | Meaning |
|-|-|-|
| `--depth N` | 4 | Reading any byte follows at most N references, from 0 to 255 |
| `--min-length N` | 32 | Only passages of at least N bytes are quoted. Under about 8, a reference takes more room than it saves |

**Keep packs out of the library.** If one were sold as a document, its buyers could read a collection
that they didn't buy. So `pack` and `update` refuse a document whose name ends in .qpk or .qps and
whose first four bytes are QPK1, QPK2 or QPS1. Renamed, zipped or unpacked copies go unnoticed. Files
that were already issued with such a document still read. `update` can withdraw it, but only packing
again keeps it from new buyers.

`deliver` copies one bundle's files to a new folder, for a buyer:

    $ ./quotepack deliver packs example/bundles.txt 'harbour practice' harbour
    harbour practice: 2 files, 1,315 bytes

The buyer reads one document or unpacks them all:

    ./quotepack list harbour
    ./quotepack read harbour shipping/the-marigold.txt
    ./quotepack unpack harbour documents

`pack`, `update`, `deliver` and `unpack` write a new folder, which appears whole or not at all. The
exit code is 1 for a failure, and 2 for a wrong command line.

Text that isn't quoted is stored as it is, so `read` checks the indexes, and fetches only the bytes
that it needs.

## A week's routine
The publisher keeps a folder of every file issued so far, and updates it from today's whole library:

    $ cp -R example/library today
    $ echo 'The appeal is dismissed.' > today/shipping/the-heron.txt
    $ echo 'Section 9 is repealed.' >> today/statutes/ferries-act.txt
    $ ./quotepack update packs today example/bundles.txt week-1
    shipping.1.qps: 1 added, 0 changed, 0 withdrawn
    statutes.1.qps: 0 added, 1 changed, 0 withdrawn
    Send to country practice: statutes.1.qps
    Send to harbour practice: shipping.1.qps, statutes.1.qps
    Send to complete: shipping.1.qps, statutes.1.qps

week-1 has the issued files as they were, a supplement for each collection that's changed, and a pack
for each new one. Next week's update starts from it. A renamed document is withdrawn and added. The
depth limit is that of the packs, `--min-length` is as for `pack`, and `--cost` adds `pack`'s report
for the new files alone.

A buyer copies the new files into their folder. `list`, `read` and `unpack` then give what they would
after a fresh `pack`, and a judgment that quotes the old act keeps its own words:

    cp week-1/shipping.1.qps week-1/statutes.1.qps harbour
    ./quotepack read harbour statutes/ferries-act.txt

The "Send to" lines name only new files. Someone who's new to a collection needs all of its files,
which `deliver` gathers.

- **Withdrawn text stays in issued files,** and so does replaced text. Anyone who has the files can
  recover it, and a new buyer gets it too. To be rid of it, pack again and issue those packs instead.
- **A missing last supplement may go unnoticed.** Unless another file quotes it, its collection just
  reads as it did before. A gap is an error that names the missing file.
- **Older programs ignore supplements,** and give the old text with no warning. They also refuse a
  new pack that quotes a supplement. Send buyers this program with their first update.
- **A bundle must stay listed while it has subscribers.** Otherwise new files may quote collections
  that those buyers don't have, and nothing says what to send them.

`update` saves nothing if `unpack` would refuse the issued files, if their depth limits differ, if
one is a QPK1 pack, if an issued collection has left the library, or if the bundles no longer allow a
reference that an issued file makes. To drop a collection, or to sell one apart from what it quotes,
pack again.

## A new subscriber
`deliver PACKS BUNDLES NAME OUT` copies the pack and all of the supplements of each collection in the
bundle NAME, and nothing else. It needs no library, and takes QPK1 packs too.

    $ ./quotepack deliver week-1 example/bundles.txt 'harbour practice' newcomer
    harbour practice: 4 files, 1,496 bytes

NAME is matched exactly. The list follows `pack`'s rules, with the collections of PACKS in place of
the library's, and may have just the one bundle. `deliver` saves nothing if the list has a bad line
or no such bundle, or if `unpack` would refuse PACKS. It also refuses a bundle whose files quote a
collection that it doesn't have, since the subscriber couldn't read them. Add that collection to the
bundle, or pack again.

## Formats, damage and mixed editions
Packs are written in the format QPK2, and supplements in QPS1. `list`, `read` and `unpack` also take
the older QPK1. A file's first four bytes say which it is, and the top of src/format.stet describes
all three, well enough to write a decoder. A program that knows only QPK1 says of a QPK2 file that
"it isn't a pack", so send buyers this program along with new packs.

A damaged or renamed file gives an error, and so does one that quotes or follows a file from another
edition, or in another format. In QPK2 and QPS1, that rests on a 32-bit hash of each document. **The
chance of missing an accidental change to a document is about 1 in 4.3 billion (2^32),** whatever
kind of file it is and however small the change. For damage to an index, it's about 1 in 2^64.

A pack or supplement that's directly in the folder, under any other name, counts as renamed if its
proper name is absent. `list`, `unpack`, `update` and `deliver` refuse the folder, and `read` refuses
that collection's documents. The message says what the file really is, so give it that name again. A
spare copy beside the properly named file doesn't count, though only `read` allows one whose name ends
in .qpk or .qps and isn't hidden. Subfolders and files that can't be read aren't searched.

**QPK1 packs have a hole.** They know a document's text by its size and CRC-32. If a document carries
its own CRC-32, of all of it or of one block, a new edition can leave both the same, and a mix of the
two editions then gives wrong text with no error. Packing the library again closes the hole. Send
each buyer the whole of their bundle afterward.

The checks are for accidents, and not forgery. Packs aren't signed, and a small one can unpack to a
great size: 182 bytes can stand for 1 GiB.

## Size and speed
These times are for 200 MB of invented statutes and judgments, on four cores with AVX-512.
`slow/load.py FOLDER PROGRAM` makes that library and measures them.

| Command | Time | Memory |
|-|-|-|
| `pack` | 1.2 s | 450 MB |
| `unpack` | 0.25 s | 170 MB |
| `read` | under 1 ms | 3 MB |

After 52 weekly updates to all 12 collections, on a machine that packs this library in 1.9 s,
`update` took 3 s and 940 MB, and `read` took 5 ms. `test/weekly.py 200 52` times a year like that.
Changing one word of a 1 MB act took under 400 bytes, each of twenty times.

`deliver` holds all of PACKS in memory, and checks every document. After such a year it took 0.2 to
0.5 s and 180 MB, and for 2 GiB of packs it took 4.6 s and 2.1 GB.

A library can have up to 2 GiB of documents, and one of that size packed in 13 s and 4.4 GB. For
`update`, that limit counts replaced and withdrawn documents too, and it took 27 s and 7.8 GB.
Without AVX-512, packing takes about 40% longer. `unpack` holds the packs in memory if they add up
to no more than 512 MiB.

After three years of updates to 100 small collections, which make 15,700 files, `update` took about
2 s with 300 bundles. Part of that time grows with the number of files times the number of bundles.

To notice a renamed file, `read` and the other commands look at the start of every file in the
folder. With 3,000 of them, `read` takes 35 ms.

`pack` sorts all of the text's positions, a part of the suffix array at a time, and keeps only the
rows that the rest of each repeated passage follows from (src/anchors.stet). It builds the whole
array at once if `--min-length` is under 16, or if more than a fifth of the text is a few patterns
repeated over and over. That's 5 to 20 times slower, and takes 11 to 14 bytes of memory for each
byte. A `--min-length` of a few bytes can be hundreds of times slower, and take 35 bytes for each.

Hundreds of near copies of one document, such as the versions of an act, are also slow: 1,000
versions that add up to 52 MB took 5 to 9 s, or up to 14 s if the bundles or the depth kept them from
quoting one another. Part of the time grows with the number of collections times the number of
bundles, and 10,000 that are each sold alone take 4 s.

## What's proved, checked and tested
The proofs are about what the files' bytes say. src/layout.stet defines where each part of a file is,
src/meaning.stet what text a set of files holds, and src/rules.stet, src/update_rules.stet and
src/delivery_rules.stet what's asked of them. Those five share no code with the program, so a reviewer
should start there. `stet prove` says that a few claims also assume that some unproved library code
works as its authors say.

**For every command, these jobs are only tested:**
- finding and loading the library's documents and the issued files, so that none is overlooked;
- naming the files in OUT, and saving it whole or not at all, with the issued files left alone;
- which inputs are refused, and with what message, including that sound packs never are;
- what's printed, including the report's sizes and costs, and the "Send to" lines.

### Packing
**Checked on every run.** An audit reads the finished packs back. If it finds a flaw, `pack` panics
and saves nothing. That it never does find one is only tested.

**Proved of packs that pass the audit**
- The packs of any bundle alone hold just the documents of its collections, with their names and
  exactly their text. A collection that's in no bundle needs only its own pack.
- Every bundle that has a pack also has each pack that it quotes.
- No byte is read through a chain that loops, or is longer than the chosen depth, or than the depth
  that's found for the report. That the report's depth isn't too high is only tested.

**Proved of the command**
- It adds just those packs to OUT, and makes its report from them. They were audited against the
  library that it loaded, the user's list of bundles and the user's depth.
- If the list is accepted, each of its lines is blank, is a comment by the rules above, or gave a
  bundle of just the collections that it names.
- No document in the library that it loads has both the name and the first four bytes of a pack or
  a supplement. The same goes for `update`.
- No command writes a file except through src/new_folder.stet, which saves OUT.

**Proved of the choice of references,** whatever the suffix array holds
- Each reference stands for the same bytes earlier in the library, in a collection that it may quote.
  No chain is longer than the chosen depth.
- The collections that a sold collection may quote are exactly those that come in every bundle that
  has it.

Quoting nothing would meet those rules too. It's only tested that no passage is missed, and that the
longest is taken. If more than 32 copies of a passage are cut short, as by the depth limit, `pack`
skips some, and may take a shorter one.

### Updating
**Checked on every run.** The same audit reads back all of the files, issued and new, and another
check compares each collection's documents with today's. If either finds a flaw, `update` panics and
saves nothing. That they never do is only tested.

**Proved of an update that passes them,** for the library that it loaded and the user's list
- Each issued file that was loaded is added to OUT, byte for byte.
- The files of any bundle alone hold the exact text of every document in them, through no chain that
  loops or is longer than the depth limit. A collection that's in no bundle needs only its own files.
- Each of today's collections has a pack and then supplements with no gap. The documents in them that
  aren't replaced or withdrawn are just today's, by name and by every byte.
- Nothing goes to standard output before OUT has been saved.

It's only tested that the depth limit is that of the issued files, that only what has changed is
issued again, and that a supplement is small.

### Delivering
**Checked on every run.** `deliver` reads every document in PACKS before it saves anything. It's only
tested that this refuses what `unpack` would, and that the subscriber can read what they're given. It
can't tell if PACKS lacks a last supplement that no other file quotes.

**Proved of a delivery that's saved**
- The bundle is on a line of the user's list, under the name NAME, and has just the collections that
  the line names.
- Of the files that were loaded from PACKS, OUT gets all that belong to these collections, byte for
  byte, and no others. A file belongs to the collection that's named inside it.
- None of them needs a file of a collection outside the bundle.
- Nothing goes to standard output before OUT has been saved.

### Reading
**Checked on every run.** `read` and `unpack` check each index and document that they use against its
checksum, and that each file which another needs is the very one that it was made with. `list` does
the same, but reads no documents.

**Proved**
- Each document that's taken from a file's index has the name and the place that the file gives it.
- If a document is read, its text is what the files say, and matches its checksum. No byte of it came
  through a longer chain than its file's depth limit.
- A reference only leads to its own file, or to one that the file says it needs.
- Checking an index and reading a document both come to an end, even if the files are forged, form a
  loop, or change meanwhile, so long as the disk answers.
- Given the names in a collection's files, the documents that are picked are just those that no later
  file replaces or withdraws.
- No bytes can crash the decoding of a file's header and index, short of running out of memory.
- The line that `list` makes for a name is safe to print, and turns back into that same name, unless
  the name was forged.

The first two assume that the disk gives each file's real bytes. These rules are proved of the
reader's parts, and how `list`, `read` and `unpack` put them together is only tested, on generated
libraries and on 540 MB. So are these:
- **That `read` gives a document's latest version, and never a withdrawn one.** It looks for just the
  one name in each index, and no claim says that it can't miss it.
- Reading a file's format and checksums from its index, and the order of the documents.
- Noticing a gap, a renamed file, or a supplement from another run, partly on drawn names and drawn
  mixes of files.

### Only tested
- The suffix array, the prefix sort and the anchors. No rule rests on them, since a slip there can
  only make packs larger, or stop `pack` or `update`. They're compared with plain versions, on
  generated texts and on ones of up to 1.4 MB.
- The built program. test/large.py checks the spec's rules and the report on 20 MB with a second
  decoder, and that a sample of the repeated passages are all quoted. slow/largest.sh does so on
  300 MB. test/many_collections.py checks that 3,000 small collections pack about as quickly, however
  they're sold, and test/near_copies.py that 1,000 near copies do. test/many_updates.py times `update`
  on 15,700 files. test/weekly.py decodes what each buyer has after 20 updates, and checks that
  `deliver` gives a new subscriber the same files. slow/largest.sh does so after 52 on 200 MB.
- That those checks catch a mix of editions, on drawn documents that carry a CRC or an xxHash of their
  own, and that packs made by the last QPK1 program (test/qpk1) still read.
- That `pack` refuses just the documents' names that `unpack` couldn't write.

The choice of references is greedy, so the packs aren't always the smallest possible.
