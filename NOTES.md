# Notes

## Open questions about the spec
None.

## Rules that must always hold
1. Every document decodes exactly from any offered bundle that includes it. After any number of
   updates, a bundle's own files give just today's documents of its collections.
2. A reference, in a pack or a supplement, crosses to another collection only if every bundle that has
   the quoting collection also has the source. A collection that's in no bundle is packed and updated
   as if it were sold alone: it quotes only itself, and no other collection quotes it.
3. A chain of references never loops, and is never longer than the chosen depth. Its length is
   counted for each byte, through all of the files, as the references that a reader follows to reach
   stored text. So quoting the fresh part of a judgment has depth 1, whatever else that one quotes.
4. A file that's damaged, missing, from another edition or format, or renamed to any name gives an
   error, and never wrong or older text, whatever kind of file a document is. The exceptions are in
   README.md: a collection that lacks its last supplements may read as it did before them, a checksum
   may miss a change by chance, and QPK1 packs have a hole.
5. The sizes in a report are the real sizes of the files.
6. No command overwrites or alters a file, or leaves half of its output in place. Each issued file
   that `update` or `deliver` copies is the same byte for byte.
7. Packs that were already sold, as QPK1, still give their documents exactly.
8. If `pack` or `update` succeeds, every line of the list was blank, a comment by README.md's rule, or
   a bundle whose buyers can read all of it.
9. A subscriber is given every file of the collections that they bought, and no file of any other.

## Other rules that a user would notice

### The list of bundles
- A repeated bundle name, an empty bundle or an unknown collection makes a line bad. The command then
  exits with 1, prints no report, saves nothing, and names the first bad line by its number. But a
  list that isn't UTF-8 is refused as a whole, with no number.
- Names are compared exactly, and a collection's can't contain a comma.
- A line ends with LF or CR LF. In a blank line, before an opening #, or after an unusual line break
  in a comment, any Unicode white space is ignored, such as a no-break or zero-width space. Around a
  name, only ASCII spaces, tabs, form feeds and CRs are.

### The library and OUT
- At the top of a library, hidden names are ignored, and anything else that isn't a folder is left
  out with a warning. A library with no collections is refused.
- Inside a collection, every file at any depth is a document, and may hold any bytes. A link or a
  special file is an error. Empty subfolders, permissions and times aren't kept.
- A run that's killed may leave a hidden folder, .partial-tree-of-OUT, which the next run removes. A
  document that's in, or named like, such a folder is an error, since `unpack` can't write it.
- `pack`, `update` and `deliver` print after they have saved OUT. If that fails, they exit with 1
  and it stays.
- OUT may be inside the library, but `pack` and `update` then refuse its files until they're moved.
- Files that were issued with a pack among their documents still read.

### Packing and updating
- The most widely sold collections are packed first. Those that are always sold together go in the
  order that the list first names them, and documents go in order of their names. An update's files
  go in that order too, after all of the issued ones. Text can only quote what's packed before it,
  which includes the earlier part of its own document, and replaced and withdrawn text.
- The cost of the boundaries is measured with the same depth and order. It can be negative, since a
  greedy choice from more sources isn't always a better one.
- Every text position goes through the sort, and not just a sample. The whole array needn't be held
  at once, nor a tie broken whose order follows from the positions one byte earlier.
- `update` saves nothing if `unpack` would refuse the issued files, if their depth limits differ, if
  one is a QPK1 pack, if an issued collection has left the library, or if the bundles no longer allow
  a reference that an issued file makes. It makes these refusals even if nothing has changed.
- `update` copies only the packs and supplements in PACKS. A new collection gets a pack even if it's
  empty, and one that's emptied gets a supplement. A renamed document is withdrawn and added, and a
  judgment that quotes an old act keeps its own words.
- In the report of `update --cost`, a row is named for its collection, and "quotes" names only other
  collections. The other lines percent-encode a name that isn't safe to print, as `list` does.

### Delivering
- The list follows `pack`'s rules, with the collections of PACKS in place of the library's. It may
  have just the one bundle, but has to have NAME.
- `deliver` checks every line of the list, and refuses PACKS if `unpack` would, even for what has
  nothing to do with the bundle. But it only asks of the bundle NAME that it has all that its files
  quote. Unlike `update`, it takes QPK1 packs and any mix of depth limits.
- It refuses a document whose name `unpack` couldn't write on any disk. It doesn't know one disk's
  own limits, such as on a name's length or on names that differ only in case.
- NAME is the bundle's name without the white space around it, and is never percent-encoded. One that
  begins with - goes after `--`.

### Reading
- `read` needs only the files of the document's collection, the files that those quote, and the ones
  before each of those. It checks their indexes, and then fetches only the bytes that it needs.
- A pack or supplement that's directly in the folder, under any other name, counts as renamed if its
  proper name is absent and its size and its index are sound. `list`, `unpack`, `update` and `deliver`
  refuse the folder, and `read` refuses that collection's documents, with a message that says what the
  file really is. Subfolders and files that can't be read aren't searched.
- `read` also refuses a damaged later supplement of its collection under a name that isn't hidden, and
  that ends in .qps, or begins with the collection's and ends in .qpk.
- A spare copy beside the properly named file doesn't count as renamed, though only `read` allows one
  whose name ends in .qpk or .qps and isn't hidden.
- The error for a gap in a collection's files names the missing one.
- `list` and `unpack` refuse a folder in which any file has a damaged index or a missing source, or
  in which a .qps file isn't named NAME.N.qps, with no zero before N. `unpack` checks replaced and
  withdrawn documents too, and holds the packs in memory if they add up to no more than 512 MiB.
- A pack can't be a link to a file outside its folder.
- `list` percent-encodes a name, slashes included, if it has a control character, a direction mark or
  a byte that isn't UTF-8, as in `tax%2FR v M%FCller`. `read` takes that, or the name itself.
