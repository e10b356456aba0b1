# Notes

## Open questions about the spec
None.

## Rules that must always hold
1. Every document decodes exactly from any offered bundle that includes it.
2. A reference crosses to another collection only if every bundle that has the quoting collection
   also has the source. A collection that's in no bundle is packed as if it were sold alone: it
   quotes only itself, and no other collection quotes it.
3. A chain of references never loops, and is never longer than the chosen depth. Its length is
   counted for each byte, as the references that a reader follows to reach stored text. So quoting
   the fresh part of a judgment has depth 1, whatever else that judgment quotes.
4. A damaged, missing or mismatched pack gives an error, and never wrong text, whatever kind of file
   a document is, and even in a folder that mixes the two formats. README.md gives the chance that a
   checksum misses a change, and the hole that QPK1 packs may keep.
5. The sizes in the report are the real sizes of the packs.
6. No command overwrites a file, or leaves half of its output in place.
7. Packs that were already sold, as QPK1, still give their documents exactly.
8. If `pack` succeeds, every line of the list was blank, a comment by README.md's rule, or a bundle
   whose buyers can read all of it.
9. An update never alters an issued file, and a bundle's own files give exactly today's documents of
   its collections. Rules 2, 3, 5 and 8 hold after any number of updates, through all of the files.
10. Missing, damaged or mixed supplements never give wrong text. Lacking its last supplements, a
    collection at worst reads as it did before them.
11. Each delivered file is the issued one, byte for byte, and the issued files are left as they were.
12. A subscriber is given every file of the collections that they bought, and no file of any other.
13. Renaming a supplement, to any name, never makes a command give older text.

## Other rules that a user would notice
- The most widely sold collections are packed first. Those that are always sold together go in the
  order that the list of bundles first names them, and documents go in order of their names. Text can
  only quote what's packed before it, including the earlier part of its own document.
- The cost of the boundaries is measured against the same packing, with the same depth and order, as
  if all the collections were only ever sold together. It can be negative, since a greedy choice from
  more sources isn't always a better one.
- Every text position goes through the sort, and not just a sample. The whole array needn't be held
  at once, nor a tie broken whose order follows from the positions one byte earlier.
- Forged packs are out of scope, so nothing limits what a pack unpacks to.
- In the list of bundles, a repeated bundle name, an empty bundle or an unknown collection is an
  error. For any bad line, `pack` exits with 1, prints no report, saves nothing, and names the first
  one by its number. Names are compared exactly, and a collection's can't contain a comma.
- A list that isn't UTF-8 is refused as a whole, with no line's number.
- A line of the list ends with LF or CR LF. In a blank line, before an opening #, or after an unusual
  line break in a comment, any Unicode white space is ignored, such as a no-break or zero-width space.
  Around a name, only ASCII spaces, tabs, form feeds and CRs are.
- At the top of a library, hidden names are ignored, and anything else that isn't a folder is left
  out with a warning. A library with no collections is refused.
- Inside a collection, every file at any depth is a document, and may hold any bytes. A link or a
  special file is an error. So is a document that's in, or named like, what a killed run leaves
  (below), since `unpack` can't write it. Empty subfolders, permissions and times aren't kept.
- A file only works with the very files that it was made to quote or follow, and under its own name.
  After a library is packed again, send a buyer the whole of their bundle, for a new folder.
- `read` needs only the files of the document's collection, the files that those quote, and the ones
  before each of those.
- A file only counts as renamed if its size and its index are sound. But `read` also refuses a damaged
  later supplement of its collection under a name that isn't hidden, and that ends in .qps, or begins
  with the collection's and ends in .qpk.
- `list` and `unpack` refuse a folder in which any file has a damaged index or a missing source, or
  in which a .qps file isn't named NAME.N.qps, with no zero before N.
- `unpack` checks replaced and withdrawn documents too, so `update` refuses if one is damaged.
- `update` copies only the packs and supplements in PACKS, and makes its refusals even if nothing has
  changed. A new collection gets a pack even if it's empty, and one that's emptied gets a supplement.
- A new file may quote replaced and withdrawn text, and any issued file that the bundles allow. New
  files are packed in `pack`'s order, after all of the issued ones.
- A collection that's in no bundle still gets its supplements, which quote only its own files.
- In the report of `update --cost`, a row is named for its collection, and "quotes" names only other
  collections. The other lines percent-encode a name that isn't safe to print, as `list` does.
- `deliver` checks all of PACKS and every line of the list, even what has nothing to do with the
  bundle. But it only asks of the bundle NAME that it has all that its files quote.
- `deliver` refuses a document whose name `unpack` couldn't write on any disk. It doesn't know one
  disk's own limits, such as on a name's length or on names that differ only in case.
- `deliver` takes packs of any mix of formats and depth limits that `unpack` does.
- NAME is the bundle's name without the white space around it, and is never percent-encoded. One that
  begins with - goes after `--`.
- `list` percent-encodes a name, slashes included, if it has a control character, a direction mark or
  a byte that isn't UTF-8, as in `tax%2FR v M%FCller`. `read` takes that, or the name itself.
- `pack`, `update` and `deliver` print after they have saved OUT. If that fails, they exit with 1
  and it stays.
- OUT may be inside the library, but `pack` and `update` then refuse its files until they're moved.
- A pack can't be a link to a file outside its folder.
- A run that's killed may leave a hidden folder, .partial-tree-of-OUT, which the next run removes.
