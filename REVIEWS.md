# Reviews

## 2027-01-08, at 5a5c6f6, after `deliver` was added
One small bug. I saw no lost data, no panic, and no delivery of a collection that wasn't bought.

### Tried
- About 2,000 drawn libraries, each with one to four updates, changing bundles, depths of 0 to 255,
  and odd names (`tax.1.qps`, Latin-1, newlines, a file that becomes a folder). Each bundle was
  delivered, unpacked, listed and read, and a second decoder checked its chains.
- A flipped bit and a cut at every byte of a folder's files, through `deliver`, `update` and `read`.
- Deliveries that were killed, that raced for one OUT, or whose packs were replaced or cut meanwhile.
- Links, a piped list, a full standard output, QPK1, odd bundle names, OUT inside PACKS, a delivery
  as PACKS, and packs and a library inside a library.
- Fifteen awkward shapes of text, of up to 60 MB (no command took 6 s), five years of updates to 12
  small collections, a year's to 110, seven patterns of 52 one-word amendments (at most 537 bytes
  each), and an update to exactly the largest size.

### Bug: a renamed last supplement can give the old law, with no error
- **Input.** Make week-1 as README.md does. Rename statutes.1.qps to `statutes.1.QPS`,
  `statutes.1.qps.txt` or `statutes.1.qps (1)`. Run `read week-1 statutes/ferries-act.txt`.
- **Right answer.** An error. README.md says "A damaged or renamed file gives an error". The ticket
  for updates (fd68947) says that a renamed supplement is an error, "and `read` never falls back to
  older text".
- **What it did.** It printed the act without "Section 9 is repealed.", and exited with 0. `list`
  succeeded too, and `deliver` gave a new subscriber the old act. Under the name `week1.qpk`, `list`
  and `deliver` refused the folder, but `read` still printed the old act.

It's small, since the result is that of a missing last supplement, and NOTES.md promises the refusal
only for some names. README.md's rule and the ticket's have no such limit.

### Gaps for the owner to decide
README.md or NOTES.md allows each of these. I saw each with the example library.
1. **`deliver` hands withdrawn text to a new subscriber.** I added a judgment that names a witness,
   and withdrew it a week later. `grep` found the name in the next delivery. Nothing warns of it.
2. **Packing again may not rid a buyer of that judgment.** The new shipping.qpk is the same as the
   first, so the old shipping.1.qps still fits it. A buyer who had that supplement, and copied the new
   packs over their folder, still read the judgment. Only NOTES.md says to use a new folder.
3. **A last supplement that the publisher has lost goes unnoticed.** `deliver` gave the old act, and
   `update` issued a second, different statutes.1.qps. A lost pack that nothing quotes is likewise
   issued as a new collection.
4. **When a bundle gains a collection, the "Send to" line isn't enough.** I added appeals to harbour
   practice, with a shipping judgment that quotes it. The line named only shipping.1.qps. Once a buyer
   copied that in, `list` failed, and so did `read` of an old shipping judgment, for want of appeals.qpk.
5. **Leaving a bundle off the list for one week can end it.** I made that same update with no line for
   harbour practice. There was no warning, and with the line restored, `deliver` refused the bundle.
6. **A lone CR after a comment hides a bundle.** With `# note`, CR, `solo: shipping`, LF and
   `all: statutes, shipping`, `pack` succeeded, and shipping quoted statutes, which solo lacks.
