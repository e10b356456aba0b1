# Reviews

## 2027-01-08, at 5a5c6f6, after `deliver` was added
One small bug. I saw no lost data, no panic, and no delivery of a collection that wasn't bought.

### Tried
- About 2,000 drawn libraries, each with one to four updates, changing bundles, depths of 0 to 255,
  and odd names (`tax.1.qps`, Latin-1, newlines, a file that becomes a folder). Each bundle was
  delivered, unpacked, listed and read, and a second decoder checked its chains.
- A flipped bit and a cut at every byte of a folder's files, through `deliver`, `update` and `read`.
- Deliveries that were killed, that raced for one OUT, or whose packs were replaced or cut meanwhile.
- Links, a piped list, a full standard output, QPK1, odd bundle names, OUT inside PACKS, a delivery
  as PACKS, and packs and a library inside a library.
- Fifteen awkward shapes of text, of up to 60 MB (no command took 6 s), five years of updates to 12
  small collections, a year's to 110, seven patterns of 52 one-word amendments (at most 537 bytes
  each), and an update to exactly the largest size.

### Bug: a renamed last supplement can give the old law, with no error
- **Input.** Make week-1 as README.md does. Rename statutes.1.qps to `statutes.1.QPS`,
  `statutes.1.qps.txt` or `statutes.1.qps (1)`. Run `read week-1 statutes/ferries-act.txt`.
- **Right answer.** An error. README.md says "A damaged or renamed file gives an error". The ticket
  for updates (fd68947) says that a renamed supplement is an error, "and `read` never falls back to
  older text".
- **What it did.** It printed the act without "Section 9 is repealed.", and exited with 0. `list`
  succeeded too, and `deliver` gave a new subscriber the old act. Under the name `week1.qpk`, `list`
  and `deliver` refused the folder, but `read` still printed the old act.

It's small, since the result is that of a missing last supplement, and NOTES.md promises the refusal
only for some names. README.md's rule and the ticket's have no such limit.

### Gaps for the owner to decide
README.md or NOTES.md allows each of these. I saw each with the example library.
1. **`deliver` hands withdrawn text to a new subscriber.** I added a judgment that names a witness,
   and withdrew it a week later. `grep` found the name in the next delivery. Nothing warns of it.
2. **Packing again may not rid a buyer of that judgment.** The new shipping.qpk is the same as the
   first, so the old shipping.1.qps still fits it. A buyer who had that supplement, and copied the new
   packs over their folder, still read the judgment. Only NOTES.md says to use a new folder.
3. **A last supplement that the publisher has lost goes unnoticed.** `deliver` gave the old act, and
   `update` issued a second, different statutes.1.qps. A lost pack that nothing quotes is likewise
   issued as a new collection.
4. **When a bundle gains a collection, the "Send to" line isn't enough.** I added appeals to harbour
   practice, with a shipping judgment that quotes it. The line named only shipping.1.qps. Once a buyer
   copied that in, `list` failed, and so did `read` of an old shipping judgment, for want of appeals.qpk.
5. **Leaving a bundle off the list for one week can end it.** I made that same update with no line for
   harbour practice. There was no warning, and with the line restored, `deliver` refused the bundle.
6. **A lone CR after a comment hides a bundle.** With `# note`, CR, `solo: shipping`, LF and
   `all: statutes, shipping`, `pack` succeeded, and shipping quoted statutes, which solo lacks.

## 2027-01-08, at 12dfbac, a second review of the same code
Two slow cases and one small bug. I saw no wrong byte, lost data or panic. Times are on four cores.

### Tried
- About 4,000 drawn libraries of 100 KB or more, each with two updates, against a brute-force search,
  with minimum lengths of 8 to 200 and depths of 1 to 255. No usable passage was missed, no reference
  was too short or crossed a boundary, and the reports' sizes and depths were those of the files.
- Near copies in collections that are sold apart, hundreds of bundles over three years of updates,
  and one-word changes after large amendments.
- One document of exactly the largest size, and a library one byte over it. 1,050,000 documents, all
  renamed in one update. Folders 2,100 deep, 35 odd names, odd OUTs, and the options' limits.
- One core and three (the packs are the same), 64 open files, and a write that fails partway.

### Bug 1: near copies that can't quote one another take minutes to pack
- **Input.** 1,000 towns each adopt a model code, change 20 words, and are sold alone. That's 52 MB.
  Run this Python, and then `pack towns apart out`:

      import os, random
      r = random.Random(1)
      word = lambda: "".join(r.choices("abcdefghijklmnopqrstuvwxyz", k=r.randint(2, 9)))
      model = [word() for _ in range(8000)]
      towns = [f"town{i}" for i in range(1000)]
      for town in towns:
          code = model[:]
          for _ in range(20): code[r.randrange(8000)] = word()
          os.makedirs(f"towns/{town}")
          open(f"towns/{town}/code.txt", "w").write(" ".join(code))
      open("apart", "w").write("".join(f"{town}: {town}\n" for town in towns))

- **Right answer.** The same packs in seconds. With all the towns in one bundle it takes 4.6 s, and
  README.md gives 3.5 s for 900 near copies in 48 MB, or 7 s at a depth of 0.
- **What it did.** It took **184 s**, for packs that unpack correctly. The same documents in one
  collection took 82 s with `--depth 0`, and 3.6 s without it. 300 towns with 50 changes each, 29 MB
  in all, took 21 s apart and 1.5 s together.

### Bug 2: with many bundles, a few years of supplements make `update` take minutes
- **Input.** Pack 100 collections that each have one document of 30 random words. Add another to each
  and update, 156 times, which leaves 15,700 files and 3 MB of text. (I used one bundle for those
  weeks, to save time. Nothing is quoted.) Then update with a list of 300 bundles, each of which has
  the first 10 collections and a random 30 of the others.
- **Right answer.** `Nothing has changed.` in seconds. With that list, `pack` takes 0.1 s, and
  `deliver` checks all of the issued files in 0.3 s. README.md gives 3 s for an update to 200 MB, and
  doesn't say that bundles add to the time.
- **What it did.** It printed that after **199 s**. After one year it took 16 s, and after two, 98 s.
  After three years, 20 nested bundles took 39 s, and a single bundle 17 s.

### Bug 3 (small): a line of the list that isn't UTF-8 is refused without its number
- **Input.** `printf 'all: statutes\nM\374ller: statutes\n' > list`, as a Latin-1 editor would save
  it, and then `pack example/library list out`.
- **Right answer.** An error that names line 2. NOTES.md promises the number "for any bad line", and
  TICKET.md asks it of `deliver`.
- **What it did.** It named the file, said only `it isn't UTF-8 text`, and exited with 1. `update`
  and `deliver` say the same, and so does `pack` if the byte is in a comment.

### One more name for the first review's bug
With statutes.1.qps renamed to `.statutes.1.qps`, `read` printed the old act, and `list` succeeded.
That name still ends in .qps, so NOTES.md and README.md's part on reading both rule this out.

### Gaps for the owner to decide
These go on from the six above.

7. **After large amendments, a one-word change is no longer small.** I changed 1,000 scattered words
   of a 1 MB act in each of four updates. The next three changed one word each, and took 5,106, 4,641
   and 4,639 bytes. After 52 updates of 200 words, one word took 31,786. The ticket for updates says
   "under 1 KB, even the twentieth time". If that means only one-word changes, it held for 80.
8. **An OUT inside a collection ends up giving its buyers every collection.** I packed the example
   into library/shipping/packs, and updated. The only sign was `4 added`. A harbour practice could
   then unpack its delivery, find farming.qpk there, and read it. NOTES.md mentions only an OUT at the
   top of the library.
9. **Hidden files inside a collection are sold with it.** An editor's `.the-marigold.txt.swp` in
   shipping reached a subscriber, with no warning, and withdrawing it would leave it in the issued
   files. Only NOTES.md says that every file is a document.
