# Notes

## Open questions about the spec
- **What may a collection that's in no bundle quote?** Read strictly, "every such bundle also
  includes the source" lets it quote anything, and it could then never be sold alone. We pack it as
  if it were sold alone: it quotes only itself, and no other collection quotes it.
- **What is the length of a chain?** We count it for each byte: the references that a reader follows
  to reach stored text. So quoting the fresh part of a judgment has depth 1, whatever else that
  judgment quotes.
- **What is the cost of the boundaries measured against?** The same packing, with the same depth and
  order, as if all the collections were only ever sold together.

## Rules that must always hold
1. Every document decodes exactly from any offered bundle that includes it.
2. A reference crosses to another collection only if every bundle that has the quoting collection
   also has the source.
3. A chain of references never loops, and is never longer than the chosen depth.
4. A damaged, missing or mismatched pack gives an error, and never wrong text.
5. The sizes in the report are the real sizes of the packs.
6. No command overwrites a file, or leaves half of its output in place.
