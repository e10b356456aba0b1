import random
import ./samples

test "every position is dealt once, and the buckets are in order" (seed: u32) {
  var rng = random.new(seed)
  prefix: Prefix = min_prefix + rng.below(max_prefix - min_prefix + 1)
  text = samples.invent_text(prefix + rng.below(5000), edit rng)
  layout = Layout.new(text, prefix, 1 + rng.below(2000))

  var pile = Pile.new(0), dealt = List<u32>(), highest = List<u8>()
  for pass in layout.passes {
    pile.deal(text, 0, text.size - prefix + 1, layout, pass)
    for bucket in 0..pass.bucket_count {
      var keys = List<u64>(), positions = List<u32>()
      pile.collect(bucket, edit keys, edit positions)
      expect pile.has_any(bucket) == (positions.size > 0)
      if positions.is_empty() { continue }

      for i, at in positions {
        before = if at == 0 { 256 } else { Int(text[at - 1]) }
        expect keys[i] == layout.code.key(layout.key_bytes(text, at)) + u64(before)
        expect text.load_be16(at) == text.load_be16(positions[0])
      }

      prefixes = positions.map(at => text[at..][..prefix].list()).sorted()
      expect highest < prefixes[0]
      highest = prefixes[prefixes.size - 1]
      dealt.extend(positions)
    }
  }

  expect dealt.sorted() == List.filled_by(text.size - prefix + 1, at => u32(at))
}
