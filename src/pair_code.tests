import random

fn code_for(text: [u8]) -> PairCode {
  var counts = List.filled(pair_count, u32(0))
  for at in 0..text.size - 1 { counts[text.load_be16(at)] += 1 }
  PairCode.new(counts)
}

test "keys keep the order of their bytes, and equal keys have the bytes that they settle" (
  seed: u8,
) {
  var rng = random.new(seed)
  text = List.filled_by(400, _ => if rng.below(9) == 0 { u8(rng.below(256)) } else { 'a' })
  code = code_for(text[..rng.below(400)].repeat(1 + rng.below(50)))
  (size, bits) = (min_key_bytes + rng.below(3), 1 + rng.below(key_bits))
  var passages = List.filled_by(text.size - size, at => text[at..at + size])
  passages.sort_with((a, b) => a.less(b))
  for i in 1..passages.size {
    (low, high) = (passages[i - 1], passages[i])
    expect code.key(low) <= code.key(high)
    if (code.key(low) ^ code.key(high)).leading_zeros() >= bits {
      expect low.common_prefix(high).size >= code.bytes_settled(low, bits)
    }
  }
}

test "a key settles all of a common passage, and at least a pair of the rarest" {
  code = code_for("the goose ".repeat(max_total_count / 10))
  expect code.bytes_settled("goose the goose ", key_bits) == 16
  expect code.entries.all(entry => entry & 63 < 32)
}
