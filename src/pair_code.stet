// A code for pairs of bytes that keeps their order, and is shortest for the most common pairs. So
// one number can stand for about 14 bytes of prose in a sort, and not just 8.

pub const pair_count = 1 << 16

// A key is made from this many bytes. Only its top `key_bits` bits are used.
pub const min_key_bytes = 14
pub const max_key_bytes = 16
pub const key_bits = 55

// Every pair needs a code, so it has a weight of 1, and this much more for each time it was seen.
const seen_weight = 16

// This keeps every code under 32 bits.
pub const max_total_count = 1 << 19

// Each entry has a pair's code in its top bits, and the code's length in its lowest six. They're
// indexed by the pair as a little-endian number, which is the quickest to load.
pub type PairCode { entries: List<u64> } where entries.size == pair_count

// `counts` is indexed by the pair as a big-endian number, which is the order that pairs sort in.
pub fn PairCode.new(counts: [u32]) -> PairCode {
  require counts.size == pair_count, counts.sum() <= max_total_count

  var weight_before = List.filled(pair_count + 1, 0), entries = List.filled(pair_count, u64(0))
  for pair, count in counts {
    weight_before[pair + 1] = weight_before[pair] + Int(count) * seen_weight + 1
  }

  assign(weight_before, 0, pair_count, 0, 0, edit entries)
  PairCode { entries }
}

// Gives codes that begin with the top `length` bits of `code` to the pairs in `start..end`, by
// dividing them as evenly by weight as their order allows.
fn assign(weight_before: [Int], start: Int, end: Int, code: u64, length: Int, edit entries: [u64]) {
  if end - start <= 1 {
    entries[u16(start).swap_bytes()] = code | u64(length)
    return
  }

  half = (weight_before[start] + weight_before[end]) / 2
  var cut = start + 1 + weight_before[start + 1..end - 1].partition_point(weight => weight < half)
  if cut > start + 1 and half - weight_before[cut - 1] < weight_before[cut] - half { cut -= 1 }

  assign(weight_before, start, cut, code, length + 1, edit entries)
  assign(weight_before, cut, end, code | (u64(1) << (63 - length)), length + 1, edit entries)
}

// Joins the codes of the bytes, as far as they fit. With fewer than `max_key_bytes`, the last pair
// overlaps the one before it, which doesn't change the order.
pub inline fn PairCode.key(self, bytes: [u8]) -> u64 {
  require min_key_bytes <= bytes.size <= max_key_bytes

  var key = @entries[bytes.load_le16(bytes.size - 2)]
  for pair in reverse 0..min_key_bytes / 2 {
    entry = @entries[bytes.load_le16(2 * pair)]
    key = entry | (key >> Int(entry & 63))
  }

  key & ~(u64.max_value() >> key_bits)
}

// Returns how many of the bytes are the same wherever the top `bits` bits of the key are.
pub inline fn PairCode.bytes_settled(self, bytes: [u8], bits: Int) -> Int {
  require min_key_bytes <= bytes.size <= max_key_bytes

  var used = 0, settled = 0
  for pair in 0..bytes.size / 2 {
    used += Int(@entries[bytes.load_le16(2 * pair)] & 63)
    settled += 2 * Int(used <= bits)
  }

  settled
}
