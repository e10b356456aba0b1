import leb128
import random

// Reads pieces one at a time, and returns none unless they're all valid and whole.
fn plain_totals(bytes: [u8], need_count: Size) -> Totals? {
  var at = 0, found = Totals { encoded_size: u8(bytes.size), text_size: 0, stored_size: 0 }
  while at < bytes.size {
    code = try u32.of(try leb128.read(bytes, edit at))
    if code < 2 { return none }

    found.text_size += code / 2
    if code % 2 == 0 {
      found.stored_size += code / 2
      continue
    }

    if (try leb128.read(bytes, edit at)) > u64(need_count) { return none }
    if (try leb128.read(bytes, edit at)) >= 1 << 31 { return none }
  }

  found
}

fn usual_pieces(need_count: Size, edit rng: random.Rng) -> List<u8> {
  var bytes = List<u8>()
  while bytes.size < block_size {
    code = 2 + rng.below((4 << rng.below(20)) - 2)
    leb128.put(edit bytes, u64(code))
    if code % 2 == 0 { continue }

    leb128.put(edit bytes, u64(rng.below(min(need_count + 1, 128))))
    leb128.put(edit bytes, u64(rng.below(1 << rng.below(29))))
  }

  bytes.truncate(block_size)
  bytes
}

test "usual pieces are skimmed, and nothing is that a plain reading disagrees with" (seed: u32) {
  var rng = random.new(seed)
  for _ in 0..50 {
    need_count = rng.below([4, 300][rng.below(2)])
    var block = usual_pieces(need_count, edit rng)
    expect totals(block, need_count) is not none

    for _ in 0..6 {
      if totals(block, need_count) is some(found) {
        expect plain_totals(block[..found.encoded_size], need_count) == found
      }

      block[rng.below(block_size)] = u8([0, 1, 128, 255, rng.below(256)][rng.below(5)])
    }
  }
}

expect totals([u8(2); block_size], 0) == Totals { encoded_size: 31, text_size: 31, stored_size: 31 }
expect totals([u8(255); block_size], 0) is none

test "a wrong guess at where the pieces begin is refused" {
  // A stored piece of two bytes, a quoted one of four, and the start of a third.
  (continued, odd) = (u64(0b001_0001), u64(0b000_0100))
  for guess in 0..64 {
    first = u64(guess)
    expect are_linked(first, first | 0b100_0000, continued, odd, continued) == (first == 0b101)
  }
}
