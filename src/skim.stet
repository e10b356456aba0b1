// Checks and adds up the pieces in an index (see format.stet) a block at a time, without decoding
// each one. A *mask* here has a bit for each byte of the block.

must not panic

import masks
import cpu/simd

pub const block_size = 64

pub data Totals { encoded_size: u8, text_size: u32, stored_size: u32 }

// Adds up the first few pieces of a block that begins with one. Returns none if any is invalid, and
// also if any is unusual: over a megabyte, far into its source, or padded with zeros.
pub inline fn totals(block: [u8], need_count: Size) -> Totals? {
  require block.size == block_size

  continued = masks.bitmask_x64(k => block[k] >= 128)
  odd = masks.bitmask_x64(k => block[k] & 1 != 0)
  number_starts = ~(continued <<% 1)

  // These two have a bit for each number, and not for each byte.
  odd_numbers = simd.extract_bits(odd, number_starts)
  size_numbers = find_sizes(odd_numbers)

  // The last piece that begins in the block may not end in it, so it's left for the next.
  piece_starts = simd.deposit_bits(size_numbers, number_starts)
  encoded_size = (piece_starts >> 1).bit_width()
  if not (0 < encoded_size < block_size) { return none }

  taken = (u64(1) << encoded_size) - 1
  first_bytes = piece_starts & taken
  second_bytes = (first_bytes & continued) <<% 1
  third_bytes = (second_bytes & continued) <<% 1
  sources = simd.deposit_bits((size_numbers & odd_numbers) <<% 1, number_starts)

  max_source = u8(min(need_count, 127))
  under_two = masks.bitmask_x64(k => block[k] < 2)
  is_empty = first_bytes & under_two
  is_padded = under_two & ~odd & ~number_starts
  is_long = (third_bytes | ((continued >> 1) & (continued >> 2) & (continued >> 3))) & continued
  is_unknown = sources & masks.bitmask_x64(k => block[k] > max_source)
  if (is_empty | is_padded | is_long | is_unknown) & taken != 0 { return none }

  Totals {
    encoded_size: u8(encoded_size),
    text_size: add_sizes(block, first_bytes, continued),
    stored_size: add_sizes(block, first_bytes & ~odd, continued),
  }
}

// Adds up the sizes that begin at `first`, without their lowest bits, which say if they're quoted.
inline fn add_sizes(block: [u8], first: u64, continued: u64) -> u32 {
  require block.size == block_size

  second = (first & continued) <<% 1
  third = (second & continued) <<% 1
  add_bytes(block, first, 0x7e) / 2
    + (add_bytes(block, second, 0x7f) << 6)
    + (add_bytes(block, third, 0x7f) << 13)
}

// Adds up some bits of each byte that's in the mask.
inline fn add_bytes(block: [u8], mask: u64, bits: u8) -> u32 {
  require block.size == block_size

  parts = mask.le_bytes()
  var chosen = [u8(0); block_size], sum = u32(0)
  for k in 0..block_size {
    chosen[k] = if parts[k / 8] & (u8(1) << (k % 8)) != 0 { block[k] & bits } else { 0 }
  }

  for k in 0..block_size { sum += u32(chosen[k]) }
  sum
}

// Returns which of the first 32 numbers are the sizes of pieces, given which are odd.
inline fn find_sizes(odd_numbers: u64) -> u64 {
  var found = u64(0), shift = 0
  for part in 0..4 {
    step = steps[u8.wrap(odd_numbers >> (8 * part))] >> shift
    found |= ((step >> 8) & 0xff) << (8 * part)
    shift = Int(step & 63)
  }

  found
}

// For each pattern of 8 odd and even numbers, there are three steps of 16 bits: for when none, one
// or two of the numbers belong to the piece before. A step's high byte says which numbers are
// sizes, and its low byte is the shift that picks the next step.
const steps: [u64; 256] = make_steps()

fn make_steps() -> [u64; 256] {
  var all = [u64(0); 256]
  for pattern, edit entry in all {
    for skipped in 0..3 {
      var number = skipped, sizes = 0
      while number < 8 {
        sizes |= 1 << number
        number += if (pattern >> number) % 2 == 1 { 3 } else { 1 }
      }

      entry |= u64(sizes * 256 + (number - 8) * 16) << (16 * skipped)
    }
  }

  all
}
