// Checks and adds up the pieces in an index (see format.stet) a block at a time, without decoding
// each one. A *mask* here has a bit for each byte of the block.

must not panic

part proofs/skimming

import masks
import cpu/simd
import ./layout { Boundary, has_at, is_boundary }

pub const block_size = 64

pub data Totals { encoded_size: u8, text_size: u32, stored_size: u32 }

pub spec fn Totals.after(self, place: Boundary) -> Boundary {
  Boundary {
    at: place.at + @encoded_size,
    start: place.start + @text_size,
    stored: place.stored + @stored_size,
  }
}

// Wherever a piece begins with this block, in any file, the totals lead to where a later one does.
pub spec fn Totals.is_true_of(self, block: [u8]) -> Bool {
  every file: List<u8> {
    every place: Boundary {
      if is_boundary(file, place) and has_at(file, place.at, block) {
        is_boundary(file, @after(place))
      }
    }
  }
}

// Adds up the first few pieces of a block that begins with one. Returns none if any is invalid, and
// also if any is unusual: over a megabyte, far into its source, or padded with zeros.
pub inline fn totals(block: [u8], need_count: Size) -> Totals? {
  require block.size == block_size
  claim if result is some(found) { found.is_true_of(block) }

  continued = masks.bitmask_x64(k => block[k] >= 128)
  odd = masks.bitmask_x64(k => block[k] & 1 != 0)
  under_two = masks.bitmask_x64(k => block[k] < 2)
  number_starts = ~(continued <<% 1)

  // `find_sizes` has a bit for each number, and not for each byte.
  piece_starts = simd.deposit_bits(find_sizes(simd.extract_bits(odd, number_starts)), number_starts)

  // The last piece that begins in the block may not end in it, so it's left for the next.
  encoded_size = (piece_starts >> 1).bit_width()
  if not (0 < encoded_size < block_size) { return none }

  taken = (u64(1) << encoded_size) - 1
  first_bytes = piece_starts & taken
  max_source = u8(min(need_count, 127))
  unknown = masks.bitmask_x64(k => block[k] > max_source)
  if not are_usual(first_bytes, taken, continued, odd, under_two) { return none }
  if not are_linked(first_bytes, first_bytes | (taken + 1), continued, odd, unknown) { return none }

  found = Totals {
    encoded_size: u8(encoded_size),
    text_size: add_sizes(block, first_bytes, continued),
    stored_size: add_sizes(block, first_bytes & ~odd, continued),
  }

  proof block_is_skimmed(
    block,
    Masks { first: first_bytes, continued, odd, under_two, unknown },
    found,
  )
  found
}

// Whether no piece is empty, and no number is padded or long, as far as the bytes in `taken` go.
inline fn are_usual(first: u64, taken: u64, continued: u64, odd: u64, under_two: u64) -> Bool {
  is_empty = first & under_two
  is_padded = under_two & ~odd & (continued <<% 1)
  is_long = continued & (continued >> 1) & (continued >> 2) & (first | (continued >> 3))
  (is_empty | is_padded | is_long) & taken == 0
}

// Whether the pieces at `first` have known sources, and each ends where the next of `starts` is.
// With this check, a mistake in `find_sizes` could only cost time.
inline fn are_linked(first: u64, starts: u64, continued: u64, odd: u64, unknown: u64) -> Bool {
  sources = next_numbers(first & odd, continued)
  offsets = sources <<% 1
  next_numbers((first & ~odd) | offsets, continued) | 1 == starts
    and starts & (sources | offsets) == 0
    and sources & unknown == 0
}

// Moves each bit from the first byte of a number to the first byte of the next.
inline fn next_numbers(starts: u64, continued: u64) -> u64 {
  ((continued +% starts) & ~continued) <<% 1
}

// Adds up the sizes that begin at `first`, without their lowest bits, which say if they're quoted.
inline fn add_sizes(block: [u8], first: u64, continued: u64) -> u32 {
  require block.size == block_size
  proved require every k in 0..64 { has_bit(continued, k) == (block[k] >= 128) }
  claim result == sum_of_sizes(block, first, 64)

  second = (first & continued) <<% 1
  third = (second & continued) <<% 1
  proof sizes_are_summed(block, first, continued, second, third, 64)
  add_bytes(block, first, 0x7e) / 2
    + (add_bytes(block, second, 0x7f) << 6)
    + (add_bytes(block, third, 0x7f) << 13)
}

// Adds up some bits of each byte that's in the mask.
inline fn add_bytes(block: [u8], mask: u64, bits: u8) -> u32 {
  require block.size == block_size
  claim result == sum_of_bytes(block, mask, bits, 64)

  parts = mask.le_bytes()
  var chosen = [u8(0); block_size], sum = u32(0)
  for k in 0..block_size {
    chosen[k] = if parts[k / 8] & (u8(1) << (k % 8)) != 0 { block[k] & bits } else { 0 }
  }

  for k in 0..block_size {
    invariant sum == sum_of_bytes(block, mask, bits, k)

    sum += u32(chosen[k])
  }

  sum
}

// Returns which of the first 32 numbers are the sizes of pieces, given which are odd.
inline fn find_sizes(odd_numbers: u64) -> u64 {
  var found = u64(0), shift = 0
  for part in 0..4 {
    step = steps[u8.wrap(odd_numbers >> (8 * part))] >> shift
    found |= ((step >> 8) & 0xff) << (8 * part)
    shift = Int(step & 63)
  }

  found
}

// For each pattern of 8 odd and even numbers, there are three steps of 16 bits: for when none, one
// or two of the numbers belong to the piece before. A step's high byte says which numbers are
// sizes, and its low byte is the shift that picks the next step.
const steps: [u64; 256] = make_steps()

fn make_steps() -> [u64; 256] {
  var all = [u64(0); 256]
  for pattern, edit entry in all {
    for skipped in 0..3 {
      var number = skipped, sizes = 0
      while number < 8 {
        sizes |= 1 << number
        number += if (pattern >> number) % 2 == 1 { 3 } else { 1 }
      }

      entry |= u64(sizes * 256 + (number - 8) * 16) << (16 * skipped)
    }
  }

  all
}
