// Why skimming a block gets to where reading its pieces one at a time would.
part of skim

import leb128

spec fn has_bit(mask: u64, k: Int) -> Bool { 0 <= k < 64 and (mask >> k) & 1 == 1 }
spec fn byte_at(block: [u8], k: Int) -> u8 { block.get(k) else 0 }

// ## The sums

spec fn masked_byte(block: [u8], mask: u64, bits: u8, k: Int) -> Int {
  if has_bit(mask, k) { byte_at(block, k) & bits } else { 0 }
}

spec fn sum_of_bytes(block: [u8], mask: u64, bits: u8, end: Int) -> Int {
  if end <= 0 { return 0 }
  sum_of_bytes(block, mask, bits, end - 1) + masked_byte(block, mask, bits, end - 1)
}

// The size of a piece whose first number has at most three bytes.
spec fn size_at(block: [u8], k: Int) -> Int {
  (first, second, third) = (byte_at(block, k), byte_at(block, k + 1), byte_at(block, k + 2))
  Int(first & 0x7e) / 2
    + (if first >= 128 { Int(second & 0x7f) * 64 } else { 0 })
    + if first >= 128 and second >= 128 { Int(third & 0x7f) * 8192 } else { 0 }
}

spec fn sum_of_sizes(block: [u8], mask: u64, end: Int) -> Int {
  if end <= 0 { return 0 }
  sum_of_sizes(block, mask, end - 1)
    + if has_bit(mask, end - 1) { size_at(block, end - 1) } else { 0 }
}

proof fn sizes_are_summed(
  block: [u8],
  first: u64,
  continued: u64,
  second: u64,
  third: u64,
  end: Int,
) {
  require block.size == 64, 0 <= end <= 64
  require every k in 0..64 { has_bit(continued, k) == (block[k] >= 128) }
  require second == (first & continued) <<% 1, third == (second & continued) <<% 1
  claim 2 * sum_of_sizes(block, first, end)
    == sum_of_bytes(block, first, 0x7e, end)
      + 128 * sum_of_bytes(block, second, 0x7f, end + 1)
      + 16_384 * sum_of_bytes(block, third, 0x7f, end + 2)
  claim sum_of_bytes(block, second, 0x7f, 65) == sum_of_bytes(block, second, 0x7f, 64)
  claim sum_of_bytes(block, third, 0x7f, 66) == sum_of_bytes(block, third, 0x7f, 64)

  if end != 0 {
    sizes_are_summed(block, first, continued, second, third, end - 1)
  }
}

proof fn nothing_is_added(block: [u8], mask: u64, start: Int, end: Int) {
  require 0 <= start <= end, every k in start..end { not has_bit(mask, k) }
  decreases end - start
  claim sum_of_sizes(block, mask, end) == sum_of_sizes(block, mask, start)

  if start < end { nothing_is_added(block, mask, start, end - 1) }
}

// ## From masks to pieces

data Masks { first: u64, continued: u64, odd: u64, under_two: u64, unknown: u64 }

// Where a number of at most four bytes ends.
spec fn number_end(continued: u64, k: Int) -> Int {
  if not has_bit(continued, k) { return k + 1 }
  if not has_bit(continued, k + 1) { return k + 2 }
  if not has_bit(continued, k + 2) { k + 3 } else { k + 4 }
}

spec fn piece_end(continued: u64, odd: u64, k: Int) -> Int {
  size_end = number_end(continued, k)
  if has_bit(odd, k) { number_end(continued, size_end + 1) } else { size_end }
}

// What `are_usual` says of one byte.
spec fn is_usual(bits: Masks, k: Int) -> Bool {
  continued = bits.continued
  is_long = has_bit(continued, k) and has_bit(continued, k + 1) and has_bit(continued, k + 2)
  not (has_bit(bits.first, k) and (has_bit(bits.under_two, k) or is_long))
    and not (is_long and has_bit(continued, k + 3))
    and not (has_bit(continued, k - 1) and has_bit(bits.under_two, k) and not has_bit(bits.odd, k))
}

proof fn each_byte_is_usual(bits: Masks, taken: u64) {
  require are_usual(bits.first, taken, bits.continued, bits.odd, bits.under_two)
  claim every k in 0..64 {
    if has_bit(taken, k) { is_usual(bits, k) }
  } by bits
}

// What `are_linked` says of one byte.
spec fn is_linked(bits: Masks, starts: u64, sources: u64, k: Int) -> Bool {
  (not has_bit(starts, k)
      or not (has_bit(bits.continued, k - 1) or has_bit(sources, k) or has_bit(sources, k - 1)))
    and not (has_bit(sources, k) and has_bit(bits.continued, k))
}

proof fn next_number_is_found(starts: u64, continued: u64, k: Int) {
  require starts & (continued <<% 1) == 0, 0 <= k < 64, has_bit(starts, k)

  spec end = number_end(continued, k)

  require end < 64, not has_bit(continued, end - 1)

  claim has_bit(next_numbers(starts, continued), end) by bits
}

// The same words, with nothing said about where `sources` and `later` came from.
proof fn each_byte_is_linked(bits: Masks, starts: u64, sources: u64, later: u64) {
  spec continued = bits.continued
  spec lasts = (bits.first & ~bits.odd) | (sources <<% 1)

  require later | 1 == starts, later & (continued <<% 1) == 0, bits.first & ~starts == 0
  require starts & (sources | (sources <<% 1)) == 0, sources & continued == 0

  claim (bits.first & bits.odd) & (continued <<% 1) == 0 by bits
  claim lasts & (continued <<% 1) == 0 by bits
  claim has_bit(starts, 0) by bits
  claim every k in 0..64 {
    is_linked(bits, starts, sources, k)
      and (not has_bit(later, k) or has_bit(starts, k))
      and has_bit(bits.first & bits.odd, k) == (has_bit(bits.first, k) and has_bit(bits.odd, k))
      and has_bit(lasts, k)
        == ((has_bit(bits.first, k) and not has_bit(bits.odd, k)) or has_bit(sources, k - 1))
  } by bits
}

// The piece at `k` is usual, and ends just where the next in `first` begins, or else at `end`.
spec fn is_link(bits: Masks, end: Int, k: Int) -> Bool {
  opaque

  (size_end, next) = (number_end(bits.continued, k), piece_end(bits.continued, bits.odd, k))
  size_end <= k + 3
    and not has_bit(bits.under_two, k)
    and (size_end == k + 1
      or has_bit(bits.odd, size_end - 1)
      or not has_bit(bits.under_two, size_end - 1))
    and not (has_bit(bits.odd, k) and has_bit(bits.continued, size_end))
    and not has_bit(bits.continued, next - 1)
    and (next == end or (next < end and has_bit(bits.first, next)))
    and every i in k + 1..next { not has_bit(bits.first, i) }
}

spec fn passes_checks(bits: Masks, end: Int) -> Bool {
  0 < end < 64
    and bits.first >> end == 0
    and bits.continued & ~bits.unknown == 0
    and are_usual(bits.first, u64((1 << end) - 1), bits.continued, bits.odd, bits.under_two)
    and are_linked(bits.first, bits.first | u64(1 << end), bits.continued, bits.odd, bits.unknown)
}

proof fn end_is_last(first: u64, end: Int) {
  require 0 < end < 64, first >> end == 0
  claim first & ~(first | u64(1 << end)) == 0
  claim every k in 0..64 {
    has_bit(u64((1 << end) - 1), k) == (k < end)
      and has_bit(first | u64(1 << end), k) == (k == end or has_bit(first, k))
      and not (k >= end and has_bit(first, k))
  }
}

proof fn pieces_form_a_chain(bits: Masks, end: Int) {
  require passes_checks(bits, end)
  claim has_bit(bits.first, 0)
  claim every k in 0..64 {
    if has_bit(bits.first, k) { is_link(bits, end, k) }
  }

  Masks { first, continued, odd, .. } = bits
  starts = first | u64(1 << end)
  sources = next_numbers(first & odd, continued)
  lasts = (first & ~odd) | (sources <<% 1)
  end_is_last(first, end)
  each_byte_is_usual(bits, u64((1 << end) - 1))
  masked_by_less(sources, continued, bits.unknown)
  each_byte_is_linked(bits, starts, sources, next_numbers(lasts, continued))
  prove every k in 0..64 {
    if has_bit(first, k) { is_link(bits, end, k) }
  } by {
    size_end = number_end(continued, k)
    prove k < end and is_usual(bits, k) and is_linked(bits, starts, sources, end)
    prove size_end <= k + 3 and size_end <= end and not has_bit(continued, size_end - 1)
    if has_bit(odd, k) {
      next_number_is_found(first & odd, continued, k)
      prove is_linked(bits, starts, sources, size_end) and is_usual(bits, size_end + 1)
      next_number_is_found(lasts, continued, size_end + 1)
    } else {
      next_number_is_found(lasts, continued, k)
    }

    prove every i in k + 1..piece_end(continued, odd, k) { not has_bit(first, i) }
  }
}

proof fn masked_by_less(word: u64, less: u64, more: u64) {
  require less & ~more == 0, word & more == 0
  claim word & less == 0 by bits
}

// ## From pieces to the file

spec fn Masks.are_of(self, block: [u8]) -> Bool {
  block.size == 64 and every k in 0..64 {
    has_bit(@continued, k) == (block[k] >= 128)
      and has_bit(@odd, k) == (block[k] & 1 != 0)
      and has_bit(@under_two, k) == (block[k] < 2)
  }
}

proof fn short_number_is_read(file: [u8], at: Int, block: [u8], bits: Masks, k: Int) {
  spec end = number_end(bits.continued, k)

  require bits.are_of(block), has_at(file, at, block), 0 <= k, end <= 64
  require not has_bit(bits.continued, end - 1)

  claim layout.after_number(file, at + k) == at + end
  claim if end <= k + 3 {
    layout.number_at(file, at + k)
      == 2 * size_at(block, k) + if has_bit(bits.odd, k) { 1 } else { 0 }
  }

  bytes = block[k..]
  prove leb128.end(bytes, 0) == end - k by { unfold leb128.end(bytes, 0) 5 }
  layout.number_is_read(file, at + k, bytes)
  if end <= k + 3 { short_value(bytes, end - k) }
}

proof fn short_value(bytes: [u8], size: Int) {
  require 1 <= size <= min(3, bytes.size)

  spec (a, b, c) = (byte_at(bytes, 0), byte_at(bytes, 1), byte_at(bytes, 2))
  claim leb128.value(bytes, size)
    == Int(a & 0x7e) / 2 * 2
      + (if a & 1 != 0 { 1 } else { 0 })
      + (if size > 1 { Int(b & 0x7f) * 128 } else { 0 })
      + if size > 2 { Int(c & 0x7f) * 16_384 } else { 0 }

  one = u64(a & 127)
  two = one | (u64(b & 127) <<% 7)
  three = two | (u64(c & 127) <<% 14)
  prove leb128.value(bytes, 1) == one
  prove if size > 2 { leb128.value(bytes, 3) == three }
}

// Where reading pieces from `place` gets to, at the byte `k` of the block.
spec fn boundary_at(place: Boundary, block: [u8], bits: Masks, k: Int) -> Boundary {
  Boundary {
    at: place.at + k,
    start: place.start + sum_of_sizes(block, bits.first, k),
    stored: place.stored + sum_of_sizes(block, bits.first & ~bits.odd, k),
  }
}

proof fn link_is_read(file: [u8], place: Boundary, block: [u8], bits: Masks, end: Int, k: Int) {
  require bits.are_of(block), has_at(file, place.at, block), end < 64
  require has_bit(bits.first, k), is_link(bits, end, k)
  require is_boundary(file, boundary_at(place, block, bits, k))
  claim is_boundary(file, boundary_at(place, block, bits, piece_end(bits.continued, bits.odd, k)))

  unfold is_link(bits, end, k)
  (size_end, next) = (number_end(bits.continued, k), piece_end(bits.continued, bits.odd, k))

  nothing_is_added(block, bits.first, k + 1, next)
  short_number_is_read(file, place.at, block, bits, k)
  if has_bit(bits.odd, k) {
    short_number_is_read(file, place.at, block, bits, size_end)
    short_number_is_read(file, place.at, block, bits, size_end + 1)
  }

  prove size_at(block, k) > 0
  piece = boundary_at(place, block, bits, k)
  layout.piece_is_read(file, piece)
}

proof fn chain_is_read(file: [u8], place: Boundary, block: [u8], bits: Masks, end: Int, k: Int) {
  require bits.are_of(block), has_at(file, place.at, block), end < 64
  require every i in 0..64 {
    if has_bit(bits.first, i) { is_link(bits, end, i) }
  }

  require k == end or (k < end and has_bit(bits.first, k))
  require is_boundary(file, boundary_at(place, block, bits, k))
  decreases end - k
  claim is_boundary(file, boundary_at(place, block, bits, end))

  if k < end {
    link_is_read(file, place, block, bits, end, k)
    chain_is_read(file, place, block, bits, end, piece_end(bits.continued, bits.odd, k))
  }
}

proof fn block_is_skimmed(block: [u8], bits: Masks, found: Totals) {
  require bits.are_of(block), passes_checks(bits, found.encoded_size)
  require found.text_size == sum_of_sizes(block, bits.first, 64)
  require found.stored_size == sum_of_sizes(block, bits.first & ~bits.odd, 64)
  claim found.is_true_of(block)

  end = Int(found.encoded_size)
  stored = bits.first & ~bits.odd
  pieces_form_a_chain(bits, end)

  nothing_is_added(block, bits.first, end, 64)
  nothing_is_added(block, stored, end, 64)
  prove every file: List<u8> {
    every place: Boundary {
      if is_boundary(file, place) and has_at(file, place.at, block) {
        is_boundary(file, found.after(place))
      }
    }
  } by {
    chain_is_read(file, place, block, bits, end, 0)
  }
}
