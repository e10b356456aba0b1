// Deals a text's positions into *buckets*, which are ranges of its suffix array that are small
// enough to sort in a core's cache. To save memory, each *pass* over the text fills only some.
import masks
import cpu/filters
import cpu/simd512
import ./pair_code { PairCode, pair_count }

// How many bytes of each suffix are compared: a pair, and then enough for a key.
pub const min_prefix = 2 + pair_code.min_key_bytes
pub const max_prefix = 32
pub type Prefix = Int where min_prefix <= it <= max_prefix

// More passes would take less memory, and more time.
const wanted_passes = 16

const samples_per_bucket = 12
const max_cell_bits = 15
const lookahead = 64

// A pass takes the positions that begin with a range of pairs. Its size is an estimate.
pub data Pass { first_pair: u16, last_pair: u16, bucket_count: Int = 0, size: Int = 0 }

// The positions that begin with one pair are divided into *cells*, by the top bits of their keys. A
// bucket is one or more cells of the same pair.
data Cells { first: u32, bits: u32 }

inline fn Cells.of(self, key: u64) -> Int { @first + Int((key >> 32) >> (32 - Int(@bits & 31))) }

pub type Layout {
  pub readonly prefix: Prefix,
  pub readonly code: PairCode,
  pub readonly passes: List<Pass> = [],
  cells: List<Cells>,       // for each pair
  buckets: List<u16> = [],  // for each cell, counting from the start of its pass
} where cells.size == pair_count

// Aims at buckets of `bucket_size` positions, going by a sample. A poor sample only costs time.
pub fn Layout.new(text: [u8], prefix: Prefix, bucket_size: Int) -> Layout {
  require text.size >= prefix

  position_count = text.size - prefix + 1
  stride = max(bucket_size / samples_per_bucket, position_count / pair_code.max_total_count + 1)

  // The steps are uneven, so that they can't keep time with the text.
  samples = List.filled_by(position_count / stride, i => i * stride + i * 40_503 / 64 % stride)
  var counts = List.filled(pair_count, u32(0))
  each_prefix(text, samples, prefix, bytes => counts[bytes.load_be16(0)] += 1)

  var cells = List<Cells>(), cell_count = 0
  for count in counts {
    bits = if count <= samples_per_bucket { 0 } else { min(count.bit_width() + 1, max_cell_bits) }
    cells.push(Cells { first: u32(cell_count), bits: u32(bits) })
    cell_count += 1 << bits
  }

  var layout = Layout { prefix, code: PairCode.new(counts), cells }
  var cell_counts = List.filled(cell_count, u32(0))
  each_prefix(text, samples, prefix, bytes => {
    key = layout.code.key(layout.key_bytes(bytes, 0))
    cell_counts[layout.cells[bytes.load_be16(0)].of(key)] += 1
  })

  var pass = Pass { first_pair: 0, last_pair: 0 }
  for pair, count in counts {
    size = Int(count) * stride
    is_full = pass.size > 0 and size > 0 and pass.size + size > position_count / wanted_passes
    if is_full or pass.bucket_count >= 1 << max_cell_bits {
      layout.passes.push(replace(edit pass, Pass { first_pair: u16(pair), last_pair: u16(pair) }))
    }

    pass.bucket_count = layout.add_buckets(pair, cell_counts, pass.bucket_count)
    pass.last_pair = u16(pair)
    pass.size += size
  }

  layout.passes.push(pass)
  layout
}

inline fn each_prefix(text: [u8], positions: [Int], prefix: Prefix, visit: fn([u8])) {
  for i, at in positions {
    if positions.get(i + lookahead) is some(ahead) {
      text.prefetch(ahead)
      text.prefetch(ahead + min_prefix)
    }

    visit(text[at..at + prefix])
  }
}

// Gathers a pair's cells into buckets that are numbered from `first`, and returns the next number.
fn Layout.add_buckets(edit self, pair: Int, cell_counts: [u32], first: Int) -> Int {
  var bucket = first, filled = 0
  for count in cell_counts[@cells[pair].first..][..1 << Int(@cells[pair].bits)] {
    if filled > 0 and count > 0 and filled + count > samples_per_bucket {
      (bucket, filled) = (bucket + 1, 0)
    }

    @buckets.push(u16(bucket))
    filled += count
  }

  bucket + 1
}

// Returns the bytes that a position's key is made from. Its bucket stands for the pair before them.
pub inline fn Layout.key_bytes(self, text: [u8], at: Int) -> [u8] {
  text[at + 2..at + min(@prefix, 2 + pair_code.max_key_bytes)]
}

// The low bits of a key hold the byte before its position, or 256 at the start of the text.
pub const before_bits = 9

const chunk_size = 256

// Positions are selected a block at a time, and dealt when there are at least `min_hand`.
const block_size = 1024
const min_hand = 128
const max_hand = min_hand + block_size + 32

// What one part of the text adds to the buckets of a pass. Each bucket has a chain of chunks.
pub type Pile {
  keys: List<u64> = [],
  positions: List<u32> = [],
  ends: List<u32> = [],          // for each bucket, where its latest chunk ends, or 0
  earlier_ends: List<u32> = [],  // the same for each chunk, of the one before it in its chain
  chunk_count: Size = 0,
}

pub fn Pile.new(capacity: Int) -> Pile {
  var pile = Pile {}
  pile.keys.reserve(capacity)
  pile.positions.reserve(capacity)
  pile
}

// Replaces what the pile holds with those of the positions `start..end` that are in the pass.
pub simd fn Pile.deal(edit self, text: [u8], start: Size, end: Size, layout: Layout, pass: Pass) {
  simd512.enable()
  @ends.clear()
  @ends.grow_to(pass.bucket_count, 0)
  @chunk_count = 0

  // Each step has a loop of its own, since the processor overlaps short ones better.
  var hand = [u32(0); max_hand], keys = [u64(0); max_hand], next = start
  var pairs = [u16(0); max_hand], buckets = [u16(0); max_hand]
  while next < end {
    count = select(text[..end + 1], edit next, pass, edit hand)
    for i, at in hand[..count] {
      text.prefetch(Int(at) + 4 * block_size)
      before: u64 = if at == 0 { 256 } else { text[at - 1] }
      keys[i] = layout.code.key(layout.key_bytes(text, at)) | before
      pairs[i] = text.load_be16(at)
    }

    for i, key in keys[..count] { buckets[i] = layout.buckets[layout.cells[pairs[i]].of(key)] }
    @add(buckets[..count], keys[..count], hand[..count])
  }
}

// Fills `hand` with the pass's next positions from `at` on, and returns how many there are.
inline fn select(text: [u8], edit at: Size, pass: Pass, edit hand: [u32; max_hand]) -> Int {
  // An offset has to fit in a byte, so a block is taken in quarters.
  var count = 0, offsets = [[u8(0); 256 + 64]; 4], sizes = [0; 4]
  while count < min_hand and at + block_size < text.size {
    block = text[at..at + block_size + 1]
    for quarter in 0..4 {
      sizes[quarter] = select_offsets(block[quarter * 256..][..257], pass, edit offsets[quarter])
    }

    for quarter, size in sizes {
      base = u32(at)
      for k in 0..32 { hand[count..][..32][k] = base + offsets[quarter][k] }
      for k in 32..size { hand[count + k] = base + offsets[quarter][k] }
      count += size
      at += 256
    }
  }

  if count >= min_hand { return count }

  while at < text.size - 1 {
    hand[count] = u32(at)
    count += Int(pass.first_pair <= text.load_be16(at) <= pass.last_pair)
    at += 1
  }

  count
}

inline fn select_offsets(bytes: [u8], pass: Pass, edit offsets: [u8; 256 + 64]) -> Int {
  require bytes.size == 257

  (low, high) = (pass.first_pair.be_bytes(), pass.last_pair.be_bytes())
  var size = 0, row = [u8(0); 64]
  for part in 0..4 {
    (first, second) = (bytes[part * 64..][..64], bytes[part * 64 + 1..][..64])
    is_high_enough = masks.bitmask_x64(k => first[k] > low[0])
      | (masks.bitmask_x64(k => first[k] == low[0]) & masks.bitmask_x64(k => second[k] >= low[1]))
    is_low_enough = masks.bitmask_x64(k => first[k] < high[0])
      | (masks.bitmask_x64(k => first[k] == high[0]) & masks.bitmask_x64(k => second[k] <= high[1]))
    for k in 0..64 { row[k] = u8(part * 64 + k) }
    size = filters.append_selected_u8(row, is_high_enough & is_low_enough, edit offsets, size)
  }

  size
}

inline fn Pile.add(edit self, buckets: [u16], keys: [u64], positions: [u32]) {
  require keys.size == buckets.size, positions.size == buckets.size

  // Making room first keeps calls out of the loop.
  @earlier_ends.grow_to(@chunk_count + buckets.size, 0)
  @keys.grow_to(@earlier_ends.size * chunk_size, 0)
  @positions.grow_to(@earlier_ends.size * chunk_size, 0)
  for i, bucket in buckets {
    var place = Int(@ends[bucket])
    if place % chunk_size == 0 {
      @earlier_ends[@chunk_count] = @ends[bucket]
      place = @chunk_count * chunk_size
      @chunk_count += 1
    }

    (@keys[place], @positions[place], @ends[bucket]) = (keys[i], positions[i], u32(place + 1))
    @keys.prefetch(place + 16)
    @positions.prefetch(place + 16)
  }
}

pub fn Pile.has_any(self, bucket: Int) -> Bool { @ends[bucket] > 0 }

// Appends the pile's share of a bucket.
pub fn Pile.collect(self, bucket: Int, edit keys: List<u64>, edit positions: List<u32>) {
  var end = Int(@ends[bucket])
  while end > 0 {
    chunk = (end - 1) / chunk_size
    earlier = Int(@earlier_ends[chunk])
    for back in 1..chunk_size by 8 { @keys.prefetch(earlier - back) }
    for back in 1..chunk_size by 16 { @positions.prefetch(earlier - back) }
    keys.extend(@keys[chunk * chunk_size..end])
    positions.extend(@positions[chunk * chunk_size..end])
    end = earlier
  }
}
