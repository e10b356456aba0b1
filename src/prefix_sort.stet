// Sorts all the positions of a text by their next few bytes, which are their *prefixes*. Positions
// that have the same prefix form a *group*.
//
// If the same byte comes before each member of a group, the group is *implied*: it's just some
// neighbors in the suffix array, each moved on by one byte, and it's in the same order as they are.
// Inside a repeated passage nearly every group is, so only the others are kept.
import masks
import parallel
import cpu/filters
import cpu/simd512
import sorted/numbers
import ./buckets { Layout, Pile, Prefix, before_bits }
import ./pair_code { key_bits }

const pile_count = 4
const batch_count = 64
const lookahead = 128

pub data Limits {
  max_kept: Int,  // for the positions that are kept, and also for those in one pass
  bucket_size: Int = 12_000,

  // A group that's much larger than this is kept even if it's implied, as it would be slow to
  // search.
  large_group: Size = 1024,
}

// Each group runs from the end of the one before it. Its members are in no particular order.
pub data Groups { positions: List<u32> = [], ends: List<u32> = [] }

fn Groups.extend(edit self, positions: [u32], ends: [u32]) {
  for end in ends { @ends.push(u32(@positions.size + end)) }
  @positions.extend(positions)
}

// Returns the groups of two or more that aren't implied, in order, or none if that's over the
// limit.
pub fn sort(text: [u8], prefix: Prefix, limits: Limits) -> Groups? {
  if text.size < prefix { return Groups {} }

  layout = Layout.new(text, prefix, limits.bucket_size)
  largest_pass = layout.passes.map(pass => pass.size).max() else panic("there's always a pass")
  if largest_pass > limits.max_kept { return none }

  // A pile has room for twice its share, which costs nothing unless it's used.
  var piles = List.filled_by(pile_count, _ => Pile.new(2 * largest_pass / pile_count))
  var groups = Groups {}
  count = text.size - prefix + 1
  for pass in layout.passes {
    piles.parallel_each((i, edit pile) => {
      pile.deal(text, count * i / pile_count, count * (i + 1) / pile_count, layout, pass)
    })

    filled = List
      .filled_by(pass.bucket_count, bucket => bucket)
      .filter(bucket => piles.any(pile => pile.has_any(bucket)))
    batches = filled.chunks(filled.size / batch_count + 1).list()
    sorted = parallel.map(batches, batch => {
      var sorter = Sorter { large_group: limits.large_group }
      for bucket in batch { sorter.sort_bucket(text, layout, piles, bucket) }
      take sorter.found
    })

    for found in sorted { groups.extend(found.positions, found.ends) }
    if groups.positions.size > limits.max_kept { return none }
  }

  groups
}

// A bucket is sorted in rounds: first by its keys, and then by a few more bytes at a time. A *tie*
// is a run of positions that are equal so far, and only those that aren't implied go on to the next
// round. The loops run over all of a round's ties at once, as most ties are very short.
type Sorter {
  large_group: Size,
  found: Groups = Groups {},

  // A word has what's compared in its top bits, and an index into the next two lists below that.
  words: List<u64> = [],
  positions: List<u32> = [],

  // A note has the byte before the position, and above that, how many bytes have been compared.
  notes: List<u16> = [],

  // The rest is scratch space.
  sorted_notes: List<u16> = [],
  next_positions: List<u32> = [],
  links: List<Links> = [],
  members: List<u32> = [],
  tie_starts: List<u32> = [],
  compared: List<u8> = [],  // for each tie
}

// A vector may read or write this far past the last item that's in use.
const slack = 65

simd fn Sorter.sort_bucket(edit self, text: [u8], layout: Layout, piles: [Pile], bucket: Int) {
  @words.clear()
  @positions.clear()
  for pile in piles { pile.collect(bucket, edit @words, edit @positions) }

  var size: Size = @words.size
  @make_room(size)
  bits = first_words(edit @words[..size], edit @notes[..size])
  numbers.sort_u64s(edit @words[..size])
  var tie_count = @keep_open_ties(edit size)
  @note_settled(text, layout, bits, tie_count)

  while @compared[..tie_count].any(compared => compared < layout.prefix) {
    @sort_ties(text, layout.prefix, size, tie_count)
    tie_count = @keep_open_ties(edit size)
    for tie, start in @tie_starts[..tie_count] { @compared[tie] = u8(@notes[start] >> before_bits) }
  }

  @found.extend(@positions[..size], @tie_starts[1..tie_count + 1])
}

fn Sorter.make_room(edit self, size: Size) {
  @words.grow_to(size + slack, 0)
  @notes.grow_to(size, 0)
  @sorted_notes.grow_to(size + slack, 0)
  @links.grow_to(size.ceil_div(64), Links {})
  @members.grow_to(size + slack, 0)
  @tie_starts.grow_to(size / 2 + 1, 0)
  @compared.grow_to(size / 2, 0)
}

fn index_bits(size: Size) -> Int { u32(size).bit_width() }
fn top_bits(count: Int) -> u64 { ~(u64.max_value() >> count) }

// Turns keys into words, and returns how many bits of each key that takes into account.
simd fn first_words(edit keys: [u64], edit notes: [u16]) -> Int {
  require notes.size == keys.size

  simd512.enable()
  var differing = u64(0)
  for key in keys { differing |= key ^ keys[0] }

  common_bits = min(differing.leading_zeros(), key_bits)
  bits = min(common_bits + 64 - index_bits(keys.size), key_bits)
  mask = top_bits(bits)
  for i, edit key in keys {
    notes[i] = u16(key % (1 << before_bits))
    key = ((key & mask) <<% common_bits) | u64(i)
  }

  bits
}

// Works out how many bytes the first round has compared in each tie.
simd fn Sorter.note_settled(edit self, text: [u8], layout: Layout, bits: Int, tie_count: Int) {
  for start in @tie_starts[..tie_count] {
    text.prefetch(Int(@positions[start]) + 2)
    text.prefetch(Int(@positions[start]) + 1 + pair_code.max_key_bytes)
  }

  for tie, start in @tie_starts[..tie_count] {
    bytes = layout.key_bytes(text, @positions[start])
    @compared[tie] = u8(2 + layout.code.bytes_settled(bytes, bits))
  }
}

// A member is a place among the sorted words, with this bit set if it's the first of its tie.
const first_bit = 31

// Drops the positions that are alone or in an implied tie, and returns how many ties are left.
fn Sorter.keep_open_ties(edit self, edit size: Size) -> Int {
  index_mask = (u64(1) << index_bits(size)) - 1
  look_up_notes(@words[..size], index_mask, @notes, edit @sorted_notes[..size])
  link(@words, @sorted_notes, size, @large_group, edit @links[..size.ceil_div(64)])
  size = list_members(@links[..size.ceil_div(64)], edit @members)

  @next_positions.grow_to(size, 0)
  var tie_count = 0
  for i, member in @members[..size] {
    place = member % (1 << first_bit)
    @next_positions[i] = @positions[u32.wrap(@words[place] & index_mask)]
    @notes[i] = @sorted_notes[place]
    @tie_starts[tie_count] = u32(i)
    tie_count += member >> first_bit
  }

  @tie_starts[tie_count] = u32(size)
  swap(edit @positions, edit @next_positions)
  tie_count
}

fn look_up_notes(words: [u64], index_mask: u64, notes: [u16], edit sorted_notes: [u16]) {
  require sorted_notes.size == words.size

  for i, word in words { sorted_notes[i] = notes[u32.wrap(word & index_mask)] }
}

// Each mask has a bit for each of 64 sorted words. `joined` says that it ties with the next word,
// and `open` that the tie isn't implied, going by this word and those after it.
data Links { joined: u64 = 0, open: u64 = 0 }

simd fn link(words: [u64], notes: [u16], size: Size, large_group: Size, edit links: [Links]) {
  simd512.enable()
  tie_limit = u64(1) << index_bits(size)
  var open = u64(0)
  for block in reverse 0..links.size {
    at = block * 64
    var joined = ties_with_next(words[at..][..65], tie_limit)
    if at + 64 >= size { joined &= (u64(1) << (size - 1 - at)) - 1 }

    row = notes[at..][..65]
    is_large = at + large_group < size and words[at] ^ words[at + large_group] < tie_limit
    open = masks.bitmask_x64(k => row[k] != row[k + 1]) | (open <<% 63) | u64(Int(is_large))
    open &= joined

    // Each bit is spread to the start of its tie, twice as far at each step.
    var unbroken = joined
    for step in 0..6 {
      open |= (open >> (1 << step)) & unbroken
      unbroken &= unbroken >> (1 << step)
    }

    links[block] = Links { joined, open }
  }
}

inline fn ties_with_next(words: [u64], tie_limit: u64) -> u64 {
  require words.size == 65

  var mask = u64(0)
  for part in 0..8 {
    var bits = u8(0)
    for k in 0..8 {
      bits |= if words[part * 8 + k] ^ words[part * 8 + k + 1] < tie_limit { u8(1) << k } else { 0 }
    }

    mask |= u64(bits) << (part * 8)
  }

  mask
}

// Lists the members of the open ties, and returns how many there are.
simd fn list_members(links: [Links], edit members: [u32]) -> Size {
  simd512.enable()
  var count = 0, joined_before = u64(0), carry = u64(0), row = [u32(0); 16]
  for block, Links { joined, open } in links {
    // Adding an open tie's first bit carries through the tie, and so flips each member's bit.
    firsts = ~((joined <<% 1) | joined_before)
    sum = joined +% ((open & firsts) | carry)
    (joined_before, carry) = (joined >> 63, u64(Int(sum < joined)))
    for part in 0..4 {
      (base, flags) = (u32(block * 64 + part * 16), u32.wrap(firsts >> (part * 16)))
      for k in 0..16 { row[k] = base | u32(k) | ((flags >> k) <<% first_bit) }
      chosen = ((sum ^ joined) >> (part * 16)) & 0xffff
      count = filters.append_selected_u32(row, chosen, edit members, count)
    }
  }

  count
}

// Sorts each tie by its next few bytes, or again by the last few if it has reached the prefix's
// end. A word begins with the low bits of its tie's number, so that several ties are sorted at
// once.
simd fn Sorter.sort_ties(edit self, text: [u8], prefix: Prefix, size: Size, tie_count: Int) {
  tie_bits = min(32 - index_bits(size), 4)
  step = (64 - tie_bits - index_bits(size)) / 8

  // Each member is replaced by where its next bytes are.
  edit offsets = @members[..size]
  var tie = -1
  for i, edit offset in offsets {
    tie += offset >> first_bit
    compared = min(@compared[tie] + step, prefix)
    @notes[i] = @notes[i] % (1 << before_bits) + u16(compared << before_bits)
    @words[i] = (u64(tie) <<% (64 - tie_bits)) | u64(i)
    offset = u32(@positions[i] + compared - step)
  }

  for offset in offsets.first_items(lookahead) { prefetch_word(text, offset) }
  mask = top_bits(8 * step)
  for i, edit word in @words[..size] {
    if i + lookahead < size { prefetch_word(text, offsets[i + lookahead]) }
    word |= (padded_word(text, offsets[i]) & mask) >> tie_bits
  }

  for first in 0..tie_count by 1 << tie_bits {
    end = @tie_starts[min(first + (1 << tie_bits), tie_count)]
    numbers.sort_u64s(edit @words[@tie_starts[first]..end])
  }
}

inline fn prefetch_word(text: [u8], at: u32) {
  text.prefetch(at)
  text.prefetch(Int(at) + 7)
}

// Returns the 8 bytes at `at`, with zeros for any that are past the end of the text.
inline fn padded_word(text: [u8], at: Int) -> u64 {
  text.be64(at) else (text.load_be64(text.size - 8) <<% (8 * (at + 8 - text.size)))
}
