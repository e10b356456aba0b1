// Finds every place in a text where a long passage begins that also occurs somewhere else.
import parallel
import ./anchors
import ./rank_set { RankSet }
import ./suffix_array

pub type MinLength = Int where 1 <= it <= suffix_array.max_size

const lookahead = 48
const inverted_parts = 4

// The suffix array, with only the anchors whose first `min_length` bytes occur more than once. A
// *rank* is an index into what's left. Suffixes that share those bytes are side by side, and form
// a *group*. The closer two ranks are, the more their suffixes share.
pub type Repeats {
  pub readonly min_length: MinLength,
  positions: List<u32>,  // for each rank
  is_anchor: List<u64>,  // a bit for each position in the text, and one that's set for its end
  ranks: List<u32>,      // for each anchor, in the order of the text
  group_edges: RankSet,  // the first rank of each group, and the end of the last
}

pub fn find(text: [u8], min_length: MinLength) -> Repeats {
  among(text, anchors.build(text, min_length), min_length)
}

// `positions` has the text's anchors, in the order of their suffixes.
pub fn among(text: [u8], take positions: List<u32>, min_length: MinLength) -> Repeats {
  joined = parallel.filled_by(
    positions.size / 64 + 1,
    word => joined_to_previous(text, positions, word * 64, min_length),
  )

  var group_edges = RankSet.new(positions.size + 1), count = 0
  for i in 0..positions.size {
    is_joined = has_bit(joined, i)
    starts_group = (not is_joined) & has_bit(joined, i + 1)
    if starts_group { group_edges.add(count) }
    positions[count] = positions[i]
    count += Int(is_joined | starts_group)
  }

  group_edges.add(count)
  positions.truncate(count)
  positions.shrink_to_fit()

  var is_anchor = List.filled(text.size / 64 + 1, u64(0))
  ranks = invert(positions, edit is_anchor)
  is_anchor[text.size / 64] |= bit(text.size)
  Repeats { min_length, positions, is_anchor, ranks, group_edges }
}

// Returns a bit for each of 64 suffixes, which is set if it's in a group with the one before it.
fn joined_to_previous(text: [u8], suffixes: [u32], first: Int, min_length: MinLength) -> u64 {
  var bits = u64(0)
  for i in max(first, 1)..min(first + 64, suffixes.size) {
    if i + lookahead < suffixes.size {
      // The bytes to compare often straddle two cache lines.
      text.prefetch(suffixes[i + lookahead])
      text.prefetch(suffixes[i + lookahead] + min(min_length - 1, 64))
    }

    (previous, current) = (text[suffixes[i - 1]..], text[suffixes[i]..])
    is_joined = previous.size >= min_length and current.starts_with(previous[..min_length])
    bits |= u64(Int(is_joined)) << (i - first)
  }

  bits
}

fn bit(index: Size) -> u64 { u64(1) << (index % 64) }
fn has_bit(words: [u64], index: Size) -> Bool { words[index / 64] & bit(index) != 0 }

// Marks the positions, and returns their ranks in the order of the text. Scattered writes cost far
// more than reading in order, so each part reads all of the positions and writes only its own.
fn invert(positions: [u32], edit marks: [u64]) -> List<u32> {
  bounds = List.filled_by(inverted_parts + 1, part => marks.size * part / inverted_parts)

  // For each word of each part, and for the part's end, this counts the part's earlier marks.
  counts = parallel.map_parts(edit marks, bounds, (part, edit words) => {
    each_within(positions, bounds[part] * 64, words.size * 64, (_, at) => words[at / 64] |= bit(at))

    var earlier = List.filled(words.size + 1, u32(0))
    for i, word in words { earlier[i + 1] = earlier[i] + u32(word.count_ones()) }
    earlier
  })

  var first_numbers: List<Int> = [0]
  for part, earlier in counts {
    first_numbers.push(first_numbers[part] + earlier[earlier.size - 1])
  }

  var ranks = List.filled(positions.size, u32(0))
  parallel.parts(edit ranks, first_numbers, (part, edit own) => {
    words = marks[bounds[part]..bounds[part + 1]]
    each_within(positions, bounds[part] * 64, words.size * 64, (rank, at) => {
      own[counts[part][at / 64] + (words[at / 64] & (bit(at) - 1)).count_ones()] = rank
    })
  })

  ranks
}

// Visits each position that's within `size` after `start`, with its rank and its distance from
// there. Which those are is unpredictable, so they're gathered a block at a time with no branches.
inline fn each_within(positions: [u32], start: Int, size: Int, visit: fn(u32, Size)) {
  var found = [u32(0); 1024]
  for block in 0..positions.size by found.size {
    var count = 0
    for rank in block..min(block + found.size, positions.size) {
      found[count] = u32(rank)
      count += Int((positions[rank] >= start) & (positions[rank] < start + size))
    }

    for rank in found[..count] { visit(rank, positions[rank] - start) }
  }
}

// `number` counts the anchors in the order of the text. The text's end follows the last of them.
pub data Anchor { position: Size, number: Size }

pub fn Repeats.anchor_count(self) -> Size { @ranks.size }

pub fn Repeats.first_anchor(self) -> Anchor { Anchor { position: @marked_from(0), number: 0 } }

pub inline fn Repeats.anchor_after(self, anchor: Anchor) -> Anchor {
  Anchor { position: @marked_from(anchor.position + 1), number: anchor.number + 1 }
}

inline fn Repeats.marked_from(self, position: Size) -> Size {
  var index = position / 64, word = @is_anchor[position / 64] & ~(bit(position) - 1)
  while word == 0 {
    index += 1
    word = @is_anchor[index]
  }

  index * 64 + word.trailing_zeros()
}

pub fn Repeats.rank(self, anchor: Anchor) -> Size { @ranks[anchor.number] }

// Returns the start and the end of the positions between the anchor that has this rank and the
// next. It gives up if there are many more than `limit`.
pub fn Repeats.stretch(self, rank: Size, limit: Size) -> (Size, Size)? {
  start: Size = @positions[rank] + 1
  words = @is_anchor[start / 64..].first_items(limit / 64 + 2)
  is_short = words[0] >= bit(start) or words[1..].any(word => word != 0)
  if is_short { (start, @marked_from(start)) } else { none }
}

// The places where the `min_length` bytes at some position occur, in the order of their suffixes.
// Each is `shift` bytes on from an anchor whose rank is in `first..end`, and `own` is the
// position's.
pub data Copies { first: Size, own: Size, end: Size, shift: Size }

// `anchor` is the latest one that isn't after `at`.
pub fn Repeats.copies(self, text: [u8], anchor: Anchor, at: Int) -> Copies {
  (own, shift) = (@rank(anchor), at - anchor.position)
  first = @group_edges.before(own + 1) else panic("the first rank starts a group")
  end = @group_edges.after(own) else panic("the last group has an end")
  if shift == 0 { return Copies { first, own, end, shift } }

  @prefetch_neighbors(text, own, shift)
  passage = text[at..][..@min_length]
  below = count_while(own - first, i => occurs(passage, text, @positions[own - 1 - i] + shift))
  above = count_while(end - own - 1, i => occurs(passage, text, @positions[own + 1 + i] + shift))
  Copies { first: own - below, own, end: own + 1 + above, shift }
}

// Counts the numbers below `limit` that pass a test, which are the lowest. There are usually few,
// so the steps start small.
inline fn count_while(limit: Int, passes: fn(Int) -> Bool) -> Int {
  var count = 0, step = 1
  while count + step <= limit and passes(count + step - 1) {
    count += step
    step = count
  }

  while step > 1 {
    step /= 2
    if count + step <= limit and passes(count + step - 1) { count += step }
  }

  count
}

fn occurs(passage: [u8], text: [u8], at: Int) -> Bool {
  at <= text.size and text[at..].starts_with(passage)
}

pub fn Repeats.position(self, copies: Copies, rank: Int) -> Size { @positions[rank] + copies.shift }

// Neighboring anchors have unrelated ranks, so most of a walk through them would go on waiting for
// memory if it didn't ask for it in advance.
pub inline fn Repeats.prefetch_beyond(self, text: [u8], anchor: Anchor) {
  if anchor.number + lookahead >= @ranks.size { return }

  @positions.prefetch(Int(@ranks[anchor.number + lookahead]) - 1)
  @positions.prefetch(Int(@ranks[anchor.number + lookahead]) + 1)
  @group_edges.prefetch(@ranks[anchor.number + lookahead])
  @prefetch_neighbors(text, @ranks[anchor.number + lookahead / 2], 0)
}

inline fn Repeats.prefetch_neighbors(self, text: [u8], rank: Int, shift: Int) {
  for position in @positions[max(rank - 1, 0)..].first_items(3) {
    text.prefetch(position + shift)
    text.prefetch(position + shift + 40)
  }
}
