// Finds every place in a text where a long passage begins that also occurs somewhere else.
import parallel
import ./rank_set { RankSet }
import ./suffix_array

pub type MinLength = Int where 1 <= it <= suffix_array.max_size

const no_rank = u32.max_value()
const lookahead = 24

// The suffix array, without the suffixes whose first `min_length` bytes occur only once. A *rank*
// is an index into what's left. Suffixes that share those bytes are side by side, and form
// a *group*. The closer two ranks are, the more their suffixes share.
pub type Repeats {
  pub readonly min_length: MinLength,
  pub readonly positions: List<u32>,  // for each rank
  ranks: List<u32>,                   // for each position in the text
  group_edges: RankSet,               // the first rank of each group, and the end of the last
}

pub fn find(text: [u8], min_length: MinLength) -> Repeats {
  var positions = suffix_array.build(text)
  joined = parallel.filled_by(
    text.size / 64 + 1,
    word => joined_to_previous(text, positions, word * 64, min_length),
  )

  var group_edges = RankSet.new(text.size + 1), count = 0
  for i in 0..text.size {
    is_joined = has_bit(joined, i)
    starts_group = (not is_joined) & has_bit(joined, i + 1)
    if starts_group { group_edges.add(count) }
    positions[count] = positions[i]
    count += Int(is_joined | starts_group)
  }

  group_edges.add(count)
  positions.truncate(count)
  positions.shrink_to_fit()
  Repeats { min_length, ranks: invert(positions, text.size), positions, group_edges }
}

// Returns a bit for each of 64 suffixes, which is set if it's in a group with the one before it.
fn joined_to_previous(text: [u8], suffixes: [u32], first: Int, min_length: MinLength) -> u64 {
  var bits = u64(0)
  for i in max(first, 1)..min(first + 64, suffixes.size) {
    if i + lookahead < suffixes.size {
      // The bytes to compare often straddle two cache lines.
      text.prefetch(suffixes[i + lookahead])
      text.prefetch(suffixes[i + lookahead] + min(min_length - 1, 64))
    }

    (previous, current) = (text[suffixes[i - 1]..], text[suffixes[i]..])
    is_joined = previous.size >= min_length and current.starts_with(previous[..min_length])
    bits |= u64(Int(is_joined)) << (i - first)
  }

  bits
}

fn has_bit(words: [u64], index: Int) -> Bool { (words[index / 64] >> (index % 64)) & 1 == 1 }

// Scattered writes cost far more than reading in order, so each part reads all of the positions and
// writes only its own.
fn invert(positions: [u32], size: Int) -> List<u32> {
  var ranks = List.filled(size, no_rank)
  ranks.parallel_chunks(size / 4 + 1, (start, edit part) => {
    for rank, position in positions {
      if start <= position < start + part.size { part[position - start] = u32(rank) }
    }
  })

  ranks
}

// Returns none unless the `min_length` bytes at `position` also occur somewhere else.
pub fn Repeats.rank(self, position: Int) -> Size? {
  if @ranks[position] == no_rank { none } else { @ranks[position] }
}

// Returns the first rank of a rank's group, and the one just past its end.
pub fn Repeats.group(self, rank: Size) -> (Size, Size) {
  first = @group_edges.before(rank + 1) else panic("the first rank starts a group")
  end = @group_edges.after(rank) else panic("the last group has an end")
  (first, end)
}

pub fn Repeats.prefetch_group(self, rank: Size) { @group_edges.prefetch(rank) }
