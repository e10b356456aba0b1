// A set of numbers below a fixed size, which finds a number's nearest members in a few steps.

// `levels[0]` has a bit for each number. Each level above has a bit for each word of the one below,
// which is set if that word isn't zero. The top level is one word.
pub type RankSet { levels: List<List<u64>> }

pub fn RankSet.new(size: Int) -> RankSet {
  var words = size / 64 + 1
  var levels: List<List<u64>> = [List.filled(words, u64(0))]
  while words > 1 {
    words = words / 64 + 1
    levels.push(List.filled(words, u64(0)))
  }

  RankSet { levels }
}

pub fn RankSet.add(edit self, rank: Size) {
  var index: Size = rank
  for edit level in @levels {
    was = level[index / 64]
    level[index / 64] = was | bit(index)
    if was != 0 { return }
    index /= 64
  }
}

pub fn RankSet.remove(edit self, rank: Size) {
  var index: Size = rank
  for edit level in @levels {
    level[index / 64] &= ~bit(index)
    if level[index / 64] != 0 { return }
    index /= 64
  }
}

// Asks for the memory that a later call with this rank will need.
pub fn RankSet.prefetch(self, rank: Size) { @levels[0].prefetch(rank / 64) }

// Returns the largest member that's less than `rank`.
pub fn RankSet.before(self, rank: Size) -> Size? {
  @nearest(rank, index => bit(index) - 1, word => 63 - word.leading_zeros())
}

// Returns the smallest member that's greater than `rank`.
pub fn RankSet.after(self, rank: Size) -> Size? {
  @nearest(rank, index => ~(bit(index) | (bit(index) - 1)), word => word.trailing_zeros())
}

// Climbs until a word has a bit on the wanted side, and then descends by the closest bits.
inline fn RankSet.nearest(
  self,
  rank: Size,
  side_mask: fn(Size) -> u64,
  closest_bit: fn(u64) -> Int,
) -> Size? {
  var index: Size = rank
  for height, level in @levels {
    word = level[index / 64] & side_mask(index)
    if word != 0 {
      index = index / 64 * 64 + closest_bit(word)
      for lower in reverse @levels[..height] { index = index * 64 + closest_bit(lower[index]) }
      return index
    }

    index /= 64
  }

  none
}

fn bit(index: Size) -> u64 { u64(1) << (index % 64) }
