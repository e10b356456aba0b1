import random

test "a search finds the nearest usable rank, whatever was set aside before" (seed: u32) {
  var rng = random.new(seed), candidates = Candidates.new(40, 3), added = List.filled(40, false)
  holders = List.filled_by(40, _ => rng.below(3))
  for _ in 0..30 {
    is_usable = List.filled_by(3, _ => rng.below(2) == 0)
    candidates.allow(is_usable)
    for _ in 0..rng.below(6) {
      rank = rng.below(40)
      candidates.add(rank)
      added[rank] = true
    }

    own = rng.below(40)
    copies = Copies { first: rng.below(own + 1), own, end: own + 1 + rng.below(40 - own), shift: 0 }
    usable = List
      .filled_by(copies.end - copies.first, i => copies.first + i)
      .filter(rank => added[rank] and is_usable[holders[rank]])

    for is_upward in [false, true] {
      var found = candidates.next(copies, own, is_upward)
      while found is some(rank) and not is_usable[holders[rank]] {
        candidates.pass_over(rank, holders[rank])
        found = candidates.next(copies, rank, is_upward)
      }

      beyond = usable.filter(rank => if is_upward { rank > own } else { rank < own })
      expect found.map(rank => Int(rank)) == beyond.min_by(rank => (rank - own).abs())
    }
  }
}
