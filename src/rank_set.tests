// These numbers are at the edges of the words of every level.
const ranks: List<Size> = [0, 1, 63, 64, 65, 127, 4095, 4096, 4097, 100_000, 262_143, 262_144]

type Step = add(u8) | remove(u8)

test "matches a plain set" (steps: List<Step>) {
  var set = RankSet.new(262_145), plain = Set<Size>()
  for step in steps {
    match step {
      :add(choice) => {
        set.add(ranks[choice % ranks.size])
        plain.add(ranks[choice % ranks.size])
      }
      :remove(choice) => {
        set.remove(ranks[choice % ranks.size])
        _ = plain.swap_remove(ranks[choice % ranks.size])
      }
    }

    for rank in ranks {
      expect set.before(rank) == plain.keys().filter(member => member < rank).max()
      expect set.after(rank) == plain.keys().filter(member => member > rank).min()
    }
  }
}

expect RankSet.new(1).before(0) is none and RankSet.new(1).after(0) is none
