import random

// Returns the positions in the same group as this one.
fn Repeats.occurrences(self, position: Int) -> List<u32> {
  (first, end) = @group(@rank(position) else return [])
  @positions[first..end].sorted()
}

test "a passage's group has each place where it occurs" {
  repeats = find("the act, the actor, the art", 7)
  expect repeats.occurrences(0) == [0, 9]
  expect repeats.occurrences(1).is_empty()
  expect repeats.occurrences(20).is_empty()
}

test "matches a plain search" (seed: u8, size: u8) {
  var rng = random.new(seed)
  min_length = 1 + rng.below(9)
  text = List.filled_by(size, _ => u8(rng.below(2)))
  repeats = find(text, min_length)
  for position in 0..text.size {
    var expected = List<u32>()
    if text.slice(position, position + min_length) is some(passage) {
      for other in 0..text.size {
        if text[other..].starts_with(passage) { expected.push(u32(other)) }
      }
    }

    if expected.size < 2 { expected.clear() }
    expect repeats.occurrences(position) == expected
    if repeats.rank(position) is some(rank) { expect repeats.positions[rank] == position }
  }
}
