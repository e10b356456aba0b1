import random
import ./samples

// Returns the copies of a position in the order of their suffixes, if it has any besides itself.
fn Repeats.occurrences(self, text: [u8], position: Int) -> List<u32> {
  var anchor = @first_anchor()
  if anchor.position > position or position + @min_length > text.size { return [] }
  while @anchor_after(anchor).position <= position { anchor = @anchor_after(anchor) }

  copies = @copies(text, anchor, position)
  expect @position(copies, copies.own) == position
  if copies.end - copies.first == 1 { return [] }
  List.filled_by(copies.end - copies.first, i => u32(@position(copies, copies.first + i)))
}

test "a passage's group has each place where it occurs" {
  text = "the act, the actor, the art"
  repeats = find(text, 7)
  expect repeats.occurrences(text, 0) == [0, 9]
  expect repeats.occurrences(text, 1).is_empty()
  expect repeats.occurrences(text, 20).is_empty()
}

test "matches a plain search" (seed: u8, size: u8) {
  var rng = random.new(seed)
  min_length = 1 + rng.below(9)
  text = List.filled_by(size, _ => u8(rng.below(2)))
  repeats = find(text, min_length)
  for position in 0..text.size {
    var expected = List<u32>()
    if text.slice(position, position + min_length) is some(passage) {
      for other in 0..text.size {
        if text[other..].starts_with(passage) { expected.push(u32(other)) }
      }
    }

    if expected.size < 2 { expected.clear() }
    expect repeats.occurrences(text, position).sorted() == expected
  }
}

test "the anchors give every position the copies that the whole suffix array does" (seed: u32) {
  var rng = random.new(seed)
  text = samples.invent_text(rng.below(1200), edit rng)
  min_length = 16 + rng.below(30)
  whole = among(text, suffix_array.build(text), min_length)
  anchored = samples.repeats_by_anchors(text, min_length, 1 + rng.below(50))
  for position in 0..text.size {
    expect anchored.occurrences(text, position) == whole.occurrences(text, position)
  }
}
