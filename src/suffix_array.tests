import random

fn plain_build(text: [u8]) -> List<u32> {
  var suffixes = List.filled_by(text.size, at => u32(at))
  suffixes.sort_with((a, b) => text[a..].less(text[b..]))
  suffixes
}

expect build("banana") == [5, 3, 1, 0, 4, 2]
expect build("").is_empty()

test "matches a plain sort" (text: List<u8>) { expect build(text) == plain_build(text) }

test "matches a plain sort on every short text of three letters" {
  for size in 0..=8 {
    for number in 0..3.pow(size) {
      text = List.filled_by(size, digit => u8(number / 3.pow(digit) % 3))
      expect build(text) == plain_build(text)
    }
  }
}

test "matches a plain sort on texts that are longer than a block" (seed: u8, size: u8) {
  var rng = random.new(seed)
  letters = 2 + rng.below(4)
  text = List.filled_by(Int(size) * 5, _ => u8(255 - rng.below(letters)))
  expect build(text) == plain_build(text)
}

// A Fibonacci word repeats itself at every scale, so it takes the most levels of recursion.
test "matches a plain sort on texts that repeat themselves" {
  var shorter = "a", word = "ab"
  while word.size < 2000 { (shorter, word) = (word, word + shorter) }
  for text in [word, "a".repeat(700), "ab".repeat(700), "ba".repeat(700), "abc".repeat(500)] {
    expect build(text) == plain_build(text)
  }
}
