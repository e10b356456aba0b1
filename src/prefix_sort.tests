import random
import ./samples
import ./suffix_array

// Returns every group of two or more in the whole suffix array.
fn plain_groups(text: [u8], prefix: Prefix) -> List<List<u32>> {
  suffixes = suffix_array.build(text).filter(at => at + prefix <= text.size)
  suffixes
    .chunks_by(at => text[at..][..prefix].list())
    .map(group => group.sorted())
    .filter(group => group.size > 1)
}

fn is_implied(text: [u8], group: [u32]) -> Bool {
  not group.has(0) and group.all(at => text[at - 1] == text[group[0] - 1])
}

fn Groups.lists(self) -> List<List<u32>> {
  List.filled_by(@ends.size, i => @positions[(@ends.get(i - 1) else 0)..@ends[i]].sorted())
}

test "the groups are those of the whole suffix array that aren't implied" (seed: u32) {
  var rng = random.new(seed)
  prefix: Prefix = 16 + rng.below(17)
  text = samples.invent_text(rng.below(6000), edit rng)
  limits = Limits { max_kept: 6000, bucket_size: 1 + rng.below(3000), large_group: 6000 }
  expect sort(text, prefix, limits)?.lists()
    == plain_groups(text, prefix).filter(group => not is_implied(text, group))
}

// A word has room for fewer bytes as a bucket grows, so each size takes its own steps.
test "the groups are right in buckets of any size" {
  set_time_limit(120s)

  size = each(5_000, 100_000, 1_400_000)
  var rng = random.new(size), text = List<u8>()
  while text.size < size {
    // Nearly every position begins with the same pair, and so is in the same bucket.
    text.grow_by(rng.below(24), 0)
    text.push(u8(1 + rng.below(255)))
  }

  limits = Limits { max_kept: 2 * size, bucket_size: 1 << 30, large_group: size }
  expect sort(text, 29, limits)?.lists()
    == plain_groups(text, 29).filter(group => not is_implied(text, group))
}

test "a text that's shorter than two prefixes is sorted too" {
  text = "ab".repeat(10).first_bytes(each(0..21))
  expect sort(text, 16, Limits { max_kept: 20 })?.lists()
    == plain_groups(text, 16).filter(group => not is_implied(text, group))
}

test "a large group is kept whole, even if it's implied" {
  text = List.filled_by(200, i => "{i}: no person shall keep a goose upon the highway. ").join("")
  kept = sort(text, 16, Limits { max_kept: text.size, large_group: 100 })?.lists() else []
  expect kept
    == plain_groups(text, 16).filter(group => group.size > 164 or not is_implied(text, group))
}

test "it gives up on a pass or a result that's over the limit" {
  expect sort("-".repeat(1000), 16, Limits { max_kept: 900 }) is none
  expect sort("abcd".repeat(250), 16, Limits { max_kept: 900, large_group: 100 }) is none
  expect sort("abcd".repeat(250), 16, Limits { max_kept: 900 })?.positions.size == 247
}
