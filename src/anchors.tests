import random
import ./samples

fn expect_suffix_order(text: [u8], anchors: [u32], members: [u32]) {
  kept = Set.of(members)
  expect anchors == suffix_array.build(text).filter(at => kept.has(at))
}

test "the anchors are in the order of the whole suffix array" (seed: u32) {
  var rng = random.new(seed)
  prefix: Prefix = min_prefix + rng.below(17)
  text = samples.invent_text(rng.below(2000), edit rng).repeat(1 + rng.below(3))
  limits = Limits { max_kept: 6000, bucket_size: 500, large_group: 1 + rng.below(100) }
  groups = prefix_sort.sort(text, prefix, limits) else panic("the limit is the whole text")
  expect_suffix_order(text, sort_groups(text, prefix, groups), groups.positions)
}

test "a long copy has one anchor, unless the passages are too short for the prefix sort" {
  var rng = random.new(1)
  text = List.filled_by(small_text / 2, _ => u8(rng.below(256))).repeat(2)
  expect build(text, min_prefix) == [small_text / 2, 0]
  expect build(text, 1000) == [small_text / 2, 0]
  expect build(text, min_prefix - 1) == suffix_array.build(text)
}

test "every position is an anchor in a text of one byte" {
  text = "-".repeat(small_text)
  expect build(text, 32) == suffix_array.build(text)
}

test "names that would take too long to compare are still put in order" {
  var suffixes = List.filled_by(9000, at => u32(at))
  expect sort_by_later_names(List.filled(9000, u32(0)), edit suffixes) fails OverBudget {}

  text = "-".repeat(9000)
  groups = prefix_sort.sort(text, 16, Limits { max_kept: 9000 }) else panic("that's the whole text")
  expect_suffix_order(text, sort_groups(text, 16, groups), groups.positions)
}

test "suffixes of names are put in order, even where one is the start of another" (
  bits: [Bool; 12],
) {
  names = List.filled_by(bits.size, i => u32(Int(bits[i])))
  var suffixes = List.filled_by(names.size, at => u32(at)).sorted_by(at => names[at])
  sort_by_later_names(names, edit suffixes)
  expect suffixes == suffixes.sorted_by(at => names[at..].list())
}
