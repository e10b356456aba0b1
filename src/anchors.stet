// Builds a text's suffix array, and keeps only the part that the rest can't be worked out from.
//
// The positions that are kept are *anchors*. Whether a position is one depends only on its prefix.
// Where a repeated prefix isn't an anchor's, each of its copies is the same distance on from a copy
// of the anchor before it, and they're in the same order as those.
import parallel
import sorted/numbers
import ./buckets { Prefix, max_prefix, min_prefix }
import ./prefix_sort { Groups, Limits }
import ./suffix_array

// Below this size, setting up the prefix sort would take longer than sorting the whole text.
const small_text = 1 << 16

const lookahead = 32
const groups_per_batch = 256

// How many names may be compared for each anchor, on average and at once, before that's given up.
const names_per_anchor = 2048
const names_at_once = 8192

// Returns the anchors in the order of their suffixes, for prefixes of at most `min_length` bytes.
// If that wouldn't leave out most of the positions, it's quicker to make every one an anchor.
pub fn build(text: [u8], min_length: Int) -> List<u32> {
  if text.size >= small_text and min_length >= min_prefix {
    prefix = min(min_length, max_prefix)
    if prefix_sort.sort(text, prefix, Limits { max_kept: text.size / 5 }) is some(groups) {
      return sort_groups(text, prefix, groups)
    }
  }

  suffix_array.build(text)
}

// An anchor's *segment* runs from the end of its prefix to the end of the next anchor's, or of the
// text. `number` counts the anchors in the order of the text.
data Segment { start: u32 = 0, end: u32 = 0, number: u32 = 0, is_repeat: Bool = false }

// Puts the members of each group in order. Comparing whole suffixes could take quadratic time. But
// only the last segment can be the start of another in its group, so it's enough to name the
// segments in their sorted order, and then to sort the suffixes of that much shorter text of names.
pub fn sort_groups(text: [u8], prefix: Prefix, groups: Groups) -> List<u32> {
  count = groups.positions.size

  // Each has a position in its top half, and that position's index in its bottom half.
  var in_text_order = List.filled_by(count, i => (u64(groups.positions[i]) << 32) | u64(i))
  numbers.sort_u64s(edit in_text_order)

  var segments = List.filled(count, Segment {}), end = u32(text.size)
  for number, entry in reverse in_text_order {
    start = u32(Int(entry >> 32) + prefix)
    segments[u32.wrap(entry)] = Segment { start, end, number: u32(number) }
    end = start
  }

  batches = groups.ends.chunks(groups_per_batch).list()
  bounds = List.filled(1, 0) + batches.map(ends => Int(ends[ends.size - 1]))
  parallel.parts(edit segments, bounds, (i, edit batch) => {
    sort_segments(text, batches[i].map(group_end => group_end - bounds[i]), edit batch)
  })

  var names = List.filled(count, u32(0)), name_count = 0
  for segment in segments {
    name_count += Int(not segment.is_repeat)
    names[segment.number] = u32(name_count - 1)
  }

  // Comparing the names directly is usually quickest, since every core can help.
  var order = segments.map(segment => segment.number)
  parallel.parts(
    edit order,
    bounds,
    (_, edit batch) => sort_by_later_names(names, edit batch),
  ) catch _ {
    order = suffix_array.of_names(names, name_count)
  }

  order.map(number => u32(in_text_order[number] >> 32))
}

data OverBudget {}

// Finishes sorting suffixes that are in order of their first names, unless that takes too long.
fn sort_by_later_names(names: [u32], edit suffixes: [u32]) {
  var budget = names_per_anchor * suffixes.size, start = 0
  for end in 1..=suffixes.size {
    if end + lookahead < suffixes.size { names.prefetch(suffixes[end + lookahead]) }
    if end < suffixes.size and names[suffixes[end]] == names[suffixes[start]] { continue }

    suffixes[start..end].sort_with((a, b) => {
      common = names[a..].common_prefix(names[b..]).size
      budget -= common
      if budget < 0 or common > names_at_once { fail OverBudget {} }

      next_of_b = names.get(b + common) else return false
      next_of_a = names.get(a + common) else return true
      next_of_a < next_of_b
    })

    start = end
  }
}

// Sorts the segments of each group, and marks those that are the same as the one before.
fn sort_segments(text: [u8], group_ends: [Int], edit segments: [Segment]) {
  var start = 0, fetched = 0
  for end in group_ends {
    while fetched < min(end + lookahead, segments.size) {
      text.prefetch(segments[fetched].start)
      fetched += 1
    }

    segments[start..end].sort_with((a, b) => text[a.start..a.end].less(text[b.start..b.end]))
    for i in start + 1..end {
      (a, b) = (segments[i - 1], segments[i])
      segments[i].is_repeat = text[a.start..a.end] == text[b.start..b.end]
    }

    start = end
  }
}
