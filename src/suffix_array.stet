// Sorts all the positions of a text by the bytes that follow them, in linear time, by induced
// sorting (SA-IS; Nong, Zhang and Chan, 2009).
//
// A suffix is *rising* if it sorts before the next one, and otherwise *falling*. The last suffix is
// falling. A *valley* is a rising suffix that follows a falling one, which the paper calls LMS.
// Once the valleys are in order, two passes over the array put every other suffix in place.

// While it's being sorted, the top bit of an entry tells the current pass to skip it.
const skip_bit: u32 = 1 << 31

pub const max_size = (1 << 31) - 1

// How many entries ahead a loop asks for the memory that it will need.
const lookahead = 48

// The text is made of bytes at the top level, and of the names of valleys in the levels below.
trait Symbol { code(self) -> Int }

u8 is Symbol {
  fn code(self) -> Int { self }
}

u32 is Symbol {
  fn code(self) -> Int { self }
}

pub fn build(text: [u8]) -> List<u32> {
  require text.size <= max_size

  var suffixes = List.filled(text.size, u32(0))
  sort_suffixes(text, 256, edit suffixes)
  suffixes
}

// The same for a text of numbers, which are all below `name_count`.
pub fn of_names(names: [u32], name_count: Int) -> List<u32> {
  require names.size <= max_size

  var suffixes = List.filled(names.size, u32(0))
  sort_suffixes(names, name_count, edit suffixes)
  suffixes
}

// `suffixes` has to be all zeros. It's also the scratch space, for this level and the ones below.
fn sort_suffixes<T: Symbol + Plain + Equal>(text: [T], alphabet_size: Int, edit suffixes: [u32]) {
  require suffixes.size == text.size

  if text.size < 2 { return }

  bounds = bucket_bounds(text, alphabet_size)
  count = sort_valley_segments(text, bounds, edit suffixes)
  name_count = name_valleys(text, count, edit suffixes)

  // If two segments are equal, the valleys are ordered by sorting the suffixes of their names.
  if name_count < count {
    tail = text.size - count
    suffixes[..count].fill(0)
    sort_suffixes(suffixes[tail..], name_count, edit suffixes[..tail][..count])

    var at = text.size
    each_valley_backward(text, valley => {
      at -= 1
      suffixes[at] = u32(valley)
    })

    look_up_each(suffixes[tail..], edit suffixes[..tail][..count])
  }

  spread_valleys(text, bounds, count, edit suffixes)
  induce_falling(text, bounds, :keep, edit suffixes)
  induce_rising(text, bounds, :keep, edit suffixes)
}

fn look_up_each(values: [u32], edit indexes: [u32]) {
  indexes.parallel_chunks(1 << 16, (_, edit chunk) => {
    for edit index in chunk { index = values[index] }
  })
}

// The suffixes that begin with the symbol c belong from `bounds[c]` up to `bounds[c + 1]`.
fn bucket_bounds<T: Symbol + Plain>(text: [T], alphabet_size: Int) -> List<u32> {
  var bounds = List.filled(alphabet_size + 1, u32(0))
  for symbol in text { bounds[symbol.code() + 1] += 1 }
  for code in 1..bounds.size { bounds[code] += bounds[code - 1] }
  bounds
}

// Valleys come at unpredictable places, so they're gathered a block at a time with no branches.
inline fn each_valley_backward<T: Symbol + Plain>(text: [T], visit: fn(Int)) {
  var found = [0; 256], next_rises = 0, end = text.size - 1
  while end > 0 {
    start = max(end - 255, 0)
    var count = 0
    for at in reverse start..end {
      rises = Int(text[at].code() < text[at + 1].code() + next_rises)
      found[count] = at + 1
      count += Int(rises < next_rises)
      next_rises = rises
    }

    for valley in found[..count] { visit(valley) }
    end = start
  }
}

// Sorts the valleys by their *segments*, which run as far as the next valley. Leaves them at the
// front of `suffixes`, and returns how many there are.
fn sort_valley_segments<T: Symbol + Plain>(text: [T], bounds: [u32], edit suffixes: [u32]) -> Int {
  var ends = copy bounds[1..]
  each_valley_backward(text, valley => {
    edit end = ends[text[valley].code()]
    end -= 1
    suffixes[end] = u32(valley)
  })

  induce_falling(text, bounds, :erase, edit suffixes)
  induce_rising(text, bounds, :erase, edit suffixes)

  // Only the valleys weren't erased.
  var count = 0
  for i in 0..suffixes.size {
    entry = suffixes[i]
    suffixes[count] = entry & ~skip_bit
    count += Int(entry >= skip_bit)
  }

  count
}

// Numbers the distinct segments in their sorted order, and returns how many there are. Leaves each
// valley's number, its *name*, at the back of `suffixes`, in the order of the text.
fn name_valleys<T: Symbol + Plain + Equal>(text: [T], count: Int, edit suffixes: [u32]) -> Int {
  // Valleys are at least two apart, so each has a slot of its own at half its position. The slot
  // first holds the segment's size. The last segment equals no other, and is given the size 0.
  suffixes[count..].fill(0)
  var next: Int? = none
  each_valley_backward(text, valley => {
    if next is some(end) { suffixes[count + valley / 2] = u32(end + 1 - valley) }
    next = valley
  })

  var name_count = 0, previous = 0, previous_size = 0
  for i in 0..count {
    if i + lookahead < count {
      ahead = Int(suffixes[i + lookahead])
      text.prefetch(ahead)
      suffixes.prefetch(count + ahead / 2)
    }

    valley = Int(suffixes[i])
    size = Int(suffixes[count + valley / 2])
    is_repeat = size > 0
      and size == previous_size
      and text[valley..valley + size] == text[previous..previous + size]
    name_count += Int(not is_repeat)
    suffixes[count + valley / 2] = u32(name_count)  // This is one too high, so that 0 means empty.
    (previous, previous_size) = (valley, size)
  }

  var back = suffixes.size - 1
  for i in reverse count..count + (text.size + 1) / 2 {
    slot = suffixes[i]
    suffixes[back] = slot -% 1  // An empty slot's value is overwritten or ignored.
    back -= Int(slot != 0)
  }

  name_count
}

// Moves the sorted valleys from the front of `suffixes` to the ends of their buckets.
fn spread_valleys<T: Symbol + Plain>(text: [T], bounds: [u32], count: Int, edit suffixes: [u32]) {
  var sizes = List.filled(bounds.size - 1, u32(0)), left = count
  each_valley_backward(text, valley => sizes[text[valley].code()] += 1)
  suffixes[count..].fill(0)
  for code, size in reverse sizes {
    for to in reverse bounds[code + 1] - size..bounds[code + 1] {
      left -= 1
      valley = replace(edit suffixes[left], 0)
      suffixes[to] = valley
    }
  }
}

// What a pass does with an entry once it has placed the suffix before that one.
type Used = keep | erase

// Fills each bucket from its start with the falling suffixes. Afterward, the entries without a skip
// bit are those that come just after a rising suffix.
inline fn induce_falling<T: Symbol + Plain>(
  text: [T],
  bounds: [u32],
  used: Used,
  edit suffixes: [u32],
) {
  var starts = copy bounds
  place_falling(text, text.size - 1, edit starts, edit suffixes)
  for i in 0..suffixes.size {
    if i + lookahead < suffixes.size { prefetch_before(text, suffixes[i + lookahead]) }
    entry = suffixes[i]
    if 0 < entry < skip_bit {
      suffixes[i] = if used is :keep { entry | skip_bit } else { 0 }
      place_falling(text, entry - 1, edit starts, edit suffixes)
    } else {
      suffixes[i] = entry & ~skip_bit
    }
  }
}

// Fills each bucket from its end with the rising suffixes.
inline fn induce_rising<T: Symbol + Plain>(
  text: [T],
  bounds: [u32],
  used: Used,
  edit suffixes: [u32],
) {
  var ends = copy bounds[1..]
  for i in reverse 0..suffixes.size {
    if i >= lookahead { prefetch_before(text, suffixes[i - lookahead]) }
    entry = suffixes[i]
    if used is :keep { suffixes[i] = entry & ~skip_bit }
    if 0 < entry < skip_bit { place_rising(text, entry - 1, edit ends, edit suffixes) }
  }
}

inline fn place_falling<T: Symbol + Plain>(
  text: [T],
  at: Int,
  edit starts: [u32],
  edit suffixes: [u32],
) {
  code = text[at].code()
  follows_rising = text[at - Int(at > 0)].code() < code
  suffixes[starts[code]] = u32(at | (Int(follows_rising) << 31))
  starts[code] += 1
}

inline fn place_rising<T: Symbol + Plain>(
  text: [T],
  at: Int,
  edit ends: [u32],
  edit suffixes: [u32],
) {
  code = text[at].code()
  is_valley = text[at - Int(at > 0)].code() > code
  ends[code] -= 1
  suffixes[ends[code]] = u32(at | (Int(is_valley) << 31))
}

inline fn prefetch_before<T: Plain>(text: [T], entry: u32) {
  text.prefetch(if entry < skip_bit { Int(entry) - 1 } else { 0 })
}
