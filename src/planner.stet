// Chooses the passages to store as references, and the source of each.
//
// It goes through the library's text in order, and at each position takes the longest passage that
// it can find in the text before it. References only point backward, so they can't loop. A byte's
// *depth* is the number of references that a reader follows to reach a stored copy of it, and a
// byte that's already at the limit can't be quoted.
import ./library { Collection, Library }
import ./rank_set { RankSet }
import ./repeats { Anchor, Copies, Repeats }
import ./runs { Runs }
import ./sales { Bundle }

// The `length` bytes at `at` are the same as those at `source`. Both are in the library's text.
pub data Reference { at: u32, source: u32, length: u32 }

// More than one source on each side of a suffix only has to be tried when a source is cut short.
// After this many, the search takes ever longer strides, so that a passage with thousands of copies
// can't make it quadratic. That can only shorten a reference.
const careful_tries = 32

// Searches along the text go this far at a time, so that their work is in proportion to the answer.
const block_size = 2048

// An anchor's group can be of any size, so it's only gone through if it's no larger than this.
const small_group = 32

// Where a byte comes from. Unless its depth is 0, it's in a reference that goes on until `end`, and
// whose source is `distance` bytes before it.
data Origin { depth: u8 = 0, distance: u32 = 0, end: u32 = 0 }

type Planner {
  library: read Library,
  repeats: read Repeats,
  max_depth: u8,
  references: List<Reference> = [],
  origins: Runs<Origin>,

  // For each collection so far, whether the current one may quote it.
  is_usable: List<Bool> = [],

  // The ranks of the planned anchors that the current collection may quote, and whose next
  // `min_length` bytes are all below the depth limit.
  sources: RankSet,

  // The anchors on each side of the position that's being planned.
  latest: Anchor? = none,
  upcoming: Anchor,
}

// Returns the references in the order of the text. Every byte outside them is to be stored.
pub fn plan(
  library: Library,
  repeats: Repeats,
  bundles: [Bundle],
  max_depth: u8,
) -> List<Reference> {
  // There are seldom more runs than anchors.
  anchor_spacing = library.text.size / (repeats.anchor_count() + 1)
  var planner = Planner {
    library,
    repeats,
    max_depth,
    origins: Runs.new(Origin {}, u32((4 * anchor_spacing).clamp(16, 1024))),
    sources: RankSet.new(repeats.anchor_count()),
    upcoming: repeats.first_anchor(),
  }

  var first_anchors = List<Anchor>()  // for each collection that has been planned
  for collection in library.collections {
    usable = sales.usable_sources(bundles, collection.name)
    for index, first in first_anchors {
      earlier = library.collections[index]
      is_usable = usable.has(earlier.name)
      if replace(edit planner.is_usable[index], is_usable) == is_usable { continue }
      if is_usable {
        planner.restore(first, earlier.end)
      } else {
        planner.withdraw(first, earlier.end)
      }
    }

    planner.pass_anchors_before(collection.start)
    first_anchors.push(planner.upcoming)
    planner.is_usable.push(true)
    planner.plan_collection(collection)
  }

  take planner.references
}

fn Planner.plan_collection(edit self, collection: Collection) {
  var at: Int = collection.start, unoffered = copy @upcoming
  while at + @repeats.min_length <= collection.end {
    @pass_anchors_before(at + 1)
    @offer(edit unoffered, at)
    anchor = @latest else {
      at = @upcoming.position
      continue
    }

    copies = @repeats.copies(@library.text, anchor, at)
    if @best_reference(copies, at, collection.end) is some(reference) {
      @add(reference)
      at += reference.length
    } else {
      at = @next_chance(copies, at)
    }
  }

  @offer(edit unoffered, collection.end)
}

inline fn Planner.pass_anchors_before(edit self, end: Int) {
  while @upcoming.position < end {
    @repeats.prefetch_beyond(@library.text, @upcoming)
    @latest = @upcoming
    @upcoming = @repeats.anchor_after(@upcoming)
  }
}

fn Planner.add(edit self, reference: Reference) {
  @references.push(reference)
  (distance, end) = (reference.at - reference.source, reference.at + reference.length)
  var run = @origins.find(reference.source), at: Int = reference.at
  while at < end {
    @origins.set_from(at, Origin { depth: @origins.value(run).depth + 1, distance, end })
    at = @origins.end(run) + distance
    run += 1
  }

  @origins.set_from(end, Origin {})
}

// Adds the sources from `anchor` on whose first `min_length` bytes are before `end`.
inline fn Planner.offer(edit self, edit anchor: Anchor, end: Int) {
  var quotable_end = 0
  while anchor.position + @repeats.min_length <= end {
    if anchor.position >= quotable_end { quotable_end = @quotable_end(anchor.position, end) }
    if anchor.position + @repeats.min_length <= quotable_end { @sources.add(@repeats.rank(anchor)) }
    anchor = @repeats.anchor_after(anchor)
  }
}

fn Planner.restore(edit self, first: Anchor, end: Int) {
  var anchor = copy first
  @offer(edit anchor, end)
}

fn Planner.withdraw(edit self, first: Anchor, end: Int) {
  var anchor = first
  while anchor.position < end {
    @sources.remove(@repeats.rank(anchor))
    anchor = @repeats.anchor_after(anchor)
  }
}

// Returns the first byte of `start..end` that's at the depth limit, or else `end`.
fn Planner.quotable_end(self, start: Int, end: Int) -> Int {
  var run = @origins.find(start), position = start
  while position < end and @origins.value(run).depth < @max_depth {
    position = @origins.end(run)
    run += 1
  }

  min(position, end)
}

// Nothing can be quoted at `at`. Returns the next position where something might be. Up to the next
// anchor, the only sources are these copies, moved on in step.
fn Planner.next_chance(self, copies: Copies, at: Int) -> Int {
  count = copies.end - copies.first
  if count == 1 { return @upcoming.position }
  if copies.shift == 0 and count > small_group { return at + 1 }

  var distance = min(@upcoming.position - at, block_size)
  for rank in copies.first..copies.end {
    source = @repeats.position(copies, rank)
    if source + @repeats.min_length > at { continue }
    distance = @first_usable(source + 1, source + distance) - source
  }

  at + distance
}

// Returns the first position in `start..end` whose next `min_length` bytes are all in one usable
// collection and below the depth limit, or else `end`. Bytes that aren't planned count as stored.
fn Planner.first_usable(self, start: Int, end: Int) -> Int {
  var position = start
  while position < end {
    holder = @library.collection_at(position)
    if holder >= @is_usable.size { break }

    (holder_end, passage_end) = (@library.collections[holder].end, position + @repeats.min_length)
    if not @is_usable[holder] or passage_end > holder_end {
      position = holder_end
      continue
    }

    too_deep = @quotable_end(position, passage_end)
    if too_deep == passage_end { return position }
    position = @origins.end(@origins.find(too_deep))
  }

  end
}

// Finds the longest passage in `at..end` that begins at `at` and has a usable source.
fn Planner.best_reference(self, copies: Copies, at: Int, end: Int) -> Reference? {
  var best_source = 0, best_length = 0
  for is_upward in [false, true] {
    var candidate = copies.own, tries = 0
    while at + best_length < end {
      stride = (1 << max(tries - careful_tries, 0)) - 1
      tries += 1
      next = if is_upward {
        @source_after(copies, min(candidate + stride, copies.end), at)
      } else {
        @source_before(copies, max(candidate - stride, copies.first), at)
      }

      candidate = next else break
      source = @repeats.position(copies, candidate)
      @origins.prefetch(source)

      // If the text rules out a longer match here, it does so for the suffixes beyond this one too.
      if @library.text.get(source + best_length) != @library.text[at + best_length] { break }

      length = @quotable_length(source, at, end)
      if length > best_length { (best_source, best_length) = (source, length) }
      if at + length == end or @library.text[source + length] != @library.text[at + length] {
        break
      }
    }
  }

  if best_length == 0 { return none }

  source = @original_of(best_source, best_length)
  Reference { at: u32(at), source: u32(source), length: u32(best_length) }
}

// These two find the nearest copy that can be quoted. Only anchors are in `sources`, but any other
// position has few enough copies to try each one.
fn Planner.source_after(self, copies: Copies, rank: Size, at: Int) -> Size? {
  if copies.shift == 0 {
    found = try @sources.after(rank)
    return if found < copies.end { found } else { none }
  }

  for other in rank + 1..copies.end {
    if @is_source(@repeats.position(copies, other), at) { return other }
  }

  none
}

fn Planner.source_before(self, copies: Copies, rank: Size, at: Int) -> Size? {
  if copies.shift == 0 {
    found = try @sources.before(rank)
    return if found >= copies.first { found } else { none }
  }

  for other in reverse copies.first..rank {
    if @is_source(@repeats.position(copies, other), at) { return other }
  }

  none
}

inline fn Planner.is_source(self, source: Int, at: Int) -> Bool {
  source + @repeats.min_length <= at and @first_usable(source, source + 1) == source
}

// Returns how much of `at..end` can be quoted from `source`.
fn Planner.quotable_length(self, source: Int, at: Int, end: Int) -> Int {
  source_end = min(@library.collections[@library.collection_at(source)].end, at)
  limit = min(source_end - source, end - at)
  text = @library.text[..]
  for done in 0..limit by block_size {
    (start, size) = (source + done, min(block_size, limit - done))
    shared_size = text[start..][..size].common_prefix(text[at + done..]).size
    quotable = @quotable_end(start, start + shared_size) - start
    if quotable < size { return done + quotable }
  }

  limit
}

// A passage that lies inside one quotation is taken from what was quoted, which is a step closer to
// the stored text. That's always allowed: every buyer who has a source also has its sources.
fn Planner.original_of(self, source: Int, length: Int) -> Int {
  var original = source
  loop {
    origin = @origins.value(@origins.find(original))
    if original + length > origin.end { return original }
    original -= origin.distance
  }
}
