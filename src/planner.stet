// Chooses the passages to store as references, and the source of each.
//
// It goes through the library's text in order, and at each position takes the longest passage that
// it can find in the text before it. References only point backward, so they can't loop. A byte's
// *depth* is the number of references that a reader follows to reach a stored copy of it, and a
// byte that's already at the limit can't be quoted.
import ./library { Collection, Library }
import ./rank_set { RankSet }
import ./repeats { Repeats }
import ./sales { Bundle }

// The `length` bytes at `at` are the same as those at `source`. Both are in the library's text.
pub data Reference { at: u32, source: u32, length: u32 }

// More than one source on each side of a suffix only has to be tried when a source is cut short.
// After this many, the search takes ever longer strides, so that a passage with thousands of copies
// can't make it quadratic. That can only shorten a reference.
const careful_tries = 32

const compare_block = 256
const lookahead = 24

type Planner {
  library: read Library,
  repeats: read Repeats,
  max_depth: u8,
  references: List<Reference> = [],
  depths: List<u8>,  // for each byte of the text

  // The ranks of the planned positions that the current collection may quote, and whose next
  // `min_length` bytes are all below the depth limit.
  sources: RankSet,
}

// Returns the references in the order of the text. Every byte outside them is to be stored.
pub fn plan(
  library: Library,
  repeats: Repeats,
  bundles: [Bundle],
  max_depth: u8,
) -> List<Reference> {
  var planner = Planner {
    library,
    repeats,
    max_depth,
    depths: List.filled(library.text.size, u8(0)),
    sources: RankSet.new(repeats.positions.size),
  }

  var is_usable = List<Bool>()  // for each collection that has been planned
  for collection in library.collections {
    usable = sales.usable_sources(bundles, collection.name)
    for index in 0..is_usable.size {
      earlier = library.collections[index]
      if usable.has(earlier.name) == is_usable[index] { continue }

      is_usable[index] = not is_usable[index]
      if is_usable[index] { planner.restore(earlier) } else { planner.withdraw(earlier) }
    }

    planner.plan_collection(collection)
    is_usable.push(true)
  }

  take planner.references
}

fn Planner.plan_collection(edit self, collection: Collection) {
  var at: Int = collection.start, quotable_run = 0
  while at < collection.end {
    var end = at + 1
    if @best_reference(at, collection.end) is some(reference) {
      end = at + reference.length
      deepen(@depths[..at][reference.source..][..reference.length], edit @depths[at..][..end - at])
      @references.push(reference)
    } else if @upcoming_rank(at) is some(rank) {
      @repeats.prefetch_group(rank)
    }

    @offer(at, end, edit quotable_run)
    at = end
  }
}

fn deepen(source_depths: [u8], edit depths: [u8]) {
  require depths.size == source_depths.size

  for i, depth in source_depths { depths[i] = depth + 1 }
}

// Adds the sources whose first `min_length` bytes end within `start..end`. `quotable_run` counts
// the bytes in a row that are below the depth limit, and is carried from one call to the next.
inline fn Planner.offer(edit self, start: Int, end: Int, edit quotable_run: Int) {
  for at in start..end {
    if @upcoming_rank(at) is some(rank) { @sources.prefetch(rank) }
    quotable_run = if @depths[at] < @max_depth { quotable_run + 1 } else { 0 }
    if quotable_run < @repeats.min_length { continue }
    if @repeats.rank(at + 1 - @repeats.min_length) is some(rank) { @sources.add(rank) }
  }
}

fn Planner.restore(edit self, collection: Collection) {
  var quotable_run = 0
  @offer(collection.start, collection.end, edit quotable_run)
}

fn Planner.withdraw(edit self, collection: Collection) {
  for at in collection.start..collection.end {
    if @upcoming_rank(at) is some(rank) { @sources.prefetch(rank) }
    if @repeats.rank(at) is some(rank) { @sources.remove(rank) }
  }
}

// Neighboring positions have unrelated ranks, so most of the time would go on waiting for memory if
// the loops didn't ask for it in advance.
inline fn Planner.upcoming_rank(self, at: Int) -> Size? {
  if at + lookahead < @depths.size { @repeats.rank(at + lookahead) } else { none }
}

// Finds the longest passage in `at..end` that begins at `at` and has a usable source.
inline fn Planner.best_reference(self, at: Int, end: Int) -> Reference? {
  rank = try @repeats.rank(at)
  if end - at < @repeats.min_length { return none }

  (first, past_last) = @repeats.group(rank)
  var best_source = 0, best_length = 0
  for is_upward in [false, true] {
    var candidate: Size = rank, tries = 0
    loop {
      stride = (1 << max(tries - careful_tries, 0)) - 1
      tries += 1
      next = if is_upward {
        @sources.after(min(candidate + stride, past_last))
      } else {
        @sources.before(max(candidate - stride, first))
      }

      candidate = next else break
      if not (first <= candidate < past_last) { break }

      source = Int(@repeats.positions[candidate])
      length = @quotable_length(source, at, end)
      if length > best_length { (best_source, best_length) = (source, length) }

      // If it was the text that ended the match, the suffixes beyond this one share no more.
      if at + length == end or @library.text[source + length] != @library.text[at + length] {
        break
      }
    }
  }

  if best_length == 0 { return none }

  source = @original_of(best_source, best_length)
  Reference { at: u32(at), source: u32(source), length: u32(best_length) }
}

// Returns how much of `at..end` can be quoted from `source`. It goes a block at a time, so that the
// work is in proportion to the answer, whether the text or the depth ends the match.
fn Planner.quotable_length(self, source: Int, at: Int, end: Int) -> Int {
  source_end = min(@library.collections[@library.collection_at(source)].end, at)
  limit = min(source_end - source, end - at)
  text = @library.text[..]
  for done in 0..limit by compare_block {
    size = min(compare_block, limit - done)
    shared_size = text[source + done..][..size].common_prefix(text[at + done..]).size
    quotable = @depths[source + done..][..shared_size].find_or_end(@max_depth)
    if quotable < size { return done + quotable }
  }

  limit
}

// A passage that lies inside one quotation is taken from what was quoted, which is a step closer to
// the stored text. That's always allowed: every buyer who has a source also has its sources.
fn Planner.original_of(self, source: Int, length: Int) -> Int {
  var original = source
  loop {
    count = @references.partition_point(reference => reference.at <= original)
    reference = @references[..count].last() else return original
    if original + length > Int(reference.at) + reference.length { return original }
    original = reference.source + (original - reference.at)
  }
}
