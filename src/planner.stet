// Chooses the passages to store as references, and the source of each.
//
// It goes through the library's text in order, and at each position takes the longest passage that
// it can find in the text before it. References only point backward, so they can't loop. A byte's
// *depth* is the number of references that a reader follows to reach a stored copy of it, and a
// byte that's already at the limit can't be quoted.
part proofs/planning

import ./candidates { Candidates }
import ./library { Library, Volume }
import ./markets { Markets }
import ./parcels { Parcel, may_quote }
import ./repeats { Anchor, Copies, Repeats }
import ./runs { Runs }

// The `length` bytes at `at` are the same as those at `source`. Both are in the library's text.
pub data Reference { at: u32, source: u32, length: u32 }

spec fn Reference.end(self) -> Int { @at + @length }

// It stands for the same bytes, which are all before it. Both copies are within a volume, and
// the one may quote the other.
pub spec fn Reference.is_allowed(self, library: Library, parcels: [Parcel]) -> Bool {
  opaque

  @length > 0
    and @source + @length <= @at
    and @end() <= library.text.size
    and library.text[@source..][..@length] == library.text[@at..][..@length]
    and any quoting in library.volumes {
      quoting.has_passage(@at, @length) and any quoted in library.volumes {
        quoted.has_passage(@source, @length) and may_quote(parcels, quoting.title, quoted.title)
      }
    }
}

pub spec fn are_in_order(references: [Reference]) -> Bool {
  every i, reference in references {
    every earlier in references[..i] { earlier.end() <= reference.at }
  }
}

// The number of references that are followed to read a byte, if they all point backward.
pub spec fn chain_length(references: [Reference], position: Int) -> Int {
  decreases position

  reference = references.first_where(each => each.at <= position < each.end()) else return 0
  if reference.source >= reference.at { return 0 }
  1 + chain_length(references, position - reference.at + reference.source)
}

// An update can't change the references in the library's first `volumes`, which were issued.
pub data Settled { volumes: Size = 0, references: List<Reference> = [] }

// More than one source on each side of a suffix only has to be tried when a source is cut short.
// After this many, the search takes ever longer strides, so that a passage with thousands of copies
// can't make it quadratic. That can only shorten a reference.
const careful_tries = 32

// Searches along the text go this far at a time, so that their work is in proportion to the answer.
const block_size = 2048

// An anchor's group can be of any size, so no more than this many of its copies are gone through.
const small_group = 32

// Where a byte comes from. Unless its depth is 0, it's in a reference that goes on until `end`, and
// whose source is `distance` bytes before it.
data Origin { depth: u8 = 0, distance: u32 = 0, end: u32 = 0 }

type Planner {
  library: read Library,
  repeats: read Repeats,
  parcels: [Parcel],
  markets: read Markets,
  max_depth: u8,
  references: List<Reference> = [],
  origins: Runs<Origin>,

  // The current volume's place in the library, and for each market, whether it may quote that.
  current: Size = 0,
  is_usable: List<Bool> = [],

  // The planned anchors whose next `min_length` bytes are all below the depth limit.
  sources: Candidates,

  // An anchor's *stretch* is the positions between it and the next. These are the anchors that have
  // been passed, apart from those whose stretches have been found to have no source.
  stretches: Candidates,

  // The anchors on each side of the position that's being planned.
  latest: Anchor? = none,
  upcoming: Anchor,
}
  claim identical(@markets.volumes, @library.volumes[..]) and identical(@markets.parcels, @parcels)
  claim are_noted(@references, @origins, @max_depth)
  claim every reference in @references { reference.is_allowed(@library, @parcels) }

// Returns the references in the order of the text, beginning with the settled ones, which have to
// keep the same rules. Every byte outside them is to be stored.
pub fn plan(
  library: Library,
  repeats: Repeats,
  parcels: [Parcel],
  max_depth: u8,
  settled: Settled = Settled {},
) -> List<Reference> {
  // These hold whatever `repeats` says, which only decides how much is quoted.
  claim are_in_order(result)
  claim every reference in result { reference.is_allowed(library, parcels) }
  claim every position: Size { chain_length(result, position) <= max_depth }

  // There are seldom more runs than anchors.
  anchor_spacing = library.text.size / (repeats.anchor_count() + 1)
  markets = Markets.new(library.volumes, parcels)
  var planner = Planner {
    library,
    repeats,
    parcels,
    markets,
    max_depth,
    origins: Runs.new(Origin {}, u32((4 * anchor_spacing).clamp(16, 1024))),
    sources: Candidates.new(repeats.anchor_count(), markets.count()),
    stretches: Candidates.new(repeats.anchor_count(), markets.count()),
    upcoming: repeats.first_anchor(),
  }

  for place, volume in library.volumes {
    invariant if library.volumes.get(place) is some(next) { planner.is_planned_before(next.start) }

    planner.change_sources(place)
    planner.pass_anchors_before(volume.start)
    if place < settled.volumes {
      planner.adopt(volume, references_in(volume, settled.references))
    } else {
      planner.plan_volume(volume)
    }
  }

  prove every position: Size { chain_length(planner.references, position) <= max_depth } by {
    chain_is_noted(planner.references, planner.origins, max_depth, position)
  }

  take planner.references
}

// `references` is in the order of the text.
pub fn references_in(volume: Volume, references: [Reference]) -> [Reference] {
  rest = references[references.partition_point(reference => reference.at < volume.start)..]
  rest[..rest.partition_point(reference => reference.at < volume.end)]
}

// Moves on to the volume at `place`, and notes which markets it may quote.
fn Planner.change_sources(edit self, place: Size) {
  proved require place < @library.volumes.size
  claim @is_ready_for(@library.volumes[place])

  @current = place
  @is_usable = @markets.usable_by(place)
  @sources.allow(@is_usable)
  @stretches.allow(@is_usable)
}

// A volume may always quote itself, but its market can't always say so. All of the volumes that are
// in no parcel share one market, which isn't usable, since they may not quote one another.
inline fn Planner.may_use(self, holder: Int) -> Bool {
  holder == @current or @is_usable[@markets.numbers[holder]]
}

fn Planner.plan_volume(edit self, volume: Volume) {
  proved require @is_ready_for(volume), @is_planned_before(volume.start)
  claim @is_planned_before(volume.end)

  var at: Int = volume.start, unoffered = copy @upcoming
  while at + @repeats.min_length <= volume.end {
    invariant volume.start <= at and @is_planned_before(min(at, volume.end))

    @pass_anchors_before(at + 1)
    @offer(edit unoffered, at)
    anchor = @latest else {
      at = @upcoming.position
      continue
    }

    copies = @repeats.copies(@library.text, anchor, at)
    if @best_reference(copies, at, volume) is some(reference) {
      @add(reference)
      at += reference.length
    } else {
      at = @next_chance(copies, at)
    }
  }

  @offer(edit unoffered, volume.end)
}

// Takes on a volume's references as they are, so that chains are counted through them.
fn Planner.adopt(edit self, volume: Volume, references: [Reference]) {
  proved require @is_ready_for(volume), @is_planned_before(volume.start)
  claim @is_planned_before(volume.end)

  var done: Int = volume.start, unoffered = copy @upcoming
  for reference in references {
    if reference.at < done { panic("the issued references are out of order") }

    allowed = @quotable_length(reference.source, reference.at, volume)
    if not (0 < reference.length <= allowed) { panic("an issued reference breaks a rule") }

    @add(reference)
    done = reference.at + reference.length
  }

  @offer(edit unoffered, volume.end)
}

inline fn Planner.pass_anchors_before(edit self, end: Int) {
  claim @upcoming.position >= end

  while @upcoming.position < end {
    passed = @upcoming
    @repeats.prefetch_beyond(@library.text, passed)
    @latest = passed
    @upcoming = @repeats.anchor_after(passed)
    if @upcoming.position > passed.position + 1 { @stretches.add(@repeats.rank(passed)) }
  }
}

fn Planner.add(edit self, reference: Reference) {
  proved require @can_add(reference), @is_planned_before(reference.at)
  claim @references == old @references + [reference]

  @references.push(reference)
  (distance, end) = (reference.at - reference.source, reference.at + reference.length)
  var run = @origins.find(reference.source), at: Int = reference.at
  while at < end {
    invariant reference.at <= at and if at < end { @origins.holds(run, at - distance) }
    invariant is_noted_until(min(at, end), reference, old @origins, @origins)

    @origins.set_from(at, Origin { depth: @origins.value(run).depth + 1, distance, end })
    at = @origins.end(run) + distance
    run += 1
  }

  @origins.set_from(end, Origin {})
  proof reference_is_noted(old @references, reference, old @origins, @origins, @max_depth)
}

// Adds the sources from `anchor` on whose first `min_length` bytes are before `end`.
inline fn Planner.offer(edit self, edit anchor: Anchor, end: Int) {
  var quotable_end = 0
  while anchor.position + @repeats.min_length <= end {
    if anchor.position >= quotable_end { quotable_end = @quotable_end(anchor.position, end) }
    if anchor.position + @repeats.min_length <= quotable_end { @sources.add(@repeats.rank(anchor)) }
    anchor = @repeats.anchor_after(anchor)
  }
}

// Returns the first byte of `start..end` that's at the depth limit, or else `end`.
fn Planner.quotable_end(self, start: Int, end: Int) -> Int {
  claim min(start, end) <= result <= end and is_shallow(@origins, start, result, @max_depth)

  var run = @origins.find(start), position = start
  while position < end and @origins.value(run).depth < @max_depth {
    position = @origins.end(run)
    run += 1
  }

  min(position, end)
}

// Nothing can be quoted at `at`. Returns the next position where something might be. Up to the next
// anchor, the only sources are these copies, moved on in step.
fn Planner.next_chance(edit self, copies: Copies, at: Int) -> Int {
  proved require at < @upcoming.position
  claim result >= at

  if copies.end - copies.first == 1 { return @upcoming.position }

  var distance = min(@upcoming.position - at, block_size), tries = 0
  for is_upward in [false, true] {
    var rank = copies.own
    while distance > 1 {
      rank = @next_stretch(copies, rank, is_upward) else break
      tries += 1
      if copies.shift == 0 and tries > small_group { return at + 1 }

      source = @repeats.position(copies, rank)
      if source + @repeats.min_length > at { continue }
      distance = @first_usable(source + 1, source + distance) - source
    }
  }

  at + distance
}

// Returns the first position in `start..end` whose next `min_length` bytes are all in one usable
// volume and below the depth limit, or else `end`. Bytes that aren't planned count as stored.
fn Planner.first_usable(self, start: Int, end: Int) -> Int {
  proved require start >= 0
  claim result >= min(start, end)

  var position = start
  while position < end {
    holder = @library.volume_at(position)
    if holder > @current { break }

    (holder_end, passage_end) = (@library.volumes[holder].end, position + @repeats.min_length)
    if not @may_use(holder) or passage_end > holder_end {
      position = holder_end
      continue
    }

    too_deep = @quotable_end(position, passage_end)
    if too_deep == passage_end { return position }
    position = @origins.end(@origins.find(too_deep))
  }

  end
}

// Finds the longest passage in the volume that begins at `at` and has a usable source.
fn Planner.best_reference(edit self, copies: Copies, at: Int, volume: Volume) -> Reference? {
  proved require @is_ready_for(volume), volume.start <= at
  claim if result is some(reference) {
    reference.at == at and reference.end() <= volume.end and @can_add(reference)
  }

  end = volume.end
  var best_source = 0, best_length = 0
  for is_upward in [false, true] {
    invariant best_length == 0 or @can_quote(volume, at, best_source, best_length)

    var candidate = copies.own, tries = 0
    while at + best_length < end {
      stride = (1 << max(tries - careful_tries, 0)) - 1
      tries += 1
      from = if is_upward {
        min(candidate + stride, copies.end)
      } else {
        max(candidate - stride, copies.first)
      }

      candidate = @next_source(copies, from, is_upward, at) else break
      source = @repeats.position(copies, candidate)
      @origins.prefetch(source)

      // If the text rules out a longer match here, it does so for the suffixes beyond this one too.
      if @library.text.get(source + best_length) != @library.text[at + best_length] { break }

      length = @quotable_length(source, at, volume)
      if length > best_length { (best_source, best_length) = (source, length) }
      if at + length == end or @library.text[source + length] != @library.text[at + length] {
        break
      }
    }
  }

  if best_length == 0 { return none }

  reference = Reference { at: u32(at), source: u32(best_source), length: u32(best_length) }
  @to_original(reference)
}

// Finds the nearest copy above or below `rank` that can be quoted. Only anchors are in `sources`,
// but any other position has few enough copies to try each one whose stretch is left.
inline fn Planner.next_source(
  edit self,
  copies: Copies,
  rank: Size,
  is_upward: Bool,
  at: Int,
) -> Size? {
  var found = rank
  if copies.shift == 0 {
    loop {
      found = try @sources.next(copies, found, is_upward)
      holder = @library.volume_at(@repeats.position(copies, found))
      if @may_use(holder) { return found }
      @sources.pass_over(found, @markets.numbers[holder])
    }
  }

  loop {
    found = try @next_stretch(copies, found, is_upward)
    if @is_source(@repeats.position(copies, found), at) { return found }
  }
}

// Finds the nearest copy whose stretch may have a source. Those that are passed over are taken out,
// or else each of a thousand near copies that can't quote one another would try all of the rest.
fn Planner.next_stretch(edit self, copies: Copies, rank: Size, is_upward: Bool) -> Size? {
  var found = rank
  loop {
    found = try @stretches.next(copies, found, is_upward)

    // Few stretches are long, or run on into another volume, so those always stay.
    (start, end) = @repeats.stretch(found, block_size) else return found
    holder = @library.volume_at(start)
    if end > @library.volumes[holder].end { return found }

    if not @may_use(holder) {
      @stretches.pass_over(found, @markets.numbers[holder])
    } else if @first_usable(start, end) == end {
      @stretches.remove(found)
    } else {
      return found
    }
  }
}

inline fn Planner.is_source(self, source: Int, at: Int) -> Bool {
  source + @repeats.min_length <= at and @first_usable(source, source + 1) == source
}

// Returns how much of the volume, from `at` on, can be quoted from `source`.
fn Planner.quotable_length(self, source: Int, at: Int, volume: Volume) -> Int {
  proved require @is_ready_for(volume), volume.start <= at
  claim if result > 0 { @can_quote(volume, at, source, result) }

  // The search only offers usable sources, but the rule about boundaries needn't rest on that.
  holder = @library.volume_at(source)
  if not @may_use(holder) { return 0 }

  limit = min(min(@library.volumes[holder].end, at) - source, volume.end - at)
  text = @library.text[..]
  for done in 0..limit by block_size {
    invariant is_repeated(text, at, source, min(done, limit))
      and is_shallow(@origins, source, source + min(done, limit), @max_depth)

    (start, size) = (source + done, min(block_size, limit - done))
    shared_size = text[start..][..size].common_prefix(text[at + done..]).size
    quotable = @quotable_end(start, start + shared_size) - start
    if quotable < size { return done + quotable }
  }

  limit
}

// A passage that lies inside one quotation is taken from what was quoted, which is a step closer to
// the stored text. That's always allowed: every buyer who has a source also has its sources.
fn Planner.to_original(self, take reference: Reference) -> Reference {
  proved require @can_add(reference)
  claim @can_add(result) and result.at == reference.at and result.length == reference.length

  var original = reference
  loop {
    // Each step back is a reference that could be added in its own right.
    invariant @can_add(original)

    origin = @origins.value(@origins.find(original.source))
    if original.source + original.length > origin.end { return original }

    proof original_can_be_added(self, original)
    original.source -= origin.distance
  }
}
