// A slow planner that makes exactly the choices of the real one. It keeps the whole suffix array,
// and a depth for each byte. It goes by bundles, so each volume has to be a whole collection.
import ./library { Library }
import ./planner { Reference }
import ./sales { Bundle }
import ./suffix_array

type Plain {
  library: read Library,
  max_depth: Int,
  min_length: Int,
  suffixes: List<u32>,
  is_usable: List<Bool> = [],  // for each volume
  depths: List<Int> = [],      // for each byte that has been planned
  references: List<Reference> = [],
}

pub fn plan(
  library: Library,
  bundles: [Bundle],
  max_depth: u8,
  min_length: Int,
) -> List<Reference> {
  var plain = Plain { library, max_depth, min_length, suffixes: suffix_array.build(library.text) }
  var ranks = List.filled(library.text.size, 0)
  for rank, at in plain.suffixes { ranks[at] = rank }

  for volume in library.volumes {
    usable = sales.usable_sources(bundles, volume.title)
    plain.is_usable = library.volumes.map(source => usable.has(source.title))
    while plain.depths.size < volume.end { plain.plan_next(ranks[plain.depths.size], volume.end) }
  }

  take plain.references
}

fn Plain.plan_next(edit self, rank: Int, end: Int) {
  (text, at) = (@library.text[..], @depths.size)
  var source = 0, longest = 0
  for direction in [-1, 1] {
    var candidate = rank, tries = 0
    while end - at >= @min_length {
      candidate =
        @next_source(candidate + direction * (1 << max(tries - 32, 0)), direction) else break
      tries += 1
      length = @length(@suffixes[candidate], end)
      if length > longest { (source, longest) = (Int(@suffixes[candidate]), length) }
      if at + length == end or text[@suffixes[candidate] + length] != text[at + length] { break }
    }
  }

  if longest == 0 {
    @depths.push(0)
    return
  }

  for earlier in reverse @references {
    if earlier.at <= source and source + longest <= earlier.at + earlier.length {
      source += Int(earlier.source) - earlier.at
    }
  }

  for offset in 0..longest { @depths.push(@depths[source + offset] + 1) }
  @references.push(Reference { at: u32(at), source: u32(source), length: u32(longest) })
}

// Returns the nearest rank from `start` on that the next bytes can be quoted from.
fn Plain.next_source(self, start: Int, direction: Int) -> Int? {
  end = @depths.size + @min_length
  var rank = start
  while @library.text[(try @suffixes.get(rank))..].starts_with(@library.text[@depths.size..end]) {
    if @length(@suffixes[rank], end) == @min_length { return rank }
    rank += direction
  }

  none
}

fn Plain.length(self, source: Int, end: Int) -> Int {
  (at, holder) = (@depths.size, @library.volume_at(source))
  var length = 0
  while @is_usable[holder]
      and source + length < min(at, @library.volumes[holder].end)
      and at + length < end
      and @library.text[source + length] == @library.text[at + length]
      and @depths[source + length] < @max_depth {
    length += 1
  }

  length
}
