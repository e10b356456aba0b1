// Reads documents from the packs that a buyer has.
import crc
import ./format { Entry, Pack }

pub type Shelf {
  pub readonly packs: List<Pack>,
  sources: List<List<Size>>,  // for each pack, where each of its sources is on the shelf
}

pub type Unreadable =
  | missing_source(quoting: Text, source: Text)
  | other_edition(quoting: Text, source: Text)
  | bad_reference(collection: Text)
  | too_deep(collection: Text)
  | wrong_checksum(collection: Text, document: Text)

Unreadable is Shown {
  fn text(self) -> Text {
    match self {
      :missing_source(quoting, source) => "{quoting} quotes {source}, whose pack isn't here"
      :other_edition(quoting, source) => "{quoting} was packed with another edition of {source}"
      :bad_reference(collection) => "{collection} quotes past the end of a source"
      :too_deep(collection) => "{collection} has a chain of references that's over its depth limit"
      :wrong_checksum(collection, document) =>
        "{collection}/{document} is damaged: its text doesn't match its checksum"
    }
  }
}

// Fails unless each pack that's quoted is there too, and is the very one that was quoted.
pub fn Shelf.new(take packs: List<Pack>) -> Shelf {
  var places = Map<Text, Size>(), sources = List<List<Size>>()
  for place, pack in packs { places[pack.index.name] = place }

  for place, pack in packs {
    var found: List<Size> = [place]
    for need in pack.index.needs {
      source = places.get(need.name) else fail Unreadable.missing_source(pack.index.name, need.name)
      if packs[source].fingerprint != need.fingerprint {
        fail Unreadable.other_edition(pack.index.name, need.name)
      }

      found.push(source)
    }

    sources.push(found)
  }

  Shelf { packs, sources }
}

// `depth` is the longest chain of references that was followed.
pub data Reading { text: List<u8>, depth: Int }

// A run of stored bytes, in the file of the pack at `place`.
data Extent { place: Size, at: Int, size: Int }

// A document is located this many bytes at a time, so that a forged pack of tiny pieces can't fill
// memory with extents.
const window_size = 1 << 16

// Reads a document of the pack at `place`. `fetch(place, at, edit bytes)` has to fill `bytes` from
// that pack's file, starting at the offset `at`.
pub fn Shelf.read<E>(
  self,
  place: Size,
  entry: Entry,
  fetch: fn(Size, Int, edit [u8]) fails E,
) -> Reading {
  claim if succeeds { result.depth <= @packs[place].index.max_depth }
  claim if succeeds { crc.crc32(0, result.text) == entry.checksum }

  index = @packs[place].index
  var text = List.filled(entry.end - entry.start, u8(0)), filled = 0
  var extents = List<Extent>(), deepest = 0
  for start in entry.start..entry.end by window_size {
    extents.clear()
    end = min(start + window_size, entry.end)
    depth = @locate(place, start, end, index.max_depth, edit extents)
      else fail Unreadable.too_deep(index.name)
    deepest = max(deepest, depth)

    for extent in extents {
      fetch(extent.place, extent.at, edit text[filled..filled + extent.size])
      filled += extent.size
    }
  }

  if crc.crc32(0, text) != entry.checksum { fail Unreadable.wrong_checksum(index.name, entry.name) }
  Reading { text, depth: deepest }
}

// Adds the places where `start..end` of a pack's text is stored, and returns the longest chain that
// it followed. Returns none in place of following one that's longer than `depth_left`.
fn Shelf.locate(
  self,
  place: Size,
  start: Int,
  end: Int,
  depth_left: u8,
  edit extents: List<Extent>,
) -> Int? fails Unreadable {
  // Whatever the packs hold, even references that form a loop, this comes to an end.
  claim terminates
  decreases depth_left
  claim if succeeds and result is some(depth) { 0 <= depth <= depth_left }

  pack = @packs[place]
  first = pack.index.pieces.partition_point(piece => piece.end <= start)
  var deepest = 0
  for piece in pack.index.pieces[first..] {
    (from, to) = (max(piece.start, start), min(piece.end, end))
    if from >= to { break }

    (skipped, size) = (from - piece.start, to - from)
    match piece.origin {
      :stored(offset) =>
        extents.push(Extent { place, at: pack.stored_start + offset + skipped, size })
      :quoted(number, offset) => {
        source = @sources[place][number]
        if offset + (piece.end - piece.start) > @packs[source].index.text_size() {
          fail :bad_reference(pack.index.name)
        }

        if depth_left == 0 { return none }
        quoted = offset + skipped
        depth = try @locate(source, quoted, quoted + size, depth_left - 1, edit extents)
        deepest = max(deepest, depth + 1)
      }
    }
  }

  deepest
}
