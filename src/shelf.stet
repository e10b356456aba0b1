// Reads documents from the packs that a buyer has.
import crc
import ./format { Entry, Pack, Piece }

pub type Shelf {
  pub readonly packs: List<Pack>,
  sources: List<List<Size>>,  // for each pack, where each of its sources is on the shelf
}

pub type Unreadable =
  | missing_source(quoting: Text, source: Text)
  | other_edition(quoting: Text, source: Text)
  | bad_reference(collection: Text)
  | too_deep(collection: Text)
  | wrong_checksum(collection: Text, document: Text)

Unreadable is Shown {
  fn text(self) -> Text {
    match self {
      :missing_source(quoting, source) => "{quoting} quotes {source}, whose pack isn't here"
      :other_edition(quoting, source) => "{quoting} was packed with another edition of {source}"
      :bad_reference(collection) => "{collection} quotes past the end of a source"
      :too_deep(collection) => "{collection} has a chain of references that's over its depth limit"
      :wrong_checksum(collection, document) =>
        "{collection}/{document} is damaged: its text doesn't match its checksum"
    }
  }
}

// Fails unless each pack that's quoted is there too, and is the very one that was quoted.
pub fn Shelf.new(take packs: List<Pack>) -> Shelf {
  var places = Map<Text, Size>(), sources = List<List<Size>>()
  for place, pack in packs { places[pack.index.name] = place }

  for place, pack in packs {
    var found: List<Size> = [place]
    for need in pack.index.needs {
      source = places.get(need.name) else fail Unreadable.missing_source(pack.index.name, need.name)
      if packs[source].fingerprint != need.fingerprint {
        fail Unreadable.other_edition(pack.index.name, need.name)
      }

      found.push(source)
    }

    sources.push(found)
  }

  Shelf { packs, sources }
}

// `depth` is the longest chain of references that was followed.
pub data Reading { text: List<u8>, depth: Int }

// Part of the text of the pack at `place`, which belongs at `to` in a document.
data Span { place: Size, start: Int, end: Int, to: Int }

// A run of stored bytes, in the file of the pack at `place`.
data Extent { place: Size, at: Int, size: Int, to: Int }

// A document is located this many bytes at a time, so that a forged pack of tiny pieces can't fill
// memory with extents.
const window_size = 1 << 16

// Reads a document of the pack at `place`. `fetch(place, at, edit bytes)` has to fill `bytes` from
// that pack's file, starting at the offset `at`.
pub fn Shelf.read<E>(
  self,
  place: Size,
  entry: Entry,
  fetch: fn(Size, Int, edit [u8]) fails E,
) -> Reading {
  claim if succeeds { result.depth <= @packs[place].index.max_depth }
  claim if succeeds { crc.crc32(0, result.text) == entry.checksum }

  index = @packs[place].index
  var text = List.filled(entry.end - entry.start, u8(0))
  var extents = List<Extent>(), deepest = 0
  for start in entry.start..entry.end by window_size {
    extents.clear()
    span = Span { place, start, end: min(start + window_size, entry.end), to: start - entry.start }
    depth =
      @locate(span, index.max_depth, edit extents, fetch) else fail Unreadable.too_deep(index.name)
    deepest = max(deepest, depth)

    for extent in extents {
      fetch(extent.place, extent.at, edit text[extent.to..][..extent.size])
    }
  }

  if crc.crc32(0, text) != entry.checksum { fail Unreadable.wrong_checksum(index.name, entry.name) }
  Reading { text, depth: deepest }
}

// The same, for packs whose files are all in memory.
pub fn Shelf.read_loaded(self, place: Size, entry: Entry, files: [List<u8>]) -> Reading {
  // Whatever the packs hold, even references that form a loop, this comes to an end. For packs on a
  // disk, see proofs/any_disk.stet.
  claim terminates

  @read(
    place,
    entry,
    (source, at, edit bytes) => bytes.copy_from(files[source][at..][..bytes.size]),
  )
}

// Adds the places where a span is stored, and returns the longest chain that it followed. Returns
// none in place of following one that's longer than `max_depth`.
fn Shelf.locate<E>(
  self,
  span: Span,
  max_depth: u8,
  edit extents: List<Extent>,
  fetch: fn(Size, Int, edit [u8]) fails E,
) -> Int? {
  claim if succeeds and result is some(depth) { 0 <= depth <= max_depth }

  var spans: List<Span> = [span]
  for depth in 0..Int(max_depth) + 1 {
    spans = @follow_all(spans, edit extents, fetch)
    if spans.is_empty() { return depth }
  }

  none
}

// Adds the parts of the spans that are stored, and returns the sources of the rest.
fn Shelf.follow_all<E>(
  self,
  spans: [Span],
  edit extents: List<Extent>,
  fetch: fn(Size, Int, edit [u8]) fails E,
) -> List<Span> {
  var quoted = List<Span>(), bytes = List<u8>(), pieces = List<Piece>()
  for span in spans {
    pack = @packs[span.place]
    (first, last) = pack.marks_around(span.start, span.end)
    size = last.at - first.at
    bytes.grow_to(size, 0)
    fetch(span.place, first.at, edit bytes[..size])

    pieces.clear()
    pack.add_pieces(first, bytes[..size], span.start, span.end, edit pieces)
    for piece in pieces { @follow(piece, span, edit extents, edit quoted) }
  }

  quoted
}

// Adds the part of a piece that's within a span to one list or the other.
inline fn Shelf.follow(
  self,
  piece: Piece,
  span: Span,
  edit extents: List<Extent>,
  edit quoted: List<Span>,
) {
  pack = @packs[span.place]
  from = max(piece.start, span.start)
  (size, to) = (min(piece.end, span.end) - from, span.to + (from - span.start))
  match piece.origin {
    :stored(offset) => {
      at = pack.end.at + offset + (from - piece.start)
      extents.push(Extent { place: span.place, at, size, to })
    }
    :quoted(number, offset) => {
      source = @sources[span.place][number]
      if offset + (piece.end - piece.start) > @packs[source].end.start {
        fail Unreadable.bad_reference(pack.index.name)
      }

      start = offset + (from - piece.start)
      quoted.push(Span { place: source, start, end: start + size, to })
    }
  }
}
