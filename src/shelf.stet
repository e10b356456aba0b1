// Reads documents from the packs that a buyer has.
part proofs/following

import ./fetching { Loaded, PackFile }
import ./format { Entry, Need, Pack, Piece }
import ./layout
import ./meaning { Files, Lead, has_passage }
import ./titles { shown }

pub type Shelf {
  pub readonly packs: List<Pack>,
  sources: List<List<Size>>,  // for each pack, where each of its sources is on the shelf
}
  // A reference can only lead to its own pack, or to one that the pack's index lists as a need.
  claim @sources.size == @packs.size
  claim every place, pack in @packs {
    are_sources_of(pack.index.needs, place, @sources[place], @packs)
  }

spec fn are_sources_of(needs: [Need], place: Int, sources: [Size], packs: [Pack]) -> Bool {
  sources.size == needs.size + 1 and sources[0] == place and every i, need in needs {
    packs.get(sources[i + 1]) is some(source)
      and source.index.title == need.title
      and source.fingerprint == need.fingerprint
  }
}

// Files are given by their titles.
pub type Unreadable =
  | missing_source(quoting: Text, source: Text)
  | other_edition(quoting: Text, source: Text)
  | bad_reference(title: Text)
  | too_deep(title: Text)
  | wrong_checksum(title: Text, document: Text)

Unreadable is Shown {
  fn text(self) -> Text {
    match self {
      :missing_source(quoting, source) if titles.is_supplement(source) =>
        "{shown(quoting)} needs {shown(source)}, which isn't here"
      :missing_source(quoting, source) =>
        "{shown(quoting)} quotes {source}, whose pack isn't here ({titles.file_name(source)})"
      :other_edition(quoting, source) =>
        "{shown(quoting)} was packed with another edition of {shown(source)}"
      :bad_reference(title) => "{shown(title)} quotes past the end of a source"
      :too_deep(title) => "{shown(title)} has a chain of references that's over its depth limit"
      :wrong_checksum(title, document) => {
        holder = if titles.is_supplement(title) { " in {shown(title)}" } else { "" }
        "{titles.collection(title)}/{document}{holder} is damaged: "
          + "its text doesn't match its checksum"
      }
    }
  }
}

// Fails unless each pack that's quoted is there too, and is the very one that was quoted.
pub fn Shelf.new(take packs: List<Pack>) -> Shelf {
  claim if succeeds { result.packs == packs }

  var places = Map<Text, Size>(), sources = List<List<Size>>()
  for place, pack in packs {
    invariant every title, i in places { i < packs.size and packs[i].index.title == title }

    places[pack.index.title] = place
  }

  for place, pack in packs {
    invariant sources.size == place

    var found: List<Size> = [place]
    for count, need in pack.index.needs {
      invariant are_sources_of(pack.index.needs[..count], place, found, packs)

      source =
        places.get(need.title) else fail Unreadable.missing_source(pack.index.title, need.title)
      if packs[source].fingerprint != need.fingerprint {
        fail Unreadable.other_edition(pack.index.title, need.title)
      }

      found.push(source)
    }

    sources.push(found)
  }

  Shelf { packs, sources }
}

// Where the files of a shelf's packs are fetched from.
pub trait PackFiles {
  type Failure

  // They're known in advance to be these, which is never so of files on a disk.
  spec is_copy_of(self, files: [List<u8>]) -> Bool

  // Fills `bytes` from the file of the pack at `place`, starting at the offset `at`.
  fetch(edit self, place: Size, at: Int, edit bytes: [u8]) fails Self.Failure
    claim every files: Files {
      if succeeds and @is_copy_of(files) {
        place < files.size and layout.has_at(files[place], at, bytes)
      }
    }
}

data AllLoaded { files: [List<u8>] }

AllLoaded is PackFiles {
  spec fn is_copy_of(self, files: [List<u8>]) -> Bool { files == @files }

  fn fetch(edit self, place: Size, at: Int, edit bytes: [u8]) fails format.Damage {
    Loaded { bytes: @files[place] }.fetch(at, edit bytes)
  }
}

// `depth` is the longest chain of references that was followed.
pub data Reading { text: List<u8>, depth: Int }

// Part of the text of the pack at `place`, which belongs at `to` in a window.
data Span { place: Size, start: Int, end: Int, to: Int }

// A run of stored bytes, in the file of the pack at `place`.
data Extent { place: Size, at: Int, size: Int, to: Int }

// A document is located this many bytes at a time, so that a forged pack of tiny pieces can't fill
// memory with extents.
const window_size = 1 << 16

// The file of the pack at `place`, or no bytes if it isn't among these.
pub spec fn Shelf.file(self, files: [List<u8>], place: Int) -> [u8] {
  pack = @packs.get(place) else return []
  meaning.file_of(files, pack.index.title) else []
}

// Each pack on the shelf is among these files, and its index was read correctly.
pub spec fn Shelf.describes(self, files: [List<u8>]) -> Bool {
  opaque

  every pack in @packs {
    meaning.file_of(files, pack.index.title) is some(file) and pack.describes(file)
  }
}

// The files are in the order of the packs.
pub spec fn Shelf.has_files(self, files: [List<u8>]) -> Bool {
  every place, file in files { file == @file(files, place) }
}

// Its indexes, and all that has been fetched since, are from these files.
pub spec fn Shelf.is_reading(self, store: any PackFiles, files: [List<u8>]) -> Bool {
  @describes(files)
    and ((store.is_copy_of(files) and @has_files(files)) or @has_fetched_from(files))
}

pub spec fn Shelf.has_fetched_from(self, files: [List<u8>]) -> Bool {
  every fetch_part(_, place, at, bytes) returned _ { layout.has_at(@file(files, place), at, bytes) }
}

// A claim can ask about the calls of this function, and not about those of the trait's.
fn fetch_part(edit store: any PackFiles, place: Size, at: Int, edit bytes: [u8]) {
  claim every files: Files {
    if succeeds and store.is_copy_of(files) {
      place < files.size and layout.has_at(files[place], at, bytes)
    }
  }

  store.fetch(place, at, edit bytes)
}

// Reads a document of the pack at `place`. `store` has the packs' files, in the same order.
pub fn Shelf.read(self, place: Size, entry: Entry, edit store: any PackFiles) -> Reading {
  claim if succeeds { result.depth <= @packs[place].index.max_depth }
  claim if succeeds {
    @packs[place].version.checksum(result.text) == entry.checksum
  }

  claim if succeeds { result.text.size == entry.end - entry.start }

  // The text is what the files say, and no byte of it is deeper than the depth that's reported.
  claim every files: Files {
    if succeeds and @is_reading(store, files) {
      has_passage(files, @packs[place].index.title, entry.start, result.text, result.depth)
    }
  }

  index = @packs[place].index
  var text = List.filled(entry.end - entry.start, u8(0))
  var extents = List<Extent>(), deepest = 0, done: Size = 0
  while done < text.size {
    invariant every files: Files {
      if @is_reading(store, files) {
        has_passage(files, index.title, entry.start, text[..done], deepest)
      }
    }

    spec before = text
    end = min(done + window_size, text.size)
    depth = @read_window(place, entry.start + done, edit text[done..end], edit extents, edit store)
    prove every files: Files {
      if has_passage(files, index.title, entry.start, before[..done], deepest)
          and has_passage(files, index.title, entry.start + done, text[done..end], depth) {
        has_passage(files, index.title, entry.start, text[..end], max(deepest, depth))
      }
    } by {
      meaning.passages_join(files, index.title, entry.start, text[..end], done, deepest, depth)
    }

    (deepest, done) = (max(deepest, depth), end)
  }

  if @packs[place].version.checksum(text) != entry.checksum {
    fail Unreadable.wrong_checksum(index.title, entry.name)
  }

  Reading { text, depth: deepest }
}

// The same, for packs whose files are all in memory.
pub fn Shelf.read_loaded(self, place: Size, entry: Entry, files: [List<u8>]) -> Reading {
  // Whatever the packs hold, even references that form a loop, this comes to an end. For packs on a
  // disk, see proofs/any_disk.stet.
  claim terminates

  claim if succeeds { result.depth <= @packs[place].index.max_depth }
  claim if succeeds { result.text.size == entry.end - entry.start }
  claim if succeeds and @describes(files) and @has_files(files) {
    has_passage(files, @packs[place].index.title, entry.start, result.text, result.depth)
  }

  var store = AllLoaded { files }
  @read(place, entry, edit store)
}

// Fills `text` from the text of the pack at `place`, and returns the longest chain that it
// followed. `extents` is scratch space.
fn Shelf.read_window(
  self,
  place: Size,
  start: Int,
  edit text: [u8],
  edit extents: List<Extent>,
  edit store: any PackFiles,
) -> Int {
  claim if succeeds {
    place < @packs.size and 0 <= result <= @packs[place].index.max_depth
  }

  claim every files: Files {
    if succeeds and @is_reading(store, files) {
      has_passage(files, @title(place), start, text, result)
    }
  }

  span = Span { place, start, end: start + text.size, to: 0 }
  depth = @locate(span, edit extents, edit store)
  for i, extent in extents {
    invariant every files: Files {
      if @is_reading(store, files) {
        @search(files, span, depth + 1).has_filled(text, extents[..i])
      }
    }

    spec before = text
    fetch_part(edit store, extent.place, extent.at, edit text[extent.to..][..extent.size])
    prove every files: Files {
      if @is_reading(store, files) {
        @search(files, span, depth + 1).has_filled(text, extents[..i + 1])
      }
    } by {
      extent_is_filled(self, @search(files, span, depth + 1), before, text, extents, i)
    }
  }

  prove every files: Files {
    if @is_reading(store, files) { has_passage(files, @title(place), start, text, depth) }
  } by {
    window_is_filled(@search(files, span, depth + 1), span, text, extents)
  }

  depth
}

// Lists the places where a span is stored, and returns the longest chain that it followed.
fn Shelf.locate(self, span: Span, edit extents: List<Extent>, edit store: any PackFiles) -> Int {
  proved require span.to == 0
  claim if succeeds {
    span.place < @packs.size and 0 <= result <= @packs[span.place].index.max_depth
  }

  claim if succeeds { covers_all([], extents, [span], []) }
  claim every files: Files {
    if succeeds and @is_reading(store, files) {
      @is_at(@search(files, span, result + 1), [], extents)
    }
  }

  index = @packs[span.place].index
  var spans: List<Span> = [span]
  extents.clear()
  for depth in 0..Int(index.max_depth) + 1 {
    // No byte has been dropped, and each has been followed for exactly `depth` steps.
    invariant covers_all(spans, extents, [span], [])
    invariant every files: Files {
      if @is_reading(store, files) { @is_at(@search(files, span, depth), spans, extents) }
    }

    spans = @follow_all(spans, edit extents, edit store)
    if spans.is_empty() { return depth }
  }

  fail Unreadable.too_deep(index.title)
}

// Adds the parts of the spans that are stored, and returns the sources of the rest.
fn Shelf.follow_all(
  self,
  spans: [Span],
  edit extents: List<Extent>,
  edit store: any PackFiles,
) -> List<Span> {
  claim if succeeds { covers_all(result, extents, spans, old extents) }
  claim every search: Search {
    if succeeds and @is_reading(store, search.given.files) and @is_at(search, spans, old extents) {
      @is_at(search.next(), result, extents)
    }
  }

  var quoted = List<Span>(), bytes = List<u8>(), pieces = List<Piece>()

  for span in spans {
    @find_pieces(span, edit pieces, edit bytes, edit store)
    @follow_pieces(pieces, span, edit extents, edit quoted)
  }

  quoted
}

// Lists the pieces that overlap a span. `bytes` is scratch space.
inline fn Shelf.find_pieces(
  self,
  span: Span,
  edit pieces: List<Piece>,
  edit bytes: List<u8>,
  edit store: any PackFiles,
) {
  claim if succeeds { format.covers(pieces, span.start, span.end) }
  claim every files: Files {
    if succeeds and @is_reading(store, files) {
      every piece in pieces { @has_piece(files, span.place, piece) }
    }
  }

  pack = @packs[span.place]
  (first, last) = pack.marks_around(span.start, span.end)
  size = last.at - first.at
  bytes.grow_to(size, 0)
  fetch_part(edit store, span.place, first.at, edit bytes[..size])

  pieces.clear()
  pack.add_pieces(first, bytes[..size], span.start, span.end, edit pieces)
}

inline fn Shelf.follow_pieces(
  self,
  pieces: [Piece],
  span: Span,
  edit extents: List<Extent>,
  edit quoted: List<Span>,
) {
  proved require format.covers(pieces, span.start, span.end)
  claim if succeeds { covers_all(quoted, extents, old quoted, old extents) }
  claim if succeeds { covers_all(quoted, extents, [span], []) }
  claim every search: Search {
    if succeeds
        and @describes(search.given.files)
        and @is_at(search, [span], [])
        and (every piece in pieces { @has_piece(search.given.files, span.place, piece) })
        and @is_at(search.next(), old quoted, old extents) {
      @is_at(search.next(), quoted, extents)
    }
  }

  for piece in pieces { @follow(piece, span, edit extents, edit quoted) }

  proof span_is_covered(quoted, extents, pieces, span)
}

// Adds the part of a piece that's within a span to one list or the other.
inline fn Shelf.follow(
  self,
  piece: Piece,
  span: Span,
  edit extents: List<Extent>,
  edit quoted: List<Span>,
) {
  claim if succeeds { covers_all(quoted, extents, old quoted, old extents) }
  claim if succeeds { covers_piece(quoted, extents, piece, span) }
  claim every search: Search {
    if succeeds
        and @describes(search.given.files)
        and @is_at(search, [span], [])
        and @has_piece(search.given.files, span.place, piece)
        and @is_at(search.next(), old quoted, old extents) {
      @is_at(search.next(), quoted, extents)
    }
  } by {
    piece_is_followed(self, search, span, piece)
  }

  pack = @packs[span.place]
  from = max(piece.start, span.start)
  (size, to) = (min(piece.end, span.end) - from, span.to + (from - span.start))
  match piece.origin {
    :stored(offset) => {
      at = pack.end.at + offset + (from - piece.start)
      extents.push(Extent { place: span.place, at, size, to })
    }
    :quoted(number, offset) => {
      source = @sources[span.place][number]
      if offset + (piece.end - piece.start) > @packs[source].end.start {
        fail Unreadable.bad_reference(pack.index.title)
      }

      start = offset + (from - piece.start)
      quoted.push(Span { place: source, start, end: start + size, to })
    }
  }
}
