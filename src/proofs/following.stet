// Why the reader gives what the packs say.
//
// It looks for all the bytes of a window at once, and takes one of meaning.stet's steps for each of
// them in every round. After any round, each byte is *covered* by a span or an extent, and every
// span and extent is where that many steps lead for the bytes that it covers.
part of shelf

// The search for a window that begins at `start` in a file's text, after some steps.
spec data Search { given: Given, title: List<u8>, start: Int, steps: Int }

// This keeps the files to the sizes that code can hold, as the claims about them are.
data Given { files: Files }

spec fn Shelf.title(self, place: Int) -> [u8] {
  pack = @packs.get(place) else return []
  pack.index.title
}

spec fn Shelf.search(self, files: [List<u8>], window: Span, steps: Int) -> Search {
  Search { given: Given { files }, title: @title(window.place), start: window.start, steps }
}

spec fn Search.next(self) -> Search { Search { ..self, steps: @steps + 1 } }

spec fn Search.lead(self, to: Int) -> Lead {
  meaning.after_steps(@given.files, :text(@title, @start + to), @steps)
}

// The search for `size` bytes at `to` has come to a run of the text of the pack at `place`.
spec fn Shelf.is_quoted_from(
  self,
  search: Search,
  to: Int,
  size: Int,
  place: Int,
  start: Int,
) -> Bool {
  opaque

  every k in to..to + size { search.lead(k) == :text(@title(place), start + k - to) }
}

// The same for a run of its file.
spec fn Shelf.is_stored_at(self, search: Search, to: Int, size: Int, place: Int, at: Int) -> Bool {
  opaque

  every k in to..to + size {
    search.lead(k) == meaning.stored_byte(@file(search.given.files, place), at + k - to)
  }
}

spec fn Shelf.has_reached(self, search: Search, span: Span) -> Bool {
  @is_quoted_from(search, span.to, span.end - span.start, span.place, span.start)
}

spec fn Shelf.has_found(self, search: Search, extent: Extent) -> Bool {
  @is_stored_at(search, extent.to, extent.size, extent.place, extent.at)
}

spec fn Shelf.is_at(self, search: Search, spans: [Span], extents: [Extent]) -> Bool {
  search.steps >= 0
    and (every span in spans { @has_reached(search, span) })
    and every extent in extents { @has_found(search, extent) }
}

spec fn Shelf.has_piece(self, files: [List<u8>], place: Int, piece: Piece) -> Bool {
  piece.is_in(@file(files, place)) and piece.end <= layout.text_size(@file(files, place))
}

// One more step takes the part of a piece that's within a span to where the piece comes from.
proof fn piece_is_followed(shelf: Shelf, search: Search, span: Span, piece: Piece) {
  spec files = search.given.files

  require shelf.describes(files), span.place < shelf.packs.size, search.steps >= 0
  require shelf.has_reached(search, span), shelf.has_piece(files, span.place, piece)

  spec from = max(piece.start, span.start)
  spec size = min(piece.end, span.end) - from
  spec to = span.to + from - span.start
  claim if piece.origin is :stored(offset) {
    at = shelf.packs[span.place].end.at + offset + from - piece.start
    shelf.is_stored_at(search.next(), to, size, span.place, at)
  }

  claim if piece.origin is :quoted(number, offset)
      and shelf.sources[span.place].get(number) is some(source) {
    shelf.is_quoted_from(search.next(), to, size, source, offset + from - piece.start)
  }
}

// ## No byte is left out

spec fn is_covered(to: Int, spans: [Span], extents: [Extent]) -> Bool {
  opaque

  (any span in spans { span.to <= to < span.to + span.end - span.start })
    or any extent in extents { extent.to <= to < extent.to + extent.size }
}

// The first two lists cover whatever the last two do.
spec fn covers_all(
  spans: [Span],
  extents: [Extent],
  earlier_spans: [Span],
  earlier_extents: [Extent],
) -> Bool {
  every to: Size {
    if is_covered(to, earlier_spans, earlier_extents) { is_covered(to, spans, extents) }
  }
}

// They cover the part of a piece that's within a span.
spec fn covers_piece(spans: [Span], extents: [Extent], piece: Piece, span: Span) -> Bool {
  every to: Size {
    position = span.start + to - span.to
    if max(piece.start, span.start) <= position < min(piece.end, span.end) {
      is_covered(to, spans, extents)
    }
  }
}

proof fn span_is_covered(spans: [Span], extents: [Extent], pieces: [Piece], span: Span) {
  require format.covers(pieces, span.start, span.end)
  require every piece in pieces { covers_piece(spans, extents, piece, span) }
  claim covers_all(spans, extents, [span], [])

  prove every to: Size {
    if is_covered(to, [span], []) { is_covered(to, spans, extents) }
  } by {
    position = span.start + to - span.to
    prove any piece in pieces { piece.start <= position < piece.end }
  }
}

// ## Fetching the extents

spec fn Search.has_filled(self, text: [u8], extents: [Extent]) -> Bool {
  opaque

  every to in 0..text.size {
    if is_covered(to, [], extents) { @lead(to) == :found(text[to]) }
  }
}

proof fn extent_is_filled(
  shelf: Shelf,
  search: Search,
  before: [u8],
  text: [u8],
  extents: [Extent],
  i: Int,
) {
  require 0 <= i < extents.size

  spec extent = extents[i]
  spec end = extent.to + extent.size

  require search.has_filled(before, extents[..i]), shelf.has_found(search, extent)
  require text.size == before.size, 0 <= extent.to <= end <= text.size
  require every to in 0..text.size { extent.to <= to < end or text[to] == before[to] }
  require layout.has_at(
    shelf.file(search.given.files, extent.place),
    extent.at,
    text[extent.to..end],
  )

  claim search.has_filled(text, extents[..i + 1])
}

proof fn window_is_filled(search: Search, window: Span, text: [u8], extents: [Extent]) {
  require search.has_filled(text, extents), covers_all([], extents, [window], [])
  require window.to == 0, text.size == window.end - window.start <= Size.largest()
  claim has_passage(search.given.files, search.title, search.start, text, search.steps - 1)
}
