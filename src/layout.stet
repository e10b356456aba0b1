// Where each part of a pack's file is, as the comment in format.stet describes it. These are
// definitions for claims, and share no code with the writer or the reader. They don't judge whether
// a file is valid, and give some answer for any bytes.
import leb128

// ## Numbers and names

pub spec fn bytes_from(file: [u8], at: Int) -> [u8] {
  if 0 <= at <= file.size { file[at..] } else { [] }
}

pub spec fn number_at(file: [u8], at: Int) -> Int {
  opaque

  claim result >= 0

  leb128.first(bytes_from(file, at))
}

pub spec fn after_number(file: [u8], at: Int) -> Int {
  opaque

  claim result >= at

  at + leb128.end(bytes_from(file, at), 0)
}

pub spec fn name_at(file: [u8], at: Int) -> [u8] {
  opaque

  rest = bytes_from(file, after_number(file, at))
  rest[..min(number_at(file, at), rest.size)]
}

pub spec fn after_name(file: [u8], at: Int) -> Int { after_number(file, at) + number_at(file, at) }

// ## The header and the index

pub spec fn stored_start(file: [u8]) -> Int {
  if file.size < 12 { 0 } else { 20 + little_endian(file[4..12]) }
}

pub spec fn title(file: [u8]) -> [u8] { name_at(file, 20) }
pub spec fn max_depth(file: [u8]) -> Int { file.get(after_name(file, 20)) else 0 }

pub spec fn needs_at(file: [u8]) -> Int { after_name(file, 20) + 1 }
pub spec fn need_count(file: [u8]) -> Int { number_at(file, needs_at(file)) }
pub spec fn written_need(file: [u8], i: Int) -> [u8] { name_at(file, need_at(file, i)) }

pub spec fn need_title(file: [u8], i: Int) -> [u8] {
  opaque

  full_title(written_need(file, i), title(file))
}

// A need that has no collection's name is in the file's own.
pub spec fn full_title(written: [u8], own: [u8]) -> [u8] {
  if written.is_empty() or written[0] == '/' { own.cut('/').0 + written } else { written }
}

pub spec fn need_at(file: [u8], i: Int) -> Int {
  if i <= 0 { return after_number(file, needs_at(file)) }
  after_name(file, need_at(file, i - 1)) + 8
}

pub spec fn documents_at(file: [u8]) -> Int { need_at(file, need_count(file)) }
pub spec fn document_count(file: [u8]) -> Int { number_at(file, documents_at(file)) }
pub spec fn document_name(file: [u8], i: Int) -> [u8] { name_at(file, document_at(file, i)) }

// Where a document begins in the pack's text, which is where the one before it ends.
pub spec fn document_start(file: [u8], i: Int) -> Int {
  if i <= 0 { return 0 }
  document_start(file, i - 1) + number_at(file, after_name(file, document_at(file, i - 1)))
}

pub spec fn text_size(file: [u8]) -> Int { document_start(file, document_count(file)) }

pub spec fn document_at(file: [u8], i: Int) -> Int {
  if i <= 0 { return after_number(file, documents_at(file)) }
  after_number(file, after_name(file, document_at(file, i - 1))) + 4
}

// ## The pieces

pub spec fn pieces_at(file: [u8]) -> Int { document_at(file, document_count(file)) }

// Where a piece begins: in the file, in the text, and among the stored bytes.
pub spec data Boundary { at: Int, start: Int, stored: Int }

pub spec fn piece_size(file: [u8], at: Int) -> Int { number_at(file, at) / 2 }
pub spec fn is_quoted(file: [u8], at: Int) -> Bool { number_at(file, at) % 2 == 1 }

pub spec fn after_piece(file: [u8], piece: Boundary) -> Boundary {
  (at, size) = (after_number(file, piece.at), piece_size(file, piece.at))
  if is_quoted(file, piece.at) {
    Boundary { ..piece, at: after_number(file, after_number(file, at)), start: piece.start + size }
  } else {
    Boundary { at, start: piece.start + size, stored: piece.stored + size }
  }
}

// The piece that holds a position of the text.
pub spec fn piece_holding(file: [u8], position: Int) -> Boundary {
  if position <= 0 { return Boundary { at: pieces_at(file), start: 0, stored: 0 } }

  piece = piece_holding(file, position - 1)
  if position < piece.start + piece_size(file, piece.at) { piece } else { after_piece(file, piece) }
}

// A quoted byte's source is 0 for this pack, and 1 for the first of its needs.
pub spec type Origin = stored(offset: Int) | quoted(source: Int, position: Int)

// Where the byte at a position of the text comes from.
pub spec fn origin(file: [u8], position: Int) -> Origin {
  opaque

  piece = piece_holding(file, position)
  (into, source_at) = (position - piece.start, after_number(file, piece.at))
  if not is_quoted(file, piece.at) { return :stored(piece.stored + into) }
  :quoted(number_at(file, source_at), number_at(file, after_number(file, source_at)) + into)
}

// ## What a reader has fetched

// These bytes are the file's, from `at` on.
pub spec fn has_at(file: [u8], at: Int, bytes: [u8]) -> Bool {
  bytes.is_empty() or appears_at(file, bytes, at)
}

// A number that ends within some of a file's bytes can be read from just those.
pub proof fn number_is_read(file: [u8], at: Int, bytes: [u8]) {
  require has_at(file, at, bytes), leb128.end(bytes, 0) > 0
  claim number_at(file, at) == leb128.first(bytes)
  claim after_number(file, at) == at + leb128.end(bytes, 0)

  same_end(bytes, file[at..], 0)
  same_value(bytes, file[at..], leb128.end(bytes, 0))
}

proof fn same_end(part: [u8], whole: [u8], i: Int) {
  require appears_at(whole, part, 0), leb128.end(part, i) > 0
  decreases 10 - i
  claim leb128.end(whole, i) == leb128.end(part, i)

  if part[i] >= 128 { same_end(part, whole, i + 1) }
}

proof fn same_value(part: [u8], whole: [u8], size: Int) {
  require appears_at(whole, part, 0), size <= part.size
  claim leb128.value(whole, size) == leb128.value(part, size)

  if size > 0 { same_value(part, whole, size - 1) }
}

// A piece of the file really begins here.
pub spec fn is_boundary(file: [u8], place: Boundary) -> Bool {
  opaque

  place.start >= 0 and piece_holding(file, place.start) == place
}

// The piece at a boundary holds each of its positions, and another boundary follows it.
pub proof fn piece_is_read(file: [u8], piece: Boundary) {
  require is_boundary(file, piece), piece_size(file, piece.at) > 0
  claim every position in piece.start..piece.start + piece_size(file, piece.at) {
    piece_holding(file, position) == piece
  }

  claim is_boundary(file, after_piece(file, piece))
}
