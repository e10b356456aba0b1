// The file format of a packed collection.
//
// A collection's *text* is its documents joined end to end. The index divides that text twice, into
// documents and into *pieces*, each of which is either stored in this file or quoted. A reader
// checks the whole index, and can then fetch just the pieces and the stored bytes that it needs.
//
//   header   "QPK1", the size of the index, and the index's XXH64, which is the pack's
//            *fingerprint*. Both numbers are 8 bytes, little-endian
//   index    the collection's name, and the depth limit in 1 byte
//            a count of the other packs that it quotes, and each one's name and fingerprint
//            a count of documents, and each one's name, size and 4-byte CRC-32
//            pieces, until they cover the documents. Each begins with twice its size, plus 1 if
//            it's quoted. That's followed by its source, where 0 is this pack and 1 is the first
//            that it quotes, and then by an offset into the source's text
//   stored   the bytes of the stored pieces, in order
//
// Every other number is an unsigned LEB128, and a name is its size and then UTF-8.

// Packs come from outside, so no bytes may crash the reader.
must not panic

import cursor { Cursor }
import leb128
import xxh
import cpu/simd512
import ./layout { Boundary, has_at }
import ./skim

pub const extension = ".qpk"
const magic = "QPK1"
pub const header_size = 20

pub const max_text_size = (1 << 31) - 1

pub type Offset = Int where 0 <= it <= max_text_size

// All of an index but its pieces.
pub data Index { name: Text, max_depth: u8, needs: List<Need>, documents: List<Entry> }

// Another pack that this one quotes.
pub data Need { name: Text, fingerprint: u64 }

pub data Entry { name: Text, start: Offset, end: Offset, checksum: u32 } where start <= end

pub data Piece { start: Offset, end: Offset, origin: Origin } where start < end

// A stored piece's offset counts from the first stored byte.
pub type Origin = stored(offset: Offset) | quoted(source: u32, offset: Offset)

// A place between two pieces: in the file, in the text, and among the stored bytes.
pub data Mark { at: Size, start: Offset = 0, stored: Offset = 0 }

spec fn Mark.boundary(self) -> Boundary { Boundary { at: @at, start: @start, stored: @stored } }

// A piece of this file really begins at the mark.
pub spec fn Mark.is_in(self, file: [u8]) -> Bool { layout.is_boundary(file, @boundary()) }

// Each byte of the piece comes from where this file says that it does.
pub spec fn Piece.is_in(self, file: [u8]) -> Bool {
  opaque

  every position in @start..@end {
    layout.origin(file, position) == match @origin {
      :stored(offset) => layout.Origin.stored(offset + position - @start)
      :quoted(source, offset) => layout.Origin.quoted(Int(source), offset + position - @start)
    }
  }
}

// What a reader keeps of a pack. There's a mark before the first piece, and then before every few,
// and `end` follows the last. The stored bytes begin there.
pub data Pack { index: Index, fingerprint: u64, marks: List<Mark>, end: Mark }

// All that's kept for reading the pack's text is true of this file.
pub spec fn Pack.describes(self, file: [u8]) -> Bool {
  opaque

  @index.name == layout.collection(file)
    and @index.max_depth == layout.max_depth(file)
    and @index.needs.size == layout.need_count(file)
    and (every i, need in @index.needs { need.name == layout.need_name(file, i) })
    and (every mark in @marks { mark.is_in(file) })
    and @end.is_in(file)
    and @end.at == layout.stored_start(file)
    and @end.start == layout.text_size(file)
}

pub fn Pack.file_size(self) -> Int { @end.at + @end.stored }

// Marks are about this many bytes apart. Fewer are quicker to make, and slower to read from.
pub type MarkSpacing = Int where it >= 1
pub const dense_marks = 1

pub table Damage | message: Str {
  not_a_pack     | "it isn't a pack"
  wrong_size     | "it's been cut short, or has bytes added"
  wrong_checksum | "its index doesn't match its checksum"
  invalid_index  | "its index isn't valid"
}

// Returns the header and the index, which the stored bytes are to follow.
pub fn encode(index: Index, pieces: [Piece]) -> List<u8> {
  var body = List<u8>()
  cursor.put_length_prefixed(edit body, index.name)
  body.push(index.max_depth)

  leb128.put(edit body, u64(index.needs.size))
  for need in index.needs {
    cursor.put_length_prefixed(edit body, need.name)
    body.put_le64(need.fingerprint)
  }

  leb128.put(edit body, u64(index.documents.size))
  for entry in index.documents {
    cursor.put_length_prefixed(edit body, entry.name)
    leb128.put(edit body, u64(entry.end - entry.start))
    body.put_le32(entry.checksum)
  }

  for piece in pieces {
    leb128.put(edit body, u64((piece.end - piece.start) * 2 + Int(piece.origin is :quoted(_, _))))
    if piece.origin is :quoted(source, offset) {
      leb128.put(edit body, source)
      leb128.put(edit body, u64(offset))
    }
  }

  concat([magic, u64(body.size).le_bytes(), xxh.xxh64(body).le_bytes(), body])
}

pub fn fingerprint(encoded: [u8]) -> u64 {
  require encoded.size >= header_size

  encoded.load_le64(12)
}

// Checks a pack's header and index, and keeps the documents that `is_wanted` accepts the names of.
// `fetch(at, edit bytes)` has to fill `bytes` from the file, starting at the offset `at`.
pub fn decode<E>(
  file_size: Size,
  spacing: MarkSpacing,
  is_wanted: fn(Str) -> Bool,
  fetch: fn(Int, edit [u8]) fails E,
) -> Pack {
  var header = [u8(0); header_size]
  fetch(0, edit header[..min(header_size, file_size)])
  var window = Window { index_end: stored_start(header, file_size), checksum: fingerprint(header) }

  (name, max_depth) = window.parse(fetch, (edit input) => ("{read_name(edit input)}", input.u8()))

  // The lists only grow as their items are read, so a false count can't use up memory.
  var needs = List<Need>()
  for _ in 0..window.parse(fetch, (edit input) => input.varint_size()) {
    needs.push(window.parse(fetch, (edit input) => {
      Need { name: read_name(edit input), fingerprint: input.le64() }
    }))
  }

  var documents = List<Entry>(), text_size: Offset = 0
  for _ in 0..window.parse(fetch, (edit input) => input.varint_size()) {
    text_size = window.parse(fetch, (edit input) => {
      document = read_name(edit input)
      (end, checksum) = (to_offset(text_size + input.varint_size()), input.le32())
      if is_wanted(document) {
        documents.push(Entry { name: document, start: text_size, end, checksum })
      }

      end
    })
  }

  (marks, end) = window.mark_pieces(needs.size, text_size, spacing, fetch)
  if end.at + end.stored != file_size { fail Damage.wrong_size }

  index = Index { name, max_depth, needs, documents }
  Pack { index, fingerprint: window.checksum, marks, end }
}

// Decodes a pack that's in memory, to read all of its documents.
pub fn decode_file(file: [u8]) -> Pack {
  decode(
    file.size,
    dense_marks,
    _ => true,
    (at, edit bytes) => {
      part = file.slice(at, at + bytes.size) else fail Damage.wrong_size
      bytes.copy_from(part)
    },
  )
}

// Returns the size of the header and the index together.
fn stored_start(header: [u8; header_size], file_size: Size) -> Size fails Damage {
  claim if succeeds { header_size <= result <= file_size }

  if not header.starts_with(magic) { fail :not_a_pack }
  index_size = header.load_le64(4)
  if file_size < header_size or index_size > u64(file_size - header_size) { fail :wrong_size }
  header_size + Int(index_size)
}

// Fresh memory costs more than checking an index does, so it's all read through one small buffer.
const window_size = 1 << 15

type Window {
  index_end: Size,
  checksum: u64,
  bytes: List<u8> = [],
  used: Size = 0,
  loaded_end: Size = header_size,
  hash: xxh.Xxh64 = xxh.Xxh64.new(),
} where used <= bytes.size

fn Window.rest(self) -> [u8] { @bytes[@used..] }
fn Window.position(self) -> Size { to_size(@loaded_end - @rest().size) }

// Returns false at the end of the index. The checksum is tested as soon as all of it is loaded.
fn Window.load_more<E>(edit self, fetch: fn(Int, edit [u8]) fails E) -> Bool {
  @bytes.remove_range(0, replace(edit @used, 0))
  kept = @bytes.size
  size = min(max(window_size - kept, kept), @index_end - @loaded_end)
  @bytes.grow_by(size, 0)
  fetch(@loaded_end, edit @bytes[kept..])
  @hash.add(@bytes[kept..])
  @loaded_end += size
  if @loaded_end == @index_end and @hash.digest() != @checksum { fail Damage.wrong_checksum }
  size > 0
}

// Reads the next item. That's tried again with more of the index until there's no more, so a wrong
// checksum is always reported ahead of an invalid item.
inline fn Window.parse<T: Owned, E>(
  edit self,
  fetch: fn(Int, edit [u8]) fails E,
  read_item: fn(edit Cursor) -> T fails cursor.Error | Damage,
) -> T {
  loop {
    decreases max(@index_end - @loaded_end, 0)

    var input = cursor.new(@rest())
    item = read_item(edit input) catch _ {
      if not @load_more(fetch) { fail Damage.invalid_index }
      continue
    }

    @used += input.position()
    return item
  }
}

// Checks the pieces, which are the rest of the index. Returns their marks and their end.
fn Window.mark_pieces<E>(
  edit self,
  need_count: Size,
  text_size: Offset,
  spacing: MarkSpacing,
  fetch: fn(Int, edit [u8]) fails E,
) -> (List<Mark>, Mark) {
  var marks = List<Mark>(), next = Mark { at: @position() }
  while next.start < text_size {
    decreases text_size - next.start

    @used += skim_pieces(@rest(), need_count, text_size, spacing, edit next, edit marks)
    mark_if_due(next, spacing, edit marks)
    @parse(fetch, (edit input) => { _ = read_piece(edit input, need_count, text_size, edit next) })
  }

  is_at_end = next.at == @index_end
  @parse(fetch, (edit _) => if not is_at_end { fail Damage.invalid_index })
  (marks, next)
}

// Moves `next` over as many pieces as can be skimmed, but never the last. Returns their size.
simd fn skim_pieces(
  bytes: [u8],
  need_count: Size,
  text_size: Offset,
  spacing: MarkSpacing,
  edit next: Mark,
  edit marks: List<Mark>,
) -> Size {
  simd512.enable()
  var done: Size = 0
  while done + skim.block_size <= bytes.size {
    totals = skim.totals(bytes[done..done + skim.block_size], need_count) else break
    if next.start + totals.text_size >= text_size { break }

    mark_if_due(next, spacing, edit marks)
    next = Mark {
      at: to_size(next.at + totals.encoded_size),
      start: next.start + totals.text_size,
      stored: to_offset(next.stored + totals.stored_size),
    }

    done += totals.encoded_size
  }

  done
}

inline fn mark_if_due(next: Mark, spacing: MarkSpacing, edit marks: List<Mark>) {
  if marks.is_empty() or next.at - marks[marks.size - 1].at >= spacing { marks.push(next) }
}

// Reads the piece at `next`, and moves that on to the one after it.
inline fn read_piece(
  edit input: Cursor,
  need_count: Size,
  text_size: Offset,
  edit next: Mark,
) -> Piece {
  claim if fails { next == old next }
  claim if succeeds {
    result.start == old next.start and result.end == next.start <= text_size
  }

  claim if succeeds {
    next.at + input.rest.size == old next.at + old input.rest.size
  }

  claim every file: List<u8> {
    if succeeds and (old next).is_in(file) and has_at(file, old next.at, old input.rest) {
      result.is_in(file) and next.is_in(file) and has_at(file, next.at, input.rest)
    }
  }

  input_end = next.at + input.remaining()
  code = read_number(edit input)
  (start, end) = (next.start, next.start + code / 2)
  if not (start < end <= text_size) { fail Damage.invalid_index }

  var origin = Origin.stored(next.stored), stored = next.stored
  if code % 2 == 0 {
    stored = to_offset(stored + (end - start))
  } else {
    source = u32.of(read_number(edit input)) else fail Damage.invalid_index
    if source > need_count { fail Damage.invalid_index }
    origin = :quoted(source, to_offset(read_number(edit input)))
  }

  prove every file: List<u8> {
    if next.is_in(file) and has_at(file, next.at, old input.rest) {
      Piece { start, end, origin }.is_in(file) and layout.is_boundary(file, Boundary {
        at: input_end - input.rest.size,
        start: end,
        stored,
      })
    }
  } by {
    layout.piece_is_read(file, next.boundary())
  }

  next = Mark { at: to_size(input_end - input.remaining()), start: end, stored }
  Piece { start, end, origin }
}

// Returns the nearest marks on each side of `start..end` of the text.
pub inline fn Pack.marks_around(self, start: Int, end: Int) -> (Mark, Mark) {
  claim result.0 == @end or @marks.has(result.0)

  count = @marks.partition_point(mark => mark.start <= start)
  first = @marks[..count].last() else @end
  (first, @marks[count..].first_where(mark => mark.start >= end) else @end)
}

pub spec fn covers(pieces: [Piece], start: Int, end: Int) -> Bool {
  every position in start..end {
    any piece in pieces { piece.start <= position < piece.end }
  }
}

// Adds the pieces that overlap `start..end`, given the file's bytes between the marks around it.
// They're checked again, as the file may have changed.
pub inline fn Pack.add_pieces(
  self,
  first: Mark,
  bytes: [u8],
  start: Int,
  end: Int,
  edit pieces: List<Piece>,
) fails Damage {
  proved require pieces.is_empty()
  claim if succeeds { covers(pieces, start, end) }
  claim every piece in pieces { piece.start < end and start < piece.end <= @end.start }
  claim every file: List<u8> {
    if first.is_in(file) and has_at(file, first.at, bytes) {
      every piece in pieces { piece.is_in(file) }
    }
  }

  if first.start > start { fail :invalid_index }

  var input = cursor.new(bytes), next = copy first
  while next.start < end {
    invariant covers(pieces, start, next.start)
    invariant every file: List<u8> {
      if first.is_in(file) and has_at(file, first.at, bytes) {
        next.is_in(file)
          and has_at(file, next.at, input.rest)
          and every piece in pieces { piece.is_in(file) }
      }
    }

    piece = read_piece(edit input, @index.needs.size, @end.start, edit next) catch _ {
      fail :invalid_index
    }

    if piece.end > start { pieces.push(piece) }
  }
}

inline fn read_number(edit input: Cursor) -> Size {
  claim every file: List<u8> {
    every at: Int {
      if succeeds and has_at(file, at, old input.rest) {
        result == layout.number_at(file, at)
          and layout.after_number(file, at) == at + old input.rest.size - input.rest.size
          and has_at(file, layout.after_number(file, at), input.rest)
      }
    }
  }

  number = input.varint_size()
  prove every file: List<u8> {
    every at: Int {
      if has_at(file, at, old input.rest) {
        number == layout.number_at(file, at)
          and layout.after_number(file, at) == at + old input.rest.size - input.rest.size
      }
    }
  } by {
    layout.number_is_read(file, at, old input.rest)
  }

  number
}

fn read_name(edit input: Cursor) -> Str {
  input.length_prefixed().utf8() else fail Damage.invalid_index
}

fn to_size(number: Int) -> Size { Size.of(number) else fail Damage.invalid_index }
fn to_offset(number: Int) -> Offset { Offset.of(number) else fail Damage.invalid_index }
