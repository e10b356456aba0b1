// The file format of a packed collection. It has two versions, QPK1 and QPK2, which differ only in
// their first 4 bytes and in how they hash. Both are read, and only QPK2 is written. A supplement,
// QPS1, is laid out in the same way, and has what an update changed in one collection.
//
// A file's *text* is its own documents joined end to end. The index divides that text twice, into
// documents and into *pieces*, each of which is either stored in this file or quoted. A reader
// checks the whole index, and can then fetch just the pieces and the stored bytes that it needs.
//
//   header   "QPK1", "QPK2" or "QPS1", the size of the index in 8 bytes, and a *fingerprint* in 8
//   index    the file's *title*, and the depth limit in 1 byte
//            a count of the other files that it *needs*, and each one's title and 8-byte fingerprint
//            a count of documents, and each one's name, size and 4-byte *checksum*
//            pieces, until they cover the documents. Each begins with twice its size, plus 1 if
//            it's quoted. A quoted one goes on with its source, where 0 is this file and 1 is the
//            first that it needs, and then with an offset into the source's text
//   stored   the bytes of the stored pieces, in order
//
// Numbers of 4 or 8 bytes are little-endian, and those whose size isn't given are unsigned LEB128.
// A name or a title is its size and then UTF-8.
//
//          fingerprint, of the index   checksum, of a document's whole text
//   QPK1   XXH64 with the seed 0       CRC-32, as in gzip
//   QPK2   XXH64 with the seed 2       the low 32 bits of XXH64 with the seed 0
//   QPS1   XXH64 with the seed 3       the same as in QPK2
//
// A collection's pack has the title NAME, and is the file NAME.qpk. Its supplements have the titles
// NAME/1, NAME/2 and so on, and are the files NAME.1.qps and NAME.2.qps. A file that's needed is in
// the same folder, and has to have the fingerprint that's listed for it. A pack may need
// supplements of other collections. A supplement's first need is the file just before it in its own
// collection, whether or not it quotes that. Among a file's needs, its own collection's name is
// left out, so tax/3 lists tax/2 as "/2", and the pack tax as "".
//
// To find a collection's documents, begin with those of its pack, and go through its supplements in
// order, up to the highest number in the folder. None may be missing. In a supplement, an empty
// document named /X withdraws the document X, and any other is added, in place of any that has its
// name. No supplement mentions a document twice. What's left is listed in order of the names'
// UTF-8. None of this changes any file's text, so a reference into a replaced or withdrawn document
// still gives its old words. A chain of references is counted through all files.

// Packs come from outside, so no bytes may crash the reader.
must not panic

import crc
import cursor { Cursor }
import leb128
import xxh
import cpu/simd512
import ./catalog
import ./layout { Boundary, has_at }
import ./skim
import ./titles
import ./fetching { Loaded, PackFile, holds }

pub const header_size = 20

// The seeds differ so that a pack whose magic is damaged can't pass for another version.
pub table Version | magic: Str | fingerprint_seed: u64 {
  qpk1            | "QPK1"     | 0
  qpk2            | "QPK2"     | 2
  qps1            | "QPS1"     | 3
}

pub const written_version = Version.qpk2

// A fingerprint knows a document's text only by this, so it's what tells editions apart. No CRC can
// do that, as it stays the same when a block changes along with that block's own CRC.
pub fn Version.checksum(self, text: [u8]) -> u32 {
  match self {
    :qpk1 => crc.crc32(0, text)
    :qpk2 | :qps1 => u32.wrap(xxh.xxh64(text))
  }
}

pub const max_text_size = (1 << 31) - 1

pub type Offset = Int where 0 <= it <= max_text_size

// All of an index but its pieces. titles.stet says what a title is.
pub data Index { title: Text, max_depth: u8, needs: List<Need>, documents: List<Entry> }

// Another file that this one quotes or follows.
pub data Need { title: Text, fingerprint: u64 }

pub data Entry { name: Text, start: Offset, end: Offset, checksum: u32 } where start <= end

pub data Piece { start: Offset, end: Offset, origin: Origin } where start < end

// A stored piece's offset counts from the first stored byte.
pub type Origin = stored(offset: Offset) | quoted(source: u32, offset: Offset)

// A place between two pieces: in the file, in the text, and among the stored bytes.
pub data Mark { at: Size, start: Offset = 0, stored: Offset = 0 }

spec fn Mark.boundary(self) -> Boundary { Boundary { at: @at, start: @start, stored: @stored } }

// A piece of this file really begins at the mark.
pub spec fn Mark.is_in(self, file: [u8]) -> Bool { layout.is_boundary(file, @boundary()) }

// Each byte of the piece comes from where this file says that it does.
pub spec fn Piece.is_in(self, file: [u8]) -> Bool {
  opaque

  every position in @start..@end {
    layout.origin(file, position) == match @origin {
      :stored(offset) => layout.Origin.stored(offset + position - @start)
      :quoted(source, offset) => layout.Origin.quoted(Int(source), offset + position - @start)
    }
  }
}

// What a reader keeps of a pack or a supplement. There's a mark before the first piece, and then
// before every few, and `end` follows the last. The stored bytes begin there.
pub data Pack { version: Version, index: Index, fingerprint: u64, marks: List<Mark>, end: Mark }

// All that's kept for reading the pack's text is true of this file.
pub spec fn Pack.describes(self, file: [u8]) -> Bool {
  opaque

  @index.title == layout.title(file)
    and @index.max_depth == layout.max_depth(file)
    and @index.needs.size == layout.need_count(file)
    and (every i, need in @index.needs { need.title == layout.need_title(file, i) })
    and (every mark in @marks { mark.is_in(file) })
    and @end.is_in(file)
    and @end.at == layout.stored_start(file)
    and @end.start == layout.text_size(file)
}

// The entry is that of the file's document with this number.
pub spec fn Entry.is_in(self, file: [u8], number: Int) -> Bool {
  0 <= number < layout.document_count(file)
    and @name == layout.document_name(file, number)
    and @start == layout.document_start(file, number)
    and @end == layout.document_start(file, number + 1)
}

// Each entry is one of the file's.
pub spec fn are_some_of(entries: [Entry], file: [u8]) -> Bool {
  every entry in entries {
    any number in 0..layout.document_count(file) { entry.is_in(file, number) }
  }
}

// They're all of the file's, in order.
pub spec fn are_all_of(entries: [Entry], file: [u8]) -> Bool {
  entries.size == layout.document_count(file)
    and every number, entry in entries { entry.is_in(file, number) }
}

pub fn Pack.file_size(self) -> Int { @end.at + @end.stored }

// Marks are about this many bytes apart. Fewer are quicker to make, and slower to read from.
pub type MarkSpacing = Int where it >= 1
pub const dense_marks = 1
pub const sparse_marks = 320  // for one document, which needs few of a pack's pieces

// The documents that a reader keeps the entries of, along with any withdrawals of them.
pub type Wanted = every_document | only(name: Str) | no_document

pub fn Wanted.includes(self, name: Str) -> Bool {
  match self {
    :every_document => true
    :only(wanted) => catalog.subject_of(name) == wanted
    :no_document => false
  }
}

pub table Damage | message: Str {
  not_a_pack     | "it isn't a pack"
  wrong_size     | "it's been cut short, or has bytes added"
  wrong_checksum | "its index doesn't match its checksum"
  invalid_index  | "its index isn't valid"
}

// Returns the header and the index, which the stored bytes are to follow.
pub fn encode(index: Index, pieces: [Piece]) -> List<u8> {
  var body = List<u8>()
  cursor.put_length_prefixed(edit body, index.title)
  body.push(index.max_depth)

  leb128.put(edit body, u64(index.needs.size))
  for need in index.needs {
    cursor.put_length_prefixed(edit body, titles.shortened(need.title, index.title))
    body.put_le64(need.fingerprint)
  }

  leb128.put(edit body, u64(index.documents.size))
  for entry in index.documents {
    cursor.put_length_prefixed(edit body, entry.name)
    leb128.put(edit body, u64(entry.end - entry.start))
    body.put_le32(entry.checksum)
  }

  for piece in pieces {
    leb128.put(edit body, u64((piece.end - piece.start) * 2 + Int(piece.origin is :quoted(_, _))))
    if piece.origin is :quoted(source, offset) {
      leb128.put(edit body, source)
      leb128.put(edit body, u64(offset))
    }
  }

  version = if titles.is_supplement(index.title) { Version.qps1 } else { written_version }
  hash = xxh.xxh64(body, version.fingerprint_seed)
  concat([version.magic, u64(body.size).le_bytes(), hash.le_bytes(), body])
}

pub fn fingerprint(encoded: [u8]) -> u64 {
  require encoded.size >= header_size

  encoded.load_le64(12)
}

// Enough of a file to hold its title, if that came from a file's name. In a title, each byte of
// that name which isn't UTF-8 takes four.
pub const title_end = header_size + (1 << 10)

// Returns the title that a file begins with, and checks nothing else.
pub fn peek_title(start: [u8]) -> Str? {
  var input = cursor.new(try start.slice(header_size, start.size))
  read_name(edit input) catch _ { return none }
}

// Checks a pack's header and index, and keeps the documents that are wanted.
pub fn decode(file_size: Size, spacing: MarkSpacing, wanted: Wanted, pack: any PackFile) -> Pack {
  // What's kept is true of the file, with any spacing and any choice of documents.
  claim if succeeds {
    every entry in result.index.documents { wanted.includes(entry.name) }
  }

  claim every file: List<u8> {
    if succeeds and holds(pack, file) {
      result.describes(file)
        and are_some_of(result.index.documents, file)
        and if wanted is :every_document { are_all_of(result.index.documents, file) }
    }
  }

  var header = [u8(0); header_size]
  fetching.fetch(pack, 0, edit header[..min(header_size, file_size)])
  version = version_of(header)
  var window = Window {
    index_end: stored_start(header, file_size),
    checksum: fingerprint(header),
    hash: xxh.Xxh64.new(version.fingerprint_seed),
  }

  (title, max_depth) = window.read_title(pack)
  needs = window.read_needs(pack).map(need => {
    Need { title: titles.expanded(need.title, title), fingerprint: need.fingerprint }
  })

  (documents, text_size) = window.read_documents(wanted, pack)
  (marks, end) = window.mark_pieces(needs.size, text_size, spacing, pack)
  if end.at + end.stored != file_size { fail Damage.wrong_size }

  index = Index { title, max_depth, needs, documents }
  Pack { version, index, fingerprint: window.checksum, marks, end }
}

// Decodes a pack that's in memory, to read all of its documents.
pub fn decode_file(file: [u8]) -> Pack {
  claim if succeeds {
    result.describes(file) and are_all_of(result.index.documents, file)
  }

  decode(file.size, dense_marks, :every_document, Loaded { bytes: file })
}

fn version_of(header: [u8]) -> Version fails Damage {
  Version.all.first_where(version => header.starts_with(version.magic)) else fail :not_a_pack
}

// Returns the size of the header and the index together.
fn stored_start(header: [u8; header_size], file_size: Size) -> Size fails Damage {
  claim if succeeds { header_size <= result <= file_size }
  claim if succeeds { result == header_size + little_endian(header[4..12]) }

  index_size = header.load_le64(4)
  if file_size < header_size or index_size > u64(file_size - header_size) { fail :wrong_size }
  header_size + Int(index_size)
}

// Fresh memory costs more than checking an index does, so it's all read through one small buffer.
const window_size = 1 << 15

type Window {
  index_end: Size,
  checksum: u64,
  bytes: List<u8> = [],
  used: Size = 0,
  loaded_end: Size = header_size,
  hash: xxh.Xxh64,
} where used <= bytes.size
  claim @loaded_end <= @index_end

fn Window.rest(self) -> [u8] { @bytes[@used..] }
fn Window.position(self) -> Size { to_size(@loaded_end - @rest().size) }

spec fn Window.at(self) -> Int { @loaded_end - (@bytes.size - @used) }

// What hasn't been read yet is this file's, from `at` on.
spec fn Window.is_at(self, file: [u8], at: Int) -> Bool {
  @at() == at and has_at(file, at, @bytes[@used..])
}

// It was that way, and the pack holds the same file.
spec fn Window.was_at(self, pack: any PackFile, file: [u8], at: Int) -> Bool {
  @is_at(file, at) and holds(pack, file)
}

// Returns false at the end of the index. The checksum is tested as soon as all of it is loaded.
fn Window.load_more(edit self, pack: any PackFile) -> Bool {
  claim if succeeds { @at() == (old self).at() and @index_end == old @index_end }
  claim if succeeds and result { old @loaded_end < @loaded_end <= @index_end }
  claim every file: List<u8> {
    if succeeds and (old self).was_at(pack, file, @at()) { @is_at(file, @at()) }
  }

  @bytes.remove_range(0, replace(edit @used, 0))
  kept = @bytes.size
  size = min(max(window_size - kept, kept), @index_end - @loaded_end)
  @bytes.grow_by(size, 0)
  fetching.fetch(pack, @loaded_end, edit @bytes[kept..])
  @hash.add(@bytes[kept..])
  @loaded_end += size
  if @loaded_end == @index_end and @hash.digest() != @checksum { fail Damage.wrong_checksum }
  size > 0
}

// Reads the next item. That's tried again with more of the index until there's no more, so a wrong
// checksum is always reported ahead of an invalid item.
inline fn Window.parse<T: Owned>(
  edit self,
  pack: any PackFile,
  read_item: fn(edit Cursor) -> T fails cursor.Error | Damage,
) -> T {
  loop {
    invariant @at() == (old self).at() and @index_end == old @index_end
    invariant every file: List<u8> {
      if (old self).was_at(pack, file, @at()) { @is_at(file, @at()) }
    }

    decreases max(@index_end - @loaded_end, 0)

    var input = cursor.new(@rest())
    item = read_item(edit input) catch _ {
      if not @load_more(pack) { fail Damage.invalid_index }
      continue
    }

    @used += input.position()
    return item
  }
}

// Reads the file's title and its depth limit.
fn Window.read_title(edit self, pack: any PackFile) -> (Text, u8) {
  claim every file: List<u8> {
    if succeeds and (old self).was_at(pack, file, header_size) {
      result.0 == layout.title(file)
        and result.1 == layout.max_depth(file)
        and @is_at(file, layout.needs_at(file))
    }
  }

  @parse(pack, (edit input) => ("{read_name(edit input)}", input.u8()))
}

fn Window.read_count(edit self, pack: any PackFile) -> Size {
  spec at = (old self).at()
  claim every file: List<u8> {
    if succeeds and (old self).was_at(pack, file, at) {
      result == layout.number_at(file, at) and @is_at(file, layout.after_number(file, at))
    }
  }

  @parse(pack, (edit input) => read_number(edit input))
}

// This list and the next only grow as their items are read, so a false count can't use up memory.
fn Window.read_needs(edit self, pack: any PackFile) -> List<Need> {
  claim every file: List<u8> {
    if succeeds and (old self).was_at(pack, file, layout.needs_at(file)) {
      result.size == layout.need_count(file) and @has_read_needs(file, result)
    }
  }

  var needs = List<Need>()
  count = @read_count(pack)
  for done in 0..count {
    invariant needs.size == done
    invariant every file: List<u8> {
      if (old self).was_at(pack, file, layout.needs_at(file)) { @has_read_needs(file, needs) }
    }

    needs.push(@read_need(pack))
  }

  needs
}

spec fn Window.has_read_needs(self, file: [u8], needs: [Need]) -> Bool {
  @is_at(file, layout.need_at(file, needs.size))
    and every i, need in needs { need.title == layout.written_need(file, i) }
}

inline fn Window.read_need(edit self, pack: any PackFile) -> Need {
  spec at = (old self).at()
  claim every file: List<u8> {
    if succeeds and (old self).was_at(pack, file, at) {
      result.title == layout.name_at(file, at) and @is_at(file, layout.after_name(file, at) + 8)
    }
  }

  @parse(pack, (edit input) => Need { title: read_name(edit input), fingerprint: input.le64() })
}

// Returns the documents that are wanted, and the size of them all.
fn Window.read_documents(edit self, wanted: Wanted, pack: any PackFile) -> (List<Entry>, Offset) {
  claim if succeeds {
    every entry in result.0 { wanted.includes(entry.name) }
  }

  claim every file: List<u8> {
    if succeeds and (old self).was_at(pack, file, layout.documents_at(file)) {
      @is_at(file, layout.pieces_at(file))
        and result.1 == layout.text_size(file)
        and are_some_of(result.0, file)
        and if wanted is :every_document { are_all_of(result.0, file) }
    }
  }

  var documents = List<Entry>(), text_size: Offset = 0
  count = @read_count(pack)
  for done in 0..count {
    invariant documents.size <= done and if wanted is :every_document { documents.size == done }
    invariant every file: List<u8> {
      if (old self).was_at(pack, file, layout.documents_at(file)) {
        @is_at(file, layout.document_at(file, done))
          and text_size == layout.document_start(file, done)
          and are_some_of(documents, file)
          and if documents.size == done {
            every number, entry in documents { entry.is_in(file, number) }
          }
      }
    }

    (end, found) = @read_document(text_size, wanted, pack)
    text_size = end
    if take found is some(entry) { documents.push(entry) }
  }

  (documents, text_size)
}

// Returns where the document that begins at `start` ends, and its entry if it's wanted.
inline fn Window.read_document(
  edit self,
  start: Offset,
  wanted: Wanted,
  pack: any PackFile,
) -> (Offset, Entry?) {
  spec at = (old self).at()
  claim if succeeds and result.1 is some(entry) {
    wanted.includes(entry.name) and entry.start == start and entry.end == result.0
  }

  claim if succeeds and wanted is :every_document { result.1 is not none }
  claim every file: List<u8> {
    if succeeds and (old self).was_at(pack, file, at) {
      result.0 == start + layout.number_at(file, layout.after_name(file, at))
        and @is_at(file, layout.after_number(file, layout.after_name(file, at)) + 4)
        and if result.1 is some(entry) { entry.name == layout.name_at(file, at) }
    }
  }

  @parse(pack, (edit input) => {
    name = read_name(edit input)
    (end, checksum) = (to_offset(start + read_number(edit input)), input.le32())
    (end, if wanted.includes(name) { some(Entry { name, start, end, checksum }) } else { none })
  })
}

// Checks the pieces, which are the rest of the index. Returns their marks and their end.
fn Window.mark_pieces(
  edit self,
  need_count: Size,
  text_size: Offset,
  spacing: MarkSpacing,
  pack: any PackFile,
) -> (List<Mark>, Mark) {
  claim if succeeds {
    result.1.at == old @index_end and result.1.start == text_size
  }

  claim every file: List<u8> {
    if succeeds and (old self).was_at(pack, file, layout.pieces_at(file)) {
      are_in(result.0, result.1, file)
    }
  }

  var marks = List<Mark>(), next = Mark { at: @position() }
  while next.start < text_size {
    invariant every file: List<u8> {
      if (old self).was_at(pack, file, layout.pieces_at(file)) {
        are_in(marks, next, file) and @is_at(file, next.at)
      }
    }

    decreases text_size - next.start

    @used += skim_pieces(@rest(), need_count, text_size, spacing, edit next, edit marks)
    mark_if_due(next, spacing, edit marks)
    next = @skip_piece(next, need_count, text_size, pack)
  }

  is_at_end = next.at == @index_end
  @parse(pack, (edit _) => if not is_at_end { fail Damage.invalid_index })
  (marks, next)
}

spec fn are_in(marks: [Mark], next: Mark, file: [u8]) -> Bool {
  next.is_in(file) and every mark in marks { mark.is_in(file) }
}

// Checks the piece at `mark`, and returns the place after it.
inline fn Window.skip_piece(
  edit self,
  mark: Mark,
  need_count: Size,
  text_size: Offset,
  pack: any PackFile,
) -> Mark {
  proved require mark.at == @at()
  claim if succeeds {
    result.at == @at() and mark.start < result.start <= text_size
  }

  claim every file: List<u8> {
    if succeeds and (old self).was_at(pack, file, mark.at) and mark.is_in(file) {
      result.is_in(file) and @is_at(file, result.at)
    }
  }

  @parse(pack, (edit input) => {
    var next = copy mark
    _ = read_piece(edit input, need_count, text_size, edit next)
    next
  })
}

// Moves `next` over as many pieces as can be skimmed, but never the last. Returns their size.
simd fn skim_pieces(
  bytes: [u8],
  need_count: Size,
  text_size: Offset,
  spacing: MarkSpacing,
  edit next: Mark,
  edit marks: List<Mark>,
) -> Size {
  claim if succeeds { next.at == old next.at + result and result <= bytes.size }
  claim next.start >= old next.start
  claim every file: List<u8> {
    if succeeds and has_at(file, old next.at, bytes) and are_in(old marks, old next, file) {
      are_in(marks, next, file)
    }
  }

  simd512.enable()
  var done: Size = 0
  while done + skim.block_size <= bytes.size {
    totals = skim.totals(bytes[done..done + skim.block_size], need_count) else break
    if next.start + totals.text_size >= text_size { break }

    mark_if_due(next, spacing, edit marks)
    next = Mark {
      at: to_size(next.at + totals.encoded_size),
      start: next.start + totals.text_size,
      stored: to_offset(next.stored + totals.stored_size),
    }

    done += totals.encoded_size
  }

  done
}

inline fn mark_if_due(next: Mark, spacing: MarkSpacing, edit marks: List<Mark>) {
  if marks.is_empty() or next.at - marks[marks.size - 1].at >= spacing { marks.push(next) }
}

// Reads the piece at `next`, and moves that on to the one after it.
inline fn read_piece(
  edit input: Cursor,
  need_count: Size,
  text_size: Offset,
  edit next: Mark,
) -> Piece {
  claim if fails { next == old next }
  claim if succeeds {
    result.start == old next.start and result.end == next.start <= text_size
  }

  claim if succeeds {
    next.at + input.rest.size == old next.at + old input.rest.size
  }

  claim every file: List<u8> {
    if succeeds and (old next).is_in(file) and has_at(file, old next.at, old input.rest) {
      result.is_in(file) and next.is_in(file) and has_at(file, next.at, input.rest)
    }
  }

  input_end = next.at + input.remaining()  // as an offset in the file
  code = read_number(edit input)
  (start, end) = (next.start, next.start + code / 2)
  if not (start < end <= text_size) { fail Damage.invalid_index }

  var origin = Origin.stored(next.stored), stored = next.stored
  if code % 2 == 0 {
    stored = to_offset(stored + (end - start))
  } else {
    source = u32.of(read_number(edit input)) else fail Damage.invalid_index
    if source > need_count { fail Damage.invalid_index }
    origin = :quoted(source, to_offset(read_number(edit input)))
  }

  prove every file: List<u8> {
    if next.is_in(file) and has_at(file, next.at, old input.rest) {
      Piece { start, end, origin }.is_in(file) and layout.is_boundary(file, Boundary {
        at: input_end - input.rest.size,
        start: end,
        stored,
      })
    }
  } by {
    layout.piece_is_read(file, next.boundary())
  }

  next = Mark { at: to_size(input_end - input.remaining()), start: end, stored }
  Piece { start, end, origin }
}

// Returns the nearest marks on each side of `start..end` of the text.
pub inline fn Pack.marks_around(self, start: Int, end: Int) -> (Mark, Mark) {
  claim result.0 == @end or @marks.has(result.0)

  count = @marks.partition_point(mark => mark.start <= start)
  first = @marks[..count].last() else @end
  (first, @marks[count..].first_where(mark => mark.start >= end) else @end)
}

pub spec fn covers(pieces: [Piece], start: Int, end: Int) -> Bool {
  every position in start..end {
    any piece in pieces { piece.start <= position < piece.end }
  }
}

// Adds the pieces that overlap `start..end`, given the file's bytes between the marks around it.
// They're checked again, as the file may have changed.
pub inline fn Pack.add_pieces(
  self,
  first: Mark,
  bytes: [u8],
  start: Int,
  end: Int,
  edit pieces: List<Piece>,
) fails Damage {
  proved require pieces.is_empty()
  claim if succeeds { covers(pieces, start, end) }
  claim every piece in pieces { piece.start < end and start < piece.end <= @end.start }
  claim every file: List<u8> {
    if first.is_in(file) and has_at(file, first.at, bytes) {
      every piece in pieces { piece.is_in(file) }
    }
  }

  if first.start > start { fail :invalid_index }

  var input = cursor.new(bytes), next = copy first
  while next.start < end {
    invariant every file: List<u8> {
      if first.is_in(file) and has_at(file, first.at, bytes) {
        next.is_in(file)
          and has_at(file, next.at, input.rest)
          and every piece in pieces { piece.is_in(file) }
      }
    }

    piece = read_piece(edit input, @index.needs.size, @end.start, edit next) catch _ {
      fail :invalid_index
    }

    if piece.end > start { pieces.push(piece) }
  }
}

inline fn read_number(edit input: Cursor) -> Size {
  claim every file: List<u8> {
    every at: Int {
      if succeeds and has_at(file, at, old input.rest) {
        result == layout.number_at(file, at)
          and layout.after_number(file, at) == at + old input.rest.size - input.rest.size
          and has_at(file, layout.after_number(file, at), input.rest)
      }
    }
  }

  number = input.varint_size()
  prove every file: List<u8> {
    every at: Int {
      if has_at(file, at, old input.rest) {
        number == layout.number_at(file, at)
          and layout.after_number(file, at) == at + old input.rest.size - input.rest.size
      }
    }
  } by {
    layout.number_is_read(file, at, old input.rest)
  }

  number
}

fn read_name(edit input: Cursor) -> Str {
  claim every file: List<u8> {
    every at: Int {
      if succeeds and has_at(file, at, old input.rest) {
        result == layout.name_at(file, at)
          and layout.after_name(file, at) == at + old input.rest.size - input.rest.size
          and has_at(file, layout.after_name(file, at), input.rest)
      }
    }
  }

  size = read_number(edit input)
  input.bytes(size).utf8() else fail Damage.invalid_index
}

fn to_size(number: Int) -> Size { Size.of(number) else fail Damage.invalid_index }
fn to_offset(number: Int) -> Offset { Offset.of(number) else fail Damage.invalid_index }
