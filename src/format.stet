// The file format of a packed collection.
//
// A collection's *text* is its documents joined end to end. The index divides that text twice, into
// documents and into *pieces*, each of which is either stored in this file or quoted. A reader only
// has to load the index, and can then fetch just the stored bytes that it needs.
//
//   header   "QPK1", the size of the index, and the index's XXH64, which is the pack's
//            *fingerprint*. Both numbers are 8 bytes, little-endian
//   index    the collection's name, and the depth limit in 1 byte
//            a count of the other packs that it quotes, and each one's name and fingerprint
//            a count of documents, and each one's name, size and 4-byte CRC-32
//            pieces, until they cover the documents. Each begins with twice its size, plus 1 if
//            it's quoted. That's followed by its source, where 0 is this pack and 1 is the first
//            that it quotes, and then by an offset into the source's text
//   stored   the bytes of the stored pieces, in order
//
// Every other number is an unsigned LEB128, and a name is its size and then UTF-8.

// Packs come from outside, so no bytes may crash the reader.
must not panic

import cursor { Cursor }
import leb128
import xxh

pub const extension = ".qpk"
const magic = "QPK1"
pub const header_size = 20

pub const max_text_size = (1 << 31) - 1

pub type Offset = Int where 0 <= it <= max_text_size

pub data Index {
  name: Text,
  max_depth: u8,
  needs: List<Need>,
  documents: List<Entry>,
  pieces: List<Piece>,
}

// Another pack that this one quotes.
pub data Need { name: Text, fingerprint: u64 }

pub data Entry { name: Text, start: Offset, end: Offset, checksum: u32 } where start <= end

pub data Piece { start: Offset, end: Offset, origin: Origin } where start < end

// A stored piece's offset counts from the first stored byte.
pub type Origin = stored(offset: Offset) | quoted(source: u32, offset: Offset)

// All of a pack but its stored bytes, which begin at `stored_start` in the file.
pub data Pack { index: Index, fingerprint: u64, stored_start: Size }

pub table Damage | message: Str {
  not_a_pack     | "it isn't a pack"
  wrong_size     | "it's been cut short, or has bytes added"
  wrong_checksum | "its index doesn't match its checksum"
  invalid_index  | "its index isn't valid"
}

pub fn Index.text_size(self) -> Offset { @documents.last()?.end else 0 }

// Returns the header and the index, which the stored bytes are to follow.
pub fn encode(index: Index) -> List<u8> {
  var body = List<u8>()
  cursor.put_length_prefixed(edit body, index.name)
  body.push(index.max_depth)

  leb128.put(edit body, u64(index.needs.size))
  for need in index.needs {
    cursor.put_length_prefixed(edit body, need.name)
    body.put_le64(need.fingerprint)
  }

  leb128.put(edit body, u64(index.documents.size))
  for entry in index.documents {
    cursor.put_length_prefixed(edit body, entry.name)
    leb128.put(edit body, u64(entry.end - entry.start))
    body.put_le32(entry.checksum)
  }

  for piece in index.pieces {
    leb128.put(edit body, u64((piece.end - piece.start) * 2 + Int(piece.origin is :quoted(_, _))))
    if piece.origin is :quoted(source, offset) {
      leb128.put(edit body, source)
      leb128.put(edit body, u64(offset))
    }
  }

  concat([magic, u64(body.size).le_bytes(), xxh.xxh64(body).le_bytes(), body])
}

pub fn fingerprint(encoded: [u8]) -> u64 {
  require encoded.size >= header_size

  encoded.load_le64(12)
}

// Returns the size of the header and the index together. `head` is the start of the file.
pub fn stored_start(head: [u8], file_size: Size) -> Size fails Damage {
  claim if succeeds { header_size <= result <= file_size }

  if not head.starts_with(magic) { fail :not_a_pack }
  index_size = head.le64(4) else fail :wrong_size
  if file_size < header_size or index_size > u64(file_size - header_size) { fail :wrong_size }
  header_size + Int(index_size)
}

// `head` is the start of the file, as far as `stored_start` or further.
pub fn decode(head: [u8], file_size: Size) -> Pack fails Damage {
  start = stored_start(head, file_size)
  body = head.slice(header_size, start) else fail :wrong_size
  if xxh.xxh64(body) != fingerprint(head) { fail :wrong_checksum }

  (index, stored_size) = decode_index(body) catch _ { fail :invalid_index }
  if start + stored_size != file_size { fail :wrong_size }
  Pack { index, fingerprint: fingerprint(head), stored_start: start }
}

// Returns the index, and how many stored bytes it refers to. The lists only grow as their items are
// read, so a false count can't use up memory.
fn decode_index(body: [u8]) -> (Index, Offset) {
  var input = cursor.new(body)
  name = read_name(edit input)
  max_depth = input.u8()

  var needs = List<Need>()
  for _ in 0..input.varint_size() {
    needs.push(Need { name: read_name(edit input), fingerprint: input.le64() })
  }

  var documents = List<Entry>(), text_size: Offset = 0
  for _ in 0..input.varint_size() {
    document_name = read_name(edit input)
    end = to_offset(text_size + input.varint_size())
    documents.push(Entry { name: document_name, start: text_size, end, checksum: input.le32() })
    text_size = end
  }

  var pieces = List<Piece>(), start: Offset = 0, stored_size: Offset = 0
  while start < text_size {
    code = input.varint_size()
    end = start + code / 2
    if not (start < end <= text_size) { fail Damage.invalid_index }

    if code % 2 == 0 {
      pieces.push(Piece { start, end, origin: :stored(stored_size) })
      stored_size = to_offset(stored_size + (end - start))
    } else {
      source = u32.of(input.varint_size()) else fail Damage.invalid_index
      if source > needs.size { fail Damage.invalid_index }
      pieces.push(Piece { start, end, origin: :quoted(source, to_offset(input.varint_size())) })
    }

    start = end
  }

  if not input.is_at_end() { fail Damage.invalid_index }
  (Index { name, max_depth, needs, documents, pieces }, stored_size)
}

fn read_name(edit input: Cursor) -> Text {
  input.length_prefixed().utf8() else fail Damage.invalid_index
}

fn to_offset(number: Int) -> Offset { Offset.of(number) else fail Damage.invalid_index }
