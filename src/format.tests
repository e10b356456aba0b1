import random
import ./samples

fn sample() -> Index {
  Index {
    title: "tax",
    max_depth: 3,
    needs: [Need { title: "acts", fingerprint: 0x0807_0605_0403_0201 }],
    documents: [
      Entry { name: "a", start: 0, end: 0, checksum: 0 },
      Entry { name: "b", start: 0, end: 105, checksum: 0x0d0c_0b0a },
    ],
  }
}

const sample_pieces = [
  Piece { start: 0, end: 2, origin: :stored(0) },
  Piece { start: 2, end: 102, origin: :quoted(1, 300) },
  Piece { start: 102, end: 105, origin: :stored(2) },
]

fn sample_file() -> List<u8> { concat([encode(sample(), sample_pieces), "hello"]) }

// Gives any bytes a true header, so that they get past the checksum.
fn with_header(body: [u8]) -> List<u8> {
  concat(["QPK2", u64(body.size).le_bytes(), xxh.xxh64(body, 2).le_bytes(), body])
}

test "the format, worked by hand" {
  var body = List<u8>()
  body.extend([3, 't', 'a', 'x', 3])
  body.extend([1, 4, 'a', 'c', 't', 's', 1, 2, 3, 4, 5, 6, 7, 8])
  body.extend([2, 1, 'a', 0, 0, 0, 0, 0, 1, 'b', 105, 10, 11, 12, 13])
  body.extend([4, 201, 1, 1, 172, 2, 6])
  expect encode(sample(), sample_pieces) == with_header(body)
  expect samples.pieces_of(sample_file()) == sample_pieces
  expect decode_file(sample_file()) == Pack {
    version: :qpk2,
    index: sample(),
    fingerprint: xxh.xxh64(body, 2),
    marks: [
      Mark { at: 54 },
      Mark { at: 55, start: 2, stored: 2 },
      Mark { at: 60, start: 102, stored: 2 },
    ],
    end: Mark { at: 20 + body.size, start: 105, stored: 5 },
  }
}

test "each version's checksum has its published values" {
  expect Version.qpk1.checksum("123456789") == 0xcbf4_3926
  expect Version.qpk2.checksum("") == 0x51d8_e999
  expect Version.qpk2.checksum("abc") == 0xad77_0999
  expect Version.qpk2.checksum("Nobody inspects the spammish repetition") == 0x8a37_8bf1
}

test "a pack doesn't pass for another version" {
  rest = sample_file()[4..]
  expect decode_file(concat(["QPK1", rest])) fails :wrong_checksum
  expect decode_file(concat(["QPK3", rest])) fails :not_a_pack
}

test "a file of the wrong size is refused" {
  file = sample_file()
  for size in 0..4 { expect decode_file(file[..size]) fails :not_a_pack }
  for size in 4..file.size { expect decode_file(file[..size]) fails :wrong_size }
  expect decode_file(concat([file, "!"])) fails :wrong_size
}

test "a flipped bit in the header or the index is noticed" {
  for bit in 0..encode(sample(), sample_pieces).size * 8 {
    var file = sample_file()
    file[bit / 8] ^= u8(1) << (bit % 8)
    expect decode_file(file) fails _
  }
}

test "an index that has a true checksum but makes no sense is refused" {
  // This has no name and no needs, and one document of two bytes.
  start: List<u8> = [0, 1, 0, 1, 0, 2, 0, 0, 0, 0]
  expect samples.pieces_of(with_header(start + [5, 0, 0])).size == 1

  too_few: List<u8> = [3, 0, 0]
  too_long: List<u8> = [7, 0, 0]
  empty_piece: List<u8> = [0, 5, 0, 0]
  unknown_source: List<u8> = [5, 1, 0]
  huge_offset: List<u8> = [5, 0, 128, 128, 128, 128, 8]
  huge_source: List<u8> = [5, 128, 128, 128, 128, 16, 0]
  left_over: List<u8> = [5, 0, 0, 0]
  many_left_over = List.filled(200, u8(2))
  for pieces in [
    too_few,
    too_long,
    empty_piece,
    unknown_source,
    huge_offset,
    huge_source,
    left_over,
    many_left_over,
  ] {
    expect decode_file(with_header(start + pieces)) fails :invalid_index
  }
}

test "whatever is accepted has pieces that cover its text" (position: u8, byte: u8) {
  var body = copy encode(sample(), sample_pieces)[header_size..]
  body[position % body.size] = byte
  file = concat([with_header(body), "hello"])
  index = decode_file(file).index catch _ { return }
  var covered = 0
  for piece in samples.pieces_of(file) {
    expect piece.start == covered
    covered = piece.end
  }

  expect covered == (index.documents.last()?.end else 0)
}

test "an index that's longer than a window gives back the pieces of any range" (seed: u32) {
  var rng = random.new(seed), pieces = List<Piece>(), end = 0, stored = 0
  for _ in 0..1 + rng.below(15_000) {
    start = end
    if rng.below(2) == 0 {
      end += 1 + rng.below(100)
      pieces.push(Piece { start, end, origin: :stored(stored) })
      stored += end - start
    } else {
      end += 1 + rng.below(1 << rng.below(22))
      origin = Origin.quoted(u32(rng.below(2)), rng.below(1 << rng.below(32)))
      pieces.push(Piece { start, end, origin })
    }
  }

  name = "n".repeat(rng.below(3 * window_size))
  index = Index { ..sample(), documents: [Entry { name, start: 0, end, checksum: 0 }] }
  file = encode(index, pieces) + List.filled(stored, u8(0))
  pack = decode(file.size, 1 + rng.below(500), :every_document, Loaded { bytes: file })

  expect pack.index == index and samples.pieces_of(file) == pieces

  from = rng.below(end)
  to = from + 1 + rng.below(end - from)
  found = samples.pieces_within(pack, file, from, to)
  expect found == pieces.filter(piece => piece.end > from and piece.start < to)
}

test "damage to a long index is reported as a wrong checksum, even if it makes an item invalid" {
  var file = encode(Index { ..sample(), title: "n".repeat(3 * window_size) }, sample_pieces)
  file[header_size + 9] = 0xff
  expect decode_file(concat([file, "hello"])) fails :wrong_checksum
}

test "a supplement, worked by hand" {
  index = Index {
    title: "tax/2",
    max_depth: 3,
    needs: [Need { title: "tax/1", fingerprint: 1 }, Need { title: "tax", fingerprint: 2 }],
    documents: [
      Entry { name: "b", start: 0, end: 9, checksum: 7 },
      Entry { name: catalog.withdrawal_of("a"), start: 9, end: 9, checksum: 8 },
    ],
  }

  var body = List<u8>()
  body.extend([5, 't', 'a', 'x', '/', '2', 3])
  body.extend([2, 2, '/', '1', 1, 0, 0, 0, 0, 0, 0, 0, 0, 2, 0, 0, 0, 0, 0, 0, 0])
  body.extend([2, 1, 'b', 9, 7, 0, 0, 0, 2, '/', 'a', 0, 8, 0, 0, 0])
  body.extend([19, 2, 5])
  file = concat(["QPS1", u64(body.size).le_bytes(), xxh.xxh64(body, 3).le_bytes(), body])
  expect encode(index, [Piece { start: 0, end: 9, origin: :quoted(2, 5) }]) == file
  expect decode_file(file).index == index
}
