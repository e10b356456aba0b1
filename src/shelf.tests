import ./format { Index, Need, Origin, Piece }

// Makes a pack of one document by hand. Its fingerprint is 7, and its file is just its stored
// bytes.
fn pack_of(name: Str, text: Str, needs: [Str], pieces: [(Int, Origin)], max_depth: u8 = 2) -> Pack {
  var start = 0, placed = List<Piece>()
  for (size, origin) in pieces {
    placed.push(Piece { start, end: start + size, origin })
    start += size
  }

  index = Index {
    name,
    max_depth,
    needs: needs.map(need => Need { name: need, fingerprint: 7 }),
    documents: [Entry { name: "only", start: 0, end: start, checksum: crc.crc32(0, text) }],
    pieces: placed,
  }

  Pack { index, fingerprint: 7, stored_start: 0 }
}

// Reads the document of the last pack.
fn read_last(packs: [Pack], files: [Str]) -> Reading {
  shelf = Shelf.new(copy packs)
  place = packs.size - 1
  shelf.read(place, packs[place].index.documents[0], (source, at, edit bytes) => {
    bytes.copy_from(files[source].bytes[at..at + bytes.size])
  })
}

fn acts() -> Pack { pack_of("acts", "no dogs here", [], [(12, :stored(0))]) }

fn tax() -> Pack {
  pack_of("tax", "<dogs>", ["acts"], [(1, :stored(0)), (4, :quoted(1, 3)), (1, :stored(1))])
}

fn digest(max_depth: u8) -> Pack {
  pack_of("digest", "gs>s>", ["tax"], [(3, :quoted(1, 3)), (2, :quoted(1, 4))], max_depth)
}

test "references are followed from pack to pack, and into the middle of a piece" {
  expect read_last([acts(), tax(), digest(2)], ["no dogs here", "<>", ""])
    == Reading { text: copy "gs>s>".bytes, depth: 2 }
}

test "a chain that's over the limit is refused, and so is a loop" {
  expect read_last(
    [acts(), tax(), digest(1)],
    ["no dogs here", "<>", ""],
  ) fails Unreadable.too_deep("digest")

  looping = pack_of("loop", "ab", [], [(1, :quoted(0, 1)), (1, :quoted(0, 0))], 255)
  expect read_last([looping], [""]) fails Unreadable.too_deep("loop")
}

test "a source that's missing, or from another edition, is refused" {
  expect Shelf.new([tax()]) fails :missing_source("tax", "acts")
  expect Shelf.new([Pack { ..acts(), fingerprint: 8 }, tax()]) fails :other_edition("tax", "acts")
}

test "a reference past the end of its source is refused" {
  greedy = pack_of("greedy", "here?", ["acts"], [(5, :quoted(1, 8))])
  expect read_last([acts(), greedy], ["no dogs here", ""]) fails Unreadable.bad_reference("greedy")
}

test "damage to the text of a source is noticed" {
  expect read_last([acts(), tax()], ["no dots here", "<>"]) fails Unreadable.wrong_checksum(
    "tax",
    "only",
  )
}

test "a document that's longer than a window is read whole" {
  half = "0123456".repeat(window_size / 7 + 9)
  pieces = [(Int(half.size), Origin.stored(0)), (half.size, Origin.quoted(0, 0))]
  reading = read_last([pack_of("long", half + half, [], pieces)], [half])
  expect reading.text == (half + half).bytes and reading.depth == 1
}
