import ./format { Index, Need, Origin }

// A pack without its stored bytes.
type Head = List<u8>

// Makes a pack of one document by hand. It expects each of its sources to have the fingerprint 7.
fn pack_of(
  title: Str,
  text: Str,
  needs: [Str],
  pieces: [(Int, Origin)],
  max_depth: u8 = 2,
) -> Head {
  var start = 0, placed = List<Piece>()
  for (size, origin) in pieces {
    placed.push(Piece { start, end: start + size, origin })
    start += size
  }

  checksum = format.written_version.checksum(text)
  index = Index {
    title,
    max_depth,
    needs: needs.map(need => Need { title: need, fingerprint: 7 }),
    documents: [Entry { name: "only", start: 0, end: start, checksum }],
  }

  format.encode(index, placed)
}

fn decode(head: Head, stored: Str, fingerprint: u64 = 7) -> Pack {
  Pack { ..format.decode_file(concat([head, stored])), fingerprint }
}

// Reads the document of the last pack.
fn read_last(heads: [Head], stored: [Str]) -> Reading {
  shelf = Shelf.new(List.filled_by(heads.size, i => decode(heads[i], stored[i])))
  place = heads.size - 1
  files = List.filled_by(heads.size, i => concat([heads[i], stored[i]]))
  shelf.read_loaded(place, shelf.packs[place].index.documents[0], files)
}

fn acts() -> Head { pack_of("acts", "no dogs here", [], [(12, :stored(0))]) }

fn tax() -> Head {
  pack_of("tax", "<dogs>", ["acts"], [(1, :stored(0)), (4, :quoted(1, 3)), (1, :stored(1))])
}

fn digest(max_depth: u8) -> Head {
  pack_of("digest", "gs>s>", ["tax"], [(3, :quoted(1, 3)), (2, :quoted(1, 4))], max_depth)
}

test "references are followed from pack to pack, and into the middle of a piece" {
  expect read_last([acts(), tax(), digest(2)], ["no dogs here", "<>", ""])
    == Reading { text: copy "gs>s>".bytes, depth: 2 }
}

test "a chain that's over the limit is refused, and so is a loop" {
  expect read_last(
    [acts(), tax(), digest(1)],
    ["no dogs here", "<>", ""],
  ) fails Unreadable.too_deep("digest")

  looping = pack_of("loop", "ab", [], [(1, :quoted(0, 1)), (1, :quoted(0, 0))], 255)
  expect read_last([looping], [""]) fails Unreadable.too_deep("loop")
}

test "a source that's missing, or from another edition, is refused" {
  expect Shelf.new([decode(tax(), "<>")]) fails :missing_source("tax", "acts")
  expect Shelf.new([decode(acts(), "no dogs here", 8), decode(tax(), "<>")]) fails :other_edition(
    "tax",
    "acts",
  )
}

test "a reference past the end of its source is refused" {
  greedy = pack_of("greedy", "here?", ["acts"], [(5, :quoted(1, 8))])
  expect read_last([acts(), greedy], ["no dogs here", ""]) fails Unreadable.bad_reference("greedy")
}

test "damage to the text of a source is noticed" {
  expect read_last([acts(), tax()], ["no dots here", "<>"]) fails Unreadable.wrong_checksum(
    "tax",
    "only",
  )
}

test "a document that's longer than a window is read whole" {
  half = "0123456".repeat(window_size / 7 + 9)
  pieces = [(Int(half.size), Origin.stored(0)), (half.size, Origin.quoted(0, 0))]
  reading = read_last([pack_of("long", half + half, [], pieces)], [half])
  expect reading.text == (half + half).bytes and reading.depth == 1
}
