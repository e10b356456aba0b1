// Reads documents from the packs that a buyer has.
import crc
import ./format { Entry, Pack }

pub type Shelf {
  pub readonly packs: List<Pack>,
  sources: List<List<Size>>,  // for each pack, where each of its sources is on the shelf
}

pub type Unreadable =
  | missing_source(quoting: Text, source: Text)
  | other_edition(quoting: Text, source: Text)
  | bad_reference(collection: Text)
  | too_deep(collection: Text)
  | wrong_checksum(collection: Text, document: Text)

Unreadable is Shown {
  fn text(self) -> Text {
    match self {
      :missing_source(quoting, source) => "{quoting} quotes {source}, whose pack isn't here"
      :other_edition(quoting, source) => "{quoting} was packed with another edition of {source}"
      :bad_reference(collection) => "{collection} quotes past the end of a source"
      :too_deep(collection) => "{collection} has a chain of references that's over its depth limit"
      :wrong_checksum(collection, document) =>
        "{collection}/{document} is damaged: its text doesn't match its checksum"
    }
  }
}

// Fails unless each pack that's quoted is there too, and is the very one that was quoted.
pub fn Shelf.new(take packs: List<Pack>) -> Shelf {
  var places = Map<Text, Size>(), sources = List<List<Size>>()
  for place, pack in packs { places[pack.index.name] = place }

  for place, pack in packs {
    var found: List<Size> = [place]
    for need in pack.index.needs {
      source = places.get(need.name) else fail Unreadable.missing_source(pack.index.name, need.name)
      if packs[source].fingerprint != need.fingerprint {
        fail Unreadable.other_edition(pack.index.name, need.name)
      }

      found.push(source)
    }

    sources.push(found)
  }

  Shelf { packs, sources }
}

// `depth` is the longest chain of references that was followed.
pub data Reading { text: List<u8>, depth: Int }

// Reads a document of the pack at `place`. `fetch(place, at, edit bytes)` has to fill `bytes` from
// that pack's file, starting at the offset `at`.
pub fn Shelf.read<E>(
  self,
  place: Size,
  entry: Entry,
  fetch: fn(Size, Int, edit [u8]) fails E,
) -> Reading {
  // Whatever the packs hold, even references that form a loop, reading comes to an end.
  claim terminates
  claim if succeeds { result.depth <= @packs[place].index.max_depth }
  claim if succeeds { crc.crc32(0, result.text) == entry.checksum }

  index = @packs[place].index
  var text = List.filled(entry.end - entry.start, u8(0))
  depth = @fill(place, entry.start, index.max_depth, edit text, fetch)
    else fail Unreadable.too_deep(index.name)
  if crc.crc32(0, text) != entry.checksum { fail Unreadable.wrong_checksum(index.name, entry.name) }
  Reading { text, depth }
}

// Fills `out` with a pack's text from `start` on, and returns the longest chain that it followed.
// Returns none in place of following one that's longer than `depth_left`.
fn Shelf.fill<E>(
  self,
  place: Size,
  start: Int,
  depth_left: u8,
  edit out: [u8],
  fetch: fn(Size, Int, edit [u8]) fails E,
) -> Int? fails E | Unreadable {
  decreases depth_left
  claim if succeeds and result is some(depth) { 0 <= depth <= depth_left }

  pack = @packs[place]
  end = start + out.size
  first = pack.index.pieces.partition_point(piece => piece.end <= start)
  var deepest = 0
  for piece in pack.index.pieces[first..] {
    (from, to) = (max(piece.start, start), min(piece.end, end))
    if from >= to { break }

    skipped = from - piece.start
    edit part = out[from - start..to - start]
    match piece.origin {
      :stored(offset) => fetch(place, pack.stored_start + offset + skipped, edit part)
      :quoted(number, offset) => {
        source = @sources[place][number]
        if offset + (piece.end - piece.start) > @packs[source].index.text_size() {
          fail Unreadable.bad_reference(pack.index.name)
        }

        if depth_left == 0 { return none }
        depth = try @fill(source, offset + skipped, depth_left - 1, edit part, fetch)
        deepest = max(deepest, depth + 1)
      }
    }
  }

  deepest
}
