// Turns a plan into a pack file for each collection.
import crc
import ./format { Entry, Index, Need, Piece }
import ./library { Collection, Library }
import ./planner { Reference }

// Returns the files in the order of the collections. A pack names the fingerprints of its sources,
// which all come before it.
pub fn pack(library: Library, references: [Reference], max_depth: u8) -> List<List<u8>> {
  var files = List<List<u8>>(), rest = references
  for collection in library.collections {
    count = rest.partition_point(reference => reference.at < collection.end)
    files.push(pack_next(library, files, rest[..count], max_depth))
    rest = rest[count..]
  }

  files
}

// Packs the first collection that isn't among `files` yet.
fn pack_next(
  library: Library,
  files: [List<u8>],
  references: [Reference],
  max_depth: u8,
) -> List<u8> {
  collection = library.collections[files.size]
  var needs = List<Need>(), pieces = List<Piece>(), stored = List<u8>(), done = 0
  var source_numbers = Map.of_pairs([(Int(files.size), u32(0))])
  text = library.text[collection.start..collection.end]
  for reference in references {
    start = reference.at - collection.start
    store(text, done, start, edit pieces, edit stored)
    done = start + reference.length

    holder = library.collection_at(reference.source)
    source = library.collections[holder]
    if not source_numbers.has(holder) {
      needs.push(Need { name: source.name, fingerprint: format.fingerprint(files[holder]) })
      source_numbers[holder] = u32(needs.size)
    }

    offset = reference.source - source.start
    pieces.push(Piece { start, end: done, origin: :quoted(source_numbers[holder], offset) })
  }

  store(text, done, text.size, edit pieces, edit stored)
  documents = entries(library, collection)
  format.encode(Index { name: collection.name, max_depth, needs, documents, pieces }) + stored
}

fn store(text: [u8], start: Int, end: Int, edit pieces: List<Piece>, edit stored: List<u8>) {
  if start == end { return }

  pieces.push(Piece { start, end, origin: :stored(stored.size) })
  stored.extend(text[start..end])
}

fn entries(library: Library, collection: Collection) -> List<Entry> {
  collection.documents.map(document => Entry {
    name: document.name,
    start: document.start - collection.start,
    end: document.end - collection.start,
    checksum: crc.crc32(0, library.text[document.start..document.end]),
  })
}
