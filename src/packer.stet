// Turns a plan into a file for each volume.
import parallel
import ./format { Entry, Index, Need, Piece }
import ./library { Document, Library, Volume }
import ./planner { Reference }
import ./titles

// A pack without its stored bytes. `head` is its header and index.
data Outline { head: List<u8>, pieces: List<Piece>, file_size: Size }

// Returns the files in the order of the volumes. The first few may have been `issued` already,
// and those aren't made again.
pub fn pack(
  library: Library,
  references: [Reference],
  max_depth: u8,
  issued: [List<u8>] = [],
) -> List<List<u8>> {
  volumes = library.volumes[issued.size..]
  documents = parallel.map(volumes, volume => {
    entries(volume, document => {
      format.written_version.checksum(library.text[document.start..document.end])
    })
  })

  outlines = outline_all(library, documents, references, max_depth, issued)
  parallel.filled_by(outlines.size, i => {
    outline = outlines[i]
    text = library.text[volumes[i].start..]
    var file = List<u8>()
    file.reserve_exact(outline.file_size)
    file.extend(outline.head)
    for piece in outline.pieces {
      if piece.origin is :stored(_) { file.extend(text[piece.start..piece.end]) }
    }

    file
  })
}

// Returns the sizes of the files that `pack` would make, which don't depend on their checksums.
pub fn sizes(
  library: Library,
  references: [Reference],
  max_depth: u8,
  issued: [List<u8>] = [],
) -> List<Size> {
  documents = library.volumes[issued.size..].map(volume => entries(volume, _ => 0))
  outline_all(library, documents, references, max_depth, issued).map(outline => outline.file_size)
}

// A pack names the fingerprints of its sources, which all come before it.
fn outline_all(
  library: Library,
  documents: [List<Entry>],
  references: [Reference],
  max_depth: u8,
  issued: [List<u8>],
) -> List<Outline> {
  var outlines = List<Outline>(), fingerprints = issued.map(file => format.fingerprint(file))
  for i, volume in library.volumes[issued.size..] {
    own = planner.references_in(volume, references)
    outlines.push(outline_next(library, fingerprints, documents[i], own, max_depth))
    fingerprints.push(format.fingerprint(outlines[i].head))
  }

  outlines
}

// Outlines the first volume that has no fingerprint among `earlier`.
fn outline_next(
  library: Library,
  earlier: [u64],
  take documents: List<Entry>,
  references: [Reference],
  max_depth: u8,
) -> Outline {
  volume = library.volumes[earlier.size]
  var needs = List<Need>(), pieces = List<Piece>(), stored_size = 0, done = 0
  var source_numbers = Map.of_pairs([(Int(earlier.size), u32(0))])
  if titles.is_supplement(volume.title) {
    before = library.volumes[..earlier.size].find_last_where(other => {
      titles.collection(other.title) == titles.collection(volume.title)
    }) else panic("a supplement comes after its pack")

    needs.push(Need { title: library.volumes[before].title, fingerprint: earlier[before] })
    source_numbers[before] = 1
  }

  for reference in references {
    start = reference.at - volume.start
    store(done, start, edit pieces, edit stored_size)
    done = start + reference.length

    holder = library.volume_at(reference.source)
    source = library.volumes[holder]
    number = source_numbers.get_or_insert_by(holder, () => {
      needs.push(Need { title: source.title, fingerprint: earlier[holder] })
      u32(needs.size)
    })

    pieces.push(Piece {
      start,
      end: done,
      origin: :quoted(number, reference.source - source.start),
    })
  }

  store(done, volume.end - volume.start, edit pieces, edit stored_size)
  head = format.encode(Index { title: volume.title, max_depth, needs, documents }, pieces)
  Outline { file_size: head.size + stored_size, head, pieces }
}

fn store(start: Int, end: Int, edit pieces: List<Piece>, edit stored_size: Int) {
  if start == end { return }

  pieces.push(Piece { start, end, origin: :stored(stored_size) })
  stored_size += end - start
}

fn entries(volume: Volume, checksum: fn(Document) -> u32) -> List<Entry> {
  volume.documents.map(document => Entry {
    name: document.name,
    start: document.start - volume.start,
    end: document.end - volume.start,
    checksum: checksum(document),
  })
}
