// Reads the text of a folder's packs and supplements, on all cores where there's much of it. Their
// indexes are checked first, and the rest is fetched as it's needed.
import cores
import error
import io
import ./format { Entry }
import ./indexes
import ./shelf { PackFiles, Shelf }
import ./fetching { PackFile }

// This stays well below the usual limit on a program's open files.
const max_open_files = 128

const max_preloaded_bytes = 1 << 29

// To read a whole pack, the cores share out a round of its documents, a batch at a time.
const round_bytes = 1 << 23
const batch_bytes = 1 << 18

pub type PackFolder {
  path: Path,
  pub readonly shelf: Shelf,
  pub readonly contents: List<List<u8>> = [],  // of each pack's file, if they've been preloaded
}

// Opens every pack and supplement in the folder.
pub fn open_all(path: Path) -> PackFolder { PackFolder { path, shelf: indexes.of_folder(path) } }

// Opens just enough to read one document, whose collection is put first on the shelf.
pub fn open_for(path: Path, collection: Str, document: Str) -> PackFolder {
  PackFolder { path, shelf: indexes.for_document(path, collection, document) }
}

// Reads one document of the pack at `place`.
pub fn PackFolder.read_one(self, place: Size, entry: Entry) -> List<u8> {
  var texts = @read(place, [copy entry], max_open_files)
  texts.remove(0)
}

// The packs that have been read from lately, by their places.
type OpenFiles { folder: read PackFolder, max_open: Int, files: Map<Size, io.File> = Map() }

OpenFiles is PackFiles {
  spec fn is_copy_of(self, _files: [List<u8>]) -> Bool { false }

  fn fetch(edit self, place: Size, at: Int, edit bytes: [u8]) fails io.Error {
    if not @files.has(place) {
      if @files.size >= @max_open { @files.clear() }
      @files[place] = indexes.open_file(@folder.path, @folder.shelf.packs[place].index.title)
    }

    @files[place].fetch(at, edit bytes)
  }
}

// Reads some documents of the pack at `place`, with no more than `max_open` files open at once.
fn PackFolder.read(self, place: Size, entries: [Entry], max_open: Int) -> List<List<u8>> {
  var files = OpenFiles { folder: self, max_open }
  entries.map(entry => {
    reading = {
      if @contents.is_empty() {
        @shelf.read(place, entry, edit files)
      } else {
        @shelf.read_loaded(place, entry, @contents)
      }
    } catch format.Damage(_) {
      fail changed(@path)
    }

    take reading.text
  })
}

// Loads the packs whole, which saves a call to the system for each piece, unless they add up to too
// much.
pub fn PackFolder.preload(edit self, max_bytes: Int = max_preloaded_bytes) {
  if @shelf.packs.sum(pack => pack.file_size()) > max_bytes { return }

  @contents = cores.map(@shelf.packs, pack => {
    file = indexes.open_file(@path, pack.index.title)
    file.read_exact(0, pack.file_size()) else fail file.error(:changed)
  })
}

// Each file that's in memory is the one whose index is at its place on the shelf.
pub spec fn PackFolder.matches_contents(self) -> Bool {
  every place, file in @contents {
    @shelf.packs.get(place) is some(pack) and pack.describes(file)
  }
}

// Opens every file in the folder and loads it whole, whatever its size.
pub fn load_all(path: Path) -> PackFolder {
  claim if succeeds { result.matches_contents() }

  var folder = open_all(path)
  folder.preload(max_bytes: Size.largest())
  for place, file in folder.contents {
    if (format.decode_file(file) catch _ { fail changed(path) }) != folder.shelf.packs[place] {
      fail changed(path)
    }
  }

  folder
}

fn changed(path: Path) -> error.Error { error.other("a pack in {path} changed while it was read") }

pub fn PackFolder.into_contents(take self) -> List<List<u8>> { take @contents }

// Passes the name and text of each of a pack's documents to `visit`, in order.
pub fn PackFolder.each_document<E>(self, place: Size, visit: fn(Str, [u8]) fails E) {
  max_open = max_open_files / cores.count()
  for round in @shelf.packs[place].index.documents.chunks_by(entry => entry.start / round_bytes) {
    batches = round.chunks_by(entry => entry.start / batch_bytes)
    for i, texts in cores.map(batches, batch => @read(place, batch, max_open)) {
      for k, entry in batches[i] { visit(entry.name, texts[k]) }
    }
  }
}
