// A buyer's folder of packs and supplements. Their indexes are checked first, and the rest is
// fetched as it's needed.
import cores
import error
import io
import ./catalog
import ./format { Entry }
import ./indexes
import ./new_folder
import ./shelf { PackFiles, Shelf }
import ./fetching { PackFile }
import ./titles

// This stays well below the usual limit on a program's open files.
const max_open_files = 128

const max_preloaded_bytes = 1 << 29

// To read a whole pack, the cores share out a round of its documents, a batch at a time.
const round_bytes = 1 << 23
const batch_bytes = 1 << 18

pub type PackFolder {
  path: Path,
  pub readonly shelf: Shelf,
  pub readonly contents: List<List<u8>> = [],  // of each pack's file, if they've been preloaded
}

pub data Unsavable { path: Text }

Unsavable is Shown {
  fn text(self) -> Text { "{@path} couldn't be unpacked under that name" }
}

pub type NotFound = not_a_full_name(Text) | no_document(collection: Text, name: Text)

NotFound is Shown {
  fn text(self) -> Text {
    match self {
      :not_a_full_name(name) => "expected COLLECTION/DOCUMENT, but got {name}"
      :no_document(collection, name) => "{collection} has no document named {name}"
    }
  }
}

// Opens every pack and supplement in the folder.
pub fn open_all(path: Path) -> PackFolder { PackFolder { path, shelf: indexes.load_all(path) } }

// Opens just enough to read one document, whose collection is put first on the shelf.
fn open_collection(path: Path, collection: Str, document: Str) -> PackFolder {
  PackFolder { path, shelf: indexes.load_for(path, collection, document) }
}

// Reads the document that has a name such as "tax/2026/swan.txt".
pub fn read_document(path: Path, full_name: Str) -> List<u8> {
  (collection, some(name)) =
    full_name.cut('/') else fail error.other("expected COLLECTION/DOCUMENT, but got {full_name}")

  folder = open_collection(path, collection, name)
  documents = folder.documents(folder.collections()[0])
  found = documents.first_where(listed => listed.entry.name == name)
    else fail NotFound.no_document(collection, name)

  var texts = folder.read(found.place, [copy found.entry], max_open_files)
  texts.remove(0)
}

// A collection's pack is on the shelf at `first`, and its supplements follow, up to `end`.
pub data Shelved { name: Str, first: Size, end: Size }

// A document, in the file at `place`.
pub data Listed { place: Size, entry: read Entry }

pub fn PackFolder.collections(self) -> List<Shelved> {
  var collections = List<Shelved>(), first: Size = 0
  for files in @shelf.packs.chunks_by(pack => titles.collection(pack.index.title)) {
    name = titles.collection(files[0].index.title)
    collections.push(Shelved { name, first, end: first + files.size })
    first += files.size
  }

  collections
}

// Returns the documents that a collection has now, in order of their names.
pub fn PackFolder.documents(self, collection: Shelved) -> List<Listed> {
  packs = @shelf.packs[collection.first..collection.end]
  names = packs.map(pack => pack.index.documents.map(entry => entry.name))
  catalog.current(names).map(spot => Listed {
    place: collection.first + spot.file,
    entry: packs[spot.file].index.documents[spot.entry],
  })
}

// The packs that have been read from lately, by their places.
type OpenFiles { folder: read PackFolder, max_open: Int, files: Map<Size, io.File> = Map() }

OpenFiles is PackFiles {
  spec fn is_copy_of(self, _files: [List<u8>]) -> Bool { false }

  fn fetch(edit self, place: Size, at: Int, edit bytes: [u8]) fails io.Error {
    if not @files.has(place) {
      if @files.size >= @max_open { @files.clear() }
      @files[place] = indexes.open_file(@folder.path, @folder.shelf.packs[place].index.title)
    }

    @files[place].fetch(at, edit bytes)
  }
}

// Reads some documents of the pack at `place`, with no more than `max_open` files open at once.
fn PackFolder.read(self, place: Size, entries: [Entry], max_open: Int) -> List<List<u8>> {
  var files = OpenFiles { folder: self, max_open }
  entries.map(entry => {
    reading = {
      if @contents.is_empty() {
        @shelf.read(place, entry, edit files)
      } else {
        @shelf.read_loaded(place, entry, @contents)
      }
    } catch format.Damage(_) {
      fail changed(@path)
    }

    take reading.text
  })
}

// Loads the packs whole, which saves a call to the system for each piece, unless they add up to too
// much.
pub fn PackFolder.preload(edit self, max_bytes: Int = max_preloaded_bytes) {
  if @shelf.packs.sum(pack => pack.file_size()) > max_bytes { return }

  @contents = cores.map(@shelf.packs, pack => {
    file = indexes.open_file(@path, pack.index.title)
    file.read_exact(0, pack.file_size()) else fail file.error(:changed)
  })
}

// Each file that's in memory is the one whose index is at its place on the shelf.
pub spec fn PackFolder.matches_contents(self) -> Bool {
  every place, file in @contents {
    @shelf.packs.get(place) is some(pack) and pack.describes(file)
  }
}

// Opens every file in the folder and loads it whole, whatever its size.
pub fn load_all(path: Path) -> PackFolder {
  claim if succeeds { result.matches_contents() }

  var folder = open_all(path)
  folder.preload(max_bytes: Size.largest())
  for place, file in folder.contents {
    if (format.decode_file(file) catch _ { fail changed(path) }) != folder.shelf.packs[place] {
      fail changed(path)
    }
  }

  folder
}

fn changed(path: Path) -> error.Error { error.other("a pack in {path} changed while it was read") }

pub fn PackFolder.into_contents(take self) -> List<List<u8>> { take @contents }

// Passes the name and text of each of a pack's documents to `visit`, in order.
pub fn PackFolder.each_document<E>(self, place: Size, visit: fn(Str, [u8]) fails E) {
  max_open = max_open_files / cores.count()
  for round in @shelf.packs[place].index.documents.chunks_by(entry => entry.start / round_bytes) {
    batches = round.chunks_by(entry => entry.start / batch_bytes)
    for i, texts in cores.map(batches, batch => @read(place, batch, max_open)) {
      for k, entry in batches[i] { visit(entry.name, texts[k]) }
    }
  }
}

// The same for the documents that a collection has now, in no particular order. Those that were
// replaced or withdrawn are read too, so that damage to any byte of a file is noticed.
pub fn PackFolder.each_current<E>(self, collection: Shelved, visit: fn(Str, [u8]) fails E) {
  places = Map.of(@documents(collection), listed => (copy listed.entry.name, listed.place))
  for place in collection.first..collection.end {
    @each_document(place, (name, text) => if places.get(name) == place { visit(name, text) })
  }
}

// Fails if `unpack` would refuse these files.
pub fn PackFolder.check(self) {
  for collection in @collections() {
    paths = @documents(collection).map(listed => "{collection.name}/{listed.entry.name}")
    if new_folder.find_unsavable(paths) is some(path) { fail Unsavable { path } }
  }

  for place in 0..@shelf.packs.size {
    @each_document(place, (_, _) => {})
  }
}
