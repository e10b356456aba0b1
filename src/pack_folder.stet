// A buyer's folder of packs. Their indexes are checked first, and the rest is fetched as it's
// needed.
import cores
import error
import io
import ./format { Entry, MarkSpacing, Pack, Wanted }
import ./shelf { PackFiles, Shelf }
import ./fetching { PackFile }

// This stays well below the usual limit on a program's open files.
const max_open_files = 128

const max_preloaded_bytes = 1 << 29

// One document needs few of a pack's pieces.
const sparse_marks = 320

// To read a whole pack, the cores share out a round of its documents, a batch at a time.
const round_bytes = 1 << 23
const batch_bytes = 1 << 18

pub type PackFolder {
  path: Path,
  pub readonly shelf: Shelf,
  contents: List<List<u8>> = [],  // of each pack's file, if they've been preloaded
}

pub data UnusablePack { file: Text, reason: Text }

UnusablePack is Shown {
  fn text(self) -> Text { "{@file}: {@reason}" }
}

pub type NotFound = not_a_full_name(Text) | no_document(collection: Text, name: Text)

NotFound is Shown {
  fn text(self) -> Text {
    match self {
      :not_a_full_name(name) => "expected COLLECTION/DOCUMENT, but got {name}"
      :no_document(collection, name) => "{collection} has no document named {name}"
    }
  }
}

// Opens every pack in the folder.
pub fn open_all(path: Path) -> PackFolder {
  var packs = List<Pack>()
  for file_name in io.list_names(path) {
    if file_name.starts_with(".") { continue }
    if file_name.strip_suffix(format.extension) is some(name) {
      packs.push(load_index(path, name, format.dense_marks, :every_document))
    }
  }

  if packs.is_empty() { fail error.other("there are no packs in {path}") }
  PackFolder { path, shelf: Shelf.new(packs) }
}

// Opens one collection, which is put first on the shelf, and only the others that it leads to.
// Just one of its documents is listed.
fn open_collection(path: Path, collection: Str, document: Str) -> PackFolder {
  var packs: List<Pack> = [load_index(path, collection, sparse_marks, :only(document))]
  var seen = Set<Text>(), next = 0
  seen.add(collection)
  while next < packs.size {
    for name in packs[next].index.needs.map(need => need.name) {
      if not seen.add(name) { continue }

      // `Shelf.new` reports a missing source, along with the pack that quotes it.
      packs.push(
        load_index(path, name, sparse_marks, :no_document) catch io.Error { reason: :missing, .. } {
          continue
        }
      )
    }

    next += 1
  }

  PackFolder { path, shelf: Shelf.new(packs) }
}

// Reads the document that has a name such as "tax/2026/swan.txt".
pub fn read_document(path: Path, full_name: Str) -> List<u8> {
  (collection, some(name)) =
    full_name.cut('/') else fail error.other("expected COLLECTION/DOCUMENT, but got {full_name}")

  folder = open_collection(path, collection, name)
  var texts = folder.read(0, folder.shelf.packs[0].index.documents.first_items(1), max_open_files)
  texts.pop() else fail NotFound.no_document(collection, name)
}

fn open_file(folder: Path, collection: Str) -> io.File {
  file_name = "{collection}{format.extension}"
  io.open("{folder}/{file_name}")
}

fn load_index(folder: Path, collection: Str, spacing: MarkSpacing, wanted: Wanted) -> Pack {
  file = open_file(folder, collection)
  pack = format.decode(file.size(), spacing, wanted, file) catch format.Damage(damage) {
    fail unusable(file, damage.message)
  }

  if pack.index.name != collection { fail unusable(file, "it's the pack of {pack.index.name}") }
  pack
}

fn unusable(file: io.File, reason: Str) -> UnusablePack { UnusablePack { file: file.name, reason } }

// The packs that have been read from lately, by their places.
type OpenFiles { folder: read PackFolder, max_open: Int, files: Map<Size, io.File> = Map() }

OpenFiles is PackFiles {
  spec fn is_copy_of(self, _files: [List<u8>]) -> Bool { false }

  fn fetch(edit self, place: Size, at: Int, edit bytes: [u8]) fails io.Error {
    if not @files.has(place) {
      if @files.size >= @max_open { @files.clear() }
      @files[place] = open_file(@folder.path, @folder.shelf.packs[place].index.name)
    }

    @files[place].fetch(at, edit bytes)
  }
}

// Reads some documents of the pack at `place`, with no more than `max_open` files open at once.
fn PackFolder.read(self, place: Size, entries: [Entry], max_open: Int) -> List<List<u8>> {
  var files = OpenFiles { folder: self, max_open }
  entries.map(entry => {
    reading = {
      if @contents.is_empty() {
        @shelf.read(place, entry, edit files)
      } else {
        @shelf.read_loaded(place, entry, @contents)
      }
    } catch format.Damage(_) {
      fail error.other("a pack in {@path} changed while it was read")
    }

    take reading.text
  })
}

// Loads the packs whole, which saves a call to the system for each piece, unless they add up to too
// much.
pub fn PackFolder.preload(edit self, max_bytes: Int = max_preloaded_bytes) {
  if @shelf.packs.sum(pack => pack.file_size()) > max_bytes { return }

  @contents = cores.map(@shelf.packs, pack => {
    file = open_file(@path, pack.index.name)
    file.read_exact(0, pack.file_size()) else fail file.error(:changed)
  })
}

// Passes the name and text of each of a pack's documents to `visit`, in order.
pub fn PackFolder.each_document<E>(self, place: Size, visit: fn(Str, [u8]) fails E) {
  max_open = max_open_files / cores.count()
  for round in @shelf.packs[place].index.documents.chunks_by(entry => entry.start / round_bytes) {
    batches = round.chunks_by(entry => entry.start / batch_bytes)
    for i, texts in cores.map(batches, batch => @read(place, batch, max_open)) {
      for k, entry in batches[i] { visit(entry.name, texts[k]) }
    }
  }
}
