// A buyer's folder of packs. Only their indexes are loaded, and text is fetched as it's needed.
import error
import io
import ./format { Entry, MarkSpacing, Pack }
import ./shelf { Shelf }

// This stays well below the usual limit on a program's open files.
const max_open_files = 128

pub type PackFolder { path: Path, pub readonly shelf: Shelf }

// The packs that have been read from lately, by their places on the shelf.
pub type OpenFiles { by_place: Map<Size, io.File> }

pub fn OpenFiles.new() -> OpenFiles { OpenFiles { by_place: Map() } }

pub data UnusablePack { file: Text, reason: Text }

UnusablePack is Shown {
  fn text(self) -> Text { "{@file}: {@reason}" }
}

pub type NotFound = not_a_full_name(Text) | no_document(collection: Text, name: Text)

NotFound is Shown {
  fn text(self) -> Text {
    match self {
      :not_a_full_name(name) => "expected COLLECTION/DOCUMENT, but got {name}"
      :no_document(collection, name) => "{collection} has no document named {name}"
    }
  }
}

// Opens every pack in the folder.
pub fn open_all(path: Path) -> PackFolder {
  var packs = List<Pack>()
  for file_name in io.list_names(path) {
    if file_name.starts_with(".") { continue }
    if file_name.strip_suffix(format.extension) is some(name) {
      packs.push(load_index(path, name, 1, _ => true))
    }
  }

  if packs.is_empty() { fail error.other("there are no packs in {path}") }
  PackFolder { path, shelf: Shelf.new(packs) }
}

// Opens one collection, which is put first on the shelf, and only the others that it leads to.
// Just one of its documents is listed.
fn open_collection(path: Path, collection: Str, document: Str) -> PackFolder {
  spacing = format.max_mark_spacing
  var packs: List<Pack> = [load_index(path, collection, spacing, name => name == document)]
  var seen = Set<Text>(), next = 0
  seen.add(collection)
  while next < packs.size {
    for name in packs[next].index.needs.map(need => need.name) {
      if not seen.add(name) { continue }

      // `Shelf.new` reports a missing source, along with the pack that quotes it.
      packs.push(
        load_index(path, name, spacing, _ => false) catch io.Error { reason: :missing, .. } {
          continue
        }
      )
    }

    next += 1
  }

  PackFolder { path, shelf: Shelf.new(packs) }
}

// Reads the document that has a name such as "tax/2026/swan.txt".
pub fn read_document(path: Path, full_name: Str) -> List<u8> {
  (collection, some(name)) =
    full_name.cut('/') else fail error.other("expected COLLECTION/DOCUMENT, but got {full_name}")

  folder = open_collection(path, collection, name)
  entry =
    folder.shelf.packs[0].index.documents.first() else fail NotFound.no_document(collection, name)
  var files = OpenFiles.new()
  folder.read(0, entry, edit files)
}

fn open_file(folder: Path, collection: Str) -> io.File {
  file_name = "{collection}{format.extension}"
  io.open("{folder}/{file_name}")
}

fn load_index(
  folder: Path,
  collection: Str,
  spacing: MarkSpacing,
  is_wanted: fn(Str) -> Bool,
) -> Pack {
  file = open_file(folder, collection)
  pack = format.decode(
    file.size(),
    spacing,
    is_wanted,
    (at, edit bytes) => fetch(file, at, edit bytes),
  ) catch format.Damage(damage) {
    fail unusable(file, damage.message)
  }

  if pack.index.name != collection { fail unusable(file, "it's the pack of {pack.index.name}") }
  pack
}

fn fetch(file: io.File, at: Int, edit bytes: [u8]) {
  if file.read_at(at, edit bytes) < bytes.size { fail file.error(:changed) }
}

fn unusable(file: io.File, reason: Str) -> UnusablePack { UnusablePack { file: file.name, reason } }

pub fn PackFolder.read(self, place: Size, entry: Entry, edit files: OpenFiles) -> List<u8> {
  reading = @shelf.read(place, entry, (source, at, edit bytes) => {
    if not files.by_place.has(source) {
      if files.by_place.size == max_open_files { files.by_place.clear() }
      files.by_place[source] = open_file(@path, @shelf.packs[source].index.name)
    }

    fetch(files.by_place[source], at, edit bytes)
  })

  take reading.text
}
