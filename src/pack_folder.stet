// A buyer's folder of packs. Only their indexes are loaded, and text is fetched as it's needed.
import error
import io
import ./format { Entry, Pack }
import ./shelf { Shelf }

// This stays well below the usual limit on a program's open files.
const max_open_files = 128

pub type PackFolder { path: Path, pub readonly shelf: Shelf }

// The packs that have been read from lately, by their places on the shelf.
pub type OpenFiles { by_place: Map<Size, io.File> }

pub fn OpenFiles.new() -> OpenFiles { OpenFiles { by_place: Map() } }

// Opens every pack in the folder.
pub fn open_all(path: Path) -> PackFolder {
  var packs = List<Pack>()
  for file_name in io.list_names(path) {
    if file_name.starts_with(".") { continue }
    if file_name.strip_suffix(format.extension) is some(name) { packs.push(load_index(path, name)) }
  }

  if packs.is_empty() { fail error.other("there are no packs in {path}") }
  PackFolder { path, shelf: Shelf.new(packs) }
}

fn open_file(folder: Path, collection: Str) -> io.File {
  file_name = "{collection}{format.extension}"
  io.open("{folder}/{file_name}")
}

fn load_index(folder: Path, collection: Str) -> Pack {
  file = open_file(folder, collection)
  size = file.size()
  header = file.read_exact(0, min(format.header_size, size)) else fail file.error(:changed)
  head_size = format.stored_start(header, size) catch damage { fail unusable(file, damage.message) }
  head = file.read_exact(0, head_size) else fail file.error(:changed)
  pack = format.decode(head, size) catch damage { fail unusable(file, damage.message) }
  if pack.index.name != collection { fail unusable(file, "it's the pack of {pack.index.name}") }
  pack
}

pub data UnusablePack { file: Text, reason: Text }

UnusablePack is Shown {
  fn text(self) -> Text { "{@file}: {@reason}" }
}

fn unusable(file: io.File, reason: Str) -> UnusablePack { UnusablePack { file: file.name, reason } }

pub fn PackFolder.read(self, place: Size, entry: Entry, edit files: OpenFiles) -> List<u8> {
  reading = @shelf.read(place, entry, (source, at, edit bytes) => {
    if not files.by_place.has(source) {
      if files.by_place.size == max_open_files { files.by_place.clear() }
      files.by_place[source] = open_file(@path, @shelf.packs[source].index.name)
    }

    file = files.by_place[source]
    if file.read_at(at, edit bytes) < bytes.size { fail file.error(:changed) }
  })

  take reading.text
}
