// The collections in a folder of packs and supplements, and the documents that each has now.
import error
import ./catalog
import ./format { Entry }
import ./new_folder
import ./pack_folder { PackFolder }
import ./titles

// A collection's pack is on the shelf at `first`, and its supplements follow, up to `end`.
pub data Shelved { name: Str, first: Size, end: Size }

// A document, in the file at `place`.
pub data Listed { place: Size, entry: read Entry }

pub data NotFound { collection: Text, name: Text }

NotFound is Shown {
  fn text(self) -> Text { "{@collection} has no document named {@name}" }
}

pub data Unsavable { path: Text }

Unsavable is Shown {
  fn text(self) -> Text { "{@path} couldn't be unpacked under that name" }
}

pub fn collections(folder: PackFolder) -> List<Shelved> {
  var found = List<Shelved>(), first: Size = 0
  for files in folder.shelf.packs.chunks_by(pack => titles.collection(pack.index.title)) {
    name = titles.collection(files[0].index.title)
    found.push(Shelved { name, first, end: first + files.size })
    first += files.size
  }

  found
}

// Returns the documents that a collection has now, in order of their names.
pub fn documents(folder: PackFolder, collection: Shelved) -> List<Listed> {
  packs = folder.shelf.packs[collection.first..collection.end]
  names = packs.map(pack => pack.index.documents.map(entry => entry.name))
  catalog.current(names).map(spot => Listed {
    place: collection.first + spot.file,
    entry: packs[spot.file].index.documents[spot.entry],
  })
}

// Reads the document that has a name such as "tax/2026/swan.txt".
pub fn read_document(path: Path, full_name: Str) -> List<u8> {
  (collection, some(name)) =
    full_name.cut('/') else fail error.other("expected COLLECTION/DOCUMENT, but got {full_name}")

  folder = pack_folder.open_for(path, collection, name)
  current = documents(folder, collections(folder)[0])
  found = current.first_where(listed => listed.entry.name == name)
    else fail NotFound { collection, name }

  folder.read_one(found.place, found.entry)
}

// Passes the name and text of each document that a collection has now to `visit`, in no particular
// order. Those that were replaced or withdrawn are read too, so that damage to any byte is noticed.
pub fn each_current<E>(folder: PackFolder, collection: Shelved, visit: fn(Str, [u8]) fails E) {
  places = Map.of(documents(folder, collection), listed => (copy listed.entry.name, listed.place))
  for place in collection.first..collection.end {
    folder.each_document(place, (name, text) => if places.get(name) == place { visit(name, text) })
  }
}

// Fails if `unpack` would refuse these files.
pub fn check(folder: PackFolder) {
  for collection in collections(folder) {
    paths = documents(folder, collection).map(listed => "{collection.name}/{listed.entry.name}")
    if new_folder.find_unsavable(paths) is some(path) { fail Unsavable { path } }
  }

  for place in 0..folder.shelf.packs.size {
    folder.each_document(place, (_, _) => {})
  }
}
