// A buyer's folder of packs and supplements. Their indexes are checked first, and the rest is
// fetched as it's needed.
import cores
import error
import io
import ./catalog
import ./format { Damage, Entry, MarkSpacing, Pack, Wanted }
import ./new_folder
import ./shelf { PackFiles, Shelf }
import ./fetching { PackFile }
import ./strays
import ./titles

// This stays well below the usual limit on a program's open files.
const max_open_files = 128

const max_preloaded_bytes = 1 << 29

// To read a whole pack, the cores share out a round of its documents, a batch at a time.
const round_bytes = 1 << 23
const batch_bytes = 1 << 18

pub type PackFolder {
  path: Path,
  pub readonly shelf: Shelf,
  pub readonly contents: List<List<u8>> = [],  // of each pack's file, if they've been preloaded
}

pub data UnusablePack { file: Text, reason: Text }

UnusablePack is Shown {
  fn text(self) -> Text { "{@file}: {@reason}" }
}

pub data Gap { missing: Text, later: Text }

Gap is Shown {
  fn text(self) -> Text {
    "{titles.file_name(@missing)} is missing, and {titles.file_name(@later)} comes after it"
  }
}

pub data Unsavable { path: Text }

Unsavable is Shown {
  fn text(self) -> Text { "{@path} couldn't be unpacked under that name" }
}

pub type NotFound = not_a_full_name(Text) | no_document(collection: Text, name: Text)

NotFound is Shown {
  fn text(self) -> Text {
    match self {
      :not_a_full_name(name) => "expected COLLECTION/DOCUMENT, but got {name}"
      :no_document(collection, name) => "{collection} has no document named {name}"
    }
  }
}

// Opens every pack and supplement in the folder.
pub fn open_all(path: Path) -> PackFolder {
  all_names = io.list_names(path)
  if strays.in_folder(path, all_names) is some(stray) { fail stray }

  file_names = without_hidden(all_names)
  var collections = Map<Text, Size>()  // the highest number of each one's files
  for file_name in file_names {
    if file_name.strip_suffix(titles.pack_extension) is some(name) { collections[name] = 0 }
  }

  for file_name in file_names {
    if not file_name.ends_with(titles.supplement_extension) { continue }
    (name, number) = titles.supplement_in(file_name)
      else fail UnusablePack { file: file_name, reason: "a supplement's name is NAME.N.qps" }

    edit last = collections.get_or_insert(name, 0)
    last = max(last, number)
  }

  if collections.is_empty() { fail error.other("there are no packs in {path}") }

  var packs = List<Pack>()
  for name, last in collections {
    packs.append(load_collection(path, name, last, format.dense_marks, :every_document))
  }

  PackFolder { path, shelf: Shelf.new(packs) }
}

// Opens one collection, which is put first on the shelf, and only the other files that it leads to.
// Just one of its documents is listed.
fn open_collection(path: Path, collection: Str, document: Str) -> PackFolder {
  // If there's no such folder, what's reported is the missing pack.
  all_names = io.list_names(path) catch io.Error { reason: :missing | :not_folder, .. } { [] }
  if strays.of_collection(path, all_names, collection) is some(stray) {
    // A damaged stray may be a properly named file whose title was hit. Loading says that better.
    if not stray.is_sound { _ = load_with_needs(path, all_names, collection, document) }
    fail stray
  }

  PackFolder { path, shelf: Shelf.new(load_with_needs(path, all_names, collection, document)) }
}

fn load_with_needs(
  path: Path,
  take all_names: List<Text>,
  collection: Str,
  document: Str,
) -> List<Pack> {
  file_names = without_hidden(all_names)
  supplements = file_names.filter_map(file_name => titles.supplement_in(file_name))
  last = supplements.filter(each => each.0 == collection).map(each => each.1).max() else 0

  var packs = load_collection(path, collection, last, format.sparse_marks, :only(document))
  var seen = Set.of(packs.map(pack => copy pack.index.title)), next = 0
  while next < packs.size {
    for title in packs[next].index.needs.map(need => need.title) {
      if not seen.add(title) { continue }

      // `Shelf.new` reports a missing source, along with the pack that quotes it.
      packs.push(
        load_index(
          path, title, format.sparse_marks, :no_document,
        ) catch io.Error { reason: :missing, .. } {
          continue
        }
      )
    }

    next += 1
  }

  packs
}

// Reads the document that has a name such as "tax/2026/swan.txt".
pub fn read_document(path: Path, full_name: Str) -> List<u8> {
  (collection, some(name)) =
    full_name.cut('/') else fail error.other("expected COLLECTION/DOCUMENT, but got {full_name}")

  folder = open_collection(path, collection, name)
  documents = folder.documents(folder.collections()[0])
  found = documents.first_where(listed => listed.entry.name == name)
    else fail NotFound.no_document(collection, name)

  var texts = folder.read(found.place, [copy found.entry], max_open_files)
  texts.remove(0)
}

fn without_hidden(take file_names: List<Text>) -> List<Text> {
  file_names.into_filtered(file_name => not titles.is_hidden(file_name))
}

// Loads the indexes of a collection's pack, and of its supplements up to number `last`.
fn load_collection(
  folder: Path,
  collection: Str,
  last: Size,
  spacing: MarkSpacing,
  wanted: Wanted,
) -> List<Pack> {
  var packs = List<Pack>()
  for number in 0..=last {
    title = titles.of(collection, number)
    pack = load_index(folder, title, spacing, wanted) catch io.Error(failure) {
      if number == last or failure.reason is not :missing { fail failure }
      fail Gap { missing: title, later: titles.of(collection, last) }
    }

    // `Shelf.new` goes on to check its fingerprint.
    if packs.last() is some(before) and pack.index.needs.first()?.title != before.index.title {
      fail UnusablePack { file: titles.file_name(title), reason: Damage.invalid_index.message }
    }

    packs.push(pack)
  }

  packs
}

fn open_file(folder: Path, title: Str) -> io.File {
  file_name = titles.file_name(title)
  io.open("{folder}/{file_name}")
}

fn load_index(folder: Path, title: Str, spacing: MarkSpacing, wanted: Wanted) -> Pack {
  file = open_file(folder, title)
  pack = format.decode(file.size(), spacing, wanted, file) catch format.Damage(damage) {
    fail unusable(file, damage.message)
  }

  if pack.index.title != title { fail unusable(file, strays.what_it_is(pack.index.title)) }
  pack
}

fn unusable(file: io.File, reason: Str) -> UnusablePack { UnusablePack { file: file.name, reason } }

// A collection's pack is on the shelf at `first`, and its supplements follow, up to `end`.
pub data Shelved { name: Str, first: Size, end: Size }

// A document, in the file at `place`.
pub data Listed { place: Size, entry: read Entry }

pub fn PackFolder.collections(self) -> List<Shelved> {
  var collections = List<Shelved>(), first: Size = 0
  for files in @shelf.packs.chunks_by(pack => titles.collection(pack.index.title)) {
    name = titles.collection(files[0].index.title)
    collections.push(Shelved { name, first, end: first + files.size })
    first += files.size
  }

  collections
}

// Returns the documents that a collection has now, in order of their names.
pub fn PackFolder.documents(self, collection: Shelved) -> List<Listed> {
  packs = @shelf.packs[collection.first..collection.end]
  names = packs.map(pack => pack.index.documents.map(entry => entry.name))
  catalog.current(names).map(spot => Listed {
    place: collection.first + spot.file,
    entry: packs[spot.file].index.documents[spot.entry],
  })
}

// The packs that have been read from lately, by their places.
type OpenFiles { folder: read PackFolder, max_open: Int, files: Map<Size, io.File> = Map() }

OpenFiles is PackFiles {
  spec fn is_copy_of(self, _files: [List<u8>]) -> Bool { false }

  fn fetch(edit self, place: Size, at: Int, edit bytes: [u8]) fails io.Error {
    if not @files.has(place) {
      if @files.size >= @max_open { @files.clear() }
      @files[place] = open_file(@folder.path, @folder.shelf.packs[place].index.title)
    }

    @files[place].fetch(at, edit bytes)
  }
}

// Reads some documents of the pack at `place`, with no more than `max_open` files open at once.
fn PackFolder.read(self, place: Size, entries: [Entry], max_open: Int) -> List<List<u8>> {
  var files = OpenFiles { folder: self, max_open }
  entries.map(entry => {
    reading = {
      if @contents.is_empty() {
        @shelf.read(place, entry, edit files)
      } else {
        @shelf.read_loaded(place, entry, @contents)
      }
    } catch format.Damage(_) {
      fail changed(@path)
    }

    take reading.text
  })
}

// Loads the packs whole, which saves a call to the system for each piece, unless they add up to too
// much.
pub fn PackFolder.preload(edit self, max_bytes: Int = max_preloaded_bytes) {
  if @shelf.packs.sum(pack => pack.file_size()) > max_bytes { return }

  @contents = cores.map(@shelf.packs, pack => {
    file = open_file(@path, pack.index.title)
    file.read_exact(0, pack.file_size()) else fail file.error(:changed)
  })
}

// Each file that's in memory is the one whose index is at its place on the shelf.
pub spec fn PackFolder.matches_contents(self) -> Bool {
  every place, file in @contents {
    @shelf.packs.get(place) is some(pack) and pack.describes(file)
  }
}

// Opens every file in the folder and loads it whole, whatever its size.
pub fn load_all(path: Path) -> PackFolder {
  claim if succeeds { result.matches_contents() }

  var folder = open_all(path)
  folder.preload(max_bytes: Size.largest())
  for place, file in folder.contents {
    if (format.decode_file(file) catch _ { fail changed(path) }) != folder.shelf.packs[place] {
      fail changed(path)
    }
  }

  folder
}

fn changed(path: Path) -> error.Error { error.other("a pack in {path} changed while it was read") }

pub fn PackFolder.into_contents(take self) -> List<List<u8>> { take @contents }

// Passes the name and text of each of a pack's documents to `visit`, in order.
pub fn PackFolder.each_document<E>(self, place: Size, visit: fn(Str, [u8]) fails E) {
  max_open = max_open_files / cores.count()
  for round in @shelf.packs[place].index.documents.chunks_by(entry => entry.start / round_bytes) {
    batches = round.chunks_by(entry => entry.start / batch_bytes)
    for i, texts in cores.map(batches, batch => @read(place, batch, max_open)) {
      for k, entry in batches[i] { visit(entry.name, texts[k]) }
    }
  }
}

// The same for the documents that a collection has now, in no particular order. Those that were
// replaced or withdrawn are read too, so that damage to any byte of a file is noticed.
pub fn PackFolder.each_current<E>(self, collection: Shelved, visit: fn(Str, [u8]) fails E) {
  places = Map.of(@documents(collection), listed => (copy listed.entry.name, listed.place))
  for place in collection.first..collection.end {
    @each_document(place, (name, text) => if places.get(name) == place { visit(name, text) })
  }
}

// Fails if `unpack` would refuse these files.
pub fn PackFolder.check(self) {
  for collection in @collections() {
    paths = @documents(collection).map(listed => "{collection.name}/{listed.entry.name}")
    if new_folder.find_unsavable(paths) is some(path) { fail Unsavable { path } }
  }

  for place in 0..@shelf.packs.size {
    @each_document(place, (_, _) => {})
  }
}
