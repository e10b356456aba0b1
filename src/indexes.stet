// Loads and checks the indexes of a folder's packs and supplements, and puts them on a shelf.
import error
import io
import ./format { Damage, MarkSpacing, Pack, Wanted }
import ./inventory
import ./shelf { Shelf }
import ./strays
import ./titles

pub data UnusablePack { file: Text, reason: Text }

UnusablePack is Shown {
  fn text(self) -> Text { "{@file}: {@reason}" }
}

pub data Gap { missing: Text, later: Text }

Gap is Shown {
  fn text(self) -> Text {
    "{titles.file_name(@missing)} is missing, and {titles.file_name(@later)} comes after it"
  }
}

// Loads every file's index. Each collection's are side by side on the shelf, in order.
pub fn of_folder(folder: Path) -> Shelf {
  file_names = io.list_names(folder)
  if strays.in_folder(folder, file_names) is some(stray) { fail stray }

  lasts = inventory.last_numbers(file_names)
  if lasts.is_empty() { fail error.other("there are no packs in {folder}") }

  var packs = List<Pack>()
  for collection, last in lasts {
    packs.append(load_collection(folder, collection, last, format.dense_marks, :every_document))
  }

  Shelf.new(packs)
}

// Loads just enough to read one document. Its collection's files come first on the shelf, and list
// no other document.
pub fn for_document(folder: Path, collection: Str, document: Str) -> Shelf {
  // If there's no such folder, what's reported is the missing pack.
  file_names = io.list_names(folder) catch io.Error { reason: :missing | :not_folder, .. } { [] }
  last = inventory.last_number(file_names, collection)
  if strays.of_collection(folder, file_names, collection) is some(stray) {
    // A damaged stray may be a properly named file whose title was hit. Loading says that better.
    if not stray.is_sound { _ = load_with_needs(folder, collection, last, document) }
    fail stray
  }

  Shelf.new(load_with_needs(folder, collection, last, document))
}

// Loads a collection's indexes, and then only those of the other files that they lead to.
fn load_with_needs(folder: Path, collection: Str, last: Size, document: Str) -> List<Pack> {
  var packs = load_collection(folder, collection, last, format.sparse_marks, :only(document))
  var seen = Set.of(packs.map(pack => copy pack.index.title)), next = 0
  while next < packs.size {
    for title in packs[next].index.needs.map(need => need.title) {
      if not seen.add(title) { continue }

      // `Shelf.new` reports a missing source, along with the pack that quotes it.
      source = load_index(
        folder, title, format.sparse_marks, :no_document,
      ) catch io.Error(failure) {
        if failure.reason is not :missing { fail failure }
        continue
      }

      packs.push(source)
    }

    next += 1
  }

  packs
}

// Loads the indexes of a collection's pack, and of its supplements up to number `last`.
fn load_collection(
  folder: Path,
  collection: Str,
  last: Size,
  spacing: MarkSpacing,
  wanted: Wanted,
) -> List<Pack> {
  var packs = List<Pack>()
  for number in 0..=last {
    title = titles.of(collection, number)
    pack = load_index(folder, title, spacing, wanted) catch io.Error(failure) {
      if number == last or failure.reason is not :missing { fail failure }
      fail Gap { missing: title, later: titles.of(collection, last) }
    }

    // `Shelf.new` goes on to check its fingerprint.
    if packs.last() is some(before) and pack.index.needs.first()?.title != before.index.title {
      fail UnusablePack { file: titles.file_name(title), reason: Damage.invalid_index.message }
    }

    packs.push(pack)
  }

  packs
}

pub fn open_file(folder: Path, title: Str) -> io.File {
  file_name = titles.file_name(title)
  io.open("{folder}/{file_name}")
}

fn load_index(folder: Path, title: Str, spacing: MarkSpacing, wanted: Wanted) -> Pack {
  file = open_file(folder, title)
  pack = format.decode(file.size(), spacing, wanted, file) catch format.Damage(damage) {
    fail unusable(file, damage.message)
  }

  if pack.index.title != title { fail unusable(file, strays.what_it_is(pack.index.title)) }
  pack
}

fn unusable(file: io.File, reason: Str) -> UnusablePack { UnusablePack { file: file.name, reason } }
