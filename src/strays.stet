// Notices issued files that have been renamed. If a collection's last supplement were just passed
// over, the rest would give older text.
import io
import ./format { Damage }
import ./inventory
import ./titles

// A *stray* is a file that begins with the title of one that isn't in the folder. If it's *sound*,
// its size and its index are right, so it is that file. Otherwise it's damaged, or is something
// else altogether.
pub data Stray { file_name: Text, shown_path: Text, title: Text, is_sound: Bool }

pub Stray is Shown {
  fn text(self) -> Text { "{@shown_path}: {what_it_is(@title)}" }
}

// The reason to refuse a file that has this title under another's name.
pub fn what_it_is(title: Str) -> Text {
  if not titles.is_supplement(title) { return "it's the pack of {title}" }
  "it's the supplement {titles.file_name(title)}"
}

// Returns the stray that stops a whole folder from being opened. Only a sound one does.
pub fn in_folder(folder: Path, file_names: [Text]) -> Stray? {
  find_all(folder, file_names).first_where(stray => stray.is_sound)
}

// Returns the stray that stops one collection from being read, and a sound one if there's a choice.
pub fn of_collection(folder: Path, file_names: [Text], collection: Str) -> Stray? {
  own = find_all(folder, file_names).filter(stray => titles.collection(stray.title) == collection)
  own.first_where(stray => stray.is_sound) else own.first_where(stray => stray.is_named_as_own())
}

// Any note might happen to begin with a title, so a damaged stray only counts if its name also
// suggests a file of that collection. Opening the whole folder would try every such name, and
// refuse it. A .qpk name that doesn't begin with the collection's is taken for another one's pack,
// whose damage mustn't stop this one from being read.
fn Stray.is_named_as_own(self) -> Bool {
  if inventory.is_hidden(@file_name) { return false }

  @file_name.ends_with(titles.supplement_extension)
    or (@file_name.starts_with(titles.collection(@title))
      and @file_name.ends_with(titles.pack_extension))
}

// A file that can't be read is passed over here. If it's needed, loading it reports that.
fn find_all(folder: Path, file_names: [Text]) -> List<Stray> {
  present = Set.of(file_names)
  file_names.filter_map(file_name => as_stray(folder, file_name, present) catch io.Error(_) {
    none
  })
}

// Only a stray's index is read, so each of the other files costs little.
fn as_stray(folder: Path, file_name: Str, present: Set<Text>) -> Stray? {
  path: Path = "{folder}/{file_name}"
  stat = try io.stat(path)
  if stat.kind is not :file { return none }  // A pipe could keep its reader waiting for ever.

  file = io.open(path)
  var start = [u8(0); format.title_end]
  size = file.read_at(0, edit start)
  title = try format.peek_title(start[..size])
  if present.has(titles.file_name(title)) { return none }

  pack = some(format.decode(stat.size, format.sparse_marks, :no_document, file)) catch Damage(_) {
    none
  }

  Stray { file_name, shown_path: file.name, title, is_sound: pack is not none }
}
