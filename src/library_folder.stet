// Loads a library from a folder that has a subfolder for each collection.
import cores
import error
import io
import ./format
import ./library { Library }
import ./new_folder
import ./rules
import ./titles

pub data PackedDocument { path: Text }

PackedDocument is Shown {
  fn text(self) -> Text {
    "{@path} is a pack or a supplement, so move it out of the library"
  }
}

// Returns the names of the collections, and of what else is there. Hidden names, such as .git, are
// in neither list.
pub fn list(folder: io.Folder) -> (List<Text>, List<Text>) {
  var collections = List<Text>(), others = List<Text>()
  for entry in folder.list() {
    if entry.name.starts_with(".") { continue }
    if entry.stat.kind is :folder { collections.push(entry.name) } else { others.push(entry.name) }
  }

  (collections, others)
}

type Step = collection(name: Text) | document(collection: Text, name: Text)
type Loaded = collection(name: Text) | document(name: Text, contents: List<u8>)

// Every file in a collection's folder, or below it, is a document.
pub fn load(folder: io.Folder, collections: [Text]) -> Library {
  claim if succeeds { rules.holds_no_pack(result) }

  var steps = List<Step>(), size = 0
  for i, entries in cores.map(collections, name => list_documents(folder.subfolder(name))) {
    steps.push(:collection(collections[i]))
    for entry in entries {
      if entry.stat.size > library.max_bytes - size { fail library.TooLarge {} }
      size += entry.stat.size
      steps.push(:document(collections[i], entry.name))
    }
  }

  whole = cores.fold(
    steps,
    :in_order,
    Library.new(size),
    step => match step {
      :collection(name) => Loaded.collection(name)
      :document(collection, name) => Loaded.document(name, folder.read("{collection}/{name}"))
    },
    (edit loaded, take next) => match next {
      :collection(name) => loaded.add_volume(name)
      :document(name, contents) => loaded.add_document(name, contents)
    },
  )

  refuse_packs(folder, whole)
  whole
}

// If a pack were sold as a document, its buyers could read a collection that they didn't buy.
fn refuse_packs(folder: io.Folder, loaded: Library) {
  claim succeeds == rules.holds_no_pack(loaded)

  for volume in loaded.volumes {
    for document in volume.documents {
      if is_pack(document.name, loaded.text[document.start..document.end]) {
        fail PackedDocument { path: folder.name_of("{volume.title}/{document.name}") }
      }
    }
  }
}

fn is_pack(name: Str, contents: [u8]) -> Bool {
  (name.ends_with(titles.pack_extension) or name.ends_with(titles.supplement_extension))
    and format.Version.all.any(version => contents.starts_with(version.magic))
}

fn list_documents(collection: io.Folder) -> List<io.Entry> {
  entries = collection.walk(enter: _ => true).into_filtered(entry => entry.stat.kind is not :folder)
  if entries.first_where(entry => entry.stat.kind is not :file) is some(entry) {
    fail error.other("{collection.name_of(entry.name)} isn't a plain file")
  }

  if entries.first_where(entry => new_folder.looks_unfinished(entry.name)) is some(entry) {
    path = collection.name_of(entry.name)
    fail error.other("{path} is named like an unfinished save, and couldn't be unpacked")
  }

  entries
}
