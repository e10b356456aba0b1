// Loads a library from a folder that has a subfolder for each collection.
import error
import io
import ./library { Library }

// Returns the names of the collections, and of what else is there. Hidden names, such as .git, are
// in neither list.
pub fn list(folder: io.Folder) -> (List<Text>, List<Text>) {
  var collections = List<Text>(), others = List<Text>()
  for entry in folder.list() {
    if entry.name.starts_with(".") { continue }
    if entry.stat.kind is :folder { collections.push(entry.name) } else { others.push(entry.name) }
  }

  (collections, others)
}

// Every file in a collection's folder, or below it, is a document.
pub fn load(folder: io.Folder, collections: [Text]) -> Library {
  var loaded = Library.new()
  for name in collections {
    loaded.add_collection(name)
    collection = folder.subfolder(name)
    for entry in collection.walk(enter: _ => true) {
      if entry.stat.kind is :folder { continue }
      if entry.stat.kind is not :file {
        fail error.other("{collection.name_of(entry.name)} isn't a plain file")
      }

      if entry.stat.size > library.max_bytes - loaded.text.size { fail library.TooLarge {} }
      loaded.add_document(entry.name, collection.read(entry.name))
    }
  }

  loaded
}
