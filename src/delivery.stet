// Picks out the issued files that a new subscriber is given.
import ./listing
import ./pack_folder { PackFolder }
import ./sales { Bundle }
import ./titles

pub data IssuedFile { title: Str, contents: [u8] }

pub data Unreadable { bundle: Text, quoting: Text, source: Text }

Unreadable is Shown {
  fn text(self) -> Text {
    "an issued file of {@quoting} quotes {@source}, which the bundle \"{@bundle}\" doesn't have"
  }
}

// Returns the pack and all of the supplements of each of the bundle's collections. `issued` has
// been loaded whole. Today's list may not be the one that the files were made for, so this fails if
// they can't be read without another collection.
pub fn gather(issued: PackFolder, bundle: Bundle) -> List<IssuedFile> {
  var files = List<IssuedFile>()
  for place, pack in issued.shelf.packs {
    quoting = titles.collection(pack.index.name)
    if not bundle.collections.has(quoting) { continue }

    for need in pack.index.needs {
      source = titles.collection(need.name)
      if not bundle.collections.has(source) {
        fail Unreadable { bundle: bundle.name, quoting, source }
      }
    }

    files.push(IssuedFile { title: pack.index.name, contents: issued.contents[place] })
  }

  files
}

pub fn receipt(bundle: Bundle, files: [IssuedFile]) -> Text {
  size = files.sum(file => file.contents.size)
  "{listing.line_for(bundle.name)}: {files.size.with_noun("file")}, {size.with_noun("byte")}\n"
}
