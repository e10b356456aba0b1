// Picks out the issued files that a new subscriber is given.
import ./delivery_rules { is_bought, stays_within }
import ./layout
import ./listing
import ./pack_folder { PackFolder }
import ./sales { Bundle }
import ./titles

pub data IssuedFile { title: Str, contents: [u8] }

// It has its own title, is of a collection that was bought, and sends its reader to no other.
spec fn IssuedFile.is_for(self, bought: Set<Text>) -> Bool {
  opaque

  @title == layout.title(@contents)
    and is_bought(@title, bought)
    and stays_within(@contents, bought)
}

// They're the loaded files of the bundle's collections, all of them and no others.
pub spec fn are_for(files: [IssuedFile], bundle: Bundle, loaded: [List<u8>]) -> Bool {
  (every file in files {
    file.is_for(bundle.collections) and any contents in loaded { contents == file.contents }
  })
    and every contents in loaded {
      if is_bought(layout.title(contents), bundle.collections) {
        any file in files { file.contents == contents }
      }
    }
}

pub data Unreadable { bundle: Text, quoting: Text, source: Text }

Unreadable is Shown {
  fn text(self) -> Text {
    "an issued file of {@quoting} quotes {@source}, which the bundle \"{@bundle}\" doesn't have"
  }
}

// Returns the pack and all of the supplements of each of the bundle's collections. `issued` has
// been loaded whole. Today's list may not be the one that the files were made for, so this fails if
// they can't be read without another collection.
pub fn gather(issued: PackFolder, bundle: Bundle) -> List<IssuedFile> {
  proved require issued.matches_contents()
  claim if succeeds { are_for(result, bundle, issued.contents) }

  // No subscriber is turned away who could have read their files.
  claim if fails and issued.contents.size == issued.shelf.packs.size {
    any contents in issued.contents {
      is_bought(layout.title(contents), bundle.collections)
        and not stays_within(contents, bundle.collections)
    }
  }

  var files = List<IssuedFile>()
  for place, pack in issued.shelf.packs {
    invariant are_for(files, bundle, issued.contents.first_items(place))

    quoting = titles.collection(pack.index.title)
    if not bundle.collections.has(quoting) { continue }

    for need in pack.index.needs {
      source = titles.collection(need.title)
      if not bundle.collections.has(source) {
        fail Unreadable { bundle: bundle.name, quoting, source }
      }
    }

    file = IssuedFile { title: pack.index.title, contents: issued.contents[place] }
    prove file.is_for(bundle.collections)
    files.push(file)
  }

  files
}

pub fn receipt(bundle: Bundle, files: [IssuedFile]) -> Text {
  size = files.sum(file => file.contents.size)
  "{listing.line_for(bundle.name)}: {files.size.with_noun("file")}, {size.with_noun("byte")}\n"
}
