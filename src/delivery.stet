// Picks out the issued files that a new subscriber is given.
import ./delivery_rules { is_bought, stays_within }
import ./layout
import ./listing
import ./pack_folder { PackFolder }
import ./sales { Bundle }
import ./titles { TitledFile }

// It has its own title, is of a collection that was bought, and sends its reader to no other.
spec fn is_for(file: TitledFile, bought: Set<Text>) -> Bool {
  opaque

  file.title == layout.title(file.contents)
    and is_bought(file.title, bought)
    and stays_within(file.contents, bought)
}

// They're the loaded files of the bundle's collections, all of them and no others.
pub spec fn are_for(files: [TitledFile], bundle: Bundle, loaded: [List<u8>]) -> Bool {
  (every file in files {
    is_for(file, bundle.collections) and any contents in loaded { contents == file.contents }
  })
    and every contents in loaded {
      if is_bought(layout.title(contents), bundle.collections) {
        any file in files { file.contents == contents }
      }
    }
}

pub data Unreadable { bundle: Text, quoting: Text, source: Text }

Unreadable is Shown {
  fn text(self) -> Text {
    "an issued file of {@quoting} quotes {@source}, which the bundle \"{@bundle}\" doesn't have"
  }
}

// Returns the pack and all of the supplements of each of the bundle's collections. `issued` has
// been loaded whole. Today's list may not be the one that the files were made for, so this fails if
// they can't be read without another collection.
pub fn gather(issued: PackFolder, bundle: Bundle) -> List<TitledFile> {
  proved require issued.matches_contents()
  claim if succeeds { are_for(result, bundle, issued.contents) }

  // No subscriber is turned away who could have read their files.
  claim if fails and issued.contents.size == issued.shelf.packs.size {
    any contents in issued.contents {
      is_bought(layout.title(contents), bundle.collections)
        and not stays_within(contents, bundle.collections)
    }
  }

  var files = List<TitledFile>()
  for place, pack in issued.shelf.packs {
    invariant are_for(files, bundle, issued.contents.first_items(place))

    quoting = titles.collection(pack.index.title)
    if not bundle.collections.has(quoting) { continue }

    for need in pack.index.needs {
      source = titles.collection(need.title)
      if not bundle.collections.has(source) {
        fail Unreadable { bundle: bundle.name, quoting, source }
      }
    }

    file = TitledFile { title: pack.index.title, contents: issued.contents[place] }
    prove is_for(file, bundle.collections)
    files.push(file)
  }

  files
}

pub fn receipt(bundle: Bundle, files: [TitledFile]) -> Text {
  size = files.sum(file => file.contents.size)
  "{listing.line_for(bundle.name)}: {files.size.with_noun("file")}, {size.with_noun("byte")}\n"
}
