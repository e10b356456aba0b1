// Picks out the issued files that a new subscriber is given.
import ./listing
import ./pack_folder { PackFolder }
import ./sales { Bundle }
import ./titles

pub data IssuedFile { title: Str, contents: [u8] }

// Returns the pack and all of the supplements of each of the bundle's collections. `issued` has
// been loaded whole.
pub fn gather(issued: PackFolder, bundle: Bundle) -> List<IssuedFile> {
  var files = List<IssuedFile>()
  for place, pack in issued.shelf.packs {
    if not bundle.collections.has(titles.collection(pack.index.name)) { continue }
    files.push(IssuedFile { title: pack.index.name, contents: issued.contents[place] })
  }

  files
}

pub fn receipt(bundle: Bundle, files: [IssuedFile]) -> Text {
  size = files.sum(file => file.contents.size)
  "{listing.line_for(bundle.name)}: {files.size.with_noun("file")}, {size.with_noun("byte")}\n"
}
