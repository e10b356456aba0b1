// Checks finished packs as their buyers will see them. It shares no code with the planner or the
// packer, so those can be as clever as they like.
import parallel
import ./format { Index }
import ./library { Collection, Library }
import ./sales { Bundle }
import ./shelf { Shelf }

pub type Flaw =
  | crosses_boundary
  | wrong_contents
  | wrong_text(collection: Text, document: Text)
  | over_depth(collection: Text)

// A pack that passed. `depth` is its longest chain of references.
pub data Finding { index: Index, depth: Int }

// `files` has a pack for each of the library's collections, in order.
pub fn check(
  library: Library,
  bundles: [Bundle],
  max_depth: u8,
  files: [List<u8>],
) -> List<Finding> {
  claim if succeeds { result.size == library.collections.size }
  claim if succeeds {
    every finding in result {
      finding.depth <= max_depth and stays_in_bundles(finding.index, bundles)
    }
  }

  shelf = Shelf.new(files.map(format.decode_file))
  if shelf.packs.size != library.collections.size { fail Flaw.wrong_contents }

  var findings = List<Finding>()
  for place, collection in library.collections {
    index = shelf.packs[place].index
    if not has_same_names(index, collection) { fail Flaw.wrong_contents }
    if not stays_in_bundles(index, bundles) { fail Flaw.crosses_boundary }

    depths = parallel.filled_by(index.documents.size, i => {
      reading = shelf.read_loaded(place, index.documents[i], files)
      document = collection.documents[i]
      if reading.text != library.text[document.start..document.end] {
        fail Flaw.wrong_text(collection.name, document.name)
      }

      reading.depth
    })

    depth = depths.max() else 0
    if depth > max_depth { fail Flaw.over_depth(collection.name) }
    findings.push(Finding { index, depth })
  }

  findings
}

fn has_same_names(index: Index, collection: Collection) -> Bool {
  index.name == collection.name
    and index.documents.map(entry => entry.name) == collection.documents.map(each => each.name)
}

// A reader only goes to the packs that an index lists as its needs. So if this is true of every
// pack, a chain that starts in a bundle never leaves it.
fn stays_in_bundles(index: Index, bundles: [Bundle]) -> Bool {
  claim result == every bundle in bundles {
    if bundle.collections.has(index.name) {
      every need in index.needs { bundle.collections.has(need.name) }
    }
  }

  bundles.all(bundle => {
    not bundle.collections.has(index.name)
      or index.needs.all(need => bundle.collections.has(need.name))
  })
}
