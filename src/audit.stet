// Checks finished packs as their buyers will see them. It shares no code with the planner or the
// packer, so those can be as clever as they like.
part proofs/auditing

import parallel
import ./format { Entry, Index }
import ./layout
import ./library { Document, Library, Volume }
import ./meaning
import ./parcels { Parcel }
import ./rules
import ./shelf { Shelf }

pub type Flaw =
  | crosses_boundary
  | wrong_contents
  | wrong_text(title: Text, document: Text)
  | over_depth(title: Text)

// A pack that passed. `depth` is its longest chain of references.
pub data Finding { index: Index, depth: Int }

// `files` has one for each of the library's volumes, in order.
pub fn check(
  library: Library,
  parcels: [Parcel],
  max_depth: u8,
  files: [List<u8>],
) -> List<Finding> {
  claim if succeeds { rules.are_kept(library, parcels, max_depth, files) }
  claim if succeeds { result.size == library.volumes.size }
  claim if succeeds {
    every finding in result {
      finding.depth <= max_depth and stays_in_parcels(finding.index, parcels)
    }
  }

  // No byte of a volume is deeper than the depth that's found for it.
  claim if succeeds {
    every i, volume in library.volumes {
      rules.has_volume(files, volume, library.text, result[i].depth)
    }
  }

  shelf = open(files)
  if shelf.packs.size != library.volumes.size { fail Flaw.wrong_contents }

  var findings = List<Finding>()
  for place, volume in library.volumes {
    invariant findings.size == place
    invariant every i, finding in findings {
      finding.index == shelf.packs[i].index
        and finding.index.title == library.volumes[i].title
        and finding.depth <= max_depth
        and stays_in_parcels(finding.index, parcels)
        and rules.has_volume(files, library.volumes[i], library.text, finding.depth)
    }

    index = shelf.packs[place].index
    if not has_same_names(index, volume) { fail Flaw.wrong_contents }
    if not stays_in_parcels(index, parcels) { fail Flaw.crosses_boundary }

    depth = read_back(shelf, files, place, volume, library.text)
    if depth > max_depth { fail Flaw.over_depth(volume.title) }
    findings.push(Finding { index, depth })
  }

  prove every i, volume in library.volumes {
    rules.can_be_read(volume, library.text, parcels, max_depth, files)
  } by {
    buyers_can_read(shelf, files, parcels, i, volume, library.text, findings[i].depth, max_depth)
  }

  findings
}

// A buyer finds a pack by its title, so no two may have the same one.
fn open(files: [List<u8>]) -> Shelf {
  claim if succeeds { is_shelf_of(result, files) }

  shelf = Shelf.new(files.map(format.decode_file))
  var seen = Set<Text>()
  for place, pack in shelf.packs {
    invariant every earlier in shelf.packs[..place] { seen.has(earlier.index.title) }
    invariant every i in 0..place {
      every k in 0..i { shelf.packs[k].index.title != shelf.packs[i].index.title }
    }

    if not seen.add(pack.index.title) { fail Flaw.wrong_contents }
  }

  prove every i, file in files { meaning.file_of(files, shelf.packs[i].index.title) == file }
  shelf
}

// Compares each document with the library's text, and returns the longest chain of references.
fn read_back(shelf: Shelf, files: [List<u8>], place: Size, volume: Volume, text: [u8]) -> Int {
  proved require is_shelf_of(shelf, files), place < shelf.packs.size
  proved require has_same_names(shelf.packs[place].index, volume)
  claim if succeeds { rules.has_volume(files, volume, text, result) }

  entries = shelf.packs[place].index.documents
  depths = parallel.filled_by(entries.size, i => {
    read_document(shelf, files, place, entries[i], volume.documents[i], text)
  })

  depth = depths.max() else 0
  prove every i, entry in entries {
    is_read(files, volume.title, entry, volume.documents[i], text, depths[i])
  }

  proof documents_are_read(shelf, files, place, volume, text, depths, depth)
  depth
}

fn read_document(
  shelf: Shelf,
  files: [List<u8>],
  place: Size,
  entry: Entry,
  document: Document,
  text: [u8],
) -> Int {
  proved require is_shelf_of(shelf, files), place < shelf.packs.size
  claim if succeeds {
    is_read(files, shelf.packs[place].index.title, entry, document, text, result)
  }

  reading = shelf.read_loaded(place, entry, files)
  if reading.text != text[document.start..document.end] {
    fail Flaw.wrong_text(shelf.packs[place].index.title, document.name)
  }

  reading.depth
}

fn has_same_names(index: Index, volume: Volume) -> Bool {
  index.title == volume.title
    and index.documents.map(entry => entry.name) == volume.documents.map(each => each.name)
}

// Each parcel that has the file has all of its needs, and a file that's in no parcel has none.
fn stays_in_parcels(index: Index, parcels: [Parcel]) -> Bool {
  claim result
    == ((every parcel in parcels {
      if parcel.titles.has(index.title) {
        every need in index.needs { parcel.titles.has(need.title) }
      }
    }) and (index.needs.is_empty() or any parcel in parcels { parcel.titles.has(index.title) }))

  if not parcels.any(parcel => parcel.titles.has(index.title)) { return index.needs.is_empty() }

  parcels.all(parcel => {
    not parcel.titles.has(index.title) or index.needs.all(need => parcel.titles.has(need.title))
  })
}
