// The spec's rules for a set of packs, as definitions for claims. They go by what the files say
// (meaning.stet), and share no code with the audit, the reader or the planner.
part proofs/buying

import ./layout
import ./library { Document, Library, Volume }
import ./meaning { Files, file_of, has_passage }
import ./parcels { Parcel }

// There's a file for each volume, in order, and each of its buyers can read it.
pub spec fn are_kept(
  library: Library,
  parcels: [Parcel],
  max_depth: Int,
  files: [List<u8>],
) -> Bool {
  opaque

  files.size == library.volumes.size and every i, volume in library.volumes {
    layout.title(files[i]) == volume.title
      and can_be_read(volume, library.text, parcels, max_depth, files)
  }
}

// It can be read from any parcel that has it, or else from its own file alone.
pub spec fn can_be_read(
  volume: Volume,
  text: [u8],
  parcels: [Parcel],
  max_depth: Int,
  files: [List<u8>],
) -> Bool {
  opaque

  if any parcel in parcels { parcel.titles.has(volume.title) } {
    every parcel in parcels {
      if parcel.titles.has(volume.title) {
        has_volume(files_for(parcel.titles, files), volume, text, max_depth)
      }
    }
  } else {
    file_of(files, volume.title) is some(file) and has_volume([file], volume, text, max_depth)
  }
}

// The files that have these titles.
pub spec fn files_for(titles: Set<Text>, files: [List<u8>]) -> Files {
  opaque

  files.filter(file => is_among(layout.title(file), titles))
}

pub spec fn is_among(name: [u8], names: Set<Text>) -> Bool {
  any each in names { each == name }
}

// These files alone give the volume's documents and no others, each under its own name, with no
// chain of references that's longer than `depth`. `text` is the library's.
pub spec fn has_volume(files: [List<u8>], volume: Volume, text: [u8], depth: Int) -> Bool {
  opaque

  file = file_of(files, volume.title) else return false
  layout.document_count(file) == volume.documents.size and every i, document in volume.documents {
    start = layout.document_start(file, i)
    text.slice(document.start, document.end) is some(contents)
      and layout.document_name(file, i) == document.name
      and layout.document_start(file, i + 1) == start + contents.size
      and has_passage(files, volume.title, start, contents, depth)
  }
}

// No document is named like a pack or a supplement, and also begins like one.
pub spec fn holds_no_pack(library: Library) -> Bool {
  opaque

  every volume in library.volumes {
    every document in volume.documents { not is_pack(document, library.text) }
  }
}

spec fn is_pack(document: Document, text: [u8]) -> Bool {
  contents = text.slice(document.start, document.end) else return false
  (document.name.ends_with(".qpk") or document.name.ends_with(".qps"))
    and (contents.starts_with("QPK1")
      or contents.starts_with("QPK2")
      or contents.starts_with("QPS1"))
}
