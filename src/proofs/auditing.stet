// Why packs that pass the audit can be read by their buyers.
part of audit

// The shelf has a pack for each file, in order, with all of its documents.
spec fn is_shelf_of(shelf: Shelf, files: [List<u8>]) -> Bool {
  shelf.packs.size == files.size and shelf.describes(files) and every i, pack in shelf.packs {
    meaning.file_of(files, pack.index.title) == files[i]
      and pack.describes(files[i])
      and format.are_all_of(pack.index.documents, files[i])
  }
}

proof fn buyers_can_read(
  shelf: Shelf,
  files: [List<u8>],
  parcels: [Parcel],
  place: Int,
  volume: Volume,
  text: [u8],
  depth: Int,
  limit: Int,
) {
  require is_shelf_of(shelf, files), 0 <= place < files.size
  require every pack in shelf.packs { stays_in_parcels(pack.index, parcels) }
  require shelf.packs[place].index.title == volume.title
  require rules.has_volume(files, volume, text, depth), depth <= limit
  claim rules.can_be_read(volume, text, parcels, limit, files)

  if any parcel in parcels { parcel.titles.has(volume.title) } {
    prove every parcel in parcels {
      if parcel.titles.has(volume.title) {
        rules.has_volume(rules.files_for(parcel.titles, files), volume, text, limit)
      }
    } by {
      needs_are_sent(shelf, files, parcel.titles)
      rules.parcel_is_enough(parcel.titles, files, volume, text, depth, limit)
    }
  } else {
    rules.pack_is_enough(files[place], files, volume, text, depth, limit)
  }
}

proof fn needs_are_sent(shelf: Shelf, files: [List<u8>], titles: Set<Text>) {
  require is_shelf_of(shelf, files)
  require every pack in shelf.packs {
    if titles.has(pack.index.title) {
      every need in pack.index.needs { titles.has(need.title) }
    }
  }

  claim rules.has_all_needs(titles, files)
}

// The files give a document's text for this entry.
spec fn is_read(
  files: [List<u8>],
  title: [u8],
  entry: Entry,
  document: Document,
  text: [u8],
  depth: Int,
) -> Bool {
  opaque

  text.slice(document.start, document.end) is some(contents)
    and contents.size == entry.end - entry.start
    and meaning.has_passage(files, title, entry.start, contents, depth)
}

proof fn documents_are_read(
  shelf: Shelf,
  files: [List<u8>],
  place: Int,
  volume: Volume,
  text: [u8],
  depths: [Int],
  depth: Int,
) {
  require is_shelf_of(shelf, files), 0 <= place < files.size

  spec index = shelf.packs[place].index

  require has_same_names(index, volume), depths.size == index.documents.size
  require every i, entry in index.documents {
    is_read(files, volume.title, entry, volume.documents[i], text, depths[i]) and depths[i] <= depth
  }

  claim rules.has_volume(files, volume, text, depth)

  prove every i, entry in index.documents {
    is_read(files, volume.title, entry, volume.documents[i], text, depth)
  } by {
    document = volume.documents[i]
    meaning.deeper_limit_will_do(
      files,
      volume.title,
      entry.start,
      text[document.start..document.end],
      depths[i],
      depth,
    )
  }
}
