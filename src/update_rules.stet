// What an update has to do, as definitions for claims. They share no code with the program.
//
// `all` is a library that has a volume for each file. rules.stet says when a set of files gives
// that library. These say when it has today's documents, and who gets each file.
import ./library { Document, Library, Volume }
import ./meaning { stands }
import ./parcels { Parcel }
import ./sales { Bundle }

pub spec fn owner(title: Str) -> Str { title.cut('/').0 }

// ## Today's documents

pub spec fn volumes_of(all: Library, collection: Str) -> [Volume] {
  all.volumes.filter(volume => owner(volume.title) == collection)
}

pub spec fn names_in(volumes: [Volume]) -> [List<Text>] {
  volumes.map(volume => volume.documents.map(document => document.name))
}

// These are the documents that stand, and no others.
pub spec fn are_standing(documents: [Document], volumes: [Volume]) -> Bool {
  opaque

  (every document in documents {
    any number, volume in volumes {
      any entry, found in volume.documents {
        found == document and stands(names_in(volumes), number, entry)
      }
    }
  })
    and every number, volume in volumes {
      every entry, found in volume.documents {
        if stands(names_in(volumes), number, entry) { documents.has(found) }
      }
    }
}

pub spec fn are_alike(documents: [Document], text: [u8], others: [Document], other: [u8]) -> Bool {
  documents.size == others.size and every i, document in documents {
    document.name == others[i].name
      and text.slice(document.start, document.end) is some(contents)
      and other.slice(others[i].start, others[i].end) == contents
  }
}

// A collection's volumes are a pack and then supplements with no gap, and the documents that stand
// in them are just those of `whole`, by name and by every byte. That's the collection as it is
// today, in `text`.
pub spec fn is_up_to_date(all: Library, whole: Volume, text: [u8]) -> Bool {
  opaque

  volumes = volumes_of(all, whole.title)
  volumes.size > 0
    and (every number, volume in volumes {
      volume.title == if number == 0 { whole.title } else { "{whole.title}/{number}" }
    })
    and any documents: List<Document> {
      are_standing(documents, volumes) and are_alike(documents, all.text, whole.documents, text)
    }
}

// ## Who gets each file

// It has the title of each file of these collections, and no other.
pub spec fn is_parcel_for(parcel: Parcel, collections: Set<Text>, all: Library) -> Bool {
  opaque

  every title: Text {
    parcel.titles.has(title)
      == (collections.has(owner(title)) and any volume in all.volumes { volume.title == title })
  }
}

// There's a parcel for each bundle, and for each collection in none as if it were sold alone.
pub spec fn are_parcels_for(
  parcels: [Parcel],
  bundles: [Bundle],
  all: Library,
  today: Library,
) -> Bool {
  opaque

  (every bundle in bundles {
    any parcel in parcels { is_parcel_for(parcel, bundle.collections, all) }
  })
    and every whole in today.volumes {
      (any bundle in bundles { bundle.collections.has(whole.title) })
        or any parcel in parcels { is_parcel_for(parcel, Set.of([whole.title]), all) }
    }
}
