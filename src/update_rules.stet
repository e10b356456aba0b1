// The ticket's rules for an update, as definitions for claims. They share no code with the program.
//
// `all` is a library that has a collection for each file, under its title. rules.stet says when a
// set of files gives that library. These say when it has today's documents, and who gets each file.
import ./library { Collection, Document, Library }
import ./meaning { stands }
import ./sales { Bundle }

pub spec fn owner(title: Str) -> Str { title.cut('/').0 }

// ## Today's documents

pub spec fn files_of(all: Library, collection: Str) -> [Collection] {
  all.collections.filter(file => owner(file.name) == collection)
}

pub spec fn names_in(files: [Collection]) -> [List<Text>] {
  files.map(file => file.documents.map(document => document.name))
}

// These are the documents that stand, and no others.
pub spec fn are_standing(documents: [Document], files: [Collection]) -> Bool {
  opaque

  (every document in documents {
    any number, file in files {
      any entry, found in file.documents {
        found == document and stands(names_in(files), number, entry)
      }
    }
  })
    and every number, file in files {
      every entry, found in file.documents {
        if stands(names_in(files), number, entry) { documents.has(found) }
      }
    }
}

pub spec fn are_alike(documents: [Document], text: [u8], others: [Document], other: [u8]) -> Bool {
  documents.size == others.size and every i, document in documents {
    document.name == others[i].name
      and text.slice(document.start, document.end) is some(contents)
      and other.slice(others[i].start, others[i].end) == contents
  }
}

// The collection's files are a pack and then supplements with no gap, and the documents that stand
// in them are just today's, by name and by every byte. `text` is today's.
pub spec fn is_up_to_date(all: Library, collection: Collection, text: [u8]) -> Bool {
  opaque

  files = files_of(all, collection.name)
  files.size > 0
    and (every number, file in files {
      file.name == if number == 0 { collection.name } else { "{collection.name}/{number}" }
    })
    and any documents: List<Document> {
      are_standing(documents, files) and are_alike(documents, all.text, collection.documents, text)
    }
}

// ## Who gets each file

// It has the title of each file of these collections, and no other.
pub spec fn is_delivery(sent: Set<Text>, bought: Set<Text>, all: Library) -> Bool {
  opaque

  every title: Text {
    sent.has(title)
      == (bought.has(owner(title)) and any file in all.collections { file.name == title })
  }
}

// There's a delivery for each bundle, and for each collection in none as if it were sold alone.
pub spec fn are_deliveries(
  sent: [Bundle],
  bundles: [Bundle],
  all: Library,
  today: Library,
) -> Bool {
  opaque

  (every bundle in bundles {
    any each in sent { is_delivery(each.collections, bundle.collections, all) }
  })
    and every collection in today.collections {
      (any bundle in bundles { bundle.collections.has(collection.name) }) or any each in sent {
        is_delivery(each.collections, Set.of([collection.name]), all)
      }
    }
}
