// Makes the files that bring what was issued up to today's library.
import system
import ./catalog
import ./edition { PackedVolume }
import ./history { History }
import ./library { Document, Library, Volume }
import ./listing
import ./parcels { Parcel }
import ./repeats { MinLength }
import ./sales { Bundle }
import ./titles
import ./update_rules

// A new file, and how many documents it's for.
pub data Change { title: Text, added: Int = 0, changed: Int = 0, withdrawn: Int = 0 }

// `packs` has the issued files, and then one for each change. They're an edition of `all`, for
// buyers who get `parcels`.
pub data Update {
  packs: List<PackedVolume>,
  changes: List<Change>,
  all: Library,
  parcels: List<Parcel>,
}

// It keeps the issued files as they are, and gives each buyer today's documents within the rules.
pub spec fn Update.is_of(self, past: History, today: Library, bundles: [Bundle]) -> Bool {
  opaque

  edition.begins_with(@packs, past.issued.files)
    and edition.is_edition_of(@packs, @all, @parcels, past.max_depth)
    and update_rules.are_parcels_for(@parcels, bundles, @all, today)
    and every whole in today.volumes { update_rules.is_up_to_date(@all, whole, today.text) }
}

pub fn Update.new_packs(self) -> [PackedVolume] { @packs.last_items(@changes.size) }

// `today` has each collection that was issued, and any new ones, in the order that they're packed.
pub fn publish(
  take past: History,
  today: Library,
  bundles: [Bundle],
  min_length: MinLength,
) -> Update {
  claim if succeeds { result.is_of(old past, today, bundles) }

  past.refuse_if_crossed(bundles)

  var all = take past.library, changes = List<Change>()
  for whole in today.volumes {
    change = add_changes(edit all, whole, today.text) catch library.TooLarge {} {
      fail history.Refusal.too_large
    }

    if take change is some(made) { changes.push(made) }
  }

  if not today.volumes.all(whole => is_current(all, whole, today.text)) {
    panic("the update failed its own check")
  }

  parcels = parcels_for(bundles, all, today)
  packs = edition.publish(all, parcels, past.max_depth, min_length, take past.issued)
  Update { packs, changes, all, parcels }
}

// Returns a collection's pack and its supplements, in order.
fn volumes_of(all: Library, collection: Str) -> List<Volume> {
  claim result == update_rules.volumes_of(all, collection)

  all.volumes.filter(volume => titles.collection(volume.title) == collection)
}

// Returns the documents that a buyer of these volumes has, in order of their names.
fn documents_in(volumes: [Volume]) -> List<Document> {
  claim update_rules.are_standing(result, volumes)

  names = volumes.map(volume => volume.documents.map(document => document.name))
  catalog.current(names).map(spot => volumes[spot.file].documents[spot.entry])
}

// Adds a collection's next volume, unless it has no need of one. `whole` is that collection as it
// is today, in `text`.
fn add_changes(edit all: Library, whole: Volume, text: [u8]) -> Change? {
  volumes = volumes_of(all, whole.title)
  number = volumes.size
  var unmatched = Map.of(documents_in(volumes), document => (copy document.name, document))
  var change = Change { title: titles.of(whole.title, number) }, fresh = List<read Document>()
  for document in whole.documents {
    if unmatched.swap_remove(document.name) is some(earlier) {
      if all.text[earlier.start..earlier.end] == text[document.start..document.end] { continue }
      change.changed += 1
    } else {
      change.added += 1
    }

    fresh.push(document)
  }

  change.withdrawn = unmatched.size
  if number > 0 and fresh.is_empty() and unmatched.is_empty() { return none }

  all.add_volume(change.title)
  for document in fresh {
    all.add_document(document.name, text[document.start..document.end])
  }

  for name in unmatched.keys().sorted() { all.add_document(catalog.withdrawal_of(name), "") }
  change
}

// Whether a buyer of a collection's volumes has just the documents of `whole`, which are in `text`.
fn is_current(all: Library, whole: Volume, text: [u8]) -> Bool {
  claim if result { update_rules.is_up_to_date(all, whole, text) }

  volumes = volumes_of(all, whole.title)
  documents = documents_in(volumes)
  if volumes.is_empty() or documents.size != whole.documents.size { return false }

  for number, volume in volumes {
    if volume.title != titles.of(whole.title, number) { return false }
  }

  for i, document in whole.documents {
    found = documents[i]
    if found.name != document.name
        or all.text[found.start..found.end] != text[document.start..document.end] {
      return false
    }
  }

  true
}

// Returns a parcel for each bundle. A collection that's in no bundle is taken to be sold alone, so
// that its supplements may quote its earlier files.
fn parcels_for(bundles: [Bundle], all: Library, today: Library) -> List<Parcel> {
  claim update_rules.are_parcels_for(result, bundles, all, today)

  alone = today.volumes
    .filter(whole => not bundles.any(bundle => bundle.collections.has(whole.title)))
    .map(whole => Bundle { name: whole.title, collections: Set.of([copy whole.title]) })

  (bundles + alone).map(bundle => parcel_for(bundle.collections, all))
}

fn parcel_for(collections: Set<Text>, all: Library) -> Parcel {
  claim update_rules.is_parcel_for(result, collections, all)

  var sent = Set<Text>()
  for volume in all.volumes {
    if collections.has(titles.collection(volume.title)) { sent.add(volume.title) }
  }

  Parcel { titles: sent }
}

// Says what's in each new file, and which bundles' buyers to send it to.
pub fn notice(changes: [Change], bundles: [Bundle]) -> Text {
  if changes.is_empty() { return "Nothing has changed.\n" }

  sorted = changes.sorted_by(change => system.raw_name_bytes(titles.collection(change.title)))
  var lines = ""
  for change in sorted {
    lines += "{change.file_name()}: "
    lines += "{change.added} added, {change.changed} changed, {change.withdrawn} withdrawn\n"
  }

  for bundle in bundles {
    sent = sorted.filter(change => bundle.collections.has(titles.collection(change.title)))
    if sent.is_empty() { continue }
    lines += "Send to {listing.line_for(bundle.name)}: "
    lines += sent.map(change => change.file_name()).join(", ") + "\n"
  }

  lines
}

fn Change.file_name(self) -> Text { listing.line_for(titles.file_name(@title)) }
