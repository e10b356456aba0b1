// Who gets each file, and so which files may quote which. A bundle names collections, but it's
// files that quote one another, so the planner and the audit go by parcels.
import ./sales { Bundle }

// A *parcel* is all of the files that the buyers of one bundle get.
pub data Parcel { titles: Set<Text> }

// Before any update, a buyer gets just each collection's pack, whose title is that one's name.
pub fn before_updates(bundles: [Bundle]) -> List<Parcel> {
  claim result.size == bundles.size
  claim every i, bundle in bundles { result[i].titles == bundle.collections }

  bundles.map(bundle => Parcel { titles: bundle.collections })
}

// The spec's rule for a reference between two titles, with our choice for one that's in no parcel.
pub spec fn may_quote(parcels: [Parcel], quoting: Text, source: Text) -> Bool {
  quoting == source
    or ((any parcel in parcels { parcel.titles.has(quoting) }) and every parcel in parcels {
      if parcel.titles.has(quoting) { parcel.titles.has(source) }
    })
}
