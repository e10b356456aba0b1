// Which documents a collection has now, given the names in its pack and in each supplement.
import ./meaning { stands }

// A supplement withdraws a document by listing an empty one that has this before its name. No real
// document's name begins with it.
const withdrawal_mark = "/"

pub fn withdrawal_of(name: Str) -> Text { "{withdrawal_mark}{name}" }

// The document that a name in a supplement adds, replaces or withdraws.
pub fn subject_of(name: Str) -> Str { name.trim_prefix(withdrawal_mark) }

// `file` is 0 for the pack, or else the supplement's number. `entry` counts that file's names.
pub data Spot { file: Size, entry: Size }

// Returns the documents that no later file replaces or withdraws, in order of their names.
pub fn current(files: [List<Text>]) -> List<Spot> {
  claim are_standing_from(0, result, files)

  var spots = List<Spot>(), superseded = Set<Text>()
  for file, names in reverse files {
    invariant are_standing_from(file, spots, files)
    invariant file == 0 or every name: Text {
      superseded.has(name) == any later in file..files.size {
        any other in files[later] { other.trim_prefix("/") == name }
      }
    }

    spots.append(standing_in(file, names, superseded))
    if file > 0 {
      for name in names { superseded.add(subject_of(name)) }
    }
  }

  spots.sort_by(spot => files[spot.file][spot.entry][..])
  spots
}

fn standing_in(file: Size, names: [Text], superseded: Set<Text>) -> List<Spot> {
  claim every spot: Spot {
    result.has(spot)
      == (spot.file == file
        and names.get(spot.entry) is some(name)
        and not (file > 0 and name.starts_with("/"))
        and not superseded.has(name))
  }

  var spots = List<Spot>()
  for entry, name in names {
    is_withdrawal = file > 0 and name.starts_with(withdrawal_mark)
    if not is_withdrawal and not superseded.has(name) { spots.push(Spot { file, entry }) }
  }

  spots
}

// They're just the documents that stand in the files from `first` on.
spec fn are_standing_from(first: Int, spots: [Spot], files: [List<Text>]) -> Bool {
  every spot: Spot {
    spots.has(spot) == (spot.file >= first and stands(files, spot.file, spot.entry))
  }
}
