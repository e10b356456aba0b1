// Which documents a collection has now, given the names in its pack and in each supplement.

// A supplement withdraws a document by listing an empty one that has this before its name. No real
// document's name begins with it.
const withdrawal_mark = "/"

pub fn withdrawal_of(name: Str) -> Text { "{withdrawal_mark}{name}" }

// The document that a name in a supplement adds, replaces or withdraws.
pub fn subject_of(name: Str) -> Str { name.trim_prefix(withdrawal_mark) }

// `file` is 0 for the pack, or else the supplement's number. `entry` counts that file's names.
pub data Spot { file: Size, entry: Size }

// Returns the documents that no later file replaces or withdraws, in order of their names.
pub fn current(files: [List<Str>]) -> List<Spot> {
  var spots = List<Spot>(), superseded = Set<Text>()
  for file, names in reverse files {
    for entry, name in names {
      is_withdrawal = file > 0 and name.starts_with(withdrawal_mark)
      if not is_withdrawal and not superseded.has(name) { spots.push(Spot { file, entry }) }
    }

    if file == 0 { break }
    for name in names { superseded.add(subject_of(name)) }
  }

  spots.sort_by(spot => files[spot.file][spot.entry])
  spots
}
