// Which packs and supplements a folder should have, going by the names in it.
import ./titles

pub data Misnamed { file_name: Text }

Misnamed is Shown {
  fn text(self) -> Text { "{@file_name}: a supplement's name is NAME.N.qps" }
}

// A hidden file is never loaded as a pack or a supplement.
pub fn is_hidden(file_name: Str) -> Bool { file_name.starts_with(".") }

// Returns the number of each collection's last file, where its pack is number 0.
pub fn last_numbers(file_names: [Text]) -> Map<Text, Size> {
  var lasts = Map<Text, Size>()
  for file_name in file_names {
    if is_hidden(file_name) { continue }
    if file_name.strip_suffix(titles.pack_extension) is some(collection) { lasts[collection] = 0 }
  }

  for file_name in file_names {
    if is_hidden(file_name) or not file_name.ends_with(titles.supplement_extension) { continue }
    (collection, number) = titles.supplement_in(file_name) else fail Misnamed { file_name }
    edit last = lasts.get_or_insert(collection, 0)
    last = max(last, number)
  }

  lasts
}

// The same for one collection, which the other files' names can't stop.
pub fn last_number(file_names: [Text], collection: Str) -> Size {
  numbers = file_names.filter_map(file_name => {
    (owner, number) = try titles.supplement_in(file_name)
    if owner == collection and not is_hidden(file_name) { some(number) } else { none }
  })

  numbers.max() else 0
}
