// A *title* is what a file is known by in an index. A pack's is its collection's name, such as
// "tax", and that collection's second supplement has "tax/2". No collection's name has a slash.

must not panic

import ./layout

pub const pack_extension = ".qpk"
pub const supplement_extension = ".qps"

// A pack or a supplement, to be saved under the name that its title gives it.
pub data TitledFile { title: Str, contents: [u8] }

// The pack is number 0.
pub fn of(collection: Str, number: Size) -> Text {
  if number == 0 { collection } else { "{collection}/{number}" }
}

pub fn collection(title: Str) -> Str { title.cut('/').0 }
pub fn is_supplement(title: Str) -> Bool { title.has('/') }

// A file leaves its own collection's name out of the titles that it needs, so that a small
// supplement stays small however long that name is.
pub fn shortened(title: Str, within: Str) -> Str {
  own = collection(within)
  if collection(title) == own { title.trim_prefix(own) } else { title }
}

pub fn expanded(short: Str, within: Str) -> Text {
  claim result == layout.full_title(short, within)

  if collection(short).is_empty() { collection(within) + short } else { short }
}

pub fn file_name(title: Str) -> Text {
  (name, some(number)) = title.cut('/') else return "{title}{pack_extension}"
  "{name}.{number}{supplement_extension}"
}

// In a message, a pack goes by its collection's name, and a supplement by its file's.
pub fn shown(title: Str) -> Text {
  if is_supplement(title) { file_name(title) } else { title }
}

// Returns the collection and the number in a name such as "tax.2.qps".
pub fn supplement_in(name: Str) -> (Str, Size)? {
  (owner, digits) = (try name.strip_suffix(supplement_extension)).cut_last('.')
  number = try Size.of(try (try digits).parse_digits(10))
  if file_name(of(owner, number)) == name { (owner, number) } else { none }
}
