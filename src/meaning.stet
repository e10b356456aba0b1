// What a set of packs says: the text of each volume, and how long a chain each byte is read
// through. These are definitions for claims. They go by the packs' bytes alone, one byte of text at
// a time, and share no code with the reader.
import ./layout

// The contents of some pack files.
pub type Files = List<List<u8>>

pub spec fn file_of(files: [List<u8>], title: [u8]) -> List<u8>? {
  opaque

  files.first_where(file => layout.title(file) == title)
}

// Where the search for a byte has got to. It's `lost` after it comes to a pack that isn't among the
// files, or to a place that's outside one.
pub spec type Lead = text(title: List<u8>, position: Int) | found(u8) | lost

// Fetches a stored byte, or follows one reference.
pub spec fn step(files: [List<u8>], lead: Lead) -> Lead {
  opaque

  :text(title, position) = lead else return lead
  file = file_of(files, title) else return :lost
  if not (0 <= position < layout.text_size(file)) { return :lost }

  match layout.origin(file, position) {
    :stored(offset) => stored_byte(file, layout.stored_start(file) + offset)
    :quoted(0, at) => :text(title, at)
    :quoted(source, at) if source <= layout.need_count(file) =>
      :text(layout.need_title(file, source - 1), at)
    :quoted(_, _) => :lost
  }
}

pub spec fn stored_byte(file: [u8], at: Int) -> Lead {
  if 0 <= at < file.size { :found(file[at]) } else { :lost }
}

pub spec fn after_steps(files: [List<u8>], lead: Lead, count: Int) -> Lead {
  if count <= 0 { lead } else { step(files, after_steps(files, lead, count - 1)) }
}

// The text of the file with this title has this byte at this position, and at most `depth`
// references lead to it.
pub spec fn has_byte(files: [List<u8>], title: [u8], position: Int, byte: u8, depth: Int) -> Bool {
  after_steps(files, :text(title, position), depth + 1) == :found(byte)
}

// The same for each byte of a passage.
pub spec fn has_passage(
  files: [List<u8>],
  title: [u8],
  start: Int,
  passage: [u8],
  depth: Int,
) -> Bool {
  opaque

  every i in 0..passage.size { has_byte(files, title, start + i, passage[i], depth) }
}

pub proof fn stays_found(files: [List<u8>], lead: Lead, count: Int, more: Int) {
  require after_steps(files, lead, count) is :found(_), count <= more
  decreases more - count
  claim after_steps(files, lead, more) == after_steps(files, lead, count)

  if count < more { stays_found(files, lead, count, more - 1) }
}

pub proof fn deeper_limit_will_do(
  files: [List<u8>],
  title: [u8],
  start: Int,
  passage: [u8],
  depth: Int,
  limit: Int,
) {
  require has_passage(files, title, start, passage, depth), depth <= limit
  claim has_passage(files, title, start, passage, limit)

  // More steps change nothing once a byte is found.
  prove every i in 0..passage.size { has_byte(files, title, start + i, passage[i], limit) } by {
    stays_found(files, :text(title, start + i), depth + 1, limit + 1)
  }
}

pub proof fn passages_join(
  files: [List<u8>],
  title: [u8],
  start: Int,
  passage: [u8],
  cut: Int,
  first_depth: Int,
  second_depth: Int,
) {
  require 0 <= cut <= passage.size
  require has_passage(files, title, start, passage[..cut], first_depth)
  require has_passage(files, title, start + cut, passage[cut..], second_depth)
  claim has_passage(files, title, start, passage, max(first_depth, second_depth))

  depth = max(first_depth, second_depth)
  deeper_limit_will_do(files, title, start, passage[..cut], first_depth, depth)
  deeper_limit_will_do(files, title, start + cut, passage[cut..], second_depth, depth)
}

// `files` has the names in a pack and then in each supplement. This one isn't a withdrawal, and no
// later file replaces or withdraws it.
pub spec fn stands(files: [List<Text>], file: Int, entry: Int) -> Bool {
  opaque

  name = files.get(file)?.get(entry) else return false
  not (file > 0 and name.starts_with("/")) and every later in file + 1..files.size {
    every other in files[later] { other.trim_prefix("/") != name }
  }
}
