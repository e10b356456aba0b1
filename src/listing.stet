// How `list` shows a document's full name, such as "tax/2026/swan.txt", so that `read` can take it.
//
// A name that isn't safe to print is percent-encoded. That includes its slashes, so it can't be
// mistaken for another document's plain name, which always has one.
import system

const plain = ascii_set_where(c => c is ' '..='~' and c is not '%' | '/')

pub fn line_for(full_name: Str) -> Text {
  // No name can send a command to a terminal, or take up two lines.
  claim every c in result.chars.remaining() { not c.is_unsafe_to_print() }

  // So no two documents are listed alike.
  claim if is_from_disk(full_name) { name_in(result) == full_name }

  if not full_name.chars.any(c => c.is_unsafe_to_print()) { return full_name }
  system.raw_name_bytes(full_name).percent_encode(plain)
}

// It's how a file in some collection's folder would be named. Only a forged pack has other names.
spec fn is_from_disk(full_name: Str) -> Bool {
  full_name.has('/') and full_name == system.escaped_name(system.raw_name_bytes(full_name))
}

// A name that isn't encoded stands for itself.
pub fn name_in(line: Str) -> Text {
  claim if line.has('/') { result == line }
  claim if not line.has('/') and line.bytes.percent_decode() is some(bytes) {
    result == system.escaped_name(bytes)
  }

  if line.has('/') { return line }
  bytes = line.bytes.percent_decode() else return line
  system.decode_file_name(bytes)
}
