// Where the bytes of one pack are fetched from: memory, or an open file.
import io
import ./format
import ./layout { has_at }

pub trait PackFile {
  type Failure

  // It's known in advance to have these contents, which is never so of a file on a disk.
  spec is_copy_of(self, contents: [u8]) -> Bool

  // Fills `bytes`, starting at the offset `at`.
  fetch(self, at: Int, edit bytes: [u8]) fails Self.Failure
    claim every contents: List<u8> {
      if succeeds and @is_copy_of(contents) { has_at(contents, at, bytes) }
    }
}

// The pack has these contents, as far as any fetch so far has shown.
pub spec fn holds(pack: any PackFile, contents: [u8]) -> Bool {
  pack.is_copy_of(contents) or every fetch(_, at, bytes) returned _ { has_at(contents, at, bytes) }
}

// A claim can ask about the calls of this function, and not about those of the trait's.
pub fn fetch(pack: any PackFile, at: Int, edit bytes: [u8]) { pack.fetch(at, edit bytes) }

pub data Loaded { bytes: [u8] }

pub Loaded is PackFile {
  spec fn is_copy_of(self, contents: [u8]) -> Bool { contents == @bytes }

  fn fetch(self, at: Int, edit bytes: [u8]) fails format.Damage {
    if not (0 <= at <= @bytes.size - bytes.size) { fail :wrong_size }
    bytes.copy_from(@bytes[at..][..bytes.size])
  }
}

pub io.File is PackFile {
  spec fn is_copy_of(self, _contents: [u8]) -> Bool { false }

  fn fetch(self, at: Int, edit bytes: [u8]) fails io.Error {
    if @read_at(at, edit bytes) < bytes.size { fail @error(:changed) }
  }
}
