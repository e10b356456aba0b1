// Proves that reading from a disk comes to an end, whatever the disk answers.
//
// `terminates` can't be claimed of code that may wait for a file. The reader only reaches its files
// through `fetch`, so here it's given one that may answer with any bytes, different ones each time,
// or any failure. All that's assumed is that each fetch does answer. Nothing calls these functions.
import io
import ../format { Entry, MarkSpacing, Pack, Wanted }
import ../shelf { PackFiles, Reading, Shelf }
import ../fetching { PackFile }

pub port AnyDisk {
  fetch(place: Size, at: Int, edit bytes: [u8]) fails io.Error
}

data AnyFile {}

AnyFile is PackFile {
  spec fn is_copy_of(self, _contents: [u8]) -> Bool { false }

  fn fetch(self, at: Int, edit bytes: [u8]) fails io.Error { AnyDisk.fetch(0, at, edit bytes) }
}

data AnyFiles {}

AnyFiles is PackFiles {
  spec fn is_copy_of(self, _files: [List<u8>]) -> Bool { false }

  fn fetch(edit self, place: Size, at: Int, edit bytes: [u8]) fails io.Error {
    AnyDisk.fetch(place, at, edit bytes)
  }
}

// Checking a pack's index ends, with any spacing of its marks.
pub fn decode(file_size: Size, spacing: MarkSpacing, wanted: Wanted) -> Pack {
  claim terminates

  format.decode(file_size, spacing, wanted, AnyFile {})
}

// Following a document's references ends, even if they're forged and form a loop.
pub fn read(shelf: Shelf, place: Size, entry: Entry) -> Reading {
  claim terminates

  var files = AnyFiles {}
  shelf.read(place, entry, edit files)
}
