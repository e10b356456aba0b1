// All of a publisher's documents, joined end to end into one text.
import ./format
import ./suffix_array

pub const max_bytes = min(suffix_array.max_size, format.max_text_size)

pub data Document { name: Text, start: Size, end: Size }

// A *volume* is the documents of one file, which are side by side in the library's text, from
// `start` up to `end`. A *collection*, which is what a customer buys, has a volume for its pack and
// one for each supplement. A library that's loaded from its folder has each collection *whole* in
// one volume, whose title is the collection's name (see titles.stet).
pub data Volume { title: Text, start: Size, end: Size, documents: List<Document> }

pub spec fn Volume.has_passage(self, start: Int, size: Int) -> Bool {
  @start <= start and start + size <= @end
}

// The volumes are in the order that they're packed.
pub type Library { pub readonly text: List<u8>, pub readonly volumes: List<Volume> }
  // The volumes are end to end, and cover the text.
  claim @text.size == end_of(@volumes)
  claim every i, volume in @volumes {
    volume.start == end_of(@volumes[..i])
      and volume.start <= volume.end <= @text.size
      and every earlier in @volumes[..i] { earlier.end <= volume.start }
  }

spec fn end_of(volumes: [Volume]) -> Int {
  if volumes.is_empty() { 0 } else { volumes[volumes.size - 1].end }
}

pub data TooLarge {}

TooLarge is Shown {
  fn text(self) -> Text {
    "the documents add up to more than {max_bytes.with_commas()} bytes"
  }
}

// Fresh memory is slow the first time it's written, so all the cores share that work in advance.
pub fn Library.new(expected_size: Size = 0) -> Library {
  var text = List.filled(expected_size, u8(0))
  text.parallel_chunks(1 << 22, (_, edit chunk) => {
    for page in 0..chunk.size by 4096 { chunk[page] = 1 }
  })

  text.clear()
  Library { text, volumes: [] }
}

pub fn Library.add_volume(edit self, title: Str) {
  @volumes.push(Volume { title, start: @text.size, end: @text.size, documents: [] })
}

// Adds a document to the latest volume.
pub fn Library.add_document(edit self, name: Str, contents: [u8]) {
  require not @volumes.is_empty()

  if contents.size > max_bytes - @text.size { fail TooLarge {} }

  edit volume = @volumes[@volumes.size - 1]
  @text.extend(contents)
  volume.documents.push(Document { name, start: volume.end, end: @text.size })
  volume.end = @text.size
}

// Returns the index of the volume that holds a position of the text.
pub fn Library.volume_at(self, position: Int) -> Int {
  claim if position >= 0 and @volumes.get(result) is some(holder) {
    holder.start <= position < holder.end
  }

  @volumes.partition_point(volume => volume.end <= position)
}
