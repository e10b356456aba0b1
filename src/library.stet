// All of a publisher's documents, joined end to end into one text.
import ./format
import ./suffix_array

pub const max_bytes = min(suffix_array.max_size, format.max_text_size)

pub data Document { name: Text, start: Size, end: Size }

// A collection's documents are side by side in the library's text, from `start` up to `end`. In
// an update, each supplement is a collection of its own, whose name is its title.
pub data Collection { name: Text, start: Size, end: Size, documents: List<Document> }

pub spec fn Collection.has_passage(self, start: Int, size: Int) -> Bool {
  @start <= start and start + size <= @end
}

// The collections are in the order that they're packed.
pub type Library { pub readonly text: List<u8>, pub readonly collections: List<Collection> }
  // The collections are end to end, and cover the text.
  claim @text.size == end_of(@collections)
  claim every i, collection in @collections {
    collection.start == end_of(@collections[..i])
      and collection.start <= collection.end <= @text.size
      and every earlier in @collections[..i] { earlier.end <= collection.start }
  }

spec fn end_of(collections: [Collection]) -> Int {
  if collections.is_empty() { 0 } else { collections[collections.size - 1].end }
}

pub data TooLarge {}

TooLarge is Shown {
  fn text(self) -> Text {
    "the documents add up to more than {max_bytes.with_commas()} bytes"
  }
}

// Fresh memory is slow the first time it's written, so all the cores share that work in advance.
pub fn Library.new(expected_size: Size = 0) -> Library {
  var text = List.filled(expected_size, u8(0))
  text.parallel_chunks(1 << 22, (_, edit chunk) => {
    for page in 0..chunk.size by 4096 { chunk[page] = 1 }
  })

  text.clear()
  Library { text, collections: [] }
}

pub fn Library.add_collection(edit self, name: Str) {
  @collections.push(Collection { name, start: @text.size, end: @text.size, documents: [] })
}

// Adds a document to the latest collection.
pub fn Library.add_document(edit self, name: Str, contents: [u8]) {
  require not @collections.is_empty()

  if contents.size > max_bytes - @text.size { fail TooLarge {} }

  edit collection = @collections[@collections.size - 1]
  @text.extend(contents)
  collection.documents.push(Document { name, start: collection.end, end: @text.size })
  collection.end = @text.size
}

// Returns the index of the collection that holds a position of the text.
pub fn Library.collection_at(self, position: Int) -> Int {
  claim if position >= 0 and @collections.get(result) is some(holder) {
    holder.start <= position < holder.end
  }

  @collections.partition_point(collection => collection.end <= position)
}
