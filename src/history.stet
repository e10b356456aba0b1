// Every file that has been issued, read back into the library and the plan that would make it.
import graph
import ./edition { Issued }
import ./format { Pack }
import ./library { Library }
import ./pack_folder { PackFolder }
import ./planner { Reference }
import ./sales { Bundle }
import ./titles

// The library has a volume for each file, after all that it needs. So replaced and withdrawn
// documents are still there to be quoted.
pub data History {
  library: Library,
  issued: Issued,
  max_depth: u8,
  quoted: Map<Text, Set<Text>>,  // for each collection, those that any of its files need
}

pub type Refusal =
  | old_format(file: Text)
  | mixed_depths(first: Text, other: Text)
  | quotes_ahead(file: Text)
  | dropped(collection: Text)
  | crosses_boundary(quoting: Text, source: Text)
  | too_large

Refusal is Shown {
  fn text(self) -> Text {
    match self {
      :old_format(file) => "{file} is a QPK1 pack, which can't be updated, so pack again"
      :mixed_depths(first, other) => "{first} and {other} have different depth limits"
      :quotes_ahead(file) => "{file} quotes its own later text, which quotepack never does"
      :dropped(collection) => "the collection {collection} was issued, but isn't in the library"
      :crosses_boundary(quoting, source) => "an issued file of {quoting} quotes {source}, "
        + "so {quoting} has to be in a bundle, and only in those that have {source}"
      :too_large => "with replaced and withdrawn ones, {library.TooLarge {}}, so pack again"
    }
  }
}

// Checks every byte of the folder's files, as `unpack` does.
pub fn load(path: Path) -> History {
  folder = pack_folder.load_all(path)
  packs = folder.shelf.packs
  max_depth = shared_depth(packs)
  text_size = packs.sum(pack => pack.end.start)
  if text_size > library.max_bytes { fail Refusal.too_large }

  order = sources_first(packs)
  var loaded = Library.new(text_size), references = List<Reference>(), starts = Map<Text, Size>()
  for place in order {
    pack = packs[place]
    starts[pack.index.title] = loaded.text.size
    loaded.add_volume(pack.index.title)
    folder.each_document(place, (name, text) => loaded.add_document(name, text))
    add_references(pack, folder.contents[place], starts, edit references)
  }

  var quoted = Map<Text, Set<Text>>()
  for pack in packs {
    edit sources = quoted.get_or_insert(titles.collection(pack.index.title), Set())
    for need in pack.index.needs { sources.add(titles.collection(need.title)) }
  }

  var contents = folder.into_contents()
  files = order.map(place => replace(edit contents[place], []))
  History { library: loaded, issued: Issued { files, references }, max_depth, quoted }
}

// Returns the depth limit of files that can be updated together.
fn shared_depth(packs: [Pack]) -> u8 {
  if packs.first_where(pack => pack.version is :qpk1) is some(pack) {
    fail Refusal.old_format(titles.file_name(pack.index.title))
  }

  first = packs[0].index
  if packs.first_where(pack => pack.index.max_depth != first.max_depth) is some(pack) {
    fail Refusal.mixed_depths(titles.file_name(first.title), titles.file_name(pack.index.title))
  }

  first.max_depth
}

// Returns the packs' places, each after those of its needs. Only forged files could form a loop.
fn sources_first(packs: [Pack]) -> List<u32> {
  var places = Map<Text, Size>()
  for place, pack in packs { places[pack.index.title] = place }

  needs = graph.Graph.of(packs, (edit edges, pack) => {
    for need in pack.index.needs {
      edges.add(places.get(need.title) else panic("a shelf has all of its needs"))
    }
  })

  needs.reverse_toposort()
}

// `starts` says where the file's text is in the library, and that of each of its needs.
fn add_references(pack: Pack, file: [u8], starts: Map<Text, Size>, edit found: List<Reference>) {
  sources = ([copy pack.index.title] + pack.index.needs.map(need => need.title)).map(
    title => starts.get(title) else panic("a file comes after its needs")
  )

  var pieces = List<format.Piece>()
  (first, last) = pack.marks_around(0, pack.end.start)
  pack.add_pieces(first, file[first.at..last.at], 0, pack.end.start, edit pieces) catch _ {
    panic("the index was decoded from these bytes")
  }

  for piece in pieces {
    :quoted(number, offset) = piece.origin else continue
    (at, source) = (sources[0] + piece.start, sources[number] + offset)
    length = piece.end - piece.start
    if source + length > at {
      fail Refusal.quotes_ahead(titles.file_name(pack.index.title))
    }

    found.push(Reference { at: u32(at), source: u32(source), length: u32(length) })
  }
}

pub fn History.refuse_if_dropped(self, collections: Set<Text>) {
  for name, _ in @quoted {
    if not collections.has(name) { fail Refusal.dropped(name) }
  }
}

pub fn History.refuse_if_crossed(self, bundles: [Bundle]) {
  for quoting, sources in @quoted {
    usable = sales.usable_sources(bundles, quoting)
    for source in sources {
      if not usable.has(source) { fail Refusal.crosses_boundary(quoting, source) }
    }
  }
}
