// Small libraries for the tests of several modules.
import io
import random
import ./anchors
import ./buckets
import ./edition { PackedVolume }
import ./prefix_sort
import ./repeats { MinLength, Repeats }
import ./format { Piece }
import ./library { Library }
import ./parcels { Parcel }
import ./sales { Bundle }
import ./titles

// Makes a library whose volumes each have one document.
pub fn library_of(volumes: [(Str, Str)]) -> Library {
  var library = Library.new()
  for (title, text) in volumes {
    library.add_volume(title)
    library.add_document("only", text)
  }

  library
}

// Makes a bundle from each list of names, such as "statutes tax".
pub fn bundles_of(lists: [Str]) -> List<Bundle> {
  lists.map(list => Bundle { name: list, collections: Set.of(list.words().map(name => "{name}")) })
}

// The same for lists of titles, such as "tax tax/1".
pub fn parcels_of(lists: [Str]) -> List<Parcel> { parcels.before_updates(bundles_of(lists)) }

// Invents up to four bundles, and four collections that quote each other heavily.
pub fn invent(seed: Int) -> (Library, List<Bundle>) {
  invent_library(seed, (earlier, edit rng) => invent_document(earlier, edit rng))
}

// The same, with documents that are cut from `text`, one after another.
pub fn invent_from(text: [u8], seed: Int) -> (Library, List<Bundle>) {
  invent_library(seed, (earlier, edit rng) => {
    text[earlier.size..].first_items(rng.below(text.size / 2 + 1)).list()
  })
}

fn invent_library(
  seed: Int,
  next_document: fn([u8], edit random.Rng) -> List<u8>,
) -> (Library, List<Bundle>) {
  var rng = random.new(seed), bundles = List<Bundle>()
  names: List<Text> = ["a", "b", "c", "d"]
  for number in 0..rng.below(5) {
    members = names.filter(_ => rng.below(3) > 0)
    bundles.push(Bundle { name: "bundle {number}", collections: Set.of(members) })
  }

  var library = Library.new()
  for name in sales.packing_order(bundles, names) {
    library.add_volume(name)
    for number in 0..rng.below(4) {
      contents = next_document(library.text, edit rng)
      library.add_document("document {number}", contents)
    }
  }

  (library, bundles)
}

fn invent_document(earlier: [u8], edit rng: random.Rng) -> List<u8> {
  var contents = List<u8>()
  for _ in 0..rng.below(5) {
    if earlier.is_empty() or rng.below(3) == 0 {
      for _ in 0..rng.below(12) { contents.push("\0ab ".bytes[rng.below(4)]) }
    } else {
      contents.extend(earlier[rng.below(earlier.size)..].first_items(rng.below(30)))
    }
  }

  contents
}

// Invents a text of a few different bytes, with passages that recur, some of them many times.
pub fn invent_text(size: Int, edit rng: random.Rng) -> List<u8> {
  letters = List.filled_by(2 + rng.below(6), _ => u8([0, 255, rng.below(256)][rng.below(3)]))
  var text = List<u8>()
  while text.size < size {
    if text.is_empty() or rng.below(2) == 0 {
      for _ in 0..rng.below(40) { text.push(letters[rng.below(letters.size)]) }
    } else {
      start = rng.below(if rng.below(2) == 0 { text.size } else { min(text.size, 20) })
      text.append(copy text[start..].first_items(rng.below(120)))
    }
  }

  text.truncate(size)
  text
}

// Finds a small text's repeats in the way that's only used for large ones, if `min_length` allows.
pub fn repeats_by_anchors(text: [u8], min_length: MinLength, large_group: Size) -> Repeats {
  prefix = buckets.Prefix.of(min(min_length, buckets.max_prefix))
    else return repeats.find(text, min_length)
  limits = prefix_sort.Limits { max_kept: text.size, bucket_size: 500, large_group }
  groups = prefix_sort.sort(text, prefix, limits) else panic("the limit is the whole text")
  repeats.among(text, anchors.sort_groups(text, prefix, groups), min_length)
}

// Leaves the folder with just the files of these collections, or else with all of the files.
pub fn fill_folder(folder: Path, packs: [PackedVolume], collections: read Set<Text>? = none) {
  io.remove_tree(folder)
  io.make_folders(folder)
  for packed in packs {
    if collections?.has(titles.collection(packed.title)) == false { continue }
    io.save("{folder}/{titles.file_name(packed.title)}", packed.file, durable: false)
  }
}

pub fn pieces_of(file: [u8]) -> List<Piece> {
  pack = format.decode_file(file)
  pieces_within(pack, file, 0, pack.end.start)
}

pub fn pieces_within(pack: format.Pack, file: [u8], start: Int, end: Int) -> List<Piece> {
  var pieces = List<Piece>()
  (first, last) = pack.marks_around(start, end)
  pack.add_pieces(first, file[first.at..last.at], start, end, edit pieces)
  pieces
}
