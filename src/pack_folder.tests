import crc
import random
import system { FakeDisk }
import xxh
import ./edition
import ./holdings { read_document }
import ./library { Library }
import ./parcels
import ./sales { Bundle }
import ./samples { fill_folder }

with Fs, Disk, FileInfo, FileControl = FakeDisk.new()

// Short quotations make for many pieces, so that even sparse marks divide these packs.
fn invent(seed: u32) -> (Library, List<Bundle>) {
  var rng = random.new(seed)
  samples.invent_from(samples.invent_text(rng.below(12_000), edit rng), seed)
}

fn documents_of(library: Library, bought: Set<Text>) -> Map<Text, List<u8>> {
  var documents = Map<Text, List<u8>>()
  for volume in library.volumes {
    if not bought.has(volume.title) { continue }
    for document in volume.documents {
      documents["{volume.title}/{document.name}"] = library.text[document.start..document.end]
    }
  }

  documents
}

fn PackFolder.all_documents(self) -> Map<Text, List<u8>> {
  var documents = Map<Text, List<u8>>()
  for place, pack in @shelf.packs {
    @each_document(place, (name, text) => documents["{pack.index.title}/{name}"] = text)
  }

  documents
}

test "each way of reading gives a buyer every document of their bundle" (seed: u32) {
  set_time_limit(120s)
  (library, bundles) = invent(seed)
  packs =
    edition.publish(library, parcels.before_updates(bundles), u8(seed % 5), 4 + Int(seed) / 5 % 6)
  for bundle in bundles.filter(bundle => not bundle.collections.is_empty()) {
    fill_folder("bought", packs, bundle.collections)
    expected = documents_of(library, bundle.collections)
    for name, text in expected { expect read_document("bought", name) == text }

    // Packs that are too large to preload are fetched piece by piece.
    var folder = open_all("bought")
    folder.preload(max_bytes: 0)
    expect folder.contents.is_empty() and folder.all_documents() == expected

    folder.preload()
    expect not folder.contents.is_empty() and folder.all_documents() == expected
  }
}

// Packs "tax", whose only document quotes "acts" in hundreds of places.
fn buy_many_quotations() -> List<u8> {
  var rng = random.new(1)
  acts = List.filled_by(4000, _ => u8('a' + rng.below(26))).utf8_lossy()
  tax = List.filled_by(500, i => "{i}{acts[rng.below(3900)..][..20]}").join("")
  library = samples.library_of([("acts", acts), ("tax", tax)])
  fill_folder("bought", edition.publish(library, samples.parcels_of(["acts tax"]), 2, 16))
  tax.bytes
}

test "a read has fewer marks than an unpacking, and works with one file open at a time" {
  text = buy_many_quotations()
  folder = open_for("bought", "tax", "only")
  expect 3 < folder.shelf.packs[0].marks.size < open_all("bought").shelf.packs[1].marks.size / 3
  expect folder.read(0, folder.shelf.packs[0].index.documents, 1) == [text]
}

test "a pack that changes after it's opened gives an error or the right text" (
  position: u16,
  byte: u8,
  is_cut: Bool,
) {
  text = buy_many_quotations()
  folder = open_for("bought", "tax", "only")
  edit file = Fs.files[each("bought/acts.qpk", "bought/tax.qpk")]
  if is_cut { file.truncate(position % file.size) } else { file[position % file.size] = byte }

  texts = folder.read(0, folder.shelf.packs[0].index.documents, 2) catch _ { return }
  expect texts == [text]
}

test "a pack that changes just before it's preloaded gives an error" {
  _ = buy_many_quotations()
  var folder = open_all("bought")

  // This flips the last few pieces between stored and quoted, or moves their sources.
  at = folder.shelf.packs[1].end.at - each(1..20)
  Fs.files["bought/tax.qpk"][at] ^= 1
  folder.preload()
  expect folder.all_documents() fails _
}

// The checksums that a document might carry of its own contents.
type Seal = unsealed | crc32 | crc32_big_endian | crc32c | crc64 | xxh32 | xxh64 | half_of_xxh64

fn Seal.bytes_for(self, block: [u8]) -> List<u8> {
  match self {
    :unsealed => []
    :crc32 => crc.crc32(0, block).le_bytes().list()
    :crc32_big_endian => crc.crc32(0, block).be_bytes().list()
    :crc32c => crc.crc32c(0, block).le_bytes().list()
    :crc64 => crc.crc64(0, block).le_bytes().list()
    :xxh32 => xxh.xxh32(block).le_bytes().list()
    :xxh64 => xxh.xxh64(block).le_bytes().list()
    :half_of_xxh64 => xxh.xxh64(block).le_bytes()[..4].list()
  }
}

fn invent_bytes(size: Int, edit rng: random.Rng) -> List<u8> {
  List.filled_by(size, _ => u8(rng.below(256)))
}

// Invents two editions of an act. They differ only inside one sealed block, which may be all of it.
fn invent_amendment(seal: Seal, edit rng: random.Rng) -> (List<u8>, List<u8>) {
  before = invent_bytes(rng.below(2) * rng.below(100), edit rng)
  after = invent_bytes(rng.below(2) * rng.below(100), edit rng)
  var block = invent_bytes(32 + rng.below(300), edit rng)
  first = concat([before, block, seal.bytes_for(block), after])
  block[rng.below(block.size)] ^= u8(1 + rng.below(255))
  (first, concat([before, block, seal.bytes_for(block), after]))
}

// Packs "acts", and "tax", which quotes the act from `start` on.
fn publish_act(act: [u8], start: Size) -> List<edition.PackedVolume> {
  var library = Library.new()
  library.add_volume("acts")
  library.add_document("only", act)
  library.add_volume("tax")
  library.add_document("only", concat(["Held: ", act[start..]]))
  edition.publish(library, samples.parcels_of(["acts tax"]), 2, 16)
}

// Tax was packed to quote the first act from `start` on, and then meets the amended one.
fn expect_mix_noticed(first: [u8], amended: [u8], start: Size) {
  fill_folder("bought", publish_act(first, start))
  opened = open_for("bought", "tax", "only")

  Fs.files["bought/acts.qpk"] = publish_act(amended, start)[0].file
  expect read_document("bought", "tax/only") fails shelf.Unreadable.other_edition("tax", "acts")
  expect open_all("bought") fails shelf.Unreadable.other_edition("tax", "acts")

  // A reader that had already checked the fingerprints has only the document's checksum to go by.
  entries = opened.shelf.packs[0].index.documents
  if first[start..] == amended[start..] {
    expect opened.read(0, entries, 2) == [concat(["Held: ", first[start..]])]
  } else {
    expect opened.read(0, entries, 2) fails shelf.Unreadable.wrong_checksum("tax", "only")
  }
}

test "mixed editions are refused, whatever checksum a document carries" (seed: u32) {
  set_time_limit(120s)
  var rng = random.new(seed)
  (first, amended) = invent_amendment(each(Seal.all), edit rng)
  expect_mix_noticed(first, amended, rng.below(2) * rng.below(16))
}

// Few seeds draw this case.
test "mixed editions are refused, even if they only differ outside the quotation" {
  expect_mix_noticed(
    "1. No goose shall stray after dark.",
    "2. No goose shall stray after dark.",
    1,
  )
}
