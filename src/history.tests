import io
import system { FakeDisk }
import ./packer
import ./parcels
import ./samples { bundles_of, fill_folder, library_of, parcels_of }

with Fs, Disk, FileInfo, FileControl = FakeDisk.new()

test "a history gives back the very files that it was read from" (seed: u32) {
  (original, bundles) = samples.invent(seed)
  packs =
    edition.publish(original, parcels.before_updates(bundles), u8(seed % 4), 1 + Int(seed) / 4 % 9)
  fill_folder("issued", packs)

  history = load("issued")
  history.refuse_if_crossed(bundles)
  expect history.issued.files.sorted() == packs.map(packed => packed.file).sorted()
  expect packer.pack(history.library, history.issued.references, history.max_depth)
    == history.issued.files
}

// Here "b" quotes "c", and "a" quotes them both.
fn issue_three(max_depth: u8 = 2) {
  three = library_of([("c", "01234567"), ("b", "wxyz0123"), ("a", "4567wxyz")])
  fill_folder("issued", edition.publish(three, parcels_of(["a b c"]), max_depth, 4))
}

test "a file comes after its sources, whatever their names" {
  issue_three()
  expect load("issued").library.text == "01234567wxyz01234567wxyz".bytes
}

test "every issued collection has to stay, and so does each source in its bundles" {
  issue_three()
  history = load("issued")
  expect history.refuse_if_dropped(Set.of(["a", "c", "d"])) fails Refusal.dropped("b")
  history.refuse_if_crossed(bundles_of(["a b c", "b c", "c"]))

  bundles = bundles_of(each(["a b c", "a c"], ["b c"]))
  expect history.refuse_if_crossed(bundles) fails Refusal.crosses_boundary("a", _)
}

test "packs that differ in depth limit are refused" {
  issue_three()
  Fs.files["issued/d.qpk"] = edition.publish(library_of([("d", "")]), [], 3, 4)[0].file
  expect load("issued") fails Refusal.mixed_depths("a.qpk", "d.qpk")
}

test "a forged pack that reads well but quotes ahead is refused" {
  io.make_folders("issued")
  Fs.files["issued/a.qpk"] =
    packer.pack(library_of([("a", "abab")]), [Reference { at: 0, source: 2, length: 2 }], 1)[0]
  expect load("issued") fails Refusal.quotes_ahead("a.qpk")
}
