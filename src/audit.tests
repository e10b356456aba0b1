import ./packer
import ./planner { Reference }
import ./samples { parcels_of, library_of }

fn sample(last: Str = "wxyz0123") -> Library {
  library_of([("a", "0123"), ("b", "wxyz0123"), ("c", last)])
}

fn together() -> List<Parcel> { parcels_of(["a b c"]) }

// In these, c quotes all of b, which quotes a.
fn sample_files() -> List<List<u8>> {
  references = [
    Reference { at: 8, source: 0, length: 4 },
    Reference { at: 12, source: 4, length: 8 },
  ]
  packer.pack(sample(), references, 2)
}

test "sound packs pass" {
  findings = check(sample(), parcels_of(["a", "a b", "a b c"]), 2, sample_files())
  expect findings.map(finding => finding.depth) == [0, 1, 2]
}

test "a bundle that lacks a source, or a source's source, is caught" {
  for parcel in ["b", "a c", "b c"] {
    expect check(
      sample(),
      parcels_of(["a b c", parcel]),
      2,
      sample_files(),
    ) fails Flaw.crosses_boundary
  }
}

test "a chain that's too long is caught, whatever limit its pack states" {
  expect check(sample(), together(), 1, sample_files()) fails Flaw.over_depth("c")
}

test "packs that decode to something else are caught" {
  expect check(sample("wxyz0124"), together(), 2, sample_files()) fails Flaw.wrong_text("c", "only")
  expect check(sample(), together(), 2, sample_files()[..2]) fails Flaw.wrong_contents

  var larger = sample()
  larger.add_document("another", "")
  expect check(larger, together(), 2, sample_files()) fails Flaw.wrong_contents
}

test "a collection that's in no bundle may only quote itself" {
  expect check(sample(), parcels_of(["a b"]), 2, sample_files()) fails Flaw.crosses_boundary

  library = library_of([("a", "01230123")])
  files = packer.pack(library, [Reference { at: 4, source: 0, length: 4 }], 1)
  expect check(library, [], 1, files).map(finding => finding.depth) == [1]
}

test "two packs with one name are caught" {
  library = library_of([("a", "0123"), ("a", "wxyz")])
  expect check(library, [], 1, packer.pack(library, [], 1)) fails Flaw.wrong_contents
}

// A definition that every set of files met would make the audit's claims empty.
test "the rules that the claims speak of are broken by each kind of flaw" {
  files = sample_files()
  claim rules.are_kept(sample(), parcels_of(["a", "a b", "a b c"]), 2, files)

  claim not rules.are_kept(sample(), together(), 1, files)
  claim not rules.are_kept(sample(), parcels_of(["a b c", "b c"]), 2, files)
  claim not rules.are_kept(sample(), parcels_of(["a b"]), 2, files)
  claim not rules.are_kept(sample("wxyz0124"), together(), 2, files)
  claim not rules.are_kept(sample("wxyz012"), together(), 2, files)
  claim not rules.are_kept(sample(), together(), 2, files.reversed())

  var larger = sample()
  larger.add_document("another", "")
  claim not rules.are_kept(larger, together(), 2, files)
}
