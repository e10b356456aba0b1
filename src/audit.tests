import ./packer
import ./planner { Reference }
import ./samples { bundles_of, library_of }

fn sample(last: Str = "wxyz0123") -> Library {
  library_of([("a", "0123"), ("b", "wxyz0123"), ("c", last)])
}

// In these, c quotes all of b, which quotes a.
fn sample_files() -> List<List<u8>> {
  references = [
    Reference { at: 8, source: 0, length: 4 },
    Reference { at: 12, source: 4, length: 8 },
  ]
  packer.pack(sample(), references, 2)
}

test "sound packs pass" {
  findings = check(sample(), bundles_of(["a", "a b", "a b c"]), 2, sample_files())
  expect findings.map(finding => finding.depth) == [0, 1, 2]
}

test "a bundle that lacks a source, or a source's source, is caught" {
  for bundle in ["b", "a c", "b c"] {
    expect check(
      sample(),
      bundles_of(["a b c", bundle]),
      2,
      sample_files(),
    ) fails Flaw.crosses_boundary
  }
}

test "a chain that's too long is caught, whatever limit its pack states" {
  expect check(sample(), [], 1, sample_files()) fails Flaw.over_depth("c")
}

test "packs that decode to something else are caught" {
  expect check(sample("wxyz0124"), [], 2, sample_files()) fails Flaw.wrong_text("c", "only")
  expect check(sample(), [], 2, sample_files()[..2]) fails Flaw.wrong_contents

  var larger = sample()
  larger.add_document("another", "")
  expect check(larger, [], 2, sample_files()) fails Flaw.wrong_contents
}
