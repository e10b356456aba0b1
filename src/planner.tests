import random
import ./plain_planner
import ./sales { Bundle }
import ./samples { library_of, parcels_of }
import ./suffix_array

fn plan_for(volumes: [(Str, Str)], lists: [Str], max_depth: u8) -> List<Reference> {
  library = library_of(volumes)
  plan(library, repeats.find(library.text, 4), parcels_of(lists), max_depth)
}

test "a passage is quoted only from a collection that every buyer has" {
  volumes = [("acts", "0123456789"), ("tax", "x23456y")]
  expect plan_for(volumes, ["acts tax", "acts"], 1) == [Reference { at: 11, source: 2, length: 5 }]
  expect plan_for(volumes, ["acts tax", "tax"], 1).is_empty()
  expect plan_for(volumes, ["acts"], 1).is_empty()
  expect plan_for(volumes, ["acts tax"], 0).is_empty()
}

test "a shorter source is used when the longest is out of bounds" {
  volumes = [("acts", "01234"), ("tax", "x-0123456789"), ("family", "y0123456789")]
  references = plan_for(volumes, ["acts tax", "acts family"], 3)
  expect references.last() == Reference { at: 18, source: 0, length: 5 }
}

test "a quotation of a quotation points to the original" {
  volumes = [("a", "0123456"), ("b", "x012345y"), ("c", "w012345z")]
  expect plan_for(volumes, ["a b c"], 3).map(reference => reference.source) == [0, 0]
}

test "a passage that would be too deep is put together from its parts" {
  volumes = [("a", "0123"), ("b", "wxyz0123"), ("c", "wxyz0123")]
  expect plan_for(volumes, ["a b c"], 2)[1..] == [Reference { at: 12, source: 4, length: 8 }]
  expect plan_for(volumes, ["a b c"], 1)[1..]
    == [Reference { at: 12, source: 4, length: 4 }, Reference { at: 16, source: 0, length: 4 }]
}

test "a long run of one character is quoted in ever longer passages" {
  run = "-".repeat(20_000)
  expect plan_for([("a", run)], [], 255).size < 30
}

// This is the spec's rule in its own words, with our choice for a collection that isn't sold.
fn plain_may_quote(bundles: [Bundle], quoting: Text, source: Text) -> Bool {
  offering = bundles.filter(bundle => bundle.collections.has(quoting))
  quoting == source
    or (offering.size > 0 and offering.all(bundle => bundle.collections.has(source)))
}

// Tries one source a byte at a time. `owners` names each byte's volume, and `depths` covers the
// text that has been planned.
fn plain_length(text: [u8], owners: [Text], depths: [Int], max_depth: Int, source: Int) -> Int {
  at = depths.size
  var length = 0
  while source + length < at
      and at + length < text.size
      and text[source + length] == text[at + length]
      and depths[source + length] < max_depth
      and owners[source + length] == owners[source]
      and owners[at + length] == owners[at] {
    length += 1
  }

  length
}

test "each reference keeps the rules and is the longest, and no passage is missed" (seed: u32) {
  (library, bundles) = samples.invent(seed)
  sent = parcels.before_updates(bundles)
  max_depth = u8(seed % 4)
  min_length = 3 + Int(seed) / 4 % 5
  references = plan(library, repeats.find(library.text, min_length), sent, max_depth)

  var owners = List<Text>(), depths = List<Int>(), next = 0
  for volume in library.volumes { owners.grow_to(volume.end, volume.title) }
  while depths.size < library.text.size {
    at = depths.size
    usable = library.volumes.filter(source => plain_may_quote(bundles, owners[at], source.title))
    var lengths = List.filled(at, 0)
    for volume in usable {
      for source in volume.start..min(volume.end, at) {
        lengths[source] = plain_length(library.text, owners, depths, max_depth, source)
      }
    }

    longest = lengths.max() else 0
    if longest < min_length {
      depths.push(0)
      continue
    }

    reference = references[next]
    expect reference.at == at and reference.length == longest
    expect lengths[reference.source] == longest
    for offset in 0..longest { depths.push(depths[reference.source + offset] + 1) }
    next += 1
  }

  expect next == references.size
}

test "the plan is the plain planner's" (seed: u32) {
  var rng = random.new(seed)
  text = samples.invent_text(rng.below(3000), edit rng).repeat(1 + rng.below(3))
  (library, bundles) = samples.invent_from(text, seed)
  sent = parcels.before_updates(bundles)
  (max_depth, min_length) = (u8(rng.below(5)), 1 + rng.below([50, 50, 400][rng.below(3)]))
  expected = plain_planner.plan(library, bundles, max_depth, min_length)
  expect plan(library, repeats.find(library.text, min_length), sent, max_depth) == expected

  found = samples.repeats_by_anchors(library.text, min_length, 1 + rng.below(200))
  expect plan(library, found, sent, max_depth) == expected
}

test "near copies that are cut anywhere, and sold in any way, get the plain planner's plan" (
  seed: u32,
) {
  var rng = random.new(seed), text = List<u8>()
  model = samples.invent_text(1 + rng.below(200), edit rng)
  for _ in 0..rng.below(60) {
    text.extend(model)
    text[text.size - 1 - rng.below(model.size)] = u8(rng.below(256))
  }

  names = List.filled_by(1 + rng.below(40), number => "{number}")
  var library = Library.new()
  for name in names {
    size = rng.below([10, 4 * text.size / names.size + 1][rng.below(2)])
    library.add_volume(name)
    library.add_document("only", text[library.text.size..].first_items(size))
  }

  bundles = List.filled_by(rng.below(6), number => {
    Bundle { name: "{number}", collections: Set.of(names.filter(_ => rng.below(3) > 0)) }
  })

  sent = parcels.before_updates(bundles)
  (max_depth, min_length) = (u8(rng.below(4)), 16 + rng.below(30))
  found = samples.repeats_by_anchors(library.text, min_length, 1 + rng.below(200))
  expect plan(library, found, sent, max_depth)
    == plain_planner.plan(library, bundles, max_depth, min_length)
}

// The tests above have small texts and small limits. This one takes the path that a real library
// does.
test "a large library's plan is the one that its whole suffix array gives" {
  set_time_limit(120s)

  (letters, min_length) = each((8, 32), (12, 16), (27, 23), (256, 17), (256, 100))
  var rng = random.new(letters + min_length), text = List<u8>()
  while text.size < 400_000 {
    for _ in 0..rng.below(600) { text.push(u8(rng.below(1 + rng.below(letters)))) }
    text.append(copy text[rng.below(text.size + 1)..].first_items(rng.below(1 << rng.below(12))))
  }

  var library = Library.new()
  for i, name in ["a", "b", "c", "d"] {
    library.add_volume(name)
    library.add_document("only", text[i * 100_000..][..100_000])
  }

  sent = parcels_of(["a b c", "a b d"])
  anchored = repeats.find(library.text, min_length)
  whole = repeats.among(library.text, suffix_array.build(library.text), min_length)
  expect 0 < anchored.anchor_count() < whole.anchor_count() / 2
  expect plan(library, anchored, sent, 2) == plan(library, whole, sent, 2)
}

test "a plan that carries on from settled volumes is the one that's made all at once" (seed: u32) {
  var rng = random.new(seed)
  (library, bundles) = samples.invent_from(samples.invent_text(rng.below(3000), edit rng), seed)
  sent = parcels.before_updates(bundles)
  found = samples.repeats_by_anchors(library.text, 1 + rng.below(50), 1 + rng.below(200))
  max_depth = u8(rng.below(5))
  whole = plan(library, found, sent, max_depth)

  volumes = rng.below(library.volumes.size)
  references = whole.filter(reference => reference.at < library.volumes[volumes].start)
  expect plan(library, found, sent, max_depth, Settled { volumes, references }) == whole
}

test "settled references are kept, even where there are better ones, and count toward the depth" {
  library = library_of([("a", "01234567"), ("b", "01234567wxyz"), ("c", "4567wxyz")])
  issued = Reference { at: 14, source: 6, length: 2 }
  settled = Settled { volumes: 2, references: [issued] }
  (found, sent) = (repeats.find(library.text, 4), parcels_of(["a b c"]))
  expect plan(library, found, sent, 2, settled)
    == [issued, Reference { at: 20, source: 12, length: 8 }]
  expect plan(library, found, sent, 1, settled) == [
    issued,
    Reference { at: 20, source: 4, length: 4 },
    Reference { at: 24, source: 16, length: 4 },
  ]
}
