import io
import random
import system { FakeDisk }
import ./delivery
import ./format
import ./holdings
import ./meaning
import ./pack_folder
import ./samples { fill_folder }
import ./shelf

with Fs, Disk, FileInfo, FileControl = FakeDisk.new()

// Each collection's documents, by their names.
type Documents = Map<Text, Map<Text, List<u8>>>

fn library_from(documents: Documents, bundles: [Bundle]) -> Library {
  var library = Library.new()
  for name in sales.packing_order(bundles, documents.keys()) {
    library.add_volume(name)
    for document in documents[name].keys().sorted() {
      library.add_document(document, documents[name][document])
    }
  }

  library
}

fn update_issued(documents: Documents, bundles: [Bundle], min_length: MinLength) -> Update {
  today = library_from(documents, bundles)
  update = publish(history.load("issued"), today, bundles, min_length)

  // The sizes with no boundaries are those of the same update, if everything were sold together.
  everything = Bundle { name: "all", collections: Set.of(documents.keys()) }
  together = publish(history.load("issued"), today, [everything], min_length)
  expect update.packs.map(packed => packed.unbounded_size)
    == together.packs.map(packed => Int(packed.file.size))

  fill_folder("issued", update.packs)
  update
}

fn pack_issued(documents: Documents, bundles: [Bundle], max_depth: u8, min_length: MinLength) {
  packs = edition.publish(
    library_from(documents, bundles),
    parcels.before_updates(bundles),
    max_depth,
    min_length,
  )
  fill_folder("issued", packs)
}

const document_names: List<Text> = ["a", "a.txt", "a/b", "b", "é"]

// Adds, amends, renames or withdraws one document. Its text is largely taken from `written`.
fn revise(edit documents: Map<Text, List<u8>>, edit written: List<u8>, edit rng: random.Rng) {
  (name, other) = (document_names[rng.below(5)], document_names[rng.below(5)])
  var text = documents.swap_remove(name) else []
  match rng.below(5) {
    0 => {}
    1 => documents[other] = text
    else => {
      for _ in 0..1 + rng.below(3) {
        passage = written[rng.below(written.size + 1)..].first_items(rng.below(60))
        cut = rng.below(text.size + 1)
        text =
          concat([text[..cut], samples.invent_text(rng.below(9), edit rng), passage, text[cut..]])
      }

      written.extend(text)
      documents[name] = text
    }
  }
}

// What an update should issue, worked out from the documents alone.
fn plain_changes(before: Documents, after: Documents, earlier: [PackedVolume]) -> List<Change> {
  var changes = List<Change>()
  for name, now in after {
    if before.get(name) == now { continue }

    was = before.get(name) else Map()
    number = earlier.count(packed => packed.title == name or packed.title.starts_with("{name}/"))
    changes.push(Change {
      title: if before.has(name) { "{name}/{number}" } else { name },
      added: now.count((document, _) => not was.has(document)),
      changed: now.count((document, text) => was.has(document) and was.get(document) != text),
      withdrawn: was.count((document, _) => not now.has(document)),
    })
  }

  changes.sorted_by(change => change.title[..])
}

fn unpacked(folder: Path) -> Documents {
  var documents: Documents = Map()
  opened = pack_folder.open_all(folder)
  for collection in holdings.collections(opened) {
    edit found = documents.get_or_insert(collection.name, Map())
    holdings.each_current(opened, collection, (name, text) => found[name] = text)
  }

  documents
}

fn expect_buyer_has(documents: Documents, packs: [PackedVolume], bought: Set<Text>) {
  fill_folder("bought", packs, bought)
  var expected = copy documents
  expected.retain((name, _) => bought.has(name))
  expect unpacked("bought") == expected

  for collection, texts in expected {
    for name in document_names {
      found = some(
        holdings.read_document("bought", "{collection}/{name}")
      ) catch holdings.NotFound(_) {
        none
      }

      expect found == texts.get(name)
    }
  }
}

// Today's list could offer any of the collections together. A subscriber gets what would be picked
// by hand, unless they couldn't open it.
fn expect_subscribers_served(documents: Documents, packs: [PackedVolume]) {
  names = documents.keys()
  issued = pack_folder.load_all("issued")
  for choice in 1..1 << names.size {
    var bought = Set<Text>()
    for bit, name in names {
      if (choice >> bit) % 2 == 1 { bought.add(name) }
    }

    fill_folder("bought", packs, bought)
    files = delivery.gather(issued, Bundle { name: "new", collections: bought }) catch _ {
      expect pack_folder.open_all("bought") fails shelf.Unreadable.missing_source(_, _)
      continue
    }

    expect unpacked("bought") == Map.of(bought.keys(), name => (copy name, documents[name]))
    expect files.map(file => (titles.file_name(file.title), file.contents.list())).sorted()
      == io.list_names("bought").map(name => (copy name, io.read("bought/{name}")))
  }
}

test "after each week, every buyer has just today's documents, and no issued file has changed" (
  seed: u32,
) {
  set_time_limit(120s)
  var rng = random.new(seed), written = List<u8>(), documents: Documents = Map()
  names: List<Text> = ["a", "a.1", "b", "c"]
  plans = List.filled_by(rng.below(4), _ => names.filter(_ => rng.below(3) > 0))
  max_depth = u8(rng.below(4))

  var earlier = List<PackedVolume>()
  for week in 0..2 + rng.below(5) {
    before = copy documents
    for _ in 0..rng.below(6) + Int(week == 0) {
      revise(edit documents.get_or_insert(names[rng.below(4)], Map()), edit written, edit rng)
    }

    bundles = plans.map(plan => Bundle {
      name: plan.join(" "),
      collections: Set.of(plan.filter(name => documents.has(name))),
    })

    if week == 0 {
      pack_issued(documents, bundles, max_depth, 1 + rng.below(12))
    }

    update = update_issued(documents, bundles, 1 + rng.below(12))
    expected = if week == 0 { [] } else { plain_changes(before, documents, earlier) }
    expect update.changes.sorted_by(change => change.title[..]) == expected
    for packed in earlier {
      expect Fs.files["issued/{titles.file_name(packed.title)}"] == packed.file
    }

    for packed in update.packs {
      expect format.decode_file(packed.file).index.max_depth == max_depth
    }

    for bundle in bundles.filter(bundle => not bundle.collections.is_empty()) {
      expect_buyer_has(documents, update.packs, bundle.collections)
    }

    for name, _ in documents {
      if plans.any(plan => plan.has(name)) { continue }
      expect_buyer_has(documents, update.packs, Set.of([name]))
    }

    earlier = update.packs
  }

  expect_subscribers_served(documents, earlier)
}

fn one_act(collection: Str, act: [u8]) -> Documents {
  Map.of_pairs([("{collection}", Map.of_pairs([("act", act.list())]))])
}

test "a collection that's in no bundle quotes its own earlier files" {
  pack_issued(one_act("acts", "0123456789"), [], 1, 4)
  update = update_issued(one_act("acts", "x0123456789"), [], 4)
  expect samples.pieces_of(update.packs[1].file).map(piece => piece.origin)
    == [:stored(0), :quoted(1, 0)]
}

test "new files are named in byte order of their collections, and bundles in the list's order" {
  latin = system.decode_file_name([0xe9])
  changes: List<Change> = [
    Change { title: "\u{fffd}/1", added: 1000 },
    Change { title: "{latin}/1", added: 1 },
    Change { title: "a-b", added: 2 },
    Change { title: "a/10", changed: 3 },
    Change { title: "Z/1", withdrawn: 4 },
  ]

  expect notice(changes, samples.bundles_of(["a-b a Z", "other", "a"])) == """
    Z.1.qps: 0 added, 0 changed, 4 withdrawn
    a.10.qps: 0 added, 3 changed, 0 withdrawn
    a-b.qpk: 2 added, 0 changed, 0 withdrawn
    %E9.1.qps: 1 added, 0 changed, 0 withdrawn
    \u{fffd}.1.qps: 1000 added, 0 changed, 0 withdrawn
    Send to a-b a Z: Z.1.qps, a.10.qps, a-b.qpk
    Send to a: a.10.qps

    """
}

// What matters is how many pieces there are, so the act is short here. test/weekly.py has 1 MB.
test "changing one word of an act takes under 1 KB, even the twentieth time" (seed: u32) {
  set_time_limit(120s)
  var rng = random.new(seed), act = List.filled_by(2500, _ => u8('a' + rng.below(26)))
  name = "s".repeat(1 + rng.below(240))
  pack_issued(one_act(name, act), [], 4, 32)
  for _ in 0..20 {
    at = rng.below(act.size - 12)
    act = concat([act[..at], List.filled_by(12, _ => u8('A' + rng.below(26))), act[at + 7..]])
    update = publish(history.load("issued"), library_from(one_act(name, act), []), [], 32)
    fill_folder("issued", update.packs)
    expect update.new_packs()[0].file.size < 1000
  }
}

// A definition that every library met would make the update's claims empty.
test "the update's own check, and the rules that its claims speak of, catch each kind of flaw" {
  today = samples.library_of([("a", "new")])
  acts = today.volumes[0]
  sound = samples.library_of([("a", "old"), ("b", "x"), ("a/1", "new")])
  expect is_current(sound, acts, today.text)

  stale = samples.library_of([("a", "new"), ("a/1", "old")])
  gapped = samples.library_of([("a", "old"), ("a/2", "new")])
  var extra = copy sound, withdrawn = copy sound
  extra.add_document("another", "")
  withdrawn.add_volume("a/2")
  withdrawn.add_document("/only", "")
  claim not update_rules.is_up_to_date(gapped, acts, today.text)
  for flawed in [stale, gapped, extra, withdrawn, Library.new()] {
    expect not is_current(flawed, acts, today.text)
  }

  claim meaning.stands([["x"], ["x"]], 1, 0) and not meaning.stands([["x"], ["x"]], 0, 0)
  claim not meaning.stands([["x"], ["/x"]], 0, 0) and not meaning.stands([["x"], ["/x"]], 1, 0)
}

// An issued file, and the documents that its collection had once it was issued.
data Issue { file: List<u8>, documents: Map<Text, List<u8>> }

// Makes three updates that start from the folder "issued", and returns each new file by its title.
fn invent_weeks(take documents: Documents, edit rng: random.Rng) -> Map<Text, Issue> {
  var issues = Map<Text, Issue>(), written = samples.invent_text(100, edit rng)
  bundles = samples.bundles_of(["a b"])
  for _ in 0..3 {
    for name in ["a", "b", "a", "b"] { revise(edit documents[name], edit written, edit rng) }
    update = publish(history.load("issued"), library_from(documents, bundles), bundles, 4)
    fill_folder("issued", update.packs)
    for packed in update.new_packs() {
      issues[packed.title] = Issue {
        file: packed.file,
        documents: documents[titles.collection(packed.title)],
      }
    }
  }

  issues
}

test "whichever files are missing, damaged or from another run, no text is wrong" (seed: u32) {
  set_time_limit(120s)
  var rng = random.new(seed), runs = List<Map<Text, Issue>>()
  var first = one_act("a", "0123456789")
  first["b"] = Map()
  for _ in 0..2 {
    pack_issued(first, samples.bundles_of(["a b"]), 2, 4)
    runs.push(invent_weeks(first, edit rng))
  }

  // A collection should read as it did when the last of the buyer's files was issued.
  var expected = copy first
  for name in ["a", "b"] {
    for number in 1..=3 {
      path = "issued/{name}.{number}.qps"
      _ = Fs.files.swap_remove(path)
      issue = runs[Int(rng.below(6) == 0)].get("{name}/{number}") else continue
      if rng.below(6) == 0 { continue }

      Fs.files[path] = issue.file
      if rng.below(8) == 0 {
        Fs.files[path][rng.below(issue.file.size)] ^= u8(1 + rng.below(255))
      }

      expected[name] = issue.documents
    }
  }

  for collection, texts in expected {
    for name in document_names + ["act"] {
      found = some(holdings.read_document("issued", "{collection}/{name}")) catch e {
        if e is not holdings.NotFound(_) { continue }
        none
      }

      expect found == texts.get(name)
    }
  }

  all = unpacked("issued") catch _ { return }
  expect all == expected
}
