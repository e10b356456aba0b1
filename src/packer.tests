import ./parcels
import ./repeats
import ./samples { library_of }
import ./shelf { Shelf }

test "a quoted passage is left out of its pack" {
  library = library_of([("acts", "0123456789"), ("tax", "x23456yx234")])
  references = [
    Reference { at: 11, source: 2, length: 5 },
    Reference { at: 17, source: 10, length: 4 },
  ]
  [acts, tax] = pack(library, references, 2) else panic("there are two volumes")

  decoded = format.decode_file(tax)
  expect tax[decoded.end.at..] == "xy".bytes
  expect decoded.index.needs == [Need { title: "acts", fingerprint: format.fingerprint(acts) }]
  expect samples.pieces_of(tax).map(piece => piece.origin)
    == [:stored(0), :quoted(1, 2), :stored(1), :quoted(0, 0)]
}

test "a buyer of any bundle reads every document in it, from just those packs" (seed: u32) {
  (library, bundles) = samples.invent(seed)
  max_depth = u8(seed % 4)
  found = repeats.find(library.text, 1 + Int(seed) / 4 % 6)
  files = pack(
    library,
    planner.plan(library, found, parcels.before_updates(bundles), max_depth),
    max_depth,
  )

  for bundle in bundles {
    var bought = List<List<u8>>(), expected = List<Volume>()
    for i, volume in library.volumes {
      if not bundle.collections.has(volume.title) { continue }
      bought.push(files[i])
      expected.push(volume)
    }

    shelf = Shelf.new(bought.map(format.decode_file))
    for place, volume in expected {
      listed = shelf.packs[place].index.documents
      expect listed.map(entry => entry.name) == volume.documents.map(document => document.name)
      for i, document in volume.documents {
        reading = shelf.read_loaded(place, listed[i], bought)
        expect reading.text == library.text[document.start..document.end]
        expect reading.depth <= max_depth
      }
    }
  }
}

test "only the files after the issued ones are made, and a supplement follows the one before it" {
  library = library_of([("acts", "0123"), ("tax", "wxyz"), ("tax/1", "ab"), ("tax/2", "x0123")])
  references = [Reference { at: 11, source: 0, length: 4 }]
  files = pack(library, references, 2)
  expect pack(library, references, 2, files[..3]) == files[3..]
  expect sizes(library, references, 2, files[..2]) == [files[2].size, files[3].size]
  expect format.decode_file(files[3]).index.needs == [
    Need { title: "tax/1", fingerprint: format.fingerprint(files[2]) },
    Need { title: "acts", fingerprint: format.fingerprint(files[0]) },
  ]
}
