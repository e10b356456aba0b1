// The libraries and the issued files that several groups of scenes start from.
import server/scenarios { CommandResult, run_command, write_file }
import ../format
import ../main { with_machine }
import ./machine { contents_of }

pub const section = "No person shall keep a goose upon the highway after dark."
pub const ruling = "A swan is not a goose, however it may behave at night."
pub const tax_case = "Section 1 says: {section} We hold: {ruling}"
pub const farm_case = "The tax court said ({ruling}) and so do we."

// The library has acts, tax and farm. Tax quotes acts, and the bundles keep farm from quoting tax.
pub fn with_library(scene: fn()) {
  files: List<(Str, [u8])> = [
    ("library/acts/geese.txt", section),
    ("library/tax/2026/swan.txt", tax_case),
    ("library/tax/empty.txt", ""),
    ("library/farm/duck.txt", farm_case),
    ("bundles", "city: acts, tax\ncountry: acts, farm\n"),
  ]

  with_machine(files, scene)
}

pub fn pack_file(collection: Str) -> List<u8> { contents_of("packs/{collection}.qpk") }

// That library is packed into "packs", with these collections' packs copied to "bought".
pub fn with_purchase(collections: [Str], scene: fn()) {
  with_library(() => {
    expect run_command("pack library bundles packs").exit_code == 0
    for name in collections { write_file("bought/{name}.qpk", pack_file(name)) }
    scene()
  })
}

// The last program that wrote QPK1 made these from `with_library`. They stand for the packs that
// buyers already have, so never make them again.
pub const sold_acts: [u8] = embed "../../test/qpk1/acts.qpk"
const sold_tax: [u8] = embed "../../test/qpk1/tax.qpk"

// The same library, with those two packs in "bought".
pub fn with_qpk1_purchase(scene: fn()) {
  with_library(() => {
    write_file("bought/acts.qpk", sold_acts)
    write_file("bought/tax.qpk", sold_tax)
    scene()
  })
}

// Makes a supplement by hand that follows the file `before`, and stores all of its text.
pub fn supplement_of(title: Str, before: [u8], documents: [(Str, Str)]) -> List<u8> {
  var entries = List<format.Entry>(), text = ""
  for (name, contents) in documents {
    checksum = format.Version.qps1.checksum(contents)
    entries.push(format.Entry { name, start: text.size, end: text.size + contents.size, checksum })
    text += contents
  }

  previous = format.decode_file(before).index.title
  needs: List<format.Need> = [
    format.Need { title: previous, fingerprint: format.fingerprint(before) },
  ]
  index = format.Index { title, max_depth: 4, needs, documents: entries }
  piece = format.Piece { start: 0, end: text.size, origin: :stored(0) }
  concat([format.encode(index, [piece]), text])
}

// The packs of acts and tax are in "bought". In two supplements, the act is amended twice, and a
// second one comes and goes.
pub fn with_handmade_supplements(scene: fn()) {
  with_purchase(["acts", "tax"], () => {
    first = supplement_of("acts/1", pack_file("acts"), [("ducks.txt", "No."), ("geese.txt", "Two")])
    second = supplement_of("acts/2", first, [("geese.txt", "Three"), ("/ducks.txt", "")])
    write_file("bought/acts.1.qps", first)
    write_file("bought/acts.2.qps", second)
    scene()
  })
}

// Tries each command that reads the folder "bought".
pub fn each_reading_command() -> Str {
  each("read bought acts/geese.txt", "list bought", "unpack bought out")
}

pub const lights = "A ship shall carry a light at her masthead from sunset to sunrise.\n"

pub const two_lights = "A ship shall carry two lights at her masthead from sunset to sunrise.\n"

// The folders week0, week1 and week2 have one library in three weeks, and week2 is sold by the list
// "wider". Only week0 has been packed, into p0.
pub fn with_lights_packed(scene: fn()) {
  with_machine([], () => {
    write_file("week0/statutes/act.txt", lights)
    write_file("week0/tax/case.txt", "Held: {lights}")
    write_file("week1/statutes/act.txt", two_lights)
    write_file("week1/tax/case.txt", "Held: {lights}")
    write_file("week1/tax/2027/swan.txt", "Now: {two_lights}")
    write_file("week2/statutes/act.txt", two_lights)
    write_file("week2/tax/old-case.txt", "Held: {lights}")
    write_file("week2/tax/2027/swan.txt", "Now: {two_lights}")
    write_file("week2/crime/r-v-hull.txt", "Guilty, since: {two_lights}")
    write_file("bundles", "complete: statutes, tax\nacts: statutes\n")
    write_file(
      "wider",
      "complete: statutes, tax, crime\nacts: statutes\ncrime practice: statutes, crime\n",
    )

    expect run_command("pack week0 bundles p0").exit_code == 0
    scene()
  })
}

// The same, with week1 issued in p1 and week2 in p2.
pub fn with_lights_updated_twice(scene: fn()) {
  with_lights_packed(() => {
    expect run_command("update p0 week1 bundles p1") == CommandResult {
      stdout: """
        statutes.1.qps: 0 added, 1 changed, 0 withdrawn
        tax.1.qps: 1 added, 0 changed, 0 withdrawn
        Send to complete: statutes.1.qps, tax.1.qps
        Send to acts: statutes.1.qps

        """,
    }

    expect run_command("update p1 week2 wider p2") == CommandResult {
      stdout: """
        crime.qpk: 1 added, 0 changed, 0 withdrawn
        tax.2.qps: 1 added, 0 changed, 1 withdrawn
        Send to complete: crime.qpk, tax.2.qps
        Send to crime practice: crime.qpk

        """,
    }

    scene()
  })
}

pub fn write_act_and_case(act: Str) {
  write_file("library/statutes/act.txt", act)
  write_file("library/tax/case.txt", "Held: {act}")
}
