// Packs that are missing, damaged, forged or from another edition.
import server/scenarios { CommandResult, read_file, run_command, write_file }
import ../format
import ../main { with_machine }
import ./machine { copy_file, failure }
import ./setups { farm_case, pack_file, section, with_library, with_purchase, write_act_and_case }

test "a missing, renamed or outdated pack is named" with scenarios {
  with_purchase(["tax"], () => {
    expect run_command("unpack bought out")
      == failure("tax quotes acts, whose pack isn't here (acts.qpk)")
    expect run_command("unpack library out") == failure("there are no packs in library")

    write_file("bought/acts.qpk", pack_file("farm"))
    expect run_command("unpack bought out") == failure("bought/acts.qpk: it's the pack of farm")

    write_file("library/acts/geese.txt", section.replace("dark", "dusk"))
    expect run_command("pack library bundles amended").exit_code == 0
    copy_file("amended/acts.qpk", "bought/acts.qpk")
    expect run_command("unpack bought out")
      == failure("tax was packed with another edition of acts")
  })
}

test "a change to any byte of a pack fails the unpacking, and leaves no output" with scenarios {
  with_purchase(["acts", "tax"], () => {
    for position in 0..pack_file("tax").size {
      var damaged = pack_file("tax")
      damaged[position] ^= 1
      write_file("bought/tax.qpk", damaged)
      expect run_command("unpack bought out").exit_code == 1
      expect read_file("out/acts/geese.txt") is none
    }
  })
}

test "read prints nothing of a damaged document, and ignores packs that it doesn't need"
    with scenarios {
  with_purchase(["acts", "tax", "farm"], () => {
    write_file("bought/acts.qpk", pack_file("acts").replace("goose", "moose"))
    expect run_command("read bought tax/2026/swan.txt")
      == failure("tax/2026/swan.txt is damaged: its text doesn't match its checksum")

    write_file("bought/acts.qpk", "junk")
    expect run_command("list bought") == failure("bought/acts.qpk: it isn't a pack")
    expect run_command("read bought farm/duck.txt") == CommandResult { stdout: farm_case }
  })
}

// Each of these ends in its own CRC-32, so the two have the same one.
const first_act = "The fine for a late return is 1058 pounds. Seal ZPIk"
const amended_act = "The fine for a late return is 1241 pounds. Seal cFog"

test "mixed editions are refused, though their documents have the same CRC-32" with scenarios {
  with_machine([], () => {
    write_file("bundles", "all: statutes, tax\n")
    write_act_and_case(first_act)
    expect run_command("pack library bundles packs") == CommandResult {
      stdout: """
        collection  original  packed  no boundaries  cost  depth  quotes
        statutes          52      98             98     0      0
        tax               58      68             68     0      1  statutes
        total            110     166            166     0      1

        The sales boundaries cost 0 bytes.

        """,
    }

    expect run_command("read packs tax/case.txt") == CommandResult { stdout: "Held: {first_act}" }

    write_act_and_case(amended_act)
    expect run_command("pack library bundles mixed").exit_code == 0
    write_file("mixed/tax.qpk", pack_file("tax"))
    expect run_command(each("read mixed tax/case.txt", "list mixed", "unpack mixed out"))
      == failure("tax was packed with another edition of statutes")
    expect read_file("out/tax/case.txt") is none and read_file("out/statutes/act.txt") is none
  })
}

test "a document's name can't lead out of the new folder" with scenarios {
  with_library(() => {
    entry = format.Entry { name: "../../escaped", start: 0, end: 0, checksum: 0 }
    index = format.Index { title: "evil", max_depth: 0, needs: [], documents: [entry] }
    write_file("bought/evil.qpk", format.encode(index, []))
    expect run_command("unpack bought out").exit_code == 1
    expect read_file("escaped") is none
  })
}

// Makes a pack whose one document quotes itself, or the first of its needs.
fn looping_pack(title: Str, needs: [Str]) -> List<u8> {
  index = format.Index {
    title,
    max_depth: 255,
    needs: needs.map(need => format.Need { title: need, fingerprint: 0 }),
    documents: [format.Entry { name: "only", start: 0, end: 9, checksum: 0 }],
  }

  format.encode(index, [format.Piece { start: 0, end: 9, origin: :quoted(u32(needs.size), 0) }])
}

test "forged packs that form a loop are refused" with scenarios {
  with_library(() => {
    write_file("alone/a.qpk", looping_pack("a", []))
    expect run_command(each("read alone a/only", "unpack alone out"))
      == failure("a has a chain of references that's over its depth limit")

    write_file("pair/a.qpk", looping_pack("a", ["b"]))
    write_file("pair/b.qpk", looping_pack("b", ["a"]))
    expect run_command("read pair a/only") == failure("a was packed with another edition of b")
  })
}
