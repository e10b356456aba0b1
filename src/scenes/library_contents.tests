// What a library may hold, and above all that it holds no packs.
import random
import server/scenarios { CommandResult, read_file, read_file_bytes, run_command, write_file }
import ../main { with_machine }
import ./machine { expect_refusal, failure }
import ./setups { pack_file, ruling, supplement_of, with_library, with_purchase }

test "a file outside every collection gets a warning, unless it's hidden" with scenarios {
  with_library(() => {
    write_file("library/stray.txt", "")
    write_file("library/.hidden", "")
    result = run_command("pack library bundles packs")
    expect result.exit_code == 0
    expect result.stderr == "quotepack: library/stray.txt is left out, as it isn't a folder\n"
  })
}

test "what a killed save left in a collection is refused, as no buyer could unpack it"
    with scenarios {
  with_library(() => {
    name = each(".partial-tree-of-old/tree/a.txt", "2026/.Partial-Tree-7")
    write_file("library/tax/{name}", ruling)
    expect run_command("pack library bundles packs") == failure(
      "\"library/tax/{name}\" is named like an unfinished save, and couldn't be unpacked"
    )
    expect read_file_bytes("packs/acts.qpk") is none
  })
}

fn packed_document(path: Str) -> Text {
  "{path} is a pack or a supplement, so move it out of the library"
}

test "packs that were saved inside a collection aren't sold with it" with scenarios {
  with_library(() => {
    expect run_command("pack library bundles library/farm/packs").exit_code == 0
    command = each("update library/farm/packs library bundles", "pack library bundles")
    expect_refusal(command, packed_document("library/farm/packs/acts.qpk"))
  })
}

test "a document may begin like a pack, or be named like one" with scenarios {
  with_machine([], () => {
    write_file("lib/shipping/about.txt", "QPK2 is the format.\n")
    write_file("lib/shipping/notes.qpk", "Not a pack.\n")
    write_file("bundles", "\u{c}# note\r \r\nsolo: shipping\r\r\n")
    expect run_command("pack lib bundles out") == CommandResult {
      stdout: """
        collection  original  packed  no boundaries  cost  depth  quotes
        shipping          32      95             95     0      0
        total             32      95             95     0      0

        The sales boundaries cost 0 bytes.

        """,
    }
  })
}

test "a document is refused just if both its name and its start are an issued file's" (seed: u32)
    with scenarios {
  set_time_limit(120s)
  with_purchase([], () => {
    var rng = random.new(seed)
    folder = ["acts", "tax/2026", "farm/.old/packs", "unsold", "tax/a.qpk"][rng.below(5)]
    stem = ["", "tax", "tax.1", ".tax", "R v Swan"][rng.below(5)]
    (is_named, is_begun) = (rng.below(3) > 0, rng.below(3) > 0)
    endings: List<Text> = if is_named { [".qpk", ".qps"] } else { ["qpk", ".QPK", ".qps.zip"] }
    starts: List<Text> = if is_begun {
      ["QPK1", "QPK2", "QPS1"]
    } else {
      ["", "QPK", "QPS2", "qpk2", " QPK2"]
    }

    name = "{folder}/{stem}{endings[rng.below(endings.size)]}"
    text = starts[rng.below(starts.size)] + ["", ruling][rng.below(2)]
    write_file("library/{name}", text)
    write_file("library/{name}~", "2")  // This comes next in the library's text.

    command = ["pack library bundles", "update packs library bundles"][rng.below(2)]
    if is_named and is_begun {
      expect_refusal(command, packed_document("library/{name}"))
    } else {
      expect run_command("{command} out").exit_code == 0
      expect run_command("read out '{name}'") == CommandResult { stdout: text }
    }
  })
}

test "a pack that was issued as a document still reads, and can be withdrawn" with scenarios {
  with_purchase([], () => {
    write_file("packs/tax.1.qps", supplement_of("tax/1", pack_file("tax"), [("farm.qpk", "QPK2")]))
    expect run_command("read packs tax/farm.qpk") == CommandResult { stdout: "QPK2" }
    expect run_command("unpack packs all").exit_code == 0
      and read_file("all/tax/farm.qpk") == "QPK2"
    expect run_command("deliver packs bundles city new").exit_code == 0
    expect_refusal("update packs all bundles", packed_document("all/tax/farm.qpk"))

    expect run_command("update packs library bundles out") == CommandResult {
      stdout: "tax.2.qps: 0 added, 0 changed, 1 withdrawn\nSend to city: tax.2.qps\n",
    }
  })
}
