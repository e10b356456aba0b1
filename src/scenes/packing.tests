// `pack`: its report, its options, and how it saves OUT.
import server/scenarios {
  CommandResult, check_all_or_nothing, check_concurrent, read_file, read_file_bytes, run_command,
  write_file,
}
import ./machine { failure }
import ./setups { pack_file, section, tax_case, with_library }

test "pack writes each collection, and reports the sizes of those files" with scenarios {
  with_library(() => {
    expect run_command("pack library bundles packs") == CommandResult {
      stdout: """
        collection  original  packed  no boundaries  cost  depth  quotes
        acts              57     101            101     0      0
        tax              137     161            161     0      1  acts
        farm              89     133             94    39      0
        total            283     395            356    39      1

        The sales boundaries cost 39 bytes.

        """,
    }

    expect ["acts", "tax", "farm"].map(name => pack_file(name).size) == [101, 161, 133]
  })
}

test "the depth and the shortest passage can be chosen" with scenarios {
  with_library(() => {
    option = each("--depth 0", "--min-length 58")
    report = run_command("pack library bundles packs {option}").stdout
    expect report.ends_with("cost 0 bytes.\n")
    expect read_file_bytes("packs/tax.qpk")?.ends_with(tax_case) == true
  })
}

test "a limit that's out of range is refused" with scenarios {
  with_library(() => {
    option = each("--depth 256", "--depth -1", "--min-length 0")
    expect run_command("pack library bundles packs {option}").exit_code == 2
  })
}

test "a mistake in pack's input is reported" with scenarios {
  with_library(() => {
    write_file("typo", "city: acts\ncountry: acts, farms\n")
    expect run_command("pack library typo packs")
      == failure("line 2 of the bundles: the library has no collection named \"farms\"")
    expect run_command("pack nowhere bundles packs")
      == failure("\"nowhere\": no such file or folder")
    expect run_command("pack library/acts bundles packs")
      == failure("\"library/acts\" has no folder for any collection")
    expect run_command("pack library bundles nowhere/packs")
      == failure("\"nowhere/packs\": no such file or folder")
    expect run_command("pack library bundles library") == failure("\"library\": it already exists")
    expect read_file("library/acts/geese.txt") == section
  })
}

test "whatever fails, there are all of the packs or none" with scenarios {
  set_time_limit(120s)
  with_library(() => check_all_or_nothing("pack library bundles packs"))
}

test "two runs at once don't mix their packs" with scenarios {
  with_library(
    () => check_concurrent(
      "pack library bundles packs",
      "pack library bundles packs --depth 0",
      busy: ["it's busy"],
    )
  )
}
