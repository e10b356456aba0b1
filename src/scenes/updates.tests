// `update`: what it issues and prints, and what it refuses.
import server/scenarios {
  CommandResult, check_all_or_nothing, check_concurrent, read_file, read_file_bytes, run_command,
  write_file,
}
import ./machine { contents_of, expect_refusal, failure, remove_file }
import ./setups {
  lights, ruling, section, tax_case, two_lights, with_lights_packed, with_lights_updated_twice,
  with_purchase,
}

test "two weeks of updates, and one with no change" with scenarios {
  with_lights_updated_twice(() => {
    expect run_command("read p1 tax/case.txt") == CommandResult { stdout: "Held: {lights}" }

    write_file("p2/notes.txt", "")
    expect run_command("update p2 week2 wider p3 {each("", "--cost")}")
      == CommandResult { stdout: "Nothing has changed.\n" }
    expect run_command("list p3") == CommandResult {
      stdout: "crime/r-v-hull.txt\nstatutes/act.txt\ntax/2027/swan.txt\ntax/old-case.txt\n",
    }

    expect run_command("read p3 statutes/act.txt") == CommandResult { stdout: two_lights }
    expect read_file("p3/notes.txt") is none
    for path in ["p0/tax.qpk", "p0/statutes.qpk", "p1/tax.1.qps", "p2/tax.2.qps", "p2/crime.qpk"] {
      expect read_file_bytes(path) is some(file) and read_file_bytes("p3{path[2..]}") == file
    }
  })
}

test "--cost reports on the new files alone" with scenarios {
  with_purchase([], () => {
    write_file("library/farm/hen.txt", "So, too: {ruling}")
    write_file("library/tax/2026/swan.txt", "{tax_case}!")
    write_file("library/tax/new.txt", "See ({section})")
    write_file("library/unsold/a.txt", section)
    remove_file("library/farm/duck.txt")
    write_file("library/farm/goose.txt", "We hold: {ruling}")
    expect run_command("update packs library bundles updated --cost") == CommandResult {
      stdout: """
        farm.1.qps: 2 added, 0 changed, 1 withdrawn
        tax.1.qps: 1 added, 1 changed, 0 withdrawn
        unsold.qpk: 1 added, 0 changed, 0 withdrawn
        Send to city: tax.1.qps
        Send to country: farm.1.qps

        collection  original  packed  no boundaries  cost  depth  quotes
        tax              201     100            100     0      2  acts
        farm             126     106            108    -2      2
        unsold            57      99             57    42      0  (in no bundle)
        total            384     305            265    40      2

        The sales boundaries cost 40 bytes.

        """,
    }

    names = ["tax.1.qps", "farm.1.qps", "unsold.qpk"]
    expect names.map(name => read_file_bytes("updated/{name}")?.size else 0) == [100, 106, 99]
  })
}

test "update refuses bundles that no longer allow an issued reference" with scenarios {
  with_lights_updated_twice(() => {
    write_file(
      "narrow",
      each("complete: statutes, tax, crime\nchambers: tax\n", "acts: statutes\n"),
    )
    expect_refusal(
      "update p1 week2 narrow",
      "an issued file of tax quotes statutes, "
        + "so tax has to be in a bundle, and only in those that have statutes",
    )
  })
}

test "update refuses a library that lacks an issued collection" with scenarios {
  with_lights_updated_twice(() => {
    expect_refusal(
      "update p2 {each("week1", "week1/statutes")} wider",
      "the collection crime was issued, but isn't in the library",
    )
  })
}

test "update refuses what unpack would, even damage to replaced text" with scenarios {
  with_lights_updated_twice(() => {
    expect_refusal("update week2 week2 wider", "there are no packs in week2")

    write_file("p1/statutes.qpk", contents_of("p1/statutes.qpk").replace("ship", "shop"))
    for command in ["unpack p1", "update p1 week1 bundles"] {
      expect_refusal(command, "statutes/act.txt is damaged: its text doesn't match its checksum")
    }

    remove_file("p2/tax.1.qps")
    expect_refusal("update p2 week2 wider", "tax.1.qps is missing, and tax.2.qps comes after it")
  })
}

test "update follows pack's rules for the library, the bundles and OUT" with scenarios {
  with_lights_packed(() => {
    expect run_command("update p0 week1 bundles p0") == failure("\"p0\": it already exists")
    expect run_command(
      "update p0 week1 bundles out {each("--depth 2", "--min-length 0")}"
    ).exit_code == 2
    expect_refusal(
      "update p0 week1 wider",
      "line 1 of the bundles: the library has no collection named \"crime\"",
    )

    write_file("week1/stray.txt", "")
    expect run_command("update p0 week1 bundles p1 --min-length 100").stderr
      == "quotepack: week1/stray.txt is left out, as it isn't a folder\n"
    expect read_file_bytes("p1/statutes.1.qps")?.ends_with(two_lights) == true
  })
}

test "whatever fails, an update has all of its files or none" with scenarios {
  set_time_limit(120s)
  with_lights_packed(() => check_all_or_nothing("update p0 week1 bundles p1"))
}

test "two updates at once don't mix their files" with scenarios {
  with_lights_packed(() => {
    check_concurrent("update p0 week1 bundles p1", "update p0 week2 wider p1", busy: ["it's busy"])
  })
}
