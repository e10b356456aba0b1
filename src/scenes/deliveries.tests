// `deliver`: what a new subscriber gets, and what it refuses.
import server/scenarios {
  CommandResult, check_all_or_nothing, check_concurrent, run_command, write_file,
}
import ../format
import ../main { with_machine }
import ./machine { expect_delivery, expect_refusal, failure, files_in, remove_file }

const ferry_rule =
  "No person shall keep a ferry on the river without a licence from the harbour master."

const ferry_case = "The Act says: \"{ferry_rule}\" The toll is therefore taxable.\n"

fn ferries_act(fee: Str) -> Text {
  """
    {ferry_rule}
    A licence runs for one year from the day on which it is granted, and may be renewed.
    The fee is {fee} pounds, or five where the vessel carries only foot passengers.
    Whoever is refused may appeal to the magistrates within twenty-eight days.
    Fares must be painted on a board at each landing place, in letters two inches high.
    Nothing here applies to a boat that its owner uses for his household alone.
    An inspector may go aboard at any reasonable hour to examine hull and tackle.

    """
}

// Four collections, one of which is named tax.1, are packed into p0 and then updated into p1.
fn with_ferries_updated_once(scene: fn()) {
  with_machine([], () => {
    write_file("library/statutes/act.txt", ferries_act("ten"))
    write_file("library/tax/case.txt", ferry_case)
    write_file("library/tax.1/digest.txt", "A digest of the first series.\n")
    write_file("library/crime/theft.txt", "The prisoner took the oars.\n")
    write_file(
      "bundles",
      "tax practice: statutes, tax\ndigest: tax.1\ncomplete: statutes, tax, tax.1, crime\n",
    )
    expect run_command("pack library bundles p0") == CommandResult {
      stdout: """
        collection  original  packed  no boundaries  cost  depth  quotes
        statutes         561     609            609     0      0
        tax              132     113            113     0      1  statutes
        tax.1             30      76             76     0      0
        crime             28      73             73     0      0
        total            751     871            871     0      1

        The sales boundaries cost 0 bytes.

        """,
    }

    write_file("library/statutes/act.txt", ferries_act("twelve"))
    write_file("library/tax/appeal.txt", "The appeal is dismissed with costs.\n")
    write_file("library/crime/fraud.txt", "The ticket was forged.\n")
    expect run_command("update p0 library bundles p1") == CommandResult {
      stdout: """
        crime.1.qps: 1 added, 0 changed, 0 withdrawn
        statutes.1.qps: 0 added, 1 changed, 0 withdrawn
        tax.1.qps: 1 added, 0 changed, 0 withdrawn
        Send to tax practice: statutes.1.qps, tax.1.qps
        Send to complete: crime.1.qps, statutes.1.qps, tax.1.qps

        """,
    }

    scene()
  })
}

test "a new subscriber gets their bundle's packs and supplements, and nothing else" with scenarios {
  with_ferries_updated_once(() => {
    for stray in ["tax.txt", "tax.qpk.bak", ".tax.2.qps", "tax/case.txt"] {
      write_file("p1/{stray}", "")
    }

    names = ["statutes.qpk", "statutes.1.qps", "tax.qpk", "tax.1.qps"]
    expect_delivery("p1", "bundles 'tax practice'", "tax practice: 4 files, 885 bytes", names)
    expect run_command("list new")
      == CommandResult { stdout: "statutes/act.txt\ntax/appeal.txt\ntax/case.txt\n" }
    expect run_command("read new tax/case.txt") == CommandResult { stdout: ferry_case }
  })
}

test "the list may have just the one bundle, and tax.1 isn't part of tax" with scenarios {
  with_ferries_updated_once(() => {
    write_file("digest", "# one bundle only\ndigest: tax.1\n")
    expect_delivery("p1", "digest digest", "digest: 1 file, 76 bytes", ["tax.1.qpk"])
  })
}

test "deliver's line has commas, and shows the name as update does" with scenarios {
  with_ferries_updated_once(() => {
    (name, shown) = each(("§ 1/2", "§ 1/2"), ("-all", "-all"), ("a\tb/c", "a%09b%2Fc"))
    write_file("all", "{name} : statutes, tax, tax.1, crime")
    expect run_command("deliver p1 all -- '{name}' new")
      == CommandResult { stdout: "{shown}: 7 files, 1,113 bytes\n" }
    expect files_in("new") == files_in("p1")
    expect files_in("new").values().sum(file => file.size) == 1113
  })
}

test "a bundle's name is matched exactly" with scenarios {
  with_ferries_updated_once(() => {
    name = each("Tax practice", "tax", "tax practice ", "tax%20practice", "")
    expect_refusal("deliver p1 bundles '{name}'", "the list has no bundle named \"{name}\"")
  })
}

test "deliver refuses a bad line anywhere in the list" with scenarios {
  with_ferries_updated_once(() => {
    (line, problem) = each(
      ("land practice: statutes, land", "the issued files have no collection named \"land\""),
      ("news: tax/1", "the issued files have no collection named \"tax/1\""),
      ("tax practice: crime", "there's already a bundle named \"tax practice\""),
      ("nothing:", "a collection's name is missing"),
    )

    write_file("bad", "tax practice: statutes, tax\n{line}\n")
    expect_refusal("deliver p1 bad 'tax practice'", "line 2 of the bundles: {problem}")
  })
}

test "a bundle that lacks what its files quote is refused, and doesn't stop the others"
    with scenarios {
  with_ferries_updated_once(() => {
    write_file("narrow", "chambers: tax\nacts: statutes\n")
    expect_refusal(
      "deliver p1 narrow chambers",
      "an issued file of tax quotes statutes, which the bundle \"chambers\" doesn't have",
    )

    names = ["statutes.qpk", "statutes.1.qps"]
    expect_delivery("p1", "narrow acts", "acts: 2 files, 681 bytes", names)
  })
}

test "a bundle is refused even if only a supplement quotes what it lacks" with scenarios {
  with_ferries_updated_once(() => {
    write_file("library/crime/ferry.txt", ferry_case)
    expect run_command("update p1 library bundles p2").exit_code == 0

    write_file("narrow", "crime: crime\n")
    expect_delivery("p1", "narrow crime", "crime: 2 files, 152 bytes", ["crime.qpk", "crime.1.qps"])
    expect_refusal(
      "deliver p2 narrow crime",
      "an issued file of crime quotes tax, which the bundle \"crime\" doesn't have",
    )
  })
}

test "deliver refuses what unpack would, even outside the bundle" with scenarios {
  with_ferries_updated_once(() => {
    issued = files_in("p1")
    match each(0..7) {
      0 => write_file("p1/statutes.qpk", issued["statutes.qpk"].replace("ten p", "two p"))
      1 => write_file("p1/crime.1.qps", issued["crime.1.qps"].replace("forged", "gorged"))
      2 => write_file("p1/tax.qpk", issued["tax.qpk"][..100])
      3 => write_file("p1/tax (1).qps", issued["tax.1.qps"])
      4 => write_file("p1/land.qpk", issued["crime.qpk"])
      5 => remove_file("p1/crime.qpk")
      else => for name, _ in issued { remove_file("p1/{name}") }
    }

    refusal = run_command("unpack p1 out")
    expect refusal.exit_code == 1 and run_command("deliver p1 bundles digest out") == refusal
    expect files_in("out").is_empty()
  })
}

// Early programs packed the first of these names, and only a forged pack has the others.
test "deliver refuses a document that unpack couldn't write" with scenarios {
  with_ferries_updated_once(() => {
    name = each(".partial-tree-of-old/a.txt", "../../escaped", "a", "a/b")
    documents = ["a", name].map(document => {
      format.Entry { name: document, start: 0, end: 0, checksum: format.Version.qpk2.checksum("") }
    })

    index = format.Index { title: "odd", max_depth: 0, needs: [], documents }
    write_file("p1/odd.qpk", format.encode(index, []))
    expect run_command("unpack p1 out").exit_code == 1
    expect_refusal("deliver p1 bundles digest", "odd/{name} couldn't be unpacked under that name")
  })
}

test "a delivery never goes into a folder that exists" with scenarios {
  with_ferries_updated_once(() => {
    out = each("p0", "p1")
    before = files_in(out)
    expect run_command("deliver p1 bundles digest {out}") == failure("\"{out}\": it already exists")
    expect files_in(out) == before
  })
}

test "whatever fails, a delivery has all of its files or none" with scenarios {
  set_time_limit(120s)
  with_ferries_updated_once(() => check_all_or_nothing("deliver p1 bundles 'tax practice' new"))
}

test "two deliveries at once don't mix their files" with scenarios {
  with_ferries_updated_once(() => {
    check_concurrent(
      "deliver p1 bundles 'tax practice' new",
      "deliver p1 bundles digest new",
      busy: ["it's busy"],
    )
  })
}
