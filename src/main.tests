// These tests, and those in scenes/, run the real main on a simulated machine. There's a file there
// for each topic, and they share the helpers in machine.tests and setups.tests.
import server/scenarios { CommandResult, run_command, write_file }
import ./scenes/machine { expect_refusal, failure, files_in }
import ./scenes/setups { lights }

// Runs a scene on a machine that has the program, and starts with these files.
pub fn with_machine(files: [(Str, [u8])], scene: fn()) {
  scenarios.run(main, autostart: false, files: files, scene)
}

test "an unsold collection and an odd name go through each command" with scenarios {
  with_machine([], () => {
    for folder in ["lib", "week1"] {
      write_file("{folder}/statutes/act.txt", lights)
      write_file("{folder}/drafts/note.txt", lights)
    }

    write_file("lib/tax/case.txt", "Held: {lights}")
    write_file("lib/stray.txt", "Not in a collection.\n")
    write_file("week1/tax/a\tb.txt", "Now: {lights}")
    write_file("bundles", "all: statutes, tax\n")
    write_file("narrow", "chambers: tax\n")
    expect run_command("pack lib bundles p0") == CommandResult {
      stdout: """
        collection  original  packed  no boundaries  cost  depth  quotes
        statutes          67     114            114     0      0
        tax               73      69             69     0      1  statutes
        drafts            67     113             65    48      0  (in no bundle)
        total            207     296            248    48      1

        The sales boundaries cost 48 bytes.

        """,
      stderr: "quotepack: lib/stray.txt is left out, as it isn't a folder\n",
    }

    expect run_command("pack lib bundles flat --depth 0").stdout == """
      collection  original  packed  no boundaries  cost  depth  quotes
      statutes          67     114            114     0      0
      tax               73     116            116     0      0
      drafts            67     113            113     0      0  (in no bundle)
      total            207     343            343     0      0

      The sales boundaries cost 0 bytes.

      """

    expect_refusal(
      "deliver p0 narrow chambers",
      "an issued file of tax quotes statutes, which the bundle \"chambers\" doesn't have",
    )

    expect run_command("update p0 week1 bundles p1 --cost") == CommandResult {
      stdout: """
        tax.1.qps: 1 added, 0 changed, 1 withdrawn
        Send to all: tax.1.qps

        collection  original  packed  no boundaries  cost  depth  quotes
        tax               72      74             74     0      2
        total             72      74             74     0      2

        The sales boundaries cost 0 bytes.

        """,
    }

    expect run_command("list p1")
      == CommandResult { stdout: "drafts/note.txt\nstatutes/act.txt\ntax%2Fa%09b.txt\n" }
    expect run_command("read p1 tax") == failure("expected COLLECTION/DOCUMENT, but got tax")
    expect run_command("read p1 'tax law'")
      == failure("expected COLLECTION/DOCUMENT, but got \"tax law\"")

    expect run_command("unpack p1 documents") == CommandResult {}
    expect files_in("documents") == files_in("week1")
    expect run_command("update p1 documents bundles p2")
      == CommandResult { stdout: "Nothing has changed.\n" }
  })
}
