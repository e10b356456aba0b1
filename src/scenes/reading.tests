// `list`, `read` and `unpack`, on packs with no supplements.
import server/scenarios {
  CommandResult, check_all_or_nothing, read_file, run_command, start_command,
}
import ./machine { failure }
import ./setups { farm_case, section, tax_case, with_purchase }

test "each bundle unpacks by itself" with scenarios {
  with_purchase(["acts", "tax"], () => {
    expect run_command("unpack bought out") == CommandResult {}
    expect read_file("out/acts/geese.txt") == section
    expect read_file("out/tax/2026/swan.txt") == tax_case
    expect read_file("out/tax/empty.txt") == ""
  })

  with_purchase(["acts", "farm"], () => {
    expect run_command("unpack bought out") == CommandResult {}
    expect read_file("out/farm/duck.txt") == farm_case
  })
}

test "list names the documents, and read prints one" with scenarios {
  with_purchase(["acts", "tax"], () => {
    expect run_command("list bought")
      == CommandResult { stdout: "acts/geese.txt\ntax/2026/swan.txt\ntax/empty.txt\n" }
    expect run_command("read bought tax/2026/swan.txt") == CommandResult { stdout: tax_case }
    expect run_command("read bought tax/empty.txt") == CommandResult {}
  })
}

test "read says what it can't find" with scenarios {
  with_purchase(["tax", "farm"], () => {
    expect run_command("read bought tax/empty.txt")
      == failure("tax quotes acts, whose pack isn't here (acts.qpk)")
    expect run_command("read bought farm/hen.txt") == failure("farm has no document named hen.txt")
    expect run_command("read bought farm") == failure("expected COLLECTION/DOCUMENT, but got farm")
    expect run_command("read bought acts/geese.txt")
      == failure("\"bought/acts.qpk\": no such file or folder")
  })
}

test "a reader that goes away ends the tool with 141" with scenarios {
  with_purchase(["acts"], () => {
    process = start_command(each("read bought acts/geese.txt", "list bought"))
    process.close_output()
    expect process.wait_for_exit(1m) == 141
  })
}

test "whatever fails, there are all of the documents or none" with scenarios {
  set_time_limit(120s)
  with_purchase(["acts", "tax"], () => check_all_or_nothing("unpack bought out"))
}
