// Each command on the QPK1 packs that buyers already have.
import server/scenarios { CommandResult, read_file, run_command, write_file }
import ./machine { expect_delivery, expect_refusal, failure }
import ./setups { farm_case, pack_file, section, sold_acts, tax_case, with_qpk1_purchase }

test "packs that were sold as QPK1 still list, read and unpack" with scenarios {
  with_qpk1_purchase(() => {
    expect run_command("list bought")
      == CommandResult { stdout: "acts/geese.txt\ntax/2026/swan.txt\ntax/empty.txt\n" }
    expect run_command("read bought tax/2026/swan.txt") == CommandResult { stdout: tax_case }
    expect run_command("unpack bought out") == CommandResult {}
    expect read_file("out/acts/geese.txt") == section
    expect read_file("out/tax/2026/swan.txt") == tax_case
    expect read_file("out/tax/empty.txt") == ""
  })
}

test "packs that were sold as QPK1 are still checked for damage" with scenarios {
  with_qpk1_purchase(() => {
    write_file("bought/acts.qpk", sold_acts.replace("goose", "moose"))
    expect run_command("read bought tax/2026/swan.txt")
      == failure("tax/2026/swan.txt is damaged: its text doesn't match its checksum")

    write_file("bought/acts.qpk", sold_acts.replace("geese", "goose"))
    expect run_command("list bought")
      == failure("bought/acts.qpk: its index doesn't match its checksum")
  })
}

test "a pack never takes its source from the other format" with scenarios {
  with_qpk1_purchase(() => {
    expect run_command("pack library bundles packs").exit_code == 0
    name = each("acts", "tax")
    write_file("bought/{name}.qpk", pack_file(name))
    expect run_command(each("read bought tax/2026/swan.txt", "list bought", "unpack bought out"))
      == failure("tax was packed with another edition of acts")
    expect read_file("out/acts/geese.txt") is none
  })
}

test "packs of both formats can share a folder, if neither quotes the other" with scenarios {
  with_qpk1_purchase(() => {
    expect run_command("pack library bundles packs").exit_code == 0
    write_file("bought/farm.qpk", pack_file("farm"))
    expect run_command("unpack bought out") == CommandResult {}
    expect read_file("out/farm/duck.txt") == farm_case
    expect read_file("out/tax/2026/swan.txt") == tax_case
  })
}

test "update refuses QPK1 packs" with scenarios {
  with_qpk1_purchase(() => {
    expect_refusal(
      "update bought library bundles",
      "acts.qpk is a QPK1 pack, which can't be updated, so pack again",
    )
  })
}

test "QPK1 packs are delivered, even beside newer ones of another depth" with scenarios {
  with_qpk1_purchase(() => {
    expect run_command("pack library bundles packs --depth 1").exit_code == 0
    write_file("bought/farm.qpk", pack_file("farm"))
    expect_delivery("bought", "bundles city", "city: 2 files, 262 bytes", ["acts.qpk", "tax.qpk"])
  })
}
