// A pack or a supplement under another name is refused, and never passed over for older text.
import random
import system
import server/scenarios { CommandResult, run_command, write_file }
import ../main { with_machine }
import ./machine {
  contents_of, copy_file, expect_delivery, expect_refusal, failure, files_in, move_file,
  remove_file,
}
import ./odd_names { invent_name }
import ./setups {
  each_reading_command, with_handmade_supplements, with_lights_updated_twice, with_qpk1_purchase,
}

const old_fee = "The fee is 664 pounds.\n"
const new_fee = "The fee is now 302 pounds.\n"

// An act is packed into p0, and amended in p1.
fn with_amended_fee(scene: fn()) {
  with_machine([], () => {
    write_file("bundles", "acts: statutes\n")
    write_file("library/statutes/act.txt", old_fee)
    expect run_command("pack library bundles p0").exit_code == 0
    write_file("library/statutes/act.txt", new_fee)
    expect run_command("update p0 library bundles p1").exit_code == 0
    scene()
  })
}

test "a renamed supplement doesn't give the old law" with scenarios {
  with_amended_fee(() => {
    name =
      each("statutes.1.QPS", "statutes.1.qps (1)", ".statutes.1.qps", "attachment.bin", "week1.qpk")
    move_file("p1/statutes.1.qps", "p1/{name}")

    message = "p1/{name}: it's the supplement statutes.1.qps"
    expect run_command("read p1 statutes/act.txt") == failure(message)
    expect run_command("list p1") == failure(message)
    for command in ["unpack p1", "update p1 library bundles", "deliver p1 bundles acts"] {
      expect_refusal(command, message)
    }
  })
}

test "a renamed supplement is refused, even if it's the last" with scenarios {
  with_handmade_supplements(() => {
    name = each("acts.3.qps", "acts.02.qps", "acts.2 (1).qps", "tax.1.qps", "x.1.qps", "acts.2.qpk")
    write_file("bought/{name}", contents_of("bought/acts.2.qps"))
    remove_file("bought/acts.2.qps")
    result = run_command(each_reading_command())
    expect result.exit_code == 1 and result.stdout == "" and result.stderr.contains(name)
  })
}

test "a renamed QPK1 pack is noticed too" with scenarios {
  with_qpk1_purchase(() => {
    move_file("bought/tax.qpk", "bought/tax.old")
    expect run_command(each("list bought", "read bought tax/empty.txt"))
      == failure("bought/tax.old: it's the pack of tax")
  })
}

// Half of these look like the name of some pack or supplement.
fn invent_new_name(proper: Str, edit rng: random.Rng) -> Text {
  collection = ["statutes", "tax", "crime", "land"][rng.below(4)]
  match rng.below(8) {
    0 => invent_name(edit rng)
    1 => invent_name(edit rng) + proper
    2 => proper + invent_name(edit rng)
    3 => proper.upper_ascii()
    4 => invent_name(edit rng) + [".qpk", ".qps", ".1.qps"][rng.below(3)]
    5 => "{collection}.qpk"
    else => "{collection}.{rng.below(5)}.qps"
  }
}

test "whichever file gets whatever name, it's named in an error, and no text is old" (seed: u32)
    with scenarios {
  set_time_limit(120s)
  with_lights_updated_twice(() => {
    var rng = random.new(seed)
    proper = files_in("p2").keys().sorted()[rng.below(6)]
    name = invent_new_name(proper, edit rng)
    if name == proper { return }
    move_file("p2/{proper}", "p2/{name}")

    (collection, ending) = proper.cut('.')
    truth = if ending == "qpk" { "the pack of {collection}" } else { "the supplement {proper}" }
    refusal = failure("{system.unquoted_line("p2/{name}: it's {truth}")}")
    expect run_command("list p2") == refusal
    for command in ["unpack p2", "update p2 week2 wider", "deliver p2 wider acts"] {
      expect run_command("{command} out") == refusal and files_in("out").is_empty()
    }

    // Another collection's document is refused only if it needs a file that's gone.
    for document, text in files_in("week2") {
      result = run_command("read p2 {document}")
      owner = document.cut('/').0
      if owner == collection {
        expect result == refusal
      } else if collection == "statutes"
          or name.starts_with("statutes.")
          or name.starts_with(owner) {
        expect result.stdout.bytes == if result.exit_code == 0 { text } else { [] }
      } else {
        expect result.exit_code == 0 and result.stdout.bytes == text
      }
    }
  })
}

test "a spare copy, and a note that begins like a supplement, are left alone" with scenarios {
  with_amended_fee(() => {
    copy_file("p1/statutes.1.qps", "p1/statutes.1.qps (1)")
    write_file(
      "p1/note.txt",
      "QPS1 files are supplements. Copy each one into this folder as it arrives, under the name "
        + "that it came with.\nKeep the old ones too, since each follows the one before it.\n",
    )

    expect run_command("read p1 statutes/act.txt") == CommandResult { stdout: new_fee }
    names = ["statutes.qpk", "statutes.1.qps"]
    expect_delivery("p1", "bundles acts", "acts: 2 files, 153 bytes", names)
  })
}

test "a spare copy of a supplement only stops the commands that open every file" with scenarios {
  with_handmade_supplements(() => {
    write_file("bought/acts.2 (1).qps", contents_of("bought/acts.2.qps"))
    expect run_command("read bought acts/geese.txt") == CommandResult { stdout: "Three" }
    expect run_command("list bought")
      == failure("acts.2 (1).qps: a supplement's name is NAME.N.qps")
  })
}

test "only a whole file that's directly in the folder counts as renamed" with scenarios {
  with_amended_fee(() => {
    file = files_in("p1")["statutes.1.qps"]
    write_file("p0/later/statutes.1.qps", file)
    write_file("p0/cut short", file[..file.size - 1])
    write_file("p0/other index", file.replace("act.txt", "art.txt"))
    write_file("p0/other format", file.replace("QPS1", "QPS2"))
    write_file("p0/magic", "QPS1")
    expect run_command("list p0") == CommandResult { stdout: "statutes/act.txt\n" }
    expect run_command("read p0 statutes/act.txt") == CommandResult { stdout: old_fee }
  })
}

test "read refuses even a damaged later supplement, if it's named like an issued file"
    with scenarios {
  with_amended_fee(() => {
    name = each("week1.qps", "statutes.1.qpk")
    write_file("p0/{name}", files_in("p1")["statutes.1.qps"][..50])
    expect run_command("read p0 statutes/act.txt")
      == failure("p0/{name}: it's the supplement statutes.1.qps")
  })
}

test "a file whose title is damaged isn't said to be renamed" with scenarios {
  with_amended_fee(() => {
    write_file("p1/statutes.1.qps", files_in("p1")["statutes.1.qps"].replace("s/1", "s/2"))
    expect run_command(each("list p1", "read p1 statutes/act.txt"))
      == failure("p1/statutes.1.qps: its index doesn't match its checksum")
  })
}
