// Reading a collection through its supplements.
import server/scenarios { CommandResult, read_file, run_command, write_file }
import ./machine { contents_of, copy_file, failure, remove_file }
import ./setups {
  each_reading_command, pack_file, supplement_of, tax_case, two_lights, with_handmade_supplements,
  with_lights_updated_twice,
}

test "supplements replace and withdraw documents, and quotations keep their words" with scenarios {
  with_handmade_supplements(() => {
    expect contents_of("bought/acts.1.qps").starts_with("QPS1")
    expect run_command("list bought")
      == CommandResult { stdout: "acts/geese.txt\ntax/2026/swan.txt\ntax/empty.txt\n" }
    expect run_command("read bought acts/geese.txt") == CommandResult { stdout: "Three" }
    expect run_command("read bought tax/2026/swan.txt") == CommandResult { stdout: tax_case }
    for name in ["ducks.txt", "/ducks.txt"] {
      expect run_command("read bought acts/{name}") == failure("acts has no document named {name}")
    }

    expect run_command("unpack bought out") == CommandResult {}
    expect read_file("out/acts/geese.txt") == "Three" and read_file("out/acts/ducks.txt") is none
    expect read_file("out/tax/2026/swan.txt") == tax_case
  })
}

test "without its last supplement, a collection reads as it did before" with scenarios {
  with_handmade_supplements(() => {
    remove_file("bought/acts.2.qps")
    expect run_command("list bought").stdout.starts_with("acts/ducks.txt\nacts/geese.txt\n")
    expect run_command("read bought acts/geese.txt") == CommandResult { stdout: "Two" }
  })
}

test "a new pack needs the supplement that it quotes" with scenarios {
  with_lights_updated_twice(() => {
    for name in ["crime.qpk", "statutes.qpk"] { copy_file("p2/{name}", "bought/{name}") }
    expect run_command(each("read bought crime/r-v-hull.txt", "list bought", "unpack bought out"))
      == failure("crime needs statutes.1.qps, which isn't here")

    copy_file("p2/statutes.1.qps", "bought/statutes.1.qps")
    expect run_command("read bought crime/r-v-hull.txt")
      == CommandResult { stdout: "Guilty, since: {two_lights}" }
  })
}

test "read ignores supplements that the document's collection doesn't lead to" with scenarios {
  with_handmade_supplements(() => {
    write_file("bought/acts.1.qps", "junk")
    expect run_command("read bought tax/2026/swan.txt") == CommandResult { stdout: tax_case }
  })
}

test "a gap in a collection's files is named" with scenarios {
  with_handmade_supplements(() => {
    name = each("acts.qpk", "acts.1.qps")
    remove_file("bought/{name}")
    expect run_command(each_reading_command())
      == failure("{name} is missing, and acts.2.qps comes after it")
  })
}

test "a supplement that was made for other files is refused" with scenarios {
  with_handmade_supplements(() => {
    other = supplement_of("acts/1", pack_file("acts"), [("geese.txt", "Four")])
    write_file("bought/acts.1.qps", other)
    expect run_command(each_reading_command())
      == failure("acts.2.qps was packed with another edition of acts.1.qps")

    write_file("bought/acts.2.qps", supplement_of("acts/2", pack_file("acts"), [("a", "b")]))
    expect run_command("list bought") == failure("acts.2.qps: its index isn't valid")

    write_file("bought/acts.2.qps", other)
    expect run_command("list bought")
      == failure("bought/acts.2.qps: it's the supplement acts.1.qps")
  })
}

test "a change to any byte of a supplement is noticed, and never gives older text" with scenarios {
  set_time_limit(120s)
  with_handmade_supplements(() => {
    name = each("acts.1.qps", "acts.2.qps")
    sound = contents_of("bought/{name}")
    for position in 0..sound.size {
      var damaged = copy sound
      damaged[position] ^= 1
      write_file("bought/{name}", damaged)
      expect run_command("unpack bought out").exit_code == 1

      // The last six bytes of the first supplement are text that's no longer used.
      is_unused = name == "acts.1.qps" and position >= sound.size - 6
      result = run_command("read bought acts/geese.txt")
      expect (result.exit_code, result.stdout) == if is_unused { (0, "Three") } else { (1, "") }
    }
  })
}
