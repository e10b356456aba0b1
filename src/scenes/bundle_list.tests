// Comments in the list of bundles, and lines that only look like them.
import server/scenarios { CommandResult, run_command, write_file }
import ../main { with_machine }
import ./machine { expect_refusal, failure }
import ./setups { lights, write_act_and_case }

fn with_list(text: Str, scene: fn()) {
  with_machine([], () => {
    write_act_and_case(lights)
    write_file("bundles", text)
    scene()
  })
}

fn ambiguous_line(number: Int) -> CommandResult {
  failure(
    "line {number} of the bundles: a bundle's name can't begin with #, "
      + "so put a space after the # for a comment, or else rename the bundle"
  )
}

test "a bundle can be commented out" with scenarios {
  comments = "# old: tax\n## Part 2: practices\n#note\n#\n  #\tolder: tax\n#-----\n"
  with_list(comments + "complete: statutes, tax\n", () => {
    expect run_command("pack library bundles packs") == CommandResult {
      stdout: """
        collection  original  packed  no boundaries  cost  depth  quotes
        statutes          67     114            114     0      0
        tax               73      69             69     0      1  statutes
        total            140     183            183     0      1

        The sales boundaries cost 0 bytes.

        """,
    }
  })
}

test "a # later in a line is part of the bundle's name" with scenarios {
  with_list("acts: statutes\nseller #1: tax\ncomplete: statutes, tax\n", () => {
    expect run_command("pack library bundles packs") == CommandResult {
      stdout: """
        collection  original  packed  no boundaries  cost  depth  quotes
        statutes          67     114            114     0      0
        tax               73     116             69    47      0
        total            140     230            183    47      0

        The sales boundaries cost 47 bytes.

        """,
    }
  })
}

test "a line that could be a bundle or a comment is refused" with scenarios {
  (text, line_number) = each(
    ("#1 seller: tax\ncomplete: statutes, tax\n", 1),
    ("complete: statutes, tax\r\n\r\n  ##old: farming\r\nbroken\r\n", 3),
    ("\u{feff}#: tax\ncomplete: statutes, tax\n", 1),
  )

  with_list(text, () => {
    expect run_command("pack library bundles packs") == ambiguous_line(line_number)
    expect run_command("list packs") == failure("\"packs\": no such file or folder")
  })
}

test "a comment can't hide a bundle behind an odd line break" with scenarios {
  (text, line_number) = each(
    ("# note\rsolo: tax\nall: statutes, tax\n", 1),
    ("all: statutes, tax\r\n# note\u{2028}solo: tax\r\n", 2),
  )

  with_list("all: statutes, tax\n", () => {
    expect run_command("pack library bundles packs").exit_code == 0
    write_file("pasted", text)
    expect_refusal(
      each("pack library pasted", "update packs library pasted", "deliver packs pasted all"),
      "line {line_number} of the bundles: this comment goes on after an unusual line break, "
        + "such as a lone CR, so use an ordinary one",
    )
  })
}
