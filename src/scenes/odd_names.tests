// Documents whose names are hard to save or to print.
import random
import shlex
import system
import server/scenarios { CommandResult, read_file, run_command, write_file }
import ../main { with_machine }
import ../new_folder
import ./machine { read_listed }
import ./setups { pack_file, with_library }

// Each of these means something to a disk, a terminal, a shell or a way of escaping names.
const name_parts: List<Text> = [
  "a",
  "A",
  "7",
  "é",
  " ",
  "-",
  "...",
  ":",
  "*",
  "'",
  "\"",
  "\\",
  "%",
  "%0A",
  "%2F",
  "\t",
  "\n",
  "\r",
  "\u{1b}",
  "\u{200f}",
  "\u{fffd}",
  system.decode_file_name([0xf6]),
  system.decode_file_name([0xfc]),
  ".git",
  ".qpk",
  ".partial-",
  ".partial-tree-",
  ".PARTIAL-TREE-OF-",
]

pub fn invent_name(edit rng: random.Rng) -> Text {
  List.filled_by(1 + rng.below(2), _ => name_parts[rng.below(name_parts.size)]).join("")
}

// Makes a library of oddly named documents, and passes on their texts, which all differ, by name.
fn with_odd_names(seed: u32, scene: fn(Map<Text, Text>)) {
  var rng = random.new(seed), documents = Map<Text, Text>()
  collections: List<Text> = ["acts", "tax{invent_name(edit rng)}"]
  for number in 0..1 + rng.below(6) {
    folder = if rng.below(3) == 0 { "{invent_name(edit rng)}1/" } else { "" }
    documents["{collections[rng.below(2)]}/{folder}{invent_name(edit rng)}"] = "text {number}"
  }

  with_machine([], () => {
    write_file("bundles", "")
    for name, text in documents { write_file("library/{name}", text) }
    scene(documents)
  })
}

// Finds out by trying whether `unpack` could write these documents.
fn can_be_saved(documents: Map<Text, Text>) -> Bool {
  var disk = system.FakeDisk.new()
  with Fs, Disk, FileInfo, FileControl = edit disk {
    new_folder.save("out", (edit tree) => {
      for name, text in documents { new_folder.add_file(edit tree, name, text) }
    }) catch _ {
      return false
    }
  }

  true
}

test "pack takes just the names that can be saved, and unpack gives them back" (seed: u32)
    with scenarios {
  set_time_limit(120s)
  with_odd_names(seed, documents => {
    exit_code = run_command("pack library bundles packs").exit_code
    expect exit_code == if can_be_saved(documents) { 0 } else { 1 }
    if exit_code != 0 { return }

    expect run_command("unpack packs out") == CommandResult {}
    for name, text in documents { expect read_file("out/{name}") == text }
  })
}

test "paths are found to be unsavable just when saving them fails" (seed: u32) with scenarios {
  var rng = random.new(seed)
  forged: List<Text> = [
    "",
    ".",
    "..",
    "\0",
    "\u{10fe41}",
    system.decode_file_name([0xc3]) + system.decode_file_name([0xa9]),
  ]
  paths = List.filled_by(1 + rng.below(3), _ => {
    names = List.filled_by(1 + rng.below(3), _ => match rng.below(12) {
      0 => copy forged[rng.below(forged.size)]
      1..=3 => invent_name(edit rng)
      else => "{rng.below(2)}"
    })

    "tax/{names.join("/")}"
  })

  is_savable =
    Set.of(paths).size == paths.size and can_be_saved(Map.of(paths, path => (copy path, "")))
  expect (new_folder.find_unsavable(paths) is none) == is_savable
}

test "a name that isn't safe to print is still listed so that read finds it" with scenarios {
  with_library(() => {
    // The first two are Möller and Müller in Latin-1, and the last is a careless conversion of one.
    write_file(system.decode_file_name(concat(["library/old/M", [0xf6], "ller"])), "first")
    write_file(system.decode_file_name(concat(["library/old/M", [0xfc], "ller"])), "second")
    write_file("library/old/M\u{fffd}ller", "third")
    expect run_command("pack library bundles packs").exit_code == 0
    write_file("bought/old.qpk", pack_file("old"))
    expect read_listed("bought").map(result => result.stdout).sorted()
      == ["first", "second", "third"]
  })
}

test "list gives each document one safe line, and read takes that or its real name" (seed: u32)
    with scenarios {
  set_time_limit(120s)
  with_odd_names(seed, documents => {
    if not can_be_saved(documents) { return }

    expect run_command("pack library bundles packs").exit_code == 0
    expect read_listed("packs").sorted_by(result => result.stdout[..])
      == documents.values().sorted().map(text => CommandResult { stdout: text })

    lines = run_command("list packs").stdout.split('\n').map(line => "{line}")
    expect lines.all(is_safe_to_print)
    for name, text in documents {
      expect lines.has(name) == is_safe_to_print(name)
      expect run_command(shlex.join(["read", "packs", name])) == CommandResult { stdout: text }
    }
  })
}

fn is_safe_to_print(text: Str) -> Bool { not text.chars.any(c => c.is_unsafe_to_print()) }

test "after an update, oddly named documents list and read as a fresh pack's do" (seed: u32)
    with scenarios {
  set_time_limit(120s)
  with_odd_names(seed, documents => {
    if not can_be_saved(documents) { return }

    // Of each three documents, one is kept, one is changed, and one is renamed.
    for number, entry in documents.entry_list() {
      name = if number % 3 == 2 { "{entry.key}~" } else { entry.key }
      write_file("earlier/{name}", if number % 3 == 1 { "draft" } else { entry.value })
    }

    expect run_command("pack earlier bundles issued").exit_code == 0
    expect run_command("update issued library bundles updated").exit_code == 0
    expect run_command("pack library bundles fresh").exit_code == 0
    expect run_command("list updated") == run_command("list fresh")
    expect read_listed("updated") == read_listed("fresh")
  })
}
