// Helpers for the simulated machine's files, and for what a command answers.
import shlex
import server/scenarios { CommandResult, read_file_bytes, run_command, write_file }

pub fn contents_of(path: Str) -> List<u8> {
  read_file_bytes(path) else panic("there's no such file")
}

// Returns all that's in a folder or below it, by name.
pub fn files_in(folder: Str) -> Map<Text, List<u8>> {
  var found = Map<Text, List<u8>>()
  scenarios.main_host().edit_disk(disk => {
    for path, contents in disk.files {
      if path.strip_prefix("{folder}/") is some(name) { found[name] = contents }
    }
  })

  found
}

pub fn copy_file(from: Str, to: Str) { write_file(to, contents_of(from)) }

pub fn remove_file(path: Str) {
  scenarios.main_host().edit_disk(disk => _ = disk.files.swap_remove(path))
}

pub fn move_file(from: Str, to: Str) {
  copy_file(from, to)
  remove_file(from)
}

pub fn failure(message: Str) -> CommandResult {
  CommandResult { exit_code: 1, stderr: "quotepack: {message}\n" }
}

// Runs a command with "out" as its OUT, which has to fail and save nothing.
pub fn expect_refusal(command: Str, message: Str) {
  expect run_command("{command} out") == failure(message)
  expect run_command("list out") == failure("\"out\": no such file or folder")
}

// Delivers from the folder `packs` into "new", which has to get copies of just these files.
pub fn expect_delivery(packs: Str, list_and_name: Str, line: Str, names: [Str]) {
  issued = files_in(packs)
  expect run_command("deliver {packs} {list_and_name} new") == CommandResult { stdout: "{line}\n" }
  expect files_in("new") == Map.of(names, name => ("{name}", issued[name]))
  expect files_in(packs) == issued
  expect line.ends_with(" {names.sum(name => issued[name].size).with_commas()} bytes")
}

// Reads each document that `list` names.
pub fn read_listed(packs: Str) -> List<CommandResult> {
  names = run_command("list {packs}").stdout.lines().map(line => "{line}")
  names.map(name => run_command(shlex.join(["read", packs, name])))
}
