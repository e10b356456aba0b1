// All output goes into a new folder, which appears whole or not at all. So packs from two runs
// can't get mixed up, and nothing is ever overwritten.
import error
import file_trees { TreeWriter }
import io
import system

// `save` would refuse too, but only after the slow work.
pub fn refuse_if_taken(path: Path) {
  if io.stat_no_follow(path) is not none { fail io.error(path, :exists) }
}

pub fn save<E>(path: Path, fill: fn(edit TreeWriter) fails E | error.Error) {
  // Whatever could be packed has to unpack, so the limits meant for archives are lifted.
  options = system.TreeOptions {
    max_total_bytes: Size.largest(),
    max_entries: Size.largest(),
    max_name_bytes: Size.largest(),
    max_depth: Size.largest(),
    allow_control_chars: true,
    mode: 0o666,
  }

  file_trees.save_tree_with(path, options, fill)
}

// Such a path is refused in a new folder, since a later save could clear it away as a leftover.
pub fn looks_unfinished(path: Str) -> Bool {
  path.split('/').any(name => file_trees.is_unfinished(name))
}

// Returns a path that would stop these files from being saved in one new folder, on any disk.
pub fn find_unsavable(paths: [Text]) -> Text? {
  var files = Set<Text>()
  for path in paths {
    is_valid = system.fits_inside(path) and system.encode_file_name(path) is not none
    if not is_valid or looks_unfinished(path) or not files.add(path) { return path }
  }

  for path in paths {
    for at, byte in path.bytes {
      if byte == '/' and files.has(path[..at]) { return path }
    }
  }

  none
}

pub fn add_file(edit tree: TreeWriter, name: Str, contents: [u8]) {
  tree.add_file(name, fill: add => add(contents))
}
