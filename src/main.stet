// The command line of quotepack.
import cli
import error
import file_trees { TreeWriter }
import io
import system
import ./delivery
import ./edition
import ./history
import ./holdings
import ./library { Library }
import ./library_folder
import ./listing
import ./new_folder
import ./pack_folder
import ./parcels
import ./repeats { MinLength }
import ./sales { Bundle }
import ./titles { TitledFile }
import ./updating

// Nothing is ever written but the contents of a new folder.
claim never uses files except [
  files.read,
  new_folder.save,
  new_folder.add_file,
  TreeWriter.add_folder,
]

// Compresses legal collections by storing quoted passages as references, without sending any buyer
// to a collection that they didn't buy.
data Arguments { command: Command }

type Command =
  // pack each collection into the new folder OUT
  | pack(library: cli.File, bundles: cli.File, out: cli.File, Limits)
  // copy the files in PACKS to the new folder OUT, and add one for each collection that's changed
  | update(packs: cli.File, library: cli.File, bundles: cli.File, out: cli.File, UpdateOptions)
  // copy the files in PACKS that a new subscriber to the bundle NAME needs to the new folder OUT
  | deliver(packs: cli.File, bundles: cli.File, name: Text, out: cli.File)
  // decode every document in the folder PACKS into the new folder OUT
  | unpack(packs: cli.File, out: cli.File)
  // name the documents in the folder PACKS
  | list(packs: cli.File)
  // print one document, named as `list` names it
  | read(packs: cli.File, document: Text)

data Limits {
  depth: u8 = 4,               // follow at most N references to read any byte
  min_length: MinLength = 32,  // quote only passages of at least N bytes
}

data UpdateOptions {
  min_length: MinLength = 32,  // quote only passages of at least N bytes
  cost: Bool,                  // also report what the sales boundaries cost in the new files
}

Arguments is cli.Cli { command as "COMMAND" }
Limits is cli.Cli { depth as "--depth N", min_length as "--min-length N" }
UpdateOptions is cli.Cli { min_length as "--min-length N" }

fn pack(library_path: Path, bundles_path: Path, out: Path, limits: Limits) {
  // No pack is saved unless the audit has passed.
  claim before save_files(_, _) { edition.publish returned _ }

  // What's saved is an edition of the user's library, for the user's bundles and depth.
  claim before save_files(path, files) {
    path == out and any edition.publish(_, _, _, _, _) returned packs {
      edition.are_files_of(files, packs) and any load_inputs(folder, list, _) returned inputs {
        sent = parcels.before_updates(inputs.bundles)
        folder == library_path
          and list == bundles_path
          and edition.is_edition_of(packs, inputs.library, sent, limits.depth)
      }
    }
  }

  claim if succeeds { save_files returned _ }
  claim never uses files except [files.read, save_files]

  // The report is of those same packs.
  claim before edition.report(packs, _) {
    any save_files(_, files) returned _ { edition.are_files_of(files, packs) }
  }

  new_folder.refuse_if_taken(out)
  inputs = load_inputs(library_path, bundles_path, collections => {
    if collections.is_empty() {
      fail error.other("{library_path} has no folder for any collection")
    }
  })

  sent = parcels.before_updates(inputs.bundles)
  packs = edition.publish(inputs.library, sent, limits.depth, limits.min_length)
  save_files(out, edition.titled_files(packs))
  io.write_stdout(edition.report(packs, inputs.bundles))
}

fn update(
  packs_path: Path,
  library_path: Path,
  bundles_path: Path,
  out: Path,
  options: UpdateOptions,
) {
  // What's saved is an update of the user's files to the user's library, for the user's bundles.
  claim before save_files(path, files) {
    path == out and any updating.publish(_, _, _, _) returned made {
      edition.are_files_of(files, made.packs) and any history.load(issued) returned past {
        issued == packs_path and any load_inputs(folder, list, _) returned today {
          folder == library_path
            and list == bundles_path
            and made.is_of(past, today.library, today.bundles)
        }
      }
    }
  }

  claim if succeeds { save_files returned _ }
  claim never uses files except [files.read, save_files]

  // Nothing is printed unless it's been saved.
  claim before io.write_stdout(_) { save_files returned _ }

  new_folder.refuse_if_taken(out)
  past = history.load(packs_path)
  today =
    load_inputs(library_path, bundles_path, collections => past.refuse_if_dropped(collections))
  made = updating.publish(past, today.library, today.bundles, options.min_length)
  save_files(out, edition.titled_files(made.packs))

  var lines = updating.notice(made.changes, today.bundles)
  if options.cost and not made.changes.is_empty() {
    lines += "\n" + edition.report(made.new_packs(), today.bundles)
  }

  io.write_stdout(lines)
}

data Inputs { library: Library, bundles: List<Bundle> }

// Loads the list of bundles, and the library in the order that it's packed. Before either is read,
// `check` may refuse the library by the names of its collections.
fn load_inputs<E>(library_path: Path, bundles_path: Path, check: fn(Set<Text>) fails E) -> Inputs {
  claim if succeeds {
    (any library_folder.load(_, _) returned library { identical(library, result.library) })
      and any sales.parse(_, _) returned bundles { identical(bundles, result.bundles) }
  }

  claim before sales.parse(text, _) {
    any io.read_text(path, _) returned contents { path == bundles_path and contents == text }
  }

  claim before library_folder.load(folder, _) {
    any io.Folder.open_to_read(path) returned opened {
      path == library_path and opened.name == folder.name
    }
  }

  folder = io.Folder.open_to_read(library_path)
  (collections, others) = library_folder.list(folder)
  check(Set.of(collections))
  for name in others {
    io.print_error("quotepack: {folder.name_of(name)} is left out, as it isn't a folder")
  }

  bundles = sales.parse(io.read_text(bundles_path), :in_library(Set.of(collections)))
  library = library_folder.load(folder, sales.packing_order(bundles, collections))
  Inputs { library, bundles }
}

fn deliver(packs_path: Path, bundles_path: Path, name: Str, out: Path) {
  // What's saved is the user's files, for the bundle that they named, once those have been checked.
  claim before save_files(path, _) { path == out and holdings.check returned _ }
  claim before save_files(_, files) {
    any pack_folder.load_all(folder) returned issued {
      folder == packs_path and any read_bundle(list_path, wanted, _) returned bundle {
        list_path == bundles_path
          and wanted == name
          and delivery.are_for(files, bundle, issued.contents)
      }
    }
  }

  claim if succeeds { save_files returned _ }
  claim never uses files except [files.read, save_files]

  // Nothing is printed unless it's been saved.
  claim before io.write_stdout(_) { save_files returned _ }

  new_folder.refuse_if_taken(out)
  issued = pack_folder.load_all(packs_path)
  collections = Set.of(holdings.collections(issued).map(collection => "{collection.name}"))
  bundle = read_bundle(bundles_path, name, :issued(collections))
  files = delivery.gather(issued, bundle)
  holdings.check(issued)
  save_files(out, files)
  io.write_stdout(delivery.receipt(bundle, files))
}

// Finds one bundle in the list, all of whose lines have to be sound.
fn read_bundle(list_path: Path, name: Str, known: sales.Known) -> Bundle {
  claim if succeeds {
    result.name == name and any io.read_text(path, _) returned text {
      path == list_path and sales.offers(text, result)
    }
  }

  bundles = sales.parse(io.read_text(list_path), known)
  bundles.first_where(bundle => bundle.name == name) else fail sales.UnknownBundle { name }
}

// Saves a new folder that has just these files.
fn save_files(out: Path, files: [TitledFile]) {
  claim before new_folder.save(path, _) { path == out }
  claim before new_folder.add_file(_, name, contents) {
    any file in files {
      name == titles.file_name(file.title) and contents == file.contents
    }
  }

  claim if succeeds {
    new_folder.save returned _ and every file in files {
      any new_folder.add_file(_, name, contents) returned _ {
        name == titles.file_name(file.title) and contents == file.contents
      }
    }
  }

  new_folder.save(out, (edit tree) => {
    for file in files {
      new_folder.add_file(edit tree, titles.file_name(file.title), file.contents)
    }
  })
}

fn unpack(packs_path: Path, out: Path) {
  new_folder.refuse_if_taken(out)
  var folder = pack_folder.open_all(packs_path)
  folder.preload()
  new_folder.save(out, (edit tree) => {
    for collection in holdings.collections(folder) {
      tree.add_folder(collection.name)
      holdings.each_current(folder, collection, (name, text) => {
        new_folder.add_file(edit tree, "{collection.name}/{name}", text)
      })
    }
  })
}

fn list(packs_path: Path) {
  folder = pack_folder.open_all(packs_path)
  var lines = ""
  for collection in holdings.collections(folder) {
    for listed in holdings.documents(folder, collection) {
      lines += listing.line_for("{collection.name}/{listed.entry.name}") + "\n"
    }
  }

  io.write_stdout(lines)
}

fn run(command: Command) {
  match command {
    :pack(library, bundles, out, limits) => pack(library.path(), bundles.path(), out.path(), limits)
    :update(packs, library, bundles, out, options) =>
      update(packs.path(), library.path(), bundles.path(), out.path(), options)
    :deliver(packs, bundles, name, out) => deliver(packs.path(), bundles.path(), name, out.path())
    :unpack(packs, out) => unpack(packs.path(), out.path())
    :list(packs) => list(packs.path())
    :read(packs, document) =>
      io.write_stdout(holdings.read_document(packs.path(), listing.name_in(document)))
  }
}

fn main() -> u8 {
  arguments = cli.read<Arguments>("quotepack") catch e { return cli.report(e) }
  run(arguments.command) catch e {
    if e is io.Error(failure) and failure.reason is :closed { return 141 }  // as after `| head`

    // An Error's usual text leaves out the file that it's about.
    message = if e is error.Error(cause) { "{cause.detail()}" } else { "{e}" }
    return io.report(1, "quotepack: {system.unquoted_line(message)}")
  }

  0
}
