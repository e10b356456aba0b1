// Packs a whole library, and works out what its sales boundaries cost.
import parallel
import unicode
import ./audit
import ./format
import ./library { Library, Volume }
import ./meaning { Files }
import ./packer
import ./parcels { Parcel }
import ./planner
import ./repeats { MinLength, Repeats }
import ./rules
import ./sales { Bundle }
import ./titles { TitledFile }

// The files of a library's first few volumes, which can't be changed, and their references.
pub data Issued { files: Files = [], references: List<planner.Reference> = [] }

pub data PackedVolume {
  title: Text,
  file: List<u8>,
  original_size: Int,
  unbounded_size: Int,  // of its file, if all the collections were only ever sold together
  depth: Int,
  sources: List<Text>,  // the other collections that it quotes
}

spec fn PackedVolume.is_of(self, volume: Volume) -> Bool {
  @title == volume.title and @original_size == volume.end - volume.start
}

spec fn files_of(edition: [PackedVolume]) -> Files { edition.map(packed => packed.file) }

// The files keep the spec's rules, and no byte of one is deeper than the depth that's given for it.
pub spec fn is_edition_of(
  edition: [PackedVolume],
  library: Library,
  parcels: [Parcel],
  max_depth: u8,
) -> Bool {
  opaque

  rules.are_kept(library, parcels, max_depth, files_of(edition))
    and edition.size == library.volumes.size
    and every i, volume in library.volumes {
      edition[i].is_of(volume)
        and edition[i].depth <= max_depth
        and rules.has_volume(files_of(edition), volume, library.text, edition[i].depth)
    }
}

pub spec fn begins_with(edition: [PackedVolume], files: [List<u8>]) -> Bool {
  files.size <= edition.size and every i, file in files { edition[i].file == file }
}

// Any `issued` files come first, as they are.
pub fn publish(
  library: Library,
  parcels: [Parcel],
  max_depth: u8,
  min_length: MinLength,
  take issued: Issued = Issued {},
) -> List<PackedVolume> {
  claim audit.check returned _
  claim is_edition_of(result, library, parcels, max_depth)
  claim begins_with(result, old issued.files)

  (references, unbounded_sizes) = plan_both_ways(library, parcels, max_depth, min_length, issued)
  made = packer.pack(library, references, max_depth, issued.files)
  var files = take issued.files
  files.append(made)
  findings = audit.check(library, parcels, max_depth, files) catch flaw {
    panic("the packs failed their own check: {flaw}")
  }

  var edition = List<PackedVolume>()
  spec audited = files
  for i, file in take files {
    invariant edition.size == i and every k, packed in edition {
      packed.file == audited[k]
        and packed.depth == findings[k].depth
        and packed.is_of(library.volumes[k])
    }

    volume = library.volumes[i]
    edition.push(PackedVolume {
      title: volume.title,
      file,
      original_size: volume.end - volume.start,
      unbounded_size: unbounded_sizes[i],
      depth: findings[i].depth,
      sources: sources_of(findings[i].index),
    })
  }

  prove files_of(edition) == audited
  edition
}

pub fn titled_files(edition: [PackedVolume]) -> List<TitledFile> {
  claim are_files_of(result, edition)

  edition.map(packed => TitledFile { title: packed.title, contents: packed.file })
}

// They're all of the edition's files, byte for byte, and no others.
pub spec fn are_files_of(files: [TitledFile], edition: [PackedVolume]) -> Bool {
  files.size == edition.size and every i, packed in edition {
    files[i].title == packed.title and files[i].contents == packed.file
  }
}

fn sources_of(index: format.Index) -> List<Text> {
  var sources = Set.of(index.needs.map(need => "{titles.collection(need.title)}"))
  _ = sources.swap_remove(titles.collection(index.title))
  sources.keys().sorted()
}

// Returns the plan for these parcels, and the packs' sizes if everything were only sold together.
// Issued files are the same either way.
fn plan_both_ways(
  library: Library,
  parcels: [Parcel],
  max_depth: u8,
  min_length: MinLength,
  issued: Issued,
) -> (List<planner.Reference>, List<Size>) {
  found = repeats.find(library.text, min_length)
  everything = Parcel { titles: Set.of(library.volumes.map(each => each.title)) }

  settled = planner.Settled { volumes: issued.files.size, references: issued.references }
  parallel.both_complete(
    () => planner.plan(library, found, parcels, max_depth, settled),
    () => {
      references = planner.plan(library, found, [everything], max_depth, settled)
      issued.files.map(file => Size(file.size))
        + packer.sizes(library, references, max_depth, issued.files)
    },
  )
}

// A cost can be negative. The planner is greedy, so a wider choice isn't always a better one, and a
// short quotation may not pay for naming its source.
pub fn report(edition: [PackedVolume], bundles: [Bundle]) -> Text {
  var rows: List<List<Text>> = [
    ["collection", "original", "packed", "no boundaries", "cost", "depth", "quotes"],
  ]

  for i, packed in edition {
    collection = titles.collection(packed.title)
    is_sold = bundles.any(bundle => bundle.collections.has(collection))
    note = if is_sold { packed.sources.join(", ") } else { "(in no bundle)" }
    rows.push(row(collection, edition[i..i + 1], note))
  }

  rows.push(row("total", edition, ""))
  columns = unicode.format_table(rows, [:left, :right, :right, :right, :right, :right])
  "{columns}\nThe sales boundaries cost {boundary_cost(edition).with_noun("byte")}.\n"
}

fn row(heading: Str, packs: [PackedVolume], note: Str) -> List<Text> {
  [
    heading,
    packs.sum(packed => packed.original_size).with_commas(),
    packs.sum(packed => packed.file.size).with_commas(),
    packs.sum(packed => packed.unbounded_size).with_commas(),
    boundary_cost(packs).with_commas(),
    "{packs.map(packed => packed.depth).max() else 0}",
    note,
  ]
}

fn boundary_cost(packs: [PackedVolume]) -> Int {
  packs.sum(packed => packed.file.size - packed.unbounded_size)
}
