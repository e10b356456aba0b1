// Why a buyer can read from their own packs whatever could be read from them all.
part of rules

// Each file that has one of these titles lists only needs that have one too.
pub spec fn has_all_needs(titles: Set<Text>, files: [List<u8>]) -> Bool {
  every file in files {
    if is_among(layout.title(file), titles) {
      every i in 0..layout.need_count(file) { is_among(layout.need_title(file, i), titles) }
    }
  }
}

pub proof fn parcel_is_enough(
  titles: Set<Text>,
  files: [List<u8>],
  volume: Volume,
  text: [u8],
  depth: Int,
  limit: Int,
) {
  require has_all_needs(titles, files), titles.has(volume.title)
  require has_volume(files, volume, text, depth), depth <= limit
  claim has_volume(files_for(titles, files), volume, text, limit)

  sent = files_for(titles, files)
  prove every file in sent {
    every i in 0..layout.need_count(file) { agree_on(layout.need_title(file, i), sent, files) }
  } by {
    is_sent(titles, files, layout.need_title(file, i))
  }

  part_is_enough(sent, files, volume, text, depth, limit)
}

pub proof fn pack_is_enough(
  file: List<u8>,
  files: [List<u8>],
  volume: Volume,
  text: [u8],
  depth: Int,
  limit: Int,
) {
  require file_of(files, volume.title) == file, layout.need_count(file) == 0
  require has_volume(files, volume, text, depth), depth <= limit
  claim has_volume([file], volume, text, limit)

  part_is_enough([file], files, volume, text, depth, limit)
}

proof fn is_sent(titles: Set<Text>, files: [List<u8>], title: [u8]) {
  require is_among(title, titles)
  claim agree_on(title, files_for(titles, files), files)
}

// Both have the same pack under this title, or neither has one.
spec fn agree_on(title: [u8], sent: [List<u8>], files: [List<u8>]) -> Bool {
  file_of(sent, title) == file_of(files, title)
}

spec fn agree_on_needs(sent: [List<u8>], files: [List<u8>]) -> Bool {
  every file in sent {
    every i in 0..layout.need_count(file) { agree_on(layout.need_title(file, i), sent, files) }
  }
}

proof fn part_is_enough(
  sent: [List<u8>],
  files: [List<u8>],
  volume: Volume,
  text: [u8],
  depth: Int,
  limit: Int,
) {
  require agree_on_needs(sent, files), agree_on(volume.title, sent, files)
  require has_volume(files, volume, text, depth), depth <= limit
  claim has_volume(sent, volume, text, limit)

  if file_of(files, volume.title) is some(file) {
    prove every i, document in volume.documents {
      text.slice(document.start, document.end) is some(contents)
        and has_passage(sent, volume.title, layout.document_start(file, i), contents, limit)
    } by {
      (start, contents) = (layout.document_start(file, i), text[document.start..document.end])
      meaning.deeper_limit_will_do(files, volume.title, start, contents, depth, limit)
      same_passage(sent, files, volume.title, start, contents, limit)
    }
  }
}

proof fn same_passage(
  sent: [List<u8>],
  files: [List<u8>],
  title: [u8],
  start: Int,
  passage: [u8],
  depth: Int,
) {
  require agree_on_needs(sent, files), agree_on(title, sent, files)
  require has_passage(files, title, start, passage, depth)
  claim has_passage(sent, title, start, passage, depth)

  prove every i in 0..passage.size {
    meaning.has_byte(sent, title, start + i, passage[i], depth)
  } by {
    chain_stays(sent, files, title, start + i, depth + 1)
  }
}

// A chain that starts among the packs that are sent never leaves them.
proof fn chain_stays(sent: [List<u8>], files: [List<u8>], title: [u8], position: Int, count: Int) {
  require agree_on_needs(sent, files), agree_on(title, sent, files)

  spec lead = meaning.after_steps(files, :text(title, position), count)
  claim meaning.after_steps(sent, :text(title, position), count) == lead
  claim if lead is :text(next, _) { agree_on(next, sent, files) }

  if count > 0 {
    chain_stays(sent, files, title, position, count - 1)
    step_stays(sent, files, meaning.after_steps(files, :text(title, position), count - 1))
  }
}

proof fn step_stays(sent: [List<u8>], files: [List<u8>], lead: meaning.Lead) {
  require agree_on_needs(sent, files)
  require if lead is :text(title, _) { agree_on(title, sent, files) }
  claim meaning.step(sent, lead) == meaning.step(files, lead)
  claim if meaning.step(files, lead) is :text(title, _) { agree_on(title, sent, files) }
}
