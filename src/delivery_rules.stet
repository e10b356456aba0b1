// What a new subscriber has to be given, as definitions for claims. They go by the titles inside
// the files, and share no code with the program.
import ./layout
import ./rules { is_among }

// The title is that of the pack, or of a supplement, of one of these collections.
pub spec fn is_bought(title: [u8], bought: Set<Text>) -> Bool { is_among(title.cut('/').0, bought) }

// The file quotes and follows only files of these collections.
pub spec fn stays_within(file: [u8], bought: Set<Text>) -> Bool {
  every i in 0..layout.need_count(file) { is_bought(layout.need_title(file, i), bought) }
}
