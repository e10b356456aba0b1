import ./samples { bundles_of, library_of, parcels_of }

const section = "No person shall keep a goose upon the highway after dark. "
const ruling = "A swan is not a goose, however it may behave at night. "

// The sizes are worked by hand. A pack with one document named "only" has a header of 20 bytes, and
// 14 more and its own name before its needs and pieces. A need takes 9 bytes and a name. Here a
// stored piece takes 1 byte and its text, and a quoted one takes 3.
test "the report gives each pack's size, with and without the boundaries" {
  library =
    library_of([("acts", section), ("tax", section + ruling), ("farm", ruling), ("new", "")])
  bundles = bundles_of(["acts tax", "acts farm"])
  expect report(publish(library, parcels.before_updates(bundles), 2, 16), bundles) == """
    collection  original  packed  no boundaries  cost  depth  quotes
    acts              58      97             97     0      0
    tax              113     109            109     0      1  acts
    farm              55      94             53    41      0
    new                0      37             37     0      0  (in no bundle)
    total            226     337            296    41      1

    The sales boundaries cost 41 bytes.

    """
}

test "any library passes its audit, and is compared with selling everything together" (seed: u32) {
  (library, bundles) = samples.invent(seed)
  (max_depth, min_length) = (u8(seed % 4), 1 + Int(seed) / 4 % 9)
  edition = publish(library, parcels.before_updates(bundles), max_depth, min_length)
  together = publish(library, parcels_of(["a b c d"]), max_depth, min_length)
  expect edition.map(packed => packed.unbounded_size) == together.map(packed => packed.file.size)
  expect boundary_cost(together) == 0
}

test "a library with no collections has an empty report" {
  expect report(publish(Library.new(), [], 2, 16), []).ends_with("cost 0 bytes.\n")
}
