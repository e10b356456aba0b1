const block_size = 16
const gaps = [0, 1, 2, block_size - 1, block_size, 3 * block_size]

test "matches a plain list" (steps: [(u8, u8); 12]) {
  var runs = Runs.new(0, block_size), plain = List<Int>(), value = 0
  for (gap, next) in steps {
    plain.grow_by(gaps[gap % gaps.size], value)
    value = next % 3
    runs.set_from(plain.size, value)
  }

  plain.grow_by(2 * block_size, value)
  for position, expected in plain {
    run = runs.find(position)
    expect runs.value(run) == expected
    expect position < runs.end(run) and (run == 0 or runs.end(run - 1) <= position)
  }
}
