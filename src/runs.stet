// A value for each position of a text, kept as runs of positions that have the same one.

const block_size = 1024

// The last run has no end.
pub type Runs<T: Plain + Equal> {
  starts: List<u32>,
  values: List<T>,

  // The run at the start of each block, for the blocks that start before the last run does.
  directory: List<u32> = [],
}

pub fn Runs.new<T: Plain + Equal>(value: T) -> Runs<T> { Runs { starts: [0], values: [value] } }

// Gives a value to every position from `start` on, which can't be before the last run.
pub fn Runs.set_from<T: Plain + Equal>(edit self, start: Int, value: T) {
  require start >= @starts[@starts.size - 1]

  last = @starts.size - 1
  if start == @starts[last] {
    @values[last] = value
  } else if value != @values[last] {
    @directory.grow_to(start.ceil_div(block_size), u32(last))
    @starts.push(u32(start))
    @values.push(value)
  }
}

// Returns the number of the run that holds a position.
pub inline fn Runs.find<T: Plain + Equal>(self, position: Int) -> Int {
  last = @starts.size - 1
  if position >= @starts[last] { return last }

  first = Int(@directory[position / block_size])
  limit: Int = @directory.get(position / block_size + 1) else u32(last)
  first + @starts[first + 1..limit + 1].partition_point(start => start <= position)
}

pub fn Runs.value<T: Plain + Equal>(self, run: Int) -> T { @values[run] }

pub fn Runs.end<T: Plain + Equal>(self, run: Int) -> Size {
  if run + 1 < @starts.size { @starts[run + 1] } else { Size.largest() }
}
