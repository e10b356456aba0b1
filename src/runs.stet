// A value for each position of a text, kept as runs of positions that have the same one.

type BlockBits = Int where 0 <= it < 32

data Run<T> { start: u32, value: T }

// The last run has no end.
pub type Runs<T: Plain + Equal> {
  runs: List<Run<T>>,

  // The run at the start of each block, for the blocks that start before the last run does.
  directory: List<u32> = [],
  block_bits: BlockBits,
}

// It's quickest if `block_size` positions hold only a few runs.
pub fn Runs.new<T: Plain + Equal>(value: T, block_size: u32) -> Runs<T> {
  require block_size > 0

  Runs { runs: [Run { start: 0, value }], block_bits: block_size.bit_width() - 1 }
}

// Gives a value to every position from `start` on, which can't be before the last run.
pub fn Runs.set_from<T: Plain + Equal>(edit self, start: Int, value: T) {
  require start >= @runs[@runs.size - 1].start

  last = @runs.size - 1
  if start == @runs[last].start {
    @runs[last].value = value
  } else if value != @runs[last].value {
    @directory.grow_to(start.ceil_div(1 << @block_bits), u32(last))
    @runs.push(Run { start: u32(start), value })
  }
}

// Returns the number of the run that holds a position.
pub inline fn Runs.find<T: Plain + Equal>(self, position: Int) -> Int {
  last = @runs.size - 1
  if position >= @runs[last].start { return last }

  var run = Int(@directory[position >> @block_bits])
  while @runs[run + 1].start <= position { run += 1 }
  run
}

// Asks for the memory that finding this position is likely to need.
pub inline fn Runs.prefetch<T: Plain + Equal>(self, position: Int) {
  first = @directory.get(position >> @block_bits) else return
  @runs.prefetch(first)
  @runs.prefetch(Int(first) + 5)
}

pub fn Runs.value<T: Plain + Equal>(self, run: Int) -> T { @runs[run].value }

pub fn Runs.end<T: Plain + Equal>(self, run: Int) -> Size {
  if run + 1 < @runs.size { @runs[run + 1].start } else { Size.largest() }
}
