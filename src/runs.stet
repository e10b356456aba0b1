// A value for each position of a text, kept as runs of positions that have the same one.

type BlockBits = Int where 0 <= it < 32

data Run<T> { start: u32, value: T }

// The last run has no end.
pub type Runs<T: Plain + Equal> {
  runs: List<Run<T>>,

  // The run at the start of each block, for the blocks that start before the last run does.
  directory: List<u32> = [],
  block_bits: BlockBits,
}
  claim @runs.size > 0 and @runs[0].start == 0
  claim every i, run in @runs {
    every earlier in @runs[..i] { earlier.start < run.start }
  }
  claim @runs[@runs.size - 1].start <= @directory.size * (1 << @block_bits)
  claim every block, run in @directory {
    run < @runs.size and @runs[run].start <= block * (1 << @block_bits)
  }

// The value at a position.
pub spec fn Runs.at<T: Plain + Equal>(self, position: Int) -> T {
  opaque

  @runs[run_at(@runs, position)].value
}

spec fn run_at<T>(runs: [Run<T>], position: Int) -> Int {
  claim result == 0 or 0 < result < runs.size

  if runs.size <= 1 { return 0 }
  last = runs.size - 1
  if runs[last].start <= position { last } else { run_at(runs[..last], position) }
}

pub spec fn Runs.holds<T: Plain + Equal>(self, run: Int, position: Int) -> Bool {
  0 <= run < @runs.size
    and @runs[run].start <= position
    and if run + 1 < @runs.size { position < @runs[run + 1].start }
}

// It's quickest if `block_size` positions hold only a few runs.
pub fn Runs.new<T: Plain + Equal>(value: T, block_size: u32) -> Runs<T> {
  require block_size > 0
  claim every position: Size { result.at(position) == value }

  Runs { runs: [Run { start: 0, value }], block_bits: block_size.bit_width() - 1 }
}

// Gives a value to every position from `start` on, which can't be before the last run.
pub fn Runs.set_from<T: Plain + Equal>(edit self, start: Int, value: T) {
  require start >= @runs[@runs.size - 1].start
  claim every position: Size {
    @at(position) == if position < start { (old self).at(position) } else { value }
  }

  claim every run: Size {
    every position in 0..start {
      if (old self).holds(run, position) { @holds(run, position) }
    }
  }

  last = @runs.size - 1
  if start == @runs[last].start {
    @runs[last].value = value
  } else if value != @runs[last].value {
    @directory.grow_to(start.ceil_div(1 << @block_bits), u32(last))
    @runs.push(Run { start: u32(start), value })
  }
}

// Returns the number of the run that holds a position.
pub inline fn Runs.find<T: Plain + Equal>(self, position: Int) -> Int {
  claim @holds(result, position)

  last = @runs.size - 1
  if position >= @runs[last].start { return last }

  var run = Int(@directory[position >> @block_bits])
  while @runs[run + 1].start <= position { run += 1 }
  run
}

// Asks for the memory that finding this position is likely to need.
pub inline fn Runs.prefetch<T: Plain + Equal>(self, position: Int) {
  first = @directory.get(position >> @block_bits) else return
  @runs.prefetch(first)
  @runs.prefetch(Int(first) + 5)
}

pub fn Runs.value<T: Plain + Equal>(self, run: Int) -> T {
  claim every position: Size {
    if @holds(run, position) { result == @at(position) }
  }

  @runs[run].value
}

pub fn Runs.end<T: Plain + Equal>(self, run: Int) -> Size {
  if run + 1 < @runs.size { @runs[run + 1].start } else { Size.largest() }
}
