// What a search knows for sure: its best solution so far, and the ranges in which there could still
// be a better one. The search chooses where to look, but only this module can rule anything out.

import ./program {
  Multiple, Prices, Program, Range, is_inside, stands_for_is_transitive, total_gain,
}

// Any solution that gains more than `best_gain` is in one of the `open` branches, and the last of
// those is the current one. `finds` has each solution that was the best when it was found, until
// they're taken. They're solutions of the `original` program, from before any sums were added.
pub type Frontier {
  pub readonly program: Program,
  pub readonly original: ProofOnly<Program>,
  pub readonly original_size: Size,
  pub readonly best_gain: i128,  // An overstated saving may be far more than the basket costs.
  pub readonly finds: List<List<Int>> = [],
  pub readonly open: List<Branch>,
}
  claim every values: List<Int> {
    if @program.is_better(values, @best_gain) and is_inside(values, @program.ranges) {
      is_covered(values, @open)
    }
  }

  claim @program.stands_for(@original) and @original_size == @original.columns.size
  claim every values in @finds { @original.is_solution(values) }
  claim if @finds.last() is some(values) { total_gain(@original.columns, values) == @best_gain }
  claim every method except [take_finds] { @follows(old self) }

// It has the same program to solve, no find has been lost, and the gain only changes with a find.
pub spec fn Frontier.follows(self, earlier: Frontier) -> Bool {
  identical(@original, earlier.original)
    and earlier.finds.is_prefix_of(@finds)
    and (@finds.size > earlier.finds.size or @best_gain == earlier.best_gain)
}

pub spec fn is_covered(values: [Int], open: [Branch]) -> Bool {
  any branch in open { is_inside(values, branch.ranges) }
}

pub data Branch { ranges: List<Range>, origin: Origin = Origin {} }

// How a branch was made. This only guides the search.
pub data Origin {
  hope: F64 = 0.0,        // What the branch that it was cut from could gain, with fractions.
  cuts: List<Size> = [],  // The columns that were cut on the way to it.
  move: F64 = 0.0,        // How far the last of those has to move from the value that it had.
}

// One side has the column's values up to `below`, and the other has the rest. With fractions, the
// column's value was `below + fraction`.
pub data Cut { column: Size, below: Int, fraction: F64 }

pub fn Frontier.new(take program: Program, to_beat: Int) -> Frontier {
  claim identical(result.original, old program)
    and result.best_gain == to_beat
    and result.finds.is_empty()

  open: List<Branch> = [Branch { ranges: program.ranges }]
  Frontier {
    original: proof_only(program),
    original_size: program.columns.size,
    program,
    best_gain: to_beat,
    open,
  }
}

// If this is true, no solution gains more than `best_gain`.
pub fn Frontier.is_finished(self) -> Bool {
  claim if result {
    every values: List<Int> {
      not (@program.is_better(values, @best_gain) and is_inside(values, @program.ranges))
    }
  }

  claim if result { @original.cannot_beat(@best_gain) }

  @open.is_empty()
}

pub fn Frontier.current(self) -> read Branch { @open[@open.size - 1] }

pub fn Frontier.make_current(edit self, at: Size) { @open.swap(at, @open.size - 1) }

// Keeps the values if they're a solution, and the best so far.
pub fn Frontier.consider(edit self, take values: List<Int>) {
  claim if @program.is_better(old values, old @best_gain)
      and is_inside(old values, @program.ranges) {
    @finds == old @finds + [(old values)[..@original_size]]
      and @best_gain == total_gain(@program.columns, old values)
  } else {
    @finds == old @finds and @best_gain == old @best_gain
  }

  if @program.gain_of(values) is some(gain) and gain > @best_gain {
    @best_gain = gain
    values.truncate(@original_size)
    @finds.push(values)
  }
}

pub fn Frontier.take_finds(edit self) -> List<List<Int>> { replace(edit @finds, []) }

// Narrows the current branch as far as the prices allow. Returns true if that closes it, and
// otherwise it has a column that can be cut.
pub fn Frontier.try_to_close(edit self, prices: Prices) -> Bool {
  last = @open.size - 1
  if @program.narrow(edit @open[last].ranges, prices, @best_gain) {
    if @open[last].ranges.any(range => range.low < range.high) { return false }
    @consider(@open[last].ranges.map(range => range.low))
  }

  _ = @open.pop()
  true
}

// Replaces the current branch with its two sides. The one nearer the old value becomes current.
pub fn Frontier.split(edit self, cut: Cut, hope: F64) {
  require @current().ranges[cut.column].low <= cut.below < @current().ranges[cut.column].high

  last = @open.size - 1
  cuts = @open[last].origin.cuts + [cut.column]
  var upper = Branch {
    ranges: @open[last].ranges,
    origin: Origin { hope, cuts, move: 1.0 - cut.fraction },
  }

  upper.ranges[cut.column].low = cut.below + 1
  @open[last].ranges[cut.column].high = cut.below
  @open[last].origin = Origin { hope, cuts, move: -cut.fraction }
  @open.push(upper)
  if cut.fraction < 0.5 { @make_current(last) }
}

// Adds a column to the program and to every branch, as `Program.add_sum` does.
pub fn Frontier.add_sum(edit self, terms: [Multiple]) -> Bool {
  // allow(slow-guard): A search adds few sums, and each is followed by slower work than this check.
  if not @program.add_sum(terms) { return false }
  proof stands_for_is_transitive(@program, old @program, @original)
  for edit branch in @open {
    branch.ranges.push(@program.ranges[@program.ranges.size - 1])
  }

  true
}
