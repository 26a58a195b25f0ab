// Why `Program.add_sum` neither loses a solution nor makes one up, and `Program.add_limits` only
// loses those that it should.

part of program

spec fn factor_of(terms: [Multiple], column: Int) -> Int {
  terms.sum(term => if term.column == column { term.factor } else { 0 })
}

spec fn has_added_row(columns: [Column], before: [Column], added: Int, terms: [Multiple]) -> Bool {
  columns.size == before.size and every at, column in columns {
    column.gain == before[at].gain and every row: Int {
      factor_in(column.entries, row)
        == factor_in(before[at].entries, row) + if row == added { factor_of(terms, at) } else { 0 }
    }
  }
}

proof fn value_of_last_column(terms: [Multiple], values: [Int]) {
  require values.size > 0

  spec last = values.size - 1
  claim value_of(terms, values)
    == value_of(terms, values[..last]) + factor_of(terms, last) * values[last]

  if terms.size > 0 { value_of_last_column(terms[..terms.size - 1], values) }
}

proof fn sums_with_added_row(
  columns: [Column],
  before: [Column],
  added: Int,
  terms: [Multiple],
  values: [Int],
  rest: [Int],
  row: Int,
) {
  require has_added_row(columns, before, added, terms),
    rest.is_prefix_of(values),
    columns.size <= rest.size
  claim total_gain(columns, values) == total_gain(before, rest)
  claim row_sum(columns, values, row)
    == row_sum(before, rest, row)
      + if row == added { value_of(terms, rest[..columns.size]) } else { 0 }

  last = columns.size - 1
  if last >= 0 {
    sums_with_added_row(columns[..last], before[..last], added, terms, values, rest, row)
    value_of_last_column(terms, rest[..columns.size])

    // This joins the two facts above.
    prove rest[..columns.size][..last] == rest[..last]
  }
}

proof fn unused_row_is_zero(columns: [Column], values: [Int], row: Int) {
  require every column in columns {
    every entry in column.entries { entry.row < row }
  }

  claim row_sum(columns, values, row) == 0

  if columns.size > 0 { unused_row_is_zero(columns[..columns.size - 1], values, row) }
}

// The solutions are the old ones whose sums are in the range, each with its sum as a last value.
spec fn Program.has_sum(
  self,
  before: Program,
  terms: [Multiple],
  range: Range,
  values: [Int],
) -> Bool {
  sum = values.last() else return false
  rest = values[..values.size - 1]
  @is_solution(values)
      == (before.is_solution(rest)
        and sum == value_of(terms, rest)
        and range.low <= sum <= range.high)
    and total_gain(@columns, values) == total_gain(before.columns, rest)
}

proof fn sum_keeps_solutions(program: Program, before: Program, terms: [Multiple], values: [Int]) {
  spec last = before.columns.size
  spec added = before.row_count
  spec rest = values[..last]

  require values.size == last + 1, program.columns.size == last + 1, program.row_count == added + 1
  require before.ranges.size == last,
    program.ranges.size == last + 1,
    before.ranges.is_prefix_of(program.ranges)
  require every column in before.columns {
    every entry in column.entries { entry.row < added }
  }

  require has_added_row(program.columns[..last], before.columns, added, terms)
  require program.columns[last].gain == 0
  require every row: Int {
    factor_in(program.columns[last].entries, row) == if row == added { -1 } else { 0 }
  }

  claim program.has_sum(before, terms, program.ranges[last], values)

  unused_row_is_zero(before.columns, rest, added)
  sums_with_added_row(program.columns[..last], before.columns, added, terms, values, rest, added)

  // The old rows add up as they did.
  prove every row in 0..added {
    row_sum(program.columns, values, row) == row_sum(before.columns, rest, row)
  } by {
    // The same lemma, for any other row.
    sums_with_added_row(program.columns[..last], before.columns, added, terms, values, rest, row)
  }
}

proof fn sum_stands_for_program(
  program: Program,
  before: Program,
  terms: [Multiple],
  range: Range,
) {
  require program.columns.size == before.columns.size + 1
  require every values: List<Int> {
    if values.size == program.columns.size { program.matches_without_sum(before, terms, values) }
  }

  require every values: List<Int> {
    if is_inside(values, before.ranges) { range.low <= value_of(terms, values) <= range.high }
  }

  claim program.stands_for(before)

  prove every gain: i128 {
    if program.cannot_beat(gain) { before.cannot_beat(gain) }
  } by {
    prove every values: List<Int> {
      if before.is_solution(values) { total_gain(before.columns, values) <= gain }
    } by {
      spec longer = values + [value_of(terms, values)]
      prove longer[..longer.size - 1] == values
    }
  }
}

pub proof fn stands_for_is_transitive(last: Program, middle: Program, first: Program) {
  require last.stands_for(middle), middle.stands_for(first)
  claim last.stands_for(first)
}

pub spec fn Limit.allows(self, values: [Int]) -> Bool { 0 <= value_of(@terms, values) <= @most }

pub spec fn Program.is_solution_within(self, limits: [Limit], values: [Int]) -> Bool {
  @is_solution(values) and every limit in limits { limit.allows(values) }
}

// Solving this program is as good as solving the original within the limits.
pub spec fn Program.is_limited(self, original: Program, limits: [Limit]) -> Bool {
  size = original.columns.size
  size <= @columns.size
    and (every values: List<Int> {
      if original.is_solution_within(limits, values) { @is_solution(with_sums(values, limits)) }
    })
    and every values: List<Int> {
      if @is_solution(values) {
        original.is_solution_within(limits, values[..size])
          and total_gain(original.columns, values[..size]) == total_gain(@columns, values)
      }
    }
}

spec fn Program.has_added(self, limit: Limit, before: Program) -> Bool {
  @columns.size == before.columns.size + 1 and every values: List<Int> {
    if values.size == @columns.size {
      @has_sum(before, limit.terms, Range { low: 0, high: limit.most }, values)
    }
  }
}

pub spec fn with_sums(values: [Int], limits: [Limit]) -> List<Int> {
  values + limits.map(limit => value_of(limit.terms, values))
}

proof fn one_more_limit(program: Program, before: Program, original: Program, limits: [Limit]) {
  require limits.size > 0

  spec size = original.columns.size
  spec earlier = limits[..limits.size - 1]
  spec limit = limits[limits.size - 1]

  require before.is_limited(original, earlier), program.has_added(limit, before)
  require every term in limit.terms { term.column < size }

  claim program.is_limited(original, limits)

  prove every values: List<Int> {
    if original.is_solution_within(limits, values) {
      program.is_solution(with_sums(values, limits))
    }
  } by {
    spec rest = with_sums(values, earlier)
    spec longer = with_sums(values, limits)
    prove rest[..size] == values and longer[..longer.size - 1] == rest
  }
}
