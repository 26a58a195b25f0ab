// An integer program, and the exact arithmetic that decides what's a solution and what can be ruled
// out. The search uses floats for hints, but it only believes what it's told here.

part program_proofs, sum_proofs

// A solution has a whole number in each column's range, such that every row adds up to zero. The
// best has the largest gain. The first `decision_count` columns are those worth branching on.
pub data Program {
  row_count: Size,
  columns: List<Column>,
  ranges: List<Range>,
  decision_count: Size,
}

// What each unit of a column's value adds to the gain, and to some of the rows.
pub data Column { gain: Int, entries: List<Entry> }
pub data Entry { row: Size, factor: Int }

// Includes both ends.
pub data Range { low: Int, high: Int }

// A price for each row, in units of 1/scale. Charging the columns for their entries can't change a
// solution's gain, since its rows are all zero. So whatever the prices are, no solution gains more
// than if each column took the better end of its range. Good prices make that bound tight. With a
// scale of 0 the gains don't count, and a bound below zero shows that there's no solution at all.
pub data Prices { scale: Size, rows: List<Int> }

pub spec fn is_inside(values: [Int], ranges: [Range]) -> Bool {
  values.size == ranges.size and every at, range in ranges { range.low <= values[at] <= range.high }
}

pub spec fn Program.balances(self, values: [Int]) -> Bool {
  values.size == @columns.size
    and every row in 0..@row_count { row_sum(@columns, values, row) == 0 }
}

// Whether the values balance every row, and gain more than `to_beat`.
pub spec fn Program.is_better(self, values: [Int], to_beat: i128) -> Bool {
  @balances(values) and total_gain(@columns, values) > to_beat
}

pub spec fn Program.is_solution(self, values: [Int]) -> Bool {
  @balances(values) and is_inside(values, @ranges)
}

pub spec fn Program.cannot_beat(self, gain: i128) -> Bool {
  every values: List<Int> {
    not (@is_better(values, gain) and is_inside(values, @ranges))
  }
}

// Solving this program is as good as solving the original, which has only its first columns.
pub spec fn Program.stands_for(self, original: Program) -> Bool {
  size = original.columns.size
  size <= @columns.size
    and (every gain: i128 {
      if @cannot_beat(gain) { original.cannot_beat(gain) }
    })
    and every values: List<Int> {
      if @is_solution(values) {
        original.is_solution(values[..size])
          and total_gain(original.columns, values[..size]) == total_gain(@columns, values)
      }
    }
}

pub spec fn total_gain(columns: [Column], values: [Int]) -> Int {
  last = columns.size - 1
  if last < 0 or last >= values.size { return 0 }
  total_gain(columns[..last], values) + columns[last].gain * values[last]
}

pub spec fn row_sum(columns: [Column], values: [Int], row: Int) -> Int {
  last = columns.size - 1
  if last < 0 or last >= values.size { return 0 }
  row_sum(columns[..last], values, row) + factor_in(columns[last].entries, row) * values[last]
}

pub spec fn factor_in(entries: [Entry], row: Int) -> Int {
  entries.sum(entry => if entry.row == row { entry.factor } else { 0 })
}

pub fn Program.entry_count(self) -> Size { @columns.sum(column => column.entries.size) }

// Returns none if the values aren't a solution.
pub fn Program.gain_of(self, values: [Int]) -> i128? {
  require values.size == @columns.size, values.size == @ranges.size
  claim (result is not none) == (is_inside(values, @ranges) and @balances(values))
  claim if result is some(gain) { gain == total_gain(@columns, values) }

  for at, range in @ranges {
    if not (range.low <= values[at] <= range.high) { return none }
  }

  if @row_sums(values).any(sum => sum != 0) { return none }

  var gain: i128 = 0
  for at, column in @columns { gain += i128(column.gain) * values[at] }

  gain
}

fn Program.row_sums(self, values: [Int]) -> List<i128> {
  require values.size == @columns.size
  claim result.size == @row_count
  claim every row in 0..@row_count { result[row] == row_sum(@columns, values, row) }

  var sums = List.filled(@row_count, i128(0))
  for at, column in @columns { column.add_to(edit sums, values[at]) }

  sums
}

fn Column.add_to(self, edit sums: [i128], value: Int) {
  claim every row, sum in old sums { sums[row] == sum + factor_in(@entries, row) * value }

  for done, entry in @entries {
    invariant every row, sum in old sums {
      sums[row] == sum + factor_in(@entries[..done], row) * value
    }

    sums[entry.row] += i128(entry.factor) * value
  }
}

// One term of a sum of columns.
pub data Multiple { column: Size, factor: Int }

// Adds a column, and a row that makes it equal to a sum of others. Its range is wide enough to rule
// nothing out. Returns false, and changes nothing, if that range doesn't fit in an Int.
pub fn Program.add_sum(edit self, terms: [Multiple]) -> Bool {
  require @ranges.size == @columns.size
  require @columns.all(column => column.entries.all(entry => entry.row < @row_count))
  claim if not result { self == old self }
  claim if result {
    @ranges.size == @columns.size == old @columns.size + 1 and (old @ranges).is_prefix_of(@ranges)
  }

  // The solutions and their gains are just the old ones, each with its sum as a last value.
  claim if result {
    every values: List<Int> {
      if values.size == @columns.size { @matches_without_sum(old self, terms, values) }
    }
  }

  claim @stands_for(old self)

  range = range_of_sum(terms, @ranges) else return false
  @add_column_for(terms, range)

  proof sum_stands_for_program(self, old self, terms, range)
  true
}

// Rules out the solutions in which a sum is less than 0 or more than `most`.
pub data Limit { terms: List<Multiple>, most: Int }

// Adds a sum for each limit, whose range enforces it.
pub fn Program.add_limits(edit self, limits: [Limit]) {
  proved require every limit in limits {
    every term in limit.terms { term.column < @columns.size }
  }

  claim @is_limited(old self, limits)

  for done, limit in limits {
    spec before = self

    // allow(slow-guard): The caller pays for this check from its budget.
    @add_limit(limit)
    proof one_more_limit(self, before, old self, limits[..done + 1])
  }
}

fn Program.add_limit(edit self, limit: Limit) {
  require @ranges.size == @columns.size
  require @columns.all(column => column.entries.all(entry => entry.row < @row_count))
  claim @has_added(limit, old self)

  // A range that's far too wide would cost the floats some of their accuracy.
  high = if range_of_sum(limit.terms, @ranges) is some(range) {
    min(range.high, limit.most)
  } else {
    limit.most
  }

  @add_column_for(limit.terms, Range { low: 0, high })
}

fn Program.add_column_for(edit self, terms: [Multiple], range: Range) {
  proved require @ranges.size == @columns.size
  proved require @columns.all(column => column.entries.all(entry => entry.row < @row_count))
  claim @columns.size == old @columns.size + 1 and @ranges == old @ranges + [range]
  claim every values: List<Int> {
    if values.size == @columns.size { @has_sum(old self, terms, range, values) }
  } by {
    sum_keeps_solutions(self, old self, terms, values)
  }

  row = @row_count
  add_row(edit @columns, row, terms)
  @columns.push(Column { gain: 0, entries: [Entry { row, factor: -1 }] })
  @ranges.push(range)
  @row_count += 1
}

pub spec fn Program.matches_without_sum(
  self,
  before: Program,
  terms: [Multiple],
  values: [Int],
) -> Bool {
  sum = values.last() else return false
  rest = values[..values.size - 1]
  was_solution = before.balances(rest) and is_inside(rest, before.ranges)
  (@balances(values) and is_inside(values, @ranges))
      == (was_solution and sum == value_of(terms, rest))
    and total_gain(@columns, values) == total_gain(before.columns, rest)
}

pub spec fn value_of(terms: [Multiple], values: [Int]) -> Int {
  terms.sum(term => term.factor * (values.get(term.column) else 0))
}

fn add_row(edit columns: [Column], row: Size, terms: [Multiple]) {
  claim has_added_row(columns, old columns, row, terms)

  for term in terms {
    columns[term.column].entries.push(Entry { row, factor: term.factor })
  }
}

fn range_of_sum(terms: [Multiple], ranges: [Range]) -> Range? {
  claim if result is some(range) {
    every values: List<Int> {
      if is_inside(values, ranges) { range.low <= value_of(terms, values) <= range.high }
    }
  }

  var low: i128 = 0, high: i128 = 0
  for done, term in terms {
    invariant every values: List<Int> {
      if is_inside(values, ranges) { low <= value_of(terms[..done], values) <= high }
    }

    at_low = i128(term.factor) * ranges[term.column].low
    at_high = i128(term.factor) * ranges[term.column].high
    low += min(at_low, at_high)
    high += max(at_low, at_high)
  }

  Range { low: try Int.of(low), high: try Int.of(high) }
}

// Shrinks the ranges, keeping every solution in them that gains more than `to_beat`. Returns false
// if the prices show that there's no such solution.
pub fn Program.narrow(self, edit ranges: [Range], prices: Prices, to_beat: i128) -> Bool {
  require ranges.size == @columns.size, prices.rows.size == @row_count
  claim every values: List<Int> {
    if @is_better(values, to_beat) and is_inside(values, old ranges) {
      result and is_inside(values, ranges)
    }
  }

  // Prices that overflow show nothing.
  net_gains = @net_gains(prices) else return true
  target = (to_beat + 1).checked_mul(prices.scale) else return true
  spare = spare_gain(net_gains, ranges, target) else return true
  prove every values: List<Int> {
    if @is_better(values, to_beat) and is_inside(values, ranges) {
      spare >= 0 and is_affordable(values, net_gains, ranges, spare)
    }
  } by {
    better_solutions_are_affordable(self, values, ranges, prices, net_gains, to_beat, spare)
  }

  if spare < 0 { return false }
  keep_affordable(edit ranges, net_gains, spare)
  true
}

// Each column's gain, less the price of its entries.
fn Program.net_gains(self, prices: Prices) -> List<i128>? {
  claim if result is some(net_gains) { are_net_gains(net_gains, @columns, prices) }

  var net_gains = List<i128>()
  for column in @columns { net_gains.push(try column.net_gain(prices)) }

  net_gains
}

fn Column.net_gain(self, prices: Prices) -> i128? {
  claim if result is some(net) { net == prices.scale * @gain - cost(@entries, prices.rows) }

  var net = i128(prices.scale) * @gain
  for entry in @entries {
    net = try net.checked_sub(i128(prices.rows[entry.row]) * entry.factor)
  }

  net
}

// How far the bound is above the target.
fn spare_gain(net_gains: [i128], ranges: [Range], target: i128) -> i128? {
  require net_gains.size == ranges.size
  claim if result is some(spare) { spare == bound(net_gains, ranges) - target }

  var spare = -target
  for at, range in ranges {
    spare = try spare.checked_add(try net_gains[at].checked_mul(range.better_end(net_gains[at])))
  }

  spare
}

fn Range.better_end(self, net_gain: i128) -> Int {
  if net_gain > 0 { @high } else { @low }
}

fn keep_affordable(edit ranges: [Range], net_gains: [i128], spare: i128) {
  require net_gains.size == ranges.size, spare >= 0
  claim every values: List<Int> {
    if is_inside(values, old ranges) and is_affordable(values, net_gains, old ranges, spare) {
      is_inside(values, ranges)
    }
  }

  for at in 0..ranges.size { ranges[at] = ranges[at].affordable(net_gains[at], spare) }
}

// The values that lose no more than `spare`, compared with the better end.
fn Range.affordable(self, net_gain: i128, spare: i128) -> Range {
  require spare >= 0
  claim keeps(result, self, net_gain, spare)

  if net_gain == 0 or @low == @high { return self }
  reach = spare / net_gain  // It has the gain's sign.
  if reach.abs() >= i128(@high) - @low { return self }
  if net_gain > 0 {
    Range { ..self, low: Int(@high - reach) }
  } else {
    Range { ..self, high: Int(@low - reach) }
  }
}
