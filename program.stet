// An integer program, and the exact arithmetic that decides what's a solution and what can be ruled
// out. The search uses floats for hints, but it only believes what it's told here.

// A solution has a whole number in each column's range, such that every row adds up to zero. The
// best has the largest gain. The first `decision_count` columns are those worth branching on.
pub data Program {
  row_count: Size,
  columns: List<Column>,
  ranges: List<Range>,
  decision_count: Size,
}

// What each unit of a column's value adds to the gain, and to some of the rows.
pub data Column { gain: Int, entries: List<Entry> }
pub data Entry { row: Size, factor: Int }

// Includes both ends.
pub data Range { low: Int, high: Int }

// A price for each row, in units of 1/scale. Charging the columns for their entries can't change a
// solution's gain, since its rows are all zero. So whatever the prices are, no solution gains more
// than if each column took the better end of its range. Good prices make that bound tight. With a
// scale of 0 the gains don't count, and a bound below zero shows that there's no solution at all.
pub data Prices { scale: Size, rows: List<Int> }

// Returns none if the values aren't a solution, or if they're too large to add up.
pub fn Program.gain_of(self, values: [Int]) -> Int? {
  require values.size == @columns.size, values.size == @ranges.size

  var sums = List.filled(@row_count, i128(0)), gain: i128 = 0
  for at, column in @columns {
    value = values[at]
    if not (@ranges[at].low <= value <= @ranges[at].high) { return none }
    gain += i128(column.gain) * value
    for entry in column.entries { sums[entry.row] += i128(entry.factor) * value }
  }

  if sums.all(sum => sum == 0) { Int.of(gain) } else { none }
}

// One term of a sum of columns.
pub data Multiple { column: Size, factor: Int }

// Adds a column, and a row that makes it equal to a sum of others. Its range is wide enough to rule
// nothing out. Returns false, and changes nothing, if that range doesn't fit in an Int.
pub fn Program.add_sum(edit self, terms: [Multiple]) -> Bool {
  range = range_of_sum(terms, @ranges) else return false
  row = @row_count
  for term in terms {
    @columns[term.column].entries.push(Entry { row, factor: term.factor })
  }

  @columns.push(Column { gain: 0, entries: [Entry { row, factor: -1 }] })
  @ranges.push(range)
  @row_count += 1
  true
}

fn range_of_sum(terms: [Multiple], ranges: [Range]) -> Range? {
  var low: i128 = 0, high: i128 = 0
  for term in terms {
    at_low = i128(term.factor) * ranges[term.column].low
    at_high = i128(term.factor) * ranges[term.column].high
    low += min(at_low, at_high)
    high += max(at_low, at_high)
  }

  Range { low: try Int.of(low), high: try Int.of(high) }
}

// Shrinks the ranges, keeping every solution in them that gains more than `to_beat`. Returns false
// if the prices show that there's no such solution.
pub fn Program.narrow(self, edit ranges: [Range], prices: Prices, to_beat: Int) -> Bool {
  // Prices that overflow show nothing.
  net_gains = @net_gains(prices) else return true
  spare = spare_gain(net_gains, ranges, i128(prices.scale) * (i128(to_beat) + 1)) else return true
  if spare < 0 { return false }
  for at in 0..ranges.size { ranges[at] = ranges[at].affordable(net_gains[at], spare) }
  true
}

// Each column's gain, less the price of its entries.
fn Program.net_gains(self, prices: Prices) -> List<i128>? {
  var net_gains = List<i128>()
  for column in @columns { net_gains.push(try column.net_gain(prices)) }
  net_gains
}

fn Column.net_gain(self, prices: Prices) -> i128? {
  var net = i128(prices.scale) * @gain
  for entry in @entries {
    net = try net.checked_sub(i128(prices.rows[entry.row]) * entry.factor)
  }

  net
}

// How far the bound is above the target.
fn spare_gain(net_gains: [i128], ranges: [Range], target: i128) -> i128? {
  var spare = -target
  for at, range in ranges {
    spare = try spare.checked_add(try net_gains[at].checked_mul(range.better_end(net_gains[at])))
  }

  spare
}

fn Range.better_end(self, net_gain: i128) -> Int {
  if net_gain > 0 { @high } else { @low }
}

// The values that lose no more than `spare`, compared with the better end.
fn Range.affordable(self, net_gain: i128, spare: i128) -> Range {
  if net_gain == 0 or @low == @high { return self }
  reach = spare / net_gain  // It has the gain's sign.
  if reach.abs() >= i128(@high) - @low { return self }
  if net_gain > 0 {
    Range { ..self, low: Int(@high - reach) }
  } else {
    Range { ..self, high: Int(@low - reach) }
  }
}
