// Why `Program.narrow` never loses a better solution, whatever prices it's given (weak duality).

part of program

// What a column's entries cost at these prices.
spec fn cost(entries: [Entry], prices: [Int]) -> Int {
  entries.sum(entry => (prices.get(entry.row) else 0) * entry.factor)
}

spec fn are_net_gains(net_gains: [i128], columns: [Column], prices: Prices) -> Bool {
  net_gains.size == columns.size and every at, column in columns {
    net_gains[at] == prices.scale * column.gain - cost(column.entries, prices.rows)
  }
}

spec fn total_cost(columns: [Column], values: [Int], prices: [Int]) -> Int {
  last = columns.size - 1
  if last < 0 or last >= values.size { return 0 }
  total_cost(columns[..last], values, prices) + cost(columns[last].entries, prices) * values[last]
}

spec fn total_net_gain(net_gains: [i128], values: [Int]) -> Int {
  last = net_gains.size - 1
  if last < 0 or last >= values.size { return 0 }
  total_net_gain(net_gains[..last], values) + net_gains[last] * values[last]
}

// The net gain if every column takes the better end of its range.
spec fn bound(net_gains: [i128], ranges: [Range]) -> Int {
  last = net_gains.size - 1
  if last < 0 or last >= ranges.size { return 0 }
  bound(net_gains[..last], ranges) + net_gains[last] * ranges[last].better_end(net_gains[last])
}

// What a column loses by taking a value other than its better end.
spec fn loss(range: Range, net_gain: i128, value: Int) -> Int {
  net_gain * (range.better_end(net_gain) - value)
}

spec fn is_affordable(values: [Int], net_gains: [i128], ranges: [Range], spare: Int) -> Bool {
  net_gains.size <= values.size
    and net_gains.size <= ranges.size
    and every at, net_gain in net_gains { loss(ranges[at], net_gain, values[at]) <= spare }
}

spec fn keeps(narrowed: Range, range: Range, net_gain: i128, spare: Int) -> Bool {
  every value in range.low..=range.high {
    if loss(range, net_gain, value) <= spare { narrowed.low <= value <= narrowed.high }
  }
}

proof fn cost_of_last_row(entries: [Entry], prices: [Int]) {
  require prices.size > 0

  spec last = prices.size - 1
  claim cost(entries, prices)
    == cost(entries, prices[..last]) + prices[last] * factor_in(entries, last)

  if entries.size > 0 { cost_of_last_row(entries[..entries.size - 1], prices) }
}

proof fn total_cost_of_last_row(columns: [Column], values: [Int], prices: [Int]) {
  require prices.size > 0, columns.size <= values.size

  spec last = prices.size - 1
  claim total_cost(columns, values, prices)
    == total_cost(columns, values, prices[..last]) + prices[last] * row_sum(columns, values, last)

  if columns.size > 0 {
    total_cost_of_last_row(columns[..columns.size - 1], values, prices)
    cost_of_last_row(columns[columns.size - 1].entries, prices)
  }
}

proof fn balanced_rows_cost_nothing(columns: [Column], values: [Int], prices: [Int]) {
  require columns.size <= values.size
  require every row in 0..prices.size { row_sum(columns, values, row) == 0 }
  claim total_cost(columns, values, prices) == 0

  if prices.size > 0 {
    balanced_rows_cost_nothing(columns, values, prices[..prices.size - 1])
    total_cost_of_last_row(columns, values, prices)
  }
}

proof fn net_gain_is_gain_less_cost(
  net_gains: [i128],
  columns: [Column],
  values: [Int],
  prices: Prices,
) {
  require are_net_gains(net_gains, columns, prices), columns.size <= values.size
  claim total_net_gain(net_gains, values)
    == prices.scale * total_gain(columns, values) - total_cost(columns, values, prices.rows)

  last = columns.size - 1
  if last >= 0 {
    net_gain_is_gain_less_cost(net_gains[..last], columns[..last], values, prices)
  }
}

// No loss is negative, so none can be more than all of them together.
proof fn each_loss_is_within_the_total(net_gains: [i128], ranges: [Range], values: [Int]) {
  require is_inside(values, ranges), net_gains.size <= values.size

  spec total = bound(net_gains, ranges) - total_net_gain(net_gains, values)
  claim total >= 0 and is_affordable(values, net_gains, ranges, total)

  last = net_gains.size - 1
  if last >= 0 {
    each_loss_is_within_the_total(net_gains[..last], ranges, values)
  }
}

proof fn better_solutions_are_affordable(
  program: Program,
  values: [Int],
  ranges: [Range],
  prices: Prices,
  net_gains: [i128],
  to_beat: i128,
  spare: Int,
) {
  require program.is_better(values, to_beat), is_inside(values, ranges)
  require prices.rows.size == program.row_count, are_net_gains(net_gains, program.columns, prices)
  require spare == bound(net_gains, ranges) - prices.scale * (to_beat + 1)
  claim spare >= 0 and is_affordable(values, net_gains, ranges, spare)

  balanced_rows_cost_nothing(program.columns, values, prices.rows)
  net_gain_is_gain_less_cost(net_gains, program.columns, values, prices)

  // So a better solution's net gain reaches the target, and it can only lose what's spare.
  prove total_net_gain(net_gains, values) >= prices.scale * (to_beat + 1)
  each_loss_is_within_the_total(net_gains, ranges, values)
}
