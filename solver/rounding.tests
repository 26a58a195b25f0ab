import ../helpers { knapsack }

// The gain that rounding reaches for a knapsack, in a budget that's too small for much else.
fn rounded_gain(capacity: Int, choices: [(Int, Int)], to_beat: Int = 0) -> i128? {
  program = knapsack(capacity, choices)
  var simplex = Simplex.new(program), budget = Budget.new(2000)
  values = try round_off(edit simplex, program.ranges, choices.size, to_beat, edit budget)
  program.gain_of(values) else panic("rounding gave something that isn't a solution")
}

test "what's left over from the best choice goes to the others" {
  expect rounded_gain(7_000_005, [(70, 7), (27, 3), (1, 1)]) == 70_000_029
}

test "it gives up once it can't beat the best so far" {
  expect rounded_gain(7, [(6, 2), (7, 3)], to_beat: 17) == 18
  expect rounded_gain(7, [(6, 2), (7, 3)], to_beat: 21) is none
}
