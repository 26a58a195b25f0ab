import ../budget { OutOfBudget }
import ../helpers { knapsack }

const sample = knapsack(7, [(6, 2), (7, 3)])

fn is_near(values: [F64], expected: [F64]) -> Bool {
  values.size == expected.size
    and List.filled_by(values.size, at => values[at] - expected[at]).all(gap => gap.abs() < 1e-9)
}

test "the best fractions are found, with prices that rule out anything better" {
  var simplex = Simplex.new(sample), ranges = copy sample.ranges, budget = Budget.new(1000)
  relaxation = simplex.solve(ranges, edit budget)
  expect is_near(relaxation.values, [3.5, 0.0, 7.0])
  expect not sample.narrow(edit ranges, relaxation.prices, 21)
}

test "it solves again after the ranges change" {
  var simplex = Simplex.new(sample), ranges = copy sample.ranges, budget = Budget.new(1000)
  _ = simplex.solve(ranges, edit budget)
  ranges[0].high = 2
  expect is_near(simplex.solve(ranges, edit budget).values, [2.0, 1.0, 7.0])
  expect is_near(simplex.solve(sample.ranges, edit budget).values, [3.5, 0.0, 7.0])
}

test "ranges with no solution get prices that show so" {
  var simplex = Simplex.new(sample), ranges = copy sample.ranges, budget = Budget.new(1000)
  ranges[0].low = 4
  expect not sample.narrow(edit ranges, simplex.solve(ranges, edit budget).prices, -100)
}

test "it stops when the budget runs out" {
  var simplex = Simplex.new(sample), budget = Budget.new(30)
  expect simplex.solve(sample.ranges, edit budget) fails OutOfBudget { .. }
}
