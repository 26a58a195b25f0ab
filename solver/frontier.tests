import ../helpers { knapsack }

const sample = knapsack(7, [(6, 2), (7, 3)])
const no_prices = Prices { scale: 0, rows: [0] }

test "only a solution that beats the best so far is kept" {
  var frontier = Frontier.new(sample, 14)
  frontier.consider([0, 2, 6])
  frontier.consider([4, 0, 8])
  expect frontier.best_gain == 14 and frontier.finds.is_empty()

  frontier.consider([2, 1, 7])
  frontier.consider([3, 0, 6])
  expect frontier.best_gain == 19 and frontier.finds == [[2, 1, 7]]
}

test "each improvement is kept until it's taken" {
  var frontier = Frontier.new(sample, 14)
  frontier.consider([3, 0, 6])
  frontier.consider([2, 1, 7])
  expect frontier.take_finds() == [[3, 0, 6], [2, 1, 7]]
  expect frontier.finds.is_empty() and frontier.best_gain == 19
}

test "a branch stays open unless the prices rule it out" {
  var frontier = Frontier.new(sample, 21)
  expect not frontier.try_to_close(no_prices) and not frontier.is_finished()
  expect frontier.try_to_close(Prices { scale: 1, rows: [3] }) and frontier.is_finished()
}

test "a branch with one value for each column is tried, and closed" {
  ranges = [2, 1, 7].map(value => Range { low: value, high: value })
  var frontier = Frontier.new(Program { ..sample, ranges }, 0)
  expect frontier.try_to_close(no_prices) and frontier.best_gain == 19
}

test "the sides of a split cover the branch between them" {
  var frontier = Frontier.new(sample, 0)
  frontier.split(Cut { column: 0, below: 3, fraction: 0.5 }, 21.0)
  expect frontier.current().ranges[0] == Range { low: 4, high: 7 }
  frontier.make_current(0)
  expect frontier.current().ranges[0] == Range { low: 0, high: 3 }
}
