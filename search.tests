import ./budget { OutOfBudget }
import ./helpers { knapsack }

fn finished(program: Program, to_beat: Int = 0) -> Frontier {
  var search = Search.new(program, to_beat), budget = Budget.new(10_000_000)
  while not search.frontier.is_finished() { search.advance(edit budget) }
  search.frontier
}

test "the best solution in whole numbers is found" {
  found = finished(knapsack(7, [(6, 2), (7, 3)]))
  expect found.best_gain == 19
  expect found.best is some(values) and values == [2, 1, 7]
}

test "a solution that only ties with the gain to beat isn't kept" {
  found = finished(knapsack(7, [(6, 2), (7, 3)]), to_beat: 19)
  expect found.best_gain == 19 and found.best is none
}

test "gains that floats can't tell apart are still compared exactly" {
  large = 1 << 60
  expect finished(knapsack(3, [(large, 1), (large + 1, 1), (large, 1)])).best_gain == 3 * large + 3
}

test "a search that runs out of budget isn't finished, and can go on" {
  var search = Search.new(knapsack(7, [(6, 2), (7, 3)]), 0), budget = Budget.new(each(0..120))
  expect search.advance(edit budget) fails OutOfBudget {}
  expect not search.frontier.is_finished()

  budget = Budget.new(100_000)
  while not search.frontier.is_finished() { search.advance(edit budget) }
  expect search.frontier.best_gain == 19
}
