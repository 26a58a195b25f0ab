import ../budget { OutOfBudget }
import ../helpers { knapsack }

fn searched(program: Program, to_beat: Int, steps: Size) -> Frontier {
  var budget = Budget.new(steps)
  is_thorough = each(false, true)
  var search = if is_thorough {
    Search.thorough(program, [], to_beat, edit budget)
  } else {
    Search.new(program, to_beat)
  }

  while not search.frontier.is_finished() {
    search.advance(edit budget) catch OutOfBudget { break }
  }

  search.frontier
}

fn finished(program: Program, to_beat: Int = 0) -> Frontier {
  found = searched(program, to_beat, 10_000_000)
  expect found.is_finished()
  found
}

test "the best solution in whole numbers is found" {
  found = finished(knapsack(7, [(6, 2), (7, 3)]))
  expect found.best_gain == 19
  expect found.finds.last() is some(values) and values == [2, 1, 7]
}

test "a solution that only ties with the gain to beat isn't kept" {
  found = finished(knapsack(7, [(6, 2), (7, 3)]), to_beat: 19)
  expect found.best_gain == 19 and found.finds.is_empty()
}

test "gains that floats can't tell apart are still compared exactly" {
  large = 1 << 60
  expect finished(knapsack(3, [(large, 1), (large + 1, 1), (large, 1)])).best_gain == 3 * large + 3
}

test "a search that runs out of budget isn't finished" {
  var search = Search.new(knapsack(7, [(6, 2), (7, 3)]), 0), budget = Budget.new(each(0..120))
  expect search.advance(edit budget) fails OutOfBudget { .. }
  expect not search.frontier.is_finished()
}

test "choices that are equally good aren't traded off one unit at a time" {
  capacity = each(145, 1_000_000_001)
  expect finished(knapsack(capacity, [(2, 2), (1, 2), (2, 2), (2, 2)])).best_gain == capacity - 1
}

type Weight = Int where 1 <= it <= 12

test "it agrees with the textbook table for a knapsack" (
  capacity: u8,
  choices: List<(u8, Weight)>,
) {
  var best = List.filled(Int(capacity) + 1, 0)
  for room in 0..best.size {
    for (gain, size) in choices {
      if size <= room { best[room] = max(best[room], best[room - size] + gain) }
    }
  }

  program = knapsack(capacity, choices.map(((gain, size)) => (Int(gain), Int(size))))
  if choices.size <= 8 { expect finished(program).best_gain == best[capacity] }

  // No budget is enough for every long list, but a search mustn't say that it has finished early.
  found = searched(program, 0, 300_000)
  expect if found.is_finished() {
    found.best_gain == best[capacity]
  } else {
    found.best_gain <= best[capacity]
  }
}

// Each pair of the identical choices has to be ruled out separately.
test "many identical choices take longer, but the search still finishes" {
  choices = [(85, 6)]
    + List.filled(132, (0, 1))
    + List.filled(2, (62, 6))
    + List.filled(4, (83, 8))
    + List.filled(2, (94, 8))
    + List.filled(21, (95, 8))
  found = searched(knapsack(17, choices), 0, 100_000_000)
  expect found.is_finished() and found.best_gain == 190
}
