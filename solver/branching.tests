const ranges = [Range { low: 0, high: 9 }; 3]

fn chosen(history: History, values: [F64]) -> (Size, Int)? {
  history.cut_at_fraction([0, 1, 2], ranges, values).map(cut => (cut.column, cut.below))
}

test "with no history, the cut is at the value that's furthest from a whole number" {
  expect chosen(History.new(), [1.1, 4.5, 2.8]) == (1, 4)
  expect chosen(History.new(), [1.0, 4.000_000_01, 2.999_999_99]) is none
}

test "a column whose cuts have lost most is preferred" {
  var history = History.new()
  for move in [-0.5, 0.5] {
    history.learn(Origin { hope: 100.0, cuts: [1], move }, 99.0)
    history.learn(Origin { hope: 100.0, cuts: [2], move }, 50.0)
  }

  expect chosen(history, [1.0, 4.5, 2.8]) == (2, 2)
}

test "halving leaves something on each side" {
  low = each(-2, -1, 0, Int.max_value() - 1)
  cut = cut_in_half([Range { low: 5, high: 5 }, Range { low, high: low + 1 }])
  expect cut.column == 1 and cut.below == low
}
