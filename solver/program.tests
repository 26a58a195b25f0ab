import ../helpers { knapsack }

// With fractions, the best is 3.5 of the first choice, which gains 21. Without, it's 2 and 1,
// for 19.
const sample = knapsack(7, [(6, 2), (7, 3)])

test "only values that are in range and balance every row have a gain" {
  expect sample.gain_of([2, 1, 7]) == 19
  expect sample.gain_of([2, 1, 6]) is none
  expect sample.gain_of([4, 0, 8]) is none
  expect sample.gain_of([-1, 3, 7]) is none
}

test "good prices rule out a gain over the bound, but not the bound itself" {
  prices = Prices { scale: 10, rows: [30] }
  var ranges = copy sample.ranges
  expect not sample.narrow(edit ranges, prices, 21)
  expect sample.narrow(edit ranges, prices, 20)
  expect ranges == [Range { low: 0, high: 7 }, Range { low: 0, high: 0 }, Range { low: 7, high: 7 }]
}

test "prices with no scale show that there's no solution" {
  var ranges = copy sample.ranges
  ranges[0].low = 4
  expect not sample.narrow(edit ranges, Prices { scale: 0, rows: [1] }, -100)
}

test "no prices rule out the best solution" (scale: Size, price: Int) {
  var ranges = copy sample.ranges
  expect sample.narrow(edit ranges, Prices { scale, rows: [price] }, 18)
  for at, value in [2, 1, 7] { expect ranges[at].low <= value <= ranges[at].high }
}

test "prices that overflow change nothing" {
  huge = knapsack(Int.max_value(), [(1, Int.max_value())])
  var ranges = copy huge.ranges
  expect huge.narrow(edit ranges, Prices { scale: 1, rows: [Int.min_value()] }, 0)
  expect ranges == huge.ranges
}

test "an added sum keeps a solution's gain, and has to equal its terms" {
  var program = copy sample
  expect program.add_sum([Multiple { column: 0, factor: 3 }, Multiple { column: 1, factor: -1 }])
  expect program.ranges[3] == Range { low: -7, high: 21 }
  expect program.gain_of([2, 1, 7, 5]) == 19
  expect program.gain_of([2, 1, 7, 4]) is none
}

test "a sum that could overflow isn't added" {
  var program = copy sample
  expect not program.add_sum([Multiple { column: 0, factor: Int.max_value() }])
  expect program == sample
}

test "a limit rules out just the solutions whose sum is over it" {
  var program = knapsack(10, [(5, 2), (4, 3)])
  terms: List<Multiple> = [Multiple { column: 0, factor: 1 }, Multiple { column: 1, factor: 1 }]
  program.add_limits([Limit { terms, most: 3 }])
  expect program.gain_of([2, 1, 7, 3]) == 14
  expect program.gain_of([2, 2, 10, each(3, 4)]) is none
}
