import ../helpers { knapsack }
import ./program { Column, Entry, Program, Range }

// What the program could gain with fractions, once it has been tightened.
fn tightened_gain(program: Program) -> F64 {
  var frontier = Frontier.new(program, 0), simplex = Simplex.new(program)
  var budget = Budget.new(100_000)
  cap_columns(edit frontier, edit simplex, [0, 1], edit budget)
  cap_sums(edit frontier, edit simplex, [0, 1], edit budget)
  simplex.solve(frontier.current().ranges, edit budget).gain.round()
}

test "a column that can't reach its next whole number is capped" {
  expect tightened_gain(knapsack(7, [(6, 2), (0, 9)])) == 18.0
}

test "columns that can stand in for each other are capped together" {
  expect tightened_gain(knapsack(1001, [(6, 2), (6, 2)])) == 3000.0
}

test "a column that adds to a row that nothing takes from is held at 0" {
  var program = knapsack(7, [(6, 2), (7, 3)])
  program.row_count = 2
  program.columns[1].entries.push(Entry { row: 1, factor: 1 })

  var frontier = Frontier.new(program, 0), budget = Budget.new(1000)
  close_dead_ends(edit frontier, edit budget)
  expect frontier.current().ranges.map(range => range.high) == [7, 0, 7]
}
