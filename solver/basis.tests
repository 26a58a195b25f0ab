import ./program { Column, Entry }

fn column(top: Int, bottom: Int) -> Column {
  Column { gain: 0, entries: [Entry { row: 0, factor: top }, Entry { row: 1, factor: bottom }] }
}

// A basis of the first two of these columns. The third is twice the first.
fn sample(edit budget: Budget) -> Basis {
  columns: List<Column> = [column(1, 2), column(1, 0), column(2, 4)]
  var basis = Basis.new(Program { row_count: 2, columns, ranges: [], decision_count: 0 })
  for at in 0..2 { basis.exchange(at, at, basis.solve_column(at, edit budget)) }
  basis
}

test "a column is solved in terms of the members" {
  var budget = Budget.new(1000)
  expect sample(edit budget).solve_column(2, edit budget) == [2.0, 0.0]
}

test "prices make each member cost its target" {
  var budget = Budget.new(1000)
  basis = sample(edit budget)
  prices = basis.prices_for([7.0, 3.0], edit budget)
  expect basis.costs_at(prices, edit budget) == [7.0, 3.0, 14.0, 3.0, 2.0]
}

test "a rebuilt basis has the same members" {
  var budget = Budget.new(1000)
  var basis = sample(edit budget)
  basis.rebuild(edit budget)
  expect basis.members == [1, 0]
  expect basis.solve_column(2, edit budget) == [0.0, 2.0]
}

test "rebuilding drops a member that depends on another" {
  var budget = Budget.new(1000)
  var basis = sample(edit budget)
  basis.members[1] = 2
  basis.rebuild(edit budget)
  expect basis.members == [3, 0]
}
