// A program's matrix in floats, and a basis: one column for each row, whose values can be solved
// for to balance the rows, whatever the other columns' values are.

import ../budget { Budget }
import ./inverse { Inverse, Term }
import ./program { Program }

// In a matrix of ones, dividing by less than the first of these would magnify rounding errors too
// much, and less than the second is one of those errors.
const pivot_limit = 1e-9
const error_limit = 1e-11

// After the program's own columns, there's a filler for each row, which has a 1 in that row. The
// fillers make up the first basis. `members` has the basis's columns, by position.
//
// One unit of an item is only a billionth of a bundle that takes a billion, and that's no rounding
// error. So the limits above are divided by the `largest` number in the matrix.
pub type Basis {
  pub readonly columns: List<List<Term>>,
  pub readonly members: List<Size>,
  rows: List<List<Term>>,
  largest: F64,
  inverse: Inverse,
  exchanges: Size = 0,
}

pub fn Basis.new(program: Program) -> Basis {
  var columns = program.columns.map(column => {
    column.entries.map(entry => Term { at: entry.row, value: F64(entry.factor) })
  })

  for row in 0..program.row_count { columns.push([Term { at: row, value: 1.0 }]) }

  var rows = List.filled(program.row_count, List<Term>())
  for at, column in columns {
    for term in column { rows[term.at].push(Term { at, value: term.value }) }
  }

  members = List.filled_by(rows.size, row => Size(program.columns.size + row))
  var largest = 1.0
  for column in columns { largest = max(largest, magnitude(column)) }

  Basis { columns, members, rows, largest, inverse: Inverse.identity(error_limit / largest) }
}

// The most that a row changes when this column's value changes by 1, or 1 if it's in no row.
pub fn magnitude(column: [Term]) -> F64 {
  var largest = 1.0
  for term in column { largest = max(largest, term.value.abs()) }
  largest
}

// The smallest number that it's safe to divide by.
pub fn Basis.min_pivot(self) -> F64 { pivot_limit / @largest }

// The basis for a program that has had sums added. Their columns join the members.
pub fn Basis.with_sums(self, program: Program, edit budget: Budget) -> Basis {
  added = program.row_count - @rows.size
  first = program.columns.size - added
  var basis = Basis.new(program)
  basis.members = @members.map(column => Size(if column < first { column } else { column + added }))
  for sum in first..program.columns.size { basis.members.push(sum) }

  basis.rebuild(edit budget)
  basis
}

// Adds a multiple of a column to a vector that has a number for each row.
pub fn Basis.add_column(self, column: Size, multiple: F64, edit vector: [F64]) {
  for term in @columns[column] { vector[term.at] += multiple * term.value }
}

pub fn Basis.zeros(self) -> List<F64> { List.filled(@rows.size, 0.0) }

// The multiples of the members that add up to a vector.
pub fn Basis.solve(self, take vector: List<F64>, edit budget: Budget) -> List<F64> {
  budget.spend(vector.size + @inverse.steps)
  @inverse.solve(edit vector)
  vector
}

pub fn Basis.solve_column(self, column: Size, edit budget: Budget) -> List<F64> {
  var vector = @zeros()
  @add_column(column, 1.0, edit vector)
  @solve(vector, edit budget)
}

// The prices for the rows at which each member costs its target.
pub fn Basis.prices_for(self, take targets: List<F64>, edit budget: Budget) -> List<F64> {
  budget.spend(targets.size + @inverse.steps)
  @inverse.solve_transposed(edit targets)
  targets
}

// What each column costs at these prices.
pub fn Basis.costs_at(self, prices: [F64], edit budget: Budget) -> List<F64> {
  claim budget.left <= old budget.left

  budget.spend(@columns.size)
  var costs = List.filled(@columns.size, 0.0)
  for row, price in prices {
    if price == 0.0 { continue }
    budget.spend(@rows[row].size)
    for term in @rows[row] { costs[term.at] += price * term.value }
  }

  costs
}

// Puts a column in place of a member. `solved` is what `solve_column` returned for it.
pub fn Basis.exchange(edit self, position: Size, column: Size, solved: [F64]) {
  @inverse.replace_column(position, solved)
  @members[position] = column
  @exchanges += 1
}

// Each exchange makes the inverse slower and less accurate. A large one takes longer to rebuild, so
// it's kept for longer.
pub fn Basis.is_worn(self) -> Bool { @exchanges > 30 + @rows.size / 8 }

// Works out the inverse again. The members may change places, and a filler replaces any that
// rounding errors had let in although it depends on the others.
pub fn Basis.rebuild(edit self, edit budget: Budget) {
  claim budget.left <= old budget.left

  first_filler = @columns.size - @rows.size
  var waiting = @members.filter(column => column < first_filler)
  waiting.sort_by(column => @columns[column].size)  // This keeps the inverse sparse.

  var is_taken = List.filled(@rows.size, false)
  for column in @members {
    if column >= first_filler { is_taken[column - first_filler] = true }
  }

  @members = List.filled_by(@rows.size, row => Size(first_filler + row))
  @inverse = Inverse.identity(error_limit / @largest)
  for column in waiting {
    solved = @solve_column(column, edit budget)
    position = largest_free(solved, is_taken, @min_pivot()) else continue
    @exchange(position, column, solved)
    is_taken[position] = true
  }

  @exchanges = 0
}

fn largest_free(solved: [F64], is_taken: [Bool], min_pivot: F64) -> Size? {
  var best: Size? = none, largest = min_pivot
  for position, value in solved {
    if value.abs() > largest and not is_taken[position] {
      (best, largest) = (position, value.abs())
    }
  }

  best
}
