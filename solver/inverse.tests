fn solved(inverse: Inverse, vector: [F64]) -> List<F64> {
  var result = copy vector
  inverse.solve(edit result)
  result
}

// The inverse of the matrix whose columns are [2, 1, 0], [0, 1, 0] and [2, 0, 4].
fn sample() -> Inverse {
  var inverse = Inverse.identity(0.0)
  inverse.replace_column(0, solved(inverse, [2.0, 1.0, 0.0]))
  inverse.replace_column(2, solved(inverse, [2.0, 0.0, 4.0]))
  inverse
}

expect solved(Inverse.identity(0.0), [1.0, 2.0]) == [1.0, 2.0]
expect solved(sample(), [8.0, 3.0, 12.0]) == [1.0, 2.0, 3.0]

test "a sum of rows is taken apart" {
  var vector = [4.0, 2.0, 14.0]
  sample().solve_transposed(edit vector)
  expect vector == [1.0, 2.0, 3.0]
}

test "a column can be replaced twice" {
  var inverse = sample()
  inverse.replace_column(0, solved(inverse, [1.0, 0.0, 0.0]))
  expect solved(inverse, [7.0, 2.0, 12.0]) == [1.0, 2.0, 3.0]
}
