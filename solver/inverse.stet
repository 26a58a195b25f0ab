// The inverse of a sparse square matrix whose columns are replaced one at a time. It's kept as the
// list of those replacements, which is known as the product form.

// A number in a sparse vector.
pub data Term { at: Size, value: F64 }

// Column `at` was replaced by one that solved to `pivot` there, and to `others` elsewhere.
data Replacement { at: Size, pivot: F64, others: List<Term> }

// `steps` is the most work that a solve can take. Numbers as small as `negligible` are taken to be
// rounding errors.
pub type Inverse { replacements: List<Replacement>, negligible: F64, pub readonly steps: Size }

pub fn Inverse.identity(negligible: F64) -> Inverse {
  Inverse { replacements: [], negligible, steps: 0 }
}

// Replaces a column of the matrix. `solved` is the new column, after a call to `solve`.
pub fn Inverse.replace_column(edit self, at: Size, solved: [F64]) {
  var others = List<Term>()
  for row, value in solved {
    if value.abs() > @negligible and row != at { others.push(Term { at: row, value }) }
  }

  @steps += 1 + others.size
  @replacements.push(Replacement { at, pivot: solved[at], others })
}

// Changes a vector to the multiples of the matrix's columns that add up to it.
pub fn Inverse.solve(self, edit vector: [F64]) {
  for replacement in @replacements {
    if vector[replacement.at] == 0.0 { continue }
    multiple = vector[replacement.at] / replacement.pivot
    vector[replacement.at] = multiple
    for term in replacement.others { vector[term.at] -= multiple * term.value }
  }
}

// Changes a vector to the multiples of the matrix's rows that add up to it.
pub fn Inverse.solve_transposed(self, edit vector: [F64]) {
  for replacement in reverse @replacements {
    var rest = vector[replacement.at]
    for term in replacement.others { rest -= vector[term.at] * term.value }
    vector[replacement.at] = rest / replacement.pivot
  }
}
