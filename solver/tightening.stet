// Rules out solutions with fractions before the first cut, so that no branch has to. The frontier
// checks each step, as it does for a branch.

import ./branching { has_fraction }
import ../budget { Budget }
import ./frontier { Frontier }
import ./program { Multiple, Prices }
import ./simplex { CappedSum, Simplex }

const steps_per_entry = 4

// Each sum makes every later solve slower, and a long one much slower.
const max_rounds = 10
const sums_per_round = 5
const max_terms = 20

// If no column takes from a row, then none can add to it. Until those are held at 0, it looks as if
// they could make other columns larger, which then can't be capped. This may finish the search.
pub fn close_dead_ends(edit frontier: Frontier, edit budget: Budget) {
  claim frontier.follows(old frontier) and budget.left <= old budget.left

  var rows = List.filled(frontier.program.row_count, 1)
  for column in frontier.program.columns {
    for entry in column.entries {
      if entry.factor < 0 { rows[entry.row] = 0 }
    }
  }

  _ = closes(edit frontier, Prices { scale: 0, rows }, edit budget)
}

// If no other column can make one of these any larger, its range can end at its whole part. This
// may finish the search.
pub fn cap_columns(
  edit frontier: Frontier,
  edit simplex: Simplex,
  columns: [Size],
  edit budget: Budget,
) {
  claim frontier.follows(old frontier) and budget.left <= old budget.left

  for column in with_fractions(edit frontier, edit simplex, columns, edit budget) {
    prices = simplex.prices_to_cap(column, edit budget) else continue
    if closes(edit frontier, prices, edit budget) { return }
  }
}

// Adds sums that can be capped where these columns can't. This may finish the search.
pub fn cap_sums(
  edit frontier: Frontier,
  edit simplex: Simplex,
  columns: [Size],
  edit budget: Budget,
) {
  claim frontier.follows(old frontier) and budget.left <= old budget.left

  for _ in 0..max_rounds {
    uneven = with_fractions(edit frontier, edit simplex, columns, edit budget)
    sums = deepest_sums(simplex, uneven, edit budget)
    if sums.is_empty() { return }
    add_capped(edit frontier, sums, edit budget)
    if frontier.is_finished() { return }
    simplex.add_sums(frontier.program, edit budget)
  }
}

// Solves with fractions, and returns the columns that have one, or none if that ends the search.
fn with_fractions(
  edit frontier: Frontier,
  edit simplex: Simplex,
  columns: [Size],
  edit budget: Budget,
) -> List<Size> {
  claim frontier.follows(old frontier) and budget.left <= old budget.left

  relaxation = simplex.solve(frontier.current().ranges, edit budget)
  if closes(edit frontier, relaxation.prices, edit budget) { return [] }
  columns.filter(column => has_fraction(relaxation.values[column]))
}

fn deepest_sums(simplex: Simplex, columns: [Size], edit budget: Budget) -> List<CappedSum> {
  claim budget.left <= old budget.left

  var sums = Map<List<Multiple>, CappedSum>()
  for column in columns {
    for sum in simplex.capped_sums(column, edit budget) {
      if sum.terms.size <= max_terms { sums[sum.terms] = sum }
    }
  }

  sums.values().sorted_by(sum => -sum.depth).first_items(sums_per_round)
}

fn add_capped(edit frontier: Frontier, sums: [CappedSum], edit budget: Budget) {
  claim frontier.follows(old frontier) and budget.left <= old budget.left

  for CappedSum { terms, prices, .. } in sums {
    if not frontier.add_sum(terms) { continue }

    // The sum's own row stands in for its terms.
    var rows = copy prices.rows
    rows.grow_to(frontier.program.row_count - 1, 0)
    rows.push(-prices.scale)
    if closes(edit frontier, Prices { scale: 0, rows }, edit budget) { return }
  }
}

fn closes(edit frontier: Frontier, prices: Prices, edit budget: Budget) -> Bool {
  claim frontier.follows(old frontier) and budget.left <= old budget.left

  budget.spend(steps_per_entry * frontier.program.entry_count())
  frontier.try_to_close(prices)
}
