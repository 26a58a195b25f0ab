// Rules out solutions with fractions before the first cut, so that no branch has to. The frontier
// checks each step, as it does for a branch.

import ./branching { has_fraction }
import ../budget { Budget }
import ./frontier { Frontier }
import ./program { Prices }
import ./simplex { Simplex }

const steps_per_entry = 4

// `columns` are those whose fractions matter. This may finish the search.
pub fn tighten(
  edit frontier: Frontier,
  edit simplex: Simplex,
  columns: [Size],
  edit budget: Budget,
) {
  claim frontier.follows(old frontier) and budget.left <= old budget.left

  relaxation = simplex.solve(frontier.current().ranges, edit budget)
  if closes(edit frontier, relaxation.prices, edit budget) { return }

  // If no other column can make one any larger, its range can end at its whole part.
  for column in columns {
    if not has_fraction(relaxation.values[column]) { continue }
    prices = simplex.prices_to_cap(column, edit budget) else continue
    if closes(edit frontier, prices, edit budget) { return }
  }
}

fn closes(edit frontier: Frontier, prices: Prices, edit budget: Budget) -> Bool {
  claim frontier.follows(old frontier) and budget.left <= old budget.left

  budget.spend(steps_per_entry * frontier.program.entry_count())
  frontier.try_to_close(prices)
}
