// Turns a solution with fractions into a good one without, long before the search would reach one.

import ./branching { min_fraction }
import ../budget { Budget }
import ./program { Range }
import ./simplex { Simplex }

// Keeps the whole part of every decision, so that only a little is left to decide, however large
// the quantities are. Then it tries one more of the decision with the largest fraction, and solves
// again. Returns none if that can't beat `to_beat`.
pub fn round_off(
  edit simplex: Simplex,
  take ranges: List<Range>,
  decision_count: Size,
  to_beat: i128,
  edit budget: Budget,
) -> List<Int>? {
  claim budget.left <= old budget.left

  var relaxation = simplex.solve(ranges, edit budget)
  while relaxation.might_beat(to_beat) {
    column = keep_whole_parts(edit ranges[..decision_count], relaxation.values)
      else return relaxation.rounded()
    whole = ranges[column].low
    ranges[column].low = whole + 1
    relaxation = simplex.solve(ranges, edit budget)
    if not relaxation.might_beat(to_beat) {
      ranges[column] = Range { low: whole, high: whole }
      relaxation = simplex.solve(ranges, edit budget)
    }
  }

  none
}

// Returns the column with the largest fraction left over, if any has one.
fn keep_whole_parts(edit ranges: [Range], values: [F64]) -> Size? {
  var chosen: Size? = none, largest = min_fraction
  for column in 0..ranges.size {
    edit range = ranges[column]
    range.low = (values[column] + min_fraction).floor().to_int_clamped(range.low, range.high)
    fraction = values[column] - F64(range.low)
    if fraction > largest and range.low < range.high { (chosen, largest) = (column, fraction) }
  }

  chosen
}
