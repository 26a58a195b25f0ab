// Chooses where to cut a branch in two.

import ./frontier { Cut }
import ./program { Range }

// A value that's nearer than this to a whole number counts as that number.
pub const min_fraction = 1e-6

// Cuts at the decision whose value is furthest from a whole number, if any has a fraction.
pub fn cut_at_fraction(ranges: [Range], values: [F64], decision_count: Size) -> Cut? {
  var best: Cut? = none, top_score = min_fraction
  for column, range in ranges[..decision_count] {
    score = (values[column] - values[column].round()).abs()
    if range.low < range.high and score > top_score {
      (best, top_score) = (cut_at(column, range, values[column]), score)
    }
  }

  best
}

fn cut_at(column: Size, range: Range, value: F64) -> Cut {
  Cut { column, below: value.floor().to_int_clamped(range.low, range.high - 1) }
}

// For when the numbers are too large for floats to say where to cut.
pub fn cut_in_half(ranges: [Range]) -> Cut {
  column = ranges.find_where(range => range.low < range.high) else panic("no range can be cut")
  Cut { column, below: Int((i128(ranges[column].low) + ranges[column].high).floor_div(2)) }
}
