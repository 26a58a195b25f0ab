// Chooses where to cut a branch in two.

import ./frontier { Cut, Origin }
import ./program { Range }

// A value that's nearer than this to a whole number counts as that number.
pub const min_fraction = 1e-6

pub fn has_fraction(value: F64) -> Bool {
  min_fraction < value - value.floor() < 1.0 - min_fraction
}

// Remembers how much gain was lost by moving each column up or down (its "pseudocosts"). A cut that
// loses a lot on both sides is soon closed.
pub type History {
  by_move: Map<(Size, Bool), Mean> = Map(),
  overall: Mean = Mean { sum: 1.0, count: 1 },
}

data Mean { sum: F64 = 0.0, count: Int = 0 }

fn Mean.add(edit self, value: F64) {
  @sum += value
  @count += 1
}

pub fn History.new() -> History { History {} }

// Notes what a branch turned out to gain, with fractions.
pub fn History.learn(edit self, origin: Origin, gain: F64) {
  column = origin.cuts.last() else return
  if origin.move.abs() < min_fraction { return }
  rate = max(origin.hope - gain, 0.0) / origin.move.abs()
  @by_move.get_or_insert((column, origin.move > 0.0), Mean {}).add(rate)
  @overall.add(rate)
}

// This is never 0, so that a side that loses nothing doesn't hide what the other side loses.
fn History.expected_loss(self, column: Size, move: F64) -> F64 {
  mean = @by_move.get((column, move > 0.0)) else @overall
  move.abs() * (mean.sum / F64(mean.count) + 0.01)
}

// Cuts at the most promising of these columns whose value has a fraction, if any has.
pub fn History.cut_at_fraction(self, columns: [Size], ranges: [Range], values: [F64]) -> Cut? {
  var best: Cut? = none, top_score = 0.0
  for column in columns {
    if not has_fraction(values[column]) { continue }
    fraction = values[column] - values[column].floor()
    score = @expected_loss(column, -fraction) * @expected_loss(column, 1.0 - fraction)
    if score > top_score and cut_at(column, ranges[column], values[column]) is some(cut) {
      (best, top_score) = (cut, score)
    }
  }

  best
}

// Returns none if the range has only one value.
pub fn cut_at(column: Size, range: Range, value: F64) -> Cut? {
  if range.low >= range.high { return none }
  below = value.floor().to_int_clamped(range.low, range.high - 1)
  Cut { column, below, fraction: (value - F64(below)).clamp(0.0, 1.0) }
}

// For when the numbers are too large for floats to say where to cut.
pub fn cut_in_half(ranges: [Range]) -> Cut {
  column = ranges.find_where(range => range.low < range.high) else panic("no range can be cut")
  below = Int((i128(ranges[column].low) + ranges[column].high).floor_div(2))
  Cut { column, below, fraction: 0.5 }
}
