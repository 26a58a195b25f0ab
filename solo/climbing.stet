// Looks for the peak of a function by trying only a few of its points.

import ../budget { OutOfBudget }

// How many even steps the first pass takes.
const first_steps = 8

// Each point costs a whole grouping, so the climb stops once its step is this many times smaller
// than the best point. That's under 1%, which is little beside the 5% that a quote may lose.
const precision = 128

// Of two that are equally high, the one that's further along counts as higher.
data Point { height: i128, at: Int }

Point is Ordered

// Tries a few points from `most` down to 0, and then ever nearer ones around the highest. It
// returns nothing, since `height_at` keeps what it finds.
pub fn climb(most: Int, height_at: fn(Int) -> i128 fails OutOfBudget) {
  var step = max(most.ceil_div(first_steps), 1), peak = Point { height: height_at(most), at: most }
  for below in 1..=most / step {
    at = most - below * step
    peak = max(peak, Point { height: height_at(at), at })
  }

  while step > max(peak.at / precision, 1) {
    step = step.ceil_div(2)
    middle = peak.at
    for offset in [-step, step] {
      if not (-middle <= offset <= most - middle) { continue }
      at = middle + offset
      peak = max(peak, Point { height: height_at(at), at })
    }
  }
}
