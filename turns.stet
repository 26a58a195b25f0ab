// Shares the budget among the contests of a basket, so that none can starve another.
//
// The contest that has got least far goes next. Work can only be paused between turns, so a turn
// that passes its limit is cut short, and its contest has to start again. The limits don't depend
// on the budget, so a longer search begins as a shorter one does. A turn's limit is the larger of
// the contest's own limit and a common one.
//
// Say that one of c contests needs n steps, and that the budget is at least the default and at
// least `promised_factor` * c * n. This is why that contest is finished within the budget:
// - Until it's finished, each turn goes to a contest that has reached at most n.
// - So any turn under the common limit ends by step `common_factor` * c * n.
// - Under its own limit, a contest takes either its first share, or runs of up to 2n that at least
//   double, which come to under `own_factor` * n.
// - Those two factors add up to the promised one. The first shares are small enough too, since all
//   of them come to a smaller fraction of the default budget than own limits are allowed.

import ./budget { Budget, OutOfBudget, Outcome, default_budget }

// NOTES.md promises to finish a contest that needs a tenth of an equal share of the budget.
const promised_factor = 10

// Runs of 2n, n, n / 2 and so on come to under 4n.
const own_factor = 4

// The common limit gets all that's left, so that as few turns as possible are cut short.
const common_factor = promised_factor - own_factor

// `run` is the steps that a contest has taken since it last started. It's known to need `reached`.
data Progress { contest: Size, run: Int = 0, reached: i128 = 0 }

fn is_behind(a: Progress, b: Progress) -> Bool { (a.reached, a.contest) < (b.reached, b.contest) }

// The most steps that the contest's next turn may take, when all `count` of them have spent this
// many.
fn Progress.turn_limit(self, count: Size, spent: Int) -> i128 {
  // Once every contest has had this, the common limit lets a turn take the rest of the default
  // budget.
  first_share = default_budget / common_factor / count
  own_limit = max(i128(first_share), 2 * @reached) - @run
  common_limit = @reached * common_factor * count - spent
  max(own_limit, common_limit)
}

fn Progress.after(self, turn: Outcome) -> Progress {
  steps = @run + turn.needed
  run = if turn.was_cut_short { 0 } else { Int(steps) }
  Progress { contest: @contest, run, reached: max(@reached, steps) }
}

// `advance` does a piece of a contest's work, and returns true if that finishes it. If it fails,
// its next calls for that contest have to do the same pieces again, from the first.
pub fn take_turns(
  count: Size,
  edit budget: Budget,
  advance: fn(Size, edit Budget) -> Bool fails OutOfBudget,
) {
  at_start = budget.left
  var waiting = Heap.of(List.filled_by(count, contest => Progress { contest }), is_behind)
  while waiting.pop(is_behind) is some(next) {
    // The last contest has no other to starve.
    if waiting.is_empty() {
      while not advance(next.contest, edit budget) {}
      return
    }

    var is_finished = false
    limit = next.turn_limit(count, at_start - budget.left)
    turn = budget.within(limit, (edit share) => { is_finished = advance(next.contest, edit share) })
    if not is_finished { waiting.push(next.after(turn), is_behind) }
  }
}
