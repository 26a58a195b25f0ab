// Shares the budget among the parts of a basket, so that no part can starve another.
//
// The part that has got least far goes next. Work can only be paused between turns, so a turn that
// passes its limit is cut short, and its part has to start again. The limits don't depend on the
// budget, so a longer search begins as a shorter one does.
//
// Say that one of p parts needs n steps. Until it's finished, each turn goes to a part that has
// reached at most n. So a turn under the common limit ends by step 6pn. Under its own limit, a part
// takes either its first share, or runs of up to 2n that at least double, which come to under 4n.
// If the budget is at least 10pn and the default, that part is therefore finished within it.

import ./budget { Budget, OutOfBudget, Outcome, default_budget }

const headroom = 6

// `run` is the steps that a part has taken since it last started. It's known to need `reached`.
data Progress { part: Size, run: Int = 0, reached: i128 = 0 }

fn is_behind(a: Progress, b: Progress) -> Bool { (a.reached, a.part) < (b.reached, b.part) }

// `advance` does a piece of a part's work, and returns true if that finishes it. If it fails, its
// next calls for that part have to do the same pieces again, from the first.
pub fn take_turns(
  count: Size,
  edit budget: Budget,
  advance: fn(Size, edit Budget) -> Bool fails OutOfBudget,
) {
  at_start = budget.left
  var waiting = Heap.of(List.filled_by(count, part => Progress { part }), is_behind)
  while waiting.pop(is_behind) is some(Progress { part, run, reached }) {
    if waiting.is_empty() {
      while not advance(part, edit budget) {}
      return
    }

    // Once every part has had its first share, a turn may take the rest of the default budget.
    first_share = default_budget / headroom / count
    own_limit = max(i128(first_share), 2 * reached) - run
    common_limit = reached * headroom * count - (at_start - budget.left)
    limit = max(own_limit, common_limit)

    var is_finished = false
    Outcome { needed, was_cut_short } =
      budget.within(limit, (edit share) => { is_finished = advance(part, edit share) })
    if is_finished { continue }
    next_run = if was_cut_short { 0 } else { Int(run + needed) }
    waiting.push(Progress { part, run: next_run, reached: max(reached, run + needed) }, is_behind)
  }
}
