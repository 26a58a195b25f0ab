// Spends the budget on a basket's contests, and gathers their answers.

import ./attempt { Attempt }
import ./basket { Item, Quantity, Rule }
import ./budget { Budget, OutOfBudget }
import ./contests
import ./grouping { Bundle }

pub data Plan { bundles: List<Bundle>, is_best: Bool, steps: Quantity }

// The bundles are in the order of their rules.
pub fn plan(items: [Item], rules: [Rule], max_steps: Quantity) -> Plan {
  var attempts = List<Attempt>()
  for contest in take contests.split(items, rules) { attempts.push(Attempt.new(contest)) }

  attempts.sort_by(attempt => attempt.contest.items.size + attempt.contest.rules.size)

  var budget = Budget.new(max_steps)
  work_on(edit attempts, edit budget) catch OutOfBudget {}

  var bundles = attempts.flat_map(attempt => attempt.bundles_in_basket())
  bundles.sort_by(bundle => bundle.rule)
  is_best = attempts.all(attempt => attempt.is_finished())
  Plan { bundles, is_best, steps: max_steps - budget.left }
}

// Every contest gets a greedy answer before any is searched. Then the searches take turns, so that
// a hard one can't keep the budget from the others.
fn work_on(edit attempts: [Attempt], edit budget: Budget) {
  for edit attempt in attempts { attempt.start(edit budget) }

  var unfinished = List.filled_by(attempts.size, at => at)
  while not unfinished.is_empty() {
    for at in unfinished { attempts[at].advance(edit budget) }

    unfinished.retain(at => not attempts[at].is_finished())
  }
}
