// Spends the budget on a basket's contests, and gathers their answers.

import ./attempt { Attempt }
import ./basket { Item, Quantity, Rule }
import ./budget { Budget, OutOfBudget }
import ./contests { Contest, best_of_each_is_best, is_split, same_bundles_are_allowed, split }
import ./grouping { Bundle, is_allowed, none_saves_more, pick_count, saving_of }
import ./turns { take_turns }

pub data Plan { bundles: List<Bundle>, is_best: Bool, steps: Quantity }

// The bundles are in the order of their rules.
pub fn plan(items: [Item], rules: [Rule], max_steps: Quantity) -> Plan {
  claim is_allowed(items, rules, result.bundles)
  claim if result.is_best { none_saves_more(items, rules, saving_of(result.bundles)) }
  claim pick_count(result.bundles) <= result.steps

  var contests = split(items, rules)
  contests.sort_by(contest => contest.items.size + contest.rules.size)
  prove is_split(contests, items, rules)

  spec all_contests = contests
  var attempts = List<Attempt>()
  for done, contest in take contests {
    invariant are_for(attempts, all_contests[..done]) and picks_in(attempts) == 0

    attempts.push(Attempt.new(contest))
  }

  var budget = Budget.new(max_steps)
  work_on(edit attempts, edit budget) catch OutOfBudget {}
  prove identical(contests_of(attempts), all_contests)

  var bundles = cheapest_bundles(attempts, items, rules)
  bundles.sort_by(bundle => bundle.rule)
  is_best = attempts.all(attempt => attempt.is_finished())
  prove if is_best { none_saves_more(items, rules, savings_of(attempts).sum()) } by {
    best_of_each_is_best(all_contests, items, rules, savings_of(attempts))
  }

  Plan { bundles, is_best, steps: max_steps - budget.left }
}

spec fn are_for(attempts: [Attempt], contests: [Contest]) -> Bool {
  attempts.size == contests.size
    and every at, contest in contests { identical(attempts[at].contest, contest) }
}

spec fn contests_of(attempts: [Attempt]) -> List<Contest> {
  attempts.map(attempt => attempt.contest)
}

spec fn savings_of(attempts: [Attempt]) -> List<Int> {
  attempts.map(attempt => saving_of(attempt.cheapest))
}

spec fn picks_in(attempts: [Attempt]) -> Int {
  attempts.sum(attempt => pick_count(attempt.cheapest))
}

// The contests take turns, the smallest first. Each one's first turn is for its greedy answer.
fn work_on(edit attempts: [Attempt], edit budget: Budget) {
  claim are_for(attempts, contests_of(old attempts))
  claim picks_in(attempts) - picks_in(old attempts) <= old budget.left - budget.left

  take_turns(attempts.size, edit budget, (at, edit share) => {
    invariant picks_in(attempts) - picks_in(old attempts) <= old budget.left - budget.left

    attempts[at].advance(edit share)
    attempts[at].is_finished()
  })
}

// Joins the contests' groupings into one for the basket.
fn cheapest_bundles(attempts: [Attempt], items: [Item], rules: [Rule]) -> List<Bundle> {
  proved require is_split(contests_of(attempts), items, rules)
  claim is_allowed(items, rules, result) and saving_of(result) == savings_of(attempts).sum()
  claim pick_count(result) == picks_in(attempts)

  var bundles = List<Bundle>()
  for done, attempt in attempts {
    invariant every later in done..attempts.size {
      attempts[later].contest.is_untouched_by(bundles)
    }

    found = attempt.bundles_in_basket()
    proof same_bundles_are_allowed(attempt.contest, items, rules, attempt.cheapest, found)
    prove every later in done + 1..attempts.size { attempts[later].contest.is_untouched_by(found) }
    bundles.append(found)
  }

  bundles
}
