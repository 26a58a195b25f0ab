// Spends the budget on a basket's contests, and gathers their answers.

import ./basket { Item, Quantity, Rule }
import ./budget { Budget, OutOfBudget }
import ./contests { Contest }
import ./greedy
import ./grouping { Bundle }
import ./network { Network }
import ./solver/search { Search }

pub data Plan { bundles: List<Bundle>, is_best: Bool, steps: Quantity }

// The work on one contest. The search starts once the greedy answer is complete.
type Attempt {
  contest: Contest,
  network: Network,
  greedy: List<Bundle> = [],
  search: Search? = none,
}

// The bundles are in the order of their rules.
pub fn plan(items: [Item], rules: [Rule], max_steps: Quantity) -> Plan {
  var attempts = List<Attempt>()
  for contest in take contests.split(items, rules) {
    network = Network.new(contest)
    attempts.push(Attempt { contest, network })
  }

  attempts.sort_by(attempt => attempt.contest.items.size + attempt.contest.rules.size)

  var budget = Budget.new(max_steps)
  work_on(edit attempts, edit budget) catch OutOfBudget {}

  var bundles = attempts.flat_map(attempt => attempt.best_bundles())
  bundles.sort_by(bundle => bundle.rule)
  is_best = attempts.all(attempt => attempt.is_finished())
  Plan { bundles, is_best, steps: max_steps - budget.left }
}

// Every contest gets a greedy answer before any is searched. Then the searches take turns, so that
// a hard one can't keep the budget from the others.
fn work_on(edit attempts: [Attempt], edit budget: Budget) {
  for edit attempt in attempts { attempt.start(edit budget) }

  var unfinished = List.filled_by(attempts.size, at => at)
  while not unfinished.is_empty() {
    for at in unfinished {
      edit search = attempts[at].search else panic("every search has started")
      search.advance(edit budget)
    }

    unfinished.retain(at => not attempts[at].is_finished())
  }
}

fn Attempt.start(edit self, edit budget: Budget) {
  greedy.add_bundles(@contest, edit @greedy, edit budget)
  @search = Search.new(@network.program(@contest), @greedy.sum(bundle => bundle.saving))
}

fn Attempt.is_finished(self) -> Bool { @search is some(search) and search.frontier.is_finished() }

fn Attempt.best_bundles(self) -> List<Bundle> {
  if @search is some(search) and search.frontier.best is some(solution) {
    @network.bundles(@contest, solution).map(bundle => @contest.in_basket(bundle))
  } else {
    @greedy.map(bundle => @contest.in_basket(bundle))
  }
}
