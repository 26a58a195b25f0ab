// The work on one contest, and the cheapest grouping that it has found.

import ./budget { Budget, OutOfBudget }
import ./contests { Contest }
import ./greedy
import ./grouping { Bundle }
import ./network { Network }
import ./solver/search { Search }

// The search starts once the greedy answer is complete.
pub type Attempt {
  pub readonly contest: Contest,
  network: Network,
  cheapest: List<Bundle> = [],
  search: Search? = none,
}

pub fn Attempt.new(take contest: Contest) -> Attempt {
  network = Network.new(contest)
  Attempt { contest, network }
}

pub fn Attempt.start(edit self, edit budget: Budget) {
  greedy.add_bundles(@contest, edit @cheapest, edit budget)
  @search = Search.new(@network.program(@contest), @cheapest.sum(bundle => bundle.saving))
}

// Explores one branch, and keeps what that finds even if the budget runs out partway.
pub fn Attempt.advance(edit self, edit budget: Budget) {
  edit search = @search else panic("the search has started")
  var stop: OutOfBudget? = none
  search.advance(edit budget) catch failure { stop = failure }

  // A solution's bundles save more than it gains if any that lose money are left out. So the one
  // that gains most may not be the cheapest, and each has to be read.
  for solution in search.take_finds() {
    keep_cheaper(edit @cheapest, @network.bundles(@contest, solution))
  }

  if stop is some(failure) { fail failure }
}

fn keep_cheaper(edit kept: List<Bundle>, take found: List<Bundle>) {
  if found.sum(bundle => bundle.saving) >= kept.sum(bundle => bundle.saving) { kept = found }
}

pub fn Attempt.is_finished(self) -> Bool {
  @search is some(search) and search.frontier.is_finished()
}

pub fn Attempt.bundles_in_basket(self) -> List<Bundle> {
  @cheapest.map(bundle => @contest.in_basket(bundle))
}
