// The work on one contest, and the cheapest grouping that it has found.
//
// A run of that work goes through these turns, with one call of `advance` for each:
// 1. It finds the greedy answer.
// 2. It tries the solos, builds the network and begins the search.
// 3. It advances the search, in as many turns as that takes to finish.
//
// At the end of any turn, a search that was misled by its tiers begins again with finer ones.

import ./budget { Budget, steps_to_build }
import ./cheaper { Tie, keep_cheaper }
import ./contests { Contest }
import ./greedy
import ./grouping { Bundle, is_allowed, none_saves_more, pick_count, saving_of }
import ./network { Network }
import ./solos
import ./solver/search { Search }
import ./tiers { Tier, are_tiers_for, finer_tiers, first_tiers }

// Of the groupings that reach an attempt and tie, the latest is kept.
const on_tie = Tie.take_new

pub type Attempt {
  pub readonly contest: Contest,
  pub readonly cheapest: List<Bundle> = [],
  stage: Stage = :unstarted,
}
  claim is_allowed(@contest.items, @contest.rules, @cheapest)
  claim @stage.is_for(@contest, saving_of(@cheapest))

  // More work never gives a higher total.
  claim every method {
    identical(@contest, old @contest) and saving_of(@cheapest) >= saving_of(old @cheapest)
  }

// How far the current run has got, with the most that it has saved. A run goes by that, and not by
// what earlier runs found, so that each takes the same steps.
type Stage = unstarted | has_greedy_saving(Int) | searching(Work)

spec fn Stage.is_for(self, contest: Contest, kept_saving: Int) -> Bool {
  match self {
    :unstarted => true
    :has_greedy_saving(saving) => saving <= kept_saving
    :searching(work) => work.is_for(contest) and work.saving <= kept_saving
  }
}

// A network, and the search of its program. Between calls, all of its finds have been read.
data Work { saving: Int, network: Network, search: Search }

spec fn Work.is_for(self, contest: Contest) -> Bool {
  @network.is_for(contest)
    and @network.is_solved_by(contest, @search.frontier.original)
    and @search.frontier.finds.is_empty()
    and @saving >= @search.frontier.best_gain
}

pub fn Attempt.new(take contest: Contest) -> Attempt { Attempt { contest } }

// Takes the next turn, and keeps what it finds. If the budget runs out, the attempt is left as
// unstarted, so its next turn begins a new run.
pub fn Attempt.advance(edit self, edit budget: Budget) {
  claim pick_count(@cheapest) - pick_count(old @cheapest) <= old budget.left - budget.left

  stage = replace(edit @stage, :unstarted)
  match take stage {
    :unstarted => @find_greedy_answer(edit budget)
    :has_greedy_saving(greedy_saving) => {
      saving = @try_solos(greedy_saving, edit budget)
      first = first_tiers(@contest.items, @contest.rules, edit budget)
      work = Work.new(@contest, first, saving, edit budget)
      @search_further(work, edit budget)
    }
    :searching(work) => @search_further(work, edit budget)
  }
}

fn Attempt.find_greedy_answer(edit self, edit budget: Budget) {
  claim pick_count(@cheapest) - pick_count(old @cheapest) <= old budget.left - budget.left

  var found = List<Bundle>()
  greedy.add_bundles(@contest, edit found, edit budget) catch short {
    _ = keep_cheaper(edit @cheapest, found, on_tie)
    fail short
  }

  @stage = :has_greedy_saving(keep_cheaper(edit @cheapest, found, on_tie))
}

// A solo is passed over unless it beats the rest of this run, so unlike the search, it never
// replaces one of the run's groupings on a tie. Returns the most that has been saved in this run.
fn Attempt.try_solos(edit self, so_far: Int, edit budget: Budget) -> Int {
  proved require @stage is :unstarted, so_far <= saving_of(@cheapest)
  claim pick_count(@cheapest) - pick_count(old @cheapest) <= old budget.left - budget.left
  claim budget.left <= old budget.left and @stage is :unstarted
  claim if succeeds { result <= saving_of(@cheapest) }

  if not solos.are_worth_trying(@contest) { return so_far }
  var saving = so_far
  for leader in 0..@contest.rules.size {
    found = solos.led_by(@contest, leader, edit budget)
    if found.sum(bundle => bundle.saving) > saving {
      saving = keep_cheaper(edit @cheapest, found, on_tie)
    }
  }

  saving
}

// Advances the search once, and keeps the groupings that it finds. It's inlined so that a Work,
// which is large, isn't moved again on every turn.
inline fn Attempt.search_further(edit self, take work: Work, edit budget: Budget) {
  proved require @stage is :unstarted, work.is_for(@contest), work.saving <= saving_of(@cheapest)
  claim pick_count(@cheapest) - pick_count(old @cheapest) <= old budget.left - budget.left

  var Work { saving, network, search } = take work
  search.advance(edit budget)
  finds = search.take_finds()
  for found in take read_each(finds, network, @contest, edit budget) {
    saving = max(saving, keep_cheaper(edit @cheapest, found, on_tie))
  }

  // A search that has counted on too large a saving may have ruled out the best grouping.
  if finds.last() is some(solution) and saving < search.frontier.best_gain {
    @stage = :searching(with_finer_tiers(@contest, network.tiers, solution, saving, edit budget))
  } else {
    @stage = :searching(Work { saving, network, search })
  }
}

// Builds the network for these tiers, and a search that has to beat `saving`.
fn Work.new(contest: Contest, take tiers: List<Tier>, saving: Int, edit budget: Budget) -> Work {
  proved require are_tiers_for(tiers, contest.items, contest.rules)
  claim budget.left <= old budget.left
  claim if succeeds {
    result.is_for(contest)
      and result.saving == saving
      and result.search.frontier.best_gain == saving
  }

  network = Network.new(contest, tiers, edit budget)
  written = network.limited_program(contest, edit budget)
  search = if network.tells_prices_apart() {
    totals = network.totals(contest, written.columns.size)
    Search.thorough(written, totals, saving, edit budget)
  } else {
    Search.new(written, saving)
  }

  Work { saving, network, search }
}

// Begins the work again, after splitting the rough tiers that the solution used.
fn with_finer_tiers(
  contest: Contest,
  rough: [Tier],
  solution: [Int],
  saving: Int,
  edit budget: Budget,
) -> Work {
  proved require are_tiers_for(rough, contest.items, contest.rules)
  claim budget.left <= old budget.left
  claim if succeeds { result.is_for(contest) and result.saving == saving }

  finer = finer_tiers(rough, solution, contest.items, contest.rules, edit budget)
  budget.spend(steps_to_build * solution.size)
  Work.new(contest, finer, saving, edit budget)
}

// A solution's bundles save more than it gains if any that lose money are left out. So the one that
// gains most may not be the cheapest, and each has to be read.
fn read_each(
  solutions: [List<Int>],
  network: Network,
  contest: Contest,
  edit budget: Budget,
) -> List<List<Bundle>> {
  proved require network.is_for(contest),
    every solution in solutions { network.starts_with_flow(contest, solution) }
  claim budget.left <= old budget.left
  claim if succeeds {
    result.size == solutions.size and every at, found in result {
      is_allowed(contest.items, contest.rules, found)
        and (if network.has_only_fixed_price_rules(contest) {
          saving_of(found) >= network.gain_of_flow(contest, solutions[at][..network.column_count()])
        })
        and pick_count(found) <= old budget.left - budget.left
    }
  }

  var groupings = List<List<Bundle>>()
  for solution in solutions {
    groupings.push(network.bundles(contest, solution[..network.column_count()], edit budget))
  }

  groupings
}

pub fn Attempt.is_finished(self) -> Bool {
  claim if result {
    none_saves_more(@contest.items, @contest.rules, saving_of(@cheapest))
  }

  @stage is :searching(work) and work.search.frontier.is_finished()
}

pub fn Attempt.bundles_in_basket(self) -> List<Bundle> {
  claim @contest.are_same_bundles(@cheapest, result) and pick_count(result) == pick_count(@cheapest)

  @cheapest.map(bundle => @contest.in_basket(bundle))
}
