// The work on one contest, and the cheapest grouping that it has found.

import ./budget { Budget, steps_to_build }
import ./cheaper { Tie, keep_cheaper }
import ./contests { Contest }
import ./greedy
import ./grouping { Bundle, is_allowed, none_saves_more, pick_count, saving_of }
import ./network { Network }
import ./solos
import ./solver/search { Search }
import ./tiers { Tier, are_tiers_for, finer_tiers, first_tiers }

// Of the groupings that reach an attempt and tie, the latest is kept.
const on_tie = Tie.take_new

// If the budget runs out, the run is dropped, and the next one starts from the beginning.
pub type Attempt {
  pub readonly contest: Contest,
  pub readonly cheapest: List<Bundle> = [],
  run: Run? = none,
}
  claim is_allowed(@contest.items, @contest.rules, @cheapest)
  claim if @run is some(run) { run.is_for(@contest) and saving_of(@cheapest) >= run.saving }

  // More work never gives a higher total.
  claim every method {
    identical(@contest, old @contest) and saving_of(@cheapest) >= saving_of(old @cheapest)
  }

// A run goes by the most that it has saved itself, and not by what earlier runs found, so that each
// takes the same steps. Its work starts once the greedy answer is complete.
data Run { saving: Int, work: Work? = none }

spec fn Run.is_for(self, contest: Contest) -> Bool {
  if @work is some(work) {
    work.is_for(contest) and @saving >= work.search.frontier.best_gain
  } else {
    true
  }
}

// A network, and the search of its program. Between calls, all of its finds have been read.
data Work { network: Network, search: Search }

spec fn Work.is_for(self, contest: Contest) -> Bool {
  @network.is_for(contest)
    and @network.is_solved_by(contest, @search.frontier.original)
    and @search.frontier.finds.is_empty()
}

fn Work.new(contest: Contest, take tiers: List<Tier>, to_beat: Int, edit budget: Budget) -> Work {
  proved require are_tiers_for(tiers, contest.items, contest.rules)
  claim budget.left <= old budget.left
  claim if succeeds {
    result.is_for(contest) and result.search.frontier.best_gain == to_beat
  }

  network = Network.new(contest, tiers, edit budget)
  written = network.limited_program(contest, edit budget)
  search = if network.is_plain() {
    Search.new(written, to_beat)
  } else {
    totals = network.totals(contest, written.columns.size)
    Search.thorough(written, totals, to_beat, edit budget)
  }

  Work { network, search }
}

pub fn Attempt.new(take contest: Contest) -> Attempt { Attempt { contest } }

// Finds the greedy answer, or explores one branch, and keeps what it finds.
pub fn Attempt.advance(edit self, edit budget: Budget) {
  claim pick_count(@cheapest) - pick_count(old @cheapest) <= old budget.left - budget.left

  run = @run.take() else return @start(edit budget)
  var saving = run.saving
  if run.work is none { saving = @try_solos(saving, edit budget) }
  work = (take run.work) else first_work(@contest, saving, edit budget)
  var Work { network, search } = take work
  search.advance(edit budget)
  finds = search.take_finds()
  for found in take read_each(finds, network, @contest, edit budget) {
    saving = max(saving, keep_cheaper(edit @cheapest, found, on_tie))
  }

  // A search that has counted on too large a saving may have ruled out the best grouping.
  if finds.last() is some(solution) and saving < search.frontier.best_gain {
    finer = finer_tiers(network.tiers, solution, @contest.items, @contest.rules, edit budget)
    budget.spend(steps_to_build * solution.size)
    @run = Run { saving, work: Work.new(@contest, finer, saving, edit budget) }
  } else {
    @run = Run { saving, work: Work { network, search } }
  }
}

fn Attempt.start(edit self, edit budget: Budget) {
  claim pick_count(@cheapest) - pick_count(old @cheapest) <= old budget.left - budget.left

  var found = List<Bundle>()
  greedy.add_bundles(@contest, edit found, edit budget) catch short {
    _ = keep_cheaper(edit @cheapest, found, on_tie)
    fail short
  }

  @run = Run { saving: keep_cheaper(edit @cheapest, found, on_tie) }
}

// A solo is passed over unless it beats the rest of this run, so unlike the search, it never
// replaces one of the run's groupings on a tie. Returns the most that has been saved in this run.
fn Attempt.try_solos(edit self, so_far: Int, edit budget: Budget) -> Int {
  proved require @run is none, so_far <= saving_of(@cheapest)
  claim pick_count(@cheapest) - pick_count(old @cheapest) <= old budget.left - budget.left
  claim budget.left <= old budget.left and @run is none
  claim if succeeds { result <= saving_of(@cheapest) }

  if not solos.are_worth_trying(@contest) { return so_far }
  var saving = so_far
  for leader in 0..@contest.rules.size {
    found = solos.led_by(@contest, leader, edit budget)
    if found.sum(bundle => bundle.saving) > saving {
      saving = keep_cheaper(edit @cheapest, found, on_tie)
    }
  }

  saving
}

fn first_work(contest: Contest, to_beat: Int, edit budget: Budget) -> Work {
  first = first_tiers(contest.items, contest.rules, edit budget)
  Work.new(contest, first, to_beat, edit budget)
}

// A solution's bundles save more than it gains if any that lose money are left out. So the one that
// gains most may not be the cheapest, and each has to be read.
fn read_each(
  solutions: [List<Int>],
  network: Network,
  contest: Contest,
  edit budget: Budget,
) -> List<List<Bundle>> {
  proved require network.is_for(contest),
    every solution in solutions { network.starts_with_flow(contest, solution) }
  claim budget.left <= old budget.left
  claim if succeeds {
    result.size == solutions.size and every at, found in result {
      is_allowed(contest.items, contest.rules, found)
        and (if network.has_fixed_prices(contest) {
          saving_of(found) >= network.gain_of_flow(contest, solutions[at][..network.column_count()])
        })
        and pick_count(found) <= old budget.left - budget.left
    }
  }

  var groupings = List<List<Bundle>>()
  for solution in solutions {
    groupings.push(network.bundles(contest, solution[..network.column_count()], edit budget))
  }

  groupings
}

pub fn Attempt.is_finished(self) -> Bool {
  claim if result {
    none_saves_more(@contest.items, @contest.rules, saving_of(@cheapest))
  }

  @run is some(run) and run.work is some(work) and work.search.frontier.is_finished()
}

pub fn Attempt.bundles_in_basket(self) -> List<Bundle> {
  claim @contest.are_same_bundles(@cheapest, result) and pick_count(result) == pick_count(@cheapest)

  @cheapest.map(bundle => @contest.in_basket(bundle))
}
