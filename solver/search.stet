// Finds a program's best solution by branch and bound. It solves a branch with fractions, closes it
// if that shows it can't beat the best so far, and otherwise cuts it in two.

import ./branching { History, cut_at, cut_in_half }
import ../budget { Budget }
import ./frontier { Cut, Frontier }
import ./program { Multiple, Program }
import ./rounding { round_off }
import ./simplex { Simplex }
import ./tightening { cap_columns, cap_sums, close_dead_ends }

// For the exact arithmetic and the copies that each branch takes.
const steps_per_column = 16
const steps_per_entry = 3

// The search goes on into one side of a cut, since that's quick to solve and leads toward whole
// numbers. After this many cuts in a row, it moves to the most hopeful branch.
const max_descent = 50

// When rules are about as good as each other, a cut in one is made up for by another, and the
// search can creep through a large quantity a unit at a time. So once a column has been cut this
// often on the way to a branch, the search cuts a sum of columns instead.
const max_repeats = 2

// Each sum makes every later solve slower.
const max_sums = 60

// A thorough search rounds first, so that it has a good answer if tightening uses up the budget.
type Stage = rounding | tightening | branching

pub type Search {
  pub readonly frontier: Frontier,
  simplex: Simplex,
  history: History,
  cuttable: List<Size>,  // The decisions, and the sums that have been added.
  sum_columns: Map<List<Multiple>, Size> = Map(),
  is_thorough: Bool = false,
  stage: Stage = :branching,
  descent: Size = 0,
  cut_count: Size = 0,
  next_rounding: Size = 0,
}

pub fn Search.new(take program: Program, to_beat: Int) -> Search {
  claim identical(result.frontier.original, old program)
  claim result.frontier.best_gain == to_beat and result.frontier.finds.is_empty()

  simplex = Simplex.new(program)
  cuttable = List.filled_by(program.decision_count, column => Size(column))
  Search { frontier: Frontier.new(program, to_beat), simplex, history: History.new(), cuttable }
}

// A search that does more work in order to explore fewer branches. It suits a program in which many
// decisions can stand in for each other. `totals` are sums of those that are worth cutting. Each
// becomes the program's next column, so it can be a term of a later one.
pub fn Search.thorough(
  take program: Program,
  totals: [List<Multiple>],
  to_beat: Int,
  edit budget: Budget,
) -> Search {
  claim budget.left <= old budget.left
  claim if succeeds { identical(result.frontier.original, old program) }
  claim if succeeds {
    result.frontier.best_gain == to_beat and result.frontier.finds.is_empty()
  }

  var cuttable = List.filled_by(program.decision_count, column => Size(column))
  var frontier = Frontier.new(program, to_beat)
  for terms in totals {
    budget.spend(frontier.program.entry_count())
    if not frontier.add_sum(terms) { break }
    cuttable.push(frontier.program.columns.size - 1)
  }

  simplex = Simplex.new(frontier.program)
  Search {
    frontier,
    simplex,
    history: History.new(),
    cuttable,
    is_thorough: true,
    stage: :rounding,
  }
}

// Explores one branch, or does one of the stages before that. If the budget runs out, the frontier
// is still right, but the search can't be advanced again.
pub fn Search.advance(edit self, edit budget: Budget) {
  require not @frontier.is_finished()
  claim @frontier.follows(old @frontier) and budget.left <= old budget.left

  match @stage {
    :rounding => {
      close_dead_ends(edit @frontier, edit budget)
      if @frontier.is_finished() { return }
      cap_columns(edit @frontier, edit @simplex, @cuttable, edit budget)
      if not @frontier.is_finished() { @try_rounding(edit budget) }
      @stage = :tightening
    }
    :tightening => {
      cap_sums(edit @frontier, edit @simplex, @cuttable, edit budget)
      @stage = :branching
    }
    :branching => @explore(edit budget)
  }
}

fn Search.explore(edit self, edit budget: Budget) {
  claim @frontier.follows(old @frontier) and budget.left <= old budget.left

  if @descent == 0 { @move_to_most_hopeful(edit budget) }
  branch = @frontier.current()
  budget.spend(steps_per_column * (branch.ranges.size + branch.origin.cuts.size))
  budget.spend(steps_per_entry * @frontier.program.entry_count())
  relaxation = @simplex.solve(branch.ranges, edit budget, @cutoff())
  if relaxation.is_possible() { @history.learn(branch.origin, relaxation.gain) }
  @frontier.consider(relaxation.rounded())
  if @frontier.try_to_close(relaxation.prices) {
    // The next branch is much like this one, so it's quicker to solve than the most hopeful.
    @descent = if @is_thorough { (@descent + 1) % max_descent } else { 0 }
    return
  }

  cut = @choose_cut(relaxation.values, edit budget)
  if @cut_count >= @next_rounding { @try_rounding(edit budget) }
  @frontier.split(cut, relaxation.gain)
  @cut_count += 1
  @descent = (@descent + 1) % max_descent
}

// A branch that gains less than this can be closed, even allowing for rounding errors.
fn Search.cutoff(self) -> F64? {
  if @is_thorough { F64(@frontier.best_gain) * (1.0 - 1e-11) + 0.5 } else { none }
}

// The better and better solutions that have been found since this was last called.
pub fn Search.take_finds(edit self) -> List<List<Int>> { @frontier.take_finds() }

fn Search.choose_cut(edit self, values: [F64], edit budget: Budget) -> Cut {
  claim @frontier.follows(old @frontier) and budget.left <= old budget.left

  branch = @frontier.current()
  cut = @history.cut_at_fraction(@cuttable, branch.ranges, values)
    else return cut_in_half(branch.ranges)
  if branch.origin.cuts.count(column => column == cut.column) < max_repeats { return cut }
  @cut_sum_instead(cut.column, values, edit budget) else cut
}

fn Search.cut_sum_instead(edit self, column: Size, values: [F64], edit budget: Budget) -> Cut? {
  claim @frontier.follows(old @frontier) and budget.left <= old budget.left

  terms = try @simplex.steady_sum(column, edit budget)
  if not @sum_columns.has(terms) {
    if @sum_columns.size == max_sums { return none }
    budget.spend(@frontier.open.size)
    if not @frontier.add_sum(terms) { return none }
    @simplex.add_sums(@frontier.program, edit budget)
    @sum_columns[terms] = values.size
    @cuttable.push(values.size)
  }

  var value = 0.0
  for term in terms { value += F64(term.factor) * values[term.column] }
  sum = @sum_columns[terms]
  cut_at(sum, @frontier.current().ranges[sum], value)
}

fn Search.move_to_most_hopeful(edit self, edit budget: Budget) {
  budget.spend(@frontier.open.size)
  at = @frontier.open.find_max_by(branch => branch.origin.hope) else panic("no branch is open")
  @frontier.make_current(at)
}

// This pays most at the start, so it's tried less and less often.
fn Search.try_rounding(edit self, edit budget: Budget) {
  claim @frontier.follows(old @frontier) and budget.left <= old budget.left

  found = round_off(
    edit @simplex,
    @frontier.current().ranges,
    @frontier.program.decision_count,
    @frontier.best_gain,
    edit budget,
  )
  if found is some(values) { @frontier.consider(values) }
  @next_rounding = 2 * @cut_count + max_descent
}
