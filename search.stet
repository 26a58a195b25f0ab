// Finds a program's best solution by branch and bound. It solves a branch with fractions, closes it
// if that shows it can't beat the best so far, and otherwise cuts it in two.

import ./branching { History, cut_in_half }
import ./budget { Budget }
import ./frontier { Frontier }
import ./program { Program }
import ./rounding { round_off }
import ./simplex { Simplex }

// For the exact arithmetic and the copies that each branch takes.
const steps_per_column = 20

// The search goes on into one side of a cut, since that's quick to solve and leads toward whole
// numbers. After this many cuts in a row, it moves to the most hopeful branch.
const max_descent = 50

pub type Search {
  pub readonly frontier: Frontier,
  simplex: Simplex,
  history: History,
  decisions: List<Size>,
  descent: Size = 0,
  cut_count: Size = 0,
  next_rounding: Size = 0,
}

pub fn Search.new(take program: Program, to_beat: Int) -> Search {
  simplex = Simplex.new(program)
  decisions = List.filled_by(program.decision_count, column => Size(column))
  Search { frontier: Frontier.new(program, to_beat), simplex, history: History.new(), decisions }
}

// Explores one branch. If the budget runs out, that branch stays open.
pub fn Search.advance(edit self, edit budget: Budget) {
  require not @frontier.is_finished()

  if @descent == 0 { @move_to_most_hopeful(edit budget) }
  budget.spend(
    steps_per_column * (@frontier.program.columns.size + @frontier.current().origin.cuts.size)
  )
  relaxation = @simplex.solve(@frontier.current().ranges, edit budget)
  if relaxation.is_possible() { @history.learn(@frontier.current().origin, relaxation.gain) }
  @frontier.consider(relaxation.rounded())
  if @frontier.try_to_close(relaxation.prices) {
    @descent = 0
    return
  }

  ranges = @frontier.current().ranges
  cut = @history.cut_at_fraction(@decisions, ranges, relaxation.values) else cut_in_half(ranges)
  if @cut_count >= @next_rounding { @try_rounding(edit budget) }
  @frontier.split(cut, relaxation.gain)
  @cut_count += 1
  @descent = (@descent + 1) % max_descent
}

fn Search.move_to_most_hopeful(edit self, edit budget: Budget) {
  budget.spend(@frontier.open.size)
  at = @frontier.open.find_max_by(branch => branch.origin.hope) else panic("no branch is open")
  @frontier.make_current(at)
}

// This pays most at the start, so it's tried less and less often.
fn Search.try_rounding(edit self, edit budget: Budget) {
  found = round_off(
    edit @simplex,
    @frontier.current().ranges,
    @frontier.program.decision_count,
    @frontier.best_gain,
    edit budget,
  )
  if found is some(values) { @frontier.consider(values) }
  @next_rounding = 2 * @cut_count + max_descent
}
