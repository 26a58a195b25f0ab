// Solves a program as if its values could be fractions, by the dual simplex method. Every column
// has both ends to its range, so any basis can be a starting point, and each solve starts from the
// last one's. Rounding errors here can slow the search down, but can't make its answer wrong.

import random
import ./basis { Basis, magnitude }
import ../budget { Budget }
import ./program { Multiple, Prices, Program, Range }

// The best values, and prices that should show that none are better. If the ranges have no
// solution, the prices should show that, and the values mean nothing.
pub data Relaxation { values: List<F64>, gain: F64, prices: Prices }

pub fn Relaxation.is_possible(self) -> Bool { @prices.scale > 0 }

pub fn Relaxation.might_beat(self, gain: i128) -> Bool { @is_possible() and @gain > F64(gain) }

// The nearest whole numbers, which may not be a solution.
pub fn Relaxation.rounded(self) -> List<Int> {
  @values.map(value => value.round().to_int_clamped())
}

// A column that isn't in the basis stays at the end of its range that its net gain favors. `weight`
// estimates how far the prices move if it leaves the basis (the "steepest edge" rule).
data Variable {
  gain: F64,
  magnitude: F64 = 1.0,
  net_gain: F64 = 0.0,
  low: F64 = 0.0,
  high: F64 = 0.0,
  value: F64 = 0.0,
  weight: F64 = 1.0,
  is_member: Bool = false,
}

// A value may be out of its range by as much as would change a row by `tolerance`.
pub type Simplex { basis: Basis, variables: List<Variable>, tolerance: F64 }

pub fn Simplex.new(program: Program) -> Simplex {
  basis = Basis.new(program)

  // Ties between columns can make the method go in circles, so each gain is nudged. Together, the
  // nudges change a solution's gain by much less than 1.
  var rng = random.new(0), variables = List<Variable>(), largest = 0.0
  for at, column in program.columns {
    high = F64(program.ranges[at].high)
    nudge = 0.05 * (1.0 + rng.float()) / (F64(program.columns.size) * (1.0 + high))
    variables.push(Variable {
      gain: F64(column.gain) - nudge,
      magnitude: magnitude(basis.columns[at]),
    })

    largest = max(largest, high)
  }

  variables.grow_by(program.row_count, Variable { gain: 0.0 })

  // Larger values have larger errors, but a whole unit must never pass for one.
  Simplex { basis, variables, tolerance: min(1e-7 + 1e-14 * largest, 0.1) }
}

// Each pass lowers the gain. If it falls below `cutoff`, this stops with prices that should show
// so, and values that may be out of range.
pub fn Simplex.solve(
  edit self,
  ranges: [Range],
  edit budget: Budget,
  cutoff: F64? = none,
) -> Relaxation {
  claim budget.left <= old budget.left

  for at, range in ranges {
    edit variable = @variables[at]
    (variable.low, variable.high) = (F64(range.low), F64(range.high))
  }

  @refresh(edit budget)
  var impossible: Prices? = none
  while impossible is none and @furthest_out() is some(position) {
    if cutoff is some(gain) and @gain() < gain { break }
    impossible = @bring_into_range(position, edit budget)
    if @basis.is_worn() {
      @basis.rebuild(edit budget)
      @refresh(edit budget)
    }
  }

  Relaxation {
    values: @variables[..ranges.size].map(variable => variable.value),
    gain: @gain(),
    prices: impossible else in_whole_numbers(@prices(edit budget)),
  }
}

// A sum of columns that has the same fraction as this one in the last solution, and that moves by
// at most a half when any column outside the basis moves by 1. So where other columns could make up
// for a cut in this one, they can't as easily make up for a cut in the sum. (This is the split
// behind Gomory's cuts.) Returns none if it would have no other terms, or very large ones.
pub fn Simplex.steady_sum(self, column: Size, edit budget: Budget) -> List<Multiple>? {
  effects = @basis.costs_at(try @inverse_row(column, edit budget), edit budget)

  var terms = List<Multiple>()
  for at, variable in @variables {
    if variable.low == variable.high { continue }

    // Halves always round up, whatever their rounding errors, so that the same sum is found again.
    factor = try (effects[at] + 1e-6).round().to_int(-max_factor, max_factor)
    if factor != 0 { terms.push(Multiple { column: at, factor }) }
  }

  if terms.size > 1 { terms } else { none }
}

// Prices that show how large a column can be, given the ranges of those outside the basis. Returns
// none if it's one of those.
pub fn Simplex.prices_to_cap(self, column: Size, edit budget: Budget) -> Prices? {
  Prices { ..in_whole_numbers(try @inverse_row(column, edit budget)), scale: 0 }
}

// A sum that has a fraction in the last solution, and that no other column can make any larger, as
// the prices should show. `depth` estimates how much is lost if it's held to its whole part.
pub data CappedSum { terms: List<Multiple>, prices: Prices, depth: F64 }

// Returns Gomory's cuts for a column that has a fraction, and for its negative.
pub fn Simplex.capped_sums(self, column: Size, edit budget: Budget) -> List<CappedSum> {
  row = @inverse_row(column, edit budget) else return []

  // Whole multiples of the rows would only add terms.
  prices = row.map(price => price - (price + 1e-6).round())
  effects = @basis.costs_at(prices, edit budget)
  budget.spend(2 * effects.size)
  [1.0, -1.0].filter_map(sign => @capped_sum(sign, prices, effects))
}

fn Simplex.capped_sum(self, sign: F64, prices: [F64], effects: [F64]) -> CappedSum? {
  var terms = List<Multiple>(), value = 0.0, squares = 1e-9
  for at, variable in @variables {
    if variable.low == variable.high or effects[at] == 0.0 { continue }
    effect = sign * effects[at]
    factor = variable.rounded_factor(effect)
    squares += (effect - factor) * (effect - factor)
    value += factor * variable.value
    if factor != 0.0 {
      terms.push(Multiple { column: at, factor: try factor.to_int(-max_factor, max_factor) })
    }
  }

  depth = (value - value.floor()) / squares.sqrt()
  CappedSum { terms, prices: in_whole_numbers(prices.map(price => sign * price)), depth }
}

// Rounds so that a move away from the end of its range can only lower a sum.
fn Variable.rounded_factor(self, effect: F64) -> F64 {
  if @is_member { return effect.round() }
  if @value == @low { (effect + 1e-6).floor() } else { (effect - 1e-6).ceil() }
}

// The prices at which this member costs 1, and the others cost nothing.
fn Simplex.inverse_row(self, column: Size, edit budget: Budget) -> List<F64>? {
  var targets = @basis.zeros()
  targets[try @basis.members.find(column)] = 1.0
  @basis.prices_for(targets, edit budget)
}

// Larger factors would cost the floats too much of their accuracy.
const max_factor = 1000

// Catches up with a program that has had sums added.
pub fn Simplex.add_sums(edit self, program: Program, edit budget: Budget) {
  added = program.row_count - @basis.members.size
  @basis = @basis.with_sums(program, edit budget)
  for sum in program.columns.size - added..program.columns.size {
    @variables.insert(sum, Variable { gain: 0.0 })
    @variables.push(Variable { gain: 0.0 })
  }
}

fn Simplex.gain(self) -> F64 {
  var gain = 0.0
  for variable in @variables { gain += variable.gain * variable.value }
  gain
}

// The prices at which no member has a net gain.
fn Simplex.prices(self, edit budget: Budget) -> List<F64> {
  @basis.prices_for(@basis.members.map(column => @variables[column].gain), edit budget)
}

// Works out the net gains and the values from the basis and the ranges.
fn Simplex.refresh(edit self, edit budget: Budget) {
  budget.spend(4 * @variables.size)
  costs = @basis.costs_at(@prices(edit budget), edit budget)
  for edit variable in @variables { variable.is_member = false }
  for column in @basis.members { @variables[column].is_member = true }

  var imbalance = @basis.zeros()
  for at in 0..@variables.size {
    edit variable = @variables[at]
    variable.net_gain = variable.gain - costs[at]
    variable.value = if variable.is_member {
      0.0
    } else if variable.net_gain > 0.0 {
      variable.high
    } else {
      variable.low
    }

    if variable.value != 0.0 { @basis.add_column(at, variable.value, edit imbalance) }
  }

  @move_members(@basis.solve(imbalance, edit budget), -1.0)
}

fn Simplex.move_members(edit self, direction: [F64], distance: F64) {
  for position, column in @basis.members {
    @variables[column].value += direction[position] * distance
  }
}

// How far the value is above its range, or as a negative number, below it.
fn Variable.excess(self) -> F64 { @value - @value.clamp(@low, @high) }

// The position of the member that most needs to be brought into its range.
fn Simplex.furthest_out(self) -> Size? {
  var furthest: Size? = none, top_score = 0.0
  for position, column in @basis.members {
    excess = @variables[column].excess()
    if excess.abs() * @variables[column].magnitude <= @tolerance { continue }
    score = excess * excess / @variables[column].weight
    if score > top_score { (furthest, top_score) = (position, score) }
  }

  furthest
}

// Moves a member to the end of its range, at the least loss, and takes it out of the basis. If no
// values of the other columns get it there, this returns the prices that show so.
fn Simplex.bring_into_range(edit self, position: Size, edit budget: Budget) -> Prices? {
  claim budget.left <= old budget.left

  budget.spend(2 * @variables.size + 3 * @basis.members.size)
  leaving = @basis.members[position]
  excess = @variables[leaving].excess()
  end = @variables[leaving].value - excess

  // Raising a column by 1 reduces the size of the excess by its effect.
  var targets = @basis.zeros()
  targets[position] = if excess > 0.0 { 1.0 } else { -1.0 }
  direction = @basis.prices_for(targets, edit budget)
  effects = @basis.costs_at(direction, edit budget)
  tolerated = @tolerance / @variables[leaving].magnitude
  (flips, entering) = @cheapest_moves(effects, excess.abs() - tolerated, edit budget)
    else return Prices { ..in_whole_numbers(direction.map(price => -price)), scale: 0 }
  @flip(flips, edit budget)

  solved = @basis.solve_column(entering, edit budget)
  distance = (@variables[leaving].value - end) / solved[position]
  @move_members(solved, -distance)
  @variables[entering].value += distance
  @variables[leaving].value = end

  price_change = @variables[entering].net_gain / effects[entering]
  for at, effect in effects { @variables[at].net_gain -= price_change * effect }

  @update_weights(position, entering, solved, direction, edit budget)
  @basis.exchange(position, entering, solved)
  @variables[leaving].is_member = false
  @variables[entering].is_member = true
  none
}

// Chooses the columns that remove an excess at the least loss: some that flip to the other end of
// their ranges, and a last one that only has to go part of the way.
fn Simplex.cheapest_moves(
  self,
  effects: [F64],
  excess: F64,
  edit budget: Budget,
) -> (List<Size>, Size)? {
  claim budget.left <= old budget.left

  min_pivot = @basis.min_pivot()
  var moves = List<(F64, Size)>()
  for at, effect in effects {
    if effect.abs() < min_pivot { continue }
    variable = @variables[at]
    has_room = if effect > 0.0 {
      variable.value < variable.high
    } else {
      variable.value > variable.low
    }

    if has_room and not variable.is_member { moves.push(((variable.net_gain / effect).abs(), at)) }
  }

  budget.spend(2 * moves.size)
  var cheapest = Heap.of(moves, is_cheaper), flips = List<Size>(), rest = excess
  loop {
    (_, at) = try cheapest.pop(is_cheaper)
    budget.spend(steps_per_move)
    rest -= effects[at].abs() * (@variables[at].high - @variables[at].low)
    if rest <= 0.0 { return (flips, at) }
    flips.push(at)
  }
}

const steps_per_move = 20

fn is_cheaper(a: (F64, Size), b: (F64, Size)) -> Bool { a.0 < b.0 }

fn Simplex.flip(edit self, columns: [Size], edit budget: Budget) {
  if columns.is_empty() { return }
  var imbalance = @basis.zeros()
  for column in columns {
    edit variable = @variables[column]
    other_end = if variable.value == variable.low { variable.high } else { variable.low }
    @basis.add_column(column, other_end - variable.value, edit imbalance)
    variable.value = other_end
  }

  @move_members(@basis.solve(imbalance, edit budget), -1.0)
}

// This is Forrest and Goldfarb's update. `direction` is the leaving member's row of the inverse, or
// its negative.
fn Simplex.update_weights(
  edit self,
  position: Size,
  entering: Size,
  solved: [F64],
  direction: [F64],
  edit budget: Budget,
) {
  overlaps = @basis.solve(copy direction, edit budget)
  leaving_weight = overlaps[position].abs()
  sign = if overlaps[position] > 0.0 { 1.0 } else { -1.0 }
  for at, column in @basis.members {
    if solved[at] == 0.0 { continue }
    ratio = solved[at] / solved[position]
    edit weight = @variables[column].weight
    weight = max(weight + ratio * (ratio * leaving_weight - 2.0 * sign * overlaps[at]), min_weight)
  }

  @variables[entering].weight =
    max(leaving_weight / (solved[position] * solved[position]), min_weight)
}

const min_weight = 1e-4

// Any prices give a true bound, so it's safe to round these, and to clamp one that's too large.
fn in_whole_numbers(prices: [F64]) -> Prices {
  var largest = 0.0
  for price in prices { largest = max(largest, price.abs()) }
  scale = (F64(1 << 62) / largest).to_int_clamped(1, 1 << 52)
  Prices { scale, rows: prices.map(price => (price * F64(scale)).round().to_int_clamped()) }
}
