// Looks for a good grouping by one rule alone, in far less work than a search.

import ../basket { Rule }
import ../budget { Budget, OutOfBudget }
import ../cheaper { Tie, keep_cheaper }
import ../contests { Contest }
import ../grouping { Bundle, Pick, bundle_if_cheaper }
import ./dearest { DearestFirst }
import ./fits { Fits }
import ./nearest { use_near }
import ./supply { Supply }

// The greedy answer stays unless something beats it.
const on_tie = Tie.keep_old

// `best` is replaced by each grouping that saves more, so it has one if the budget runs out.
pub fn improve(contest: Contest, at: Size, edit best: List<Bundle>, edit budget: Budget) {
  rule = contest.rules[at]
  fits = Fits.of(contest.items, rule.slots, edit budget) else return
  units = contest.items.map(item => Int(item.quantity))
  solo = Solo { contest, at, rule, fits, units, limit: rule.limit else Int.max_value() }
  most = solo.most_uses(units.size, edit budget)
  match rule.offer() {
    :amount_off(_) => _ = keep_cheaper(edit best, solo.on_dearest(most, edit budget), on_tie)

    // For the other offers, the greedy answer is then the best.
    _ if not fits.has_overlaps() => {}
    :percent_off(_) => _ = keep_cheaper(edit best, solo.on_dearest(most, edit budget), on_tie)

    // Uses that lose money are counted, so that there's one peak.
    :price(price) => climb(most, uses => {
      _ = keep_cheaper(edit best, solo.on_dearest(uses, edit budget), on_tie)
      solo.supply_of_dearest(uses, edit budget).worth - i128(price) * uses
    })

    // A dear unit may be worth keeping back for a cheaper use, in a slot that's short of units.
    :percent_off_cheapest(_) => {
      climb(units.size, lines => {
        keep_cheaper(
          edit best,
          solo.keeping(solo.most_uses(lines, edit budget), lines, edit budget),
          on_tie,
        )
      })

      climb(
        most,
        uses => keep_cheaper(edit best, solo.keeping(uses, units.size, edit budget), on_tie),
      )
    }
  }
}

const first_points = 8
const precision = 128

// Tries a few points from `most` down to 0, and then ever nearer ones around the highest.
fn climb(most: Int, height_at: fn(Int) -> i128 fails OutOfBudget) {
  var step = max(most.ceil_div(first_points), 1), top = (height_at(most), most)
  for below in 1..=most / step {
    point = most - below * step
    top = max(top, (height_at(point), point))
  }

  while step > max(top.1 / precision, 1) {
    step = step.ceil_div(2)
    middle = top.1
    if middle >= step { top = max(top, (height_at(middle - step), middle - step)) }
    if middle <= most - step { top = max(top, (height_at(middle + step), middle + step)) }
  }
}

// The rule at position `at`, with all of a contest's units to itself.
data Solo {
  contest: read Contest,
  at: Size,
  rule: read Rule,
  fits: read Fits,
  units: [Int],
  limit: Int,
}

// With just the dearest lines.
fn Solo.most_uses(self, lines: Int, edit budget: Budget) -> Int {
  min(@fits.most_uses(@units[..lines], edit budget), @limit)
}

fn Solo.supply_of_dearest(self, uses: Int, edit budget: Budget) -> Supply {
  chosen = @fits.dearest(@units, uses, edit budget)
  spares = @fits.spares(chosen, uses, edit budget)
  Supply.new(@contest.items, @fits, chosen, spares, edit budget)
}

fn Solo.on_dearest(self, uses: Int, edit budget: Budget) -> List<Bundle> {
  var supply = @supply_of_dearest(uses, edit budget)
  @deal(uses, edit supply, edit budget)
}

// Keeps enough of the dearest `lines` for this many uses, and then makes what it can of the rest.
fn Solo.keeping(self, uses: Int, lines: Int, edit budget: Budget) -> List<Bundle> {
  spares = @fits.spares(@units[..lines], uses, edit budget)
  var supply = Supply.new(@contest.items, @fits, @units, spares, edit budget)
  first = @deal(uses, edit supply, edit budget)

  all_spare = @fits.spares(supply.left, 0, edit budget)
  var rest = Supply.new(@contest.items, @fits, supply.left, all_spare, edit budget)
  first + @deal(@limit - uses, edit rest, edit budget)
}

// Makes up to this many uses, and returns those that save something.
fn Solo.deal(self, uses: Int, edit supply: Supply, edit budget: Budget) -> List<Bundle> {
  var bundles = List<Bundle>(), uses_left = uses, dearest = DearestFirst.new(@rule.slots)
  while uses_left > 0 {
    (picks, most) = if @rule.offer() is :amount_off(amount) {
      use_near(amount, uses_left, @rule.slots, edit supply, edit budget)
    } else {
      next = dearest.next_use(edit supply, edit budget) else break
      (next, uses_left)
    }

    times = 1 + supply.repeat(picks, most - 1, edit budget)
    uses_left -= times
    if bundle_if_cheaper(@contest.items, @contest.rules, @at, times, joined(picks))
        is some(bundle) {
      bundles.push(bundle)
    }
  }

  bundles
}

// Puts picks in order, with one for each item in each slot.
fn joined(take picks: List<Pick>) -> List<Pick> {
  picks.sort_by(pick => (pick.slot, pick.item))
  var all = List<Pick>()
  for pick in picks {
    if all.last() is some(last) and (last.slot, last.item) == (pick.slot, pick.item) {
      all[all.size - 1].units += pick.units
    } else {
      all.push(pick)
    }
  }

  all
}
