// Looks for a good grouping by one rule alone, in far less work than a search.

import ../basket { Rule }
import ../budget { Budget }
import ../cheaper { Tie, keep_cheaper }
import ../contests { Contest }
import ../grouping { Bundle, Pick, bundle_if_cheaper }
import ./climbing { climb }
import ./dearest { DearestFirst }
import ./fits { Fits }
import ./nearest { Use, use_near }
import ./supply { Supply }

// The greedy answer stays unless something beats it.
const on_tie = Tie.keep_old

// `best` is replaced by each grouping that saves more, so it has one if the budget runs out.
pub fn improve(contest: Contest, at: Size, edit best: List<Bundle>, edit budget: Budget) {
  rule = contest.rules[at]
  fits = Fits.of(contest.items, rule.slots, edit budget) else return
  units = contest.items.map(item => Int(item.quantity))
  solo = Solo { contest, at, rule, fits, units, limit: rule.limit else Int.max_value() }
  most = solo.most_uses(units.size, edit budget)
  if solo.is_greedy_best() { return }

  match rule.offer() {
    :amount_off(_) | :percent_off(_) => solo.try_dearest(most, edit best, edit budget)
    :price(price) => solo.try_fewer_uses(price, most, edit best, edit budget)
    :percent_off_cheapest(_) => solo.try_keeping_back(most, edit best, edit budget)
  }
}

// The rule at position `at`, with all of a contest's units to itself.
data Solo {
  contest: read Contest,
  at: Size,
  rule: read Rule,
  fits: read Fits,
  units: [Int],
  limit: Int,
}

// Unless its slots compete for units, a rule does best to take the dearest first. An amount off is
// the exception, since it has to mix dear units with cheap ones.
fn Solo.is_greedy_best(self) -> Bool {
  @rule.offer() is not :amount_off(_) and not @fits.has_overlaps()
}

// Makes this many uses from the dearest units that can fill them.
fn Solo.try_dearest(self, uses: Int, edit best: List<Bundle>, edit budget: Budget) {
  var supply = @supply_of_dearest(uses, edit budget)
  _ = keep_cheaper(edit best, @deal(uses, edit supply, edit budget), on_tie)
}

// The last uses of a fixed price may cost more than their units, so this looks for the best number.
fn Solo.try_fewer_uses(self, price: Int, most: Int, edit best: List<Bundle>, edit budget: Budget) {
  climb(most, uses => {
    @try_dearest(uses, edit best, edit budget)

    // Uses that lose money are counted, so that there's one peak.
    @supply_of_dearest(uses, edit budget).worth - i128(price) * uses
  })
}

// With a percentage off the cheapest, a dear unit may be worth keeping back for a cheaper use, in a
// slot that's short of units. This varies how many lines are kept from, and then for how many uses.
fn Solo.try_keeping_back(self, most: Int, edit best: List<Bundle>, edit budget: Budget) {
  climb(@units.size, lines => {
    uses = @most_uses(lines, edit budget)
    keep_cheaper(edit best, @keeping(uses, lines, edit budget), on_tie)
  })

  climb(most, uses => keep_cheaper(edit best, @keeping(uses, @units.size, edit budget), on_tie))
}

// With just the dearest lines.
fn Solo.most_uses(self, lines: Int, edit budget: Budget) -> Int {
  min(@fits.most_uses(@units[..lines], edit budget), @limit)
}

fn Solo.supply_of_dearest(self, uses: Int, edit budget: Budget) -> Supply {
  chosen = @fits.dearest(@units, uses, edit budget)
  spares = @fits.spares(chosen, uses, edit budget)
  Supply.new(@contest.items, @fits, chosen, spares, edit budget)
}

// Keeps enough of the dearest `lines` for this many uses, and then makes what it can of the rest.
fn Solo.keeping(self, uses: Int, lines: Int, edit budget: Budget) -> List<Bundle> {
  spares = @fits.spares(@units[..lines], uses, edit budget)
  var supply = Supply.new(@contest.items, @fits, @units, spares, edit budget)
  first = @deal(uses, edit supply, edit budget)

  all_spare = @fits.spares(supply.left, 0, edit budget)
  var rest = Supply.new(@contest.items, @fits, supply.left, all_spare, edit budget)
  first + @deal(@limit - uses, edit rest, edit budget)
}

// Makes up to this many uses, and returns those that save something.
fn Solo.deal(self, uses: Int, edit supply: Supply, edit budget: Budget) -> List<Bundle> {
  var bundles = List<Bundle>(), uses_left = uses, dearest = DearestFirst.new(@rule.slots)
  while uses_left > 0 {
    Use { picks, max_times } = if @rule.offer() is :amount_off(amount) {
      use_near(amount, uses_left, @rule.slots, edit supply, edit budget)
    } else {
      next = dearest.next_use(edit supply, edit budget) else break
      Use { picks: next, max_times: uses_left }
    }

    times = 1 + supply.repeat(picks, max_times - 1, edit budget)
    uses_left -= times
    if bundle_if_cheaper(@contest.items, @contest.rules, @at, times, joined(picks))
        is some(bundle) {
      bundles.push(bundle)
    }
  }

  bundles
}

// Puts picks in order, with one for each item in each slot.
fn joined(take picks: List<Pick>) -> List<Pick> {
  picks.sort_by(pick => (pick.slot, pick.item))
  var all = List<Pick>()
  for pick in picks {
    if all.last() is some(last) and (last.slot, last.item) == (pick.slot, pick.item) {
      all[all.size - 1].units += pick.units
    } else {
      all.push(pick)
    }
  }

  all
}
