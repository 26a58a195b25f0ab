// A quick first answer. It gives the search something to beat, and the caller something to use if
// the budget is too small for a search.

import ./basket { Slot }
import ./budget { Budget, sorting_steps }
import ./contests { Contest }
import ./grouping { Bundle, Pick, bundle_if_cheaper }

// `shelves` has the items of each category, and `left` has each item's units that aren't bundled.
type Basket { contest: read Contest, shelves: Map<Str, List<Size>>, left: List<Int> }

// The items that a slot accepts and that may have units left, with the dearest last.
data Candidates { slot: Size, count: Int, items: List<Size> }

// Takes the rules in order of the fraction that they save, and uses each as often as it can, on the
// dearest items that are left. If the budget runs out, `bundles` has those that were made so far.
pub fn add_bundles(contest: Contest, edit bundles: List<Bundle>, edit budget: Budget) {
  var basket = Basket.new(contest)
  var ranking = List<(F64, Size)>()
  for at, rule in contest.rules {
    var candidates = basket.candidates(rule.slots, edit budget)
    bundle = basket.next_bundle(at, edit candidates, 1, edit budget) else continue
    ranking.push((F64(rule.price) / F64(bundle.saving), at))
  }

  ranking.sort_by(((price_per_saving, _)) => price_per_saving)
  for (_, at) in ranking {
    rule = contest.rules[at]
    var candidates = basket.candidates(rule.slots, edit budget)
    var uses_left: Int = rule.limit else Int.max_value()
    while uses_left > 0 {
      bundle = basket.next_bundle(at, edit candidates, uses_left, edit budget) else break
      bundle.take_from(edit basket.left)
      uses_left -= bundle.times
      bundles.push(bundle)
    }
  }
}

fn Basket.new(contest: Contest) -> Basket {
  var shelves = Map<Str, List<Size>>()
  for at, item in contest.items {
    for category in item.categories { shelves.get_or_insert(category, []).push(at) }
  }

  Basket { contest, shelves, left: contest.items.map(item => Int(item.quantity)) }
}

// The slots with the least choice come first, so that others don't take the items that they need.
fn Basket.candidates(self, slots: [Slot], edit budget: Budget) -> List<Candidates> {
  var all = List<Candidates>()
  for at, slot in slots {
    var items = List<Size>()
    for category in slot.accepts {
      budget.spend(@shelves[category].size)
      items.extend(@shelves[category])
    }

    if slot.accepts.size > 1 {
      budget.spend(sorting_steps(items.size))
      items.sort()
      items.dedup()
    }

    items.reverse()
    all.push(Candidates { slot: at, count: slot.count, items })
  }

  all.sort_by(candidates => candidates.items.size)
  all
}

// The dearest bundle that's left for a rule, as many times as its items last. It takes nothing from
// the basket, but the candidates are only valid afterward if the caller takes the bundle.
fn Basket.next_bundle(
  self,
  rule: Size,
  edit slots: [Candidates],
  max_times: Int,
  edit budget: Budget,
) -> Bundle? {
  var picks = List<Pick>(), picked = Map<Size, Int>()
  for edit candidates in slots {
    var missing = candidates.count
    while missing > 0 {
      budget.spend(steps_per_pick)
      item = try candidates.items.last()
      units = min(missing, @left[item] - (picked.get(item) else 0))
      if units == 0 {
        _ = candidates.items.pop()
        continue
      }

      picks.push(Pick { slot: candidates.slot, item, units })
      picked.get_or_insert(item, 0) += units
      missing -= units
    }
  }

  var times = max_times
  for item, units in picked { times = min(times, @left[item] / units) }
  picks.sort_by(pick => pick.slot)
  bundle_if_cheaper(@contest.items, @contest.rules, rule, times, picks)
}

const steps_per_pick = 10
