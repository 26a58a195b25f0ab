// A quick first answer. It gives the search something to beat, and the caller something to use if
// the budget is too small for a search.

import ./basket { Item, Slot }
import ./budget { Budget, steps_per_pick }
import ./contests { Contest }
import ./grouping {
  Bundle, Pick, bundle_if_cheaper, is_allowed, pick_count, picks_repeat, times_used, units_bundled,
  units_in_slot, units_picked,
}

// The units of a contest that aren't bundled yet. `left` has a number for each item, and `shelves`
// has the items of each category that may have any, with the dearest last.
type Remaining { contest: read Contest, shelves: Map<Str, List<Size>>, left: List<Int> }
  claim @left.size == @contest.items.size and @left.all(units => units >= 0)
  claim are_shelved(@shelves, @contest.items)

spec fn are_shelved(shelves: Map<Str, List<Size>>, items: [Item]) -> Bool {
  every category, shelf in shelves {
    every at in shelf { at < items.size and items[at].categories.has(category) }
  }
}

// The items that a slot accepts and that may have units left. Listing them for every slot could use
// up the budget, so there's just a cursor on each of its shelves, which hold `choice` items in all.
data Candidates { slot: Size, count: Int, choice: Int, cursors: Heap<Cursor> }

// The item at a position on the shelf of one of a slot's categories.
data Cursor { category: Size, position: Size, item: Size }

// A contest's dearest items come first.
fn is_dearer(a: Cursor, b: Cursor) -> Bool { a.item < b.item }

// There's one list for each slot, in any order.
spec fn are_candidates(all: [Candidates], slots: [Slot], items: [Item]) -> Bool {
  (every candidates in all { candidates.are_accepted(slots, items) })
    and every at, slot in slots { units_wanted(all, at) == slot.count }
}

spec fn Candidates.are_accepted(self, slots: [Slot], items: [Item]) -> Bool {
  @slot < slots.size and @count > 0 and are_for_slot(@cursors.items(), slots[@slot], items)
}

spec fn are_for_slot(cursors: [Cursor], slot: Slot, items: [Item]) -> Bool {
  every cursor in cursors { cursor.is_for(slot, items) }
}

spec fn Cursor.is_for(self, slot: Slot, items: [Item]) -> Bool {
  @item < items.size and slot.takes(items[@item])
}

spec fn units_wanted(all: [Candidates], slot: Int) -> Int {
  all.sum(candidates => if candidates.slot == slot { candidates.count } else { 0 })
}

// Takes the rules in order of the fraction that they save, and uses each as often as it can, on the
// dearest items that are left. If the budget runs out, `bundles` has those that were made so far.
pub fn add_bundles(contest: Contest, edit bundles: List<Bundle>, edit budget: Budget) {
  require bundles.is_empty()
  claim is_allowed(contest.items, contest.rules, bundles)
  claim pick_count(bundles) <= old budget.left - budget.left

  var remaining = Remaining.new(contest)
  var ranking = List<(F64, Size)>()
  for at, rule in contest.rules {
    invariant every entry in ranking { entry.1 < at }
    invariant ranking.all_distinct(entry => entry.1)

    var candidates = remaining.candidates(rule.slots, edit budget)
    bundle = remaining.next_bundle(at, edit candidates, 1, edit budget) else continue
    price = bundle.usual_prices(contest.items).sum() - bundle.saving
    ranking.push((F64(price) / F64(bundle.saving), at))
  }

  ranking.sort_by(((price_per_saving, _)) => price_per_saving)
  for done, (_, at) in ranking {
    invariant is_allowed(contest.items, contest.rules, bundles)
    invariant every position, item in contest.items {
      remaining.left[position] == item.quantity - units_bundled(bundles, position)
    }

    invariant every later in done..ranking.size { times_used(bundles, ranking[later].1) == 0 }
    invariant pick_count(bundles) <= old budget.left - budget.left

    rule = contest.rules[at]
    var candidates = remaining.candidates(rule.slots, edit budget)
    var uses_left: Int = rule.limit else Int.max_value()
    while uses_left > 0 {
      invariant is_allowed(contest.items, contest.rules, bundles)
      invariant every position, item in contest.items {
        remaining.left[position] == item.quantity - units_bundled(bundles, position)
      }

      invariant every later in done + 1..ranking.size { times_used(bundles, ranking[later].1) == 0 }
      invariant if rule.limit is some(limit) { times_used(bundles, at) + uses_left == limit }
      invariant are_candidates(candidates, rule.slots, contest.items)
      invariant pick_count(bundles) <= old budget.left - budget.left

      bundle = remaining.next_bundle(at, edit candidates, uses_left, edit budget) else break
      bundle.take_from(edit remaining.left)
      uses_left -= bundle.times
      bundles.push(bundle)
    }
  }
}

fn Remaining.new(contest: Contest) -> Remaining {
  var shelves = Map<Str, List<Size>>()
  for at, item in reverse contest.items {
    for category in item.categories { shelves.get_or_insert(category, []).push(at) }
  }

  Remaining { contest, shelves, left: contest.items.map(item => Int(item.quantity)) }
}

// The slots with the least choice come first, so that others don't take the items that they need.
fn Remaining.candidates(edit self, slots: [Slot], edit budget: Budget) -> List<Candidates> {
  claim if succeeds { are_candidates(result, slots, @contest.items) }
  claim budget.left <= old budget.left

  var all = List<Candidates>()
  for at, slot in slots {
    invariant every candidates in all { candidates.are_accepted(slots, @contest.items) }
    invariant every other in 0..slots.size {
      units_wanted(all, other) == if other < at { slots[other].count } else { 0 }
    }

    budget.spend(steps_per_shelf * slot.accepts.size)
    for category in slot.accepts { @drop_used_up(category) }

    choice = slot.accepts.sum(category => @shelves[category].size)
    all.push(Candidates { slot: at, count: slot.count, choice, cursors: @first_cursors(slot) })
  }

  all.sort_by(candidates => candidates.choice)
  all
}

// This saves each later rule from passing over the same items again.
fn Remaining.drop_used_up(edit self, category: Str) {
  edit shelf = @shelves[category]
  while shelf.last() is some(item) and @left[item] == 0 { _ = shelf.pop() }
}

fn Remaining.first_cursors(self, slot: Slot) -> Heap<Cursor> {
  claim are_for_slot(result.items(), slot, @contest.items)

  var cursors = List<Cursor>()
  for category, name in slot.accepts {
    if @cursor_below(slot, category, @shelves[name].size) is some(cursor) { cursors.push(cursor) }
  }

  Heap.of(cursors, is_dearer)
}

// Moves the dearest cursor on to the next item of its shelf.
fn Remaining.pass_over(self, edit cursors: Heap<Cursor>, slot: Slot) {
  proved require are_for_slot(cursors.items(), slot, @contest.items)
  claim are_for_slot(cursors.items(), slot, @contest.items)

  dearest = cursors.pop(is_dearer) else panic("there's an item to pass over")
  next = @cursor_below(slot, dearest.category, dearest.position) else return
  cursors.push(next, is_dearer)
}

fn Remaining.cursor_below(self, slot: Slot, category: Size, position: Size) -> Cursor? {
  claim if result is some(cursor) { cursor.is_for(slot, @contest.items) }

  if position == 0 { return none }
  Cursor { category, position: position - 1, item: @shelves[slot.accepts[category]][position - 1] }
}

// The dearest bundle that's left for a rule, as many times as its items last. It doesn't change
// `left`, but the candidates are only valid afterward if the caller takes the bundle.
fn Remaining.next_bundle(
  self,
  rule: Size,
  edit slots: [Candidates],
  max_times: Int,
  edit budget: Budget,
) -> Bundle? {
  spec wanted = @contest.rules[rule].slots

  proved require rule < @contest.rules.size, are_candidates(slots, wanted, @contest.items)
  claim budget.left <= old budget.left
  claim if succeeds and result is some(bundle) {
    are_candidates(slots, wanted, @contest.items)
      and bundle.is_complete(@contest.items, @contest.rules)
      and bundle.rule == rule
      and bundle.times <= max_times
      and bundle.picks.size <= old budget.left - budget.left
      and every at, units in @left { units_picked(bundle.picks, bundle.times, at) <= units }
  }

  var picks = List<Pick>(), picked = Map<Size, Int>()
  for done, edit candidates in slots {
    invariant are_candidates(slots, wanted, @contest.items)
    invariant every pick in picks { pick.fits(@contest.items, wanted) }
    invariant every at in 0..wanted.size {
      units_in_slot(picks, at) == units_wanted((old slots)[..done], at)
    }

    invariant every at in 0..@left.size { units_picked(picks, 1, at) == (picked.get(at) else 0) }

    var missing = candidates.count
    spec earlier = picks
    while missing > 0 {
      invariant every at in 0..wanted.size {
        units_in_slot(picks, at)
          == units_in_slot(earlier, at)
            + if at == candidates.slot { candidates.count - missing } else { 0 }
      }

      budget.spend(steps_per_pick)
      item = try candidates.cursors.peek()?.item
      units = min(missing, @left[item] - (picked.get(item) else 0))
      if units == 0 {
        @pass_over(edit candidates.cursors, @contest.rules[rule].slots[candidates.slot])
        continue
      }

      picks.push(Pick { slot: candidates.slot, item, units })
      picked.get_or_insert(item, 0) += units
      missing -= units
    }
  }

  var times = max_times
  for item, units in picked {
    invariant every at, taken in picked { _rest.has(at) or times <= @left[at] / taken }

    times = min(times, @left[item] / units)
  }

  prove every at, units in @left { units_picked(picks, times, at) <= units } by {
    picks_repeat(picks, times, at)
  }

  picks.sort_by(pick => pick.slot)
  bundle_if_cheaper(@contest.items, @contest.rules, rule, times, picks)
}

const steps_per_shelf = 10
