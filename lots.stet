// Moves units between piles, and deals them into bundles, without losing or making up any.

import ./basket { Count, Item, Quantity, Rule, Slot, overlap }
import ./budget { Budget, steps_per_pick }
import ./grouping {
  Bundle, Pick, bundle_if_cheaper, fills, pick_count, saving_of, times_used, units_bundled,
  units_in_slot, units_picked, usual_price_of,
}

// Some units of one item. In a pile of these, the last is taken first.
pub data Lot { item: Size, units: Count }

pub spec fn units_in(pile: [Lot]) -> Int { pile.sum(lot => lot.units) }

pub spec fn units_of(pile: [Lot], item: Int) -> Int {
  claim result >= 0

  pile.sum(lot => if lot.item == item { lot.units } else { 0 })
}

pub spec fn worth(pile: [Lot], items: [Item]) -> Int {
  pile.sum(lot => (items.get(lot.item)?.price else 0) * lot.units)
}

// Every item in the pile has one of these categories.
pub spec fn has_only(pile: [Lot], items: [Item], categories: [Text]) -> Bool {
  every item: Size {
    if units_of(pile, item) > 0 {
      item < items.size and overlap(items[item].categories, categories)
    }
  }
}

// The two smaller piles have just the units of the whole one between them.
pub spec fn is_divided(whole: [Lot], part: [Lot], rest: [Lot]) -> Bool {
  units_in(whole) == units_in(part) + units_in(rest)
    and (every item: Size {
      units_of(whole, item) == units_of(part, item) + units_of(rest, item)
    })
    and every items: List<Item> {
      worth(whole, items) == worth(part, items) + worth(rest, items)
    }
}

pub fn take_units(edit pile: List<Lot>, units: Quantity) -> List<Lot> {
  proved require units <= units_in(pile)
  claim units_in(result) == units and is_divided(old pile, result, pile)
  claim if (old pile).last() is some(top) and top.units >= units {
    result.all(lot => lot.units == units)
  }

  var taken = List<Lot>(), missing = units
  while missing > 0 {
    invariant units_in(taken) + missing == units and is_divided(old pile, taken, pile)
    invariant if (old pile).last() is some(top) and top.units >= units {
      taken.all(lot => lot.units == units)
        and (missing == 0 or (missing == units and pile == old pile))
    }

    lot = pile.pop() else panic("as many units enter a pool as leave it")
    if lot.units > missing { pile.push(Lot { ..lot, units: lot.units - missing }) }
    taken.push(Lot { ..lot, units: min(lot.units, missing) })
    missing -= min(lot.units, missing)
  }

  taken
}

// Sorts a pile, and joins the lots of an item that came by different routes.
pub fn dearest_last(take pile: List<Lot>) -> List<Lot> {
  claim is_divided(old pile, result, [])

  pile.sort_by(lot => -lot.item)
  var joined = List<Lot>()
  for done, lot in pile {
    invariant is_divided(pile[..done], joined, [])

    if joined.last()?.item == lot.item {
      joined[joined.size - 1].units += lot.units
    } else {
      joined.push(lot)
    }
  }

  joined
}

// There's a pile for each slot, with just enough units that it accepts for this many bundles.
pub spec fn are_ready(piles: [List<Lot>], items: [Item], slots: [Slot], uses: Int) -> Bool {
  piles.size == slots.size and every at, slot in slots {
    units_in(piles[at]) == slot.count * uses and has_only(piles[at], items, slot.accepts)
  }
}

pub spec fn total_units_of(piles: [List<Lot>], item: Int) -> Int {
  claim result >= 0

  piles.sum(pile => units_of(pile, item))
}

pub spec fn total_worth(piles: [List<Lot>], items: [Item]) -> Int {
  piles.sum(pile => worth(pile, items))
}

pub spec fn are_divided(
  whole: [List<Lot>],
  part: [List<Lot>],
  rest: [List<Lot>],
  items: [Item],
) -> Bool {
  total_worth(whole, items) == total_worth(part, items) + total_worth(rest, items)
    and every at in 0..items.size {
      total_units_of(whole, at) == total_units_of(part, at) + total_units_of(rest, at)
    }
}

// Makes `uses` bundles from a pile for each of a rule's slots, with the dearest units in the first,
// and returns those that save something.
pub fn deal(
  items: [Item],
  rules: [Rule],
  rule: Size,
  uses: Quantity,
  take piles: List<List<Lot>>,
  edit budget: Budget,
) -> List<Bundle> {
  proved require rule < rules.size, are_ready(piles, items, rules[rule].slots, uses)
  claim budget.left <= old budget.left
  claim if succeeds {
    (every bundle in result { bundle.rule == rule and bundle.is_complete(items, rules) })
      and times_used(result, rule) <= uses
      and (every at in 0..items.size { units_bundled(result, at) <= total_units_of(old piles, at) })
      and saving_of(result) >= total_worth(old piles, items) - rules[rule].price * uses
      and pick_count(result) <= old budget.left - budget.left
  }

  slots = rules[rule].slots
  var bundles = List<Bundle>(), uses_left = uses
  while uses_left > 0 {
    invariant are_ready(piles, items, slots, uses_left)
    invariant times_used(bundles, rule) + uses_left <= uses
    invariant every at in 0..items.size {
      units_bundled(bundles, at) + total_units_of(piles, at) <= total_units_of(old piles, at)
    }

    invariant saving_of(bundles) + total_worth(piles, items)
      >= total_worth(old piles, items) - rules[rule].price * (uses - uses_left)

    times = repeats(piles, slots, uses_left)
    picks = take_picks(edit piles, slots, times, items)
    budget.spend(steps_per_pick * picks.size)
    if bundle_if_cheaper(items, rules, rule, times, picks) is some(bundle) { bundles.push(bundle) }
    uses_left -= times
  }

  proof empty_piles_are_worthless(piles, items)
  bundles
}

// A bundle can be repeated while each slot is filled from a single lot.
spec fn can_repeat(pile: [Lot], slot: Slot, times: Int) -> Bool {
  times == 1 or (pile.last() is some(top) and times <= top.units / slot.count)
}

fn repeats(piles: [List<Lot>], slots: [Slot], most: Count) -> Count {
  require piles.size == slots.size
  claim result <= most and every at, pile in piles { can_repeat(pile, slots[at], result) }

  var times = most
  for at, pile in piles {
    times = min(times, max(pile[pile.size - 1].units / slots[at].count, 1))
  }

  times
}

// Takes the units for `times` identical bundles, and returns what goes in each. Only the claims
// read `items`.
fn take_picks(edit piles: [List<Lot>], slots: [Slot], times: Count, items: [Item]) -> List<Pick> {
  require piles.size == slots.size
  proved require every at, slot in slots {
    slot.count * times <= units_in(piles[at])
      and can_repeat(piles[at], slot, times)
      and has_only(piles[at], items, slot.accepts)
  }

  claim fills(result, items, slots)
  claim every at, slot in slots {
    units_in(piles[at]) == units_in((old piles)[at]) - slot.count * times
      and has_only(piles[at], items, slot.accepts)
  }

  claim are_picked_from(old piles, piles, result, times, items)

  var picks = List<Pick>()
  for at, slot in slots {
    invariant every later in at..slots.size { identical(piles[later], (old piles)[later]) }
    invariant every other in 0..at {
      units_in(piles[other]) == units_in((old piles)[other]) - slots[other].count * times
        and has_only(piles[other], items, slots[other].accepts)
    }

    invariant every pick in picks { pick.fits(items, slots) }
    invariant every other in 0..slots.size {
      units_in_slot(picks, other) == if other < at { slots[other].count } else { 0 }
    }

    taken = take_units(edit piles[at], slot.count * times)
    prove every lot in taken { units_of(taken, lot.item) > 0 }
    picks.append(as_picks(taken, at, times))
  }

  picks
}

spec fn are_picked_from(
  before: [List<Lot>],
  after: [List<Lot>],
  picks: [Pick],
  times: Int,
  items: [Item],
) -> Bool {
  total_worth(before, items) == total_worth(after, items) + usual_price_of(picks, times, items)
    and every at in 0..items.size {
      total_units_of(before, at) == total_units_of(after, at) + units_picked(picks, times, at)
    }
}

fn as_picks(lots: [Lot], slot: Size, times: Count) -> List<Pick> {
  proved require every lot in lots { lot.units % times == 0 }
  claim result.size == lots.size
    and every at, pick in result { pick.slot == slot and pick.item == lots[at].item }
  claim every other: Size {
    units_in_slot(result, other) * times == if other == slot { units_in(lots) } else { 0 }
  }

  claim every item: Size { units_picked(result, times, item) == units_of(lots, item) }
  claim every items: List<Item> { usual_price_of(result, times, items) == worth(lots, items) }

  lots.map(lot => Pick { slot, item: lot.item, units: lot.units / times })
}

pub proof fn empty_piles_are_worthless(piles: [List<Lot>], items: [Item]) {
  require every pile in piles { units_in(pile) == 0 }
  claim total_worth(piles, items) == 0
}
