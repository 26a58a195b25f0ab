// Moves units between piles, and deals them into bundles, without losing or making up any.

import ./basket { Count, Item, Quantity, Rule, Slot, overlap }
import ./budget { Budget, steps_per_pick }
import ./grouping {
  Bundle, Pick, bundle_if_cheaper, fills, pick_count, prices_repeat, saving_of, times_used,
  units_bundled, units_in_slot, units_picked, usual_price_of,
}
import ./tiers { Portion, Tier, count_for, make_up }

// Some units of one item. In a pile of these, the last is taken first.
pub data Lot { item: Size, units: Count }

pub spec fn units_in(pile: [Lot]) -> Int { pile.sum(lot => lot.units) }

pub spec fn units_of(pile: [Lot], item: Int) -> Int {
  claim result >= 0

  pile.sum(lot => if lot.item == item { lot.units } else { 0 })
}

pub spec fn worth(pile: [Lot], items: [Item]) -> Int {
  pile.sum(lot => (items.get(lot.item)?.price else 0) * lot.units)
}

// Every item in the pile has one of these categories.
pub spec fn has_only(pile: [Lot], items: [Item], categories: [Text]) -> Bool {
  every item: Size {
    if units_of(pile, item) > 0 {
      item < items.size and overlap(items[item].categories, categories)
    }
  }
}

// The two smaller piles have just the units of the whole one between them.
pub spec fn is_divided(whole: [Lot], part: [Lot], rest: [Lot]) -> Bool {
  units_in(whole) == units_in(part) + units_in(rest)
    and (every item: Size {
      units_of(whole, item) == units_of(part, item) + units_of(rest, item)
    })
    and every items: List<Item> {
      worth(whole, items) == worth(part, items) + worth(rest, items)
    }
}

pub fn take_units(edit pile: List<Lot>, units: Quantity) -> List<Lot> {
  proved require units <= units_in(pile)
  claim units_in(result) == units and is_divided(old pile, result, pile)
  claim if (old pile).last() is some(top) and top.units >= units {
    result.all(lot => lot.units == units)
  }

  var taken = List<Lot>(), missing = units
  while missing > 0 {
    invariant units_in(taken) + missing == units and is_divided(old pile, taken, pile)
    invariant if (old pile).last() is some(top) and top.units >= units {
      taken.all(lot => lot.units == units)
        and (missing == 0 or (missing == units and pile == old pile))
    }

    lot = pile.pop() else panic("as many units enter a pool as leave it")
    if lot.units > missing { pile.push(Lot { ..lot, units: lot.units - missing }) }
    taken.push(Lot { ..lot, units: min(lot.units, missing) })
    missing -= min(lot.units, missing)
  }

  taken
}

// Sorts a pile, and joins the lots of an item that came by different routes.
pub fn dearest_last(take pile: List<Lot>) -> List<Lot> {
  claim is_divided(old pile, result, [])

  pile.sort_by(lot => -lot.item)
  var joined = List<Lot>()
  for done, lot in pile {
    invariant is_divided(pile[..done], joined, [])

    if joined.last()?.item == lot.item {
      joined[joined.size - 1].units += lot.units
    } else {
      joined.push(lot)
    }
  }

  joined
}

// There's a pile for each portion, with just enough units that its slot accepts for this many
// bundles.
pub spec fn are_ready(
  piles: [List<Lot>],
  items: [Item],
  slots: [Slot],
  portions: [Portion],
  uses: Int,
) -> Bool {
  piles.size == portions.size and every at, portion in portions {
    units_in(piles[at]) == portion.count * uses and suits(piles[at], items, slots, portion)
  }
}

pub spec fn suits(pile: [Lot], items: [Item], slots: [Slot], portion: Portion) -> Bool {
  portion.slot < slots.size and has_only(pile, items, slots[portion.slot].accepts)
}

pub spec fn total_units_of(piles: [List<Lot>], item: Int) -> Int {
  claim result >= 0

  piles.sum(pile => units_of(pile, item))
}

pub spec fn total_worth(piles: [List<Lot>], items: [Item]) -> Int {
  piles.sum(pile => worth(pile, items))
}

pub spec fn are_divided(
  whole: [List<Lot>],
  part: [List<Lot>],
  rest: [List<Lot>],
  items: [Item],
) -> Bool {
  total_worth(whole, items) == total_worth(part, items) + total_worth(rest, items)
    and every at in 0..items.size {
      total_units_of(whole, at) == total_units_of(part, at) + total_units_of(rest, at)
    }
}

// Makes `uses` bundles from a pile for each of a tier's portions, with the dearest units in the
// first, and returns those that save something.
pub fn deal(
  items: [Item],
  rules: [Rule],
  tier: Tier,
  uses: Quantity,
  take piles: List<List<Lot>>,
  edit budget: Budget,
) -> List<Bundle> {
  proved require tier.is_of(rules),
    are_ready(piles, items, rules[tier.rule].slots, tier.portions, uses)
  claim budget.left <= old budget.left
  claim if succeeds {
    (every bundle in result {
      bundle.rule == tier.rule and bundle.is_complete(items, rules)
    })
      and times_used(result, tier.rule) <= uses
      and (every at in 0..items.size { units_bundled(result, at) <= total_units_of(old piles, at) })
      and (if rules[tier.rule].offer() is :price(price) {
        saving_of(result) >= total_worth(old piles, items) - price * uses
      })
      and pick_count(result) <= old budget.left - budget.left
  }

  slots = rules[tier.rule].slots
  var bundles = List<Bundle>(), uses_left = uses
  while uses_left > 0 {
    invariant are_ready(piles, items, slots, tier.portions, uses_left)
    invariant times_used(bundles, tier.rule) + uses_left <= uses
    invariant every at in 0..items.size {
      units_bundled(bundles, at) + total_units_of(piles, at) <= total_units_of(old piles, at)
    }

    invariant if rules[tier.rule].offer() is :price(price) {
      saving_of(bundles) + total_worth(piles, items)
        >= total_worth(old piles, items) - price * (uses - uses_left)
    }

    times = repeats(piles, tier.portions, uses_left)
    picks = take_picks(edit piles, tier.portions, times, items, slots)
    budget.spend(steps_per_pick * picks.size)
    proof prices_repeat(picks, times, items)
    if bundle_if_cheaper(items, rules, tier.rule, times, picks) is some(bundle) {
      bundles.push(bundle)
    }

    uses_left -= times
  }

  proof empty_piles_are_worthless(piles, items)
  bundles
}

// A bundle can be repeated while each portion is filled from a single lot.
spec fn can_repeat(pile: [Lot], portion: Portion, times: Int) -> Bool {
  times == 1 or (pile.last() is some(top) and times <= top.units / portion.count)
}

fn repeats(piles: [List<Lot>], portions: [Portion], most: Count) -> Count {
  require piles.size == portions.size
  claim result <= most and every at, pile in piles { can_repeat(pile, portions[at], result) }

  var times = most
  for at, pile in piles {
    times = min(times, max(pile[pile.size - 1].units / portions[at].count, 1))
  }

  times
}

// Takes the units for `times` identical bundles, and returns what goes in each. Only the claims
// read `items` and `slots`.
fn take_picks(
  edit piles: [List<Lot>],
  portions: [Portion],
  times: Count,
  items: [Item],
  slots: [Slot],
) -> List<Pick> {
  require piles.size == portions.size
  proved require make_up(portions, slots)
  proved require every at, portion in portions {
    portion.count * times <= units_in(piles[at])
      and can_repeat(piles[at], portion, times)
      and suits(piles[at], items, slots, portion)
  }

  claim fills(result, items, slots)
  claim every at, portion in portions {
    units_in(piles[at]) == units_in((old piles)[at]) - portion.count * times
      and suits(piles[at], items, slots, portion)
  }

  claim are_picked_from(old piles, piles, result, times, items)

  var picks = List<Pick>()
  for at, portion in portions {
    invariant every other in 0..at {
      units_in(piles[other]) == units_in((old piles)[other]) - portions[other].count * times
        and suits(piles[other], items, slots, portions[other])
    }

    invariant every pick in picks { pick.fits(items, slots) }
    invariant every slot in 0..slots.size {
      units_in_slot(picks, slot) == count_for(portions[..at], slot)
    }

    taken = take_units(edit piles[at], portion.count * times)
    prove every lot in taken { units_of(taken, lot.item) > 0 }
    picks.append(as_picks(taken, portion.slot, times))
  }

  picks
}

spec fn are_picked_from(
  before: [List<Lot>],
  after: [List<Lot>],
  picks: [Pick],
  times: Int,
  items: [Item],
) -> Bool {
  total_worth(before, items) == total_worth(after, items) + usual_price_of(picks, times, items)
    and every at in 0..items.size {
      total_units_of(before, at) == total_units_of(after, at) + units_picked(picks, times, at)
    }
}

fn as_picks(lots: [Lot], slot: Size, times: Count) -> List<Pick> {
  proved require every lot in lots { lot.units % times == 0 }
  claim result.size == lots.size
    and every at, pick in result { pick.slot == slot and pick.item == lots[at].item }
  claim every other: Size {
    units_in_slot(result, other) * times == if other == slot { units_in(lots) } else { 0 }
  }

  claim every item: Size { units_picked(result, times, item) == units_of(lots, item) }
  claim every items: List<Item> { usual_price_of(result, times, items) == worth(lots, items) }

  lots.map(lot => Pick { slot, item: lot.item, units: lot.units / times })
}

pub proof fn empty_piles_are_worthless(piles: [List<Lot>], items: [Item]) {
  require every pile in piles { units_in(pile) == 0 }
  claim total_worth(piles, items) == 0
}
