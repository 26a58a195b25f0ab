// The bundles that a basket is grouped into, and which groupings are allowed.

part grouping/checking, grouping/joining, grouping/savings, proofs/picks

import ./basket { Count, Item, Money, Offer, Percent, Rule, Slot, percent_of }

// Some units of one item, in one slot of a bundle. Both are given by position: `slot` in the rule's
// slots, and `item` in the basket.
pub data Pick { slot: Size, item: Size, units: Count }

// `times` identical bundles of the rule at position `rule`. The picks are what goes in each one,
// and the saving is for all of them together.
pub data Bundle { rule: Size, times: Count, picks: List<Pick>, saving: Money }

// Subtracts the bundle's units from those that are left of each item.
pub fn Bundle.take_from(self, edit left: [Int]) {
  claim every at, units in old left { left[at] == units - units_picked(@picks, @times, at) }

  for pick in @picks { left[pick.item] -= pick.units * @times }
}

// No unit is in two bundles, every bundle is complete, and no rule is used too often.
pub spec fn is_allowed(items: [Item], rules: [Rule], bundles: [Bundle]) -> Bool {
  (every at, item in items { units_bundled(bundles, at) <= item.quantity })
    and (every bundle in bundles { bundle.is_complete(items, rules) })
    and every at, rule in rules {
      if rule.limit is some(limit) { times_used(bundles, at) <= limit }
    }
}

// There's no way at all to group the basket that saves more than this.
pub spec fn none_saves_more(items: [Item], rules: [Rule], saving: Int) -> Bool {
  every other: List<Bundle> {
    if is_allowed(items, rules, other) { saving_of(other) <= saving }
  }
}

pub spec fn saving_of(bundles: [Bundle]) -> Int { bundles.sum(bundle => bundle.saving) }

pub spec fn pick_count(bundles: [Bundle]) -> Int {
  claim result >= 0

  bundles.sum(bundle => bundle.picks.size)
}

pub spec fn units_bundled(bundles: [Bundle], item: Int) -> Int {
  bundles.sum(bundle => units_picked(bundle.picks, bundle.times, item))
}

pub spec fn units_picked(picks: [Pick], times: Int, item: Int) -> Int {
  claim if times >= 0 { result >= 0 }

  picks.sum(pick => if pick.item == item { pick.units * times } else { 0 })
}

pub spec fn times_used(bundles: [Bundle], rule: Int) -> Int {
  bundles.sum(bundle => if bundle.rule == rule { bundle.times } else { 0 })
}

// Its slots are filled, and it saves what it says, which is more than nothing.
pub spec fn Bundle.is_complete(self, items: [Item], rules: [Rule]) -> Bool {
  @rule < rules.size
    and fills(@picks, items, rules[@rule].slots)
    and @saving == saving_on(@picks, items, rules[@rule].offer()) * @times
    and @saving > 0
}

// Each slot has exactly as many units as it asks for, and all are of items that it accepts.
pub spec fn fills(picks: [Pick], items: [Item], slots: [Slot]) -> Bool {
  (every at, slot in slots { units_in_slot(picks, at) == slot.count })
    and every pick in picks { pick.fits(items, slots) }
}

pub spec fn Pick.fits(self, items: [Item], slots: [Slot]) -> Bool {
  @slot < slots.size and @item < items.size and slots[@slot].takes(items[@item])
}

pub spec fn units_in_slot(picks: [Pick], slot: Int) -> Int {
  picks.sum(pick => if pick.slot == slot { pick.units } else { 0 })
}
