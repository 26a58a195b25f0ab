// Divides the bundles' savings among the items that are in them.

import ./basket { Item, Money, Rule, Slot, usual_price }
import ./grouping {
  Bundle, Pick, is_allowed, saves_no_more_than_usual, units_bundled, units_picked, usual_price_of,
}

// One item's part of a quote, for all of its units together.
pub data Share { saving: Money, to_pay: Money }

type WholeUnits = Decimal(0)

// Returns a share for each item.
pub fn share_out(items: [Item], rules: [Rule], bundles: [Bundle]) -> List<Share> {
  proved require is_allowed(items, rules, bundles)
  claim result.sum(share => share.saving) == bundles.sum(bundle => bundle.saving)
  claim result.sum(share => share.to_pay)
    == usual_price(items) - bundles.sum(bundle => bundle.saving)
  claim is_share_for_each(result, items, bundles)
  claim is_in_proportion(result, items, rules, bundles)
  claim every at, share in result {
    if is_passed_over(at, items, rules, bundles) { share.saving == 0 }
  } by {
    nothing_is_due_if_passed_over(at, items, rules, bundles)
  }

  var savings = List.filled(items.size, 0)
  for done, bundle in bundles {
    invariant savings.sum() == bundles[..done].sum(each => each.saving)
    invariant every at, item in items {
      0 <= savings[at] <= item.price * units_bundled(bundles[..done], at)
    }

    invariant every at in 0..items.size { is_fair(savings[at], bundles[..done], items, rules, at) }

    proof saves_no_more_than_usual(bundle.picks, bundle.times, items, rules[bundle.rule].offer())
    add_saving(edit savings, bundle, items, rules[bundle.rule].slots)
  }

  var shares = List<Share>()
  for at, item in items {
    shares.push(Share { saving: savings[at], to_pay: item.price * item.quantity - savings[at] })
  }

  shares
}

// What an item pays and what it saves make up its usual price, and only bundled units save
// anything.
pub spec fn is_share_for_each(shares: [Share], items: [Item], bundles: [Bundle]) -> Bool {
  shares.size == items.size and every at, item in items {
    shares[at].to_pay + shares[at].saving == item.price * item.quantity
      and shares[at].saving <= item.price * units_bundled(bundles, at)
  }
}

// Each item saves what its picks are due, with each of those rounded up or down to a whole unit.
pub spec fn is_in_proportion(
  shares: [Share],
  items: [Item],
  rules: [Rule],
  bundles: [Bundle],
) -> Bool {
  every at, share in shares { is_fair(share.saving, bundles, items, rules, at) }
}

pub spec fn is_fair(
  saving: Int,
  bundles: [Bundle],
  items: [Item],
  rules: [Rule],
  item: Int,
) -> Bool {
  bundles.sum(bundle => due(bundle.picks, bundle, items, slots_of(bundle, rules), item, :down))
    <= saving
    <= bundles.sum(bundle => due(bundle.picks, bundle, items, slots_of(bundle, rules), item, :up))
}

pub spec fn slots_of(bundle: Bundle, rules: [Rule]) -> List<Slot> {
  rules.get(bundle.rule)?.slots else []
}

// The item is only in unmarked slots, of bundles whose marked units cost at least what they save.
pub spec fn is_passed_over(item: Int, items: [Item], rules: [Rule], bundles: [Bundle]) -> Bool {
  every bundle in bundles {
    every pick in bundle.picks {
      if pick.item == item {
        not is_in_marked_slot(pick, slots_of(bundle, rules))
          and bundle.saving <= marked_price(bundle, items, slots_of(bundle, rules))
      }
    }
  }
}

pub type Rounding = down | up

// What an item is due for these picks of a bundle.
pub spec fn due(
  picks: [Pick],
  bundle: Bundle,
  items: [Item],
  slots: [Slot],
  item: Int,
  rounding: Rounding,
) -> Int {
  picks.sum(pick => if pick.item == item {
    due_to_pick(pick, bundle, items, slots, rounding)
  } else {
    0
  })
}

// The marked picks share the saving by their usual prices, until they're free. The others share
// what's left in the same way.
pub spec fn due_to_pick(
  pick: Pick,
  bundle: Bundle,
  items: [Item],
  slots: [Slot],
  rounding: Rounding,
) -> Int {
  price = pick.price(items) * pick.units * bundle.times
  whole = usual_price_of(bundle.picks, bundle.times, items)
  marked = marked_price(bundle, items, slots)
  if is_in_marked_slot(pick, slots) {
    fraction_of(min(bundle.saving, marked), price, marked, rounding)
  } else {
    fraction_of(max(bundle.saving - marked, 0), price, whole - marked, rounding)
  }
}

// The usual price of the units in a bundle's marked slots.
pub spec fn marked_price(bundle: Bundle, items: [Item], slots: [Slot]) -> Int {
  bundle.picks.sum(pick => if is_in_marked_slot(pick, slots) {
    pick.price(items) * pick.units * bundle.times
  } else {
    0
  })
}

pub spec fn is_in_marked_slot(pick: Pick, slots: [Slot]) -> Bool {
  slots.get(pick.slot) is some(slot) and slot.gets_saving
}

pub spec fn fraction_of(amount: Int, part: Int, whole: Int, rounding: Rounding) -> Int {
  if whole <= 0 { return 0 }
  match rounding {
    :down => amount * part / whole
    :up => (amount * part + whole - 1) / whole
  }
}

// Identical bundles are split as one amount, since rounding each of them the same way would add up
// to a large error.
fn add_saving(edit savings: [Int], bundle: Bundle, items: [Item], slots: [Slot]) {
  require savings.size == items.size
  proved require 0 < bundle.saving <= usual_price_of(bundle.picks, bundle.times, items)
  claim savings.sum() == (old savings).sum() + bundle.saving
  claim every at, item in items {
    0
      <= savings[at] - (old savings)[at]
      <= item.price * units_picked(bundle.picks, bundle.times, at)
  }

  claim every at in 0..items.size {
    due(bundle.picks, bundle, items, slots, at, :down)
      <= savings[at] - (old savings)[at]
      <= due(bundle.picks, bundle, items, slots, at, :up)
  }

  parts = parts_for_picks(bundle, items, slots)
  for done, pick in bundle.picks {
    invariant every at, item in items {
      0
        <= savings[at] - (old savings)[at]
        <= item.price * units_picked(bundle.picks[..done], bundle.times, at)
    }

    invariant every at in 0..items.size {
      due(bundle.picks[..done], bundle, items, slots, at, :down)
        <= savings[at] - (old savings)[at]
        <= due(bundle.picks[..done], bundle, items, slots, at, :up)
    }

    savings[pick.item] += parts[done]
  }
}

// The marked picks take as much of the saving as they can without paying less than nothing, and the
// others take the rest.
fn parts_for_picks(bundle: Bundle, items: [Item], slots: [Slot]) -> List<Int> {
  proved require 0 < bundle.saving <= usual_price_of(bundle.picks, bundle.times, items)
  claim result.size == bundle.picks.size and result.sum() == bundle.saving
  claim every at, pick in bundle.picks {
    0 <= result[at] <= pick.price(items) * pick.units * bundle.times
  }

  claim every at, pick in bundle.picks {
    due_to_pick(pick, bundle, items, slots, :down)
      <= result[at]
      <= due_to_pick(pick, bundle, items, slots, :up)
  }

  if not slots.any(slot => slot.gets_saving) {
    return split(bundle.saving, bundle.usual_prices(items))
  }

  marked = prices_by_mark(bundle, items, slots, is_marked: true)
  others = prices_by_mark(bundle, items, slots, is_marked: false)
  for_marked = min(bundle.saving, marked.sum())
  marked_parts = split(for_marked, marked)
  other_parts = split(bundle.saving - for_marked, others)
  List.filled_by(bundle.picks.size, at => marked_parts[at] + other_parts[at])
}

// What each marked pick, or each unmarked one, would cost with no bundles, over all the times that
// this one is used. The rest count as 0.
fn prices_by_mark(bundle: Bundle, items: [Item], slots: [Slot], is_marked: Bool) -> List<Int> {
  spec marked = marked_price(bundle, items, slots)

  claim result.sum()
    == if is_marked { marked } else { usual_price_of(bundle.picks, bundle.times, items) - marked }
  claim result.size == bundle.picks.size and every at, pick in bundle.picks {
    result[at]
      == if is_in_marked_slot(pick, slots) == is_marked {
        pick.price(items) * pick.units * bundle.times
      } else {
        0
      }
  }

  bundle.picks.map(pick => {
    if slots[pick.slot].gets_saving == is_marked {
      items[pick.item].price * pick.units * bundle.times
    } else {
      0
    }
  })
}

fn split(saving: Money, prices: [Int]) -> List<Int> {
  proved require saving <= prices.sum(), prices.all(price => price >= 0)
  claim result.size == prices.size and result.sum() == saving
  claim every at, price in prices { 0 <= result[at] <= price }
  claim every at, price in prices {
    fraction_of(saving, price, prices.sum(), :down)
      <= result[at]
      <= fraction_of(saving, price, prices.sum(), :up)
  }

  if saving == 0 { return List.filled(prices.size, 0) }
  parts = WholeUnits.units(saving).split_by_weights(prices) else panic("some price is over 0")
  parts.map(part => part.units)
}

// With no slot marked, or all of them, a saving is split over everything in the bundle.
//
// Nothing calls this. It's kept to state that rule, which README.md gives as proved: the claims on
// `choose` tie each share to `due_to_pick`, and this says what that comes to in these two cases.
pub proof fn alike_slots_all_share(
  bundle: Bundle,
  items: [Item],
  rules: [Rule],
  rounding: Rounding,
) {
  require bundle.is_complete(items, rules)

  spec slots = rules[bundle.rule].slots
  spec whole = usual_price_of(bundle.picks, bundle.times, items)
  claim if slots.all(slot => slot.gets_saving) or slots.all(slot => not slot.gets_saving) {
    every pick in bundle.picks {
      due_to_pick(pick, bundle, items, slots, rounding) == fraction_of(
        bundle.saving,
        pick.price(items) * pick.units * bundle.times,
        whole,
        rounding,
      )
    }
  }

  saves_no_more_than_usual(bundle.picks, bundle.times, items, rules[bundle.rule].offer())
}

proof fn nothing_is_due_if_passed_over(item: Int, items: [Item], rules: [Rule], bundles: [Bundle]) {
  claim if is_passed_over(item, items, rules, bundles) {
    bundles.sum(bundle => due(bundle.picks, bundle, items, slots_of(bundle, rules), item, :up)) == 0
  }

  if bundles.last() is some(last) and is_passed_over(item, items, rules, bundles) {
    nothing_is_due_if_passed_over(item, items, rules, bundles[..bundles.size - 1])
    prove every pick in last.picks {
      if pick.item == item {
        due_to_pick(pick, last, items, slots_of(last, rules), :up) == 0
      }
    }
  }
}
