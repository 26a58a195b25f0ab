// The check that every answer has to pass as the program runs. It's proved to agree with
// `is_allowed`.

part of grouping

// Tests a grouping against the caller's own items and rules, so it doesn't rely on the search.
pub fn passes_check(items: [Item], rules: [Rule], bundles: [Bundle]) -> Bool {
  claim result == is_allowed(items, rules, bundles)

  are_complete(items, rules, bundles)
    and are_in_stock(items, bundles)
    and keep_limits(rules, bundles)
}

fn are_complete(items: [Item], rules: [Rule], bundles: [Bundle]) -> Bool {
  claim result == every bundle in bundles { bundle.is_complete(items, rules) }

  are_accepted(items, rules, bundles)
    and bundles.all(
      bundle => bundle.rule < rules.size and bundle.adds_up(rules[bundle.rule], items)
    )
}

// Both lists of categories may be long, so they're compared once, however many bundles have the
// same item in the same slot.
fn are_accepted(items: [Item], rules: [Rule], bundles: [Bundle]) -> Bool {
  claim result == every bundle in bundles {
    every pick in bundle.picks { is_accepted(items, rules, bundle.rule, pick.slot, pick.item) }
  }

  accepted = rules.map(rule => rule.slots.map(slot => Set.of(slot.accepts)))
  categories = items.map(item => Set.of(item.categories))
  var checked = Set<(Size, Size, Size)>()
  for Bundle { rule, picks, .. } in bundles {
    for done, Pick { slot, item, .. } in picks {
      invariant every pick in picks[..done] {
        is_accepted(items, rules, rule, pick.slot, pick.item)
      }

      invariant every known in checked { is_accepted(items, rules, known.0, known.1, known.2) }

      if checked.has((rule, slot, item)) { continue }
      if rule >= rules.size or slot >= accepted[rule].size or item >= items.size { return false }
      if not accepted[rule][slot].has_any(categories[item]) { return false }
      checked.add((rule, slot, item))
    }
  }

  true
}

spec fn is_accepted(items: [Item], rules: [Rule], rule: Size, slot: Size, item: Size) -> Bool {
  rule < rules.size and Pick { slot, item, units: 1 }.fits(items, rules[rule].slots)
}

// It has the right number of units in each slot, and the right saving.
fn Bundle.adds_up(self, rule: Rule, items: [Item]) -> Bool {
  claim result
    == ((every at, slot in rule.slots { units_in_slot(@picks, at) == slot.count })
      and @saving > 0
      and @saving == saving_on(@picks, items, rule.offer()) * @times)

  match_counts(@picks, rule.slots)
    and @saving > 0
    and @saving == saving_for_use(@picks, items, rule.offer()) * @times
}

fn match_counts(picks: [Pick], slots: [Slot]) -> Bool {
  claim result == every at, slot in slots { units_in_slot(picks, at) == slot.count }

  var missing: List<Int> = slots.map(slot => Int(slot.count))
  for done, pick in picks {
    invariant every at, slot in slots {
      missing[at] == slot.count - units_in_slot(picks[..done], at)
    }

    missing[pick.slot] -= pick.units
  }

  missing.all(units => units == 0)
}

fn are_in_stock(items: [Item], bundles: [Bundle]) -> Bool {
  claim result == every at, item in items { units_bundled(bundles, at) <= item.quantity }

  var left: List<Int> = items.map(item => Int(item.quantity))
  for done, bundle in bundles {
    invariant every at, item in items {
      left[at] == item.quantity - units_bundled(bundles[..done], at)
    }

    bundle.take_from(edit left)
  }

  left.all(units => units >= 0)
}

fn keep_limits(rules: [Rule], bundles: [Bundle]) -> Bool {
  claim result == every at, rule in rules {
    if rule.limit is some(limit) { times_used(bundles, at) <= limit }
  }

  var uses = List.filled(rules.size, 0)
  for done, bundle in bundles {
    invariant every at in 0..rules.size { uses[at] == times_used(bundles[..done], at) }

    uses[bundle.rule] += bundle.times
  }

  for at, rule in rules {
    if rule.limit is some(limit) and uses[at] > limit { return false }
  }

  true
}
