// The bundles that a basket is grouped into, and the check that every answer has to pass.

import ./basket { Count, Item, Money, Offer, Percent, Rule, Slot, percent_of }

// Some units of one item, in one slot of a bundle. Both are given by position: `slot` in the rule's
// slots, and `item` in the basket.
pub data Pick { slot: Size, item: Size, units: Count }

// `times` identical bundles of the rule at position `rule`. The picks are what goes in each one,
// and the saving is for all of them together.
pub data Bundle { rule: Size, times: Count, picks: List<Pick>, saving: Money }

// Returns none if the rule saves nothing on these picks.
pub fn bundle_if_cheaper(
  items: [Item],
  rules: [Rule],
  rule: Size,
  times: Count,
  take picks: List<Pick>,
) -> Bundle? {
  spec total = saving_on(old picks, items, rules[rule].offer()) * times

  claim (result is none) == (total <= 0)
  claim if result is some(bundle) {
    bundle.rule == rule
      and bundle.times == times
      and bundle.picks == old picks
      and bundle.saving == total
  }

  saving = saving_for_use(picks, items, rules[rule].offer())
  if saving > 0 { Bundle { rule, times, picks, saving: saving * times } } else { none }
}

// What one use of an offer saves on these picks. With a fixed price, that may be less than nothing.
pub spec fn saving_on(picks: [Pick], items: [Item], offer: Offer) -> Int {
  match offer {
    :price(price) => usual_price_of(picks, 1, items) - price
    :amount_off(amount) => min(amount, usual_price_of(picks, 1, items))
    :percent_off(percent) => percent_of_each(picks, items, percent)
    :percent_off_cheapest(percent) => lowest_price(picks, items) * percent / 100
  }
}

pub spec fn percent_of_each(picks: [Pick], items: [Item], percent: Int) -> Int {
  picks.sum(pick => pick.price(items) * percent / 100 * pick.units)
}

// A rule with no slots has no picks, and saves nothing.
pub spec fn lowest_price(picks: [Pick], items: [Item]) -> Int {
  claim every pick in picks { result <= pick.price(items) }
  claim if picks.is_empty() {
    result == 0
  } else {
    any pick in picks { result == pick.price(items) }
  }

  last = picks.last() else return 0
  if picks.size == 1 { return last.price(items) }
  min(lowest_price(picks[..picks.size - 1], items), last.price(items))
}

// The usual price of one of its units.
pub spec fn Pick.price(self, items: [Item]) -> Int { items.get(@item)?.price else 0 }

fn saving_for_use(picks: [Pick], items: [Item], offer: Offer) -> Int {
  claim result == saving_on(picks, items, offer)

  usual = picks.sum(pick => items[pick.item].price * pick.units)
  match offer {
    :price(price) => usual - price
    :amount_off(amount) => min(amount, usual)
    :percent_off(percent) =>
      picks.sum(pick => percent_of(items[pick.item].price, percent) * pick.units)
    :percent_off_cheapest(percent) =>
      percent_of(picks.map(pick => items[pick.item].price).min() else 0, percent)
  }
}

// Joins identical bundles into one. Only the claims read `items` and `rules`.
pub fn listed_once(bundles: [Bundle], items: [Item], rules: [Rule]) -> List<Bundle> {
  claim is_as_good(result, bundles, items, rules)

  var joined = List<Bundle>(), positions = Map<(Size, List<Pick>), Size>()
  for done, bundle in bundles {
    invariant is_as_good(joined, bundles[..done], items, rules)
    invariant every key, at in positions {
      at < joined.size and joined[at].rule == key.0 and joined[at].picks == key.1
    }

    if positions.get((bundle.rule, bundle.picks)) is some(at) {
      joined[at] = joined[at].joined_with(bundle, items, rules)
    } else {
      positions[(bundle.rule, bundle.picks)] = joined.size
      joined.push(bundle)
    }
  }

  joined
}

fn Bundle.joined_with(self, other: Bundle, items: [Item], rules: [Rule]) -> Bundle {
  proved require @rule == other.rule, @picks == other.picks
  claim if @is_complete(items, rules) and other.is_complete(items, rules) {
    result.is_complete(items, rules)
  }

  claim every at in 0..items.size {
    units_picked(result.picks, result.times, at)
      == units_picked(@picks, @times, at) + units_picked(other.picks, other.times, at)
  }

  Bundle { ..self, times: @times + other.times, saving: @saving + other.saving }
}

pub spec fn is_as_good(joined: [Bundle], bundles: [Bundle], items: [Item], rules: [Rule]) -> Bool {
  saving_of(joined) == saving_of(bundles)
    and pick_count(joined) <= pick_count(bundles)
    and (every at in 0..items.size { units_bundled(joined, at) == units_bundled(bundles, at) })
    and (every at in 0..rules.size { times_used(joined, at) == times_used(bundles, at) })
    and if bundles.all(bundle => bundle.is_complete(items, rules)) {
      every bundle in joined { bundle.is_complete(items, rules) }
    }
}

// No unit is in two bundles, every bundle is complete, and no rule is used too often.
pub spec fn is_allowed(items: [Item], rules: [Rule], bundles: [Bundle]) -> Bool {
  (every at, item in items { units_bundled(bundles, at) <= item.quantity })
    and (every bundle in bundles { bundle.is_complete(items, rules) })
    and every at, rule in rules {
      if rule.limit is some(limit) { times_used(bundles, at) <= limit }
    }
}

// There's no way at all to group the basket that saves more than this.
pub spec fn none_saves_more(items: [Item], rules: [Rule], saving: Int) -> Bool {
  every other: List<Bundle> {
    if is_allowed(items, rules, other) { saving_of(other) <= saving }
  }
}

pub spec fn saving_of(bundles: [Bundle]) -> Int { bundles.sum(bundle => bundle.saving) }

pub spec fn pick_count(bundles: [Bundle]) -> Int {
  claim result >= 0

  bundles.sum(bundle => bundle.picks.size)
}

pub spec fn units_bundled(bundles: [Bundle], item: Int) -> Int {
  bundles.sum(bundle => units_picked(bundle.picks, bundle.times, item))
}

pub spec fn units_picked(picks: [Pick], times: Int, item: Int) -> Int {
  claim if times >= 0 { result >= 0 }

  picks.sum(pick => if pick.item == item { pick.units * times } else { 0 })
}

pub spec fn times_used(bundles: [Bundle], rule: Int) -> Int {
  bundles.sum(bundle => if bundle.rule == rule { bundle.times } else { 0 })
}

// Its slots are filled, and it saves what it says, which is more than nothing.
pub spec fn Bundle.is_complete(self, items: [Item], rules: [Rule]) -> Bool {
  @rule < rules.size
    and fills(@picks, items, rules[@rule].slots)
    and @saving == saving_on(@picks, items, rules[@rule].offer()) * @times
    and @saving > 0
}

// Each slot has exactly as many units as it asks for, and all are of items that it accepts.
pub spec fn fills(picks: [Pick], items: [Item], slots: [Slot]) -> Bool {
  (every at, slot in slots { units_in_slot(picks, at) == slot.count })
    and every pick in picks { pick.fits(items, slots) }
}

pub spec fn Pick.fits(self, items: [Item], slots: [Slot]) -> Bool {
  @slot < slots.size and @item < items.size and slots[@slot].takes(items[@item])
}

pub spec fn units_in_slot(picks: [Pick], slot: Int) -> Int {
  picks.sum(pick => if pick.slot == slot { pick.units } else { 0 })
}

pub spec fn usual_price_of(picks: [Pick], times: Int, items: [Item]) -> Int {
  claim if times >= 0 { result >= 0 }

  picks.sum(pick => (items.get(pick.item)?.price else 0) * pick.units * times)
}

pub proof fn picks_repeat(picks: [Pick], times: Int, item: Int) {
  claim units_picked(picks, times, item) == units_picked(picks, 1, item) * times

  if picks.size > 0 { picks_repeat(picks[..picks.size - 1], times, item) }
}

pub proof fn prices_repeat(picks: [Pick], times: Int, items: [Item]) {
  claim usual_price_of(picks, times, items) == usual_price_of(picks, 1, items) * times

  if picks.size > 0 { prices_repeat(picks[..picks.size - 1], times, items) }
}

pub proof fn saves_no_more_than_usual(picks: [Pick], times: Count, items: [Item], offer: Offer) {
  claim saving_on(picks, items, offer) * times <= usual_price_of(picks, times, items)

  prices_repeat(picks, times, items)
  if offer is :percent_off(percent) { percent_is_at_most_all(picks, items, percent) }
  prove 0 <= lowest_price(picks, items) <= usual_price_of(picks, 1, items)
}

pub proof fn percent_is_at_most_all(picks: [Pick], items: [Item], percent: Percent) {
  claim percent_of_each(picks, items, percent) <= usual_price_of(picks, 1, items)
  claim percent_of_each(picks, items, 100) == usual_price_of(picks, 1, items)
  claim percent_of_each(picks, items, 0) == 0

  if picks.size > 0 {
    percent_is_at_most_all(picks[..picks.size - 1], items, percent)
  }
}

pub proof fn picked_items_have_units(picks: [Pick], times: Count) {
  claim every pick in picks { units_picked(picks, times, pick.item) > 0 }
}

// Tests a grouping against the caller's own items and rules, so it doesn't rely on the search.
pub fn passes_check(items: [Item], rules: [Rule], bundles: [Bundle]) -> Bool {
  claim result == is_allowed(items, rules, bundles)

  are_complete(items, rules, bundles)
    and are_in_stock(items, bundles)
    and keep_limits(rules, bundles)
}

fn are_complete(items: [Item], rules: [Rule], bundles: [Bundle]) -> Bool {
  claim result == every bundle in bundles { bundle.is_complete(items, rules) }

  are_accepted(items, rules, bundles)
    and bundles.all(
      bundle => bundle.rule < rules.size and bundle.adds_up(rules[bundle.rule], items)
    )
}

// Both lists of categories may be long, so they're compared once, however many bundles have the
// same item in the same slot.
fn are_accepted(items: [Item], rules: [Rule], bundles: [Bundle]) -> Bool {
  claim result == every bundle in bundles {
    every pick in bundle.picks { is_accepted(items, rules, bundle.rule, pick.slot, pick.item) }
  }

  accepted = rules.map(rule => rule.slots.map(slot => Set.of(slot.accepts)))
  categories = items.map(item => Set.of(item.categories))
  var checked = Set<(Size, Size, Size)>()
  for Bundle { rule, picks, .. } in bundles {
    for done, Pick { slot, item, .. } in picks {
      invariant every pick in picks[..done] {
        is_accepted(items, rules, rule, pick.slot, pick.item)
      }

      invariant every known in checked { is_accepted(items, rules, known.0, known.1, known.2) }

      if checked.has((rule, slot, item)) { continue }
      if rule >= rules.size or slot >= accepted[rule].size or item >= items.size { return false }
      if not accepted[rule][slot].has_any(categories[item]) { return false }
      checked.add((rule, slot, item))
    }
  }

  true
}

spec fn is_accepted(items: [Item], rules: [Rule], rule: Size, slot: Size, item: Size) -> Bool {
  rule < rules.size and Pick { slot, item, units: 1 }.fits(items, rules[rule].slots)
}

// It has the right number of units in each slot, and the right saving.
fn Bundle.adds_up(self, rule: Rule, items: [Item]) -> Bool {
  claim result
    == ((every at, slot in rule.slots { units_in_slot(@picks, at) == slot.count })
      and @saving > 0
      and @saving == saving_on(@picks, items, rule.offer()) * @times)

  match_counts(@picks, rule.slots)
    and @saving > 0
    and @saving == saving_for_use(@picks, items, rule.offer()) * @times
}

fn match_counts(picks: [Pick], slots: [Slot]) -> Bool {
  claim result == every at, slot in slots { units_in_slot(picks, at) == slot.count }

  var missing: List<Int> = slots.map(slot => Int(slot.count))
  for done, pick in picks {
    invariant every at, slot in slots {
      missing[at] == slot.count - units_in_slot(picks[..done], at)
    }

    missing[pick.slot] -= pick.units
  }

  missing.all(units => units == 0)
}

fn are_in_stock(items: [Item], bundles: [Bundle]) -> Bool {
  claim result == every at, item in items { units_bundled(bundles, at) <= item.quantity }

  var left: List<Int> = items.map(item => Int(item.quantity))
  for done, bundle in bundles {
    invariant every at, item in items {
      left[at] == item.quantity - units_bundled(bundles[..done], at)
    }

    bundle.take_from(edit left)
  }

  left.all(units => units >= 0)
}

// Subtracts the bundle's units from those that are left of each item.
pub fn Bundle.take_from(self, edit left: [Int]) {
  claim every at, units in old left { left[at] == units - units_picked(@picks, @times, at) }

  for pick in @picks { left[pick.item] -= pick.units * @times }
}

fn keep_limits(rules: [Rule], bundles: [Bundle]) -> Bool {
  claim result == every at, rule in rules {
    if rule.limit is some(limit) { times_used(bundles, at) <= limit }
  }

  var uses = List.filled(rules.size, 0)
  for done, bundle in bundles {
    invariant every at in 0..rules.size { uses[at] == times_used(bundles[..done], at) }

    uses[bundle.rule] += bundle.times
  }

  for at, rule in rules {
    if rule.limit is some(limit) and uses[at] > limit { return false }
  }

  true
}

// What each pick would cost with no bundles, over all the times that this one is used.
pub fn Bundle.usual_prices(self, items: [Item]) -> List<Int> {
  @picks.map(pick => items[pick.item].price * pick.units * @times)
}
