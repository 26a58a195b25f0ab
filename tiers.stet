// Describes the uses of a rule in a way that an integer program can add up.

part amounts

import ./basket { Count, Item, Money, Percent, Rule, Slot, percent_of }
import ./budget { Budget, OutOfBudget, steps_to_build, steps_to_read }

// The prices from `low` to `high`, including both.
pub data Band { low: Money, high: Money }

pub const any_price = Band { low: 0, high: Int.max_value() }

pub fn Band.has(self, price: Int) -> Bool { @low <= price <= @high }
pub fn Band.includes(self, other: Band) -> Bool { @low <= other.low and other.high <= @high }

// Some of the units of a slot, all with prices in the band.
pub data Portion { slot: Size, count: Count, band: Band = any_price }

// The uses of a rule that fill these portions. Each is taken to save `base`, plus `percent` of each
// unit's price. Every use has a tier that takes it to save at least as much as it does.
pub data Tier { rule: Size, portions: List<Portion>, base: Int = 0, percent: Percent = 0 }

// Filling the portions fills the slots.
pub spec fn make_up(portions: [Portion], slots: [Slot]) -> Bool {
  (every portion in portions { portion.slot < slots.size })
    and every at, slot in slots { count_for(portions, at) == slot.count }
}

pub spec fn count_for(portions: [Portion], slot: Int) -> Int {
  portions.sum(portion => if portion.slot == slot { portion.count } else { 0 })
}

pub spec fn Tier.is_of(self, rules: [Rule]) -> Bool {
  @rule < rules.size and make_up(@portions, rules[@rule].slots)
}

pub fn first_tiers(items: [Item], rules: [Rule], edit budget: Budget) -> List<Tier> {
  var tiers = List<Tier>()
  for at, rule in rules { tiers.append(tiers_for(at, rule, items, edit budget)) }

  tiers
}

fn tiers_for(at: Size, rule: Rule, items: [Item], edit budget: Budget) -> List<Tier> {
  whole = Tier { rule: at, portions: whole_slots(rule.slots) }
  match rule.offer() {
    :price(price) => [Tier { ..whole, base: -price, percent: 100 }]
    :amount_off(amount) => {
      prices = prices_by_slot(rule.slots, items, edit budget)
      portions = portions_from(0, whole.portions, prices) else return []
      [tier_for_amount(at, portions, amount)]
    }
    :percent_off(percent) => [Tier { ..whole, percent }]
    :percent_off_cheapest(percent) => {
      prices = prices_by_slot(rule.slots, items, edit budget)
      tiers_by_cheapest(whole, percent, prices, edit budget)
    }
  }
}

// There's a tier for each price that the cheapest unit could have, from the dearest down. It takes
// any units that cost at least that much.
fn tiers_by_cheapest(
  whole: Tier,
  percent: Percent,
  prices: [List<Money>],
  edit budget: Budget,
) -> List<Tier> {
  all_prices = in_order(prices.flat_map(each => each))
  var tiers = List<Tier>()
  for low in reverse all_prices {
    budget.spend(prices.sum(each => steps_to_build + each.size))
    portions = portions_from(low, whole.portions, prices) else continue
    tiers.push(Tier { rule: whole.rule, portions, base: percent_of(low, percent) })
  }

  tiers
}

// Returns none if one of the slots has nothing that costs as much as `low`.
fn portions_from(low: Money, whole: [Portion], prices: [List<Money>]) -> List<Portion>? {
  var portions = List<Portion>()
  for portion in whole {
    band = try Band { ..any_price, low }.shrunk_to(prices[portion.slot])
    portions.push(Portion { ..portion, band })
  }

  portions
}

// The narrowest band that has the same ones of these prices, if it has any.
fn Band.shrunk_to(self, prices: [Money]) -> Band? {
  inside = prices.filter(price => @has(price))
  Band { low: try inside.min(), high: try inside.max() }
}

// The prices of the items that each slot accepts.
fn prices_by_slot(slots: [Slot], items: [Item], edit budget: Budget) -> List<List<Money>> {
  var prices = List<List<Money>>()
  for slot in slots { prices.push(prices_for(slot, items, edit budget)) }

  prices
}

fn prices_for(slot: Slot, items: [Item], edit budget: Budget) -> List<Money> {
  budget.spend(steps_to_read(slot.accepts) + items.sum(item => steps_to_read(item.categories)))
  accepted = Set.of(slot.accepts)
  var prices = List<Money>()
  for item in items {
    if item.categories.any(category => accepted.has(category)) { prices.push(item.price) }
  }

  in_order(prices)
}

fn in_order(take prices: List<Money>) -> List<Money> {
  prices.sort()
  prices.dedup()
  prices
}

fn whole_slots(slots: [Slot]) -> List<Portion> {
  List.filled_by(slots.size, at => Portion { slot: at, count: slots[at].count })
}
