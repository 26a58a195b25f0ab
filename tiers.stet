// Describes the uses of a rule in a way that an integer program can add up.

part amounts, proofs/coverage

import ./basket { Count, Item, Money, Offer, Percent, Rule, Slot, percent_of }
import ./budget { Budget, OutOfBudget, steps_to_build, steps_to_read }
import ./grouping {
  Pick, fills, lowest_price, percent_is_at_most_all, percent_of_each, saving_on, units_in_slot,
  units_picked, usual_price_of,
}

// The prices from `low` to `high`, including both.
pub data Band { low: Money, high: Money }

pub const any_price = Band { low: 0, high: Int.max_value() }

pub fn Band.has(self, price: Int) -> Bool { @low <= price <= @high }
pub fn Band.includes(self, other: Band) -> Bool { @low <= other.low and other.high <= @high }

// Some of the units of a slot, all with prices in the band.
pub data Portion { slot: Size, count: Count, band: Band = any_price }

// The uses of a rule that fill these portions. Each is taken to save `base`, plus `percent` of each
// unit's price. Every use has a tier that takes it to save at least as much as it does.
pub data Tier { rule: Size, portions: List<Portion>, base: Int = 0, percent: Percent = 0 }

// Filling the portions fills the slots.
pub spec fn make_up(portions: [Portion], slots: [Slot]) -> Bool {
  (every portion in portions { portion.slot < slots.size })
    and every at, slot in slots { count_for(portions, at) == slot.count }
}

pub spec fn count_for(portions: [Portion], slot: Int) -> Int {
  portions.sum(portion => if portion.slot == slot { portion.count } else { 0 })
}

pub spec fn Tier.is_of(self, rules: [Rule]) -> Bool {
  @rule < rules.size and make_up(@portions, rules[@rule].slots)
}

pub fn first_tiers(items: [Item], rules: [Rule], edit budget: Budget) -> List<Tier> {
  claim budget.left <= old budget.left
  claim if succeeds { are_tiers_for(result, items, rules) }

  var tiers = List<Tier>()
  for at, rule in rules { tiers.append(tiers_for(at, rule, items, edit budget)) }

  tiers
}

fn tiers_for(at: Size, rule: Rule, items: [Item], edit budget: Budget) -> List<Tier> {
  claim budget.left <= old budget.left
  claim if succeeds { cover_rule(result, at, rule, items) }
  claim if succeeds {
    every tier in result { tier.rule == at and make_up(tier.portions, rule.slots) }
  }

  whole = Tier { rule: at, portions: whole_slots(rule.slots, items) }
  match rule.offer() {
    :price(price) => [Tier { ..whole, base: -price, percent: 100 }]
    :amount_off(amount) => {
      prices = prices_by_slot(rule.slots, items, edit budget)
      portions = portions_from(0, whole.portions, prices, items) else return []
      [tier_for_amount(at, portions, amount, is_nearer_amount(portions, amount), items)]
    }
    :percent_off(percent) => [Tier { ..whole, percent }]
    :percent_off_cheapest(percent) => {
      prices = prices_by_slot(rule.slots, items, edit budget)
      tiers_by_cheapest(whole, percent, prices, items, edit budget)
    }
  }
}

// There's a tier for each price that the cheapest unit could have, from the dearest down. It takes
// any units that cost at least that much. Only the claims read `items`.
fn tiers_by_cheapest(
  whole: Tier,
  percent: Percent,
  prices: [List<Money>],
  items: [Item],
  edit budget: Budget,
) -> List<Tier> {
  spec offer = Offer.percent_off_cheapest(percent)

  claim budget.left <= old budget.left
  claim if succeeds { are_pieces_of(result, whole) }
  claim if succeeds {
    every picks: List<Pick> {
      if picks.size > 0 and is_use_of(whole.portions, picks, prices, items) {
        any_covers(result, whole.rule, offer, picks, items)
      }
    }
  }

  lows = in_order(prices.flat_map(each => each)).reversed()
  prove every each in prices {
    every price in each { lists(lows, price) }
  }

  var tiers = List<Tier>()
  for done, low in lows {
    invariant every picks: List<Pick> {
      if lists(lows[..done], lowest_price(picks, items))
          and is_use_of(whole.portions, picks, prices, items) {
        any_covers(tiers, whole.rule, offer, picks, items)
      }
    }

    budget.spend(prices.sum(each => steps_to_build + each.size))
    portions = portions_from(low, whole.portions, prices, items) else continue
    tiers.push(Tier { rule: whole.rule, portions, base: percent_of(low, percent) })
  }

  tiers
}

// Returns none if one of the slots has nothing that costs as much as `low`. Only the claims read
// `items`.
fn portions_from(
  low: Money,
  whole: [Portion],
  prices: [List<Money>],
  items: [Item],
) -> List<Portion>? {
  claim if result is some(portions) { count_alike(portions, whole) }
  claim every picks: List<Pick> {
    if is_use_of(whole, picks, prices, items) and low <= lowest_price(picks, items) {
      result is some(portions) and are_filled(portions, picks, items)
    }
  }

  var portions = List<Portion>()
  for portion in whole {
    from_low = Band { ..portion.band, low: max(low, portion.band.low) }
    band = from_low.shrunk_to(prices[portion.slot])
    prove every picks: List<Pick> {
      if is_use_of(whole, picks, prices, items) and low <= lowest_price(picks, items) {
        band is not none
      }
    } by {
      prove any pick in picks { portion.has(pick, items) }
    }

    portions.push(Portion { ..portion, band: try band })
  }

  prove every picks: List<Pick> {
    if is_use_of(whole, picks, prices, items) and low <= lowest_price(picks, items) {
      are_filled(portions, picks, items)
    }
  } by {
    narrowing_keeps_use(portions, whole, low, picks, prices, items)
  }

  portions
}

// The narrowest band that has the same ones of these prices, if it has any.
fn Band.shrunk_to(self, prices: [Money]) -> Band? {
  claim if result is some(band) { @includes(band) }
  claim every price in prices {
    if @has(price) { result is some(band) and band.has(price) }
  }

  inside = prices.filter(price => @has(price))
  Band { low: try inside.min(), high: try inside.max() }
}

// The prices of the items that each slot accepts.
fn prices_by_slot(slots: [Slot], items: [Item], edit budget: Budget) -> List<List<Money>> {
  claim budget.left <= old budget.left
  claim if succeeds { are_prices_for(result, slots, items) }

  var prices = List<List<Money>>()
  for slot in slots { prices.push(prices_for(slot, items, edit budget)) }

  prices
}

fn prices_for(slot: Slot, items: [Item], edit budget: Budget) -> List<Money> {
  claim budget.left <= old budget.left
  claim if succeeds { has_prices_for(result, slot, items) }

  budget.spend(steps_to_read(slot.accepts) + items.sum(item => steps_to_read(item.categories)))
  accepted = Set.of(slot.accepts)
  var prices = List<Money>()
  for done, item in items {
    invariant has_prices_for(prices, slot, items[..done])

    if item.categories.any(category => accepted.has(category)) { prices.push(item.price) }
  }

  in_order(prices)
}

fn in_order(take prices: List<Money>) -> List<Money> {
  claim every price in old prices { lists(result, price) }

  prices.sort()
  prices.dedup()
  prices
}

// Only the claims read `items`.
fn whole_slots(slots: [Slot], items: [Item]) -> List<Portion> {
  claim make_up(result, slots)
  claim every picks: List<Pick> {
    if fills(picks, items, slots) { are_filled(result, picks, items) }
  }

  var portions = List<Portion>()
  for at, slot in slots {
    invariant every portion in portions {
      portion.slot < at and portion.count == slots[portion.slot].count and portion.band == any_price
    }

    invariant every pick: Pick { places_for(pick, portions, items) == Int(pick.slot < at) }

    portions.push(Portion { slot: at, count: slot.count })
  }

  portions
}
