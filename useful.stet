// Leaves out the rules that plainly can't save anything.

part proofs/stock

import ./basket { Item, Offer, Rule, Slot, overlap }
import ./categories { only_those_in }
import ./grouping {
  Pick, fills, picked_items_have_units, saving_on, units_in_slot, units_picked, usual_price_of,
}

// Returns rules with their positions. Their slots only keep the categories that the basket has.
pub fn useful_rules(items: [Item], rules: [Rule]) -> List<(Size, Rule)> {
  claim are_useful_rules(result, items, rules)

  stock = stock_by_category(items)
  units = items.sum(item => item.quantity)
  var kept = List<(Size, Rule)>()
  for at, rule in rules {
    slots = rule.slots.map(slot => Slot { ..slot, accepts: only_those_in(stock, slot.accepts) })
    trimmed = Rule { ..rule, slots }
    proof trimming_loses_nothing(trimmed, rule, items)
    if might_save(trimmed, items, stock, units) { kept.push((at, trimmed)) }
  }

  kept
}

pub spec fn are_useful_rules(kept: [(Size, Rule)], items: [Item], rules: [Rule]) -> Bool {
  kept.all_distinct(entry => entry.0)
    and (every (at, trimmed) in kept {
      at < rules.size and is_trimmed_rule(trimmed, rules[at], items)
    })
    and every at, rule in rules { cannot_save(rule, items) or kept.any(entry => entry.0 == at) }
}

pub spec fn is_trimmed_rule(trimmed: Rule, rule: Rule, items: [Item]) -> Bool {
  trimmed.has_terms_of(rule) and every at, slot in rule.slots {
    every item in items {
      item.quantity == 0 or trimmed.slots[at].takes(item) == slot.takes(item)
    }
  }
}

pub spec fn cannot_save(rule: Rule, items: [Item]) -> Bool {
  rule.limit == 0 or every picks: List<Pick> {
    if can_be_picked(picks, items, rule.slots) { saving_on(picks, items, rule.offer()) <= 0 }
  }
}

pub spec fn can_be_picked(picks: [Pick], items: [Item], slots: [Slot]) -> Bool {
  fills(picks, items, slots)
    and every at, item in items { units_picked(picks, 1, at) <= item.quantity }
}

// What the basket has of one category.
data Stock { units: Int = 0, top_price: Int = 0 }

fn stock_by_category(items: [Item]) -> Map<Text, Stock> {
  claim is_stock_of(result, items)

  var stock = Map<Text, Stock>()
  for item in items {
    if item.quantity > 0 { add_stock(edit stock, item) }
  }

  stock
}

fn add_stock(edit stock: Map<Text, Stock>, item: Item) {
  claim every category: Text {
    is_restocked(
      stock.get(category),
      (old stock).get(category),
      item,
      item.categories.has(category),
    )
  }

  categories = Set.of(item.categories)
  for category in categories {
    invariant every other: Text {
      is_restocked(
        stock.get(other),
        (old stock).get(other),
        item,
        categories.has(other) and not _rest.has(other),
      )
    }

    edit found = stock.get_or_insert(category, Stock {})
    found.units += item.quantity
    found.top_price = max(found.top_price, item.price)
  }
}

// False if there are too few units for the rule, or if it plainly saves nothing on even the
// dearest. Only the claims read `items`.
fn might_save(rule: Rule, items: [Item], stock: Map<Text, Stock>, basket_units: Int) -> Bool {
  proved require is_stock_of(stock, items), basket_units == items.sum(item => item.quantity)
  claim result or cannot_save(rule, items)

  proof slots_need_enough_units(items, rule.slots)
  if rule.limit == 0 or rule.slots.sum(slot => i128(slot.count)) > basket_units { return false }

  var dearest: i128 = 0
  for at, slot in rule.slots {
    invariant every picks: List<Pick> {
      if can_be_picked(picks, items, rule.slots) {
        price_of_first_slots(picks, items, at) <= dearest
      }
    }

    proof slot_needs_enough_stock(items, rule.slots, at, stock)
    if slot.accepts.sum(category => i128(stock[category].units)) < slot.count { return false }
    top_price = slot.accepts.map(category => stock[category].top_price).max()
      else panic("a slot with enough units accepts some category")
    proof slot_costs_at_most(items, rule.slots, at, top_price)
    dearest += i128(top_price) * slot.count
  }

  prove every picks: List<Pick> {
    if can_be_picked(picks, items, rule.slots) {
      usual_price_of(picks, 1, items) == price_of_first_slots(picks, items, rule.slots.size)
    }
  }

  might_save_on(rule.offer(), dearest)
}

fn might_save_on(offer: Offer, usual_price: i128) -> Bool {
  match offer {
    :price(price) => usual_price > price
    :amount_off(amount) => amount > 0
    :percent_off(percent) | :percent_off_cheapest(percent) => percent > 0
  }
}
