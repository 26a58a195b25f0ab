// Why a rule that `might_save` turns down can't save anything.

part of useful

// The units of one category, or with none, of the whole basket.
spec fn units_in_stock(items: [Item], category: Text?) -> Int {
  items.sum(item => if is_in(item, category) { item.quantity } else { 0 })
}

spec fn is_in(item: Item, category: Text?) -> Bool {
  if category is some(name) { item.categories.has(name) } else { true }
}

spec fn is_stock_of(stock: Map<Text, Stock>, items: [Item]) -> Bool {
  (every category: Text {
    (stock.get(category)?.units else 0) == units_in_stock(items, category)
  })
    and every item in items {
      item.quantity == 0 or every category in item.categories {
        stock.get(category) is some(found) and found.top_price >= item.price
      }
    }
}

spec fn is_restocked(after: Stock?, before: Stock?, item: Item, has_item: Bool) -> Bool {
  if not has_item { return after == before }
  earlier = before else Stock {}
  after is some(later)
    and later.units == earlier.units + item.quantity
    and later.top_price == max(earlier.top_price, item.price)
}

// The picked units that are of these items, which may be just the basket's first.
spec fn units_picked_in(picks: [Pick], items: [Item], category: Text?) -> Int {
  picks.sum(pick => if items.get(pick.item) is some(item) and is_in(item, category) {
    pick.units
  } else {
    0
  })
}

proof fn picks_are_within_stock(picks: [Pick], items: [Item], category: Text?) {
  require every at, item in items { units_picked(picks, 1, at) <= item.quantity }
  claim units_picked_in(picks, items, category) <= units_in_stock(items, category)

  if items.size > 0 {
    picks_are_within_stock(picks, items[..items.size - 1], category)
  }
}

spec fn units_of_first_slots(picks: [Pick], count: Int) -> Int {
  picks.sum(pick => if pick.slot < count { pick.units } else { 0 })
}

proof fn picks_match_counts(picks: [Pick], slots: [Slot]) {
  require every at, slot in slots { units_in_slot(picks, at) == slot.count }
  claim units_of_first_slots(picks, slots.size) == slots.sum(slot => slot.count)

  last = slots.size - 1
  if last >= 0 { picks_match_counts(picks, slots[..last]) }
}

proof fn slots_need_enough_units(items: [Item], slots: [Slot]) {
  claim every picks: List<Pick> {
    if can_be_picked(picks, items, slots) {
      slots.sum(slot => slot.count) <= items.sum(item => item.quantity)
    }
  } by {
    picks_match_counts(picks, slots)
    picks_are_within_stock(picks, items, none)
  }
}

// The picked units that have any of these categories.
spec fn units_picked_in_any(picks: [Pick], items: [Item], categories: [Text]) -> Int {
  picks.sum(pick => if items.get(pick.item) is some(item) and overlap(item.categories, categories) {
    pick.units
  } else {
    0
  })
}

proof fn picks_are_within_stocks(
  picks: [Pick],
  items: [Item],
  categories: [Text],
  stock: Map<Text, Stock>,
) {
  require is_stock_of(stock, items),
    every at, item in items { units_picked(picks, 1, at) <= item.quantity }
  claim units_picked_in_any(picks, items, categories)
    <= categories.sum(category => stock.get(category)?.units else 0)

  last = categories.size - 1
  if last >= 0 {
    picks_are_within_stocks(picks, items, categories[..last], stock)
    picks_are_within_stock(picks, items, categories[last])
  }
}

proof fn slot_needs_enough_stock(items: [Item], slots: [Slot], at: Size, stock: Map<Text, Stock>) {
  require is_stock_of(stock, items), at < slots.size
  claim every picks: List<Pick> {
    if can_be_picked(picks, items, slots) {
      slots[at].count <= slots[at].accepts.sum(category => stock.get(category)?.units else 0)
    }
  } by {
    picks_are_within_stocks(picks, items, slots[at].accepts, stock)
  }
}

spec fn price_of_first_slots(picks: [Pick], items: [Item], count: Int) -> Int {
  picks.sum(pick => if pick.slot < count {
    (items.get(pick.item)?.price else 0) * pick.units
  } else {
    0
  })
}

proof fn picks_cost_at_most(picks: [Pick], items: [Item], slot: Int, top_price: Int) {
  require every pick in picks {
    pick.slot != slot or (items.get(pick.item)?.price else 0) <= top_price
  }

  claim price_of_first_slots(picks, items, slot + 1)
    <= price_of_first_slots(picks, items, slot) + top_price * units_in_slot(picks, slot)

  if picks.size > 0 {
    picks_cost_at_most(picks[..picks.size - 1], items, slot, top_price)
  }
}

proof fn slot_costs_at_most(items: [Item], slots: [Slot], at: Size, top_price: Int) {
  require at < slots.size
  require every item in items {
    if item.quantity > 0 and slots[at].takes(item) { item.price <= top_price }
  }

  claim every picks: List<Pick> {
    if can_be_picked(picks, items, slots) {
      price_of_first_slots(picks, items, at + 1)
        <= price_of_first_slots(picks, items, at) + top_price * slots[at].count
    }
  } by {
    picks_cost_at_most(picks, items, at, top_price)
  }
}

proof fn trimming_loses_nothing(trimmed: Rule, rule: Rule, items: [Item]) {
  require is_trimmed_rule(trimmed, rule, items)
  claim if cannot_save(trimmed, items) { cannot_save(rule, items) }
}
