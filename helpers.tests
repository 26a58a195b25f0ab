// Short ways to write baskets in tests. Categories are separated by spaces.

import ./basket { Count, Item, Money, Quantity, Rule, Slot }

pub fn item(price: Money, quantity: Quantity, categories: Str) -> Item {
  Item { name: "", price, quantity, categories: categories.words().map(word => Text(word)) }
}

pub fn slot(count: Count, accepts: Str) -> Slot {
  Slot { count, accepts: accepts.words().map(word => Text(word)) }
}

pub fn rule(price: Money, slots: [Slot], limit: Quantity? = none) -> Rule {
  Rule { name: "", price, slots, limit }
}
