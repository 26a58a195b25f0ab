// What a caller supplies: the items in a basket, and the rules that can bundle them.

// An amount in the currency's smallest unit, such as cents.
pub type Money = Int where it >= 0
pub type Quantity = Int where it >= 0
pub type Count = Int where it >= 1
pub type Percent = Int where 0 <= it <= 100

// A line of the basket. The price is for one unit. The name is only for the caller's own use.
pub data Item { name: Text, price: Money, quantity: Quantity = 1, categories: List<Text> }

// They differ in nothing that matters but their categories.
pub spec fn Item.has_terms_of(self, other: Item) -> Bool {
  @price == other.price and @quantity == other.quantity
}

// A place in a bundle for `count` units. They may be any mix of the items that have at least one of
// the accepted categories. A bundle's saving goes first to the slots that are marked with
// `gets_saving`. That only changes the shares.
pub data Slot { accepts: List<Text>, count: Count = 1, gets_saving: Bool = false }

pub spec fn Slot.takes(self, item: Item) -> Bool { overlap(item.categories, @accepts) }

pub spec fn overlap(categories: [Text], others: [Text]) -> Bool {
  categories.any(category => others.has(category))
}

// The price of a rule that makes another offer. It isn't an optional, since programs that only know
// of fixed prices read it as a number.
pub const no_price = Int.min_value()
pub type Price = Int where it >= 0 or it == no_price

// Makes one offer on whatever fills all of its slots, at most `limit` times in a basket. Some
// languages put 0 in a field that's left out, so a price of 0 beside another offer is no price. By
// itself, it makes the goods free.
pub data Rule {
  name: Text,
  price: Price = no_price,
  slots: List<Slot> = [],  // In Python, `price` can only have a default if the later fields do.
  limit: Quantity? = none,
  amount_off: Money? = none,
  percent_off: Percent? = none,
  percent_off_cheapest: Percent? = none,
}
  where offer_count(price, amount_off, percent_off, percent_off_cheapest) == 1,
    "has to make exactly one offer"

// A price of 0 only counts if there's no other offer.
fn offer_count(
  price: Price,
  amount_off: Money?,
  percent_off: Percent?,
  off_cheapest: Percent?,
) -> Int {
  others =
    Int(amount_off is not none) + Int(percent_off is not none) + Int(off_cheapest is not none)
  has_price = price > 0 or (price == 0 and others == 0)
  Int(has_price) + others
}

pub type Offer =
  | price(Money)
  | amount_off(Money)
  | percent_off(Percent)
  | percent_off_cheapest(Percent)

pub fn Rule.offer(self) -> Offer {
  claim match result {
    :price(price) => @price == price
    :amount_off(amount) => @amount_off == amount
    :percent_off(percent) => @percent_off == percent
    :percent_off_cheapest(percent) => @percent_off_cheapest == percent
  }

  // A price that was only left out never takes the place of the offer that was meant.
  claim (result is :price(_))
    == (@amount_off is none and @percent_off is none and @percent_off_cheapest is none)

  if @amount_off is some(amount) { return :amount_off(amount) }
  if @percent_off is some(percent) { return :percent_off(percent) }
  if @percent_off_cheapest is some(percent) { return :percent_off_cheapest(percent) }
  :price(@price)
}

// They differ in nothing that matters but what their slots accept.
pub spec fn Rule.has_terms_of(self, other: Rule) -> Bool {
  @offer() == other.offer()
    and @limit == other.limit
    and @slots.size == other.slots.size
    and every at, slot in @slots { slot.count == other.slots[at].count }
}

// Rounds down.
pub fn percent_of(price: Money, percent: Percent) -> Money {
  claim result == price * percent / 100

  Int(i128(price) * percent / 100)
}

// The basket's unbundled price, or its number of units, doesn't fit in an Int.
pub data TooLarge {}

TooLarge is Shown {
  fn text(self) -> Text {
    "the basket's price or its number of units is over {Int.max_value()}"
  }
}

// What the basket costs with no bundles.
pub spec fn usual_price(items: [Item]) -> Int { items.sum(item => item.price * item.quantity) }

pub spec fn is_too_large(items: [Item]) -> Bool {
  usual_price(items) > Int.max_value() or items.sum(item => item.quantity) > Int.max_value()
}

// Once this has succeeded, the price and the number of any of the basket's units fit in an Int.
pub fn unbundled_total(items: [Item]) -> Money fails TooLarge {
  claim fails == is_too_large(items)
  claim if succeeds { result == usual_price(items) }

  var total = 0, units = 0
  for item in items {
    line_price = item.price.checked_mul(item.quantity) else fail TooLarge {}
    total = total.checked_add(line_price) else fail TooLarge {}
    units = units.checked_add(item.quantity) else fail TooLarge {}
  }

  total
}
