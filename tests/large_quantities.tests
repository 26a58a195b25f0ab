// Checks that a quote which is called the best has the lowest total, on baskets that are far too
// large for model.tests. Neither way of knowing that total calls any of the package's code.

import random
import ../bundles { Item, Rule, Slot, choose }
import ../helpers

// Slots are large too, so that each rule can only be used a few times.
fn bulk_basket(edit rng: random.Rng, scale: Int) -> (List<Item>, List<Rule>) {
  sizes = [1, 1, 2, 2, 3]
  items = List.filled_by(6 + rng.below(7), _ => {
    price = rng.below(30)
    quantity = rng.below(3) * scale + rng.below(2) * rng.below(scale)
    helpers.item(price, quantity, helpers.random_categories(7, sizes, edit rng))
  })

  rules = List.filled_by(2 + rng.below(2), _ => {
    slots = List.filled_by(1 + rng.below(2), _ => {
      accepts = helpers.random_categories(7, sizes, edit rng)
      helpers.slot((1 + rng.below(3)) * scale + rng.below(2) * rng.below(scale), accepts)
    })

    units = slots.sum(slot => slot.count)
    limit = if rng.chance(0.3) { some(rng.below(3)) } else { none }
    Rule { name: "", price: 5 * units + rng.below(15 * units), slots, limit }
  })

  (items, rules)
}

// Tries every number of uses of each rule. `chosen` has the slots of the uses so far.
fn best_saving(items: [Item], rules: [Rule], chosen: [Slot] = []) -> Int {
  rule = rules.first() else return dearest_filling(items, chosen)
  var best = best_saving(items, rules[1..], chosen)
  for uses in 1..=(rule.limit else Int.max_value()) {
    slots = chosen + rule.slots.map(slot => Slot { ..slot, count: slot.count * uses })
    if most_placed(items, slots) < slots.sum(slot => slot.count) { break }
    best = max(best, best_saving(items, rules[1..], slots) - rule.price * uses)
  }

  best
}

// Places as many units of each item as it can, from the dearest down. That's the best, since units
// that have been placed may have to change slots to make room, but never have to be taken out.
fn dearest_filling(items: [Item], slots: [Slot]) -> Int {
  dearest_first = items.sorted_by(item => -item.price)
  var placed = 0, price = 0
  for at, item in dearest_first {
    units = most_placed(dearest_first[..=at], slots) - placed
    placed += units
    price += units * item.price
  }

  price
}

// Each slot is either full, or leaves over none of the items that it accepts (Hall's theorem).
fn most_placed(items: [Item], slots: [Slot]) -> Int {
  slot = slots.first() else return 0
  if items.is_empty() { return 0 }
  others = items.filter(item => not item.categories.any(category => slot.accepts.has(category)))
  accepted = items.sum(item => item.quantity) - others.sum(item => item.quantity)
  if accepted == 0 { return most_placed(items, slots[1..]) }
  min(slot.count + most_placed(items, slots[1..]), accepted + most_placed(others, slots[1..]))
}

const scales = [3, 1000, 100_000, 1_000_000_000, 1_000_000_000_000]

test "it finds the lowest total when the slots are as large as the quantities" (seed: Int) {
  var rng = random.new(seed)
  scale = each(scales)
  (items, rules) = bulk_basket(edit rng, scale)
  quote = choose(items, rules)
  expect quote.saving == best_saving(items, rules)
  expect quote.is_best
}

test "it finds the lowest total when a rule has both large and small slots" (seed: Int) {
  var rng = random.new(seed)
  scale = each(scales)
  var (items, rules) = bulk_basket(edit rng, scale)
  for _ in 0..2 {
    price = rng.below(30 * scale)
    items.push(Item { name: "", price, quantity: rng.below(4), categories: ["phone"] })
  }

  for edit rule in rules {
    if rng.chance(0.7) {
      rule.slots.push(Slot { accepts: ["phone"], count: 1 + rng.below(2) })
    }
  }

  quote = choose(items, rules)
  expect quote.saving == best_saving(items, rules)
  expect quote.is_best
}

// The search's floats can't see single units of these amounts, so it may not finish.
test "with slots of quadrillions, a quote is only called the best if it is" (seed: Int) {
  var rng = random.new(seed)
  (items, rules) = bulk_basket(edit rng, 1_000_000_000_000_000)
  quote = choose(items, rules, budget: 200_000)
  best = best_saving(items, rules)
  expect if quote.is_best { quote.saving == best } else { quote.saving <= best }
}

// A basket that's built around a grouping which costs `total`, in such a way that none costs less.
//
// Each category is a number. No unit can be had for less than its item's lowest category, since an
// item's price is at least that, and a rule charges for each slot's highest. Only a rule with a
// limit has a discount on that. The planted grouping pays just that much, and gets every discount.
data Planted { items: List<Item> = [], rules: List<Rule> = [], total: Int = 0 }

// The category `level`, and up to two that are near it on one side.
fn near(level: Int, direction: Int, edit rng: random.Rng) -> List<Text> {
  List.filled_by(rng.below(5) / 2, _ => "{level + direction * rng.below(3)}") + ["{level}"]
}

// Adds items for a slot that takes `units` in all. Those that it saves nothing on have some spare.
fn Planted.add_items(edit self, level: Int, units: Int, edit rng: random.Rng) {
  first = rng.below(units + 1)
  for needed in [first, units - first] {
    markup = rng.below(4) * rng.below(20)
    quantity = needed + if markup == 0 { rng.below(units + 2) } else { 0 }
    @items.push(Item {
      name: "",
      price: level + markup,
      quantity,
      categories: near(level, 1, edit rng),
    })

    @total += level * quantity
  }
}

// Adds a rule, and the items to use it `uses` times. One that's unused is there to tempt the
// search.
fn Planted.add_rule(edit self, uses: Int, edit rng: random.Rng) {
  department = 100 * (1 + rng.below(3))
  var slots = List<Slot>(), price = if uses == 0 { 1 + rng.below(3) } else { 0 }
  for _ in 0..=rng.below(3) {
    (level, count) = (department + rng.below(8), 1 + rng.below(4))
    slots.push(Slot { accepts: near(level, -1, edit rng), count })
    price += level * count
    @add_items(level, count * uses, edit rng)
  }

  discount = if rng.chance(0.3) { 1 + rng.below(50) } else { 0 }
  limit = if discount > 0 { some(uses) } else { none }
  @rules.push(Rule { name: "", price: price - discount, slots, limit })
  @total -= discount * uses
}

test "it finds a planted lowest total among dozens of lines and millions of bundles" (seed: Int) {
  var rng = random.new(seed), planted = Planted {}
  for _ in 0..3 + rng.below(15) {
    uses = if rng.chance(0.3) { 0 } else { rng.below(10.pow(1 + rng.below(7))) }
    planted.add_rule(uses, edit rng)
  }

  rng.shuffle(edit planted.items)
  quote = choose(planted.items, planted.rules)
  expect quote.total == planted.total
  expect quote.is_best
}

// With the units in order from the dearest down, the last of each `count` gets the percentage.
fn saving_in_order(items: [Item], count: Int, percent: Int) -> Int {
  var units = 0, saving = 0
  for item in items.sorted_by(item => -item.price) {
    uses = (units + item.quantity) / count - units / count
    saving += item.price * percent / 100 * uses
    units += item.quantity
  }

  saving
}

test "one percentage off the cheapest on 150 titles is proven best, whatever the quantities" (
  seed: Int,
) {
  set_time_limit(120s)
  var rng = random.new(seed)
  most = [2, 5, 1000, 1_000_000][rng.below(4)]
  items = List.filled_by(150, _ => Item {
    name: "",
    price: 300 + rng.below(2700),
    quantity: 1 + rng.below(most),
    categories: ["book"],
  })

  (count, percent) = (2 + rng.below(4), 50 + 50 * rng.below(2))
  slots = [Slot { accepts: ["book"], count }]
  quote = choose(items, [Rule { name: "", percent_off_cheapest: percent, slots }])
  expect quote.saving == saving_in_order(items, count, percent)
  expect quote.is_best
}
