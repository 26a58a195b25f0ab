// Makes the small random baskets of against_model.tests.

import random
import ../bundles { Item, Rule, Slot }
import ../helpers

// A small basket in which most rules are worth using, and compete. A price is a multiple of `unit`
// plus a little.
pub fn random_basket(seed: Int, unit: Int) -> (List<Item>, List<Rule>) {
  var rng = random.new(seed)
  sizes = [0, 1, 1, 1, 1, 1, 2, 2, 2, 3]
  items = List.filled_by(2 + rng.below(4), _ => {
    price = rng.below(10) * unit + rng.below(2)
    helpers.item(price, rng.below(5), helpers.random_categories(4, sizes, edit rng))
  })

  rules = List.filled_by(1 + rng.below(6), _ => {
    slots = List.filled_by(1 + rng.below(3), _ => {
      accepts = helpers.random_categories(4, sizes, edit rng)
      helpers.slot(1 + rng.below(5) / 2, accepts)
    })

    price = rng.below(4 * slots.sum(slot => slot.count)) * unit + rng.below(2)
    Rule { name: "", price, slots, limit: if rng.chance(0.3) { rng.below(3) } else { none } }
  })

  (items, rules)
}

// The same, with every kind of offer.
pub fn mixed_basket(seed: Int, unit: Int) -> (List<Item>, List<Rule>) {
  (items, rules) = random_basket(seed, unit)
  var rng = random.new(~seed)
  (items, rules.map(rule => with_any_offer(rule, edit rng)))
}

pub fn with_any_offer(rule: Rule, edit rng: random.Rng) -> Rule {
  percent = if rng.chance(0.2) { 100 } else { rng.below(100) }
  match rng.below(4) {
    0 => helpers.percent_off(percent, rule.slots, rule.limit)
    1 => helpers.off_cheapest(percent, rule.slots, rule.limit)
    2 => helpers.amount_off(rule.price, rule.slots, rule.limit)
    else => rule
  }
}

pub fn with_marks(rules: [Rule], chance: F64, seed: Int) -> List<Rule> {
  var rng = random.new(seed)
  rules.map(rule => {
    Rule { ..rule, slots: rule.slots.map(slot => Slot { ..slot, gets_saving: rng.chance(chance) }) }
  })
}

// Each amount is near what its units cost, so which units share a use decides how much of it is
// lost.
pub fn close_amounts(seed: Int) -> (List<Item>, List<Rule>) {
  var rng = random.new(seed)
  categories = ["a", "a", "b", "a b"]
  items = List.filled_by(
    3 + rng.below(4),
    _ => helpers.item(rng.below(100), 1 + rng.below(3), categories[rng.below(4)]),
  )
  rules = List.filled_by(1 + rng.below(2), _ => {
    slots = List.filled_by(
      1 + rng.below(2),
      _ => helpers.slot(1 + rng.below(3), categories[rng.below(4)]),
    )
    limit = if rng.chance(0.3) { some(1 + rng.below(3)) } else { none }
    helpers.amount_off((30 + rng.below(40)) * slots.sum(slot => slot.count), slots, limit)
  })

  (items, rules)
}

// A basket whose solutions often have a bundle that loses money, which `random_basket`'s seldom do.
pub fn marginal_basket(seed: Int) -> (List<Item>, List<Rule>) {
  var rng = random.new(seed)
  lines = [(19, 3, "c d"), (17, 4, "c"), (7, 3, "d"), (14, 5, "b"), (11, 2, "c")]
  items = lines.map(((price, quantity, categories)) => {
    helpers.item(10 * price - 10 + rng.below(20), quantity + rng.below(5) / 4, categories)
  })

  five = helpers.rule(530 + rng.below(40), [helpers.slot(2, "b"), helpers.slot(3, "c b")])
  (items, [five, helpers.rule(190 + rng.below(20), [helpers.slot(2, "b d")])])
}

fn up_to_bits(bits: Int, edit rng: random.Rng) -> Int { rng.below(1 << rng.below(bits + 1)) }

// Each line and each rule has numbers of its own size, so a product of any two can be far beyond an
// Int although the basket's price isn't.
pub fn lopsided_basket(edit rng: random.Rng) -> (List<Item>, List<Rule>) {
  categories = ["a", "a", "b", "a b"]
  items = List.filled_by(2 + rng.below(3), _ => {
    price_bits = rng.below(61)
    quantity = 1 + rng.below(1 << (60 - price_bits))
    helpers.item(rng.below(1 << price_bits), quantity, categories[rng.below(4)])
  })

  rules = List.filled_by(1 + rng.below(3), _ => {
    slots = List.filled_by(1 + rng.below(2), _ => {
      helpers.slot(
        1 + up_to_bits(if rng.chance(0.2) { 62 } else { 2 }, edit rng),
        categories[rng.below(4)],
      )
    })

    limit = if rng.chance(0.2) { some(up_to_bits(62, edit rng)) } else { none }
    with_any_offer(helpers.rule(up_to_bits(62, edit rng), slots, limit), edit rng)
  })

  (items, rules)
}
