// Compares the package with the slow model, on random baskets.

import random
import ../bundles { Item, Quote, Rule, choose }
import ./baskets {
  close_amounts, lopsided_basket, marginal_basket, mixed_basket, random_basket, with_any_offer,
  with_marks,
}
import ./model { expect_sound, lowest_total }

// With the last unit, floats can't tell some of the prices apart.
test "it finds the lowest total, and knows that it has" (seed: Int) {
  (items, rules) = random_basket(seed, each(1, 100, 1 << 54))
  quote = choose(items, rules)
  expect_sound(items, rules, quote)
  expect quote.total == lowest_total(items, rules)
  expect quote.is_best
}

// Amounts from about 10^12 needn't be proven best.
test "it finds the lowest total with every kind of offer" (seed: Int) {
  unit = each(1, 100, 10_000_000_000, 1 << 54)
  (items, rules) = mixed_basket(seed, unit)
  is_vast = unit > 1_000_000_000_000
  quote = if is_vast { choose(items, rules, budget: 2_000_000) } else { choose(items, rules) }
  expect_sound(items, rules, quote)
  expect if quote.is_best { quote.total == lowest_total(items, rules) } else { is_vast }
}

test "marks change only the shares, wherever the search stops" (seed: Int, marks_seed: Int) {
  (items, rules) = each(mixed_basket(seed, 1), mixed_basket(seed, 100), close_amounts(seed))
  some_marked = with_marks(rules, 0.5, marks_seed)
  needed = choose(items, rules, budget: 1_000_000).steps
  for budget in [needed / 4, needed / 2, needed] {
    plain = choose(items, rules, budget)
    quote = choose(items, some_marked, budget)
    expect_sound(items, some_marked, quote)
    expect Quote { ..quote, shares: plain.shares } == plain
    expect choose(items, with_marks(rules, 1.0, marks_seed), budget) == plain
  }
}

// About one of these baskets in 20,000 needs more than the default budget.
test "it finds the lowest total when part of an amount off may be lost" (seed: Int) {
  (items, rules) = close_amounts(seed)
  quote = choose(items, rules, budget: 1_000_000_000)
  expect_sound(items, rules, quote)
  expect quote.total == lowest_total(items, rules)
  expect quote.is_best
}

test "a quote is sound whenever the budget runs out, and is only called best if it is" (seed: Int) {
  (items, rules) = each(random_basket(seed, 10), mixed_basket(seed, 10))
  lowest = lowest_total(items, rules)
  needed = choose(items, rules).steps
  for tenths in 0..=10 {
    budget = needed * tenths / 10
    quote = choose(items, rules, budget)
    expect_sound(items, rules, quote)
    expect quote.steps <= budget
    expect quote.is_best == (budget == needed)
    expect quote.total == lowest or not quote.is_best
  }
}

// Each budget is one step short of what the last quote spent, so this tries every place at which
// the search can stop.
test "a larger budget never gives a higher total" (seed: Int) {
  (items, rules) = each(marginal_basket(seed), random_basket(seed, 10), mixed_basket(seed, 10))
  var quote = choose(items, rules, budget: 20_000)
  while quote.steps > 0 {
    earlier = choose(items, rules, budget: quote.steps - 1)
    expect quote.total <= earlier.total
    quote = earlier
  }
}

test "a larger budget never gives a higher total when the search has to start again" (seed: Int) {
  (items, rules) = close_amounts(seed)
  var quote = choose(items, rules, budget: 300_000)
  while quote.steps > 0 {
    earlier = choose(items, rules, budget: quote.steps * 9 / 10)
    expect_sound(items, rules, earlier)
    expect quote.total <= earlier.total and not earlier.is_best
    quote = earlier
  }
}

type Amount = Int where 0 <= it <= 62

// Prices, quantities and counts of every size that fits, where floats lose their accuracy.
test "a quote is sound however large the numbers are" (seed: Int, price_bits: Amount) {
  var rng = random.new(seed)
  var (items, rules) = random_basket(seed, 1)
  for edit item in items {
    item.price = rng.below(1 << price_bits)
    item.quantity = rng.below(1 << (62 - price_bits)) / items.size
  }

  for edit rule in rules {
    for edit slot in rule.slots {
      slot.count = 1 + rng.below(1 << rng.below(63 - price_bits)) / 8
    }

    rule.price = rng.below(1 + ((rule.slots.sum(slot => slot.count) / 2) << price_bits))
  }

  expect_sound(items, rules, choose(items, rules, budget: 200_000))
  mixed = rules.map(rule => with_any_offer(rule, edit rng))
  expect_sound(items, mixed, choose(items, mixed, budget: 200_000))
  marked = with_marks(mixed, 0.5, ~seed)
  expect_sound(items, marked, choose(items, marked, budget: 200_000))
}

test "a basket that isn't too large gets a quote, however its numbers differ in size" (seed: Int) {
  var rng = random.new(seed)
  for _ in 0..20 {
    (items, rules) = lopsided_basket(edit rng)
    expect_sound(items, rules, choose(items, rules, budget: 200_000))
  }
}

test "any basket at all is quoted soundly, or refused as too large" (
  items: List<Item>,
  rules: List<Rule>,
) {
  quote = choose(items, rules, budget: 200_000) catch _ {
    price = items.sum(item => min(i128(item.price) * item.quantity, 1 << 64))
    expect max(price, items.sum(item => i128(item.quantity))) > Int.max_value()
    return
  }

  expect_sound(items, rules, quote)
}
