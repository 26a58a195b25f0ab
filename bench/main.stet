// Times the package on random baskets of several shapes, and says how many were proven best.

import random
import ../bundles { Item, Rule, Slot }

// With `has_ties`, the items of a category cost the same and every rule saves 100 for each unit, so
// many groupings are equally good. That makes it hard to show that none is better. With `is_mixed`,
// the four kinds of offer are equally likely. An amount off is a twentieth to a third of the usual
// price, or with `has_large_amounts`, anything from a fifth of it to more than all of it.
data Shape {
  name: Text,
  lines: Size,
  max_quantity: Int,
  categories: Int,
  rules: Size,
  has_ties: Bool = false,
  is_mixed: Bool = false,
  has_large_amounts: Bool = false,
  baskets: Int = 200,
}

const lunch = Shape { name: "lunch", lines: 8, max_quantity: 3, categories: 4, rules: 6 }
const shop = Shape { name: "weekly shop", lines: 60, max_quantity: 4, categories: 20, rules: 30 }

const licenses = Shape {
  name: "licenses",
  lines: 12,
  max_quantity: 100_000,
  categories: 8,
  rules: 20,
}

const wholesale = Shape {
  name: "wholesale",
  lines: 300,
  max_quantity: 20,
  categories: 50,
  rules: 100,
  baskets: 10,
}

const warehouse = Shape {
  name: "warehouse",
  lines: 10_000,
  max_quantity: 100,
  categories: 300,
  rules: 1000,
  baskets: 2,
}

const shapes: List<Shape> = [
  lunch,
  shop,
  Shape { ..shop, name: "weekly shop, ties", has_ties: true },
  licenses,
  Shape { ..licenses, name: "licenses, ties", has_ties: true },
  Shape { ..shop, name: "large catalog", categories: 2000, rules: 10_000, baskets: 20 },
  wholesale,
  warehouse,
  Shape { ..lunch, name: "lunch, mixed", is_mixed: true },
  Shape { ..shop, name: "weekly shop, mixed", is_mixed: true },
  Shape { ..shop, name: "weekly shop, mixed, in bulk", is_mixed: true, max_quantity: 100_000 },
  Shape { ..shop, name: "weekly shop, large amounts", is_mixed: true, has_large_amounts: true },
  Shape { ..licenses, name: "licenses, mixed", is_mixed: true },
  Shape { ..wholesale, name: "wholesale, mixed", is_mixed: true },
  Shape { ..warehouse, name: "warehouse, mixed", is_mixed: true },
]

fn typical_price(category: Int) -> Int { 300 + category * 137 % 700 }

fn random_item(shape: Shape, edit rng: random.Rng) -> Item {
  category = rng.below(shape.categories)
  var categories: List<Text> = ["{category}"]
  if rng.chance(0.2) { categories.push("{rng.below(shape.categories)}") }
  price = typical_price(category) * (if shape.has_ties { 100 } else { 70 + rng.below(60) }) / 100
  Item { name: "", price, quantity: 1 + rng.below(shape.max_quantity), categories }
}

fn random_rule(shape: Shape, edit rng: random.Rng) -> Rule {
  var slots = List<Slot>(), price = 0, usual_total = 0
  for _ in 0..1 + rng.below(3) {
    category = rng.below(shape.categories)
    var accepts: List<Text> = ["{category}"]
    if not shape.has_ties and rng.chance(0.3) { accepts.push("{rng.below(shape.categories)}") }
    count = 1 + rng.below(3)
    slots.push(Slot { accepts, count })
    usual = typical_price(category)
    usual_total += count * usual
    price += count * (if shape.has_ties { usual - 100 } else { usual * (65 + rng.below(30)) / 100 })
  }

  limit = if rng.chance(0.3) { some(1 + rng.below(shape.max_quantity)) } else { none }
  match if shape.is_mixed { rng.below(4) } else { 0 } {
    0 => Rule { name: "", price, slots, limit }
    1 => Rule { name: "", percent_off: 5 + rng.below(30), slots, limit }
    2 => Rule { name: "", percent_off_cheapest: 50 + 50 * rng.below(2), slots, limit }
    _ if shape.has_large_amounts => Rule {
      name: "",
      amount_off: usual_total * (20 + rng.below(100)) / 100,
      slots,
      limit,
    }
    else => Rule { name: "", amount_off: usual_total - price, slots, limit }
  }
}

// These are totals for all of a shape's baskets, apart from `slowest`.
data Results {
  proven: Int = 0,
  steps: Int = 0,
  saving: Int = 0,
  elapsed: Duration = 0s,
  slowest: Duration = 0s,
}

fn measure(shape: Shape) -> Results {
  var results = Results {}
  for seed in 0..shape.baskets {
    var rng = random.new(seed)
    items = List.filled_by(shape.lines, _ => random_item(shape, edit rng))
    rules = List.filled_by(shape.rules, _ => random_rule(shape, edit rng))

    start = Clock.monotonic()
    quote = bundles.choose(items, rules)
    took = Clock.monotonic() - start

    results.proven += Int(quote.is_best)
    results.steps += quote.steps
    results.saving += quote.saving
    results.elapsed += took
    results.slowest = max(results.slowest, took)
  }

  results
}

fn report(shape: Shape) {
  Results { proven, steps, saving, elapsed, slowest } = measure(shape)
  Console.print("{shape.name}: {proven} of {shape.baskets} proven best, saving {saving} in all")
  Console.print(
    "  mean {steps / shape.baskets} steps in {elapsed / shape.baskets}, slowest {slowest}"
  )
}

fn main() {
  for shape in shapes { report(shape) }
}
