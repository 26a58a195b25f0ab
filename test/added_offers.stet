// Adding an offer mustn't overcharge the customer. This quotes random baskets of two to four rules
// and up to 1,200 lines, and each has to save 95% of what any one of its rules saves alone.
//
// To measure more baskets, build it, and give it the first seed and how many to try.

import random
import ../bundles { Item, Rule, Slot }

data LostSavings { baskets: Int }

// Its prices are from `low` to `low + spread`, and it has about `weight` times the fewest lines.
data Category { low: Int, spread: Int, shape: Shape, weight: Size }
type Shape = even | mostly_cheap | three_prices | two_clusters

fn random_category(edit rng: random.Rng) -> Category {
  Category {
    low: 50 + rng.below(1500),
    spread: [10, 300, 3000, 10_000][rng.below(4)],
    shape: Shape.all[rng.below(Shape.all.size)],
    weight: 1 + rng.below(4),
  }
}

fn Category.random_price(self, edit rng: random.Rng) -> Int {
  fraction = match @shape {
    :even => rng.float()
    :mostly_cheap => rng.float().powi(4)
    :three_prices => F64(rng.below(3)) / 2.0
    :two_clusters => 0.9 * F64(rng.below(2)) + 0.1 * rng.float()
  }

  @low + (fraction * F64(@spread)).to_int_clamped()
}

fn random_items(categories: [Category], edit rng: random.Rng) -> List<Item> {
  lines = if rng.chance(0.8) { 200 + rng.below(1001) } else { 4 + rng.below(196) }
  max_quantity = [1, 1, 1, 3, 10, 1000][rng.below(6)]
  overlap = [0.0, 0.0, 0.2, 0.5][rng.below(4)]
  weighted = List
    .filled_by(categories.size, at => List.filled(categories[at].weight, at))
    .flat_map(each => each)
  List.filled_by(lines, _ => {
    at = weighted[rng.below(weighted.size)]
    var names: List<Text> = ["{at}"]
    if rng.chance(overlap) { names.push("{rng.below(categories.size)}") }
    price = categories[at].random_price(edit rng)
    Item { name: "", price, quantity: 1 + rng.below(max_quantity), categories: names }
  })
}

fn random_rule(items: [Item], categories: Size, edit rng: random.Rng) -> Rule {
  slots = List.filled_by(1 + rng.below(if rng.chance(0.1) { 6 } else { 3 }), _ => Slot {
    accepts: List.filled_by(1 + rng.below(5) / 2, _ => "{rng.below(categories)}"),
    count: if rng.chance(0.1) { 1 + rng.below(12) } else { 1 + rng.below(5) / 2 },
  })

  usual = slots.sum(slot => {
    accepted = items.filter(item => item.categories.any(name => slot.accepts.has(name)))
    slot.count * accepted.sum(item => item.price) / max(accepted.size, 1)
  })

  units = items.sum(item => item.quantity)
  limit = if rng.chance(0.25) { some(1 + rng.below(1 + units / 4)) } else { none }
  match rng.below(4) {
    0 => Rule { name: "", price: usual * (50 + rng.below(70)) / 100, slots, limit }
    1 => Rule { name: "", percent_off: 5 + rng.below(50), slots, limit }
    2 => Rule { name: "", percent_off_cheapest: 50 + 50 * rng.below(2), slots, limit }
    else => Rule { name: "", amount_off: usual * (20 + rng.below(110)) / 100, slots, limit }
  }
}

// It makes the search far longer, and saves too little to make up for anything that's lost.
fn nuisance(categories: Size) -> Rule {
  accepts = List.filled_by(categories, at => "{at}")
  Rule { name: "", percent_off_cheapest: 1, slots: [Slot { accepts, count: 3 }] }
}

// What a basket saves, as a percentage of the most that one of its rules saves alone.
fn percent_kept(seed: Int) -> F64 {
  var rng = random.new(seed)
  categories = List.filled_by(1 + rng.below(5), _ => random_category(edit rng))
  items = random_items(categories, edit rng)
  var rules = List.filled_by(1 + rng.below(4), _ => random_rule(items, categories.size, edit rng))
  if rules.size == 1 { rules.insert(rng.below(2), nuisance(categories.size)) }

  quote = bundles.choose(items, rules)
  var kept = 100.0
  if quote.is_best { return kept }
  for rule in rules {
    alone = bundles.choose(items, [rule]).saving
    if alone > quote.saving { kept = min(kept, 100.0 * F64(quote.saving) / F64(alone)) }
  }

  kept
}

fn main() {
  numbers = Env.args().map(arg => arg.to_int() else panic("the arguments are numbers"))
  (first, count) = (numbers.get(0) else 0, numbers.get(1) else 60)
  var worst = 100.0, baskets = 0
  for seed in first..first + count {
    kept = percent_kept(seed)
    worst = min(worst, kept)
    if kept >= 95.0 { continue }
    Console.print("basket {seed} keeps {kept.to_fixed(1)}%")
    baskets += 1
  }

  Console.print("the worst of {count} baskets keeps {worst.to_fixed(1)}%")
  if baskets > 0 { fail LostSavings { baskets } }
}
