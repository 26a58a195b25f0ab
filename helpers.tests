// Short ways to write baskets and programs in tests, and to read quotes. Categories are separated
// by spaces.

import random
import ./basket { Count, Item, Money, Percent, Quantity, Rule, Slot }
import ./bundles { Quote, choose }
import ./solver/program { Column, Entry, Program, Range }

pub fn item(price: Money, quantity: Quantity, categories: Str) -> Item {
  Item { name: "", price, quantity, categories: categories.words().map(word => Text(word)) }
}

pub fn slot(count: Count, accepts: Str) -> Slot {
  Slot { count, accepts: accepts.words().map(word => Text(word)) }
}

pub fn marked(count: Count, accepts: Str) -> Slot {
  Slot { ..slot(count, accepts), gets_saving: true }
}

pub fn rule(price: Money, slots: [Slot], limit: Quantity? = none) -> Rule {
  Rule { name: "", price, slots, limit }
}

pub fn amount_off(amount: Money, slots: [Slot], limit: Quantity? = none) -> Rule {
  Rule { name: "", amount_off: amount, slots, limit }
}

pub fn percent_off(percent: Percent, slots: [Slot], limit: Quantity? = none) -> Rule {
  Rule { name: "", percent_off: percent, slots, limit }
}

pub fn off_cheapest(percent: Percent, slots: [Slot], limit: Quantity? = none) -> Rule {
  Rule { name: "", percent_off_cheapest: percent, slots, limit }
}

// `count` lines of one category, at prices that rise by `step` from `low`.
pub fn ramp(
  count: Size,
  category: Str,
  low: Money,
  step: Money,
  copies: Quantity = 1,
) -> List<Item> {
  List.filled_by(count, at => item(low + step * at, copies, category))
}

// Some of the numbers under `kinds`, which may repeat. How many is drawn from `sizes`.
pub fn random_categories(kinds: Int, sizes: [Int], edit rng: random.Rng) -> Text {
  List.filled_by(sizes[rng.below(sizes.size)], _ => "{rng.below(kinds)}").join(" ")
}

// The quote at the default budget, which has to be proven best.
pub fn best(items: [Item], rules: [Rule]) -> Quote {
  quote = choose(items, rules)
  expect quote.is_best
  quote
}

pub fn saved(quote: Quote) -> List<Int> { quote.shares.map(share => Int(share.saving)) }

// An integer program in which each of the `choices` has a gain and uses up some of `capacity`. The
// last column is the capacity that's used.
pub fn knapsack(capacity: Int, choices: [(Int, Int)]) -> Program {
  columns =
    choices.map(((gain, size)) => Column { gain, entries: [Entry { row: 0, factor: size }] })
  Program {
    row_count: 1,
    columns: columns + [Column { gain: 0, entries: [Entry { row: 0, factor: -1 }] }],
    ranges: List.filled(choices.size + 1, Range { low: 0, high: capacity }),
    decision_count: choices.size,
  }
}
