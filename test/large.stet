// Quotes baskets that are very large in each direction, with the default budget. Work that the
// budget doesn't count would show here as a long wait. `choose` checks each grouping itself.

import random
import ../bundles { Item, Quote, Rule, Slot }

// This is many times what any of these takes, so that a busy machine passes.
const patience = 20s

data Failed { basket: Text }

fn quote(name: Str, items: [Item], rules: [Rule], is_right: fn(Quote) -> Bool) {
  start = Clock.monotonic()
  result = bundles.choose(items, rules)
  took = Clock.monotonic() - start
  Console.print(
    "{name}: saved {result.saving} in {result.steps} steps and {took}, best: {result.is_best}"
  )
  if took > patience or not is_right(result) { fail Failed { basket: name } }
}

fn item(price: Int, quantity: Int, categories: [Text]) -> Item {
  Item { name: "", price, quantity, categories }
}

fn rule(price: Int, slots: [Slot]) -> Rule { Rule { name: "", price, slots } }

fn many_lines() {
  items = List.filled_by(200_000, at => item(1000 + at % 500, 1, ["a"]))
  rules = [rule(1000, [Slot { accepts: ["a"], count: 2 }])]
  quote("many lines", items, rules, result => result.total == 100_000_000 and result.is_best)
}

fn many_contests() {
  items = List.filled_by(20_000, at => item(10, 7, ["{at}"]))
  rules = List.filled_by(40_000, at => rule(15 + at % 2 * 8, [
    Slot { accepts: ["{at / 2}"], count: 2 + at % 2 },
  ]))
  quote("many contests", items, rules, result => result.saving == 20_000 * 17 and result.is_best)
}

fn one_wide_slot() {
  codes = List.filled_by(50_000, at => "{at}")
  items = codes.map(code => item(10, 1, [code]))
  quote(
    "one wide slot",
    items,
    [rule(15, [Slot { accepts: codes, count: 2 }])],
    result => result.saving == 125_000 and result.is_best,
  )
}

// Every rule saves 1 a unit. The greedy answer leaves one unit over, and the budget may not be
// enough to place it.
fn many_rules_for_one_item() {
  rules = List.filled_by(50_000, at => rule(9 * (2 + at), [Slot { accepts: ["a"], count: 2 + at }]))
  quote(
    "many rules for one item",
    [item(10, 1_000_003, ["a"])],
    rules,
    result => result.saving == 1_000_003 or (result.saving == 1_000_002 and not result.is_best),
  )
}

fn many_slots() {
  var rng = random.new(1)
  items = List.filled_by(400, at => item(50 + rng.below(50), 20 + rng.below(20), ["{at}"]))
  rules = List.filled_by(400, _ => {
    rule(15_000 + rng.below(3000), List.filled_by(300, _ => Slot { accepts: ["{rng.below(400)}"] }))
  })

  quote("many slots", items, rules, result => result.saving > 0)
}

fn one_long_rule() {
  rules = [rule(1, List.filled(500_000, Slot { accepts: ["a"] }))]
  quote(
    "one long rule",
    [item(10, 500_000, ["a"])],
    rules,
    result => result.total == 1 and result.is_best,
  )
}

// The saving is less than the marked half of the units cost, and then more.
fn many_marked_slots() {
  items = [item(10, 250_000, ["a"]), item(10, 250_000, ["b"])]
  slots = List.filled(250_000, Slot { accepts: ["a"] })
    + List.filled(250_000, Slot { accepts: ["b"], gets_saving: true })
  for (price, to_pay) in [(2_500_001, [2_500_000, 1]), (1, [1, 0])] {
    quote(
      "many marked slots for {price}",
      items,
      [rule(price, slots)],
      result => result.shares.map(share => Int(share.to_pay)) == to_pay,
    )
  }
}

// One item is in every bundle, and has only its last category in common with its slot. Its list,
// the slot's or both may be long, and the bundles may differ by their other item or by their rule.
fn many_categories() {
  size = 150_000
  for (tags, codes, rule_count) in [(size, 0, 1), (0, size, 1), (size, size, 1), (size, 0, size)] {
    tagged = item(10, size, List.filled_by(tags, at => "tag {at}") + ["a"])
    accepts = List.filled_by(codes, at => "code {at}") + ["a"]
    pair = rule(15, [Slot { accepts }, Slot { accepts: ["b"] }])
    quote(
      "{tags} tags, {codes} codes and {rule_count} rules",
      [tagged] + List.filled(size, item(10, 1, ["b"])),
      List.filled(rule_count, Rule { ..pair, limit: size / rule_count }),
      result => result.saving == 5 * size and result.is_best,
    )
  }
}

// A rule for each kind of offer but a fixed price.
fn discounts(slots: [Slot], amount: Int, percent: Int) -> List<Rule> {
  [
    Rule { name: "", amount_off: amount, slots },
    Rule { name: "", percent_off: percent, slots },
    Rule { name: "", percent_off_cheapest: percent, slots },
  ]
}

fn offers_on_many_prices() {
  for prices in [500, 200_000] {
    items = List.filled_by(200_000, at => item(1000 + at % prices, 1, ["a"]))
    for kind, offer in discounts([Slot { accepts: ["a"], count: 2 }], 2000 + prices, 50) {
      quote(
        "offer {kind} on {prices} prices",
        items,
        [offer],
        result => result.saving >= 50_000_000,
      )
    }
  }
}

fn many_broad_offers() {
  for (lines, rule_count) in [(10_000, 1000), (3, 20_000)] {
    items = List.filled_by(lines, at => item(1000 + at, 1000, ["{at % 3}"]))
    rules = List.filled_by(rule_count, at => at).flat_map(at => {
      discounts(
        [Slot { accepts: ["{at % 3}", "{at / 3 % 3}"], count: 2 + at % 5 }],
        2000 + at,
        at % 100,
      )
    })

    limited = rules.map(offer => Rule { ..offer, limit: 3 })
    quote("{rules.size} offers on {lines} lines", items, limited, result => result.saving > 0)
  }
}

// There are far too many mixes to list, by the number of slots or by the size of one.
fn offers_on_vast_bundles() {
  items = List.filled_by(40, at => item(10 + at, 1_000_000_000, ["a"]))
  for (slot_count, count) in [(5000, 1), (1, 50_000), (1, 1_000_000_000)] {
    slots = List.filled(slot_count, Slot { accepts: ["a"], count })
    for kind, offer in discounts(slots, 30 * slot_count * count, 50) {
      quote(
        "offer {kind} on {slot_count} slots of {count}",
        items,
        [offer],
        result => result.saving > 0,
      )
    }
  }
}

fn offers_on_a_long_category() {
  name = "x".repeat(1_000_000)
  items = List.filled_by(300, at => item(100 + at, 1, ["a"])) + [item(1000, 1, [name])]
  for kind, offer in discounts([Slot { accepts: ["a", name], count: 3 }], 750, 50) {
    rules = [offer, rule(900, [Slot { accepts: [name] }])]
    quote("offer {kind} on a long category", items, rules, result => result.saving > 0)
  }
}

fn main() {
  many_lines()
  many_contests()
  one_wide_slot()
  many_rules_for_one_item()
  many_slots()
  one_long_rule()
  many_marked_slots()
  many_categories()
  offers_on_many_prices()
  many_broad_offers()
  offers_on_vast_bundles()
  offers_on_a_long_category()
}
