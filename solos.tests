import random
import ./basket { Item, Rule }
import ./bundles { choose }
import ./contests
import ./helpers {
  amount_off, item, off_cheapest, percent_off, ramp, random_categories, rule, slot,
}

// What's saved when the first rule leads.
fn saving_led(items: [Item], rules: [Rule]) -> Int {
  [contest] = contests.split(items, rules) else panic("one contest")
  var budget = Budget.new(100_000_000)
  led_by(contest, 0, edit budget).sum(bundle => bundle.saving)
}

test "the other rules have what the leader leaves" {
  rules = [rule(150, [slot(2, "a")]), percent_off(90, [slot(1, "a")])]
  expect saving_led([item(100, 5, "a")], rules) == 2 * 50 + 90
}

test "an item that fits two slots goes where it's needed" {
  items = [item(10, 5, "a b"), item(9, 5, "a"), item(1, 9, "b")]
  slots = [slot(1, "a"), slot(1, "b")]
  expect saving_led(items, [rule(15, slots)]) == 5 * 4
  expect saving_led(items, [percent_off(100, slots, limit: 5)]) == 5 * 19
}

test "dear and cheap units share an amount off, even in a vast slot" {
  items = [item(1500, 500_000, "a"), item(500, 500_000, "a")]
  expect saving_led(items, [amount_off(500_000_000, [slot(500_000, "a")])]) == 1_000_000_000
}

// The greedy answer puts three books in each use, and saves 62,504.
test "books are kept for the slot that only takes books" {
  books = ramp(180, "book", low: 500, step: 5)
  mugs = List.filled_by(360, at => item(400 + at / 2, 1, "mug"))
  offer = off_cheapest(100, [slot(1, "book"), slot(2, "book mug")])
  expect saving_led(books + mugs, [offer]) == 88_894
}

test "a rule with no slots, or with too many to tell apart, gets its greedy answer" {
  expect saving_led([item(10, 200, "a")], [amount_off(5, [])]) == 0
  expect saving_led([item(10, 200, "a")], [amount_off(5, List.filled(100, slot(1, "a")))]) == 10
}

test "a kit of many different products takes little work" {
  items = List.filled_by(40, at => item(100 + at, 2, "{at}"))
  kit = percent_off(10, List.filled_by(40, at => slot(1, "{at}")))
  expect choose(items, [kit], budget: 500_000).is_best
}

fn random_items(max_quantity: Int, edit rng: random.Rng) -> List<Item> {
  List.filled_by(2 + rng.below(12), _ => {
    item(rng.below(100), 1 + rng.below(max_quantity), random_categories(4, [1, 2], edit rng))
  })
}

fn random_rule(kind: Int, max_count: Int, edit rng: random.Rng) -> Rule {
  slots = List.filled_by(
    1 + rng.below(4),
    _ => slot(1 + rng.below(max_count), random_categories(4, [1, 2], edit rng)),
  )
  amount = slots.sum(each => each.count) * (20 + rng.below(60))
  limit = if rng.chance(0.3) { some(1 + rng.below(20)) } else { none }
  match kind {
    0 => rule(amount, slots, limit)
    1 => percent_off(1 + rng.below(100), slots, limit)
    2 => off_cheapest(1 + rng.below(100), slots, limit)
    else => amount_off(amount, slots, limit)
  }
}

test "the check turns down no grouping" (seed: Int) {
  var rng = random.new(seed)
  (max_quantity, max_count) = each((4, 3), (1000, 3), (1000, 500), (1 << 50, 1 << 30))
  items = random_items(max_quantity, edit rng)
  rules = List.filled_by(4, kind => random_rule(kind, max_count, edit rng))
  var budget = Budget.new(100_000_000)
  for contest in contests.split(items, rules) {
    for leader in 0..contest.rules.size {
      expect passes_check(contest.items, contest.rules, proposal(contest, leader, edit budget))
    }
  }
}

test "a fixed price or a percentage off saves all that it can" (seed: Int) {
  var rng = random.new(seed)
  items = random_items(8, edit rng)
  rules = [random_rule(each(0, 1), 3, edit rng)]
  best = choose(items, rules)
  expect best.is_best
  if best.saving > 0 { expect saving_led(items, rules) == best.saving }
}
