import random
import ./basket { Item, Rule }
import ./budget { OutOfBudget }
import ./contests
import ./grouping { passes_check }
import ./helpers { item, random_categories, rule, slot }

// The rule, the times and the saving of each bundle. The items have to be given dearest first.
fn summary(items: [Item], rules: [Rule]) -> List<(Size, Int, Int)> {
  var bundles = List<Bundle>(), budget = Budget.new(10_000)
  add_bundles(Contest { items, rules }, edit bundles, edit budget)
  expect passes_check(items, rules, bundles)
  bundles.map(bundle => (bundle.rule, Int(bundle.times), Int(bundle.saving)))
}

test "the dearest units are bundled first, for as long as that saves anything" {
  items = [item(10, 3, "a"), item(8, 3, "a"), item(7, 4, "a")]
  expect summary(items, [rule(14, [slot(2, "a")])]) == [(0, 1, 6), (0, 1, 4), (0, 1, 2)]
}

test "the rule that saves the largest fraction goes first, up to its limit" {
  rules = [rule(25, [slot(3, "a")]), rule(10, [slot(2, "a")], limit: 2)]
  expect summary([item(10, 8, "a")], rules) == [(1, 2, 20), (0, 1, 5)]
}

test "a slot with a choice leaves an item for a slot without one" {
  items = [item(10, 1, "a"), item(8, 1, "b")]
  expect summary(items, [rule(15, [slot(1, "a b"), slot(1, "a")])]) == [(0, 1, 3)]
}

test "a large quantity takes no more work, even when it fills two slots" {
  rules = [rule(25, [slot(1, "a"), slot(2, "a")])]
  expect summary([item(10, 3_000_000_002, "a")], rules) == [(0, 1_000_000_000, 5_000_000_000)]
}

test "the bundles that were made before the budget ran out are kept" {
  contest = Contest { items: List.filled(50, item(10, 1, "a")), rules: [rule(5, [slot(1, "a")])] }
  var bundles = List<Bundle>(), budget = Budget.new(500)
  expect add_bundles(contest, edit bundles, edit budget) fails OutOfBudget { .. }
  expect 0 < bundles.size < 50
}

test "its work grows with the lines plus the rules, however they overlap" (seed: Int) {
  var rng = random.new(seed)
  categories = 1 + rng.below(20)
  items = List.filled_by(rng.below(600), _ => {
    item(50 + rng.below(50), 1 + rng.below(9), random_categories(categories, [1, 2, 3], edit rng))
  })

  rules = List.filled_by(rng.below(600), _ => {
    slots = List.filled_by(1 + rng.below(3), _ => {
      slot(1 + rng.below(3), random_categories(categories, [1, 2, 3], edit rng))
    })

    limit = if rng.chance(0.5) { some(1 + rng.below(3)) } else { none }
    rule(slots.sum(slot => slot.count) * (40 + rng.below(50)), slots, limit)
  })

  var budget = Budget.new(500 * (items.size + rules.size))
  for contest in contests.split(items, rules) {
    var bundles = List<Bundle>()
    add_bundles(contest, edit bundles, edit budget)
  }
}
