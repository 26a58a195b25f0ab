import ./helpers { item, rule, slot }

test "a meal deal takes the dearest main and drink" {
  items = [item(300, 1, "main"), item(400, 1, "main"), item(100, 2, "drink"), item(90, 1, "soap")]
  quote = choose(items, [rule(450, [slot(1, "main"), slot(1, "drink")])])
  picks: List<Pick> = [Pick { slot: 0, item: 1, units: 1 }, Pick { slot: 1, item: 2, units: 1 }]
  expect quote.bundles == [Bundle { rule: 0, times: 1, picks, saving: 50 }]
  expect (quote.unbundled, quote.saving, quote.total) == (990, 50, 940)
  expect quote.shares.map(share => share.saving) == [0, 40, 10, 0]
  expect quote.shares.map(share => share.to_pay) == [300, 360, 190, 90]
}

test "an empty basket costs nothing" {
  quote = choose([], [rule(0, [slot(1, "a")])])
  expect quote.total == 0 and quote.bundles.is_empty() and quote.shares.is_empty() and quote.is_best
}

test "a bundle that saves nothing isn't used" {
  quote = choose([item(100, 2, "a")], [rule(each(200, 201), [slot(2, "a")])])
  expect quote.total == 200 and quote.bundles.is_empty() and quote.is_best
}

test "with no budget, everything is at its usual price" {
  quote = choose([item(100, 2, "a")], [rule(150, [slot(2, "a")])], budget: 0)
  expect quote.total == 200 and quote.steps == 0 and not quote.is_best
}

test "a basket that's too large to add up is refused" {
  expect choose([item(Int.max_value(), 2, "a")], []) fails TooLarge {}
}

test "the rule that saves most is passed over when two others save more together" {
  items = [item(10, 1, "a"), item(10, 1, "b"), item(10, 1, "c"), item(10, 1, "d")]
  rules = [
    rule(13, [slot(1, "b"), slot(1, "c")]),
    rule(15, [slot(1, "a"), slot(1, "b")]),
    rule(15, [slot(1, "c"), slot(1, "d")]),
  ]
  quote = choose(items, rules)
  expect quote.total == 30 and quote.is_best
  expect quote.bundles.map(bundle => bundle.rule) == [1, 2]
}

test "an item that fits two slots goes where it's needed" {
  items = [item(10, 1, "a b"), item(5, 1, "a"), item(1, 1, "b")]
  quote = choose(items, [rule(12, [slot(1, "a"), slot(1, "b")])])
  expect quote.total == 13 and quote.is_best
}

test "a rule with a limit gets the units that it saves most on" {
  items = [item(100, 3, "a"), item(60, 4, "a")]
  quote = choose(items, [rule(100, [slot(2, "a")], limit: 2)])
  expect quote.total == 380 and quote.is_best
}

test "a billion units take little work" {
  items = [item(30, 1_000_000_001, "mail"), item(50, 700_000_000, "office")]
  rules = [
    rule(60, [slot(1, "mail"), slot(1, "office")]),
    rule(85, [slot(5, "mail")], limit: 100_000_000),
  ]
  quote = choose(items, rules, budget: 10_000)

  // A mail seat saves 20 in a pair and 13 in a pack, so the packs get what the pairs leave.
  expect quote.saving == 700_000_000 * 20 + 60_000_000 * 65 and quote.is_best
}

// The first solution here has a bundle that loses money. Without that bundle, it's cheaper than the
// next solution, which the search takes to be better.
test "a cheap grouping isn't replaced by a dearer one that's found later" {
  items = [
    item(19, 3, "c d"),
    item(17, 4, "c"),
    item(7, 3, "a d"),
    item(14, 5, "b"),
    item(11, 2, "c"),
  ]
  rules = [rule(55, [slot(2, "b"), slot(3, "c b")]), rule(20, [slot(2, "b d")])]
  expect choose(items, rules, budget: 3500).total == 171
  expect choose(items, rules, budget: 3600).total == 171

  totals =
    List.filled_by(choose(items, rules).steps + 1, budget => choose(items, rules, budget).total)
  expect totals.reversed().is_sorted()
}

// The best is one of each pack. The greedy answer is two small ones, for a total of 29 billion.
test "packs of billions of units are chosen as well as small ones" {
  billion = 1_000_000_000
  items = [item(5, 8 * billion, "day"), item(3, 3 * billion, "night")]
  rules = [
    rule(5 * billion, [slot(3 * billion, "day")]),
    rule(10 * billion, [slot(6 * billion, "day night")]),
  ]
  quote = choose(items, rules)
  expect quote.total == 21 * billion and quote.is_best
}

test "a line that never runs out doesn't hide the single units of another" {
  items = [item(489, 7, "b"), item(185, 1_000_000_000_000_000, "a b")]
  quote = choose(items, [rule(867, [slot(1, "a"), slot(3, "a b")])])
  expect quote.saving == 2 * 785 + 177 and quote.is_best
}

test "a basket is bundled even if a thousand rules each accept thousands of its lines" {
  items = List.filled_by(10_000, at => item(1000, 1, "{at % 4}"))
  rules =
    List.filled_by(1000, at => rule(1000 + at, [slot(2, "{at % 4} {(at + 1) % 4} {(at + 2) % 4}")]))
  expect choose(items, rules).total == 3750 * 1000 + 1250 * 1001
}

// The greedy answer spends the keys on the first rule. The search then finds, in a few steps, 500
// different bundles of 502 picks each.
test "a small budget isn't spent on making a vast number of picks" {
  items = [item(1, 500, "key"), item(1, 250_000, "a")] + List.filled(500, item(10, 1, "b"))
  slots = [slot(1, "key"), slot(1, "b")] + List.filled(500, slot(1, "a"))
  rules = [rule(0, [slot(1, "key")]), rule(500, slots)]
  expect choose(items, rules, budget: 100_000).bundles.sum(bundle => bundle.picks.size) <= 100_000
  expect choose(items, rules).saving == 5500
}
