// Worked examples at the edges of the rules, where a change to the code could easily go wrong.

import ../bundles { TooLarge, choose, default_budget }
import ../helpers {
  amount_off, best, item, marked, off_cheapest, percent_off, ramp, rule, saved, slot,
}

test "categories match only if they're spelled exactly alike" {
  items = [item(450, 1, "main"), item(450, 1, "Main"), item(300, 1, "main")]
  quote = best(items, [rule(600, [slot(2, "main")])])
  expect quote.total == 1050 and saved(quote) == [90, 0, 60]
}

// Nine rules are too many for each to be given first choice, and eight aren't.
test "the largest percentages go to the dearest units, with nine rules or with eight" {
  items = ramp(9, "a", low: 100, step: 100)
  rules = List.filled_by(9, at => percent_off(10 * (at + 1), [slot(1, "a")], limit: 1))
  expect best(items, rules).total == 1650
  expect best(items, rules[1..]).total == 1660
}

test "100% off is as good as a fixed price of 0" {
  free = each(percent_off(100, [slot(2, "a")], limit: 1), rule(0, [slot(2, "a")], limit: 1))
  expect best([item(500, 3, "a"), item(200, 2, "a")], [rule(600, [slot(3, "a")]), free]).total
    == 600
}

test "a limited amount off spreads the dear units over its uses" {
  items = [item(900, 1, "a"), item(300, 1, "a"), item(100, 4, "a")]
  expect best(items, [amount_off(500, [slot(2, "a")], limit: 2)]).total == 700
}

test "an amount off that's more than the whole bundle makes marked and unmarked units free" {
  items = [item(450, 1, "main"), item(150, 1, "drink")]
  quote = best(items, [amount_off(1000, [slot(1, "main"), marked(1, "drink")])])
  expect quote.total == 0 and saved(quote) == [450, 150]
}

test "bundles are in the order of their rules, and items that can't be bundled save nothing" {
  items = [
    item(300, 1, "book"),
    item(200, 1, "book"),
    item(100, 1, "book"),
    item(400, 2, "mug"),
    item(999, 0, "mug"),
    item(50, 1, ""),
  ]
  quote = best(items, [off_cheapest(100, [slot(3, "book")]), percent_off(25, [slot(2, "mug")])])
  expect quote.total == 1150 and quote.bundles.map(bundle => bundle.rule) == [0, 1]
  expect saved(quote) == [50, 33, 17, 200, 0, 0]
}

test "a basket may have as many units as fit in an Int, and no more at any budget" {
  most = Int.max_value()
  rules = [amount_off(30, [slot(2, "a")])]
  expect best([item(100, 1, "a"), item(0, most - 1, "a")], rules).total == 70
  expect choose(
    [item(100, 1, "a"), item(0, most, "a")],
    rules,
    each(default_budget, 0),
  ) fails TooLarge {}
}
