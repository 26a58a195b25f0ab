// Worked examples of the offers other than a fixed price.

import ../bundles { Item, Quote, Rule, choose }
import ../helpers { item, percent_off, rule, slot }

fn best(items: [Item], rules: [Rule]) -> Quote {
  quote = choose(items, rules)
  expect quote.is_best
  quote
}

// The rule, the times and the saving of each bundle.
fn uses(quote: Quote) -> List<(Size, Int, Int)> {
  quote.bundles.map(bundle => (bundle.rule, Int(bundle.times), Int(bundle.saving)))
}

test "a percentage is rounded down for each unit by itself" {
  items = [item(1999, 1, "shirt"), item(999, 1, "tie")]
  quote = best(items, [percent_off(15, [slot(1, "shirt"), slot(1, "tie")])])
  expect uses(quote) == [(0, 1, 448)] and quote.total == 2550
  expect quote.shares.map(share => share.saving) == [299, 149]
}

test "a percentage that comes to nothing isn't used" {
  expect best([item(9, 50, "a")], [percent_off(each(0, 11), [slot(50, "a")])]).bundles.is_empty()
}

test "a fixed price gets the dear units, and a percentage the rest" {
  rules = [percent_off(60, [slot(1, "a")]), rule(200, [slot(1, "a")], limit: 1)]
  expect uses(best([item(1000, 1, "a"), item(800, 1, "a")], rules)) == [(0, 1, 480), (1, 1, 800)]
}
