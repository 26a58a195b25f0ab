// Worked examples of the offers other than a fixed price.

import ../bundles { Item, Quote, Rule, choose }
import ../helpers { amount_off, best, item, off_cheapest, percent_off, ramp, rule, slot }

// The rule, the times and the saving of each bundle.
fn uses(quote: Quote) -> List<(Size, Int, Int)> {
  quote.bundles.map(bundle => (bundle.rule, Int(bundle.times), Int(bundle.saving)))
}

test "a percentage is rounded down for each unit by itself" {
  items = [item(1999, 1, "shirt"), item(999, 1, "tie")]
  quote = best(items, [percent_off(15, [slot(1, "shirt"), slot(1, "tie")])])
  expect uses(quote) == [(0, 1, 448)] and quote.total == 2550
  expect quote.shares.map(share => share.saving) == [299, 149]
}

test "a percentage that comes to nothing isn't used" {
  expect best([item(9, 50, "a")], [percent_off(each(0, 11), [slot(50, "a")])]).bundles.is_empty()
}

test "a fixed price gets the dear units, and a percentage the rest" {
  rules = [percent_off(60, [slot(1, "a")]), rule(200, [slot(1, "a")], limit: 1)]
  expect uses(best([item(1000, 1, "a"), item(800, 1, "a")], rules)) == [(0, 1, 480), (1, 1, 800)]
}

const three_for_two = off_cheapest(100, [slot(3, "book")])

fn books(prices: [Int]) -> List<Item> { prices.map(price => item(price, 1, "book")) }

test "every third book is free, and each book in a bundle has a share of that" {
  quote = best(books([1000, 900, 800, 300, 200, 100, 50]), [three_for_two])
  expect quote.total == 2450
  expect quote.shares.map(share => share.saving) == [296, 267, 237, 50, 33, 17, 0]
}

test "a unit that costs nothing counts as the cheapest" {
  quote = best(books([600, 500, 0]), [three_for_two])
  expect quote.total == 1100 and quote.bundles.is_empty()
}

test "a second unit at half price is rounded down for each use" {
  quote = best([item(199, 5, "a")], [off_cheapest(50, [slot(2, "a")])])
  expect uses(quote) == [(0, 2, 198)] and quote.total == 797
  expect best([item(199, 5, "a")], [off_cheapest(50, [slot(2, "a")], limit: 1)]).total == 896
}

test "the cheapest unit may be in any slot" {
  items = [item(450, 1, "main"), item(500, 1, "drink"), item(150, 1, "drink")]
  quote = best(items, [off_cheapest(100, [slot(1, "main"), slot(1, "drink")])])
  expect uses(quote) == [(0, 1, 450)] and quote.total == 650
  expect quote.bundles[0].picks.map(pick => pick.item) == [0, 1]
}

test "a limit covers a rule's uses at every price" {
  quote = best(books([900, 800, 700, 600, 500, 400]), [Rule { ..three_for_two, limit: 1 }])
  expect uses(quote) == [(0, 1, 700)]
}

test "millions of books are three for two" {
  items = [item(300, 1_000_000, "book"), item(200, 1_000_001, "book")]
  expect best(items, [three_for_two]).total == 333_333_500
}

test "an amount off saves no more than its units cost" {
  quote = best([item(100, 2, "a")], [amount_off(500, [slot(2, "a")])])
  expect uses(quote) == [(0, 1, 200)] and quote.total == 0
}

test "dear units are paired with cheap ones, so that none of the amount is lost" {
  quote = best([item(450, 2, "a"), item(100, 2, "a")], [amount_off(500, [slot(2, "a")])])
  expect uses(quote) == [(0, 2, 1000)] and quote.total == 100
  expect quote.bundles[0].picks.map(pick => pick.item) == [0, 1]
}

test "what's left of an amount doesn't pass to another use" {
  quote = best([item(900, 1, "a"), item(50, 3, "a")], [amount_off(500, [slot(2, "a")])])
  expect quote.saving == 600
}

test "billions of units are paired as well as a few" {
  billion = 1_000_000_000
  items = [item(450, billion, "a"), item(250, billion + 1, "a"), item(100, billion, "a")]
  quote = best(items, [amount_off(500, [slot(2, "a")])])
  expect quote.saving == 750 * billion and quote.steps < 100_000
}

test "all four kinds of offer compete for the same units" {
  items = [item(450, 3, "main"), item(150, 2, "drink"), item(100, 3, "snack")]
  rules = [
    rule(400, [slot(1, "main"), slot(1, "drink")], limit: 1),
    off_cheapest(50, [slot(2, "main")]),
    percent_off(20, [slot(1, "drink"), slot(1, "snack")]),
    amount_off(60, [slot(2, "snack")]),
  ]
  quote = best(items, rules)
  expect uses(quote) == [(0, 1, 200), (1, 1, 225), (2, 1, 50), (3, 1, 60)] and quote.total == 1415
}

test "forty books at forty prices are three for two" {
  expect best(ramp(40, "book", low: 100, step: 100), [three_for_two]).total == 56_000
}

test "an amount that few mixes would lose is soon proven best" {
  items = ramp(60, "a", low: 50, step: 16, copies: 2)
  quote = choose(items, [amount_off(1000, [slot(5, "a")])], budget: 5_000_000)
  expect quote.saving == 24 * 1000 and quote.is_best
}

test "a price of 0 beside one other offer is no price, and by itself is a fixed price" {
  mains = [item(450, 2, "main")]
  free = rule(0, [slot(2, "main")])
  half_price = Rule { ..free, percent_off: 50 }
  expect best(mains, [half_price]).total == 450 and half_price.offer() == :percent_off(50)
  expect best(mains, [free]).total == 0 and free.offer() == :price(0)
}

test "an amount off is quoted even if it would overflow an Int on every use" {
  (dear, cheap_units, amount, total) = each(
    (10_000_000_000, 10_000_000_000, 1_000_000_000, 9_000_000_000),
    (100_000_000, 500_000_000_000, 20_000_000, 80_000_000),
  )
  items = [item(dear, 1, "a"), item(1, cheap_units, "a")]
  expect best(items, [amount_off(amount, [slot(1, "a")])]).total == total
}

test "a hundred titles are proven best with a few copies of each, or with many" {
  (copies, total) = each((4, 199_665), (5, 249_665), (1000, 49_833_665))
  titles = ramp(100, "book", low: 500, step: 5, copies: copies)
  quote = choose(titles, [three_for_two], budget: 5_000_000)
  expect quote.total == total and quote.is_best
}

test "three for two doesn't take away a better offer on a book and a mug" {
  set_time_limit(120s)
  pair = percent_off(30, [slot(1, "book"), slot(1, "mug")])
  rules = each([pair, three_for_two], [three_for_two, pair])
  items = ramp(600, "book", low: 500, step: 5) + ramp(600, "mug", low: 500, step: 5)
  expect choose(items, rules).total == 1_678_200
}

test "three for two doesn't take away the same offer with a wider choice" {
  set_time_limit(120s)
  wider = off_cheapest(100, [slot(2, "book"), slot(1, "book mug")])
  rules = each([wider, three_for_two], [three_for_two, wider])
  items = ramp(180, "book", low: 500, step: 5) + ramp(90, "mug", low: 500, step: 5)
  expect choose(items, rules).total <= 168_150
}
