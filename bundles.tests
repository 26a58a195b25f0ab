import ./helpers { item, rule, slot }

test "a meal deal takes the dearest main and drink" {
  items = [item(300, 1, "main"), item(400, 1, "main"), item(100, 2, "drink"), item(90, 1, "soap")]
  quote = choose(items, [rule(450, [slot(1, "main"), slot(1, "drink")])])
  picks: List<Pick> = [Pick { slot: 0, item: 1, units: 1 }, Pick { slot: 1, item: 2, units: 1 }]
  expect quote.bundles == [Bundle { rule: 0, times: 1, picks, saving: 50 }]
  expect (quote.unbundled, quote.saving, quote.total) == (990, 50, 940)
  expect quote.shares.map(share => share.saving) == [0, 40, 10, 0]
  expect quote.shares.map(share => share.to_pay) == [300, 360, 190, 90]
}

test "an empty basket costs nothing" {
  quote = choose([], [rule(0, [slot(1, "a")])])
  expect quote.total == 0 and quote.bundles.is_empty() and quote.shares.is_empty() and quote.is_best
}

test "a bundle that saves nothing isn't used" {
  quote = choose([item(100, 2, "a")], [rule(each(200, 201), [slot(2, "a")])])
  expect quote.total == 200 and quote.bundles.is_empty() and quote.is_best
}

test "with no budget, everything is at its usual price" {
  quote = choose([item(100, 2, "a")], [rule(150, [slot(2, "a")])], budget: 0)
  expect quote.total == 200 and quote.steps == 0 and not quote.is_best
}

test "a basket that's too large to add up is refused" {
  expect choose([item(Int.max_value(), 2, "a")], []) fails TooLarge {}
}
