import ./basket { Count, Slot }
import ./grouping { Pick, bundle_if_cheaper }

// The shares when every unit of items with these prices is in one of `times` identical bundles.
fn savings_of(prices: [Money], bundle_price: Money, times: Count = 1) -> List<Int> {
  items = prices.map(price => Item { name: "", price, quantity: times, categories: ["any"] })
  rules = [
    Rule { name: "", price: bundle_price, slots: [Slot { accepts: ["any"], count: prices.size }] },
  ]
  picks = List.filled_by(prices.size, item => Pick { slot: 0, item, units: 1 })
  bundle = bundle_if_cheaper(items, rules, 0, times, picks) else panic("the bundle saves nothing")
  share_out(items, rules, [bundle]).map(share => Int(share.saving))
}

test "a saving is split in proportion to the usual prices" {
  expect savings_of([600, 300, 100], 900) == [60, 30, 10]
}

test "odd units go to whoever lost most by rounding, and then to the first" {
  expect savings_of([100, 200], 299) == [0, 1]
  expect savings_of([100, 100, 100], 200) == [34, 33, 33]
}

test "rounding doesn't add up over identical bundles" {
  expect savings_of([100, 100, 100], 200, times: 3000) == [100_000, 100_000, 100_000]
}

test "a free item saves nothing, and a free bundle saves everything" {
  expect savings_of([0, 7, 0], 2) == [0, 5, 0]
  expect savings_of([1, 7, 0], 0) == [1, 7, 0]
}

test "the largest amounts are split exactly" {
  expect savings_of([Int.max_value() - 1, 1], 0) == [Int.max_value() - 1, 1]
  expect savings_of([1 << 61, 1 << 61], 2) == [(1 << 61) - 1, (1 << 61) - 1]
}

test "an item's share covers all of its bundles, and its other units are at the usual price" {
  items = [
    Item { name: "wrap", price: 400, quantity: 3, categories: ["food"] },
    Item { name: "cake", price: 200, categories: ["food"] },
    Item { name: "soup", price: 400, categories: ["food"] },
    Item { name: "soap", price: 90, categories: [] },
  ]
  rules = [Rule { name: "any two", price: 540, slots: [Slot { accepts: ["food"], count: 2 }] }]
  wrap = Pick { slot: 0, item: 0, units: 1 }
  bundles = [
    Bundle { rule: 0, times: 1, picks: [wrap, Pick { ..wrap, item: 1 }], saving: 60 },
    Bundle { rule: 0, times: 1, picks: [wrap, Pick { ..wrap, item: 2 }], saving: 260 },
  ]

  shares = share_out(items, rules, bundles)
  expect shares.map(share => (share.saving, share.to_pay))
    == [(170, 1030), (20, 180), (130, 270), (0, 90)]
}
