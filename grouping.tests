const lunch: List<Item> = [
  Item { name: "wrap", price: 400, quantity: 3, categories: ["main"] },
  Item { name: "juice", price: 150, quantity: 4, categories: ["cold", "drink"] },
  Item { name: "tea", price: 100, quantity: 9, categories: ["drink"] },
]

const meal_slots: List<Slot> = [Slot { accepts: ["main"] }, Slot { accepts: ["drink"], count: 2 }]
const deals: List<Rule> = [Rule { name: "meal", price: 600, slots: meal_slots, limit: 2 }]

const wrap = Pick { slot: 0, item: 0, units: 1 }
const juice = Pick { slot: 1, item: 1, units: 1 }
const tea = Pick { slot: 1, item: 2, units: 1 }

fn meal(times: Count, picks: [Pick], saving: Money) -> Bundle {
  Bundle { rule: 0, times, picks, saving }
}

expect passes_check(lunch, deals, [])

expect passes_check(lunch, deals, [
  meal(1, [wrap, juice, tea], 50),
  meal(1, [wrap, juice, juice], 100),
])

test "a bundle is only made if it's cheaper than its items" {
  expect bundle_if_cheaper(lunch, deals, 0, 2, [wrap, juice, tea])
    == meal(2, [wrap, juice, tea], 100)
  expect bundle_if_cheaper(lunch, deals, 0, 2, [wrap, tea, tea]) is none
}

test "a unit can't be in two bundles" {
  unlimited = [Rule { ..deals[0], limit: none }]
  two = meal(2, [wrap, juice, juice], 200)
  expect passes_check(lunch, unlimited, [two])
  expect not passes_check(lunch, unlimited, [two, meal(1, [wrap, juice, tea], 50)])
}

test "a rule's limit covers all of its bundles" {
  two = meal(2, [wrap, juice, tea], 100)
  expect passes_check(lunch, deals, [two])
  expect not passes_check(lunch, deals, [two, meal(1, [wrap, juice, tea], 50)])
}

test "a slot can't be short, overfull or hold an item that it doesn't accept" {
  free = [Rule { ..deals[0], price: 0 }]
  expect not passes_check(lunch, free, [meal(1, [wrap, juice], 550)])
  expect not passes_check(lunch, free, [meal(1, [wrap, juice, tea, tea], 750)])
  expect not passes_check(lunch, free, [meal(1, [Pick { ..juice, slot: 0 }, juice, tea], 400)])
}

test "a saving has to be right, and more than nothing" {
  expect not passes_check(lunch, deals, [meal(1, [wrap, juice, tea], 51)])
  expect not passes_check(lunch, deals, [meal(1, [wrap, tea, tea], 0)])
}

test "a bundle can't name a rule, a slot or an item that isn't there" {
  expect not passes_check(lunch, [], [meal(1, [wrap, juice, tea], 50)])
  expect not passes_check(lunch, deals, [meal(1, [wrap, juice, Pick { ..tea, slot: 2 }], 50)])
  expect not passes_check(lunch, deals, [meal(1, [wrap, juice, Pick { ..tea, item: 3 }], 50)])
}

test "identical bundles are joined" {
  (mixed, juices) = (meal(1, [wrap, juice, tea], 50), meal(1, [wrap, juice, juice], 100))
  expect listed_once([mixed, juices, mixed], lunch, deals) == [meal(2, mixed.picks, 100), juices]
}
