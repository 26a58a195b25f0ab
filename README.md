# bundles
Decides which bundle rules should take which items of a basket, to give the lowest total. It suits meal deals, service packages and license suites, where several offers compete for the same items. You get the bundles that were used, each item's share of the saving, and whether the total was proven to be the lowest.

## Using it
Add this folder to your project with `stet add DIR shop/bundles`, and call `choose`:

```stet
import shop/bundles { Item, Rule, Slot }

fn main() {
  items = [
    Item { name: "Wrap", price: 450, quantity: 2, categories: ["main"] },
    Item { name: "Juice", price: 150, categories: ["drink"] },
  ]
  meal = [Slot { accepts: ["main"] }, Slot { accepts: ["drink", "snack"] }]
  rules = [
    Rule { name: "Meal deal", price: 480, slots: meal, limit: 1 },
    Rule { name: "Two mains", price: 800, slots: [Slot { accepts: ["main"], count: 2 }] },
  ]

  quote = bundles.choose(items, rules)
  Console.print("{quote.total} instead of {quote.unbundled}")  // 930 instead of 1050
  Console.print(rules[quote.bundles[0].rule].name)  // Meal deal
  Console.print("{quote.shares.map(share => share.to_pay)}")  // [810, 120]
  if not quote.is_best { Console.print("A larger budget might find a lower total.") }
}
```

demo/main.stet prints a whole receipt. Build it with `stet build demo/main.stet -o tmp/demo`. Other languages can call `choose` too, through a library such as the one from `stet build --lib python bundles.stet -o dist/python`.

| You supply | |
|-|-|
| `Item` | A `price` for one unit, a `quantity` (1 by default) and its `categories`. Money is in whole units, such as cents. |
| `Slot` | Takes `count` units (1 by default), in any mix, of items that have a category that it `accepts`. To name one product, give it a category of its own. |
| `Rule` | One `price` for whatever fills all of its `slots`, and an optional `limit` on how often it's used. |
| `budget` | The most steps that the search may take. It's 100 million unless you pass it, which is about a quarter of a second. |

| The `Quote` has | |
|-|-|
| `total`, `unbundled`, `saving` | What there is to pay, what it would be with no bundles, and the difference. |
| `bundles` | Each has its `rule`, the `picks` that fill its slots, how many `times` it's repeated, and its `saving` over all of those. Rules, slots and items are given by their positions in your lists. |
| `shares` | A `saving` and a `to_pay` for each item, for all of its units together. A bundle's saving is split in proportion to the usual prices of what's in it. |
| `is_best` | True if the search showed that no grouping is cheaper. If it's false, the budget ran out, and the quote is valid but might be beaten. |
| `steps` | How much of the budget was spent. |

`choose` only fails, with `TooLarge`, if the basket's price or its number of units doesn't fit in an Int. The same arguments always give the same quote.

## How large a basket can be
Quantities hardly matter: what takes work is many rules that compete for the same items. These are the random baskets of bench/main.stet, with the default budget.

| Basket | Lines | Rules | Proven best | Mean time |
|-|-:|-:|-:|-:|
| Lunch | 8 | 6 | 200 of 200 | 0.1 ms |
| Weekly shop | 60 | 30 | 200 of 200 | 4 ms |
| Licenses, up to 100,000 of each | 12 | 20 | 200 of 200 | 0.5 ms |
| The same, with equally good rules | 12 | 20 | 198 of 200 | 4 ms |
| Large catalog, of which few rules apply | 60 | 10,000 | 20 of 20 | 6 ms |
| Wholesale | 300 | 100 | 4 of 10 | 0.2 s |
| Warehouse | 10,000 | 1,000 | 0 of 2 | 0.2 s |

With 30 times the budget, every wholesale basket is proven best, and they save under 0.01% more. The warehouse baskets only get a greedy answer by default, and save 11% more with that larger budget, in 7 s and 620 MB. Reading the input and writing the quote are outside the budget.

It splits the basket into groups of rules that share items (contests.stet), and finds a greedy answer for each. Then it writes each group as an integer program (network.stet), and improves on that answer by branch and bound (solver/).

## What's proved
These are proved for every quote that `choose` returns, whatever the budget:
- The total is the unbundled price less what the bundles save. It's never negative, and never more than the unbundled price.
- What the items pay adds up to the total exactly, and what they save adds up to the saving.
- No item pays less than nothing or more than its usual price, and it never saves more than the usual price of its bundled units.
- A basket is refused just when it's too large.

These are **checked on every call,** by a check that's proved to enforce them. If the search ever broke one, `choose` would panic instead of returning:
- No unit is used in two bundles, and no rule is used more often than its limit.
- Every bundle has each slot filled exactly, with items that the slot accepts, and its saving is what its items usually cost less its price.

**`is_best` is partly proved.** The solver is proved never to discard a solution of its integer program that beats the best it has, whatever its floating-point hints say. That the program and its answer match your basket is only tested, against a slow model that tries every grouping of small baskets.

Also only tested: that savings are split in proportion, that the search stops within its budget, and that `choose` doesn't panic.
