# bundles
This package decides which bundle rules should take which items of a basket, to give the lowest total. It suits meal deals, "3 for 2", service packages and license suites, where several offers compete for the same items.

You give it the items and the rules, and it returns a quote. The quote has the bundles that were used, each item's share of the saving, and whether the total was proven to be the lowest.

## Getting a quote
In your own Stet project, run `stet add DIR shop/bundles`, where DIR is this folder. Then call `choose`, as this program does:

```stet
import shop/bundles { Item, Rule, Slot }

fn main() {
  items = [
    Item { name: "Wrap", price: 450, quantity: 3, categories: ["main"] },
    Item { name: "Juice", price: 150, categories: ["drink"] },
  ]
  meal = [Slot { accepts: ["main"] }, Slot { accepts: ["drink", "snack"] }]
  two_mains = [Slot { accepts: ["main"], count: 2 }]
  rules = [
    Rule { name: "Meal deal", price: 480, slots: meal, limit: 1 },
    Rule { name: "Second main half price", percent_off_cheapest: 50, slots: two_mains },
  ]

  quote = bundles.choose(items, rules)
  Console.print("{quote.total} instead of {quote.unbundled}")  // 1155 instead of 1500
  Console.print(rules[quote.bundles[1].rule].name)  // Second main half price
  Console.print("{quote.shares.map(share => share.to_pay)}")  // [1035, 120]
  if not quote.is_best { Console.print("A larger budget might find a lower total.") }
}
```

The comments show what it prints. For a program that prints a whole receipt, run `stet run demo/main.stet` in this folder.

### What you supply
- An `Item` is a line of the basket. It has a `price` for one unit, a `quantity` (1 by default) and its `categories`. Money is in whole units, such as cents.
- A `Slot` takes `count` units (1 by default), in any mix, of the items that have a category that it `accepts`. To name one product, give it a category of its own.
- A `Rule` makes one offer on whatever fills all of its `slots`. It may have a `limit` on how often it's used in this basket. If your limit is for each customer, pass what's left of it.
- The `budget` is an optional third argument, and is the most steps that the search may take. The default is 100 million, which takes about a quarter of a second.

### The four offers
| A rule's offer | What one use saves |
|-|-|
| `price` | It saves the usual price of its units, less this price. |
| `amount_off` | It saves this amount, or the usual price of its units if that's less. The rest of the amount is lost. |
| `percent_off` | It saves this percentage of each unit's price, rounded down for each unit. |
| `percent_off_cheapest` | It saves this percentage of the price of its one cheapest unit, rounded down. "3 for 2" is 100, with a slot of 3. |

Set exactly one of the four. The types refuse a rule with two offers or none, a negative price or amount, and a percentage outside 0 to 100. A price of 0 beside exactly one other offer counts as no price, and by itself it's a fixed price of 0. So a rule without a fixed price has `no_price` or 0 in that field. To read any rule, match on `rule.offer()`.

A bundle is only used if it saves something, so one that costs the same as its items isn't.

### What a `Quote` has
- `total` is what there is to pay, `unbundled` is what it would be with no bundles, and `saving` is the difference.
- `bundles` lists the bundles in the order of their rules. Each has its `rule`, the `picks` that fill its slots, how many `times` it's repeated, and its `saving` over all of those. Rules, slots and items are given by their positions in your lists.
- `shares` has a `saving` and a `to_pay` for each item, for all of its units together. A bundle's saving is split in proportion to the usual prices of what's in it, unless it has marked slots.
- `is_best` is true if the search showed that no grouping is cheaper. If it's false, the search couldn't finish within the budget. The quote is still valid, but there may be a lower total (see [Limits](#limits)).
- `steps` is how much of the budget was spent.

`choose` only fails, with `TooLarge`, if the basket's price or its number of units doesn't fit in an Int. The same arguments always give the same quote, and a larger budget never gives a higher total.

### Saying which slots get the saving
If one supplier pays for a deal, mark the slots for its goods with `gets_saving`. A rule may have any number of marked slots, with any offer.

```stet
import shop/bundles { Item, Rule, Slot }

fn main() {
  items = [
    Item { name: "Wrap", price: 450, categories: ["main"] },
    Item { name: "Juice", price: 150, categories: ["drink"] },
  ]
  slots = [Slot { accepts: ["main"] }, Slot { accepts: ["drink"], gets_saving: true }]
  quote = bundles.choose(items, [Rule { name: "Meal deal", price: 500, slots }])
  Console.print("{quote.shares.map(share => share.to_pay)}")  // [450, 50]
}
```

Without the mark, the items would pay 375 and 125. The units in the marked slots share the saving in proportion to their usual prices, and the others pay their usual price. Marking every slot is the same as marking none. A mark changes only the shares, and never the bundles or the total.

**If a bundle saves more than its marked units cost,** they're free, and the units in its other slots share the rest, since nothing may cost less than nothing. At a price of 400, the deal above has the wrap pay 400 and the juice 0.

A program from before marks needs `gets_saving` added wherever it has to list every field of a slot. That's a `Slot { … }` in Rust, or a Stet pattern with no `..`.

## What's proved
These are proved for every quote that `choose` returns, whatever the basket and the budget:
- No unit is used in two bundles, and no rule is used more often than its limit.
- Every bundle has each slot filled exactly, with items that the slot accepts. Each use saves exactly what its offer gives on its units, which is more than nothing and no more than they usually cost.
- The total is the bundles' prices plus the usual price of the units that are left over, which is also the unbundled price less what the bundles save. It's never negative, and never more than the unbundled price.
- **If `is_best` is true, no grouping of your items by your rules has a lower total,** whatever the mix of offers. That covers every stage from your basket to the quote, and doesn't depend on the solver's floating-point hints being right.
- What the items pay adds up to the total exactly, and what they save adds up to the saving.
- A bundle's saving goes to the units in its marked slots, in proportion to their usual prices, until they're free. Its other units share what's left in the same way. With no slot marked, or all of them, all of its units share the saving. Each pick's part is rounded up or down to a whole unit of money.
- An item that was only put in unmarked slots saves nothing, as long as the marked units in each of its bundles cost enough to take the whole saving.
- No item pays less than nothing or more than its usual price, and it never saves more than the usual price of its bundled units.
- `steps` is no more than the budget, and a quote has no more picks than it took steps.

The two rules on marks go by the slot that each unit was put in. An item that fits both a marked and an unmarked slot may be put in either, even if that sends some of the saving to unmarked goods.

It's also proved that `TooLarge` is the answer only for a basket that's too large, that such a basket never gets a quote, and that the search never replaces a grouping with a dearer one.

## What's only tested
These are tested, but aren't proved:
- **That `choose` returns.** The proofs are about calls that do, and don't rule out a panic from an overflow or an index out of range. The tests use numbers up to the limits of an Int, with small and vast ones side by side. `choose` also checks each grouping again as it runs, and that check is proved never to turn one down. The groupings in which one rule has first choice aren't proved to be valid, so each is checked before it's kept.
- **That the search finds the best, and says so.** The proofs would allow one that never bundled anything and never set `is_best`. The tests compare it with a model that tries every grouping of small baskets, with every kind of offer. Fixed prices are also compared with a model for very large quantities, and with larger baskets that are built around a known lowest total. When `is_best` is false, nothing limits how far the total is above the lowest.
- **That a larger budget never gives a higher total.** That also needs a longer search to begin as a shorter one does. The tests stop small searches at every place that they can.
- **That adding an offer loses little of the saving.** test/added_offers.stet measures that, and [Limits](#limits) says where it falls short.
- **That unrelated goods don't take away a small contest's saving.** A contest is the goods and rules that compete with each other. With the default budget or more, one that's proven best alone within a tenth of an equal share of the budget saves as much beside any others. The tests mix random small contests with large ones, and try the sharing of the budget on made-up work of every size.
- **That a mark changes only the shares.** The tests compare quotes with and without marks, at several budgets.
- **That steps reflect the work done,** so that the budget limits the time. Only the picks are proved to be paid for. test/large.stet times very large baskets.
- That identical bundles are listed once, which picks get the odd units of a saving, and the order of the bundles.

## Limits
A quote that isn't proven best is still valid and exact, but it may not be the cheapest. These are the known limits:
- **Adding an offer can raise the total.** A basket of up to four rules and 1,200 lines should save at least 95% of what any one of its rules saves alone, but rare ones don't. Of 16,000 baskets that were built to be hard, two fell short, and the worst kept 85%. Both had a percentage off the cheapest, with 7 or 8 slots that accept some of the same items. Far more can be lost where over 8 rules compete, or where the rules times the lines come to about 5,000 or more.
- **One storewide offer joins all the contests into one.** With a coupon or "3 for 2" on everything, a shop of 60 to 120 lines often isn't proven best.
- **Vast numbers can keep even a small basket from being proven best,** since the search is guided by floats. That can happen to any basket once its price or a quantity reaches about 10^12. It often happens to "3 for 2" from about 10^11 copies of each title, and a slot of millions of units can do the same far sooner.
- **With a vast slot, `is_best` can be false with most of the budget unspent.** The search stops when its next piece of work costs more than is left. With an amount off on a slot of tens of thousands of units, it may never get beyond its first answer for that contest.

## How fast it is
What takes work is many rules that compete for the same items. Within the limits above, quantities hardly matter. The table shows the random baskets of bench/main.stet, with the default budget. The mixed ones have all four kinds of offer in equal parts, and the others only have fixed prices.

| Basket | Lines | Rules | Proven best | Mean time |
|-|-:|-:|-:|-:|
| Lunch | 8 | 6 | 200 of 200 | 0.1 ms |
| Weekly shop | 60 | 30 | 200 of 200 | 4 ms |
| Licenses, up to 100,000 of each | 12 | 20 | 200 of 200 | 0.5 ms |
| The same, with equally good rules | 12 | 20 | 198 of 200 | 4 ms |
| Large catalog, of which few rules apply | 60 | 10,000 | 20 of 20 | 6 ms |
| Wholesale | 300 | 100 | 4 of 10 | 0.2 s |
| Warehouse | 10,000 | 1,000 | 0 of 2 | 0.2 s |
| Mixed lunch | 8 | 6 | 200 of 200 | 0.3 ms |
| Mixed weekly shop | 60 | 30 | 197 of 200 | 24 ms |
| The same, up to 100,000 of each | 60 | 30 | 196 of 200 | 22 ms |
| Mixed weekly shop, with amounts off up to 120% of the usual price | 60 | 30 | 175 of 200 | 55 ms |
| Mixed licenses, up to 100,000 of each | 12 | 20 | 200 of 200 | 1.7 ms |
| Mixed wholesale | 300 | 100 | 0 of 10 | 0.2 s |
| Mixed warehouse | 10,000 | 1,000 | 0 of 2 | 0.2 s |

With 30 times the budget, every fixed-price wholesale basket is proven best, and they save under 0.01% more. The warehouse baskets only get a greedy answer by default, and save 11% more with that larger budget, in 7 s and 620 MB. It proves 6 of the mixed wholesale baskets best, and they save 1.6% more, but the mixed warehouse still only gets a greedy answer. Reading the input, and checking the quote and sharing it out, are outside the budget.

Some offers make a basket harder than others:
- **A fixed price** is easiest. The others take work for each different price among the items that they accept. For **a percentage off**, that's all.
- **A percentage off the cheapest** also adds a choice for each of those prices. One "3 for 2" on 150 titles at random prices takes about a tenth of the budget, with one copy of each or up to a billion. It's proven best on up to about 450 titles with up to 1000 copies of each, and about 300 with up to a billion.
- **An amount off** is as easy as a percentage if every mix of units costs more than it, or every mix less. It's hardest when it's near what a typical mix costs, and more so the more units a use takes. On 60 lines with such an amount, "any 2" is proven best and "any 3" usually isn't.

## From other languages
Other languages can call `choose` through a library, such as the one from `stet build --lib python bundles.stet -o dist/python`.

**In C and Go, a rule with no offer makes its goods free.** A number that's left out is 0 there, so a forgotten offer can't be told from a fixed price of 0, and isn't refused. Go's `DefaultRule` and Rust's `Rule::with_defaults` start from `no_price`, so they do have it refused. In C, `no_price` is `INT64_MIN`.

To write a rule, set its one offer, and leave the price out or at 0. Each of these is 50% off two mains:

```c
bundles_Text mains = {"main", 4};
bundles_Slot slot = {.accepts = {&mains, 1}, .count = 2};
bundles_Rule rule = {.slots = {&slot, 1}, .percent_off = {.is_some = true, .value = 50}};
```
```go
half := bundles.Int(50)
rule := bundles.Rule{Slots: []bundles.Slot{{Accepts: []string{"main"}, Count: 2}}, PercentOff: &half}
```
```python
rule = Rule("Half price", slots=[Slot(["main"], count=2)], percent_off=50)
```

`rule.offer()` is only in Stet. To read a rule elsewhere, look at the three optional offers first, since the price only counts if none of them is set:

```python
def offer(rule):
    for kind in ("amount_off", "percent_off", "percent_off_cheapest"):
        if getattr(rule, kind) is not None:
            return kind, getattr(rule, kind)
    return "price", rule.price
```

In C that test is `rule.percent_off.is_some`, and in Go it's `rule.PercentOff != nil`.

In C and Go, an item's `quantity` and a slot's `count` are also 0 if they're left out, so give them. In Python, `Item` needs its `quantity`, and a basket that's too large raises `TooLarge_`, and not `TooLarge`.

## A guide to the code
Start at bundles.stet, which has `choose` and states the rules as claims on it. basket.stet has what a caller supplies, and grouping.stet and grouping/ say what a bundle is, what it saves and which groupings are allowed. A quote is made in these steps:

1. contests.stet splits the basket into contests, which share no goods or rules. planner.stet has them take turns at the budget (turns.stet), and joins their answers.
2. attempt.stet takes one contest through steps 3 to 5, and keeps the cheapest grouping that they find.
3. greedy.stet finds a quick first answer. If the contest has few rules, solos.stet and solo/ then try giving each of them first choice of the units.
4. tiers.stet and amounts.stet describe each rule's uses as tiers, whose savings can simply be added up. network.stet builds the pools that units flow through to reach them, and network/writing.stet writes that as an integer program.
5. solver/ searches the program by branch and bound, and network/reading.stet turns each solution back into bundles.
6. grouping/checking.stet checks the whole answer again, and shares.stet splits the savings among the items.

The longer proofs are in proofs/. till.stet works out a total in a second way, for the claims alone. It and the models in tests/ repeat the code's rules on purpose, so that one slip can't change both.

The tests are in three places:
- A .tests file beside a module tests that module. helpers.tests has the helpers that tests share.
- tests/ tests the whole package through `choose`, with worked examples and slow models. `stet test` runs both of these kinds.
- test/ has scripts, which build and run real programs: very large baskets, added offers, a host in C, and rules that must be refused. They only run with `stet test --scripts`.

A change has to pass `stet prove --thorough` and `stet test --thorough --scripts`. NOTES.md lists the rules that it has to keep.
