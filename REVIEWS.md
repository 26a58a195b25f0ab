# Reviews

## 2027-01-08, at 08e85f3
I read the code and the claims on `choose`, and called it from Stet and Python. Budgets are the default unless one is given.

- 126,000 small baskets, with every offer, limits, marks, ties and free items, all had the same saving as a separate search of every grouping.
- On those, and on 74,000 carts, bulk orders and baskets with numbers up to the limits of an Int, I checked each quote's shares exactly, and that its bundles are in order and listed once. On those that took under a million steps, I also checked that marks change only the shares, and that a larger budget never gives a higher total. Nothing was wrong.
- Baskets of up to 200,000 lines or 5,000 rules took at most 1.6 s. Bad offers are refused, and odd category names match only when they're spelled alike.

### Bugs
1. **A valid basket with an amount off panics.**
   - Input: one item at 10,000,000,000, and 10,000,000,000 units at 1, all in category "a". One rule, with `amount_off: 1_000_000_000` and one slot for one "a".
   - Right answer: a total of 9,000,000,000, since the dear item saves the amount and the others are free. The basket costs 2 × 10^10, so it isn't `TooLarge`, and it's well under the 10^12 where README.md says that size starts to matter. A budget of 1000 gives that total.
   - What it did: `stopped: Convert at solver/frontier.stet:97`, which is `Aborted` in Python. With 9,000,000,000 cheap units it's right. It also panics on one item at 10^8 and 5 × 10^11 units at 1, with 2 × 10^7 off.
2. **Unrelated goods can cost a small part of the basket much of its saving.**
   - Input: 2 units at 1000 and 2 at 100, in "a", with 1100 off any 2 of "a". Beside them, 500 books, one at each price from 300 to 799, with "3 for 2" on books.
   - Right answer: the four units save 2200, as two pairs of 1000 and 100. Alone, that's proven best in 7,357 steps. NOTES.md allows a small part to save "a few percent less than it would alone".
   - What it did: they save 1300, which is 41% less. `is_best` is false. Beside 2,000 books, 49 of 1,020 random parts of four lines lost over 10% of their saving, and the worst lost 62%. That one had no amount off, and still lost as much with 10 times the budget.
3. **Rust programs written before marks no longer build.**
   - Input: a Rust host with `Slot { accepts: vec!["a".into()], count: 2 }`, against the crate from `stet build --lib rust`.
   - Right answer: it builds, as it does at 250c3aa. The ticket on marks says "Programs written for today's package still build unchanged", and neither README.md nor NOTES.md makes an exception.
   - What it did: ``error[E0063]: missing field `gets_saving` ``.

### Known gaps, for the owner to decide
- **A saving that's more than the marked goods cost lands on other goods,** and nothing in the quote flags it. A main at 450 and a marked drink at 150, for 400, save 50 and 150. This is the open question in NOTES.md.
- **That can happen when it needn't.** Take items at 300 and 100 that each fit both slots of "2 for 200". With the second slot marked they save 100 and 100, half of it in the unmarked slot. With the first marked they save 200 and 0. So the order of the slots decides whose goods a saving is booked against.
- **An amount off can overcharge on a few lines,** with slots far smaller than the tens of thousands that README.md warns of. Take 3000 units at 1500, 1000 at 1000, 2000 at 700 and 3000 at 500, with 950,000 off any 1000. The total is 394,400, where 0 is possible. With the quantities, the slot and the amount a twentieth of those, it's 1200. Of 12,570 random carts of 4 to 15 lines, 3% weren't proven best, all with an amount off. One such cart saved 17% less than it did with one of its two rules taken away. `is_best` is false in each case.
- **A vast slot with an amount off ends the search for the whole basket, with the budget unspent.** With 500,000 units each at 1500 and 500, and 500,000,000 off any 500,000, it stopped after 1,598 steps. Four unrelated lines saved 324, and they save 848 alone.
- **With a slot of millions, quantities matter well before 10^12.** Take 10^8 free units and 2 at 7, with 33% off the cheapest of 514 units, and a price of 42,526,822 for 8,423,136 units. It rightly finds no saving, but uses up the budget and doesn't call that the best.

## 2027-01-08, at a2f32a4
A second review of the same code, which looked where the first didn't: other hosts, packs of up to 1000 units, a few rules on many lines, and long searches. Budgets are the default unless one is given.

- I called it from Python, C and Go, and from a Stet project that added it, where README.md's two examples print what they say. The benchmark proves as many baskets best as its table says. I didn't try JavaScript, Swift or Kotlin.
- Of 80,000 small orders with packs and ties, 28 weren't proven best, and reordering them or dropping a rule saved at most about 0.01% more. 400,000 baskets with numbers up to the limits of an Int, at a budget of 3 million, hit no panic but the known one.
- On 1,931 baskets that take over a million steps, at budgets of up to 30 million, a larger budget never gave a higher total, marks changed only the shares, and identical bundles were listed once. 100 baskets got the same quotes from eight threads as from one, at 10 million.
- 1,500 weekly shops stayed proven best with the lists reversed, each unit on its own line, prices a million times higher, or the largest limit.
- A chain of 300,000 rules, dense lists of categories and rules with 200,000 slots took at most 4.6 s and about 800 MB.

### Bugs
None of these gives a wrong total for a rule that's written as intended.

1. **In C and Go, a rule with no offer gives the goods away, and one with only a new offer is refused.**
   - Input: 2 units at 450 in "main", and a rule with one slot for 2 of "main". In Go that's `Rule{Name: "r", Slots: slots}`, and then the same with `PercentOff` at 50. In C it's the same fields by name.
   - Right answer: the first is refused and the second totals 450. README.md says to set exactly one of the four offers, that a rule with none is refused, and that other languages can call `choose`.
   - What it did: the first totals 0, and is called the best. The second gets "has to make exactly one offer" in Go, and aborts the program in C. Go works if it starts from `DefaultRule`, which README.md doesn't mention. C needs `.price = INT64_MIN`, but `no_price` isn't defined in its header, and README.md doesn't give its value. Python has neither `no_price` nor `rule.offer()`, which README.md gives for reading a rule.
2. **Small quantities stop one "3 for 2" from being proven best.**
   - Input: 100 titles at 500, 505 and so on to 995, with 4 copies of each, and 100% off the cheapest of any 3.
   - Right answer: a total of 199,665, with `is_best` true. README.md says that this rule is proven best on up to about 500 books, and that quantities hardly matter. With 1 or 2 copies of each, it takes about 4 million steps.
   - What it did: it gave that total, but spent the whole budget, and `is_best` is false. It needs 817 million steps, and with 200 titles 3 billion aren't enough. On 150 titles at random prices from 300 to 3000, it proved 97 of 100 baskets with one copy of each, 68 with up to 2 copies, 19 with up to 5, and 3 with up to 1000. The totals were all the lowest.
3. **In Python, `except TooLarge` doesn't catch a basket that's too large.**
   - Input: `from stet_bundles import *`, and `choose([Item("", 2**62, 2, ["a"])], [])` inside `try` and `except TooLarge`.
   - Right answer: it's caught, since README.md says that `choose` only fails with `TooLarge`.
   - What it did: it raised `TooLarge_`, which went uncaught. The module's `TooLarge` is an unrelated error about memory, so nothing warns the caller.
4. **In Python, an item's quantity has no default.**
   - Input: `Item(name="Juice", price=150, categories=["drink"])`, as in README.md's example.
   - Right answer: a quantity of 1, as README.md says. Slots and rules do have their defaults in Python.
   - What it did: a `TypeError` for the missing `quantity`.
5. **A Stet program written before marks can fail to build too,** as in the first review's bug 3.
   - Input: `Slot { accepts, count } = slot`.
   - Right answer: it builds, as it does at 250c3aa, since the ticket on marks asks that old programs do.
   - What it did: `error: fields-left`. A C host that names its fields still builds.

### Known gaps, for the owner to decide
- **Adding a second offer can raise the total by a fifth.** README.md gives no bound when `is_best` is false, but it says that the work comes from many rules, and two are enough.
  - Take 600 books and 600 mugs, one of each at 500, 505 and so on, with 30% off a book and a mug. The total is 1,678,200, proven best. Add "3 for 2" on books, and it's 1,998,500, so 45% of the saving is lost. Twice the budget gets it back.
  - Take 180 books and 90 mugs at such prices, with 100% off the cheapest of 2 books and a book or mug. The total is 168,150. With "3 for 2" on books listed first it's 179,025, and with that listed second it's 168,150 again.
  - It's rare. Of 12,000 random baskets of 15 to 1000 lines and 2 to 4 rules, 16 lost over 5% of what they saved with a rule fewer. All 16 had 200 lines or more, and the worst lost 37%.
- **One offer can lose much of its saving by itself.** Take 180 books at 500, 505 and so on, and 360 mugs, two lines at each price from 400 to 579, with 100% off the cheapest of a book and 2 books or mugs. It saves 62,504, and `is_best` is false. Ten times the budget proves that 88,894 is the best.
