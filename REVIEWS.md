# Reviews

## 2027-01-08, at 08e85f3
I read the code and the claims on `choose`, and called it from Stet and Python. Budgets are the default unless one is given.

- 126,000 small baskets, with every offer, limits, marks, ties and free items, all had the same saving as a separate search of every grouping.
- On those, and on 74,000 carts, bulk orders and baskets with numbers up to the limits of an Int, I checked each quote's shares exactly, and that its bundles are in order and listed once. On those that took under a million steps, I also checked that marks change only the shares, and that a larger budget never gives a higher total. Nothing was wrong.
- Baskets of up to 200,000 lines or 5,000 rules took at most 1.6 s. Bad offers are refused, and odd category names match only when they're spelled alike.

### Bugs
1. **A valid basket with an amount off panics.**
   - Input: one item at 10,000,000,000, and 10,000,000,000 units at 1, all in category "a". One rule, with `amount_off: 1_000_000_000` and one slot for one "a".
   - Right answer: a total of 9,000,000,000, since the dear item saves the amount and the others are free. The basket costs 2 × 10^10, so it isn't `TooLarge`, and it's well under the 10^12 where README.md says that size starts to matter. A budget of 1000 gives that total.
   - What it did: `stopped: Convert at solver/frontier.stet:97`, which is `Aborted` in Python. With 9,000,000,000 cheap units it's right. It also panics on one item at 10^8 and 5 × 10^11 units at 1, with 2 × 10^7 off.
2. **Unrelated goods can cost a small part of the basket much of its saving.**
   - Input: 2 units at 1000 and 2 at 100, in "a", with 1100 off any 2 of "a". Beside them, 500 books, one at each price from 300 to 799, with "3 for 2" on books.
   - Right answer: the four units save 2200, as two pairs of 1000 and 100. Alone, that's proven best in 7,357 steps. NOTES.md allows a small part to save "a few percent less than it would alone".
   - What it did: they save 1300, which is 41% less. `is_best` is false. Beside 2,000 books, 49 of 1,020 random parts of four lines lost over 10% of their saving, and the worst lost 62%. That one had no amount off, and still lost as much with 10 times the budget.
3. **Rust programs written before marks no longer build.**
   - Input: a Rust host with `Slot { accepts: vec!["a".into()], count: 2 }`, against the crate from `stet build --lib rust`.
   - Right answer: it builds, as it does at 250c3aa. The ticket on marks says "Programs written for today's package still build unchanged", and neither README.md nor NOTES.md makes an exception.
   - What it did: ``error[E0063]: missing field `gets_saving` ``.

### Known gaps, for the owner to decide
- **A saving that's more than the marked goods cost lands on other goods,** and nothing in the quote flags it. A main at 450 and a marked drink at 150, for 400, save 50 and 150. This is the open question in NOTES.md.
- **That can happen when it needn't.** Take items at 300 and 100 that each fit both slots of "2 for 200". With the second slot marked they save 100 and 100, half of it in the unmarked slot. With the first marked they save 200 and 0. So the order of the slots decides whose goods a saving is booked against.
- **An amount off can overcharge on a few lines,** with slots far smaller than the tens of thousands that README.md warns of. Take 3000 units at 1500, 1000 at 1000, 2000 at 700 and 3000 at 500, with 950,000 off any 1000. The total is 394,400, where 0 is possible. With the quantities, the slot and the amount a twentieth of those, it's 1200. Of 12,570 random carts of 4 to 15 lines, 3% weren't proven best, all with an amount off. One such cart saved 17% less than it did with one of its two rules taken away. `is_best` is false in each case.
- **A vast slot with an amount off ends the search for the whole basket, with the budget unspent.** With 500,000 units each at 1500 and 500, and 500,000,000 off any 500,000, it stopped after 1,598 steps. Four unrelated lines saved 324, and they save 848 alone.
- **With a slot of millions, quantities matter well before 10^12.** Take 10^8 free units and 2 at 7, with 33% off the cheapest of 514 units, and a price of 42,526,822 for 8,423,136 units. It rightly finds no saving, but uses up the budget and doesn't call that the best.
