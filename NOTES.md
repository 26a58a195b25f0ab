# Notes

## Rules that must always hold
1. A basket that isn't too large always gets a quote.
2. No unit is used in two bundles. Every bundle has each slot filled exactly, with items that the slot accepts, and no rule is used more often than its limit.
3. Each use of a rule saves exactly what its offer gives on the units in that use, and never more than they usually cost:
   - A fixed price saves their usual price less that price.
   - An amount off saves that amount, or their usual price if that's less. What's left of it never passes to another use.
   - A percentage off saves that percentage of each unit's price, rounded down for each unit by itself.
   - A percentage off the cheapest saves that percentage of the price of the one cheapest unit, in whichever slot, rounded down. A unit priced at 0 counts.
4. The total is the bundles' prices plus the usual price of everything else, and is never more than the unbundled price. A bundle's price is the usual price of its units less its saving.
5. What the items pay adds up to the total exactly, and what they save to the saving, in whole units of money. No item pays less than nothing or more than its usual price.
6. A bundle's saving goes to the units in its marked slots, in proportion to their usual prices, until they're free. Only what's left goes to the units in its other slots, in proportion to theirs. So with no slot marked, or all of them, it's split over everything in the bundle. A mark changes nothing but the shares.
7. An answer that's called the best can't be beaten by any grouping, whatever the mix of offers.
8. The search stops when its budget is spent, and the budget pays for every bundle that it makes. It keeps the cheapest grouping that it has found, so a larger budget never gives a higher total. The rules above hold however small the budget is.
9. A small contest keeps its saving beside unrelated goods. A contest is the goods and rules that compete with each other. With the default budget or more, one that's proven best alone within a tenth of an equal share of the budget saves as much beside any others.

## Other rules that a user would notice
- When groupings tie for the lowest total, any of them may be returned. Reordering the items or the rules can change which, and so change the shares.
- Identical bundles are listed once, with their saving split as one amount. Each pick's part is rounded down, and the odd units go to those that lost most by that, and then to the earlier pick. The marked slots' part and the other slots' part are each rounded by themselves.
- A mark belongs to the slot, so an item that fills several slots is treated in each as that slot says. Its marked units never save more than they cost, even if it has other units.
- Categories match only if they're spelled exactly alike. Names are never read, and needn't be unique.
- A rule with no slots (which is what leaving them out gives), a slot that accepts nothing, an item with no categories and a quantity or limit of 0 are all allowed, and are never part of a bundle.
- The types refuse a negative quantity, limit or budget, and a slot's count under 1.
- With a budget of 0, nothing is bundled.
- Contests take turns at the budget. A turn that's too long is cut short and done again later, so several large contests can take more steps together than they do apart. Below the default budget, one large contest can still take all that's left.
