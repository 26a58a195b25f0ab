# Notes

## Open questions about the spec
- **Is a bundle always a fixed price?** The spec says that rules "offer a price for a combination", so there are no rules such as "10% off" or "cheapest one free".
- **What does a usage limit limit?** It's taken as the most times that one rule may be used in one basket. A caller with a limit for each customer passes what's left of it.
- **Which "total" do the shares add up to?** Both readings hold: what the items pay adds up to the total, and what they save adds up to the saving.
- **How should a budget that's too small be shared?** Unrelated parts of a basket take turns, a branch at a time. One branch of a part with thousands of rules can take all that's left, and then a small part may save a few percent less than it would alone. Finishing the small parts first would mend that, but would let a hard small one starve a large one.

## Rules that must always hold
1. No unit is used in two bundles.
2. Every bundle that's used has each slot filled exactly, with items that the slot accepts, and no rule is used more often than its limit.
3. The total is the bundles' prices plus the usual price of everything else, and is never more than the unbundled price.
4. The items' shares add up to the total exactly, in whole units of money, and no item pays less than nothing or more than its usual price. A bundle's saving is split in proportion to the usual prices of what's in it.
5. An answer that's called the best can't be beaten by any grouping.
6. The search stops when its budget is spent, which pays for every bundle that it makes, and rules 1 to 5 hold however small that is.
7. The search keeps the cheapest grouping that it has found, so a larger budget never gives a higher total.

## Other rules that a user would notice
- A bundle is only used if it saves something. One that costs the same as its items isn't.
- When groupings tie for the lowest total, any of them may be returned. Reordering the items or the rules can change which, and so change the shares.
- Identical bundles are listed once, with their saving split as one amount. Each pick's part is rounded down, and the odd units go to those that lost most by that, and then to the earlier pick.
- Categories match only if they're spelled exactly alike. Names are never read, and needn't be unique.
- A rule with no slots, a slot that accepts nothing, an item with no categories and a quantity or limit of 0 are all allowed, and are never part of a bundle.
- A negative price, quantity, limit or budget, or a slot's count under 1, is the caller's mistake, which the types refuse.
- With a budget of 0, nothing is bundled.
- The search is guided by floats. Once a basket's price or a quantity reaches about 10^14, even a small basket may use up the budget. Its quote is still exact, but isn't called the best, and may not be.
