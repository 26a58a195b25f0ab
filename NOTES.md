# Notes

## Open questions about the spec
- **Is a bundle always a fixed price?** The spec says that rules "offer a price for a combination", so there are no rules such as "10% off" or "cheapest one free".
- **What does a usage limit limit?** It's taken as the most times that one rule may be used in one basket. A caller with a limit for each customer passes what's left of it.
- **Which "total" do the shares add up to?** Both readings hold: what the items pay adds up to the total, and what they save adds up to the saving.

## Rules that must always hold
1. No unit is used in two bundles.
2. Every bundle that's used has each slot filled exactly, with items that the slot accepts, and no rule is used more often than its limit.
3. The total is the bundles' prices plus the usual price of everything else, and is never more than the unbundled price.
4. The items' shares add up to the total exactly, in whole units of money, and no item pays less than nothing or more than its usual price.
5. An answer that's called the best can't be beaten by any grouping.
6. The search stops when its budget is spent, and rules 1 to 5 hold however small that is.
