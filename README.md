# bundles
Decides which bundle rules should take which items of a basket, to give the lowest total. SPEC.md describes it.
