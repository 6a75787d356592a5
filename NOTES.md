# Notes

## Open questions about the spec
- **Who serves a customer where shapes overlap?** Nothing in the input says, so every depot whose
  shape covers the customer counts as serving them, and the customer counts once for each.
- **What if a code's customers all belong to a depot that doesn't offer the trade?** Two of the
  spec's rules then disagree. Offering the trade wins, and the customers are lost or transferred.
- **Do customers outside every shape stop a code from "all belonging to one depot"?** They don't.
  They belong to nobody, so the code stays with the depot that serves all the others.
- **Does capacity limit the awards, or just the repairs?** Just the repairs, as the spec words it.
  A depot that the counts put over its capacity is reported, and keeps its codes.

## Rules that must always hold
1. A postal code has at most one depot for each trade.
2. A depot never gets a code for a trade that it doesn't offer.
3. A code whose customers all belong to one depot stays with it, even if it's an isolated pocket.
4. Every customer under contract has a depot afterward, or is named as an exception.
5. Every customer who is gained, lost or transferred is listed.
6. Repairing pockets never takes a depot over its capacity, or further over it.
7. The output is all from one run, and never overwrites an input or an unrelated file.
