# Notes

## Open questions about the spec
- **Who serves a customer where shapes overlap?** Nothing in the input says, so every depot whose
  shape covers the customer counts as serving them, and the customer counts once for each.
- **What if a code's customers all belong to a depot that doesn't offer the trade?** Two of the
  spec's rules then disagree. Offering the trade wins, and the customers are lost or transferred.
- **Do customers outside every shape stop a code from "all belonging to one depot"?** They don't.
  They belong to nobody, so the code stays with the depot that serves all the others.
- **Does capacity limit the awards, or just the repairs?** Just the repairs, as the spec words it.
  A depot that the counts put over its capacity is reported, and keeps its codes.
- **What about a code with no customers in a trade?** There's nothing to count, and no outline of
  the code. It's placed by its customers in other trades. With none of those either, it gets no
  depot, even in the middle of a territory, and someone has to assign it by hand.
- **May a pocket be split?** No. It moves whole to one depot, or stays whole.

## Rules that must always hold
1. A postal code has at most one depot for each trade.
2. A depot never gets a code for a trade that it doesn't offer.
3. A code whose customers all belong to one depot stays with it, even if it's an isolated pocket.
4. Every customer under contract has a depot afterward, or is named as an exception.
5. Every customer who is gained, lost or transferred is listed.
6. Repairing pockets never takes a depot over its capacity, or further over it.
7. The output is all from one run, and never replaces an input, or a file that lacks a report's
   name or its header.

## Other rules
- A customer on a shape's edge is inside it. Locations are rounded to seven decimal places.
- Ground that a hand-drawn line loops around twice is inside the shape. A line that isn't closed is
  closed for it. A shape that crosses longitude 180 has to be cut there, as GeoJSON asks.
- A hole may stray over its shape's outline. It's refused if no corner is inside and any is outside.
- Pins in the drawing are skipped. Lines, and shapes of a depot that isn't listed, are refused.
- Depot names, trades, column names and postal codes may be in either case. Other columns are ignored.
- Postal codes that look alike are one code, and the same goes for depots. Invisible characters are
  ignored, a run of any spaces is one space, any dash is a hyphen, and a wide digit is a plain one.
- "First by name" goes by the alphabet, ignoring case and accents.
- Postal codes are text, so `02134` and `2134` differ. A code that isn't in the list of neighbors
  touches nothing, and gets a warning.
- A depot that has a shape for a trade that it doesn't offer gets a warning, and a row in loads.csv.
- A CSV file may use commas, semicolons, tabs or bars, and a coordinate may have a decimal comma.
- Blank rows are skipped. Every other row needs as many cells as the header.
- `contract` may also be y, n, true, false, 1 or 0. A blank one, or a blank coordinate, is refused.
- A customer or a depot that's listed twice for one trade is refused.
- When a code is placed by its customers in other trades, someone who uses both of those counts twice.
- A depot's load is every customer in its codes, including those who were outside every shape.
- Between pieces with as many customers, the main territory is the one with more codes, and then
  the one whose first code sorts last.
- Pockets are tried smallest first, and again until none can move. A pocket goes to the neighbor
  that serves most of its customers, then to the one it touches most, then to the first by name.
- A code whose customers are all in two depots' shapes may move between those two in a repair.
- A pocket with no customers may go to a depot that's full.
- The lists have a byte-order mark, and a `'` before any cell that a spreadsheet would run as a
  formula. The three assignment tables have neither.
- If two runs save to one folder at once, either may stop with exit code 3, saying that it's busy.
