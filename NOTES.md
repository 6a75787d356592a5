# Notes

## Open questions about the spec
- **Should a header that spans lines be refused if no row follows it?** A stray quote in the header,
  closed in an earlier column of the file's last line, makes one wide header of the whole file. The
  count of separators can miss that, which bends rule 16. The owner asked for one simple rule, and
  for other cells to be read as before, so such a file is read as having no rows.

## Rules that must always hold
1. A postal code has at most one depot for each trade.
2. A depot never gets a code for a trade that it doesn't offer.
3. A real code whose customers all belong to one depot stays with it, even if it's a pocket or
   an override names another depot.
4. Every customer under contract has a depot through a real code, or is named as an exception.
5. Every customer who is gained, lost or transferred is listed.
6. Repairing pockets never takes a depot over its capacity, or further over it.
7. The output is all from one run, and never replaces an input, or a file that was there when the
   save began and lacks a report's name or its header.
8. Every code in an assignment table is real, which means that it's in the list of neighbors.
9. No pocket that moves has more transferred customers than the limit.
10. Filling gives a depot only to a code that had none, in a gap of at most N codes, and only a
    depot that holds a code touching it.
11. Filling never takes a depot over its capacity, or further over it.
12. With `--fill-gaps`, every real code has a depot in each trade, or a reason in gaps.csv.
13. A code whose override was applied ends up with that depot.
14. In a run that succeeds, every override is applied or has a warning.
15. An override in one trade changes nothing in another.
16. No full row of an input is swallowed by another row's cell in a run that succeeds.
17. A refused run leaves the earlier reports as they were.
18. A run never opens `--out` to someone whom its own access list shut out.

## Other rules
- Where shapes overlap, every depot whose shape covers a customer serves them, and the customer
  counts once for each.
- If a code's customers all belong to a depot that doesn't offer the trade, rule 2 outranks rule 3,
  and they're lost or transferred.
- Customers outside every shape belong to nobody, so a code stays with the depot that serves all of
  its other customers.
- A code with no customers in a trade is placed by its customers in other trades. With none of those
  either, it gets no depot, even in the middle of a territory, unless an override or
  `--fill-gaps` gives it one.
- Someone who uses both of those other trades counts twice, once for each row.
- Capacity limits just the filling and the repairs. A depot that the counts or the overrides put
  over its capacity is reported, and keeps its codes.
- A customer on a shape's edge is inside it. Locations are rounded to seven decimal places.
- Ground that a hand-drawn line loops around twice is inside the shape. A line that isn't closed is
  closed for it. A shape that crosses longitude 180 has to be cut there, as GeoJSON asks.
- A hole may stray over its shape's outline. It's refused if no corner is inside and any is outside.
- A pin is a Point or a MultiPoint. Any `radius` but null gets it refused, even 0 or a blank text.
- Lines in the drawing, and shapes of a depot that isn't listed, are refused.
- Depot names, trades, column names and postal codes may be in either case. Other columns are
  ignored, apart from numbered neighbors.
- Postal codes that look alike are one code, and the same goes for depots. Invisible characters are
  ignored, a run of any spaces is one space, any dash is a hyphen, and a wide digit is a plain one.
- Look-alikes count in the list of neighbors too, so a wide comma in a code, or a no-break space in
  `neighbor 2`, is refused like the plain one.
- "First by name" goes by the alphabet, ignoring case and accents.
- Postal codes are text, so `02134` and `2134` differ. What a mistyped code meant is never guessed.
- The lists show a customer's code even if it isn't real. That's then the cause in exceptions.csv,
  whether or not a shape covers them.
- A depot that has a shape for a trade that it doesn't offer gets a warning, and a row in loads.csv.
- A CSV file may use commas, semicolons, tabs or bars, and a coordinate may have a decimal comma.
- Blank rows are skipped. Every other row needs as many cells as the header.
- `contract` may also be y, n, true, false, 1 or 0. A blank one, or a blank coordinate, is refused.
- A customer or a depot that's listed twice for one trade is refused.
- A depot's load is every customer in its codes, including those who were outside every shape.
- An override is skipped, with the first reason that applies, if its code isn't real (rule 8), its
  depot doesn't offer the trade or is closing (rule 2), or the code's customers all belong to another
  depot (rule 3). The code is then like any other, and its pocket may move.
- A code that's overridden twice for one trade is refused, even if the rows agree or would be skipped.
- An overridden code counts in its new depot's load, so it uses and frees room for filling and
  repairs. It counts toward which piece is the main territory too, and it can cut a territory in two.
  So an override can make a pocket of other codes, which may then move.
- In codes.csv an overridden code's basis is `override`, even if its award was the same.
- A pocket that has an overridden code stays whole because "it has an overridden code", whatever
  other reasons apply.
- Gaps fill in rounds, until one fills nothing. A round tries each empty code that touched a depot's
  code when it began: those with more contract customers in the trade first, across all gaps, and
  then in the order of the assignment tables.
- Of the depots with room, a gap's code goes to the one with the most codes touching it when the
  round began, and then to the first by name. Room counts every code filled so far, even in that
  round. If no depot has room, the code waits for the next round.
- Filling isn't tried again after the repairs, so a code that's left for lack of room stays empty
  even if a repair then frees some.
- A filled code is like any other in the repairs. It counts toward which piece is the main
  territory, and its transferred customers count toward the limit if its pocket is to move.
- In codes.csv a filled code's basis is `filled from neighbors`, or `pocket repair` if it then moved.
- A code that's left in a gap has the first reason that applies when filling ends: "its gap is too
  large", "it touches no depot's codes", "no neighboring depot has room".
- Between pieces with as many customers, the main territory is the one with more codes, and then
  the one whose first code sorts last.
- Pockets are tried smallest first, and again until none can move. A pocket goes to the neighbor
  that serves most of its customers, then to the one it touches most, then to the first by name.
- A pocket is never split. It moves whole to one depot, or stays whole.
- Each move has to fit by itself, so two full depots don't swap pockets.
- A code whose customers are all in two depots' shapes may move between those two, in a repair or by
  an override.
- The limit on transfers counts all of a pocket's customers who are served today but not by the
  taker, even those whom the award had already transferred.
- `--max-transfers` and `--fill-gaps` take digits alone, with no sign, and any number of them.
- A pocket stays because "it would transfer too many customers" if some neighbor may hold its codes,
  and every such neighbor is past the limit. If one is within it but is full, the reason is room.
- A pocket or a gap's code with no customers may go to a depot that's full.
- The lists have a byte-order mark, and a `'` before any cell that a spreadsheet would run as a
  formula. The three assignment tables have neither.
- Codes and ids get no `'` to keep them as text, so Excel shows `02134` as `2134`, and rounds a long
  numeric id.
- `--out` isn't a folder to work in. A run replaces reports that were edited by hand below their
  headers, and loses a file that arrives in the moment while it saves.
- A run without `--fill-gaps` removes an earlier run's gaps.csv, which it knows by its header.
- `--out` can't be a link, `.` or another user's folder. New reports don't keep the old files'
  permissions, so to keep them private, restrict the folder as README.md says.
- A row spans lines if a cell holds a line feed or a carriage return. Even a blank row is refused if
  it then holds too many separators, as it can where they're tabs.
- If two runs save to one folder at once, either may stop with exit code 3, saying that it's busy.
