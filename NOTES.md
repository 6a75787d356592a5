# Notes

## Rules that must always hold

### Codes
1. A postal code has at most one depot for each trade.
2. A depot never gets a code for a trade that it doesn't offer.
3. A real code whose customers all belong to one depot stays with it, even if it's a pocket or an
   override names another depot. If that depot doesn't offer the trade, rule 2 comes first, and
   they're lost or transferred.
4. Every code in an assignment table is real, which means that it's in the list of neighbors.

### Customers
5. Every customer under contract has a depot through a real code, or is named as an exception.
6. Every customer who is gained, lost or transferred is listed.

### Overrides, gaps and pockets
7. In a run that succeeds, every override's code ends up with that depot, or the override has a
   warning.
8. An override in one trade changes nothing in another.
9. Filling gives a depot only to a code that had none, in a gap of at most N codes, and only a depot
   that holds a code touching it.
10. With `--fill-gaps`, every real code has a depot in each trade, or a reason in gaps.csv.
11. Neither filling gaps nor repairing pockets takes a depot over its capacity, or further over it.
12. No pocket that moves has more transferred customers than the limit.

### Files
13. The output is all from one run, and never replaces an input, or a file that was there when the
    save began and lacks a report's name or its header.
14. A refused run leaves the earlier reports as they were.
15. A run never opens `--out` to someone whom its own access list shut out.
16. No full row of an input is swallowed by another row's cell in a run that succeeds, within the
    limit that README.md gives under [Stray quotes](README.md#stray-quotes).

## Other rules
These are the ones that neither SPEC.md nor README.md gives.

### CSV files
- An input given as `<(command)` is refused, with exit code 2. A named pipe works.
- A file may use commas, semicolons, tabs or bars, and a coordinate may have a decimal comma.
- Other columns are ignored, apart from numbered neighbors.
- Blank rows are skipped. Every other row needs as many cells as the header.
- A row spans lines if a cell holds a line feed or a carriage return. Even a blank row is refused if
  it then holds too many separators, as it can where they're tabs.
- `contract` may also be y, n, true, false, 1 or 0. A blank one, or a blank coordinate, is refused.
- A customer, a depot or an overridden code that's listed twice for one trade is refused. That holds
  even if two overrides agree, or would be skipped.

### Names and codes
- Depot names, trades, column names and postal codes may be in either case.
- Postal codes that look alike are one code, and the same goes for depots. Invisible characters are
  ignored, a run of any spaces is one space, any dash is a hyphen, and a wide digit is a plain one.
- Look-alikes count in the list of neighbors too, so a wide comma in a code, or a no-break space in
  `neighbor 2`, is refused like the plain one.
- Customer ids are compared exactly, once their ends are trimmed. So `Ann` and `ANN` are two
  customers, and so are two ids that differ by an invisible character in the middle.
- Postal codes are text, so `02134` and `2134` differ. What a mistyped code meant is never guessed.
- "First by name" goes by the alphabet, ignoring case and accents.

### Shapes
- Locations are rounded to seven decimal places.
- Ground that a hand-drawn line loops around twice is inside the shape. A line that isn't closed is
  closed for it. A shape that crosses longitude 180 has to be cut there, as GeoJSON asks.
- A hole may stray over its shape's outline. It's refused if no corner is inside and any is outside.
- A pin is a Point or a MultiPoint. Even a `radius` of 0 or a blank text gets it refused.
- Lines in the drawing, and shapes of a depot that isn't listed, are refused.
- A depot that has a shape for a trade that it doesn't offer gets a warning, and a row in loads.csv.

### Awards and loads
- A customer in an overlap counts once for each depot that serves them.
- When a code goes by its customers in other trades, someone who uses both of those counts twice.
- A code with no customers in any trade gets no depot, even in the middle of a territory, unless an
  override or `--fill-gaps` gives it one.
- A depot's load is every customer in its codes, including those who were outside every shape.
- A pocket or a gap's code with no customers may go to a depot that's full.
- A code whose customers are all in two depots' shapes may move between those two, in a repair or by
  an override.

### Overrides
- An override that names a closing depot is skipped, since that depot offers no trade. A skipped
  override doesn't keep its code's pocket from moving.
- An overridden code counts in its new depot's load, so it uses and frees room for filling and
  repairs. It counts toward which piece is the main territory too, and it can cut a territory in
  two. So an override can make a pocket of other codes, which may then move.

### Gaps
- Filling goes on until a round fills nothing. A round tries each empty code that touched a depot's
  code when it began: those with more contract customers in the trade first, across all gaps, and
  then in the order of the assignment tables.
- Of the depots with room, a code goes to the one with the most codes touching it when the round
  began, and then to the first by name. Room counts every code filled so far, even in that round. If
  no depot has room, the code waits for the next round.
- A filled code counts toward which piece is the main territory, and its transferred customers count
  toward the limit if its pocket is to move.

### Pockets
- Between pieces with as many customers, the main territory is the one with more codes, and then
  the one whose first code sorts last.
- Pockets are tried smallest first, and again until none can move. A pocket goes to the neighbor
  that serves most of its customers, then to the one it touches most, then to the first by name.
- Each move has to fit by itself, so two full depots don't swap pockets.
- The limit on transfers counts even the customers whom the award had already transferred.

### Options
- `--max-transfers` and `--fill-gaps` take digits alone, with no sign, and any number of them.

### What the reports say
- The lists show a customer's code even if it isn't real. That's then the cause in exceptions.csv,
  whether or not a shape covers them.
- In codes.csv an overridden code's basis is `override`, even if its award was the same. A filled
  code's is `filled from neighbors`, or `pocket repair` if it then moved.
- In gaps.csv a code that's left has the first reason that applies when filling ends: "its gap is
  too large", "it touches no depot's codes", "no neighboring depot has room".
- In pockets.csv "it has an overridden code" comes before every other reason to stay. The reason is
  "it would transfer too many customers" if some neighbor may hold the pocket's codes, and every
  such neighbor is past the limit. If one is within it but is full, the reason is room.
- The lists have a byte-order mark, and a `'` before any cell that a spreadsheet would run as a
  formula. The three assignment tables have neither.
- Codes and ids get no `'` to keep them as text, so Excel shows `02134` as `2134`, and rounds a long
  numeric id.

### The `--out` folder
- It can't be a link, `.` or another user's folder.
- It isn't a folder to work in. A run replaces reports that were edited by hand below their headers,
  and loses a file that arrives in the moment while it saves.
- New reports don't keep the old files' permissions. The folder keeps its mode, but the umask can
  narrow that: with a umask of 022, a mode of 2770 comes back as 750.
- If two runs save to it at once, either may stop with exit code 3, saying that it's busy.
