# Reviews

## 2027-01-09, after `--overrides`
**I found no bug.** Some cases below could hurt a user, and are for the owner to decide.

### What I tried, on the built program
- 4,000 random companies with overlaps, ties, capacities, gaps and overrides, against a new model
  of the rules in README.md and NOTES.md. The tables, moves, loads, skipped overrides and the
  customers named in both lists all agreed.
- About 70 odd or damaged files: separators, encodings, quotes, look-alike text, odd numbers, the
  same content twice, files cut short, and one drawing inside another.
- codes.csv fed back as overrides, `--out` through links and `..`, three runs at once (40 times),
  and a run killed while it saved. A link was refused, and the killed run left the old reports.
- Two million rows took about 10 s, with or without filling and overrides. Only unlikely inputs were
  slow: 40,000 separate shapes with 300,000 customers (40 s), and 40,000 codes in a single line with
  nearly every one a pocket (46 s).

### For the owner to decide, worst first
Each of these runs exits with 0, and has no warning unless I say so. NOTES.md has the rules behind
all but 2 and 8.

1. **Ditto marks hide a row.** Here the two `"` are read as one note that spans both lines:

       customer,trade,postal_code,latitude,longitude,contract,note
       b,plumbing,01,1,1,yes,"
       c,plumbing,99,1,1,yes,"

   `c` is under contract and `99` isn't a real code, but `c` is in no report, and the overview says
   that there are 0 exceptions. An override is lost the same way, though every row is to be applied
   or have a warning. It's valid CSV. Should a cell that spans lines get a warning?
2. **Of an option that's given twice, only the last counts.** With
   `--overrides plumbing.csv --overrides heating.csv`, the first file's rows are neither applied nor
   warned of. With `--customers` twice, the first file's customers are in no report. Many commands
   work like this, but a dispatcher could expect both files to be read. Should it be refused?
3. **An override can cost its depot the main territory.** Codes `01`, `02` and `03` are in a row.
   `01` has 4 customers of A and 1 of B, `02` has 30 of B, and `03` has 1 of A and 5 of B. Without
   overrides, A has `01`. With `plumbing,03,A`, that code is A's largest piece, so `01` is a pocket
   and goes to B. The reports show the move. Should an override be able to cause it?
4. **One served customer can block an override.** If a code has 1 customer in A's shape and 99
   outside every shape, an override to B is skipped, with the warning that "the code's customers all
   belong to another depot". This bears on the open question in NOTES.md.
5. **A contract customer can stay uncovered beside a depot with room.** The awards fill A's
   capacity of 8. With `--fill-gaps 1`, a code beside A that has one contract customer is left: "no
   neighboring depot has room". A repair then takes A down to 5 of 8, which is what loads.csv shows.
   The customer is named as an exception. Should filling run again after the repairs?
6. **Some shapes are misread.** A second area that's drawn as another ring of the same Polygon, and
   that overlaps the first, is taken for a hole. Customers in the overlap and in the rest of that
   area are then `outside`. A shape from longitude 179 to -179 covers the other 358 degrees.
7. **Work in `--out` is lost.** A row added to out/plumbing.csv by hand is gone after the next run,
   and so is a file that arrives while it saves (about 30 ms, with two million rows). Reports that
   were made private with mode 600 come back as 644.
8. **Any text in the list of neighbors is a real code.** With the rows `03,N/A` and `04,N/A`, where
   the neighbor should be blank, `--fill-gaps 5` puts `N/A` in the assignment table, and gives the
   island `04` to the depot of `03`. A last row that's cut short to `03,0` adds a code `0` likewise.
9. **Excel drops leading zeros.** The lists have `02134` unmarked. If a spreadsheet has made it
   `2134` in both the customers and the neighbors, the assignment table has `2134`. If only the
   customers or the overrides have `2134`, there's a warning.
