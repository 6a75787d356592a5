# Reviews

## 2027-01-09, a second look
**I found one bug,** in saving. I found none in the tables or the lists.

### Bug: a run drops the access list of `--out`, and opens the reports to people who were shut out
**Input.** On Linux, keep the folder private but for one colleague, user 1234, and run again:

    run() {
      tmp/main --shapes example/shapes.geojson --depots example/depots.csv \
        --customers example/customers.csv --neighbors example/neighbors.csv --out tmp/private
    }
    run
    chmod 700 tmp/private
    setfacl -m u:1234:rx tmp/private   # user::rwx user:1234:r-x group::--- mask::r-x other::---
    run

**The right answer.** The folder's group still can't get in, or else the run refuses and changes
nothing. NOTES.md says of the reports, "to keep them private, restrict the folder", and they name
customers, with their postal codes and contracts.

**What it did.** It exited with 0, and said nothing of access. The folder is now a plain 750 with no
access list, and the reports are 644. So the whole group may read them, and user 1234 is no longer
let in by name. Two other ways to restrict the folder are undone too:
- A folder of mode 755 that shuts out one user (`u:1234:---`) comes back as a plain 755.
- If the parent's default list lets user 1234 in, and the folder's own lists were removed and its
  mode set to 750, the run gives that user `r-x` again.

A plain mode of 700, 710 or 750 is kept. I had no `setfacl`, so I set and read the lists as the
attributes `system.posix_acl_access` and `system.posix_acl_default`, on ext4. Who may read follows
from those and the modes: I didn't try it as another user.

### What I tried, on the built program
- `--out` with about 20 sets of modes, groups and access lists, about 30 odd paths, and strangers'
  files with hidden or non-UTF-8 names. No stranger's file was lost.
- Kills at 17 points from the start of the save on, each followed by another run, and a limit on
  file size. The folder always had a full set of reports, and the next run cleared what was left.
- 1,000 random companies with scribbled shapes, each written twice: rows shuffled, pairs turned
  around or repeated, and shapes reversed or repeated. The reports, overviews and warnings agreed,
  apart from the order of their lines.
- About 50 more odd inputs: ties between names such as Łódź and Ærø, what map editors export,
  other layouts of the neighbors, line endings, capacities and formulas.
- Ten large companies of 300,000 rows, as with 2,000 depots, 490,000 codes, 1,000 holes in a shape,
  or one code that touches 40,000. The slowest had shapes of 50,000 corners, and took 16 s.

### For the owner to decide, worst first
These are in addition to the nine in the review below. In 1 to 4 the run exits with 0 and no warning.

1. **A territory that's drawn as a circle is skipped.** GeoJSON has no circles, so some map editors
   save a `Point` with a `radius` property. That's taken for a pin, even with a `depot` and a
   `trade`. With B's circle inside A's shape, the code in the circle went to A, changes.csv was
   empty, and loads.csv said that B has no customers today. Should such a pin be refused, as a line
   is? Should a depot that offers a trade and has no shape for it get a warning?
2. **Only one neighbor in a row is read.** With the header `postal_code,neighbor,neighbor2` and the
   rows `01,02,03` and `02,03,`, the border between `01` and `03` is lost, since other columns are
   ignored. A's code `03` then looked like a pocket, and went to B. A list in one cell, as in
   `01,"02, 03"`, makes a code `02, 03`, which `--fill-gaps` puts in the assignment table.
3. **A customer can count twice.** Ids are compared exactly, unlike codes and depots. `Ann` and
   `ANN` are two customers, and so are two ids that differ by an invisible character. A repeated row
   of that kind turned a code from B to A, where an exact repeat is refused.
4. **A skipped override leaves no trace in the reports or the overview.** Its warning goes only to
   standard error, and if that can't be written (`2>/dev/full`), the run still succeeds. The ticket
   asks that every row be applied or have a warning. Should the skipped rows be saved too?
5. **A folder that's shared with a team is refused.** After `chgrp TEAM out; chmod 750 out`, its
   owner's run exits with 3 and just "access is denied". Nothing is lost, and it works if the parent
   gives new folders that group. With a umask of 022, a folder of mode 2770 comes back as 750.
6. **An input given as `<(command)` is refused,** with exit 2 and "access is denied", as is a path
   such as `out/../out2` while `out` doesn't exist. A named pipe works.

## 2027-01-09, after `--overrides`
**I found no bug.** Some cases below could hurt a user, and are for the owner to decide.

### What I tried, on the built program
- 4,000 random companies with overlaps, ties, capacities, gaps and overrides, against a new model
  of the rules in README.md and NOTES.md. The tables, moves, loads, skipped overrides and the
  customers named in both lists all agreed.
- About 70 odd or damaged files: separators, encodings, quotes, look-alike text, odd numbers, the
  same content twice, files cut short, and one drawing inside another.
- codes.csv fed back as overrides, `--out` through links and `..`, three runs at once (40 times),
  and a run killed while it saved. A link was refused, and the killed run left the old reports.
- Two million rows took about 10 s, with or without filling and overrides. Only unlikely inputs were
  slow: 40,000 separate shapes with 300,000 customers (40 s), and 40,000 codes in a single line with
  nearly every one a pocket (46 s).

### For the owner to decide, worst first
Each of these runs exits with 0, and has no warning unless I say so. NOTES.md has the rules behind
all but 2 and 8.

1. **Ditto marks hide a row.** Here the two `"` are read as one note that spans both lines:

       customer,trade,postal_code,latitude,longitude,contract,note
       b,plumbing,01,1,1,yes,"
       c,plumbing,99,1,1,yes,"

   `c` is under contract and `99` isn't a real code, but `c` is in no report, and the overview says
   that there are 0 exceptions. An override is lost the same way, though every row is to be applied
   or have a warning. It's valid CSV. Should a cell that spans lines get a warning?
2. **Of an option that's given twice, only the last counts.** With
   `--overrides plumbing.csv --overrides heating.csv`, the first file's rows are neither applied nor
   warned of. With `--customers` twice, the first file's customers are in no report. Many commands
   work like this, but a dispatcher could expect both files to be read. Should it be refused?
3. **An override can cost its depot the main territory.** Codes `01`, `02` and `03` are in a row.
   `01` has 4 customers of A and 1 of B, `02` has 30 of B, and `03` has 1 of A and 5 of B. Without
   overrides, A has `01`. With `plumbing,03,A`, that code is A's largest piece, so `01` is a pocket
   and goes to B. The reports show the move. Should an override be able to cause it?
4. **One served customer can block an override.** If a code has 1 customer in A's shape and 99
   outside every shape, an override to B is skipped, with the warning that "the code's customers all
   belong to another depot". This bears on the open question in NOTES.md.
5. **A contract customer can stay uncovered beside a depot with room.** The awards fill A's
   capacity of 8. With `--fill-gaps 1`, a code beside A that has one contract customer is left: "no
   neighboring depot has room". A repair then takes A down to 5 of 8, which is what loads.csv shows.
   The customer is named as an exception. Should filling run again after the repairs?
6. **Some shapes are misread.** A second area that's drawn as another ring of the same Polygon, and
   that overlaps the first, is taken for a hole. Customers in the overlap and in the rest of that
   area are then `outside`. A shape from longitude 179 to -179 covers the other 358 degrees.
7. **Work in `--out` is lost.** A row added to out/plumbing.csv by hand is gone after the next run,
   and so is a file that arrives while it saves (about 30 ms, with two million rows). Reports that
   were made private with mode 600 come back as 644.
8. **Any text in the list of neighbors is a real code.** With the rows `03,N/A` and `04,N/A`, where
   the neighbor should be blank, `--fill-gaps 5` puts `N/A` in the assignment table, and gives the
   island `04` to the depot of `03`. A last row that's cut short to `03,0` adds a code `0` likewise.
9. **Excel drops leading zeros.** The lists have `02134` unmarked. If a spreadsheet has made it
   `2134` in both the customers and the neighbors, the assignment table has `2134`. If only the
   customers or the overrides have `2134`, there's a warning.
