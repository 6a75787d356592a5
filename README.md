# postalize

Dispatchers at a home repair company drew each depot's territory on a map, separately for plumbing,
heating and electrical work. The shapes overlap and cut across postal codes, but the company's new
software can only assign whole codes.

postalize is a command that converts the drawing. It finds who serves each customer today, and gives
each code to one depot in each trade. It writes the tables to import into the new software, and it
lists every customer who changes hands or isn't covered.

## Try it
The folder example/ has a small company with two depots and four postal codes. From the top of this
project, build the program and run it on that company:

    stet build -o tmp/postalize
    tmp/postalize --shapes example/shapes.geojson --depots example/depots.csv \
      --customers example/customers.csv --neighbors example/neighbors.csv --out tmp/result

It saves its reports in tmp/result, and then prints a warning and an overview:

    postalize: warning: East has a shape for heating, but doesn't offer it
                           plumbing  heating  electrical
    codes assigned                3        2           2
    pockets repaired              1        0           0
    pockets left                  0        0           0
    customers kept                6        1           1
    customers settled             1        0           0
    customers transferred         2        0           0
    customers gained              1        0           0
    customers lost                0        1           0
    customers outside             1        0           0
    contract exceptions           1        1           0

The tables to import are plumbing.csv, heating.csv and electrical.csv. This is plumbing.csv:

    postal_code,depot
    02145,East
    02451,West
    02472,East

### Read these before you import
A run succeeds even if it leaves customers without a depot, so look at what it found.

1. **Read the warnings.** They name each code that isn't in the list of neighbors, each override
   that was skipped, each depot that's over its capacity, and each shape for a trade that its depot
   doesn't offer. They go to standard error, and aren't saved.
2. **Read exceptions.csv,** which names each customer under contract who will have no depot. The
   example has two:

       trade,customer,postal_code,served_today_by,cause
       plumbing,Kim,01906,,is outside every shape
       heating,Jones,02145,East,today's depot doesn't offer the trade

3. **Read changes.csv,** which names everyone who changes hands or isn't covered, with or without a
   contract. In the example, Haddad and Ito go from West to East.
4. **Read loads.csv,** to see whether each depot can take the customers that it ends up with.

If a code's depot surprises you, codes.csv and pockets.csv say why it's there. In the example, West
won 02145, but that code touches none of West's others, so it went to East. To set a code's depot by
hand, run again with `--overrides`. To give depots to the codes that got none, use `--fill-gaps`.

## What it reads
Each option below names a file. The shapes are GeoJSON, and the others are CSV with a header row. No
option may be given twice, even with the same value.

| Option | Contents |
|-|-|
| `--shapes` | GeoJSON polygons, each with the properties `depot` and `trade`. |
| `--depots` | `depot,trade,capacity`, with a row for each trade that a depot offers. The capacity is a number of customers, or blank for no limit. A depot that's closing has one row, with the other two cells blank, as in `Old,,`. |
| `--customers` | `customer,trade,postal_code,latitude,longitude,contract`, with a row for each trade that a customer uses. `contract` is yes or no. The postal code may be blank. |
| `--neighbors` | `postal_code,neighbor`, with a row for each pair of codes that touch, in either order. A code that touches nothing is listed with a blank neighbor, as in `02554,`. |
| `--overrides` | Optional: `trade,postal_code,depot`, with a row for each code whose depot is set by hand in a trade. A blank cell, an unknown trade or depot, or a code that's listed twice for one trade is a mistake. Keep it outside the `--out` folder. |

The list of neighbors is also the list of real codes: a code is real if it's in either column. Any
other gets a warning, and no row in the assignment tables, codes.csv or pockets.csv. Its customers
will have no depot, and those under contract are exceptions.

## What it does, for each trade
1. A customer is served today by every depot whose shape covers them.
2. Each code goes to the depot that serves most of its customers, of those that offer the trade. A
   tie goes to the one with more customers under contract, and then to the first by name. A code
   with no customers in this trade goes by where its customers in other trades are.
3. With `--overrides`, each row gives its code to its depot, in place of the award. A row is skipped
   with a warning if its code isn't real, its depot doesn't offer the trade, or it would take a code
   from the depot that all of its customers belong to.
4. With `--fill-gaps N`, gaps of at most N codes are filled. A gap is a connected group of real
   codes that steps 2 and 3 left with no depot. It fills from its edges, in rounds, and each code
   goes to the depot that touches it most, of those with room. With N of 0, gaps are only listed.
5. A depot's main territory is its connected group of codes with the most customers, and any other
   group is a pocket. A pocket moves whole to a depot whose main territory it touches and that has
   room, unless that would take away a code whose customers all belong to one depot, or leave more
   than 10 of the pocket's customers `transferred`: served today, but not by that depot.
   `--max-transfers N` sets another limit, a whole number from 0 up. A pocket that has an
   overridden code stays whole.

In steps 3 and 5, a code's customers all belong to a depot if it offers the trade and serves every
one of them who's in any shape. So one served customer can be enough to keep a code with its depot.

Capacity only applies to steps 4 and 5, and the limit on transfers only to step 5. A depot that the
counts or the overrides overload gets a warning. NOTES.md has the finer rules.

## What it writes
It prints an overview, and replaces the `--out` folder in one step. It refuses a folder that holds
anything but these files, which it knows by their names and their headers.

| File | Contents |
|-|-|
| `plumbing.csv`, `heating.csv`, `electrical.csv` | The assignment tables to import: `postal_code,depot`. |
| `changes.csv` | Each customer who is `gained` (had no depot), `lost` (will have none), `transferred`, `settled` (was in an overlap, and stays with one of those depots) or `outside` (had none, and still has none). |
| `exceptions.csv` | Each customer under contract who will have no depot, and why. |
| `pockets.csv` | Each pocket that moved or is left, and where it went or why it stays. |
| `codes.csv` | Every code, with its counts and why it has its depot, or has none. |
| `loads.csv` | Each depot's customers today, gained, lost and afterward, beside its capacity. |
| `gaps.csv` | Only with `--fill-gaps`: every code of every gap, with the gap's size, and the depot that the code ends up with or why it has none. A run without the option removes it. |

It exits with 0 once the reports are saved, even if they have exceptions. It exits with 1 for a
mistake in an input, 2 for a wrong option or path, and 3 if the reports couldn't be saved. If
they were saved but the overview couldn't be printed, it exits with 101, or 141 for a closed pipe.

## What's proved, and what's tested
What's proved holds for every input, and what's tested holds for the inputs that were tried. In
short, it's proved that a code has at most one depot in a trade, that this depot offers the trade,
and that a real code whose customers all belong to one depot stays with it. It's also proved that
every customer under contract is covered or is an exception. Reading the files, choosing among a
gap's or a pocket's neighbors, and writing and saving the reports are only tested.

### What's proved
The following is proved of each trade's conversion, for any inputs once they've been read.

These are about customers:
- Every customer in the trade takes part. They're served today by just the depots whose shapes for
  that trade cover them, counting edges and leaving out holes.
- Every customer under contract has a depot through a real code or is an exception, and nobody else
  is an exception.
- A customer who has a real code, and is served by a depot that offers the trade, is never lost.
- Every customer is in the list of changes, unless just one depot serves them today and keeps them.
  Each is called gained, lost, transferred, settled or outside as the table above says.

These are about codes:
- A code has at most one depot for a trade, and that depot offers the trade. A code that isn't in
  the list of neighbors has none.
- Each real code starts with the depot that step 2 gives it, including ties and codes with no
  customers. It starts with none only if no depot that offers the trade serves anyone who's counted.
- If a real code's served customers all belong to a depot that offers the trade, it ends up with a
  depot that they all belong to, so none of them is transferred.

These are about overrides, once the trade has been handed its own:
- An override's code ends up with its depot, unless one of step 3's reasons applies. Then the
  override is skipped, and the list of warnings has an entry for it, with the first such reason.
- Step 3 changes no other code, though the filling and repairs that follow may then go differently.
- No other trade's overrides change anything in the conversion.

These are about gaps, as they stand when filling ends and before any repair:
- Filling gives a depot only to a code that had none, in a gap of at most N codes. Without
  `--fill-gaps`, nothing is filled.
- A filled code is joined, through its depot's own codes, to one that the depot got in step 2 or 3.
- Filling never takes a depot over its capacity, or further over it.
- With `--fill-gaps`, the list of gaps has just the real codes that steps 2 and 3 left empty, each
  with its gap's size. Those that stay empty, and only those, have a reason: the first that's true.
- In a gap of at most N codes, no code is left empty beside a depot that has room for it. If a
  repair frees room afterward, the code still stays empty.

These are about pockets:
- Each pocket that's listed is a whole connected group of one depot's codes, and its codes end up
  where the list says. Its depot keeps another group with at least as many customers.
- The repairs change no code outside the pockets that are listed as moved.
- A pocket only moves to another depot whose codes it touches. If it has customers, that depot ends
  up within its capacity. Repairs never take any depot over its capacity, or further over it.
- No pocket that moves has more transferred customers than the limit.
- No pocket is missed: apart from the pockets that are listed as left, each depot's codes end up
  connected.
- A pocket is left only if it has an overridden code, or no neighbor can take it. A neighbor can if
  its main territory touches the pocket and the move meets the rest of step 5's conditions.

It's also proved that a run writes files only by saving the reports to `--out`, at most once, and
only after its checks found no input, nothing but reports, and no access list there. What those
checks see is only tested, and a file or a list that's put there between the checks and the save
isn't noticed. A run that exits with 1 or 2 never began to save, so it leaves the earlier reports as
they were.

### What's only tested
The proofs start after the files are read and stop before the rows are written, and they say nothing
of a run that panics or never ends. So they don't cover a customer or an override that's never read.
These are only tested:
- **Reading the files,** and so each depot's offers, the shapes' corners, which codes are real,
  which touch and which spellings are one code, on examples and on disguised and damaged input.
- **Refusing the slips below,** on 5,000 random tables with stray quotes, on each kind of shape, and
  on random maps in several layouts.
- **Reading the overrides, and handing each trade its own,** on examples and on damaged input.
- **Reading `--fill-gaps` and `--max-transfers`,** the latter's default of 10, and that no option
  is given twice.
- **Which depot gets a gap's code** if several could, and the order in which those codes are tried.
- **Which neighbor gets a pocket** if several could, the order in which pockets are tried, and the
  reason that's given for one that stays.
- **The alphabetical order** that breaks a tie, since the claims take it from the code.
- **The text of the reports,** with the causes in exceptions.csv and all of codes.csv and loads.csv,
  and the overview and the warnings. All of that, and so the choice of moves too, is compared with a
  separate slow model, for all three trades of 1,500 random companies, of 1,500 more with
  `--fill-gaps`, and of 1,500 more with `--overrides`.
- **Printing the warnings,** including those for skipped overrides.
- **Saving,** under crashes, disk failures and simultaneous runs, and **seeing an access list,** on
  a real Linux disk.

## Slips that it refuses, and those that it can't see

### Stray quotes
A quoted cell may span lines, so two ditto marks (`"`) can swallow a row. In every CSV file, a row
is refused, even the header, if it spans lines and its cells together hold the file's separator at
least as many times as it appears between the header's cells.
- That can refuse a true note, such as one of two lines with six commas in a file of seven columns.
  Put it on one line, or take out some commas.
- It can miss a row that's short of cells, or that a short row runs into. It can also miss rows that
  stray quotes join to the header, if that makes the header wider and leaves no row below it.

### Circles
A pin in the drawing is skipped, unless it has a `radius` property that isn't null. That's how map
editors save a circle, so it's refused: draw it as a polygon.
- A circle that's saved any other way, as with `Radius` or `radius_m`, or with its radius outside
  `properties`, is still skipped with no warning. Its depot has too few customers in loads.csv.

### Several neighbors in a row
The list of neighbors is refused if it has a numbered column such as `neighbor2`, `Neighbor 2` or
`neighbor_2`, or a code with a comma, semicolon, bar or slash, such as `02, 03` or `N/A`.
- Neighbors under any other heading, such as `neighbor_b` or `neighbour2`, are still ignored.
- Codes may have spaces and hyphens, so `02 03` and `02-03` each pass as one real code. So does `NA`.

## Keeping the reports private
`chmod 700` on the `--out` folder is kept from run to run. A Linux access list (`setfacl`) wouldn't
be, so a folder that has one, even just a default list, is refused with exit code 2 and left as it
was. To let in a colleague, put the list on a folder above, and use `--out private/reports`:

    mkdir private
    setfacl -bk private           # removes any lists that it inherited
    chmod 700 private
    setfacl -m u:1234:rx private

**If the parent of `--out` has a default list, a run gives that list to the reports,** even if the
folder had none, and so can let in the people that it names. The next run then refuses the folder.
To stay private, use a parent with no default list, as above. Other kinds of access list, such as
those of macOS and NFSv4, aren't seen and may be dropped, so keep them on a folder above too.

## Speed
Two million customer rows in 40,000 codes took 12 seconds and 1.2 GB. Filling added under half a
second, even when nearly every code was in a gap, and 120,000 overrides added nothing measurable.

## Working on it
src/main.stet reads the files and saves the reports, and `convert` in src/conversion.stet takes one
trade through the five steps above. Claims are at the top of the functions that they're about, and
the longer proofs are in src/proofs/.

Each module's tests are beside it. Those in src/command/ run the whole command on a simulated
machine, with a file for each subject and their maps in maps.tests. The scripts in test/ run the
built program. A change has to pass both of these:

    stet prove --thorough
    stet test --thorough --scripts
