// Runs the real main on a simulated machine. The tests that do so are in command/, by subject.
import server/scenarios { CommandResult, main_host, read_file, run_command, write_file }
import ./input_files { InputRows }
import ./samples { box, collection, feature }

pub const inputs = "--shapes shapes --depots depots --customers customers --neighbors neighbors"
pub const command = "{inputs} --out out"

// Plays the scene on a machine that has the map's files, each named after its option.
pub fn with_map(map: InputRows, scene: fn()) {
  files = map.files()
  scenarios.run(
    main,
    autostart: false,
    files: [
      ("shapes", files.shapes),
      ("depots", files.depots),
      ("customers", files.customers),
      ("neighbors", files.neighbors),
      ("overrides", files.overrides),
    ],
    scene,
  )
}

// The test goes on twice from here: with no `out`, and with an earlier run's reports in it.
pub fn maybe_run_earlier() {
  if each(false, true) { expect run_command(command).exit_code == 0 }
}

// Checks that a run prints just this message, and makes, changes or removes no file or folder.
pub fn expect_refused(arguments: Str, exit_code: Int, message: Str) {
  before = whole_disk()
  expect run_command(arguments) == CommandResult { exit_code, stderr: "postalize: {message}\n" }
  expect whole_disk() == before
}

// Each file's contents, and the names in the working folder, since `out` may be there and be empty.
fn whole_disk() -> (Map<Text, List<u8>>, List<Text>) {
  (main_host().edit_disk(disk => copy disk.files), io.list_names("."))
}

// The reports that every run writes.
pub const report_names: [Str] = [
  "plumbing", "heating", "electrical", "changes", "exceptions", "pockets", "codes", "loads",
]

pub fn read_reports() -> List<Text?> { report_names.map(name => read_file("out/{name}.csv")) }

pub fn report_lines(name: Str) -> List<Text> {
  text = read_file("out/{name}") else panic("{name} wasn't written")
  text.trim_prefix("\u{feff}").lines().map(line => copy line)
}

// One trade's rows of gaps.csv, without their first cell.
pub fn gap_rows(trade: Str) -> List<Text> {
  report_lines("gaps.csv").filter_map(line => copy try line.strip_prefix("{trade},"))
}

// The overview's rows that aren't all zeros, with single spaces.
pub fn figures_in(overview: Str) -> List<Text> {
  rows = overview.lines()[1..].map(line => line.words().list().join(" "))
  rows.filter(row => not row.ends_with(" 0 0 0"))
}

const depot_rows = """
  depot,trade,capacity
  West,plumbing,10
  East,plumbing,2
  West,heating,
  """

const customer_rows = """
  customer,trade,postal_code,latitude,longitude,contract
  ann,plumbing,01,1,1,yes
  bo,plumbing,02,1,5,no
  cy,plumbing,02,1,7,no
  di,plumbing,02,1,8,no
  ed,plumbing,02,1,3,yes
  flo,plumbing,01,5,1,no
  gus,plumbing,03,5,5,yes
  ann,heating,01,1,1,no
  cy,heating,02,1,7,yes
  """

// West and East overlap from longitude 4 to 6. East has a shape for heating, which it doesn't
// offer.
fn with_tool(scene: fn()) {
  shapes = collection([
    feature("West", "plumbing", "[{box(0, 0, 6, 2)}]"),
    feature("East", "plumbing", "[{box(4, 0, 9, 2)}]"),
    feature("West", "heating", "[{box(0, 0, 4, 2)}]"),
    feature("East", "heating", "[{box(6, 0, 9, 2)}]"),
  ])
  scenarios.run(
    main,
    autostart: false,
    files: [
      ("shapes", shapes),
      ("depots", depot_rows),
      ("customers", customer_rows),
      ("neighbors", "postal_code,neighbor\n01,02\n02,03\n"),
    ],
    scene,
  )
}

test "each trade gets a table of its codes and their depots" with scenarios {
  with_tool(() => {
    expect run_command(command).exit_code == 0
    expect report_lines("plumbing.csv") == ["postal_code,depot", "01,West", "02,East"]
    expect report_lines("heating.csv") == ["postal_code,depot", "01,West"]
    expect report_lines("electrical.csv") == ["postal_code,depot"]
  })
}

test "the lists name everyone who changes hands or isn't covered" with scenarios {
  with_tool(() => {
    expect run_command(command).exit_code == 0
    expect report_lines("changes.csv") == [
      "trade,customer,postal_code,contract,change,from,to",
      "plumbing,bo,02,no,settled,East | West,East",
      "plumbing,ed,02,yes,transferred,West,East",
      "plumbing,flo,01,no,gained,,West",
      "plumbing,gus,03,yes,outside,,",
      "heating,cy,02,yes,lost,East,",
    ]
    expect report_lines("exceptions.csv") == [
      "trade,customer,postal_code,served_today_by,cause",
      "plumbing,gus,03,,is outside every shape",
      "heating,cy,02,East,today's depot doesn't offer the trade",
    ]
  })
}

test "a code with no customers in a trade is placed by those in other trades" with scenarios {
  with_tool(() => {
    write_file("customers", "{customer_rows}\nkay,electrical,05,1,8,no\nlu,electrical,06,1,2,no")
    write_file("neighbors", "postal_code,neighbor\n01,02\n02,03\n05,\n06,\n")
    expect run_command(command).exit_code == 0
    expect report_lines("plumbing.csv")[1..] == ["01,West", "02,East", "05,East", "06,West"]
    expect report_lines("heating.csv")[1..] == ["01,West", "06,West"]
  })
}

test "a character that can't be seen doesn't give a code a second depot" with scenarios {
  with_tool(() => {
    write_file("customers", customer_rows.replace("ed,plumbing,02", "ed,plumbing,02\u{200b}"))
    expect run_command(command).exit_code == 0
    expect report_lines("plumbing.csv") == ["postal_code,depot", "01,West", "02,East"]
  })
}

test "a character that can't be seen doesn't make a second depot, or a postal code" with scenarios {
  with_tool(() => {
    write_file("depots", depot_rows.replace("West,heating", "West\u{200b},heating"))
    write_file("customers", "{customer_rows}\nkay,heating,\u{200b},1,1,yes")
    expect run_command(command).exit_code == 0
    expect report_lines("heating.csv") == ["postal_code,depot", "01,West"]
    expect report_lines("exceptions.csv").has("heating,kay,,West,has no postal code")
  })
}

// Replaces the inputs. A has longitudes 0 to 10 and B has 8 to 20, for plumbing, and neither has a
// limit on its capacity.
fn write_plumbers(rows: [Text], borders: Str) {
  write_file("shapes", collection(plumbers_shapes()))
  write_file("depots", "depot,trade,capacity\nA,plumbing,\nB,plumbing,\n")
  header = "customer,trade,postal_code,latitude,longitude,contract"
  write_file("customers", "{header}\n{rows.join("\n")}\n")
  write_file("neighbors", "postal_code,neighbor\n{borders}")
}

fn plumbers_shapes() -> List<Text> {
  [
    feature("A", "plumbing", "[{box(0, 0, 10, 2)}]"),
    feature("B", "plumbing", "[{box(8, 0, 20, 2)}]"),
  ]
}

test "a code that isn't in the list of neighbors gets no depot, and covers nobody" with scenarios {
  with_tool(() => {
    write_plumbers(
      [
        "c1,plumbing,02134,1,1,yes",
        "c2,plumbing,02134,1,1,yes",
        "c3,plumbing,02135,1,15,no",
        "c4,plumbing,2134,1,1,yes",
        "c5,plumbing,02134-1234,1,15,yes",
        "c6,plumbing,N/A,1,1,yes",
        "c7,plumbing,N/A,1,15,no",
      ],
      "02134,02135\n",
    )
    ran = run_command(command)
    expect ran.exit_code == 0
    expect report_lines("plumbing.csv")[1..] == ["02134,A", "02135,B"]
    expect report_lines("exceptions.csv")[1..] == [
      "plumbing,c4,2134,A,postal code isn't in the list of neighbors",
      "plumbing,c5,02134-1234,B,postal code isn't in the list of neighbors",
      "plumbing,c6,N/A,A,postal code isn't in the list of neighbors",
    ]
    expect report_lines("changes.csv")[1..] == [
      "plumbing,c4,2134,yes,lost,A,",
      "plumbing,c5,02134-1234,yes,lost,B,",
      "plumbing,c6,N/A,yes,lost,A,",
      "plumbing,c7,N/A,no,lost,B,",
    ]
    expect figures_in(ran.stdout) == [
      "codes assigned 2 0 0",
      "customers kept 3 0 0",
      "customers lost 4 0 0",
      "contract exceptions 3 0 0",
    ]
    expect ran.stderr.lines() == [
      "postalize: warning: 02134-1234 isn't in the list of neighbors",
      "postalize: warning: 2134 isn't in the list of neighbors",
      "postalize: warning: N/A isn't in the list of neighbors",
    ]
  })
}

test "a code that's listed with a blank neighbor is real" with scenarios {
  with_tool(() => {
    write_plumbers(
      [
        "c1,plumbing,01,1,1,no",
        "c2,plumbing,01,1,1,no",
        "c3,plumbing,02,1,15,yes",
        "c4,plumbing,09,1,1,yes",
      ],
      "01,02\n09,\n",
    )
    ran = run_command(command)
    expect ran.exit_code == 0 and ran.stderr == ""
    expect report_lines("plumbing.csv")[1..] == ["01,A", "02,B", "09,A"]
    expect figures_in(ran.stdout)
      == ["codes assigned 3 0 0", "pockets left 1 0 0", "customers kept 4 0 0"]
  })
}

test "an unlisted code has no row in any trade, and is the cause even outside every shape"
    with scenarios {
  with_tool(() => {
    write_plumbers(
      [
        "c1,plumbing,01,1,1,no",
        "c2,heating,77,1,1,yes",
        "c3,heating,77,1,30,yes",
        "c4,plumbing,,1,1,yes",
      ],
      "01,\n",
    )
    heating = feature("A", "heating", "[{box(0, 0, 10, 2)}]")
    write_file("shapes", collection(plumbers_shapes() + [heating]))
    write_file("depots", "depot,trade,capacity\nA,plumbing,\nB,plumbing,\nA,heating,\n")
    ran = run_command(command)
    expect ran.exit_code == 0
    for name in ["plumbing", "heating", "electrical", "codes", "pockets"] {
      expect not report_lines("{name}.csv").any(line => line.contains("77"))
    }

    expect report_lines("exceptions.csv")[1..] == [
      "plumbing,c4,,A,has no postal code",
      "heating,c2,77,A,postal code isn't in the list of neighbors",
      "heating,c3,77,,postal code isn't in the list of neighbors",
    ]
    expect figures_in(ran.stdout) == [
      "codes assigned 1 1 0",
      "customers kept 1 0 0",
      "customers lost 1 1 0",
      "customers outside 0 1 0",
      "contract exceptions 1 2 0",
    ]
    expect ran.stderr == "postalize: warning: 77 isn't in the list of neighbors\n"
  })
}

// Adds the code 04, which West wins but which touches only East's 02.
fn add_pocket() {
  write_file("neighbors", "postal_code,neighbor\n01,02\n02,03\n02,04\n")
  write_file(
    "customers",
    """
      {customer_rows}
      hal,plumbing,01,1,1,no
      ida,plumbing,04,1,1,yes
      jo,plumbing,04,1,8,no
      """,
  )
}

test "every code is listed with its counts and the basis of its award" with scenarios {
  with_tool(() => {
    add_pocket()
    expect run_command(command).exit_code == 0
    expect report_lines("codes.csv")[..10] == [
      "trade,postal_code,depot,basis,customers,served_today",
      "plumbing,01,West,all served customers,3,West 2",
      "plumbing,02,East,most customers,4,East 3 | West 2",
      "plumbing,03,,outside every shape,1,",
      "plumbing,04,West,tie,2,East 1 | West 1",
      "heating,01,West,all served customers,1,West 1",
      "heating,02,,trade not offered,1,East 1",
      "heating,03,,no customers,0,",
      "heating,04,West,location,0,",
      "electrical,01,,no customers,0,",
    ]
  })
}

test "a run sums up each trade and depot, and warns of what needs a look" with scenarios {
  with_tool(() => {
    write_file("neighbors", "postal_code,neighbor\n01,02\n")
    stdout = """
                             plumbing  heating  electrical
      codes assigned                2        1           0
      pockets repaired              0        0           0
      pockets left                  0        0           0
      customers kept                3        1           0
      customers settled             1        0           0
      customers transferred         1        0           0
      customers gained              1        0           0
      customers lost                0        1           0
      customers outside             1        0           0
      contract exceptions           1        1           0

      """
    stderr = """
      postalize: warning: East is over its capacity for plumbing: 4 of 2
      postalize: warning: East has a shape for heating, but doesn't offer it
      postalize: warning: 03 isn't in the list of neighbors

      """
    expect run_command(command) == CommandResult { stdout, stderr }
    expect report_lines("loads.csv") == [
      "trade,depot,today,gained,lost,after,capacity",
      "plumbing,East,3,1,0,4,2",
      "plumbing,West,3,1,2,2,10",
      "heating,East,1,0,1,0,not offered",
      "heating,West,1,0,0,1,",
    ]
  })
}

test "a shape for a trade that isn't offered is warned of, even with no customer" with scenarios {
  with_tool(() => {
    write_file("customers", customer_rows.replace("cy,heating", "cy,electrical"))
    expect run_command(command).stderr.contains("East has a shape for heating, but doesn't offer")
  })
}

test "a customer's name can't run as a formula" with scenarios {
  with_tool(() => {
    write_file("customers", customer_rows.replace("gus", "=1+1"))
    expect run_command(command).exit_code == 0
    expect report_lines("exceptions.csv")[1].contains("'=1+1")
  })
}

test "the lists are made safe for a spreadsheet, and the tables are spelled exactly"
    with scenarios {
  with_tool(() => {
    add_pocket()
    write_file("depots", depot_rows.replace("East,plumbing,2", "East,plumbing,6"))
    for input in ["shapes", "depots"] {
      text = read_file(input) else panic("with_tool writes each input")
      write_file(input, text.replace("East", "=East"))
    }

    expect run_command(command).exit_code == 0
    expect read_file("out/plumbing.csv")
      == "postal_code,depot\r\n01,West\r\n02,=East\r\n04,=East\r\n"
    for name in ["changes", "exceptions", "codes", "loads", "pockets"] {
      text = read_file("out/{name}.csv") else panic("{name} wasn't written")
      expect text.starts_with("\u{feff}trade,")
      expect text.contains("'=East") and text.count("=East") == text.count("'=East")
    }
  })
}
