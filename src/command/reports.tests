// What a plain run writes and prints.
import server/scenarios { CommandResult, read_file, run_command }
import ../main { command, figures_in, report_lines, with_map }
import ../samples { box, feature }
import ./maps { group, map_of, shape, west_and_east, west_with_pocket }

test "each trade gets a table of its codes and their depots" with scenarios {
  with_map(west_and_east(), () => {
    expect run_command(command).exit_code == 0
    expect report_lines("plumbing.csv") == ["postal_code,depot", "01,West", "02,East"]
    expect report_lines("heating.csv") == ["postal_code,depot", "01,West"]
    expect report_lines("electrical.csv") == ["postal_code,depot"]
  })
}

test "the lists name everyone who changes hands or isn't covered" with scenarios {
  with_map(west_and_east(), () => {
    expect run_command(command).exit_code == 0
    expect report_lines("changes.csv") == [
      "trade,customer,postal_code,contract,change,from,to",
      "plumbing,bo,02,no,settled,East | West,East",
      "plumbing,ed,02,yes,transferred,West,East",
      "plumbing,flo,01,no,gained,,West",
      "plumbing,gus,03,yes,outside,,",
      "heating,cy,02,yes,lost,East,",
    ]
    expect report_lines("exceptions.csv") == [
      "trade,customer,postal_code,served_today_by,cause",
      "plumbing,gus,03,,is outside every shape",
      "heating,cy,02,East,today's depot doesn't offer the trade",
    ]
  })
}

test "a code with no customers in a trade is placed by those in other trades" with scenarios {
  var map = west_and_east()
  map.customers += ["kay,electrical,05,1,8,no", "lu,electrical,06,1,2,no"]
  map.neighbors += ["05,", "06,"]
  with_map(map, () => {
    expect run_command(command).exit_code == 0
    expect report_lines("plumbing.csv")[1..] == ["01,West", "02,East", "05,East", "06,West"]
    expect report_lines("heating.csv")[1..] == ["01,West", "06,West"]
  })
}

test "a customer in a shape's hole is gained, but one on its edge is served" with scenarios {
  a_with_hole = feature("A", "plumbing", "[{box(0, -2, 6, 4)},{box(2, 0, 4, 2)}]")
  var map = map_of(customers: [], neighbors: ["01,02", "02,03"], shapes: [a_with_hole, shape("B")])
  map.customers = [
    "c1,plumbing,01,1,0,no",  // On A's outline.
    "c2,plumbing,01,1,2,no",  // On the hole's edge.
    "c3,plumbing,01,1,3,no",  // In the hole.
    "c4,plumbing,02,1,1,no",
    "c5,plumbing,02,1,8,yes",
    "c6,plumbing,03,1,8,no",
  ]
  with_map(map, () => {
    ran = run_command(command)
    expect ran.exit_code == 0
    expect report_lines("plumbing.csv")[1..] == ["01,A", "02,B", "03,B"]
    expect report_lines("changes.csv")[1..]
      == ["plumbing,c3,01,no,gained,,A", "plumbing,c4,02,no,transferred,A,B"]
    expect figures_in(ran.stdout) == [
      "codes assigned 3 0 0",
      "customers kept 4 0 0",
      "customers transferred 1 0 0",
      "customers gained 1 0 0",
    ]
  })
}

test "a closing depot's customer is lost in that trade, and places the code in another"
    with scenarios {
  a_everywhere = feature("A", "plumbing", "[{box(0, 0, 9, 2)}]")
  map = map_of(
    customers: [
      group(1, "01", :in_a),
      group(1, "02", :in_b, has_contract: true, trade: "electrical"),
    ],
    neighbors: ["01,02"],
    shapes: [a_everywhere, shape("A", "electrical"), shape("B", "electrical")],
    depots: ["A,plumbing,", "A,electrical,", "B,,"],
  )
  with_map(map, () => {
    ran = run_command(command)
    expect ran.exit_code == 0
    expect ran.stderr == "postalize: warning: B has a shape for electrical, but doesn't offer it\n"
    expect report_lines("plumbing.csv")[1..] == ["01,A", "02,A"]
    expect report_lines("electrical.csv")[1..] == ["01,A"]
    expect report_lines("exceptions.csv")[1..]
      == ["electrical,c2,02,B,today's depot doesn't offer the trade"]
    expect figures_in(ran.stdout) == [
      "codes assigned 2 0 1",
      "customers kept 1 0 0",
      "customers lost 0 0 1",
      "contract exceptions 0 0 1",
    ]
  })
}

test "every code is listed with its counts and the basis of its award" with scenarios {
  with_map(west_with_pocket(east_capacity: 2), () => {
    expect run_command(command).exit_code == 0
    expect report_lines("codes.csv")[..10] == [
      "trade,postal_code,depot,basis,customers,served_today",
      "plumbing,01,West,all served customers,3,West 2",
      "plumbing,02,East,most customers,4,East 3 | West 2",
      "plumbing,03,,outside every shape,1,",
      "plumbing,04,West,tie,2,East 1 | West 1",
      "heating,01,West,all served customers,1,West 1",
      "heating,02,,trade not offered,1,East 1",
      "heating,03,,no customers,0,",
      "heating,04,West,location,0,",
      "electrical,01,,no customers,0,",
    ]
  })
}

test "a run sums up each trade and depot, and warns of what needs a look" with scenarios {
  var map = west_and_east()
  map.neighbors = ["01,02"]
  with_map(map, () => {
    stdout = """
                             plumbing  heating  electrical
      codes assigned                2        1           0
      pockets repaired              0        0           0
      pockets left                  0        0           0
      customers kept                3        1           0
      customers settled             1        0           0
      customers transferred         1        0           0
      customers gained              1        0           0
      customers lost                0        1           0
      customers outside             1        0           0
      contract exceptions           1        1           0

      """
    stderr = """
      postalize: warning: East is over its capacity for plumbing: 4 of 2
      postalize: warning: East has a shape for heating, but doesn't offer it
      postalize: warning: 03 isn't in the list of neighbors

      """
    expect run_command(command) == CommandResult { stdout, stderr }
    expect report_lines("loads.csv") == [
      "trade,depot,today,gained,lost,after,capacity",
      "plumbing,East,3,1,0,4,2",
      "plumbing,West,3,1,2,2,10",
      "heating,East,1,0,1,0,not offered",
      "heating,West,1,0,0,1,",
    ]
  })
}

test "a shape for a trade that isn't offered is warned of, even with no customer" with scenarios {
  with_map(west_and_east().replace("cy,heating", "cy,electrical"), () => {
    expect run_command(command).stderr.contains("East has a shape for heating, but doesn't offer")
  })
}

test "a customer's name can't run as a formula" with scenarios {
  with_map(west_and_east().replace("gus", "=1+1"), () => {
    expect run_command(command).exit_code == 0
    expect report_lines("exceptions.csv")[1].contains("'=1+1")
  })
}

test "the lists are made safe for a spreadsheet, and the tables are spelled exactly"
    with scenarios {
  with_map(west_with_pocket(east_capacity: 6).replace("East", "=East"), () => {
    expect run_command(command).exit_code == 0
    expect read_file("out/plumbing.csv")
      == "postal_code,depot\r\n01,West\r\n02,=East\r\n04,=East\r\n"
    for name in ["changes", "exceptions", "codes", "loads", "pockets"] {
      text = read_file("out/{name}.csv") else panic("{name} wasn't written")
      expect text.starts_with("\u{feff}trade,")
      expect text.contains("'=East") and text.count("=East") == text.count("'=East")
    }
  })
}
