// --fill-gaps
import server/scenarios { CommandResult, read_file, run_command }
import ../main { command, figures_in, gap_rows, read_reports, report_lines, with_map }
import ./maps { false_pocket, group, map_of, shape }

test "--fill-gaps mends a false pocket, and leaves a large gap whole" with scenarios {
  with_map(false_pocket(), () => {
    stdout = """
                             plumbing  heating  electrical
      codes assigned                4        0           0
      codes filled                  1        0           0
      codes left empty              3        7           7
      pockets repaired              0        0           0
      pockets left                  0        0           0
      customers kept                8        0           0
      customers settled             0        0           0
      customers transferred         1        0           0
      customers gained              0        0           0
      customers lost                0        0           0
      customers outside             1        0           0
      contract exceptions           1        0           0

      """
    expect run_command("{command} --fill-gaps 2") == CommandResult { stdout }
    expect report_lines("plumbing.csv")[1..] == ["01,A", "02,A", "03,A", "04,B"]
    expect report_lines("gaps.csv")[..6] == [
      "trade,postal_code,gap_size,customers,depot,left_because",
      "plumbing,02,1,0,A,",
      "plumbing,05,3,0,,its gap is too large",
      "plumbing,06,3,0,,its gap is too large",
      "plumbing,07,3,1,,its gap is too large",
      "heating,01,7,0,,its gap is too large",
    ]
    expect report_lines("codes.csv").has("plumbing,02,A,filled from neighbors,0,")
    expect report_lines("codes.csv").has("plumbing,07,,outside every shape,1,")
    expect report_lines("exceptions.csv")[1..] == ["plumbing,c10,07,,is outside every shape"]
  })
}

test "without --fill-gaps, the gaps stay, even after a run with it" with scenarios {
  with_map(false_pocket(), () => {
    if each(false, true) { expect run_command("{command} --fill-gaps 2").exit_code == 0 }
    ran = run_command(command)
    expect ran.exit_code == 0
    expect report_lines("plumbing.csv")[1..] == ["01,A", "03,B", "04,B"]
    expect read_file("out/gaps.csv") is none
    expect figures_in(ran.stdout) == [
      "codes assigned 3 0 0",
      "pockets repaired 1 0 0",
      "customers kept 7 0 0",
      "customers transferred 2 0 0",
      "customers outside 1 0 0",
      "contract exceptions 1 0 0",
    ]
  })
}

test "with --fill-gaps 0, the gaps are only listed" with scenarios {
  with_map(false_pocket(), () => {
    expect run_command(command).exit_code == 0
    unfilled = read_reports()
    ran = run_command("{command} --fill-gaps 0")
    expect ran.exit_code == 0 and read_reports() == unfilled
    expect figures_in(ran.stdout)[..2] == ["codes assigned 3 0 0", "codes left empty 4 7 7"]
    expect gap_rows("plumbing")[0] == "02,1,0,,its gap is too large"
  })
}

test "gaps.csv is made safe for a spreadsheet" with scenarios {
  with_map(map_of(customers: [group(1, "01", :in_a)], neighbors: ["01,=2"]), () => {
    expect run_command("{command} --fill-gaps 1").exit_code == 0
    text = read_file("out/gaps.csv") else panic("gaps.csv wasn't written")
    expect text.starts_with("\u{feff}trade,") and text.contains("'=2")
  })
}

test "each gap fills from its edges, by the depot that touches it most" with scenarios {
  map = map_of(
    customers: [
      group(1, "01", :in_b),
      group(1, "05", :in_a),
      group(1, "07", :in_b),
      group(1, "03", :outside, has_contract: true),
    ],
    neighbors: ["01,02", "02,03", "03,04", "04,05", "01,07", "06,01", "06,07", "06,05"],
  )
  with_map(map, () => {
    ran = run_command("{command} --fill-gaps {each("3", "99999999999999999999")}")
    expect ran.exit_code == 0
    expect report_lines("plumbing.csv")[1..]
      == ["01,B", "02,B", "03,A", "04,A", "05,A", "06,B", "07,B"]
    expect report_lines("changes.csv")[1..] == ["plumbing,c4,03,yes,gained,,A"]
    expect figures_in(ran.stdout) == [
      "codes assigned 7 0 0",
      "codes filled 4 0 0",
      "codes left empty 0 7 7",
      "customers kept 3 0 0",
      "customers gained 1 0 0",
    ]
  })
}

test "a depot's last room goes to the code with a contract" with scenarios {
  map = map_of(
    customers: [
      group(2, "01", :in_a),
      group(2, "02", :outside),
      group(1, "03", :outside, has_contract: true),
      group(1, "03", :outside),
    ],
    neighbors: ["01,02", "01,03", "01,04", "02,05"],
    shapes: [shape("A")],
    depots: ["A,plumbing,4"],
  )
  with_map(map, () => {
    ran = run_command("{command} --fill-gaps 2")
    expect ran.exit_code == 0
    expect report_lines("plumbing.csv")[1..] == ["01,A", "03,A", "04,A"]
    expect gap_rows("plumbing") == [
      "02,2,2,,no neighboring depot has room",
      "03,1,2,A,",
      "04,1,0,A,",
      "05,2,0,,it touches no depot's codes",
    ]
    expect figures_in(ran.stdout) == [
      "codes assigned 3 0 0",
      "codes filled 2 0 0",
      "codes left empty 2 5 5",
      "customers kept 2 0 0",
      "customers gained 2 0 0",
      "customers outside 2 0 0",
    ]
  })
}

test "a closing depot's town waits for a depot with room, however many it transfers"
    with scenarios {
  map = map_of(
    customers: [
      group(1, "01", :in_a),
      group(11, "02", :in_c),
      group(1, "02", :in_c, has_contract: true),
      group(1, "03", :in_c),
      group(1, "04", :in_b),
    ],
    neighbors: ["01,02", "02,03", "03,04"],
    shapes: [shape("A"), shape("B"), shape("C")],
    depots: ["A,plumbing,12", "B,plumbing,14", "C,,"],
  )
  with_map(map, () => {
    ran = run_command("{command} --fill-gaps 2")
    expect ran.exit_code == 0
    expect report_lines("plumbing.csv")[1..] == ["01,A", "02,B", "03,B", "04,B"]
    expect report_lines("loads.csv").has("plumbing,B,1,13,0,14,14")
    expect figures_in(ran.stdout) == [
      "codes assigned 4 0 0",
      "codes filled 2 0 0",
      "codes left empty 0 4 4",
      "customers kept 2 0 0",
      "customers transferred 13 0 0",
    ]
  })
}

test "filled codes move with their pocket" with scenarios {
  map = map_of(
    customers: [
      group(4, "01", :in_a),
      group(2, "02", :in_b),
      group(2, "04", :in_a),
      group(1, "04", :in_b),
    ],
    neighbors: ["01,02", "02,03", "03,04", "04,05"],
  )
  with_map(map, () => {
    ran = run_command("{command} --fill-gaps 1")
    expect ran.exit_code == 0
    expect report_lines("pockets.csv")[1..] == ["plumbing,03 | 04 | 05,3,A,B,"]
    expect gap_rows("plumbing") == ["03,1,0,B,", "05,1,0,B,"]
    expect report_lines("codes.csv").has("plumbing,03,B,pocket repair,0,")
    expect report_lines("codes.csv").has("plumbing,05,B,pocket repair,0,")
    expect figures_in(ran.stdout) == [
      "codes assigned 5 0 0",
      "codes filled 2 0 0",
      "codes left empty 0 5 5",
      "pockets repaired 1 0 0",
      "customers kept 7 0 0",
      "customers transferred 2 0 0",
    ]
  })
}

test "each trade is filled by itself, and only its real codes" with scenarios {
  map = map_of(
    customers: [
      group(1, "01", :in_a),
      group(1, "03", :in_b, trade: "heating"),
      group(1, "09", :outside, has_contract: true),
      group(1, "77", :in_a, has_contract: true),
    ],
    neighbors: ["01,02", "02,03", "09,"],
    shapes: [shape("A"), shape("B", "heating")],
    depots: ["A,plumbing,", "B,heating,"],
  )
  with_map(map, () => {
    ran = run_command("{command} --fill-gaps 5")
    expect ran.exit_code == 0
    expect report_lines("plumbing.csv")[1..] == ["01,A", "02,A", "03,A"]
    expect report_lines("heating.csv")[1..] == ["01,B", "02,B", "03,B"]
    alone = "it touches no depot's codes"
    expect gap_rows("plumbing") == ["02,2,0,A,", "03,2,0,A,", "09,1,1,,{alone}"]
    expect gap_rows("heating") == ["01,2,0,B,", "02,2,0,B,", "09,1,0,,{alone}"]
    expect gap_rows("electrical")
      == ["01,3,0,,{alone}", "02,3,0,,{alone}", "03,3,0,,{alone}", "09,1,0,,{alone}"]
    expect report_lines("exceptions.csv")[1..] == [
      "plumbing,c3,09,,is outside every shape",
      "plumbing,c4,77,A,postal code isn't in the list of neighbors",
    ]
    expect figures_in(ran.stdout) == [
      "codes assigned 3 3 0",
      "codes filled 2 2 0",
      "codes left empty 1 1 4",
      "customers kept 1 1 0",
      "customers lost 1 0 0",
      "customers outside 1 0 0",
      "contract exceptions 2 0 0",
    ]
  })
}
