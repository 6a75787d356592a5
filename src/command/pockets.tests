// Repairing pockets, and --max-transfers.
import server/scenarios { run_command, write_file }
import ../input_files { InputRows }
import ../main { command, figures_in, report_lines, with_map }
import ./maps { Group, group, map_of, shape, west_with_pocket }

test "a pocket is repaired once its neighbor has the capacity" with scenarios {
  with_map(west_with_pocket(east_capacity: 2), () => {
    expect run_command(command).exit_code == 0
    expect report_lines("plumbing.csv").has("04,West")
    expect report_lines("pockets.csv") == [
      "trade,postal_codes,customers,depot,moved_to,stays_because",
      "plumbing,04,2,West,,no neighboring depot that may take it has room",
      "heating,04,0,West,,it touches no other depot's main territory",
    ]

    write_file("depots", west_with_pocket(east_capacity: 6).files().depots)
    expect run_command(command).exit_code == 0
    expect report_lines("plumbing.csv").has("04,East")
    expect report_lines("codes.csv").has("plumbing,04,East,pocket repair,2,East 1 | West 1")
    expect report_lines("pockets.csv")[1..] == [
      "plumbing,04,2,West,East,",
      "heating,04,0,West,,it touches no other depot's main territory",
    ]
    expect report_lines("changes.csv").has("plumbing,ida,04,yes,transferred,West,East")
  })
}

test "a pocket moves once another move has made room for it" with scenarios {
  map = map_of(
    customers: [
      group(6, "01", :in_b),
      group(6, "02", :in_a),
      group(2, "03", :in_b),
      group(1, "03", :in_a),
      group(3, "05", :in_c),
      group(3, "06", :in_a),
      group(1, "06", :in_c),
    ],
    neighbors: ["01,02", "02,03", "05,06"],
    shapes: [shape("A"), shape("B"), shape("C")],
    depots: ["A,plumbing,10", "B,plumbing,", "C,plumbing,"],
  )
  with_map(map, () => {
    ran = run_command(command)
    expect ran.exit_code == 0
    expect report_lines("pockets.csv")[1..] == ["plumbing,06,4,A,C,", "plumbing,03,3,B,A,"]
    expect figures_in(ran.stdout) == [
      "codes assigned 5 0 0",
      "pockets repaired 2 0 0",
      "customers kept 17 0 0",
      "customers transferred 5 0 0",
    ]
  })
}

// A's main territory is 01, and B's is 02. The town is in 03, which touches only 02.
fn map_with_town(town: [Group]) -> InputRows {
  map_of(customers: [group(15, "01", :in_a), group(2, "02", :in_b)] + town, neighbors: [
    "01,02", "02,03",
  ])
}

test "a pocket stays if moving it would transfer more than ten customers" with scenarios {
  map = map_with_town([group(11, "03", :in_a, has_contract: true), group(1, "03", :in_b)])
  with_map(map, () => {
    ran = run_command(command)
    expect ran.exit_code == 0
    expect report_lines("plumbing.csv")[1..] == ["01,A", "02,B", "03,A"]
    expect report_lines("pockets.csv")[1..]
      == ["plumbing,03,12,A,,it would transfer too many customers"]
    expect figures_in(ran.stdout) == [
      "codes assigned 3 0 0",
      "pockets left 1 0 0",
      "customers kept 28 0 0",
      "customers transferred 1 0 0",
    ]
  })
}

test "a move may transfer ten, besides those who are in an overlap or outside" with scenarios {
  map = map_with_town([
    group(10, "03", :in_a, has_contract: true),
    group(1, "03", :in_b),
    group(2, "03", :in_a_and_b),
    group(1, "03", :outside),
  ])
  with_map(map, () => {
    ran = run_command(command)
    expect ran.exit_code == 0
    expect report_lines("plumbing.csv")[1..] == ["01,A", "02,B", "03,B"]
    expect figures_in(ran.stdout) == [
      "codes assigned 3 0 0",
      "pockets repaired 1 0 0",
      "customers kept 18 0 0",
      "customers settled 2 0 0",
      "customers transferred 10 0 0",
      "customers gained 1 0 0",
    ]
  })
}

test "--max-transfers raises the limit, as far as anyone likes" with scenarios {
  map = map_with_town([group(11, "03", :in_a, has_contract: true), group(1, "03", :in_b)])
  with_map(map, () => {
    ran = run_command("{command} --max-transfers {each("11", "99999999999999999999")}")
    expect ran.exit_code == 0
    expect report_lines("plumbing.csv")[1..] == ["01,A", "02,B", "03,B"]
    expect figures_in(ran.stdout) == [
      "codes assigned 3 0 0",
      "pockets repaired 1 0 0",
      "customers kept 18 0 0",
      "customers transferred 11 0 0",
    ]
  })
}

test "with --max-transfers 0, a pocket moves only if that transfers nobody" with scenarios {
  map = map_of(
    customers: [
      group(4, "01", :in_a),
      group(2, "02", :in_b),
      group(2, "03", :in_a_and_b),
      group(1, "04", :in_a, has_contract: true),
      group(1, "04", :in_b),
    ],
    neighbors: ["01,02", "02,03", "02,04"],
  )
  with_map(map, () => {
    ran = run_command("{command} --max-transfers 0")
    expect ran.exit_code == 0
    expect report_lines("pockets.csv")[1..]
      == ["plumbing,03,2,A,B,", "plumbing,04,2,A,,it would transfer too many customers"]
    expect figures_in(ran.stdout) == [
      "codes assigned 4 0 0",
      "pockets repaired 1 0 0",
      "pockets left 1 0 0",
      "customers kept 7 0 0",
      "customers settled 2 0 0",
      "customers transferred 1 0 0",
    ]
  })
}
