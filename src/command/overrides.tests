// --overrides. Mistakes in that file are in bad_input.tests.
import server/scenarios { CommandResult, run_command, write_file }
import ../main { command, figures_in, gap_rows, read_reports, report_lines, with_map }
import ./maps { disputed_code, group, map_of, shape }

const with_overrides = "{command} --overrides overrides"

test "an override replaces the award, however many it transfers" with scenarios {
  var map = disputed_code()
  map.overrides = ["plumbing,02,B"]
  with_map(map, () => {
    stdout = """
                             plumbing  heating  electrical
      codes assigned                3        0           0
      pockets repaired              0        0           0
      pockets left                  0        0           0
      customers kept                5        0           0
      customers settled             0        0           0
      customers transferred         3        0           0
      customers gained              0        0           0
      customers lost                0        0           0
      customers outside             0        0           0
      contract exceptions           0        0           0

      """
    expect run_command("{with_overrides} --max-transfers 0") == CommandResult { stdout }
    expect report_lines("plumbing.csv")[1..] == ["01,A", "02,B", "03,B"]
    expect report_lines("codes.csv").has("plumbing,02,B,override,4,A 3 | B 1")
    expect report_lines("loads.csv")[1..] == ["plumbing,A,5,0,3,2,", "plumbing,B,3,3,0,6,"]
    expect report_lines("changes.csv")[1..]
      == [3, 4, 5].map(number => "plumbing,c{number},02,no,transferred,A,B")
  })
}

test "an override is for one trade, and may overload its depot" with scenarios {
  map = map_of(
    customers: ["plumbing", "heating"].flat_map(trade => [
      group(1, "K1", :in_a, trade: trade),
      group(2, "K2", :in_a_and_on_edge_of_b, trade: trade),
      group(1, "K3", :in_b, trade: trade),
    ]),
    neighbors: ["K1,K2", "K2,K3"],
    shapes: [shape("A"), shape("B"), shape("A", "heating"), shape("B", "heating")],
    depots: ["A,plumbing,", "B,plumbing,", "A,heating,", "B,heating,2"],
  )
  with_map(map, () => {
    write_file("overrides", "Depot;Postal_Code;why;Trade\nb;k2;agreed on Monday;Heating\n")
    ran = run_command(with_overrides)
    expect ran.exit_code == 0
    expect ran.stderr == "postalize: warning: B is over its capacity for heating: 3 of 2\n"
    expect report_lines("plumbing.csv")[1..] == ["K1,A", "K2,A", "K3,B"]
    expect report_lines("heating.csv")[1..] == ["K1,A", "K2,B", "K3,B"]
    expect figures_in(ran.stdout)
      == ["codes assigned 3 3 0", "customers kept 2 2 0", "customers settled 2 2 0"]
  })
}

test "an override that matches the award keeps its pocket from moving" with scenarios {
  map = map_of(
    customers: [
      group(7, "01", :in_a),
      group(5, "02", :in_b),
      group(2, "03", :in_a),
      group(1, "03", :in_b),
      group(2, "04", :in_a),
      group(1, "04", :in_b),
    ],
    neighbors: ["01,02", "02,03", "03,04"],
    overrides: ["plumbing,03,A"],
  )
  with_map(map, () => {
    ran = run_command(with_overrides)
    expect ran.exit_code == 0 and ran.stderr == ""
    expect report_lines("plumbing.csv")[1..] == ["01,A", "02,B", "03,A", "04,A"]
    expect report_lines("pockets.csv")[1..] == ["plumbing,03 | 04,6,A,,it has an overridden code"]
    expect report_lines("codes.csv")[3..5]
      == ["plumbing,03,A,override,3,A 2 | B 1", "plumbing,04,A,most customers,3,A 2 | B 1"]
    expect figures_in(ran.stdout) == [
      "codes assigned 4 0 0",
      "pockets left 1 0 0",
      "customers kept 16 0 0",
      "customers transferred 2 0 0",
    ]
  })
}

test "an overridden code is in no gap, and gaps fill from it" with scenarios {
  map = map_of(
    customers: [
      group(2, "01", :in_a),
      group(1, "04", :outside, has_contract: true),
      group(1, "06", :outside, has_contract: true),
    ],
    neighbors: ["01,02", "02,03", "03,04", "04,05", "05,06"],
    overrides: ["plumbing,04,B"],
  )
  with_map(map, () => {
    ran = run_command("{with_overrides} --fill-gaps 2")
    expect ran.exit_code == 0 and ran.stderr == ""
    expect report_lines("plumbing.csv")[1..] == ["01,A", "02,A", "03,B", "04,B", "05,B", "06,B"]
    expect gap_rows("plumbing") == ["02,2,0,A,", "03,2,0,B,", "05,2,0,B,", "06,2,1,B,"]
    expect figures_in(ran.stdout) == [
      "codes assigned 6 0 0",
      "codes filled 4 0 0",
      "codes left empty 0 6 6",
      "customers kept 2 0 0",
      "customers gained 2 0 0",
    ]
  })
}

fn skip_warning(code: Str, trade: Str, reason: Str) -> Text {
  "postalize: warning: the override of {code} for {trade} is skipped: {reason}"
}

test "an override of an unlisted code is skipped, and the others still apply" with scenarios {
  map = map_of(
    customers: [group(2, "01", :in_a), group(2, "03", :in_a)],
    neighbors: ["01,02", "02,03"],
    overrides: ["plumbing,77,A", "plumbing,02,A"],
  )
  with_map(map, () => {
    ran = run_command(with_overrides)
    expect ran.exit_code == 0
    expect ran.stderr.lines()
      == [skip_warning("77", "plumbing", "the code isn't in the list of neighbors")]
    expect report_lines("plumbing.csv")[1..] == ["01,A", "02,A", "03,A"]
    expect read_reports().all(report => report is some(text) and not text.contains("77"))
    expect figures_in(ran.stdout) == ["codes assigned 3 0 0", "customers kept 4 0 0"]
  })
}

test "an override that would break a rule is skipped as if it weren't there" with scenarios {
  map = map_of(
    customers: [
      group(15, "01", :in_a),
      group(2, "02", :in_b),
      group(2, "03", :in_a, has_contract: true),
      group(1, "03", :in_b),
      group(1, "01", :outside),
    ],
    neighbors: ["01,02", "02,03"],
    depots: ["A,plumbing,", "B,plumbing,", "Old,,"],
    overrides: ["heating,02,B", "plumbing,03,Old", "plumbing,01,B"],
  )
  with_map(map, () => {
    plain = run_command(command)
    without = read_reports()
    expect report_lines("pockets.csv")[1..] == ["plumbing,03,3,A,B,"]

    ran = run_command(with_overrides)
    expect ran.exit_code == 0 and ran.stdout == plain.stdout and read_reports() == without
    expect ran.stderr.lines() == [
      skip_warning("03", "plumbing", "the depot doesn't offer the trade"),
      skip_warning("01", "plumbing", "the code's customers all belong to another depot"),
      skip_warning("02", "heating", "the depot doesn't offer the trade"),
    ]
  })
}

test "a run succeeds even if every override is skipped" with scenarios {
  map = map_of(
    customers: [group(2, "01", :in_a), group(2, "02", :in_b)],
    neighbors: ["01,02"],
    depots: ["A,plumbing,", "B,plumbing,", "Old,,"],
    overrides: ["plumbing,01,B", "plumbing,02,Old"],
  )
  with_map(map, () => {
    ran = run_command(with_overrides)
    expect ran.exit_code == 0
    expect ran.stderr.lines() == [
      skip_warning("01", "plumbing", "the code's customers all belong to another depot"),
      skip_warning("02", "plumbing", "the depot doesn't offer the trade"),
    ]
    expect report_lines("plumbing.csv")[1..] == ["01,A", "02,B"]
    expect figures_in(ran.stdout) == ["codes assigned 2 0 0", "customers kept 4 0 0"]
  })
}
